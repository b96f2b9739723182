// Each test plays a scene twice, with a secret and without it, and compares every reply that a
// hotel gets, byte for byte.
import server/scenarios
import server/two_worlds { Worlds }
import ./fixtures { flipped, print_of }
import ./scenes { add_site, add_visit, give_verdict, pages_of, send, Site, with_server }

// Asks for the hotel's lists a row at a time, so that a cursor would give a hidden row away.
fn page_through(edit worlds: Worlds, site: Site, visit: Str) {
  for list in [
    "/photos?limit=1",
    "/photos?limit=1&since=2027-03-01",
    "/photos?limit=1&status=under_review",
    "/photos?limit=1&status=rejected",
    "/visits/{visit}/photos?limit=1",
    "/hotels/{site.hotel}/photos?limit=1",
    "/hotels/{site.hotel}/photos?limit=1&after=1",
    "/visits?limit=1",
    "/hotels?limit=1",
  ] {
    _ = pages_of(site.desk, list)
    worlds.also_get([list])
  }
}

test "a hotel can't tell that a picture is waiting, or was rejected" with scenarios {
  set_time_limit(5m)
  two_worlds.run(with_server, worlds => {
    site = add_site("astor")
    for turn in 0..3 {
      _ = send(site, add_visit(site, 1), "original {turn}", print_of(20 + turn))
    }

    visit = add_visit(site, 2)

    // There are hidden pictures before, between and after the two that the hotel sees.
    for turn in 0..3 {
      if turn > 0 { _ = send(site, visit, "fresh {turn}", print_of(10 + turn)) }
      hidden = worlds.secretly(owner: site.cleaner, outsiders: [site.desk], () => {
        rejected = send(site, visit, "rejected {turn}", print_of(20 + turn))
        expect give_verdict(site.boss, rejected, "reused").text_at("status") == "rejected"
        _ = send(site, visit, "waiting {turn}", flipped(print_of(20 + turn), 1))
        send(site, visit, "retake {turn}", flipped(print_of(20 + turn), 2))
      })

      expect hidden.status() == 201 and hidden.text_at("status") == "under_review"
    }

    page_through(edit worlds, site, visit)
  })
}

test "a hotel can't tell that an accepted picture was once flagged" with scenarios {
  set_time_limit(5m)
  two_worlds.run(with_server, worlds => {
    site = add_site("astor")
    _ = send(site, add_visit(site, 1), "original", print_of(1))
    visit = add_visit(site, 2)
    _ = worlds.secretly_either(
      owner: site.cleaner,
      outsiders: [site.desk],
      () => give_verdict(site.boss, send(site, visit, "b", flipped(print_of(1), 16)), "separate"),
      () => send(site, visit, "b", flipped(print_of(1), 17)),
    )

    page_through(edit worlds, site, visit)
  })
}

test "a hotel can't tell that a picture is a retake, or that it waited as one" with scenarios {
  set_time_limit(5m)
  two_worlds.run(with_server, worlds => {
    site = add_site("astor")
    _ = send(site, add_visit(site, 1), "original", print_of(1))
    visit = add_visit(site, 2)
    _ = send(site, visit, "flagged", print_of(1))
    _ = worlds.secretly_either(
      owner: site.cleaner,
      outsiders: [site.desk],
      () => give_verdict(site.boss, send(site, visit, "b", print_of(1)), "separate"),
      () => send(site, visit, "b", print_of(2)),
    )

    page_through(edit worlds, site, visit)
  })
}

test "a hotel can't tell what another hotel was sent, even a copy of its own picture"
    with scenarios {
  set_time_limit(5m)
  two_worlds.run(with_server, worlds => {
    (astor, savoy) = (add_site("astor"), add_site("savoy"))
    visit = add_visit(astor, 1)
    _ = send(astor, visit, "original", print_of(1))
    _ = worlds.secretly(owner: savoy.desk, outsiders: [astor.desk, astor.cleaner], () => {
      _ = send(savoy, add_visit(savoy, 1), "original", print_of(1))
      _ = give_verdict(savoy.boss, send(savoy, add_visit(savoy, 2), "b", print_of(1)), "reused")
      _ = give_verdict(savoy.boss, send(savoy, add_visit(savoy, 3), "c", print_of(1)), "separate")
      send(savoy, add_visit(savoy, 4), "fresh", print_of(2))
    })

    _ = send(astor, visit, "bathroom", print_of(3))
    page_through(edit worlds, astor, visit)
  })
}
