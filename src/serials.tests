import tasks
import server/scenarios { Reply, TestClient }
import ./fixtures { flipped, print_of }
import ./scenes {
  add_site, add_visit, give_verdict, listed, refusal, send, Site, try_schedule, with_server,
}

fn list_after(client: TestClient, site: Site, after: Str) -> Reply {
  client.get("/hotels/{site.hotel}/photos?after={after}")
}

// Returns this field of each item, with the item's serial.
fn with_serials(page: Reply, field: Str = "day") -> List<(Text, Int)> {
  List.filled_by(page.int_at("items.size"), at => {
    (page.text_at("items.{at}.{field}"), page.int_at("items.{at}.serial"))
  })
}

test "a hotel gets a picture that's cleared after it has fetched a later day's" with scenarios {
  with_server(() => {
    (site, other) = (add_site("astor"), add_site("savoy"))
    var sent = List<Reply>()
    for at, print in [print_of(1), flipped(print_of(1), 2), print_of(2)] {
      sent.push(send(site, try_schedule(site, "2027-03-0{at + 1}").text_at("id"), "{at}", print))
    }

    expect sent[1].text_at("status") == "under_review" and not sent[1].contains("serial")
    expect with_serials(site.desk.get("/hotels/{site.hotel}/photos"))
      == [("2027-03-01", 1), ("2027-03-03", 2)]

    expect give_verdict(site.boss, sent[1], "separate").int_at("serial") == 3
    for _ in 0..2 {
      for client in [site.desk, site.boss] {
        expect with_serials(list_after(client, site, "2")) == [("2027-03-02", 3)]
        expect with_serials(list_after(client, site, "3")).is_empty()
      }

      scenarios.power_loss()
      scenarios.start([])
    }

    expect send(other, add_visit(other, 1), "other", print_of(3)).int_at("serial") == 1
    for after in ["-1", "x"] { expect list_after(site.desk, site, after).status() == 400 }
    for outsider in [other.desk, site.cleaner] {
      expect list_after(outsider, site, "0").status() == 404
    }
  })
}

test "`after` is a whole number from 0 to the highest serial, and no cursor leads outside it"
    with scenarios {
  with_server(() => {
    (site, other) = (add_site("astor"), add_site("savoy"))
    for round in 1..=3 {
      _ = send(site, add_visit(site, round), "a{round}", print_of(round))
      _ = send(other, add_visit(other, round), "s{round}", print_of(10 + round))
    }

    for after in ["", "-0", "%2B1", "1.0", "1e1", "0x1", "%201"] {
      expect list_after(site.desk, site, after).status() == 400
    }

    for after in ["4", "9223372036854775807", "9".repeat(30)] {
      expect refusal(list_after(site.desk, site, after)) == (409, "unknown_serial")
    }

    for owner in [site, other] {
      cursor = list_after(site.boss, owner, "0&limit=1").text_at("next")
      expect list_after(site.desk, site, "2&from={cursor}").body
        == list_after(site.desk, site, "02").body
    }

    expect site.boss.get("/hotels/nowhere/photos").status() == 404
  })
}

// Returns each of the server's files, as it was while the server was stopped.
fn back_up() -> Map<Text, List<u8>> {
  scenarios.send_sigterm()
  backup = scenarios.main_host().edit_disk(disk => copy disk.files)
  scenarios.start([])
  backup
}

fn restore(backup: Map<Text, List<u8>>) {
  scenarios.send_sigterm()
  for path in scenarios.main_host().edit_disk(disk => disk.files.keys()) {
    scenarios.remove_file(path)
  }

  for path, contents in backup { scenarios.write_file(path, contents) }
  scenarios.start([])
}

test "a hotel that's ahead of a restored backup is told so" with scenarios {
  with_server(() => {
    (site, other) = (add_site("astor"), add_site("savoy"))
    expect with_serials(list_after(site.desk, site, "0")).is_empty()
    expect refusal(list_after(site.desk, site, "1")) == (409, "unknown_serial")

    a = send(site, add_visit(site, 1), "a", print_of(1))
    backup = back_up()
    for round in 2..=4 {
      _ = send(site, add_visit(site, round), "{round}", print_of(round))
    }

    expect with_serials(list_after(site.desk, site, "4")).is_empty()
    fetched = listed(site.desk, "/hotels/{site.hotel}/photos")

    restore(backup)
    for client in [site.desk, site.boss] {
      expect refusal(list_after(client, site, "4")) == (409, "unknown_serial")
    }

    for outsider in [site.cleaner, other.desk] {
      expect list_after(outsider, site, "4").status() == 404
    }

    expect site.boss.get("/hotels/nowhere/photos?after=4").status() == 404
    expect list_after(site.desk, site, "4&limit=0").status() == 400

    e = send(site, add_visit(site, 2), "e", print_of(5))
    expect e.int_at("serial") == 2 and not fetched.has(e.text_at("id"))
    expect refusal(list_after(site.desk, site, "4")) == (409, "unknown_serial")
    expect with_serials(list_after(site.desk, site, "2")).is_empty()
    expect with_serials(list_after(site.desk, site, "0"), "id")
      == [(a.text_at("id"), 1), (e.text_at("id"), 2)]
  })
}

test "whatever fails, a hotel that fetches while pictures are accepted gets each one once"
    with scenarios {
  set_time_limit(5m)
  with_server(() => {
    site = add_site("astor")
    _ = send(site, add_visit(site, 1), "a", print_of(1))
    (flagged, visit) = (send(site, add_visit(site, 2), "b", print_of(1)), add_visit(site, 3))
    replies = simulate(() => tasks.map_index(3, i => match i {
      0 => give_verdict(site.boss, flagged, "separate")
      1 => send(site, visit, "c", print_of(2))
      else => list_after(site.desk, site, "0")
    }))

    _ = give_verdict(site.boss, flagged, "separate")
    _ = send(site, visit, "c", print_of(2))
    var fetched = if replies[2].end is :status(200) { with_serials(replies[2], "id") } else { [] }
    fetched += with_serials(list_after(site.desk, site, "{fetched.last()?.1 else 0}"), "id")
    expect fetched.map(it => it.1) == [1, 2, 3] and Set.of(fetched.map(it => copy it.0)).size == 3
  })
}
