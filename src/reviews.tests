import codec
import tasks
import server/scenarios
import ./fixtures { flipped, grid_with, print_of }
import ./scenes {
  add_account, add_cleaner, add_site, add_visit, give_verdict, is_time_since, jpeg, learned, log_in,
  send, senders_in, Site, with_server, without_senders,
}

test "a cleaner sees the evidence, including another cleaner's picture but not their name"
    with scenarios {
  with_server(() => {
    (astor, savoy) = (add_site("astor"), add_site("savoy"))
    original = send(astor, add_visit(astor, 1), "a", print_of(1)).text_at("id")
    unrelated = send(astor, add_visit(astor, 2), "b", print_of(2)).text_at("id")
    path = send(savoy, add_visit(savoy, 1), "c", flipped(print_of(1), 3)).text_at("evidence")

    evidence = savoy.cleaner.get(path)
    expect evidence.body == without_senders(savoy.boss.get(path))
    expect senders_in(savoy.boss.get(path)) == [savoy.cleaner_id, astor.cleaner_id]
    expect evidence.int_at("threshold") == 16 and evidence.int_at("matches.0.distance") == 3
    expect evidence.text_at("fingerprint") == flipped(print_of(1), 3).hex()
    expect evidence.text_at("matches.0.photo") == original
    expect evidence.json_at("matches.0.as_retry") == "false"
    expect evidence.text_at("matches.0.grid") == codec.hex(grid_with(print_of(1)))
    expect not evidence.contains(astor.cleaner_id) and not evidence.contains("astor-cleaner")

    picture = evidence.text_at("matches.0.picture")
    expect savoy.cleaner.get(picture).bytes() == jpeg("a")
    expect savoy.cleaner.get("{path}/{unrelated}").status() == 404
    expect astor.cleaner.get("/photos/{original}/evidence").status() == 404
    for outsider in [savoy.desk, astor.desk, astor.cleaner] {
      expect outsider.get(path).status() == 404 and outsider.get(picture).status() == 404
    }
  })
}

test "the evidence lists the ten closest matches, with the same file first" with scenarios {
  with_server(() => {
    site = add_site("astor")
    for bits in reverse 1..=12 {
      _ = send(site, add_visit(site, bits), "{bits}", flipped(print_of(1), bits))
    }

    evidence =
      site.cleaner.get(send(site, add_visit(site, 13), "12", print_of(1)).text_at("evidence"))
    distances = List.filled_by(
      evidence.int_at("matches.size"),
      at => evidence.int_at("matches.{at}.distance"),
    )
    expect distances == [12, 1, 2, 3, 4, 5, 6, 7, 8, 9] and evidence.int_at("match_count") == 12
    expect evidence.json_at("matches.0.same_file") == "true"
    expect evidence.json_at("matches.0.as_retry") == "false"
  })
}

test "a flag opens the ten pictures that it lists, and no other match" with scenarios {
  with_server(() => {
    (astor, savoy) = (add_site("astor"), add_site("savoy"))
    var earlier = List<Text>()
    for bits in 1..=11 {
      sent = send(astor, add_visit(astor, bits), "{bits}", flipped(print_of(1), bits))
      earlier.push(sent.text_at("id"))
    }

    path = send(savoy, add_visit(savoy, 1), "copy", print_of(1)).text_at("evidence")
    later = send(astor, add_visit(astor, 12), "later", print_of(1)).text_at("id")
    for at, id in earlier[..10] {
      expect savoy.cleaner.get("{path}/{id}").bytes() == jpeg("{at + 1}")
      expect savoy.cleaner.get("/photos/{id}/picture").status() == 404
      expect savoy.cleaner.get("/photos/{id}/evidence").status() == 404
    }

    for id in [earlier[10], later] { expect savoy.cleaner.get("{path}/{id}").status() == 404 }
  })
}

fn add_flagged(site: Site) -> scenarios.Reply {
  _ = send(site, add_visit(site, 1), "a", print_of(1))
  send(site, add_visit(site, 2), "b", print_of(1))
}

test "a flagged picture waits however long it takes, and is accepted once it's found separate"
    with scenarios {
  with_server(() => {
    site = add_site("astor")
    flagged = add_flagged(site)
    path = "/photos/{flagged.text_at("id")}"
    scenarios.wait(48h)
    expect site.cleaner.get(path).text_at("status") == "under_review"
    for client in [site.cleaner, site.desk] {
      expect give_verdict(client, flagged, "separate").status() == 403
    }

    expect give_verdict(site.boss, flagged, "separate").text_at("status") == "accepted"
    expect site.desk.get("{path}/picture").bytes() == jpeg("b")
    expect not site.desk.get(path).contains("evidence")
      and site.desk.get("{path}/evidence").status() == 404
  })
}

test "a rejected picture keeps its evidence, and a new one that looks like it gets its own review"
    with scenarios {
  with_server(() => {
    site = add_site("astor")
    flagged = add_flagged(site)
    expect give_verdict(site.boss, flagged, "reused", "Same crease").text_at("status") == "rejected"
    expect site.desk.get(flagged.text_at("picture")).status() == 404
    expect site.cleaner.get(flagged.text_at("evidence")).text_at("verdict.note") == "Same crease"

    again = send(site, flagged.text_at("visit"), "b", print_of(1))
    expect again.status() == 200 and again.text_at("status") == "rejected"
    retaken = send(site, flagged.text_at("visit"), "c", print_of(1))
    expect retaken.status() == 201 and retaken.text_at("status") == "under_review"
    expect site.cleaner.get(retaken.text_at("evidence")).int_at("match_count") == 2
  })
}

test "a rejected copy that's altered and sent again still waits for a review" with scenarios {
  with_server(() => {
    site = add_site("astor")
    _ = send(site, add_visit(site, 1), "original", print_of(1))
    visit = add_visit(site, 2)
    rejected = send(site, visit, "copy", flipped(print_of(1), 16))
    expect give_verdict(site.boss, rejected, "reused").text_at("status") == "rejected"

    // The verdict has raised the threshold to 18, so this is just out of the original's reach.
    altered = send(site, visit, "altered", flipped(print_of(1), 19))
    expect altered.status() == 201 and altered.text_at("status") == "under_review"
    expect site.desk.get(altered.text_at("picture")).status() == 404

    evidence = site.cleaner.get(altered.text_at("evidence"))
    expect evidence.int_at("match_count") == 1 and evidence.int_at("matches.0.distance") == 3
    expect evidence.text_at("matches.0.photo") == rejected.text_at("id")
  })
}

test "a note takes up to 4,000 bytes, and repeating a finding leaves the first verdict as it was"
    with scenarios {
  with_server(() => {
    ann = add_site("astor")
    bob = add_cleaner(ann, "bob")
    sue_id = add_account(ann.boss, "sue", "supervisor").text_at("id")
    (sue, note) = (log_in("sue"), "é".repeat(2_000))
    _ = send(bob, add_visit(bob, 1), "p", print_of(1))
    a = send(ann, add_visit(ann, 2), "a", flipped(print_of(1), 10))
    path = a.text_at("evidence")

    expect give_verdict(sue, a, "reused", note + "!").status() == 400
    expect sue.get(path).text_at("status") == "under_review"
    before = Clock.now()
    judged = give_verdict(sue, a, "reused", note)
    expect judged.status() == 200 and judged.text_at("status") == "rejected"
    evidence = sue.get(path)
    expect evidence.text_at("verdict.note") == note
    expect evidence.text_at("verdict.supervisor") == sue_id
    expect is_time_since(evidence, "verdict.given_at", before)

    scenarios.wait(1h)
    expect give_verdict(ann.boss, a, "reused", "Another note").status() == 200
    expect sue.get(path).body == evidence.body
    expect learned(ann).verdicts == 1
  })
}

test "of two opposite verdicts at once, one stands for good" with scenarios {
  with_server(() => {
    site = add_site("astor")
    (flagged, findings) = (add_flagged(site), ["separate", "reused"])
    statuses = simulate(
      only: [],
      () => tasks.map_index(2, i => give_verdict(site.boss, flagged, findings[i]).status()),
    )
    expect statuses.sorted() == [200, 409]
    expect findings.map(finding => give_verdict(site.boss, flagged, finding).status()) == statuses
  })
}

test "a picture that never had to wait takes no verdict" with scenarios {
  with_server(() => {
    site = add_site("astor")
    fresh = send(site, add_visit(site, 1), "a", print_of(1))
    expect give_verdict(site.boss, fresh, "reused").text_at("error") == "not_flagged"
  })
}
