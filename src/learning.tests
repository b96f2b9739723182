import server/scenarios { Reply }
import ./samples { flipped, print_of }
import ./scenes { add_site, add_visit, give_verdict, send, Site, with_server }

fn learned(site: Site) -> Reply { site.boss.get("/hotels/{site.hotel}/thresholds") }

test "the same distance is usual where rooms look alike, and flagged where they don't"
    with scenarios {
  with_server(() => {
    (alike, varied) = (add_site("astor"), add_site("savoy"))
    for round in 1..=21 {
      _ = send(
        alike,
        add_visit(alike, round),
        "a{round}",
        flipped(print_of(0), 9, first: 9 * round),
      )
      _ = send(varied, add_visit(varied, round), "v{round}", print_of(round))
    }

    scenarios.kill()
    scenarios.start([])
    expect learned(alike).int_at("items.0.typical_distance") == 18
    expect learned(alike).int_at("items.0.threshold") == 12
    expect learned(varied).int_at("items.0.threshold") == 31

    expect send(alike, add_visit(alike, 22), "a", flipped(print_of(0), 5)).text_at("status")
      == "accepted"
    flagged = send(varied, add_visit(varied, 22), "v", flipped(print_of(1), 14))
    evidence = varied.cleaner.get(flagged.text_at("evidence"))
    expect evidence.int_at("threshold") == 31 and evidence.int_at("typical_distance") > 100
  })
}

test "each of a hotel's room types learns alone, and only from separate, accepted photos"
    with scenarios {
  with_server(() => {
    site = add_site("astor")
    for seed in 1..=3 { _ = send(site, add_visit(site, 1), "{seed}", print_of(seed)) }
    reused = send(site, add_visit(site, 2), "a", print_of(1))
    separate = send(site, add_visit(site, 3), "b", flipped(print_of(2), 10))
    _ = give_verdict(site.boss, reused, "reused")
    expect learned(site).int_at("items.0.samples") == 0

    for _ in 0..2 { _ = give_verdict(site.boss, separate, "separate") }
    _ = site.boss.put("/hotels/{site.hotel}/rooms/101", `{"room_type":"suite"}`)
    _ = send(site, add_visit(site, 4), "c", print_of(4))
    expect learned(site).int_at("items.size") == 1 and learned(site).int_at("items.0.samples") == 1
  })
}

test "a verdict decides whether the next such picture is flagged, and leaves old evidence alone"
    with scenarios {
  (finding, bits, status) = each(("separate", 16, "accepted"), ("reused", 18, "under_review"))
  with_server(() => {
    site = add_site("astor")
    _ = send(site, add_visit(site, 1), "a", print_of(1))
    flagged = send(site, add_visit(site, 2), "b", flipped(print_of(1), 16))
    for _ in 0..2 { _ = give_verdict(site.boss, flagged, finding) }
    expect learned(site).int_at("items.0.verdicts") == 1

    next = send(site, add_visit(site, 3), "c", flipped(print_of(1), bits, first: 100))
    expect next.text_at("status") == status
    expect site.cleaner.get(flagged.text_at("evidence")).int_at("threshold") == 16
  })
}

test "a verdict on the very same file doesn't move the threshold" with scenarios {
  with_server(() => {
    site = add_site("astor")
    _ = send(site, add_visit(site, 1), "a", print_of(1))
    flagged = send(site, add_visit(site, 2), "a", flipped(print_of(1), 100))
    expect give_verdict(site.boss, flagged, "reused").status() == 200
    expect learned(site).int_at("items.size") == 0
  })
}
