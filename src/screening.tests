import tasks
import server/scenarios
import ./samples { flipped, print_of }
import ./scenes { add_site, add_visit, give_verdict, send, with_server }

test "another visit's picture is flagged up to the threshold, and accepted past it" with scenarios {
  (bits, status) = each((0, "under_review"), (16, "under_review"), (17, "accepted"))
  with_server(() => {
    site = add_site("astor")
    first = send(site, add_visit(site, 1), "a", print_of(1))
    second = send(site, add_visit(site, 2), "b", flipped(print_of(1), bits))
    expect second.status() == 201 and second.text_at("status") == status

    expect site.desk.get(first.text_at("picture")).status() == 200
    expect site.desk.get(second.text_at("picture")).status() == if bits > 16 { 200 } else { 404 }
  })
}

test "a reused file is flagged in another hotel, even with a forged grid" with scenarios {
  with_server(() => {
    (astor, savoy) = (add_site("astor"), add_site("savoy"))
    _ = send(astor, add_visit(astor, 1), "a", print_of(1))
    expect send(savoy, add_visit(savoy, 1), "a", print_of(2)).text_at("status") == "under_review"
  })
}

test "a file that was taken as one visit's retry is flagged for another" with scenarios {
  second_print = flipped(print_of(1), 16)
  reused_print = each(second_print, print_of(3))  // the true grid, or a forged one
  with_server(() => {
    (astor, savoy) = (add_site("astor"), add_site("savoy"))
    visit = add_visit(astor, 1)
    first = send(astor, visit, "first", print_of(1))
    expect send(astor, visit, "second", second_print).body == first.body

    // This lowers the other hotel's threshold to 15, so that "first" is no match there.
    _ = send(savoy, add_visit(savoy, 1), "a", print_of(2))
    cleared = send(savoy, add_visit(savoy, 2), "b", flipped(print_of(2), 16))
    _ = give_verdict(savoy.boss, cleared, "separate")

    reused = send(savoy, add_visit(savoy, 3), "second", reused_print)
    expect reused.status() == 201 and reused.text_at("status") == "under_review"
    expect send(astor, visit, "second", second_print).body == first.body

    evidence = savoy.cleaner.get(reused.text_at("evidence"))
    expect evidence.text_at("matches.0.photo") == first.text_at("id")
    expect evidence.json_at("matches.0.same_file") == "true"
    expect evidence.json_at("matches.0.as_retry") == "true"
  })
}

test "a retry isn't flagged, even recompressed and after someone has copied the picture"
    with scenarios {
  with_server(() => {
    (astor, savoy) = (add_site("astor"), add_site("savoy"))
    visit = add_visit(astor, 1)
    first = send(astor, visit, "a", print_of(1))
    expect send(savoy, add_visit(savoy, 1), "a", print_of(1)).text_at("status") == "under_review"

    for (content, bits) in [("a", 0), ("a", 100), ("smaller", 5), ("smallest", 16)] {
      again = send(astor, visit, content, flipped(print_of(1), bits))
      expect again.status() == 200 and again.body == first.body
    }

    bathroom = send(astor, visit, "bathroom", flipped(print_of(1), 17))
    expect bathroom.status() == 201 and bathroom.text_at("status") == "accepted"
  })
}

test "a file that was answered as a retry is still one after the threshold falls" with scenarios {
  with_server(() => {
    site = add_site("astor")
    (visit, second_print) = (add_visit(site, 1), flipped(print_of(1), 16))
    first = send(site, visit, "first", print_of(1))
    expect send(site, visit, "second", second_print).body == first.body

    neighbor = send(site, add_visit(site, 2), "neighbor", flipped(second_print, 4, first: 16))
    expect neighbor.text_at("status") == "accepted"
    _ = send(site, add_visit(site, 3), "elsewhere", print_of(2))
    cleared = send(site, add_visit(site, 4), "cleared", flipped(print_of(2), 16))
    _ = give_verdict(site.boss, cleared, "separate")
    expect site.boss.get("/hotels/{site.hotel}/thresholds").int_at("items.0.threshold") == 15

    scenarios.power_loss()
    scenarios.start([])
    again = send(site, visit, "second", second_print)
    expect again.status() == 200 and again.body == first.body

    // Only that file has been answered, and only for that visit.
    expect send(site, visit, "third", second_print).text_at("status") == "under_review"
    expect send(site, add_visit(site, 5), "second", second_print).status() == 201
  })
}

test "a file keeps its answer after a rejection, a closer picture or a change of grid"
    with scenarios {
  with_server(() => {
    site = add_site("astor")
    _ = send(site, add_visit(site, 1), "a", print_of(1))
    (visit, smaller_print) = (add_visit(site, 2), flipped(print_of(1), 3))
    flagged = send(site, visit, "b", print_of(1))
    expect send(site, visit, "smaller", smaller_print).body == flagged.body

    rejected = give_verdict(site.boss, flagged, "reused")
    expect send(site, visit, "retaken", smaller_print).status() == 201
    for print in [smaller_print, print_of(2)] {
      again = send(site, visit, "smaller", print)
      expect again.status() == 200 and again.body == rejected.body
    }
  })
}

test "retrying a flagged picture doesn't raise a second flag" with scenarios {
  with_server(() => {
    site = add_site("astor")
    _ = send(site, add_visit(site, 1), "a", print_of(1))
    visit = add_visit(site, 2)
    flagged = send(site, visit, "b", print_of(1))
    expect send(site, visit, "smaller", flipped(print_of(1), 3)).body == flagged.body
  })
}

test "of two copies and a retry that arrive together, just one is flagged" with scenarios {
  with_server(() => {
    site = add_site("astor")
    visits = [add_visit(site, 1), add_visit(site, 2)]
    sent =
      simulate(only: [], () => tasks.map_index(3, i => send(site, visits[i % 2], "a", print_of(1))))
    expect sent[0].body == sent[2].body
    expect sent[..2].map(reply => reply.text_at("status")).sorted() == ["accepted", "under_review"]
  })
}
