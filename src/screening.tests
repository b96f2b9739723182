import tasks
import server/scenarios
import ./fixtures { flipped, print_of }
import ./scenes { add_site, add_visit, give_verdict, learned, send, with_server }

test "another visit's picture is flagged up to the threshold, and accepted past it" with scenarios {
  (bits, status) = each((0, "under_review"), (16, "under_review"), (17, "accepted"))
  with_server(() => {
    site = add_site("astor")
    first = send(site, add_visit(site, 1), "a", print_of(1))
    second = send(site, add_visit(site, 2), "b", flipped(print_of(1), bits))
    expect second.status() == 201 and second.text_at("status") == status

    expect site.desk.get(first.text_at("picture")).status() == 200
    expect site.desk.get(second.text_at("picture")).status() == if bits > 16 { 200 } else { 404 }
  })
}

test "a reused file is flagged in another hotel, even with a forged grid" with scenarios {
  with_server(() => {
    (astor, savoy) = (add_site("astor"), add_site("savoy"))
    _ = send(astor, add_visit(astor, 1), "a", print_of(1))
    expect send(savoy, add_visit(savoy, 1), "a", print_of(2)).text_at("status") == "under_review"
  })
}

test "a file that was one visit's retake is flagged for another" with scenarios {
  second_print = flipped(print_of(1), 16)
  reused_print = each(second_print, print_of(3))  // the true grid, or a forged one
  with_server(() => {
    (astor, savoy) = (add_site("astor"), add_site("savoy"))
    visit = add_visit(astor, 1)
    first = send(astor, visit, "first", print_of(1))
    second = send(astor, visit, "second", second_print)
    expect second.text_at("retake_of") == first.text_at("id")

    // This lowers the other hotel's threshold to 15, so that "first" is no match there.
    _ = send(savoy, add_visit(savoy, 1), "a", print_of(2))
    cleared = send(savoy, add_visit(savoy, 2), "b", flipped(print_of(2), 16))
    _ = give_verdict(savoy.boss, cleared, "separate")

    reused = send(savoy, add_visit(savoy, 3), "second", reused_print)
    expect reused.status() == 201 and reused.text_at("status") == "under_review"
    expect send(astor, visit, "second", second_print).body == second.body

    evidence = savoy.cleaner.get(reused.text_at("evidence"))
    expect evidence.text_at("matches.0.photo") == second.text_at("id")
    expect evidence.json_at("matches.0.same_file") == "true"
    expect evidence.json_at("matches.0.as_retry") == "false"
  })
}

test "neither a retry nor a recompressed picture is flagged, even after someone has copied it"
    with scenarios {
  with_server(() => {
    (astor, savoy) = (add_site("astor"), add_site("savoy"))
    visit = add_visit(astor, 1)
    first = send(astor, visit, "a", print_of(1))
    expect send(savoy, add_visit(savoy, 1), "a", print_of(1)).text_at("status") == "under_review"

    for bits in [0, 100] {
      again = send(astor, visit, "a", flipped(print_of(1), bits))
      expect again.status() == 200 and again.body == first.body
    }

    for bits in [5, 16] {
      smaller = send(astor, visit, "smaller {bits}", flipped(print_of(1), bits, first: 10 * bits))
      expect smaller.status() == 201 and smaller.text_at("status") == "accepted"
      expect smaller.text_at("retake_of") == first.text_at("id")
    }

    bathroom = send(astor, visit, "bathroom", flipped(print_of(1), 17))
    expect bathroom.status() == 201 and bathroom.text_at("status") == "accepted"
    expect not bathroom.contains("retake_of")
  })
}

test "a retake that's sent again is a retry, even after the threshold falls" with scenarios {
  with_server(() => {
    site = add_site("astor")
    (visit, second_print) = (add_visit(site, 1), flipped(print_of(1), 16))
    _ = send(site, visit, "first", print_of(1))
    neighbor = send(site, add_visit(site, 2), "neighbor", flipped(second_print, 4, first: 16))
    expect neighbor.text_at("status") == "accepted"
    second = send(site, visit, "second", second_print)
    expect second.text_at("status") == "accepted"

    _ = send(site, add_visit(site, 3), "elsewhere", print_of(2))
    cleared = send(site, add_visit(site, 4), "cleared", flipped(print_of(2), 16))
    _ = give_verdict(site.boss, cleared, "separate")
    expect learned(site).threshold == 15

    scenarios.power_loss()
    scenarios.start([])
    again = send(site, visit, "second", second_print)
    expect again.status() == 200 and again.body == second.body

    // Only that file has been answered, and only for that visit.
    expect send(site, visit, "third", second_print).status() == 201
    expect send(site, add_visit(site, 5), "second", second_print).status() == 201
  })
}

test "a file keeps its answer after a rejection, a closer picture or a change of grid"
    with scenarios {
  with_server(() => {
    site = add_site("astor")
    _ = send(site, add_visit(site, 1), "a", print_of(1))
    (visit, smaller_print) = (add_visit(site, 2), flipped(print_of(1), 3))
    flagged = send(site, visit, "b", print_of(1))
    smaller = send(site, visit, "smaller", smaller_print)

    _ = give_verdict(site.boss, flagged, "reused")
    expect send(site, visit, "retaken", smaller_print).status() == 201
    for print in [print_of(1), smaller_print, print_of(2)] {
      again = send(site, visit, "smaller", print)
      expect again.status() == 200 and again.body == smaller.body
    }
  })
}

test "retaking a flagged picture doesn't raise a second flag" with scenarios {
  with_server(() => {
    site = add_site("astor")
    _ = send(site, add_visit(site, 1), "a", print_of(1))
    visit = add_visit(site, 2)
    flagged = send(site, visit, "b", print_of(1))

    // The second of these is a retake of the first.
    for bits in [3, 4] {
      retake = send(site, visit, "{bits}", flipped(print_of(1), bits))
      expect retake.text_at("evidence") == flagged.text_at("evidence")
      expect site.cleaner.get("/photos/{retake.text_at("id")}/evidence").status() == 404
    }
  })
}

test "of two copies and a retry that arrive together, just one is flagged" with scenarios {
  with_server(() => {
    site = add_site("astor")
    visits = [add_visit(site, 1), add_visit(site, 2)]
    sent =
      simulate(only: [], () => tasks.map_index(3, i => send(site, visits[i % 2], "a", print_of(1))))
    expect sent[0].body == sent[2].body
    expect sent[..2].map(reply => reply.text_at("status")).sorted() == ["accepted", "under_review"]
  })
}
