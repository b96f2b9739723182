// Another shot of a room that its visit already has a picture of.
import tasks
import server/scenarios
import ./fixtures { flipped, print_of }
import ./scenes {
  add_cleaner, add_site, add_visit, found, give_verdict, items_of, jpeg, learned, matches_of,
  refusal, send, trace_of, with_server, without_senders,
}

test "a waiting picture's retake is kept, and takes a verdict of its own" with scenarios {
  with_server(() => {
    site = add_site("astor")
    _ = send(site, add_visit(site, 1), "a", print_of(1))
    visit = add_visit(site, 2)
    c = send(site, visit, "c", flipped(print_of(1), 2))
    d = send(site, visit, "d", flipped(print_of(1), 3))

    expect give_verdict(site.boss, c, "reused").text_at("status") == "rejected"
    again = send(site, visit, "d", flipped(print_of(1), 3))
    expect again.text_at("status") == "under_review"
    expect again.status() == 200 and again.body == d.body
    expect d.status() == 201 and d.text_at("retake_of") == c.text_at("id")
    expect d.text_at("evidence") == c.text_at("evidence")

    expect site.desk.get(d.text_at("picture")).status() == 404
    expect give_verdict(site.boss, d, "separate", "A new crease").text_at("status") == "accepted"
    expect give_verdict(site.boss, d, "reused").text_at("error") == "already_judged"
    expect site.cleaner.get("/photos/{d.text_at("id")}").text_at("verdict.note") == "A new crease"
    expect site.desk.get(d.text_at("picture")).bytes() == jpeg("d")
    expect site.desk.get(c.text_at("picture")).status() == 404

    expect learned(site).samples == 0 and learned(site).verdicts == 1
    expect learned(site).threshold == 16
  })
}

test "an accepted picture's retake is kept and accepted, and gives no sample" with scenarios {
  with_server(() => {
    site = add_site("astor")
    _ = send(site, add_visit(site, 1), "z", print_of(2))
    visit = add_visit(site, 2)
    a = send(site, visit, "a", print_of(1))
    b = send(site, visit, "b", flipped(print_of(1), 6))
    expect b.status() == 201 and b.text_at("status") == "accepted"
    expect b.text_at("id") != a.text_at("id") and b.text_at("sha256") != a.text_at("sha256")
    expect b.text_at("retake_of") == a.text_at("id")

    expect site.desk.get(a.text_at("picture")).bytes() == jpeg("a")
    expect site.desk.get(b.text_at("picture")).bytes() == jpeg("b")
    path = "/photos/{b.text_at("id")}"
    expect without_senders(site.boss.get(path)) == b.body
    expect not site.desk.get(path).contains("retake_of")

    for print in [flipped(print_of(1), 6), print_of(1), print_of(2)] {
      again = send(site, visit, "b", print)
      expect again.status() == 200 and again.body == b.body
    }

    expect give_verdict(site.boss, b, "reused").text_at("error") == "not_flagged"
    expect learned(site).samples == 1
  })
}

test "a retake may be close to another visit's picture, but can't be that very file"
    with scenarios {
  with_server(() => {
    site = add_site("astor")
    visit = add_visit(site, 1)
    a = send(site, visit, "a", print_of(1))
    c = send(site, add_visit(site, 2), "c", flipped(print_of(1), 2))
    expect c.text_at("status") == "under_review"

    b = send(site, visit, "b", flipped(print_of(1), 3))
    expect b.text_at("status") == "accepted" and b.text_at("retake_of") == a.text_at("id")
    expect not b.contains("evidence")

    reused = send(site, visit, "c", flipped(print_of(1), 2))
    expect reused.status() == 201 and reused.text_at("status") == "under_review"
    expect not reused.contains("retake_of")
    evidence = site.cleaner.get(reused.text_at("evidence"))
    expect evidence.int_at("match_count") == 1
    expect evidence.text_at("matches.0.photo") == c.text_at("id")
    expect evidence.json_at("matches.0.same_file") == "true"
  })
}

test "an accepted retake stays accepted, even once a trace shows it to be a copy" with scenarios {
  with_server(() => {
    ann = add_site("astor")
    (bob, visit) = (add_cleaner(ann, "bob"), add_visit(ann, 2))
    p = send(bob, add_visit(bob, 1), "p", print_of(1))
    a = send(ann, visit, "a", flipped(print_of(1), 17))
    b = send(ann, visit, "b", flipped(print_of(1), 1))
    expect [p, a, b].all(sent => sent.text_at("status") == "accepted")
    expect b.text_at("retake_of") == a.text_at("id")

    expect items_of(trace_of(ann.boss, b)) == [found(p, 1, false, 0)]
    expect refusal(give_verdict(ann.boss, b, "reused")) == (409, "not_flagged")
    expect ann.desk.get("/photos/{b.text_at("id")}").int_at("serial") == 3
    expect ann.desk.get(b.text_at("picture")).bytes() == jpeg("b")
  })
}

test "a waiting retake's evidence can leave out the picture that it copies, but its trace has it"
    with scenarios {
  with_server(() => {
    ann = add_site("astor")
    (bob, visit) = (add_cleaner(ann, "bob"), add_visit(ann, 3))
    x = send(bob, add_visit(bob, 1), "x", print_of(1))
    y = send(bob, add_visit(bob, 2), "y", flipped(print_of(1), 32))
    expect [x, y].all(sent => sent.text_at("status") == "accepted")

    c = send(ann, visit, "c", flipped(print_of(1), 15))
    d = send(ann, visit, "d", flipped(print_of(1), 31))
    expect c.text_at("status") == "under_review" and d.text_at("retake_of") == c.text_at("id")
    expect d.text_at("evidence") == c.text_at("evidence")
    expect matches_of(ann, d) == [found(x, 15, false, 0)]
    expect items_of(trace_of(ann.boss, d)) == [found(y, 1, false, 0), found(x, 31, false, 0)]
  })
}

test "retakes count toward a visit's 50, and each can still be sent again" with scenarios {
  with_server(() => {
    site = add_site("astor")
    visit = add_visit(site, 1)
    sent = List.filled_by(50, at => send(site, visit, "{at}", print_of(1)))
    expect sent.all(reply => reply.status() == 201 and reply.text_at("status") == "accepted")

    refused = send(site, visit, "50", print_of(1))
    expect refused.status() == 409 and refused.text_at("error") == "too_many_photos"
    for at, first in sent {
      again = send(site, visit, "{at}", print_of(1))
      expect again.status() == 200 and again.body == first.body
    }
  })
}

test "a shot that arrives along with its picture's rejection waits for its own verdict"
    with scenarios {
  with_server(() => {
    site = add_site("astor")
    _ = send(site, add_visit(site, 1), "a", print_of(1))
    visit = add_visit(site, 2)
    flagged = send(site, visit, "b", print_of(1))
    replies = simulate(only: [], () => tasks.map_index(2, i => {
      if i == 0 {
        give_verdict(site.boss, flagged, "reused")
      } else {
        send(site, visit, "c", print_of(1))
      }
    }))

    expect replies[0].text_at("status") == "rejected" and replies[1].status() == 201
    expect send(site, visit, "c", print_of(1)).text_at("status") == "under_review"
  })
}
