// Handing a visit to another cleaner.
import tasks
import server/scenarios { kill, Reply, start }
import ./fixtures { flipped, print_of }
import ./scenes {
  add_account, add_cleaner, add_site, add_visit, give_verdict, hand_to, jpeg, listed, refusal, send,
  Site, try_hand_over, try_schedule, try_set_disabled, with_server,
}

// Ann has the visit, which is for Astor's room 101 on 2027-03-01, round 1.
data Crew { ann: Site, bob: Site, cy: Site, visit: Text }

fn with_crew(scene: fn(Crew)) {
  with_server(() => {
    ann = add_site("astor")
    (bob, cy) = (add_cleaner(ann, "bob"), add_cleaner(ann, "cy"))
    scene(Crew { ann, bob, cy, visit: add_visit(ann, 1) })
  })
}

fn visits_of(site: Site) -> List<Text> { listed(site.cleaner, "/visits") }

fn disable(site: Site) {
  expect try_set_disabled(site.boss, site.cleaner_id, true).status() == 204
}

test "a visit moves to its new cleaner, for everyone and for good" with scenarios {
  with_crew(Crew { ann, bob, visit, .. } => {
    before = ann.boss.get("/visits").json_at("items.0")
    handed = try_hand_over(ann.boss, visit, bob.cleaner_id)
    expect handed.status() == 200 and handed.text_at("cleaner") == bob.cleaner_id
    expect handed.body == before.replace(ann.cleaner_id, bob.cleaner_id)

    expect visits_of(ann).is_empty() and listed(ann.cleaner, "/hotels").is_empty()
    for client in [bob.cleaner, ann.desk, ann.boss] {
      expect client.get("/visits").json_at("items") == "[{handed.body}]"
    }

    expect listed(bob.cleaner, "/hotels") == [bob.hotel]
    expect bob.cleaner.get("/hotels/{bob.hotel}/rooms").text_at("items.0.number") == "101"
    expect send(ann, visit, "a", print_of(1)).status() == 404
    b = send(bob, visit, "b", print_of(2))
    expect b.text_at("status") == "accepted" and b.int_at("serial") == 1

    kill()
    start([])
    expect visits_of(bob) == [visit] and visits_of(ann).is_empty()
  })
}

test "a hotel gets both cleaners' pictures, for the one visit" with scenarios {
  with_crew(Crew { ann, bob, visit, .. } => {
    a = send(ann, visit, "a", print_of(1))
    expect a.text_at("status") == "accepted" and a.int_at("serial") == 1
    hand_to(bob, visit)
    b = send(bob, visit, "b", print_of(2))
    expect b.text_at("status") == "accepted" and b.int_at("serial") == 2

    page = ann.desk.get("/hotels/{ann.hotel}/photos?after=0")
    expect page.int_at("items.size") == 2
    for at, content in ["a", "b"] {
      expect page.text_at("items.{at}.visit") == visit
      expect ann.desk.get(page.text_at("items.{at}.picture")).bytes() == jpeg(content)
    }
  })
}

test "a visit can be handed over again and again, and back" with scenarios {
  with_crew(Crew { ann, bob, cy, visit } => {
    for site in [bob, bob, cy, ann] { hand_to(site, visit) }
    expect visits_of(bob).is_empty() and visits_of(cy).is_empty() and visits_of(ann) == [visit]
    expect send(cy, visit, "a", print_of(1)).status() == 404
    expect send(ann, visit, "b", print_of(2)).text_at("status") == "accepted"
  })
}

test "no cleaner gets two visits for one room, day and round" with scenarios {
  with_crew(Crew { ann, bob, cy, visit } => {
    hand_to(bob, visit)
    bobs = try_schedule(bob, "2027-03-01")
    expect bobs.status() == 200 and bobs.text_at("id") == visit
    anns = try_schedule(ann, "2027-03-01")
    expect anns.status() == 201 and anns.text_at("id") != visit

    expect refusal(try_hand_over(ann.boss, visit, ann.cleaner_id)) == (409, "already_scheduled")
    expect visits_of(bob) == [visit]
    _ = add_visit(cy, 2)
    hand_to(cy, visit)
  })
}

test "a handover needs a supervisor, a real visit and a working cleaner" with scenarios {
  with_crew(Crew { ann, bob, cy, visit } => {
    disable(cy)
    desk_id = add_account(ann.boss, "night-desk", "hotel", ann.hotel).text_at("id")
    sue_id = add_account(ann.boss, "sue", "supervisor").text_at("id")
    for id in [cy.cleaner_id, desk_id, sue_id, "nobody", "", "x".repeat(60_000)] {
      expect refusal(try_hand_over(ann.boss, visit, id)) == (400, "unknown_cleaner")
    }

    for client in [ann.cleaner, bob.cleaner, ann.desk] {
      for id in [visit, "unknown"] {
        expect try_hand_over(client, id, bob.cleaner_id).status() == 403
      }
    }

    for id in [bob.cleaner_id, "nobody"] {
      expect try_hand_over(ann.boss, "unknown", id).status() == 404
    }

    expect visits_of(ann) == [visit]
    disable(ann)
    expect refusal(try_hand_over(ann.boss, visit, ann.cleaner_id)) == (400, "unknown_cleaner")
    hand_to(bob, visit)
  })
}

test "a visit keeps its room type when it's handed over" with scenarios {
  with_crew(Crew { bob, visit, .. } => {
    expect bob.boss.put("/hotels/{bob.hotel}/rooms/101", `{"room_type":"suite"}`).status() == 200
    expect try_hand_over(bob.boss, visit, bob.cleaner_id).text_at("room_type") == "double"
  })
}

// `photo` is the reply to an upload. Returns the statuses of its details and its file.
fn photo_statuses(site: Site, photo: Reply) -> List<Int> {
  ["/photos/{photo.text_at("id")}", photo.text_at("picture")].map(
    path => site.cleaner.get(path).status()
  )
}

// Returns the statuses of the evidence that it links to, and of the first picture in that.
fn evidence_statuses(site: Site, photo: Reply) -> List<Int> {
  link = photo.text_at("evidence")
  [link, site.boss.get(link).text_at("matches.0.picture")].map(
    path => site.cleaner.get(path).status()
  )
}

// Ann sends another hotel's picture, "a", for the visit.
fn send_flagged(ann: Site, visit: Str) -> Reply {
  savoy = add_site("savoy")
  _ = send(savoy, add_visit(savoy, 1), "original", print_of(1))
  flagged = send(ann, visit, "a", print_of(1))
  expect flagged.text_at("status") == "under_review"
  flagged
}

test "a former cleaner still sees why their picture was flagged, and no later picture"
    with scenarios {
  with_crew(Crew { ann, bob, visit, .. } => {
    a = send_flagged(ann, visit)
    evidence = ann.cleaner.get(a.text_at("evidence"))
    hand_to(bob, visit)
    expect photo_statuses(ann, a) == [200, 200] and evidence_statuses(ann, a) == [200, 200]
    expect ann.cleaner.get(a.text_at("evidence")).body == evidence.body
    expect listed(ann.cleaner, "/photos?status=under_review") == [a.text_at("id")]

    _ = give_verdict(ann.boss, a, "reused")
    expect listed(ann.cleaner, "/photos?status=rejected") == [a.text_at("id")]
    b = send(bob, visit, "b", flipped(print_of(1), 2))
    expect photo_statuses(ann, b) == [404, 404] and evidence_statuses(ann, b) == [404, 404]
    expect listed(ann.cleaner, "/photos?status=under_review").is_empty()
    expect ann.cleaner.get("/visits/{visit}/photos").status() == 404
  })
}

test "a cleaner sees a visit's earlier pictures for as long as they have it" with scenarios {
  with_crew(Crew { ann, bob, cy, visit } => {
    a = send_flagged(ann, visit)
    hand_to(bob, visit)
    again = send(bob, visit, "a", print_of(1))
    expect again.status() == 200 and again.body == a.body
    expect photo_statuses(bob, a) == [200, 200] and evidence_statuses(bob, a) == [200, 200]
    b = send(bob, visit, "b", print_of(2))
    expect listed(bob.cleaner, "/visits/{visit}/photos") == [a.text_at("id"), b.text_at("id")]
    expect listed(bob.cleaner, "/photos?status=under_review").is_empty()

    hand_to(cy, visit)
    expect photo_statuses(bob, a) == [404, 404] and evidence_statuses(bob, a) == [404, 404]
  })
}

test "a retake's sender keeps its evidence, even if that's another cleaner's flag" with scenarios {
  with_crew(Crew { ann, bob, cy, visit } => {
    a = send_flagged(ann, visit)
    hand_to(bob, visit)
    b = send(bob, visit, "b", flipped(print_of(1), 2))
    expect b.text_at("retake_of") == a.text_at("id")
    expect b.text_at("evidence") == a.text_at("evidence")

    hand_to(cy, visit)
    expect photo_statuses(bob, b) == [200, 200] and evidence_statuses(bob, b) == [200, 200]
    expect photo_statuses(bob, a) == [404, 404]

    // Bob's retake opens it to nobody else.
    hand_to(ann, visit)
    expect evidence_statuses(cy, b) == [404, 404]
  })
}

test "a former cleaner can retry their own picture, and send no other" with scenarios {
  with_crew(Crew { ann, bob, cy, visit } => {
    a = send_flagged(ann, visit)
    hand_to(bob, visit)
    b = send(bob, visit, "b", print_of(2))
    again = send(ann, visit, "a", print_of(1))
    expect again.status() == 200 and again.body == a.body

    // These are a new picture, a retake, Bob's picture, and Ann's from someone who never had it.
    unknown = send(ann, "unknown", "a", print_of(1))
    for (site, content, seed) in [(ann, "c", 3), (ann, "c", 1), (ann, "b", 2), (cy, "a", 1)] {
      refused = send(site, visit, content, print_of(seed))
      expect refused.status() == 404 and refused.body == unknown.body
    }

    expect listed(ann.boss, "/visits/{visit}/photos") == [a.text_at("id"), b.text_at("id")]
  })
}

test "a full visit is still full after a handover, and still takes retries" with scenarios {
  with_crew(Crew { ann, bob, visit, .. } => {
    sent = List.filled_by(50, at => send(ann, visit, "{at}", print_of(1)))
    hand_to(bob, visit)
    expect refusal(send(bob, visit, "50", print_of(2))) == (409, "too_many_photos")
    expect send(ann, visit, "50", print_of(2)).status() == 404
    for site in [ann, bob] {
      expect send(site, visit, "49", print_of(1)).body == sent[49].body
    }
  })
}

test "a picture that's on its way during a handover isn't added" with scenarios {
  with_crew(Crew { ann, bob, visit, .. } => {
    slow = Site { ..ann, cleaner: ann.cleaner.with_slow_body(10s) }
    statuses = tasks.map_index(2, at => {
      if at == 0 { return send(slow, visit, "a", print_of(1)).status() }
      scenarios.wait(5s)
      try_hand_over(ann.boss, visit, bob.cleaner_id).status()
    })

    expect statuses == [404, 200] and listed(ann.boss, "/visits/{visit}/photos").is_empty()
  })
}

test "whatever fails, a cleaner who's given one cleaning three ways at once gets one visit"
    with scenarios {
  set_time_limit(5m)
  with_crew(Crew { ann, bob, cy, visit } => {
    visits = [copy visit, add_visit(bob, 1)]
    replies = simulate(() => tasks.map_index(3, at => {
      if at == 2 { return try_schedule(cy, "2027-03-01") }
      try_hand_over(cy.boss, visits[at], cy.cleaner_id)
    }))

    held = visits_of(cy)
    expect held.size <= 1
    for reply in replies {
      if reply.end is :status(200 | 201) { expect held == [reply.text_at("id")] }
    }

    everyones = visits_of(ann) + visits_of(bob) + held
    expect everyones.sorted() == listed(ann.boss, "/visits") and visits.all(id => everyones.has(id))
  })
}
