import server/scenarios
import ./fixtures { print_of }
import ./scenes {
  add_account, add_hotel, add_site, add_visit, give_verdict, refusal, send, start_with_admin,
  try_log_in, try_password, try_reset, try_set_disabled, with_server,
}

test "an admin adds supervisors, who add cleaners, who add nobody" with scenarios {
  with_server(() => {
    expect add_account(scenes.log_in("boss"), "sue", "supervisor").status() == 201
    sue = scenes.log_in("sue")
    expect add_account(sue, "sam", "supervisor").status() == 403
    expect add_account(sue, "ann", "cleaner").status() == 201
    expect add_account(sue, "ann", "cleaner").status() == 409
    expect add_account(scenes.log_in("ann"), "bo", "cleaner").status() == 403

    listed = sue.get("/accounts")
    expect listed.int_at("items.size") == 3
    expect listed.text_at("items.1.kind") == "supervisor"
    expect listed.text_at("items.2.kind") == "cleaner"
  })
}

test "a hotel's account names a real hotel" with scenarios {
  with_server(() => {
    boss = scenes.log_in("boss")
    astor = add_hotel(boss, "Astor")
    expect add_account(boss, "desk", "hotel").status() == 400
    expect add_account(boss, "desk", "hotel", "nowhere").text_at("error") == "unknown_hotel"
    expect add_account(boss, "desk", "cleaner", astor).status() == 400
    expect add_account(boss, "desk", "hotel", astor).text_at("hotel") == astor
  })
}

test "a disabled account is shut out until it's enabled" with scenarios {
  with_server(() => {
    boss = scenes.log_in("boss")
    id = add_account(boss, "ann", "cleaner").text_at("id")
    ann = scenes.log_in("ann")
    expect try_set_disabled(boss, id, true).status() == 204
    expect ann.get("/hotels").status() == 401 and try_log_in("ann").status() == 403
    expect try_set_disabled(boss, id, false).status() == 204
    expect try_log_in("ann").status() == 200
  })
}

test "logging out ends that session for good, and no other" with scenarios {
  with_server(() => {
    _ = add_account(scenes.log_in("boss"), "ann", "cleaner")
    (first, second) = (scenes.log_in("ann"), scenes.log_in("ann"))
    expect first.post("/logout", "").status() == 204
    expect first.get("/visits").status() == 401 and second.get("/visits").status() == 200

    scenarios.kill()
    scenarios.start([])
    expect first.get("/visits").status() == 401 and second.get("/visits").status() == 200
  })
}

test "a new password replaces the one that the supervisor knows" with scenarios {
  with_server(() => {
    _ = add_account(scenes.log_in("boss"), "ann", "cleaner")
    change = `{"old_password":"ann password","password":"only ann knows"}`
    expect scenes.log_in("ann").post("/password", change).status() == 200
    expect try_log_in("ann").status() == 401
  })
}

test "a supervisor resets a cleaner's forgotten password, but not an admin's" with scenarios {
  with_server(() => {
    _ = add_account(scenes.log_in("boss"), "sue", "supervisor")
    sue = scenes.log_in("sue")
    (ann, boss) =
      (add_account(sue, "ann", "cleaner").text_at("id"), try_log_in("boss").text_at("id"))
    expect try_reset(sue, boss, "a fresh start").status() == 403
    expect try_reset(sue, ann, "a fresh start").status() == 204
    expect try_password("ann", "a fresh start").status() == 200
  })
}

test "an admin who's added at a start can shut out a lost one" with scenarios {
  with_server(() => {
    site = add_site("astor")
    _ = send(site, add_visit(site, 1), "a", print_of(1))
    flagged = send(site, add_visit(site, 2), "a", print_of(1))
    _ = add_account(site.boss, "sue", "supervisor")
    stolen =
      site.boss.post("/password", `{"old_password":"boss password","password":"all mine now"}`)
    (thief, boss_id) = (site.boss.with_login(stolen), stolen.text_at("id"))

    start_with_admin("owner")
    (owner, owner_id) = (scenes.log_in("owner"), try_log_in("owner").text_at("id"))
    for (by, id) in [(thief, owner_id), (scenes.log_in("sue"), boss_id)] {
      expect refusal(try_set_disabled(by, id, true)) == (403, "outranked")
      expect refusal(try_reset(by, id, "a fresh start")) == (403, "outranked")
    }

    expect try_reset(owner, boss_id, "a fresh start").status() == 204
    expect try_password("boss", "all mine now").status() == 401
    expect thief.get("/hotels").status() == 401
    boss = site.boss.with_login(try_password("boss", "a fresh start"))
    expect boss.get("/hotels").status() == 200

    expect try_set_disabled(owner, boss_id, true).status() == 204
    for _ in 0..2 {
      expect boss.get("/hotels").status() == 401 and try_log_in("boss").status() == 401
      expect try_password("boss", "a fresh start").status() == 403
      start_with_admin("boss")
    }

    expect add_account(owner, "sam", "supervisor").status() == 201
    expect give_verdict(owner, flagged, "reused").status() == 200
    expect try_set_disabled(owner, boss_id, false).status() == 204
    expect try_password("boss", "a fresh start").status() == 200
  })
}

type Person = ann | sue | sam | boss | owner | third | fourth

// Each person tries to disable, enable and reset everyone.
fn expect_ranked(ranks: Map<Text, Int>) {
  for name, rank in ranks {
    by = scenes.log_in(name)
    for other, other_rank in ranks {
      login = try_log_in(other)
      (id, session) = (login.text_at("id"), scenarios.as_user(other).with_login(login))
      (status, session_status) = if rank > other_rank { (204, 401) } else { (403, 200) }
      expect try_set_disabled(by, id, true).status() == status
      expect session.get("/hotels").status() == session_status
      expect try_set_disabled(by, id, false).status() == status
      expect try_reset(by, id, "{other} password").status() == status
    }
  }
}

test "whatever names the server starts with, each account yields to just those who outrank it" (
  starts: [Person; 4],
) with scenarios {
  set_time_limit(5m)
  with_server(() => {
    boss = scenes.log_in("boss")
    _ = add_account(boss, "ann", "cleaner")
    for name in ["sue", "sam"] { _ = add_account(boss, name, "supervisor") }

    var ranks: Map<Text, Int> = Map.of_pairs([("ann", 0), ("sue", 1), ("sam", 1), ("boss", 2)])
    for turn, person in starts {
      start_with_admin(person.name)
      if not ranks.has(person.name) { ranks[person.name] = 3 + turn }
    }

    expect_ranked(ranks)
  })
}
