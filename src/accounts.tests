import server/scenarios
import ./scenes { add_account, add_hotel, try_log_in, with_server }

test "an admin adds supervisors, who add cleaners, who add nobody" with scenarios {
  with_server(() => {
    expect add_account(scenes.log_in("boss"), "sue", "supervisor").status() == 201
    sue = scenes.log_in("sue")
    expect add_account(sue, "sam", "supervisor").status() == 403
    expect add_account(sue, "ann", "cleaner").status() == 201
    expect add_account(sue, "ann", "cleaner").status() == 409
    expect add_account(scenes.log_in("ann"), "bo", "cleaner").status() == 403

    listed = sue.get("/accounts")
    expect listed.int_at("items.size") == 3
    expect listed.text_at("items.1.kind") == "supervisor"
    expect listed.text_at("items.2.kind") == "cleaner"
  })
}

test "a hotel's account names a real hotel" with scenarios {
  with_server(() => {
    boss = scenes.log_in("boss")
    astor = add_hotel(boss, "Astor")
    expect add_account(boss, "desk", "hotel").status() == 400
    expect add_account(boss, "desk", "hotel", "nowhere").text_at("error") == "unknown_hotel"
    expect add_account(boss, "desk", "cleaner", astor).status() == 400
    expect add_account(boss, "desk", "hotel", astor).text_at("hotel") == astor
  })
}

test "a disabled account is shut out until it's enabled" with scenarios {
  with_server(() => {
    boss = scenes.log_in("boss")
    path = "/accounts/{add_account(boss, "ann", "cleaner").text_at("id")}/disabled"
    ann = scenes.log_in("ann")
    expect boss.put(path, `{"disabled":true}`).status() == 204
    expect ann.get("/hotels").status() == 401 and try_log_in("ann").status() == 403
    expect boss.put(path, `{"disabled":false}`).status() == 204
    expect try_log_in("ann").status() == 200
  })
}

test "a new password replaces the one that the supervisor knows" with scenarios {
  with_server(() => {
    _ = add_account(scenes.log_in("boss"), "ann", "cleaner")
    change = `{"old_password":"ann password","password":"only ann knows"}`
    expect scenes.log_in("ann").post("/password", change).status() == 200
    expect try_log_in("ann").status() == 401
  })
}

test "a supervisor resets a cleaner's forgotten password, but not an admin's" with scenarios {
  with_server(() => {
    _ = add_account(scenes.log_in("boss"), "sue", "supervisor")
    sue = scenes.log_in("sue")
    (ann, boss) =
      (add_account(sue, "ann", "cleaner").text_at("id"), try_log_in("boss").text_at("id"))
    reset = `{"password":"a fresh start"}`
    expect sue.put("/accounts/{boss}/password", reset).status() == 403
    expect sue.put("/accounts/{ann}/password", reset).status() == 204
    expect scenarios.anonymous()
        .post("/login", `{"name":"ann","password":"a fresh start"}`)
        .status()
      == 200
  })
}
