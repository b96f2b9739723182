import server/scenarios { anonymous }
import ./scenes { add_account, log_in, with_server }

test "adding a hotel takes a login and a name" with scenarios {
  with_server(() => {
    boss = log_in("boss")
    expect anonymous().post("/hotels", `{"name":"Astor"}`).status() == 401
    expect boss.post("/hotels", `{"name":" "}`).status() == 400
    expect boss.post("/hotels", `{"name":"Astor"}`).text_at("name") == "Astor"
  })
}

test "a hotel doesn't see the agency's other hotels" with scenarios {
  with_server(() => {
    boss = log_in("boss")
    (_, savoy) = (scenes.add_hotel(boss, "Astor"), scenes.add_hotel(boss, "Savoy"))
    _ = add_account(boss, "desk", "hotel", savoy)
    seen = log_in("desk").get("/hotels")
    expect seen.int_at("items.size") == 1 and seen.text_at("items.0.name") == "Savoy"

    first = boss.get("/hotels?limit=1")
    expect first.text_at("items.0.name") == "Astor"
    expect boss.get("/hotels?from={first.text_at("next")}").text_at("items.0.name") == "Savoy"
  })
}
