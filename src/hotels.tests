import server/scenarios { anonymous }
import ./scenes { add_account, log_in, with_server }

test "adding a hotel takes a login and a name" with scenarios {
  with_server(() => {
    boss = log_in("boss")
    expect anonymous().post("/hotels", `{"name":"Astor"}`).status() == 401
    expect boss.post("/hotels", `{"name":" "}`).status() == 400
    expect boss.post("/hotels", `{"name":"Astor"}`).text_at("name") == "Astor"
  })
}

test "a hotel doesn't see the agency's other hotels" with scenarios {
  with_server(() => {
    boss = log_in("boss")
    (_, savoy) = (scenes.add_hotel(boss, "Astor"), scenes.add_hotel(boss, "Savoy"))
    _ = add_account(boss, "desk", "hotel", savoy)
    seen = log_in("desk").get("/hotels")
    expect seen.int_at("items.size") == 1 and seen.text_at("items.0.name") == "Savoy"

    first = boss.get("/hotels?limit=1")
    expect first.text_at("items.0.name") == "Astor"
    expect boss.get("/hotels?from={first.text_at("next")}").text_at("items.0.name") == "Savoy"
  })
}

test "a room's new type applies to later visits only" with scenarios {
  with_server(() => {
    (site, other) = (scenes.add_site("astor"), scenes.add_site("savoy"))
    rooms = "/hotels/{site.hotel}/rooms"
    _ = scenes.try_schedule(site, "2027-03-01")
    expect site.boss.put("{rooms}/101", `{"room_type":"suite"}`).status() == 200
    expect site.boss.put("/hotels/nowhere/rooms/101", `{"room_type":"suite"}`).status() == 404

    expect site.desk.get(rooms).text_at("items.0.room_type") == "suite"
    expect other.desk.get(rooms).status() == 404
    expect scenes.try_schedule(site, "2027-03-01").text_at("room_type") == "double"
    expect scenes.try_schedule(site, "2027-03-02").text_at("room_type") == "suite"
  })
}

test "a cleaner sees a hotel once they've been sent there" with scenarios {
  with_server(() => {
    site = scenes.add_site("astor")
    expect site.cleaner.get("/hotels").int_at("items.size") == 0
    _ = scenes.add_visit(site, 1)
    expect site.cleaner.get("/hotels").text_at("items.0.name") == "astor"
  })
}
