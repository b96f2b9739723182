import server/scenarios
import ./scenes { add_account, add_site, try_schedule, try_set_disabled, with_server }

test "scheduling a visit twice makes one, unless it's another round" with scenarios {
  with_server(() => {
    site = add_site("astor")
    first = try_schedule(site, "2027-03-01")
    again = try_schedule(site, "2027-03-01")
    expect (first.status(), again.status()) == (201, 200) and again.body == first.body
    expect try_schedule(site, "2027-03-01", round: 2).status() == 201
  })
}

test "a visit needs a real day, a real room and a working cleaner" with scenarios {
  with_server(() => {
    var site = add_site("astor")
    expect try_schedule(site, "2027-02-30").status() == 400
    expect try_schedule(site, "2027-03-01", room: "999").text_at("error") == "unknown_room"

    _ = try_set_disabled(site.boss, site.cleaner_id, true)
    expect try_schedule(site, "2027-03-01").text_at("error") == "unknown_cleaner"
    site.cleaner_id = add_account(site.boss, "sue", "supervisor").text_at("id")
    expect try_schedule(site, "2027-03-01").text_at("error") == "unknown_cleaner"
  })
}

test "everyone lists their own visits, by day" with scenarios {
  with_server(() => {
    (astor, savoy) = (add_site("astor"), add_site("savoy"))
    for day in ["2027-03-02", "2027-03-01"] { _ = try_schedule(astor, day) }
    _ = try_schedule(savoy, "2027-03-01")

    expect astor.boss.get("/visits").int_at("items.size") == 3
    for client in [astor.cleaner, astor.desk] {
      visits = client.get("/visits")
      expect visits.int_at("items.size") == 2 and visits.text_at("items.0.day") == "2027-03-01"
      expect client.get("/visits?since=2027-03-02").int_at("items.size") == 1
    }
  })
}
