import tasks
import server/scenarios { Reply, TestClient }
import ./samples { flipped, print_of }
import ./scenes { add_site, add_visit, give_verdict, send, Site, try_schedule, with_server }

fn list_after(client: TestClient, site: Site, after: Str) -> Reply {
  client.get("/hotels/{site.hotel}/photos?after={after}")
}

// Returns this field of each item, with the item's serial.
fn with_serials(page: Reply, field: Str = "day") -> List<(Text, Int)> {
  List.filled_by(page.int_at("items.size"), at => {
    (page.text_at("items.{at}.{field}"), page.int_at("items.{at}.serial"))
  })
}

test "a hotel gets a picture that's cleared after it has fetched a later day's" with scenarios {
  with_server(() => {
    (site, other) = (add_site("astor"), add_site("savoy"))
    var sent = List<Reply>()
    for at, print in [print_of(1), flipped(print_of(1), 2), print_of(2)] {
      sent.push(send(site, try_schedule(site, "2027-03-0{at + 1}").text_at("id"), "{at}", print))
    }

    expect sent[1].text_at("status") == "under_review" and not sent[1].contains("serial")
    expect with_serials(site.desk.get("/hotels/{site.hotel}/photos"))
      == [("2027-03-01", 1), ("2027-03-03", 2)]

    expect give_verdict(site.boss, sent[1], "separate").int_at("serial") == 3
    for _ in 0..2 {
      for client in [site.desk, site.boss] {
        expect with_serials(list_after(client, site, "2")) == [("2027-03-02", 3)]
        expect with_serials(list_after(client, site, "3")).is_empty()
      }

      scenarios.power_loss()
      scenarios.start([])
    }

    expect send(other, add_visit(other, 1), "other", print_of(3)).int_at("serial") == 1
    for after in ["-1", "x"] { expect list_after(site.desk, site, after).status() == 400 }
    for outsider in [other.desk, site.cleaner] {
      expect list_after(outsider, site, "0").status() == 404
    }
  })
}

test "`after` is any whole number from 0 up, and no cursor leads outside it" with scenarios {
  with_server(() => {
    (site, other) = (add_site("astor"), add_site("savoy"))
    for round in 1..=3 {
      _ = send(site, add_visit(site, round), "a{round}", print_of(round))
      _ = send(other, add_visit(other, round), "s{round}", print_of(10 + round))
    }

    for after in ["", "-0", "%2B1", "1.0", "1e1", "0x1", "%201"] {
      expect list_after(site.desk, site, after).status() == 400
    }

    for after in ["4", "9223372036854775807", "9".repeat(30)] {
      expect list_after(site.desk, site, after).int_at("items.size") == 0
    }

    for owner in [site, other] {
      cursor = list_after(site.boss, owner, "0&limit=1").text_at("next")
      expect list_after(site.desk, site, "2&from={cursor}").body
        == list_after(site.desk, site, "02").body
    }

    expect site.boss.get("/hotels/nowhere/photos").status() == 404
  })
}

test "whatever fails, a hotel that fetches while pictures are accepted gets each one once"
    with scenarios {
  set_time_limit(5m)
  with_server(() => {
    site = add_site("astor")
    _ = send(site, add_visit(site, 1), "a", print_of(1))
    (flagged, visit) = (send(site, add_visit(site, 2), "b", print_of(1)), add_visit(site, 3))
    replies = simulate(() => tasks.map_index(3, i => match i {
      0 => give_verdict(site.boss, flagged, "separate")
      1 => send(site, visit, "c", print_of(2))
      else => list_after(site.desk, site, "0")
    }))

    _ = give_verdict(site.boss, flagged, "separate")
    _ = send(site, visit, "c", print_of(2))
    var fetched = if replies[2].end is :status(200) { with_serials(replies[2], "id") } else { [] }
    fetched += with_serials(list_after(site.desk, site, "{fetched.last()?.1 else 0}"), "id")
    expect fetched.map(it => it.1) == [1, 2, 3] and Set.of(fetched.map(it => copy it.0)).size == 3
  })
}
