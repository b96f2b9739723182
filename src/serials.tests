import server/scenarios { Reply, TestClient }
import ./samples { flipped, print_of }
import ./scenes { add_site, add_visit, give_verdict, send, Site, try_schedule, with_server }

fn list_after(client: TestClient, site: Site, after: Str) -> Reply {
  client.get("/hotels/{site.hotel}/photos?after={after}")
}

fn days_and_serials(page: Reply) -> List<(Text, Int)> {
  List.filled_by(page.int_at("items.size"), at => {
    (page.text_at("items.{at}.day"), page.int_at("items.{at}.serial"))
  })
}

test "a hotel gets a picture that's cleared after it has fetched a later day's" with scenarios {
  with_server(() => {
    (site, other) = (add_site("astor"), add_site("savoy"))
    var sent = List<Reply>()
    for at, print in [print_of(1), flipped(print_of(1), 2), print_of(2)] {
      sent.push(send(site, try_schedule(site, "2027-03-0{at + 1}").text_at("id"), "{at}", print))
    }

    expect sent[1].text_at("status") == "under_review" and not sent[1].contains("serial")
    expect days_and_serials(site.desk.get("/hotels/{site.hotel}/photos"))
      == [("2027-03-01", 1), ("2027-03-03", 2)]

    expect give_verdict(site.boss, sent[1], "separate").int_at("serial") == 3
    for _ in 0..2 {
      for client in [site.desk, site.boss] {
        expect days_and_serials(list_after(client, site, "2")) == [("2027-03-02", 3)]
        expect days_and_serials(list_after(client, site, "3")).is_empty()
      }

      scenarios.power_loss()
      scenarios.start([])
    }

    expect send(other, add_visit(other, 1), "other", print_of(3)).int_at("serial") == 1
    for after in ["-1", "x"] { expect list_after(site.desk, site, after).status() == 400 }
    for outsider in [other.desk, site.cleaner] {
      expect list_after(outsider, site, "0").status() == 404
    }
  })
}
