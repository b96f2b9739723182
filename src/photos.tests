import server/scenarios
import ./fixtures { print_of }
import ./scenes { add_site, add_visit, listed, send, with_server }

test "a verdict moves a picture from the supervisor's queue to the hotel's list" with scenarios {
  with_server(() => {
    (site, other) = (add_site("astor"), add_site("savoy"))
    var sent = List<scenarios.Reply>()
    for round in 1..=4 {
      sent.push(send(site, add_visit(site, round), "{round}", print_of(1)))
    }

    expect listed(site.boss, "/photos?status=under_review") == ids(sent[1..])

    _ = scenes.give_verdict(site.boss, sent[1], "separate")
    _ = scenes.give_verdict(site.boss, sent[2], "reused")
    expect listed(site.boss, "/photos?status=under_review") == ids(sent[3..])
    expect listed(site.cleaner, "/photos?status=rejected") == ids(sent[2..3])
    expect listed(site.desk, "/photos?since=2027-03-01") == ids(sent[..2])
    for query in ["since=2027-03-02", "status=rejected", "status=under_review"] {
      expect listed(site.desk, "/photos?{query}").is_empty()
    }

    waiting = "/visits/{sent[3].text_at("visit")}/photos"
    expect listed(site.cleaner, waiting) == ids(sent[3..]) and listed(site.desk, waiting).is_empty()
    for outsider in [other.desk, other.cleaner] {
      expect listed(outsider, "/photos").is_empty() and outsider.get(waiting).status() == 404
    }
  })
}

fn ids(sent: [scenarios.Reply]) -> List<Text> { sent.map(reply => reply.text_at("id")) }
