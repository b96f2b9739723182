// Who is shown a picture's sender.
import server/scenarios
import ./fixtures { print_of }
import ./scenes {
  add_cleaner, add_site, add_visit, give_verdict, hand_to, listed, send, senders_in, Site,
  with_server,
}

// Ann has sent "a" for two visits, which are now Bob's. He has sent "b" and "c" for the second.
pub fn expect_senders(ann: Site, bob: Site) {
  [first, second] = listed(ann.boss, "/visits") else panic("there are two")
  [original, b, _] = listed(ann.boss, "/photos") else panic("three are accepted")
  [flagged] = listed(ann.boss, "/photos?status=under_review") else panic("one is waiting")
  for site in [ann, bob] {
    retry = send(site, second, "a", print_of(1))
    expect retry.text_at("id") == flagged and not retry.contains("sender")
  }

  (hers, his) = (ann.cleaner_id, bob.cleaner_id)
  shown: List<(Text, List<Text>)> = [
    ("/photos/{original}", [hers]),
    ("/photos/{flagged}", [hers]),
    ("/photos/{b}", [his]),
    ("/photos", [hers, his, his]),
    ("/photos?status=under_review", [hers]),
    ("/visits/{first}/photos", [hers]),
    ("/visits/{second}/photos", [hers, his, his]),
    ("/hotels/{ann.hotel}/photos", [hers, his, his]),
    ("/photos/{flagged}/evidence", [hers, hers]),
    ("/photos/{original}/similar", [hers]),
    ("/photos/{flagged}/similar", [hers]),
  ]

  for (path, senders) in shown {
    expect senders_in(ann.boss.get(path)) == senders
    for client in [ann.cleaner, bob.cleaner, ann.desk] {
      expect not client.get(path).contains("sender")
    }
  }

  expect give_verdict(ann.boss, ann.boss.get("/photos/{flagged}"), "reused").text_at("sender")
    == hers
}

test "supervisors alone see who sent each picture, whatever is handed over or retried"
    with scenarios {
  with_server(() => {
    ann = add_site("astor")
    bob = add_cleaner(ann, "bob")
    visits = [add_visit(ann, 1), add_visit(ann, 2)]
    for visit in visits {
      expect not send(ann, visit, "a", print_of(1)).contains("sender")
    }

    for visit in visits { hand_to(bob, visit) }
    for at, content in ["a", "b", "c"] {
      expect not send(bob, visits[1], content, print_of(at + 1)).contains("sender")
    }

    expect_senders(ann, bob)
  })
}
