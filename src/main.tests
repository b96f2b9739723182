// Tests of the whole server, under faults and with generated requests.
import json
import tasks
import server/access_test { Customer }
import server/request_search
import server/scenarios
import ./fixtures { print_of }
import ./scenes { add_site, add_visit, give_verdict, jpeg, learned, log_in, send, with_server }

test "whatever fails, an acknowledged picture is kept, and its retry isn't flagged" with scenarios {
  set_time_limit(5m)
  with_server(() => {
    site = add_site("astor")
    visit = add_visit(site, 1)
    replies = simulate(() => tasks.map_index(2, i => send(site, visit, "{i}", print_of(i))))

    for i, reply in replies {
      retry = send(site, visit, "{i}", print_of(i))
      if reply.end is :status(201) { expect retry.status() == 200 and retry.body == reply.body }
      expect retry.text_at("status") == "accepted"
      expect site.desk.get(retry.text_at("picture")).bytes() == jpeg("{i}")
    }

    expect site.boss.get("/visits/{visit}/photos").int_at("items.size") == 2
  })
}

test "whatever fails, a retake is kept once, and is a retry from then on" with scenarios {
  set_time_limit(5m)
  with_server(() => {
    site = add_site("astor")
    _ = send(site, add_visit(site, 1), "other", print_of(2))
    visit = add_visit(site, 2)
    first = send(site, visit, "a", print_of(1))
    replies = simulate(() => tasks.map_index(2, _ => send(site, visit, "smaller", print_of(1))))

    // With this grid, the file would be flagged if it had been forgotten.
    for reply in replies {
      if reply.end is :status(200 | 201) {
        expect send(site, visit, "smaller", print_of(2)).body == reply.body
      }
    }

    expect send(site, visit, "smaller", print_of(1)).text_at("retake_of") == first.text_at("id")
    expect site.boss.get("/visits/{visit}/photos").int_at("items.size") == 2
  })
}

test "whatever fails, an acknowledged verdict is kept, and is learned from once" with scenarios {
  set_time_limit(5m)
  with_server(() => {
    site = add_site("astor")
    _ = send(site, add_visit(site, 1), "a", print_of(1))
    flagged = send(site, add_visit(site, 2), "b", print_of(1))
    reply = simulate(() => give_verdict(site.boss, flagged, "reused"))
    if reply.end is :status(200) {
      expect site.cleaner.get(flagged.text_at("evidence")).text_at("status") == "rejected"
    }

    expect give_verdict(site.boss, flagged, "reused").status() == 200
    expect learned(site).verdicts == 1
  })
}

// A customer is a hotel and its cleaner, who has a fresh, a cleared, a rejected and a waiting
// picture.
fn set_up_customer(name: Str) -> Customer {
  site = add_site(name)
  print = print_of(name.bytes.sum(byte => Int(byte)))
  var sent = List<scenarios.Reply>()
  for round in 1..=4 {
    sent.push(send(site, add_visit(site, round), "{name} {round}", print))
  }

  _ = site.cleaner.get(site.cleaner.get(sent[1].text_at("evidence")).text_at("matches.0.picture"))
  _ = site.boss.get("/photos/{sent[0].text_at("id")}/similar?within=20")
  _ = give_verdict(site.boss, sent[1], "separate", name)
  _ = give_verdict(site.boss, sent[2], "reused", name)
  _ = site.desk.get("/hotels/{site.hotel}/photos?after=1")
  _ = scenes.add_account(site.boss, "{name}-supervisor", "supervisor")

  password = "{name}-desk password"
  change = json.object().put("old_password", password).put("password", "new {password}").finish()
  desk = site.desk.with_login(site.desk.post("/password", change))

  spare = log_in("{name}-cleaner")
  Customer {
    people: [site.cleaner, desk],
    staff: [site.boss],
    staff_only: [
      "/accounts/*",
      "POST /hotels",
      "PUT /hotels/:id/rooms/:number",
      "/hotels/:id/thresholds",
      "POST /visits",
      "/visits/:id/cleaner",
      "/photos/:id/verdict",
      "/photos/:id/similar",
    ],
    refused: [(desk, "/photos/:id/evidence/*"), (desk, "POST /visits/:id/photos")],
    leavers: [(spare, spare.new_request("POST", "/logout", ""))],
  }
}

test "each route keeps hotels and cleaners apart" with scenarios {
  set_time_limit(5m)
  access_test.run(with_server, set_up_customer)
}

test "no sequence of requests breaks a rule" (seed: request_search.Seed) with scenarios {
  set_time_limit(5m)
  request_search.run(with_server, seed, set_up_customer)
}
