// Opens data that earlier releases wrote.
import server/saved_state
import server/scenarios
import ./fixtures { flipped, grid_with, print_of, turned }
import ./main
import ./scenes {
  add_account, add_cleaner, add_visit, found, give_verdict, hand_to, items_of, jpeg, learned,
  listed, log_in, matches_of, refusal, send, send_grid, Site, start_with_admin, trace_of, try_reset,
  try_set_disabled,
}
import ./senders { expect_senders }
import ./serials
import ./state { database }

// This is from before retakes and serials. Ann sent "a" with `print_of(1)` for round 1, and then
// "b", 3 bits from it, which was answered as a retry. She sent "c", 2 bits from "a", for round 2,
// and "z" for round 3. Then "c" was cleared. Last, she sent "w", 1 bit from "z", for round 5, and
// that's still waiting.
const data_before_retakes: [(Str, [u8])] = embed "../test/data_before_retakes/"

// In rounds 1 to 3, Ann sent "a" with `print_of(1)`, "b" with its grid mirrored, which was
// accepted, and "c", 2 bits from "a", which is waiting.
const data_before_poses: [(Str, [u8])] = embed "../test/data_before_poses/"

// Ann has one visit, for round 1, and has sent nothing.
const data_before_handovers: [(Str, [u8])] = embed "../test/data_before_handovers/"

// Ann sent "a" for round 1, and for round 2, where it's waiting. Both visits were handed to Bob.
// For round 2, he retried "a", and sent "b" and "c", which each gave a sample. Boss and owner are
// admins, who were added in that order.
const data_before_ranks: [(Str, [u8])] = embed "../test/data_before_ranks/"

// With an argument, this just numbers the photos, one at a time, so that a crash can come between
// any two.
fn serve_or_number() -> u8 {
  if Env.args().is_empty() { return main.main() }
  number_singly() catch _ { return 1 }
  0
}

fn number_singly() {
  with saved_state.Store = database.open() { serials.number_old_photos(batch_size: 1) }
}

fn with_data(saved: [(Str, [u8])], scene: fn()) {
  paths = saved.map(((name, _)) => "data/{name}")
  files = List.filled_by(paths.size, at => (paths[at][..], saved[at].1))
  settings = ["ADMIN_NAME=chief", "ADMIN_PASSWORD=chief password"]
  scenarios.run(serve_or_number, autostart: false, settings: settings, files: files, scene)
}

// A scene can't check a real password's hash, so a new admin resets Ann's.
fn start_site() -> Site {
  scenarios.start([])
  boss = log_in("chief")
  hotel = boss.get("/hotels").text_at("items.0.id")
  cleaner_id = listed(boss, "/accounts")[1]  // She was added just after the first admin.
  _ = try_reset(boss, cleaner_id, "ann password")
  _ = add_account(boss, "desk", "hotel", hotel)
  Site { boss, desk: log_in("desk"), cleaner: log_in("ann"), hotel, cleaner_id }
}

fn expect_numbered(site: Site, contents: [Str]) {
  page = site.desk.get("/hotels/{site.hotel}/photos")
  expect page.int_at("items.size") == contents.size
  for at, content in contents {
    expect page.int_at("items.{at}.serial") == at + 1
    expect site.desk.get(page.text_at("items.{at}.picture")).bytes() == jpeg(content)
  }
}

test "old pictures are numbered in order of upload, and later ones follow them" with scenarios {
  with_data(data_before_retakes, () => {
    site = start_site()
    expect_numbered(site, ["a", "c", "z"])

    _ = send(site, add_visit(site, 4), "new", print_of(2))
    waiting = site.boss.get("/photos?status=under_review").text_at("items.0.id")
    _ = give_verdict(site.boss, site.boss.get("/photos/{waiting}"), "separate")
    scenarios.power_loss()
    scenarios.start([])
    expect_numbered(site, ["a", "c", "z", "new", "w"])
  })
}

test "a file with a legacy answer keeps it, and is flagged for another visit" with scenarios {
  print = each(flipped(print_of(1), 3), print_of(2))  // the true grid, or a forged one
  with_data(data_before_retakes, () => {
    site = start_site()
    a = site.desk.get("/hotels/{site.hotel}/photos").text_at("items.0.id")
    again = send(site, add_visit(site, 1), "b", print)
    expect again.status() == 200 and again.text_at("id") == a

    reused = send(site, add_visit(site, 4), "b", print)
    expect reused.text_at("status") == "under_review"
    evidence = site.cleaner.get(reused.text_at("evidence"))
    expect evidence.text_at("matches.0.photo") == a
    expect evidence.json_at("matches.0.same_file") == "true"
    expect evidence.json_at("matches.0.as_retry") == "true"

    traced = trace_of(site.boss, reused, "within=0")
    expect items_of(traced).map(it => copy it.photo) == [a]
    expect traced.json_at("items.0.same_file") == "true"
    expect traced.json_at("items.0.as_retry") == "true"
  })
}

test "whatever fails while old pictures are numbered, the next start finishes the job"
    with scenarios {
  set_time_limit(5m)
  with_data(data_before_retakes, () => {
    _ = simulate(() => scenarios.run_command("number"))
    expect_numbered(start_site(), ["a", "c", "z"])
  })
}

test "pictures from before poses are found in every pose, and none is reopened" with scenarios {
  with_data(data_before_poses, () => {
    site = start_site()
    [a, b, c] = List.filled_by(3, at => {
      id = site.boss.get("/visits/{add_visit(site, at + 1)}/photos").text_at("items.0.id")
      site.boss.get("/photos/{id}")
    }) else panic("there are three")

    expect b.text_at("status") == "accepted" and b.int_at("serial") == 2
    expect learned(site).samples == 1
    expect matches_of(site, c) == [found(a, 2, false, 0)]
    evidence = site.cleaner.get(c.text_at("evidence"))
    expect evidence.int_at("match_count") == 1
    expect evidence.text_at("matches.0.posed_fingerprint") == evidence.text_at("fingerprint")

    expect items_of(trace_of(site.boss, b)) == [found(a, 0, true, 0), found(c, 2, true, 0)]
    d = send_grid(site, add_visit(site, 4), "d", turned(grid_with(print_of(1)), 180))
    expect matches_of(site, d)
      == [found(a, 0, false, 180), found(b, 0, true, 180), found(c, 2, false, 180)]
    expect site.cleaner.get(c.text_at("evidence")).body == evidence.body
  })
}

test "a visit from before handovers can be handed over" with scenarios {
  with_data(data_before_handovers, () => {
    ann = start_site()
    bob = add_cleaner(ann, "bob")
    [visit] = listed(ann.cleaner, "/visits") else panic("she has one")
    hand_to(bob, visit)
    expect listed(bob.cleaner, "/visits") == [visit] and listed(ann.cleaner, "/visits").is_empty()
    a = send(bob, visit, "a", print_of(1))
    expect a.text_at("status") == "accepted" and a.int_at("serial") == 1
  })
}

test "a file with a legacy answer is a retry for both cleaners after a handover" with scenarios {
  with_data(data_before_retakes, () => {
    ann = start_site()
    (bob, visit) = (add_cleaner(ann, "bob"), add_visit(ann, 1))
    [a] = listed(ann.cleaner, "/visits/{visit}/photos") else panic("only one was kept")
    hand_to(bob, visit)
    for site in [ann, bob] {
      again = send(site, visit, "b", flipped(print_of(1), 3))
      expect again.status() == 200 and again.text_at("id") == a
    }
  })
}

test "admins from before ranks stay peers, and a new one outranks them both" with scenarios {
  with_data(data_before_ranks, () => {
    for name in ["owner", "third"] { start_with_admin(name) }
    third = log_in("third")
    [boss, _, _, owner, _] = listed(third, "/accounts") else panic("there are five")

    // A scene can't check their real passwords.
    expect try_reset(third, boss, "boss password").status() == 204
    expect try_reset(third, owner, "owner password").status() == 204
    expect refusal(try_set_disabled(log_in("boss"), owner, true)) == (403, "outranked")
    expect refusal(try_set_disabled(log_in("owner"), boss, true)) == (403, "outranked")
    for id in [boss, owner] { expect try_set_disabled(third, id, true).status() == 204 }
  })
}

test "saved samples stay, and a saved visit with an accepted picture gives no more" with scenarios {
  with_data(data_before_ranks, () => {
    ann = start_site()
    for at, visit in listed(ann.boss, "/visits") {
      hand_to(ann, visit)
      expect send(ann, visit, "new {at}", print_of(at)).text_at("status") == "accepted"
    }

    expect learned(ann).samples == 2
  })
}

test "pictures that were saved and handed over before senders were shown have theirs"
    with scenarios {
  with_data(data_before_ranks, () => {
    ann = start_site()
    cleaner_id = ann.boss.get("/visits").text_at("items.0.cleaner")
    _ = try_reset(ann.boss, cleaner_id, "bob password")
    expect_senders(ann, Site { ..ann, cleaner: log_in("bob"), cleaner_id })
  })
}
