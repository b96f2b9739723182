// Opens data that the last release before retakes and serials wrote.
//
// There, Ann sent "a" with `print_of(1)` for round 1, and then "b", 3 bits from it, which was
// answered as a retry. She sent "c", 2 bits from "a", for round 2, and "z" for round 3. Then "c"
// was cleared. Last, she sent "w", 1 bit from "z", for round 5, and that's still waiting.
import server/saved_state
import server/scenarios { Reply }
import ./main
import ./samples { flipped, print_of }
import ./scenes { add_account, add_visit, give_verdict, jpeg, log_in, send, Site }
import ./serials
import ./state { database }

const old_data: [(Str, [u8])] = embed "../test/old_data/"

// With an argument, this just numbers the photos, one at a time, so that a crash can come between
// any two.
fn serve_or_number() -> u8 {
  if Env.args().is_empty() { return main.main() }
  number_singly() catch _ { return 1 }
  0
}

fn number_singly() {
  with saved_state.Store = database.open() { serials.number_old_photos(batch_size: 1) }
}

fn with_old_data(scene: fn()) {
  paths = old_data.map(((name, _)) => "data/{name}")
  files = List.filled_by(paths.size, at => (paths[at][..], old_data[at].1))
  settings = ["ADMIN_NAME=chief", "ADMIN_PASSWORD=chief password"]
  scenarios.run(serve_or_number, autostart: false, settings: settings, files: files, scene)
}

// A scene can't check a real password's hash, so a new admin resets Ann's.
fn start_site() -> Site {
  scenarios.start([])
  boss = log_in("chief")
  hotel = boss.get("/hotels").text_at("items.0.id")
  cleaner_id = boss.get("/visits").text_at("items.0.cleaner")
  _ = boss.put("/accounts/{cleaner_id}/password", `{"password":"ann password"}`)
  _ = add_account(boss, "desk", "hotel", hotel)
  Site { boss, desk: log_in("desk"), cleaner: log_in("ann"), hotel, cleaner_id }
}

fn expect_numbered(site: Site, contents: [Str]) {
  page = site.desk.get("/hotels/{site.hotel}/photos")
  expect page.int_at("items.size") == contents.size
  for at, content in contents {
    expect page.int_at("items.{at}.serial") == at + 1
    expect site.desk.get(page.text_at("items.{at}.picture")).bytes() == jpeg(content)
  }
}

test "old pictures are numbered in order of upload, and later ones follow them" with scenarios {
  with_old_data(() => {
    site = start_site()
    expect_numbered(site, ["a", "c", "z"])

    _ = send(site, add_visit(site, 4), "new", print_of(2))
    waiting = site.boss.get("/photos?status=under_review").text_at("items.0.id")
    _ = give_verdict(site.boss, site.boss.get("/photos/{waiting}"), "separate")
    scenarios.power_loss()
    scenarios.start([])
    expect_numbered(site, ["a", "c", "z", "new", "w"])
  })
}

test "an old look-alike keeps its answer, and is flagged for another visit" with scenarios {
  print = each(flipped(print_of(1), 3), print_of(2))  // the true grid, or a forged one
  with_old_data(() => {
    site = start_site()
    a = site.desk.get("/hotels/{site.hotel}/photos").text_at("items.0.id")
    again = send(site, add_visit(site, 1), "b", print)
    expect again.status() == 200 and again.text_at("id") == a

    reused = send(site, add_visit(site, 4), "b", print)
    expect reused.text_at("status") == "under_review"
    evidence = site.cleaner.get(reused.text_at("evidence"))
    expect evidence.text_at("matches.0.photo") == a
    expect evidence.json_at("matches.0.same_file") == "true"
    expect evidence.json_at("matches.0.as_retry") == "true"
  })
}

test "whatever fails while old pictures are numbered, the next start finishes the job"
    with scenarios {
  set_time_limit(5m)
  with_old_data(() => {
    _ = simulate(() => scenarios.run_command("number"))
    expect_numbered(start_site(), ["a", "c", "z"])
  })
}
