// Helpers for the tests that run the real server on a simulated network, disk and clock.
import codec
import json { Json }
import server/scenarios { Reply, TestClient, anonymous, as_user }
import ./fingerprint { Fingerprint, Grid }
import ./fixtures { grid_with }
import ./main

pub fn with_server(scene: fn()) {
  scenarios.run(main.main, settings: ["ADMIN_NAME=boss", "ADMIN_PASSWORD=boss password"], scene)
}

pub fn start_with_admin(name: Str) {
  scenarios.start(["ADMIN_NAME={name}", "ADMIN_PASSWORD={name} password"])
}

pub fn try_password(name: Str, password: Str) -> Reply {
  anonymous().post("/login", json.object().put("name", name).put("password", password).finish())
}

pub fn try_log_in(name: Str) -> Reply { try_password(name, "{name} password") }

pub fn log_in(name: Str) -> TestClient { as_user(name).with_login(try_log_in(name)) }

pub fn add_hotel(boss: TestClient, name: Str) -> Text {
  boss.post("/hotels", json.object().put("name", name).finish()).text_at("id")
}

pub fn add_account(by: TestClient, name: Str, kind: Str, hotel: Text? = none) -> Reply {
  fields = json.object().put("name", name).put("password", "{name} password").put("kind", kind)
  by.post("/accounts", fields.put("hotel", hotel).finish())
}

pub fn try_set_disabled(by: TestClient, id: Str, disabled: Bool) -> Reply {
  by.put("/accounts/{id}/disabled", json.object().put("disabled", disabled).finish())
}

pub fn try_reset(by: TestClient, id: Str, password: Str) -> Reply {
  by.put("/accounts/{id}/password", json.object().put("password", password).finish())
}

pub fn refusal(reply: Reply) -> (Int, Text) { (reply.status(), reply.text_at("error")) }

// Whether the reply's time at `path` is from `start` to now. The server keeps whole milliseconds.
pub fn is_time_since(reply: Reply, path: Str, start: Moment) -> Bool {
  start.ms() <= json.decode<Moment>(reply.json_at(path)).ms() <= Clock.now().ms()
}

// A hotel whose room 101 is a double, with its front desk and a cleaner.
pub data Site {
  boss: TestClient,
  desk: TestClient,
  cleaner: TestClient,
  hotel: Text,
  cleaner_id: Text,
}

pub fn add_site(name: Str) -> Site {
  boss = log_in("boss")
  hotel = add_hotel(boss, name)
  expect boss.put("/hotels/{hotel}/rooms/101", `{"room_type":"double"}`).status() == 200
  expect add_account(boss, "{name}-desk", "hotel", hotel).status() == 201
  cleaner_id = add_account(boss, "{name}-cleaner", "cleaner").text_at("id")
  Site { boss, desk: log_in("{name}-desk"), cleaner: log_in("{name}-cleaner"), hotel, cleaner_id }
}

pub fn try_schedule(site: Site, day: Str, round: Int = 1, room: Str = "101") -> Reply {
  place = json.object().put("hotel", site.hotel).put("room", room).put("cleaner", site.cleaner_id)
  site.boss.post("/visits", place.put("day", day).put("round", round).finish())
}

pub fn add_visit(site: Site, round: Int) -> Text {
  try_schedule(site, "2027-03-01", round).text_at("id")
}

// Returns the same site, as a new cleaner has it.
pub fn add_cleaner(site: Site, name: Str) -> Site {
  cleaner_id = add_account(site.boss, name, "cleaner").text_at("id")
  Site { ..site, cleaner: log_in(name), cleaner_id }
}

pub fn try_hand_over(by: TestClient, visit: Str, cleaner_id: Str) -> Reply {
  by.put("/visits/{visit}/cleaner", json.object().put("cleaner", cleaner_id).finish())
}

pub fn hand_to(site: Site, visit: Str) {
  expect try_hand_over(site.boss, visit, site.cleaner_id).status() == 200
}

pub fn ids_on(page: Reply) -> List<Text> {
  List.filled_by(page.int_at("items.size"), at => page.text_at("items.{at}.id"))
}

// Returns the ids on a list's first page.
pub fn listed(client: TestClient, path: Str) -> List<Text> { ids_on(client.get(path)) }

// Follows `next` to the list's end, starting at any cursor that's given. `path` already has a
// query.
pub fn pages_of(client: TestClient, path: Str, from: Text? = none) -> List<Reply> {
  page = client.get(if from is some(cursor) { "{path}&from={cursor}" } else { path })
  if page.json_at("next") == "null" { return [page] }
  [page] + pages_of(client, path, page.text_at("next"))
}

// What has been learned about one room type.
pub data Learned is Json {
  threshold: Int,
  baseline: Int,
  typical_distance: Int?,
  samples: Int,
  verdicts: Int,
}

// A room type is listed once there's something to learn from.
pub fn learned_by_type(site: Site) -> List<Learned> {
  json.decode<List<Learned>>(site.boss.get("/hotels/{site.hotel}/thresholds").json_at("items"))
}

// This is for a hotel that has learned about just one room type.
pub fn learned(site: Site) -> Learned {
  [only] = learned_by_type(site) else panic("one room type is listed")
  only
}

// A file that starts as a JPEG does.
pub fn jpeg(content: Str) -> List<u8> {
  start: List<u8> = [0xff, 0xd8, 0xff, 0xe0, 0, 16, 'J', 'F', 'I', 'F', 0]
  concat([start, content])
}

pub fn with_grid(client: TestClient, print: Fingerprint) -> TestClient {
  client.with_header("gray-grid", codec.hex(grid_with(print)))
}

// The site's cleaner sends a picture with this content, and a grid that has this fingerprint.
pub fn send(site: Site, visit: Str, content: Str, print: Fingerprint) -> Reply {
  send_grid(site, visit, content, grid_with(print))
}

pub fn send_grid(site: Site, visit: Str, content: Str, grid: Grid) -> Reply {
  cleaner = site.cleaner.with_header("gray-grid", codec.hex(grid))
  cleaner.call_with_bytes("POST", "/visits/{visit}/photos", jpeg(content))
}

// A match as a reply shows it.
pub data Found is Json { photo: Text, distance: Int, mirrored: Bool, turned: Int }

// `photo` is the reply to an upload.
pub fn found(photo: Reply, distance: Int, mirrored: Bool, turned: Int) -> Found {
  Found { photo: photo.text_at("id"), distance, mirrored, turned }
}

// Returns the matches in a waiting photo's evidence.
pub fn matches_of(site: Site, photo: Reply) -> List<Found> {
  expect photo.text_at("status") == "under_review"
  json.decode<List<Found>>(site.cleaner.get(photo.text_at("evidence")).json_at("matches"))
}

// `photo` is the reply to an upload.
pub fn give_verdict(by: TestClient, photo: Reply, finding: Str, note: Str = "") -> Reply {
  verdict = json.object().put("finding", finding).put("note", note).finish()
  by.put("/photos/{photo.text_at("id")}/verdict", verdict)
}

// `photo` is the reply to an upload.
pub fn trace_of(by: TestClient, photo: Reply, query: Str = "") -> Reply {
  by.get("/photos/{photo.text_at("id")}/similar?{query}")
}

pub fn items_of(page: Reply) -> List<Found> { json.decode<List<Found>>(page.json_at("items")) }

data Sent { sender: Text }
data WithSenders is Json { sender: Text?, items: List<Sent> = [], matches: List<Sent> = [] }

// Returns the reply's own `sender`, if it has one, and then each item's or match's.
pub fn senders_in(reply: Reply) -> List<Text> {
  shown = json.decode<WithSenders>(reply.body)
  others = (shown.items + shown.matches).map(it => copy it.sender)
  if shown.sender is some(own) { [own] + others } else { others }
}

// Returns a supervisor's reply as a cleaner would get it.
pub fn without_senders(reply: Reply) -> Text {
  var body = reply.body
  for sender in senders_in(reply) { body = body.replace(",\"sender\":\"{sender}\"", "") }
  body
}
