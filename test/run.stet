// Tries the built server with what a simulation can't show: the largest picture and retake,
// hundreds of copies of one picture, the largest page of their trace, and real kills, one of them
// just after a handover.
import exec
import json { Json }
import settings
import unix
import web

data Session is Json { token: Text }
data Made is Json { id: Text }
data Visit is Json { id: Text, cleaner: Text }
data Visits is Json { items: List<Visit> }
data Photo is Json { id: Text, visit: Text, status: Text, serial: Int?, retake_of: Text? }
data Photos is Json { items: List<Photo> }
data Evidence is Json { match_count: Int }
data Similar is Json { photo: Text }
data Trace is Json { items: List<Similar>, next: Text? }

const largest_picture = 20 << 20
const copy_count = 300

// Starts the server, and waits until it says that it's ready.
fn start() -> exec.Child {
  program = settings.program("PROGRAM") else panic("PROGRAM isn't set")
  options = exec.Start {
    output: :pipe,
    error: :inherit,
    env: [
      exec.Variable { name: "ADMIN_NAME", value: "boss" },
      exec.Variable { name: "ADMIN_PASSWORD", value: "boss password" },
    ],
    overrides: exec.any_environment(),
  }

  :started(server) = exec.start(program, options) else panic("the server didn't start")
  if Exec.stream(server, :output)?.next() is none { panic("the server didn't start") }
  server
}

fn log_in(name: Str) -> web.Client {
  url = settings.url("URL") else panic("URL isn't set")
  var client = web.Client { site: web.site(url) }
  login = json.object().put("name", name).put("password", "{name} password").finish()
  client.auth = web.bearer_from_secret(client.post_json<Session>("/login", login).token, url)
  client
}

data Agency { boss: web.Client, cleaner: web.Client, hotel_id: Text, cleaner_id: Text }

fn Agency.new() -> Agency {
  boss = log_in("boss")
  hotel_id = boss.post_json<Made>("/hotels", `{"name":"Astor"}`).id
  room = web.Request { method: "PUT", body: :json(`{"room_type":"double"}`) }
  _ = boss.request("/hotels/{hotel_id}/rooms/101", room)
  account =
    boss.post_json<Made>("/accounts", `{"name":"ann","password":"ann password","kind":"cleaner"}`)
  Agency { boss, cleaner: log_in("ann"), hotel_id, cleaner_id: account.id }
}

// Sends a picture with a black grid, for this round's visit.
fn Agency.send(self, round: Int, picture: [u8]) -> Photo {
  place = json.object().put("hotel", @hotel_id).put("room", "101").put("cleaner", @cleaner_id)
  visit =
    @boss.post_json<Made>("/visits", place.put("day", "2027-03-01").put("round", round).finish())
  send_for(@cleaner, visit.id, picture)
}

fn send_for(cleaner: web.Client, visit: Str, picture: [u8]) -> Photo {
  grid = "00".repeat(1024)
  upload = web.Request {
    method: "POST",
    headers: [("gray-grid", grid)],
    body: :bytes("image/jpeg", picture),
  }

  cleaner.request("/visits/{visit}/photos", upload).parse_json<Photo>()
}

fn jpeg(size: Int, fill: u8 = 7) -> List<u8> {
  var bytes: List<u8> = [0xff, 0xd8, 0xff, 0xe0]
  bytes.grow_to(size, fill)
  bytes
}

fn main() {
  var server = start()
  agency = Agency()
  largest = agency.send(1, jpeg(largest_picture))
  if largest.status != "accepted" { panic("the first picture wasn't accepted") }
  retake = agency.send(1, jpeg(largest_picture, fill: 8))
  if retake.retake_of != largest.id { panic("the retake wasn't kept") }

  _ = exec.stop(server, :kill, 0s)
  server = start()
  download =
    agency.boss.request("/photos/{largest.id}/picture", web.Request { max_body: largest_picture })
  if download.full_body() != jpeg(largest_picture) { panic("the picture is lost") }
  if agency.send(1, jpeg(largest_picture, fill: 8)) != retake { panic("the retake is lost") }
  listed = agency.boss.get_json<Photos>("/hotels/{agency.hotel_id}/photos?after=1")
  if listed.items != [retake] or retake.serial != 2 { panic("the serials are lost") }

  var copies = List<Similar>()
  for earlier_count in 2..=copy_count + 1 {
    flagged = agency.send(earlier_count + 1, jpeg(100 + earlier_count))
    evidence = agency.cleaner.get_json<Evidence>("/photos/{flagged.id}/evidence")
    if evidence.match_count != earlier_count { panic("the index missed a copy") }
    copies.push(Similar { photo: flagged.id })
  }

  first = agency.boss.get_json<Trace>("/photos/{largest.id}/similar?limit=200")
  cursor = first.next else panic("the trace ended early")
  second = agency.boss.get_json<Trace>("/photos/{largest.id}/similar?limit=200&from={cursor}")
  if first.items + second.items != copies or second.next is not none {
    panic("the trace didn't give each copy once, in order")
  }

  account = `{"name":"bob","password":"bob password","kind":"cleaner"}`
  (bob_id, bob) = (agency.boss.post_json<Made>("/accounts", account).id, log_in("bob"))
  handover = web.Request {
    method: "PUT",
    body: :json(json.object().put("cleaner", bob_id).finish()),
  }

  handed = agency.boss.request("/visits/{largest.visit}/cleaner", handover).parse_json<Visit>()
  _ = exec.stop(server, :kill, 0s)
  server = start()
  if bob.get_json<Visits>("/visits").items != [handed] { panic("the handover is lost") }
  for cleaner in [agency.cleaner, bob] {
    if send_for(cleaner, handed.id, jpeg(largest_picture)) != largest { panic("it's no retry") }
  }

  // On Windows, :term is a kill.
  stopped = exec.stop(server, :term, 10s)
  if stopped is not :exited(0) and Process.system() is not :windows {
    panic("the server didn't stop cleanly")
  }
}
