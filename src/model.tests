// Compares the server with a plain list of pictures. The model takes each threshold from the
// server, and shares no code with it.
import json { Json }
import server/scenarios { TestClient }
import ./samples { flipped, print_of }
import ./scenes { add_site, add_visit, jpeg, send, Site, with_server }

// There are few of each, so that they often repeat, but enough files for some to be retakes. Even
// visits are at one hotel, and odd at another.
type VisitNumber = Int where 0 <= it < 4
type FileNumber = Int where 0 <= it < 16

// Fingerprints lie on a line, so the distance between two is the difference of their positions.
table Spot | position: Int {
  start    | 0
  near     | 4
  inside   | 15
  edge     | 16
  outside  | 17
  beyond   | 32
  far      | 100
}

data Sending { visit: VisitNumber, file: FileNumber, spot: Spot }
type Step = send(Sending) | clear_oldest | reject_oldest | fetch_new | lose_power

// `status`, `link` and `evidence` are in the server's words. A retake has only a link to evidence.
data Picture {
  id: Text,
  sent: Sending,
  status: Text,
  retake_of: Text? = none,
  link: Text? = none,
  evidence: Evidence? = none,
}

data Evidence { threshold: Int, match_count: Int, matches: List<(Text, Int)> }

// `accepted` is in order of acceptance, and `fetched` has each hotel's ids and serials.
data Model {
  sites: List<Site>,
  visits: List<Text>,
  pictures: List<Picture> = [],
  accepted: List<Picture> = [],
  fetched: List<List<(Text, Int)>> = [[], []],
}

fn Sending.distance_to(self, other: Sending) -> Int { (@spot.position - other.spot.position).abs() }

fn threshold_at(site: Site) -> Int {
  learned = site.boss.get("/hotels/{site.hotel}/thresholds")
  if learned.int_at("items.size") == 0 { 16 } else { learned.int_at("items.0.threshold") }
}

fn Model.retaken_picture(self, sent: Sending, threshold: Int) -> Picture? {
  if @pictures.any(it => it.sent.file == sent.file) { return none }
  own = @pictures.filter(it => it.sent.visit == sent.visit)
  closest = try own.min_by(it => it.sent.distance_to(sent))
  is_close = closest.sent.distance_to(sent) <= max(threshold, 8)
  if is_close and closest.status != "rejected" { closest } else { none }
}

fn Model.evidence_against(self, sent: Sending, threshold: Int) -> Evidence? {
  matches = @pictures
    .filter(it => it.sent.visit != sent.visit or it.status == "rejected")
    .filter(it => it.sent.file == sent.file or it.sent.distance_to(sent) <= threshold)
    .sorted_by(it => (it.sent.file != sent.file, it.sent.distance_to(sent)))
    .map(it => (copy it.id, it.sent.distance_to(sent)))
  if matches.is_empty() { return none }
  Evidence { threshold, match_count: matches.size, matches: matches.first_items(10) }
}

fn Model.new_picture(self, id: Str, sent: Sending, threshold: Int) -> Picture {
  if @retaken_picture(sent, threshold) is some(original) {
    link = if original.status == "accepted" { none } else { original.link }
    return Picture { id, sent, status: original.status, retake_of: original.id, link }
  }

  evidence = @evidence_against(sent, threshold) else return Picture { id, sent, status: "accepted" }
  Picture { id, sent, status: "under_review", link: "/photos/{id}/evidence", evidence }
}

data Shown is Json { id: Text, status: Text, retake_of: Text?, evidence: Text? }

fn Picture.shown(self) -> Shown {
  Shown { id: @id, status: @status, retake_of: @retake_of, evidence: @link }
}

fn Model.send(edit self, sent: Sending) {
  site = @sites[sent.visit % 2]
  threshold = threshold_at(site)
  reply = send(site, @visits[sent.visit], "{sent.file}", flipped(print_of(1), sent.spot.position))
  shown = json.decode<Shown>(reply.body)
  if @pictures.first_where(it => it.sent.visit == sent.visit and it.sent.file == sent.file)
      is some(first) {
    expect reply.status() == 200 and shown == first.shown()
    return
  }

  new = @new_picture(shown.id, sent, threshold)
  expect reply.status() == 201 and shown == new.shown()
  @pictures.push(new)
  if new.status == "accepted" { @accepted.push(new) }
}

fn Model.judge_oldest(edit self, finding: Str, status: Str) {
  edit picture = @pictures.first_where(it => it.status == "under_review") else return
  expect @sites[0].boss.put("/photos/{picture.id}/verdict", "\{\"finding\":\"{finding}\"}").status()
    == 200
  picture.status = status
  if status == "accepted" { @accepted.push(picture) }
}

// Each hotel asks after the highest serial that it has, until there's nothing new.
fn Model.fetch_new(edit self) {
  for number, site in @sites {
    loop {
      highest = @fetched[number].map(it => it.1).max() else 0
      page = site.desk.get("/hotels/{site.hotel}/photos?after={highest}&limit=2")
      if page.int_at("items.size") == 0 { break }
      for at in 0..page.int_at("items.size") {
        @fetched[number].push((page.text_at("items.{at}.id"), page.int_at("items.{at}.serial")))
      }
    }

    own = @accepted.filter(it => it.sent.visit % 2 == number)
    expect @fetched[number] == List.filled_by(own.size, at => (copy own[at].id, at + 1))
  }
}

fn listed_in_pages(client: TestClient, list: Str) -> List<Text> {
  var ids = List<Text>(), cursor = ""
  loop {
    page = client.get("{list}&limit=2&from={cursor}")
    for at in 0..page.int_at("items.size") { ids.push(page.text_at("items.{at}.id")) }
    if page.json_at("next") == "null" { return ids }
    cursor = page.text_at("next")
  }
}

fn Model.check_lists(self) {
  for status in ["accepted", "under_review", "rejected"] {
    (list, pictures) = ("/photos?status={status}", @pictures.filter(it => it.status == status))
    expect listed_in_pages(@sites[0].boss, list) == pictures.map(it => copy it.id)
    for number, site in @sites {
      own = pictures.filter(it => it.sent.visit % 2 == number).map(it => copy it.id)
      expect listed_in_pages(site.cleaner, list) == own
      expect listed_in_pages(site.desk, list) == if status == "accepted" { own } else { [] }
    }
  }

  for number, site in @sites {
    expect listed_in_pages(site.desk, "/hotels/{site.hotel}/photos?after=0")
      == @fetched[number].map(it => copy it.0)
  }

  for number, visit in @visits {
    accepted = @pictures.filter(it => it.sent.visit == number and it.status == "accepted")
    expect listed_in_pages(@sites[number % 2].desk, "/visits/{visit}/photos?")
      == accepted.map(it => copy it.id)
  }
}

fn Model.check_picture(self, picture: Picture) {
  (site, path) = (@sites[picture.sent.visit % 2], "/photos/{picture.id}")
  expect site.cleaner.get("{path}/picture").bytes() == jpeg("{picture.sent.file}")
  expect site.desk.get("{path}/picture").status()
    == if picture.status == "accepted" { 200 } else { 404 }

  shown = site.cleaner.get("{path}/evidence")
  expect shown.status() == if picture.evidence is none { 404 } else { 200 }
  evidence = picture.evidence else return
  expect evidence == Evidence {
    threshold: shown.int_at("threshold"),
    match_count: shown.int_at("match_count"),
    matches: List.filled_by(shown.int_at("matches.size"), at => {
      (shown.text_at("matches.{at}.photo"), shown.int_at("matches.{at}.distance"))
    }),
  }
}

// Each turn sends a picture before its step, so that there are enough pictures to judge.
test "the server agrees with a plain list of pictures" (turns: [(Sending, Step); 12])
    with scenarios {
  set_time_limit(5m)
  with_server(() => {
    sites: List<Site> = [add_site("astor"), add_site("savoy")]
    var model = Model { sites, visits: List.filled_by(4, at => add_visit(sites[at % 2], at + 1)) }
    for (sent, step) in turns {
      model.send(sent)
      match step {
        :send(other) => model.send(other)
        :clear_oldest => model.judge_oldest("separate", "accepted")
        :reject_oldest => model.judge_oldest("reused", "rejected")
        :fetch_new => model.fetch_new()
        :lose_power => {
          scenarios.power_loss()
          scenarios.start([])
        }
      }
    }

    for picture in copy model.pictures { model.send(picture.sent) }
    model.fetch_new()
    model.check_lists()
    for picture in model.pictures { model.check_picture(picture) }
  })
}
