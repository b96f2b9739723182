// Compares the server with a plain list of pictures. The model takes each threshold from the
// server, and shares no code with it but that for one grid's fingerprint.
import codec
import json { Json }
import server/scenarios { TestClient }
import ./fingerprint { Fingerprint, Grid, grid_from_hex }
import ./fixtures { flipped, grid_with, posed, print_of, symmetric }
import ./scenes {
  add_cleaner, add_site, add_visit, Found, hand_to, ids_on, items_of, jpeg, learned_by_type,
  pages_of, send_grid, Site, with_server,
}

// There are few of each, so that they often repeat, but enough files for some to be retakes. Even
// visits are at one hotel, and odd at another.
type VisitNumber = Int where 0 <= it < 4
type FileNumber = Int where 0 <= it < 16

// Each hotel's visits start with its own cleaner, and the third has none.
type CleanerNumber = Int where 0 <= it < 3

// Most spots lie on a line of fingerprints. The others have poses that tie, and `near_even` may be
// further from `even` than that is from it.
type Spot = start | near | inside | edge | outside | beyond | far | even | near_even | flat

fn on_line(position: Int) -> Grid { grid_with(flipped(print_of(1), position)) }

table grid_at(spot: Spot) -> Grid {
  :start     => on_line(0)
  :near      => on_line(4)
  :inside    => on_line(15)
  :edge      => on_line(16)
  :outside   => on_line(17)
  :beyond    => on_line(32)
  :far       => on_line(100)
  :even      => symmetric(on_line(0))
  :near_even => grid_with(flipped(Fingerprint(symmetric(on_line(0))), 3))
  :flat      => List.filled(1024, u8(10))
}

// 0 to 3 quarter turns, and then the same after mirroring.
type PoseNumber = Int where 0 <= it < 8

fn in_pose(grid: Grid, pose: PoseNumber) -> Grid { posed(grid, pose >= 4, pose % 4 * 90) }

data Choice { visit: VisitNumber, file: FileNumber, spot: Spot, pose: PoseNumber }
type Step = send(Choice) | clear_oldest | reject_oldest | fetch_new | lose_power

// It has its grid's fingerprint in each pose.
data Sending { visit: VisitNumber, file: FileNumber, grid: Grid, prints: List<Fingerprint> }

fn Choice.sending(self) -> Sending {
  grid = in_pose(grid_at(@spot), @pose)
  prints = List.filled_by(8, pose => Fingerprint(in_pose(grid, pose)))
  Sending { visit: @visit, file: @file, grid, prints }
}

// `status`, `link` and `evidence` are in the server's words. A retake has only a link to evidence.
data Picture {
  id: Text,
  sent: Sending,
  sender: CleanerNumber,
  status: Text,
  retake_of: Text? = none,
  link: Text? = none,
  evidence: Evidence? = none,
}

data Evidence { threshold: Int, match_count: Int, matches: List<Found> }

// `holders` has each visit's cleaner, `accepted` is in order of acceptance, `fetched` has each
// hotel's ids and serials, and `samples` counts each hotel's.
data Model {
  sites: List<Site>,
  cleaners: List<Site>,
  visits: List<Text>,
  holders: List<CleanerNumber> = [0, 1, 0, 1],
  pictures: List<Picture> = [],
  accepted: List<Picture> = [],
  fetched: List<List<(Text, Int)>> = [[], []],
  samples: List<Int> = [0, 0],
}

fn bits_apart(a: Fingerprint, b: Fingerprint) -> Int {
  List.filled_by(16, at => (a.bands[at] ^ b.bands[at]).count_ones()).sum()
}

fn Sending.compared_with(self, other: Picture) -> Found {
  distances = @prints.map(print => bits_apart(print, other.sent.prints[0]))
  pose = distances.find_min_by(it => it) else panic("there are eight")
  Found { photo: other.id, distance: distances[pose], mirrored: pose >= 4, turned: pose % 4 * 90 }
}

fn Sending.distance_to(self, other: Picture) -> Int { @compared_with(other).distance }

fn Sending.similar_among(self, pictures: [Picture], radius: Int) -> List<Found> {
  pictures
    .filter(it => it.sent.file == @file or @distance_to(it) <= radius)
    .sorted_by(it => (it.sent.file != @file, @distance_to(it)))
    .map(it => @compared_with(it))
}

fn threshold_at(site: Site) -> Int { learned_by_type(site).first()?.threshold else 16 }

fn samples_at(site: Site) -> Int { learned_by_type(site).first()?.samples else 0 }

fn Model.gives_sample(self, picture: Picture) -> Bool {
  sent = picture.sent
  others = @accepted.filter(it => it.sent.visit % 2 == sent.visit % 2)
  nearest = others.map(it => sent.distance_to(it)).min() else return false
  others.all(it => it.sent.visit != sent.visit)
    and picture.retake_of is none
    and @pictures.first_where(it => it.sent.file == sent.file)?.id == picture.id
    and nearest > 4
}

fn Model.accept(edit self, picture: Picture) {
  if @gives_sample(picture) { @samples[picture.sent.visit % 2] += 1 }
  @accepted.push(picture)
}

fn Model.retaken_picture(self, sent: Sending, threshold: Int) -> Picture? {
  if @pictures.any(it => it.sent.file == sent.file) { return none }
  own = @pictures.filter(it => it.sent.visit == sent.visit)
  closest = try own.min_by(it => sent.distance_to(it))
  is_close = sent.distance_to(closest) <= max(threshold, 8)
  if is_close and closest.status != "rejected" { closest } else { none }
}

fn Model.evidence_against(self, sent: Sending, threshold: Int) -> Evidence? {
  others = @pictures.filter(it => it.sent.visit != sent.visit or it.status == "rejected")
  matches = sent.similar_among(others, threshold)
  if matches.is_empty() { return none }
  Evidence { threshold, match_count: matches.size, matches: matches.first_items(10) }
}

fn Model.new_picture(self, id: Str, sent: Sending, threshold: Int) -> Picture {
  sender = @holders[sent.visit]
  if @retaken_picture(sent, threshold) is some(original) {
    link = if original.status == "accepted" { none } else { original.link }
    return Picture { id, sent, sender, status: original.status, retake_of: original.id, link }
  }

  evidence = @evidence_against(sent, threshold)
    else return Picture { id, sent, sender, status: "accepted" }
  Picture { id, sent, sender, status: "under_review", link: "/photos/{id}/evidence", evidence }
}

data Shown is Json { id: Text, status: Text, retake_of: Text?, evidence: Text?, sender: Text? }

// This is as a cleaner sees it.
fn Picture.shown(self) -> Shown {
  Shown { id: @id, status: @status, retake_of: @retake_of, evidence: @link, sender: none }
}

fn Model.send(edit self, sent: Sending) {
  threshold = threshold_at(@sites[sent.visit % 2])
  reply = send_grid(@cleaners[@holders[sent.visit]], @visits[sent.visit], "{sent.file}", sent.grid)
  shown = json.decode<Shown>(reply.body)
  if @pictures.first_where(it => it.sent.visit == sent.visit and it.sent.file == sent.file)
      is some(first) {
    expect reply.status() == 200 and shown == first.shown()
    return
  }

  new = @new_picture(shown.id, sent, threshold)
  expect reply.status() == 201 and shown == new.shown()
  @pictures.push(new)
  if new.status == "accepted" { @accept(new) }
}

// Those who don't have the visit can retry their own pictures, and that's all.
fn Model.send_as_others(self, sent: Sending) {
  first = @pictures.first_where(it => it.sent.visit == sent.visit and it.sent.file == sent.file)
  for number, cleaner in @cleaners {
    if number == @holders[sent.visit] { continue }
    reply = send_grid(cleaner, @visits[sent.visit], "{sent.file}", sent.grid)
    if first is some(own) and own.sender == number {
      expect reply.status() == 200 and json.decode<Shown>(reply.body) == own.shown()
    } else {
      expect reply.status() == 404
    }
  }
}

fn Model.hand_over(edit self, visit: VisitNumber, cleaner: CleanerNumber) {
  hand_to(@cleaners[cleaner], @visits[visit])
  @holders[visit] = cleaner
}

fn Model.judge_oldest(edit self, finding: Str, status: Str) {
  edit picture = @pictures.first_where(it => it.status == "under_review") else return
  judged = @sites[0].boss.put("/photos/{picture.id}/verdict", "\{\"finding\":\"{finding}\"}")
  expect judged.status() == 200 and judged.text_at("sender") == @cleaners[picture.sender].cleaner_id
  picture.status = status
  if status == "accepted" { @accept(picture) }
}

// Each hotel asks after the highest serial that it has, until there's nothing new.
fn Model.fetch_new(edit self) {
  for number, site in @sites {
    loop {
      highest = @fetched[number].map(it => it.1).max() else 0
      page = site.desk.get("/hotels/{site.hotel}/photos?after={highest}&limit=2")
      if page.int_at("items.size") == 0 { break }
      for at in 0..page.int_at("items.size") {
        @fetched[number].push((page.text_at("items.{at}.id"), page.int_at("items.{at}.serial")))
      }
    }

    own = @accepted.filter(it => it.sent.visit % 2 == number)
    expect @fetched[number] == List.filled_by(own.size, at => (copy own[at].id, at + 1))
    expect site.desk.get("/hotels/{site.hotel}/photos?after={own.size + 1}").status() == 409
  }
}

fn listed_in_pages(client: TestClient, list: Str) -> List<Text> {
  pages_of(client, "{list}&limit=2", from: "").flat_map(ids_on)
}

fn Model.check_lists(self) {
  for status in ["accepted", "under_review", "rejected"] {
    (list, pictures) = ("/photos?status={status}", @pictures.filter(it => it.status == status))
    expect listed_in_pages(@sites[0].boss, list) == pictures.map(it => copy it.id)
    for number, site in @sites {
      own = pictures.filter(it => it.sent.visit % 2 == number).map(it => copy it.id)
      expect listed_in_pages(site.desk, list) == if status == "accepted" { own } else { [] }
    }

    for number, site in @cleaners {
      own = pictures.filter(it => it.sender == number).map(it => copy it.id)
      expect listed_in_pages(site.cleaner, list) == own
    }
  }

  for number, site in @cleaners {
    held = [0, 1, 2, 3].filter(at => @holders[at] == number).map(at => copy @visits[at])
    expect listed_in_pages(site.cleaner, "/visits?") == held
  }

  for number, site in @sites {
    expect listed_in_pages(site.desk, "/hotels/{site.hotel}/photos?after=0")
      == @fetched[number].map(it => copy it.0)
  }

  for number, visit in @visits {
    accepted = @pictures.filter(it => it.sent.visit == number and it.status == "accepted")
    expect listed_in_pages(@sites[number % 2].desk, "/visits/{visit}/photos?")
      == accepted.map(it => copy it.id)
  }
}

fn Model.check_who_sees(self, picture: Picture) {
  path = "/photos/{picture.id}"
  for number, site in @cleaners {
    sees_picture = picture.sender == number or @holders[picture.sent.visit] == number
    was_linked = @pictures.any(it => it.sender == number and it.link == "{path}/evidence")
    sees_evidence = picture.evidence is not none and (sees_picture or was_linked)
    expect site.cleaner.get(path).status() == if sees_picture { 200 } else { 404 }
    expect site.cleaner.get("{path}/evidence").status() == if sees_evidence { 200 } else { 404 }
  }
}

fn Model.check_picture(self, picture: Picture) {
  (site, path) = (@sites[picture.sent.visit % 2], "/photos/{picture.id}")
  sender = @cleaners[picture.sender].cleaner
  expect sender.get("{path}/picture").bytes() == jpeg("{picture.sent.file}")
  expect site.desk.get("{path}/picture").status()
    == if picture.status == "accepted" { 200 } else { 404 }

  shown = sender.get("{path}/evidence")
  expect shown.status() == if picture.evidence is none { 404 } else { 200 }
  evidence = picture.evidence else return
  expect evidence == Evidence {
    threshold: shown.int_at("threshold"),
    match_count: shown.int_at("match_count"),
    matches: json.decode<List<Found>>(shown.json_at("matches")),
  }

  // A cleaner can work each distance out from the grids that are shown.
  expect shown.text_at("grid") == codec.hex(picture.sent.grid)
  for at, found in evidence.matches {
    print = Fingerprint(posed(picture.sent.grid, found.mirrored, found.turned))
    other = grid_from_hex(shown.text_at("matches.{at}.grid")) else panic("it's a grid")
    expect shown.text_at("matches.{at}.posed_fingerprint") == print.hex()
    expect shown.text_at("matches.{at}.fingerprint") == Fingerprint(other).hex()
    expect bits_apart(print, Fingerprint(other)) == found.distance
  }
}

fn Model.check_trace(self, traced: Picture, radius: Int) {
  path = "/photos/{traced.id}/similar?within={radius}&limit=2"
  pages = pages_of(@sites[0].boss, path, from: "")
  others = @pictures.filter(it => it.sent.visit != traced.sent.visit)
  expect pages.flat_map(items_of) == traced.sent.similar_among(others, radius)
}

// A reply, or a part of one. It's about a picture if its `id` or `photo` is that picture's.
data Mention is Json {
  id: Text?,
  photo: Text?,
  sender: Text?,
  items: List<Mention> = [],
  matches: List<Mention> = [],
}

fn Model.check_senders(self) {
  paths = ["accepted", "under_review", "rejected"].map(status => "/photos?status={status}")
    + @sites.map(site => "/hotels/{site.hotel}/photos")
    + @visits.map(visit => "/visits/{visit}/photos")
    + @pictures.flat_map(it => ["", "/evidence", "/similar"].map(rest => "/photos/{it.id}{rest}"))
  others = @cleaners.map(site => site.cleaner) + @sites.map(site => site.desk)
  for path in paths {
    whole = json.decode<Mention>(@sites[0].boss.get(path).body)
    for mention in [whole] + whole.items + whole.matches {
      sender = @pictures.first_where(it => it.id == (mention.id else mention.photo))?.sender
      expect mention.sender == sender.map(number => copy @cleaners[number].cleaner_id)
    }

    for client in others { expect not client.get(path).contains("sender") }
  }
}

type Radius = Int where 0 <= it <= 31

// Each turn sends a picture before its step, so that there are enough pictures to judge. It may
// first hand that picture's visit to a cleaner.
test "the server agrees with a plain list of pictures" (
  turns: [(CleanerNumber?, Choice, Step); 12],
  radius: Radius,
) with scenarios {
  set_time_limit(5m)
  with_server(() => {
    sites: List<Site> = [add_site("astor"), add_site("savoy")]
    cleaners = sites + [add_cleaner(sites[0], "spare")]
    visits = List.filled_by(4, at => add_visit(sites[at % 2], at + 1))
    var model = Model { sites, cleaners, visits }
    for (new_cleaner, choice, step) in turns {
      if new_cleaner is some(cleaner) {
        model.hand_over(choice.visit, cleaner)
        model.send_as_others(choice.sending())
      }

      model.send(choice.sending())
      match step {
        :send(other) => model.send(other.sending())
        :clear_oldest => model.judge_oldest("separate", "accepted")
        :reject_oldest => model.judge_oldest("reused", "rejected")
        :fetch_new => model.fetch_new()
        :lose_power => {
          scenarios.power_loss()
          scenarios.start([])
        }
      }

      expect model.sites.map(site => samples_at(site)) == model.samples
    }

    // Tracing comes first, so that the rest would notice if it changed anything.
    for picture in model.pictures { model.check_trace(picture, radius) }
    for picture in copy model.pictures {
      model.send(picture.sent)
      model.send_as_others(picture.sent)
    }

    model.fetch_new()
    model.check_lists()
    model.check_senders()
    for picture in model.pictures {
      model.check_picture(picture)
      model.check_who_sees(picture)
    }
  })
}
