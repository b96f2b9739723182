// These tests break each rule in `State.rules` on purpose. The routes never do, so nothing else
// would notice if a rule were weakened or removed.
import server/attachments
import ./calibration { JudgedPair }
import ./fixtures { double_room_visit, grid_with, print_of }
import ./photo { Flag, Match, Retake, Serial, Verdict }

fn flagged(distance: u8 = 3) -> Photo {
  matches = [Match { photo_id: "earlier", distance, is_same_file: false }]
  Photo {
    visit_id: "visit",
    visit: VisitSnapshot(double_room_visit()),
    uploaded_at: Moment.epoch(),
    file: attachments.fake_file(),
    media_type: "image/jpeg",
    flag: Flag { threshold: 16, typical_distance: none, matches, match_count: 1 },
  }
}

fn waiting_retake(original_id: Str = "waiting") -> Photo {
  Photo { ..flagged(), flag: none, retake: Retake { original_id, flagged_id: "waiting" } }
}

fn rejection(supervisor: Str) -> Verdict {
  Verdict { finding: :reused, note: "", supervisor, given_at: Moment.epoch() }
}

fn State.add(edit self, id: Str, take photo: Photo) {
  @photos.insert(id, photo)
  @grids.insert(id, grid_with(print_of(1)))
  @index.insert(id, print_of(1))
}

fn accepted(serial: Serial?) -> Photo { Photo { ..flagged(), flag: none, serial } }

fn State.add_numbered(edit self, id: Str, serial: Serial) {
  @add(id, accepted(serial))
  @serials.put(("astor", serial), id)
}

// Returns whether the rules let `user_id` make this edit. Only Sue is a supervisor.
fn is_allowed(user_id: Str, make_edit: fn(edit State)) -> Bool {
  var before = State {}
  before.visits.insert("visit", double_room_visit())
  before.add("waiting", flagged())
  before.add("judged", flagged().with_verdict(rejection("sam")))
  before.add("retake", waiting_retake())
  before.add_numbered("first", 1)
  before.look_alikes.insert(("visit", "smaller"), "waiting")

  var after = copy before
  var tx = saved_state.fake_tx(user_id, Moment.epoch(), role: Int(user_id == "sue"))
  make_edit(edit after)
  saved_state.run_rules(before, after, edit tx)
  tx.broken_rule is none
}

fn may_put(user_id: Str, id: Str, photo: Photo) -> Bool {
  is_allowed(user_id, state => state.photos.put(id, photo))
}

test "only a supervisor sets up the work" {
  (user, may) = each(("sue", true), ("ann", false))
  expect is_allowed(user, state => state.accounts.put("ann", :cleaner)) == may
  expect is_allowed(user, state => state.hotels.put("astor", Hotel { name: "Astor" })) == may
  expect is_allowed(user, state => state.rooms.put(("astor", "1"), Room { room_type: "suite" }))
    == may
  expect is_allowed(user, state => state.visits.put("next", Visit {
    ..double_room_visit(),
    round: 2,
  })) == may
}

test "only a supervisor changes a visit's cleaner" {
  (user, may) = each(("sue", true), ("ann", false), ("bob", false))
  handed = Visit { ..double_room_visit(), cleaner: "bob" }
  expect is_allowed(user, state => state.visits.put("visit", handed)) == may
}

test "all that changes in a visit is its cleaner" {
  visit = Visit { ..double_room_visit(), cleaner: each("ann", "bob") }
  for changed in [
    Visit { ..visit, hotel: "savoy" },
    Visit { ..visit, room: "102" },
    Visit { ..visit, room_type: "suite" },
    Visit { ..visit, day: visit.day.plus_days(1) else panic("it has a next day") },
    Visit { ..visit, round: 2 },
  ] {
    expect not is_allowed("sue", state => state.visits.put("visit", changed))
  }

  expect not is_allowed("sue", state => state.visits.remove("visit"))
}

test "only a visit's cleaner sends its pictures" {
  expect is_allowed("ann", state => state.add("new", flagged()))
  expect not is_allowed("sue", state => state.add("new", flagged()))
  bobs = Photo { ..flagged(), visit: VisitSnapshot { ..flagged().visit, sender: "bob" } }
  expect not is_allowed("bob", state => state.add("new", bobs))
  expect not is_allowed("ann", state => state.add("new", Photo { ..flagged(), visit_id: "other" }))
}

test "a photo has a grid and a fingerprint" {
  expect not may_put("ann", "new", flagged())
  has_grid = each(true, false)
  expect not is_allowed("ann", state => {
    state.photos.insert("new", flagged())
    if has_grid {
      state.grids.insert("new", grid_with(print_of(1)))
    } else {
      state.index.insert("new", print_of(1))
    }
  })
}

test "photos, grids and fingerprints are kept for good" {
  expect not is_allowed("sue", state => state.grids.put("waiting", grid_with(print_of(2))))
  expect not is_allowed("sue", state => state.photos.remove("waiting"))
  expect not is_allowed("sue", state => state.grids.remove("waiting"))
}

test "no look-alike is added, changed or removed" {
  expect not is_allowed("ann", state => state.look_alikes.put(("visit", "smallest"), "waiting"))
  expect not is_allowed("ann", state => state.look_alikes.put(("visit", "smaller"), "judged"))
  expect not is_allowed("sue", state => state.look_alikes.remove(("visit", "smaller")))
}

test "all that changes in a photo, besides its serial, is one verdict, by a supervisor" {
  expect may_put("sue", "waiting", flagged().with_verdict(rejection("sue")))
  expect not may_put("ann", "waiting", flagged().with_verdict(rejection("ann")))
  expect not may_put("sue", "waiting", flagged().with_verdict(rejection("sam")))
  expect not may_put("sue", "waiting", flagged(distance: 0).with_verdict(rejection("sue")))
  expect not may_put("sue", "judged", flagged().with_verdict(rejection("sue")))
  expect not is_allowed("ann", state => state.add("new", flagged().with_verdict(rejection("sue"))))
}

test "the same goes for a retake" {
  rejected = waiting_retake().with_verdict(rejection("sue"))
  expect may_put("sue", "retake", rejected)
  expect not may_put("ann", "retake", waiting_retake().with_verdict(rejection("ann")))
  expect not may_put("sue", "retake", waiting_retake("judged").with_verdict(rejection("sue")))
  expect not is_allowed("ann", state => state.add("new", rejected))
}

test "a photo gets a serial just when it's accepted, for good" {
  expect is_allowed("ann", state => state.add_numbered("new", 2))
  expect not is_allowed("ann", state => state.add("new", accepted(none)))
  expect not is_allowed("ann", state => state.add("new", accepted(1)))
  expect not may_put("sue", "first", accepted(none))

  cleared = flagged().with_verdict(Verdict { ..rejection("sue"), finding: :separate })
  expect not may_put("sue", "waiting", cleared)
  (id, photo, may) = each(
    ("waiting", cleared, true),
    ("waiting", flagged(), false),
    ("waiting", flagged().with_verdict(rejection("sue")), false),
    ("first", accepted(1), false),
  )

  expect may == is_allowed("sue", state => {
    state.photos.put(id, Photo { ..photo, serial: 2 })
    state.serials.put(("astor", 2), id)
  })
}

test "a hotel's serials run on from 1, each for one of its photos" {
  for serial in [1, 3] {
    expect not is_allowed("ann", state => state.add_numbered("new", serial))
  }

  expect not is_allowed("sue", state => state.serials.remove(("astor", 1)))
  expect not is_allowed("sue", state => state.serials.put(("savoy", 1), "first"))
  for id in ["first", "waiting", "missing"] {
    expect not is_allowed("sue", state => state.serials.put(("astor", 2), id))
  }
}

test "only a supervisor changes a room type's verdicts" {
  (user, may) = each(("sue", true), ("ann", false))
  key = double_room_visit().type_key()
  judged = Calibration { verdicts: [JudgedPair { distance: 8, finding: :separate }] }
  expect is_allowed(user, state => state.calibrations.put(key, judged)) == may
  expect is_allowed(user, state => state.calibrations.put(key, Calibration { samples: [20] }))
}

test "a hotel's index has none of the photos that are hidden from it" {
  var state = State {}
  state.add("waiting", flagged())
  state.add("rejected", flagged().with_verdict(rejection("sue")))
  state.add("accepted", Photo { ..flagged(), flag: none })
  expect state.photos.all_by(it => it.audience).under("astor").keys() == ["accepted"]
  expect state.photos.all_by(it => it.audience).under("ann").count() == 3
}
