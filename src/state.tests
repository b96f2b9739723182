// These tests break each rule in rules/ on purpose. The routes never do, so nothing else
// would notice if a rule were weakened or removed.
import ./calibration { JudgedPair }
import ./fixtures {
  accepted, double_room_visit, flagged, grid_with, insert_photo, judged, print_of,
}
import ./photo { Retake, Serial }

fn waiting_retake(original_id: Str = "waiting") -> Photo {
  Photo { ..flagged(), flag: none, retake: Retake { original_id, flagged_id: "waiting" } }
}

fn State.add_numbered(edit self, id: Str, serial: Serial) {
  insert_photo(edit self, id, accepted(serial: serial))
  @serials.put(("astor", serial), id)
}

// Returns whether the rules let `user_id` make this edit. Only Sue is a supervisor.
fn is_allowed(user_id: Str, make_edit: fn(edit State)) -> Bool {
  var before = State {}
  before.visits.insert("visit", double_room_visit())
  insert_photo(edit before, "waiting", flagged())
  insert_photo(edit before, "judged", judged(flagged(), :reused, by: "sam"))
  insert_photo(edit before, "retake", waiting_retake())
  before.add_numbered("first", 1)
  before.legacy_answers.insert(("visit", "smaller"), "waiting")

  var after = copy before
  var tx = saved_state.fake_tx(user_id, Moment.epoch(), role: Int(user_id == "sue"))
  make_edit(edit after)
  saved_state.run_rules(before, after, edit tx)
  tx.broken_rule is none
}

fn may_put(user_id: Str, id: Str, photo: Photo) -> Bool {
  is_allowed(user_id, state => state.photos.put(id, photo))
}

test "only a supervisor sets up the work" {
  (user, may) = each(("sue", true), ("ann", false))
  expect is_allowed(user, state => state.accounts.put("ann", :cleaner)) == may
  expect is_allowed(user, state => state.hotels.put("astor", Hotel { name: "Astor" })) == may
  expect is_allowed(user, state => state.rooms.put(("astor", "1"), Room { room_type: "suite" }))
    == may
  expect is_allowed(user, state => state.visits.put("next", Visit {
    ..double_room_visit(),
    round: 2,
  })) == may
}

test "only a supervisor changes a visit's cleaner" {
  (user, may) = each(("sue", true), ("ann", false), ("bob", false))
  handed = Visit { ..double_room_visit(), cleaner: "bob" }
  expect is_allowed(user, state => state.visits.put("visit", handed)) == may
}

test "all that changes in a visit is its cleaner" {
  visit = Visit { ..double_room_visit(), cleaner: each("ann", "bob") }
  for changed in [
    Visit { ..visit, hotel: "savoy" },
    Visit { ..visit, room: "102" },
    Visit { ..visit, room_type: "suite" },
    Visit { ..visit, day: visit.day.plus_days(1) else panic("it has a next day") },
    Visit { ..visit, round: 2 },
  ] {
    expect not is_allowed("sue", state => state.visits.put("visit", changed))
  }

  expect not is_allowed("sue", state => state.visits.remove("visit"))
}

test "only a visit's cleaner sends its pictures" {
  expect is_allowed("ann", state => insert_photo(edit state, "new", flagged()))
  expect not is_allowed("sue", state => insert_photo(edit state, "new", flagged()))
  bobs = Photo { ..flagged(), visit: VisitSnapshot { ..flagged().visit, sender: "bob" } }
  expect not is_allowed("bob", state => insert_photo(edit state, "new", bobs))
  expect not is_allowed("ann", state => insert_photo(edit state, "new", Photo {
    ..flagged(),
    visit_id: "other",
  }))
}

test "a photo has a grid and a fingerprint" {
  expect not may_put("ann", "new", flagged())
  has_grid = each(true, false)
  expect not is_allowed("ann", state => {
    state.photos.insert("new", flagged())
    if has_grid {
      state.grids.insert("new", grid_with(print_of(1)))
    } else {
      state.index.insert("new", print_of(1))
    }
  })
}

test "photos, grids and fingerprints are kept for good" {
  expect not is_allowed("sue", state => state.grids.put("waiting", grid_with(print_of(2))))
  expect not is_allowed("sue", state => state.photos.remove("waiting"))
  expect not is_allowed("sue", state => state.grids.remove("waiting"))
}

test "no legacy answer is added, changed or removed" {
  expect not is_allowed("ann", state => state.legacy_answers.put(("visit", "smallest"), "waiting"))
  expect not is_allowed("ann", state => state.legacy_answers.put(("visit", "smaller"), "judged"))
  expect not is_allowed("sue", state => state.legacy_answers.remove(("visit", "smaller")))
}

test "all that changes in a photo, besides its serial, is one verdict, by a supervisor" {
  expect may_put("sue", "waiting", judged(flagged(), :reused))
  expect not may_put("ann", "waiting", judged(flagged(), :reused, by: "ann"))
  expect not may_put("sue", "waiting", judged(flagged(), :reused, by: "sam"))
  expect not may_put("sue", "waiting", judged(flagged(distance: 0), :reused))
  expect not may_put("sue", "judged", judged(flagged(), :reused))
  expect not is_allowed("ann", state => insert_photo(edit state, "new", judged(flagged(), :reused)))
}

test "the same goes for a retake" {
  rejected = judged(waiting_retake(), :reused)
  expect may_put("sue", "retake", rejected)
  expect not may_put("ann", "retake", judged(waiting_retake(), :reused, by: "ann"))
  expect not may_put("sue", "retake", judged(waiting_retake("judged"), :reused))
  expect not is_allowed("ann", state => insert_photo(edit state, "new", rejected))
}

test "a photo gets a serial just when it's accepted, for good" {
  expect is_allowed("ann", state => state.add_numbered("new", 2))
  expect not is_allowed("ann", state => insert_photo(edit state, "new", accepted()))
  expect not is_allowed("ann", state => insert_photo(edit state, "new", accepted(serial: 1)))
  expect not may_put("sue", "first", accepted())

  cleared = judged(flagged(), :separate)
  expect not may_put("sue", "waiting", cleared)
  (id, photo, may) = each(
    ("waiting", cleared, true),
    ("waiting", flagged(), false),
    ("waiting", judged(flagged(), :reused), false),
    ("first", accepted(serial: 1), false),
  )

  expect may == is_allowed("sue", state => {
    state.photos.put(id, Photo { ..photo, serial: 2 })
    state.serials.put(("astor", 2), id)
  })
}

test "a hotel's serials run on from 1, each for one of its photos" {
  for serial in [1, 3] {
    expect not is_allowed("ann", state => state.add_numbered("new", serial))
  }

  expect not is_allowed("sue", state => state.serials.remove(("astor", 1)))
  expect not is_allowed("sue", state => state.serials.put(("savoy", 1), "first"))
  for id in ["first", "waiting", "missing"] {
    expect not is_allowed("sue", state => state.serials.put(("astor", 2), id))
  }
}

test "only a supervisor changes a room type's verdicts" {
  (user, may) = each(("sue", true), ("ann", false))
  key = double_room_visit().type_key()
  judged = Calibration { verdicts: [JudgedPair { distance: 8, finding: :separate }] }
  expect is_allowed(user, state => state.calibrations.put(key, judged)) == may
  expect is_allowed(user, state => state.calibrations.put(key, Calibration { samples: [20] }))
}

test "a hotel's index has none of the photos that are hidden from it" {
  var state = State {}
  insert_photo(edit state, "waiting", flagged())
  insert_photo(edit state, "rejected", judged(flagged(), :reused))
  insert_photo(edit state, "accepted", accepted())
  expect state.photos.all_by(it => it.audience).under("astor").keys() == ["accepted"]
  expect state.photos.all_by(it => it.audience).under("ann").count() == 3
}
