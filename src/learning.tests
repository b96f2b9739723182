import random
import server/saved_state
import server/scenarios
import ./fingerprint { Fingerprint }
import ./fixtures {
  accepted, double_room_visit, flagged, flipped, grid_with, insert_photo, judged, mirrored,
  print_of, submit_new, turned, upload_of,
}
import ./photo { Photo, VisitSnapshot }
import ./scenes {
  add_cleaner, add_site, add_visit, give_verdict, hand_to, learned, learned_by_type, send,
  send_grid, Site, with_server,
}

test "the same distance is usual where rooms look alike, and flagged where they don't"
    with scenarios {
  with_server(() => {
    (alike, varied) = (add_site("astor"), add_site("savoy"))
    for round in 1..=21 {
      _ = send(
        alike,
        add_visit(alike, round),
        "a{round}",
        flipped(print_of(0), 9, first: 9 * round),
      )
      _ = send(varied, add_visit(varied, round), "v{round}", print_of(round))
    }

    scenarios.kill()
    scenarios.start([])
    expect learned(alike).typical_distance == 18
    expect learned(alike).threshold == 12
    expect learned(varied).threshold == 31

    expect send(alike, add_visit(alike, 22), "a", flipped(print_of(0), 5)).text_at("status")
      == "accepted"
    flagged = send(varied, add_visit(varied, 22), "v", flipped(print_of(1), 14))
    evidence = varied.cleaner.get(flagged.text_at("evidence"))
    expect evidence.int_at("threshold") == 31 and evidence.int_at("typical_distance") > 100
  })
}

test "a sample is the distance in the closest pose" with scenarios {
  with_server(() => {
    site = add_site("astor")
    _ = send(site, add_visit(site, 1), "a", print_of(1))
    var rng = random.new(1)
    for round in 2..=21 {
      grid = mirrored(grid_with(stepped(print_of(1), 18, edit rng)))
      sent = send_grid(site, add_visit(site, round), "{round}", grid)
      expect sent.text_at("status") == "accepted"
    }

    expect learned(site).samples == 20
    expect learned(site).typical_distance == 18
    expect learned(site).threshold == 12
  })
}

test "a cleared picture's sample is in the closest pose too, so a turned duplicate gives none"
    with scenarios {
  (bits, samples) = each((4, 1), (5, 2))
  with_server(() => {
    site = add_site("astor")
    for round in 1..=2 {
      _ = send(site, add_visit(site, round), "{round}", print_of(round))
    }

    grid = turned(grid_with(flipped(print_of(1), bits)), 90)
    _ = give_verdict(site.boss, send_grid(site, add_visit(site, 3), "b", grid), "separate")
    expect learned(site).samples == samples
  })
}

test "each of a hotel's room types learns alone, and only from separate, accepted photos"
    with scenarios {
  with_server(() => {
    site = add_site("astor")
    for seed in 1..=3 { _ = send(site, add_visit(site, 1), "{seed}", print_of(seed)) }
    reused = send(site, add_visit(site, 2), "a", print_of(1))
    separate = send(site, add_visit(site, 3), "b", flipped(print_of(2), 10))
    _ = give_verdict(site.boss, reused, "reused")
    expect learned(site).samples == 0

    for _ in 0..2 { _ = give_verdict(site.boss, separate, "separate") }
    _ = site.boss.put("/hotels/{site.hotel}/rooms/101", `{"room_type":"suite"}`)
    _ = send(site, add_visit(site, 4), "c", print_of(4))
    expect learned_by_type(site).size == 1 and learned(site).samples == 1
  })
}

test "a verdict decides whether the next such picture is flagged, and leaves old evidence alone"
    with scenarios {
  (finding, bits, status) = each(("separate", 16, "accepted"), ("reused", 18, "under_review"))
  with_server(() => {
    site = add_site("astor")
    _ = send(site, add_visit(site, 1), "a", print_of(1))
    flagged = send(site, add_visit(site, 2), "b", flipped(print_of(1), 16))
    for _ in 0..2 { _ = give_verdict(site.boss, flagged, finding) }
    expect learned(site).verdicts == 1

    next = send(site, add_visit(site, 3), "c", flipped(print_of(1), bits, first: 100))
    expect next.text_at("status") == status
    expect site.cleaner.get(flagged.text_at("evidence")).int_at("threshold") == 16
  })
}

test "a verdict on the very same file doesn't move the threshold" with scenarios {
  with_server(() => {
    site = add_site("astor")
    _ = send(site, add_visit(site, 1), "a", print_of(1))
    flagged = send(site, add_visit(site, 2), "a", flipped(print_of(1), 100))
    expect give_verdict(site.boss, flagged, "reused").status() == 200
    expect learned_by_type(site).is_empty()
  })
}

test "clearing pictures that were sent again for a corrected visit doesn't lower the threshold"
    with scenarios {
  with_server(() => {
    site = add_site("astor")
    for round in 1..=21 {
      _ = send(site, add_visit(site, round), "{round}", print_of(round))
    }

    expect learned(site).threshold == 31

    corrected = add_visit(site, 22)
    for round in 1..=3 {
      again = send(site, corrected, "{round}", print_of(round))
      expect give_verdict(site.boss, again, "separate").text_at("status") == "accepted"
    }

    expect learned(site).threshold == 31
    recompressed = send(site, add_visit(site, 23), "copy", flipped(print_of(10), 5))
    expect recompressed.text_at("status") == "under_review"
  })
}

// Flips `count` bits that are chosen at random, so that a chain of these doesn't turn back.
fn stepped(print: Fingerprint, count: Int, edit rng: random.Rng) -> Fingerprint {
  var bits = List.filled_by(256, at => at), next = print
  rng.shuffle(edit bits)
  for bit in bits[..count] { next = flipped(next, 1, first: bit) }
  next
}

test "pictures that each just escape a flag can't take the threshold below 8, but a verdict can"
    with scenarios {
  with_server(() => {
    site = add_site("astor")
    var rng = random.new(1), print = print_of(1), threshold = 16
    for round in 1..=100 {
      print = stepped(print, threshold + 1, edit rng)
      expect send(site, add_visit(site, round), "{round}", print).text_at("status") == "accepted"
      if round > 1 { threshold = learned(site).threshold }
    }

    expect learned(site).baseline == 8 and threshold == 8

    recompressed = send(site, add_visit(site, 101), "copy", stepped(print, 8, edit rng))
    expect recompressed.text_at("status") == "under_review"
    _ = give_verdict(site.boss, recompressed, "separate")
    expect learned(site).baseline == 8
    expect learned(site).threshold == 7
  })
}

fn expect_learned(site: Site, samples: Int, verdicts: Int, threshold: Int) {
  now = learned(site)
  expect (now.samples, now.verdicts, now.threshold) == (samples, verdicts, threshold)
}

test "one visit's 20 pictures don't lower the threshold, but 20 visits' do" with scenarios {
  (visit_count, threshold) = each((1, 16), (20, 11))
  with_server(() => {
    ann = add_site("astor")
    bob = add_cleaner(ann, "bob")
    _ = send(bob, add_visit(bob, 1), "p", print_of(1))
    var rng = random.new(1)
    for at in 0..20 {
      visit = add_visit(ann, 2 + at % visit_count)
      sent = send(ann, visit, "{at}", stepped(print_of(1), 17, edit rng))
      expect sent.text_at("status") == "accepted"
    }

    expect_learned(ann, samples: visit_count, verdicts: 0, threshold: threshold)
    closer = send(ann, add_visit(ann, 2), "closer", flipped(print_of(1), 12))
    expect closer.text_at("status") == if visit_count == 1 { "under_review" } else { "accepted" }
    copied = send(bob, add_visit(bob, 3), "copy", flipped(print_of(1), 9, first: 100))
    expect copied.text_at("status") == "under_review"
  })
}

test "only a visit's first picture to be accepted gives a sample, though every verdict counts"
    with scenarios {
  with_server(() => {
    ann = add_site("astor")
    bob = add_cleaner(ann, "bob")
    (first, second, third) = (add_visit(bob, 1), add_visit(ann, 2), add_visit(ann, 3))
    _ = send(bob, first, "p", print_of(1))
    a = send(ann, second, "a", flipped(print_of(1), 10))
    expect a.text_at("status") == "under_review" and learned_by_type(ann).is_empty()
    expect send(ann, second, "b", print_of(2)).text_at("status") == "accepted"
    expect learned(ann).samples == 1
    _ = give_verdict(ann.boss, a, "separate")
    expect_learned(ann, samples: 1, verdicts: 1, threshold: 15)

    c = send(ann, third, "c", flipped(print_of(1), 12, first: 100))
    _ = give_verdict(ann.boss, c, "separate")
    expect_learned(ann, samples: 2, verdicts: 2, threshold: 14)

    scenarios.start([])
    hand_to(bob, third)
    expect send(bob, third, "d", print_of(3)).text_at("status") == "accepted"
    expect send(bob, first, "e", print_of(4)).text_at("status") == "accepted"
    expect learned(ann).samples == 2
  })
}

test "a visit whose retake is accepted first gives no sample" with scenarios {
  with_server(() => {
    site = add_site("astor")
    _ = send(site, add_visit(site, 1), "p", print_of(1))
    flagged = send(site, add_visit(site, 2), "a", flipped(print_of(1), 10))
    retake = send(site, add_visit(site, 2), "b", flipped(print_of(1), 12))
    for photo in [retake, flagged] { _ = give_verdict(site.boss, photo, "separate") }
    expect_learned(site, samples: 0, verdicts: 1, threshold: 15)
  })
}

// Like the server's ids, these are in order of time.
fn State.insert_latest(edit self, take photo: Photo, print: Fingerprint) -> ignorable Text {
  id = @photos.size().zero_pad(5)
  insert_photo(edit self, id, photo, print)
  id
}

// Adds photos that are 10, 20 and 30 bits from `print_of(0)`, in that order, and then some far
// ones.
fn State.add_near_then_far(edit self, far_photo: Photo, far_count: Int) {
  for bits in [10, 20, 30] { @insert_latest(accepted("near"), flipped(print_of(0), bits)) }
  for seed in 1..=far_count { @insert_latest(far_photo, print_of(seed)) }
}

fn State.samples_from(edit self, id: Str) -> List<Int> {
  learn_from_accepted(edit self, id, PosedPrints(grid_with(@print(id))))
  @calibration(double_room_visit().type_key()).samples.map(sample => Int(sample))
}

test "a sample comes from exactly the latest 1,000 pictures, counting the new one" {
  (far_count, nearest) = each((996, 10), (997, 20), (998, 30))
  far_photo = each(accepted("far"), judged(flagged("far"), :separate))
  var state = State {}
  state.add_near_then_far(far_photo, far_count)
  id = state.insert_latest(accepted("new"), print_of(0))
  expect state.samples_from(id) == [nearest]
}

test "a visit's accepted picture keeps its next from giving a sample, and no other kind does" {
  (earlier, gives_sample) = each(
    (accepted("new"), false),
    (judged(flagged("new"), :separate), false),
    (flagged("new"), true),
    (judged(flagged("new"), :reused), true),
  )

  var state = State {}
  state.add_near_then_far(earlier, 1)
  id = state.insert_latest(accepted("new"), print_of(0))
  expect state.samples_from(id) == if gives_sample { [10] } else { [] }
}

test "waiting and rejected pictures, and other room types, take up none of the 1,000" {
  far_photo = each(
    flagged("far"),
    judged(flagged("far"), :reused),
    Photo {
      ..accepted("far"),
      visit: VisitSnapshot { ..accepted("far").visit, room_type: "suite" },
    },
    Photo { ..accepted("far"), visit: VisitSnapshot { ..accepted("far").visit, hotel: "savoy" } },
  )

  var state = State {}
  state.add_near_then_far(far_photo, 1_000)
  state.insert_latest(far_photo, print_of(0))
  id = state.insert_latest(accepted("new"), print_of(0))
  expect state.samples_from(id) == [10]
}

test "a picture that's cleared long after its upload is compared with the latest 1,000" {
  (far_count, nearest) = each((997, 10), (998, 20))
  var state = State {}
  id = state.insert_latest(judged(flagged("old"), :separate), print_of(0))
  state.add_near_then_far(accepted("far"), far_count)
  expect state.samples_from(id) == [nearest]
}

// A duplicate is one of three originals again, as the very file or as one that's all but identical.
type Original = Int where 0 <= it < 3
type FewBits = Int where 0 <= it <= 4
type Likeness = same_file(grid_error: u8) | other_file(FewBits)
data Duplicate { original: Original, likeness: Likeness, finding: Finding, judged_in_turn: u8 }

test "duplicates teach nothing about honest photos, however they're judged and in whatever order" (
  duplicates: [Duplicate; 8],
) {
  var state = State {}, tx = saved_state.fake_tx("ann", Moment.epoch())
  for seed in 0..21 {
    submit_new(edit state, edit tx, upload_of("visit {seed}", "{seed}", print_of(seed)))
  }

  honest = state.calibration(double_room_visit().type_key())

  var waiting = List<(Text, Duplicate)>()
  for at, duplicate in duplicates {
    (content, bits) = match duplicate.likeness {
      :same_file(grid_error) => ("{duplicate.original}", Int(grid_error))
      :other_file(few) => ("duplicate {at}", Int(few))
    }

    print = flipped(print_of(duplicate.original), bits)
    id = submit_new(edit state, edit tx, upload_of("visit {21 + at}", content, print))
    waiting.push((id, duplicate))
  }

  for (id, duplicate) in waiting.sorted_by(it => it.1.judged_in_turn) {
    photo = state.photo(id)
    state.photos.put(id, judged(photo, duplicate.finding))
    flag = photo.flag else panic("a duplicate is flagged")
    learn_from_verdict(edit state, id, flag, duplicate.finding)

    now = state.calibration(double_room_visit().type_key())
    expect now.samples == honest.samples and now.threshold() == honest.threshold()
  }
}
