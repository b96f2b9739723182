import server/saved_state
import ./calibration { Calibration, JudgedPair }
import ./fingerprint { Grid }
import ./fixtures {
  double_room_visit, flipped, grid_with, judged, posed, print_of, submit_new, symmetric, upload_of,
}
import ./pose { Pose }
import ./photo_views { evidence_view }

test "a file with a legacy answer keeps it, and counts as sent" {
  print = each(flipped(print_of(1), 3), print_of(2))
  var state = State {}, tx = saved_state.fake_tx("ann", Moment.epoch())
  first = submit_new(edit state, edit tx, upload_of("visit", "first", print_of(1)))
  smaller = upload_of("visit", "smaller", print)
  state.legacy_answers.insert(("visit", smaller.file.sha256), first)
  expect submit(edit state, edit tx, smaller) == :retry(first)

  // It isn't a retake of another visit's picture, however close it is.
  submit_new(edit state, edit tx, upload_of("other", "close", print))
  reused = submit_new(edit state, edit tx, upload_of("other", "smaller", print))
  flag = state.photo(reused).flag else panic("it's flagged")
  [found] = evidence_view(state, :supervisor, reused, flag).matches else panic("there's one match")
  expect found.photo == first and found.same_file and found.as_retry
}

test "a retake may be 8 bits away, however low the threshold is" {
  (bits, is_retake) = each((8, true), (9, false))
  var state = State {}, tx = saved_state.fake_tx("ann", Moment.epoch())
  low = Calibration { verdicts: List.filled(50, JudgedPair { distance: 5, finding: :separate }) }
  expect low.threshold() == 4
  state.calibrations.put(double_room_visit().type_key(), low)

  submit_new(edit state, edit tx, upload_of("visit", "first", print_of(1)))
  second = submit_new(edit state, edit tx, upload_of("visit", "second", flipped(print_of(1), bits)))
  expect (state.photo(second).retake is not none) == is_retake
}

test "of two pictures that are equally close, the earlier decides whether a file is a retake" {
  rejected_at = each(0, 1)
  var state = State {}, tx = saved_state.fake_tx("ann", Moment.epoch())
  submit_new(edit state, edit tx, upload_of("other", "original", print_of(1)))
  ids = List.filled_by(2, at => {
    submit_new(edit state, edit tx, upload_of("visit", "{at}", flipped(print_of(1), 2 * at)))
  })

  state.photos.put(ids[rejected_at], judged(state.photo(ids[rejected_at]), :reused))
  id = submit_new(edit state, edit tx, upload_of("visit", "between", flipped(print_of(1), 1)))
  between = state.photo(id)
  expect between.status() == :under_review
  expect between.retake?.original_id == if rejected_at == 0 { none } else { some(copy ids[0]) }
}

// These are close to each other in some pose, and a symmetric one has waves of height 0.
type Bits = Int where 0 <= it <= 24
data Shot { is_same_visit: Bool, bits: Bits, is_symmetric: Bool, pose: Pose }

fn Shot.upload(self, content: Str) -> Upload {
  upright = grid_with(flipped(print_of(1), @bits))
  grid: Grid = posed(
    if @is_symmetric { symmetric(upright) } else { upright },
    @pose.is_mirrored,
    @pose.degrees,
  )
  upload = upload_of(if @is_same_visit { "visit" } else { content }, content, print_of(1))
  Upload { ..upload, grid, poses: PosedPrints(grid) }
}

test "posing an upload changes neither its status, what it's a retake of, nor its matches" (
  earlier: [Shot; 6],
  last: Shot,
) {
  var state = State {}, tx = saved_state.fake_tx("ann", Moment.epoch())
  for at, shot in earlier { submit_new(edit state, edit tx, shot.upload("{at}")) }

  outcomes = Pose.all.map(pose => {
    var after = copy state
    id = submit_new(edit after, edit tx, Shot { ..last, pose }.upload("last"))
    photo = after.photo(id)
    matches = (photo.flag?.matches else []).map(found => (copy found.photo_id, found.distance))
    (photo.status(), photo.retake, photo.flag?.match_count, matches)
  })

  expect outcomes.all(outcome => outcome == outcomes[0])
}
