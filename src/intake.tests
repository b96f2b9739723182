import error
import server/saved_state
import ./samples { double_room_visit, print_of, upload_of }

test "a visit refuses its 1,001st look-alike, and still answers the files that it knows" {
  var state = State {}, tx = saved_state.fake_tx("ann", Moment.epoch())
  for visit_id in ["visit", "visit 2"] { state.visits.insert(visit_id, double_room_visit()) }
  :added(first) = submit(edit state, edit tx, upload_of("visit", "first", print_of(1)))
    else panic("the first file is new")
  for number in 1..=1_000 {
    expect submit(edit state, edit tx, upload_of("visit", "{number}", print_of(1))) == :retry(first)
  }

  expect submit(edit state, edit tx, upload_of("visit", "1001", print_of(1))) fails error.Error {
    status: 409,
    ..,
  }

  for content in ["first", "1", "1000"] {
    expect submit(edit state, edit tx, upload_of("visit", content, print_of(1))) == :retry(first)
  }

  // The limit stops neither a fresh picture nor another visit's look-alike.
  expect submit(edit state, edit tx, upload_of("visit", "bathroom", print_of(2))) is :added(_)
  expect submit(edit state, edit tx, upload_of("visit 2", "a", print_of(3))) is :added(_)
  expect submit(edit state, edit tx, upload_of("visit 2", "b", print_of(3))) is :retry(_)
}
