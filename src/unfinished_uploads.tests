// Cleaners who start uploads, and never finish them.
import codec
import server/scenarios
import ./fixtures { grid_with, print_of }
import ./scenes { add_cleaner, add_site, add_visit, hand_to, jpeg, send, Site, with_server }

// Starts 52 uploads that add up to 1 GiB, and sends 2,000 bytes of each.
fn stall(site: Site, visit: Str) {
  token = scenes.try_log_in(site.cleaner.name).text_at("token")
  grid = codec.hex(grid_with(print_of(0)))
  for at in 0..52 {
    head = [
      "POST /visits/{visit}/photos HTTP/1.1",
      "Host: 127.0.0.1",
      "Authorization: Bearer {token}",
      "Gray-Grid: {grid}",
      "Content-Length: {if at < 51 { 20_971_520 } else { 4_194_304 }}",
    ].join("\r\n")
    start = concat([head, "\r\n\r\n", jpeg("x".repeat(2_000))[..2_000]])
    _ = scenarios.write_bytes("{token} {at}", start, 10ms)
  }
}

// Sends a picture of 3 MiB, and returns the reply's status.
fn send_large(site: Site, visit: Str, seed: Int) -> Int {
  send(site, visit, "{seed}" + "x".repeat(3 << 20), print_of(seed)).status()
}

test "a former cleaner's unfinished uploads don't block the visit" with scenarios {
  stalls_first = each(false, true)
  with_server(() => {
    ann = add_site("astor")
    (bob, visit) = (add_cleaner(ann, "bob"), add_visit(ann, 1))
    _ = send(ann, visit, "a", print_of(1))
    if stalls_first { stall(ann, visit) }
    hand_to(bob, visit)
    expect send_large(bob, visit, 2) == 201
    if not stalls_first { stall(ann, visit) }
    expect send_large(bob, visit, 3) == 201
    expect send_large(bob, visit, 2) == 200
    expect send_large(ann, add_visit(ann, 2), 4) == 201
  })
}

type CleanerNumber = Int where 0 <= it < 3

// In each turn, the visit goes to a cleaner, who sends a picture. Then any of them may stall.
test "however a visit changes hands, a cleaner who has no unfinished uploads is never held up" (
  turns: [(CleanerNumber, CleanerNumber?); 3],
) with scenarios {
  set_time_limit(5m)
  with_server(() => {
    ann = add_site("astor")
    cleaners = [ann, add_cleaner(ann, "bob"), add_cleaner(ann, "cy")]
    visit = add_visit(ann, 1)
    var stalling = Set<CleanerNumber>()
    for turn, (holder, staller) in turns {
      hand_to(cleaners[holder], visit)
      if not stalling.has(holder) { expect send_large(cleaners[holder], visit, turn) == 201 }
      if staller is some(number) and not stalling.has(number) {
        stall(cleaners[number], visit)
        stalling.add(number)
      }
    }

    for turn, (sender, _) in turns {
      if not stalling.has(sender) { expect send_large(cleaners[sender], visit, turn) == 200 }
    }
  })
}
