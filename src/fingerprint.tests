import random
import ./fixtures { flipped, grid_with, print_of }

// A wall with ten pieces of furniture, seen from `shift` cells to the left. Grays are 20 to 120.
fn room(layout: u64, shift: Int = 0) -> Grid {
  var rng = random.new(layout), grays = List.filled(1024, u8(90))
  for _ in 0..10 {
    (left, top, gray) = (rng.below(20) + shift, rng.below(20), u8(20 + rng.below(101)))
    (width, height) = (3 + rng.below(9), 3 + rng.below(9))
    for y in top..top + height {
      for x in left..left + width { grays[y * 32 + x] = gray }
    }
  }

  grays
}

expect waves.all(weights => weights.sum() == 0)
expect Fingerprint(List.filled(1024, u8(255))).hex() == "0".repeat(64)

expect grid_from_hex("aB".repeat(1024)) == List.filled(1024, u8(0xab))
expect grid_from_hex("ab".repeat(1023)) is none and grid_from_hex("ab".repeat(1025)) is none
expect grid_from_hex("xy".repeat(1024)) is none

test "each bit is the sign of one wave" (print: Fingerprint) {
  expect Fingerprint(grid_with(print)) == print
}

test "brightness and contrast don't change a fingerprint" (layout: u64) {
  expect Fingerprint(room(layout).map(gray => gray * 2 + 15)) == Fingerprint(room(layout))
}

test "a noisy copy stays close, and a step to the side doesn't" {
  layout = u64(each(0..20))
  var rng = random.new(layout + 100)
  original = Fingerprint(room(layout))
  noisy = Fingerprint(room(layout).map(gray => gray + u8(rng.below(3))))
  expect distance(original, noisy) <= 16
  expect distance(original, Fingerprint(room(layout, shift: 1))) > 40
}

test "a distance counts the bits that differ" {
  count = each(0..=256)
  expect distance(print_of(1), flipped(print_of(1), count)) == count
}
