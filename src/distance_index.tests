import ./fixtures { flipped, grid_with, posed, print_of, symmetric }
import ./pose { Pose }

// This compares a bit at a time, and shares nothing with `distance`.
fn differing_bits(a: Fingerprint, b: Fingerprint) -> Int {
  var count = 0
  for at in 0..256 {
    if ((a.bands[at / 16] >> (at % 16)) & 1) != ((b.bands[at / 16] >> (at % 16)) & 1) { count += 1 }
  }

  count
}

test "it finds what comparing them all finds" (
  query: Fingerprint,
  edits: List<List<u8>>,
  radius: Radius,
) {
  var index = DistanceIndex(), expected = Set<Text>()
  for id, bits in edits {
    var print = query
    for bit in bits { print = flipped(print, 1, first: bit) }
    index.insert("{id}", print)
    if differing_bits(print, query) <= radius { expected.add("{id}") }
  }

  expect index.near(query, radius) == expected
}

test "it finds what comparing them all in every pose finds" (
  print: Fingerprint,
  is_symmetric: Bool,
  copies: List<(Pose, List<u8>)>,
  radius: Radius,
) {
  grid = if is_symmetric { symmetric(grid_with(print)) } else { grid_with(print) }
  queries = Pose.all.map(pose => Fingerprint(posed(grid, pose.is_mirrored, pose.degrees)))
  var index = DistanceIndex(), expected = Set<Text>()
  for id, (pose, bits) in copies {
    var other = queries[Int(pose)]
    for bit in bits { other = flipped(other, 1, first: bit) }
    index.insert("{id}", other)
    if queries.any(query => differing_bits(other, query) <= radius) { expected.add("{id}") }
  }

  expect index.similar(PosedPrints(grid), radius) == expected
}

test "each radius reaches exactly that far, with the differences spread over every band" {
  var index = DistanceIndex()
  for count in 0..=40 {
    index.insert("{count}", flipped(print_of(1), count, first: count * 5))
  }

  radius = each(0..=max_radius)
  expect index.near(print_of(1), radius) == Set.of(List.filled_by(radius + 1, count => "{count}"))
}
