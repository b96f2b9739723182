import ./fixtures { flipped, grid_with, posed, print_of, symmetric }

expect Pose.all.size == pose_count
expect Pose.all.map(pose => (pose.is_mirrored, pose.degrees)).is_sorted()

test "the top left value goes round the corners clockwise, after any mirroring" {
  grid: Grid = List.filled_by(1024, at => u8(Int(at == 0)))
  (top_left, top_right, bottom_right, bottom_left) = (0, 31, 1023, 992)
  corners = Pose.all.map(pose => pose.applied_to(grid).find(1) else -1)
  expect corners[..4] == [top_left, top_right, bottom_right, bottom_left]
  expect corners[4..] == [top_right, bottom_right, bottom_left, top_left]
}

test "a pose mirrors, and then turns a quarter at a time" (print: Fingerprint, pose: Pose) {
  grid = grid_with(print)
  expect pose.applied_to(grid) == posed(grid, pose.is_mirrored, pose.degrees)
}

test "the closest pose is found, with its distance" {
  (pose, bits) = (each(Pose.all), each(0, 31))
  grid = grid_with(print_of(1))
  other = flipped(Fingerprint(pose.applied_to(grid)), bits)
  expect PosedPrints(grid).closest_pose(other) == pose
  expect PosedPrints(grid).distance_to(other) == bits
}

test "in a tie, an unmirrored pose comes first, and then the least turned" {
  pose = each(Pose.all)
  grid = symmetric(grid_with(print_of(1)))
  closest = PosedPrints(grid).closest_pose(Fingerprint(pose.applied_to(grid)))
  expect not closest.is_mirrored and closest.degrees == pose.degrees

  flat = PosedPrints(List.filled(1024, u8(10)))
  expect flat.closest_pose(print_of(1)) == :as_sent
}
