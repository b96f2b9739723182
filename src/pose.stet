// The eight ways to mirror and turn a grid, and the distance that allows for them.
import ./fingerprint { band_count, Distance, distance, Fingerprint, Grid, side }

// A grid is mirrored left to right or not, and then turned clockwise. In a tie, the earlier wins.
pub table Pose | is_mirrored: Bool | degrees: Int {
  as_sent      | false             | 0
  turned_90    | false             | 90
  turned_180   | false             | 180
  turned_270   | false             | 270
  mirrored     | true              | 0
  mirrored_90  | true              | 90
  mirrored_180 | true              | 180
  mirrored_270 | true              | 270
}

pub const pose_count = 8

pub fn Pose.applied_to(self, grid: Grid) -> Grid {
  claim every cell in 0..side * side { result[cell] == grid[@source_of(cell)] }
  claim if self == :as_sent { result == grid }

  List.filled_by(side * side, at => grid[@source_of(at)])
}

type Cell = Int where 0 <= it < side * side

// Returns the cell whose value this pose moves to `cell`.
fn Pose.source_of(self, cell: Cell) -> Cell {
  (x, y, last) = (cell % side, cell / side, side - 1)
  (column, row) = match @degrees {
    90 => (y, last - x)
    180 => (last - x, last - y)
    270 => (last - y, x)
    else => (x, y)
  }

  row * side + if @is_mirrored { last - column } else { column }
}

// A grid's fingerprint in each pose. They can't be worked out from one another, since mirroring
// negates a wave, but one of height 0 has the same bit either way.
pub data PosedPrints { prints: [Fingerprint; pose_count] }

pub fn PosedPrints.new(grid: Grid) -> PosedPrints {
  claim never panics
  claim terminates
  claim every pose in Pose.all { result.in_pose(pose) == Fingerprint(pose.applied_to(grid)) }
  claim result.in_pose(:as_sent) == Fingerprint(grid)

  var prints = [Fingerprint { bands: [0; band_count] }; pose_count]
  for at, pose in Pose.all { prints[at] = Fingerprint(pose.applied_to(grid)) }
  PosedPrints { prints }
}

pub fn PosedPrints.in_pose(self, pose: Pose) -> Fingerprint { @prints[Int(pose)] }

pub fn PosedPrints.closest_pose(self, other: Fingerprint) -> Pose {
  claim every pose in Pose.all {
    spec (best, other_distance) =
      (distance(other, @in_pose(result)), distance(other, @in_pose(pose)))
    best < other_distance
      or (best == other_distance
        and (result.is_mirrored, result.degrees) <= (pose.is_mirrored, pose.degrees))
  }

  Pose.all.min_by(pose => distance(other, @in_pose(pose))) else panic("there are poses")
}

// The distance from this picture to another.
pub fn PosedPrints.distance_to(self, other: Fingerprint) -> Distance {
  claim every print in @prints { result <= distance(other, print) }
  claim any print in @prints { result == distance(other, print) }

  distance(other, @in_pose(@closest_pose(other)))
}

// Posing a grid only reorders its poses, so it's just as far from every other picture.
pub proof fn posing_changes_no_distance(grid: Grid, first: Pose, other: Fingerprint) {
  claim PosedPrints(first.applied_to(grid)).distance_to(other)
    == PosedPrints(grid).distance_to(other)

  // Each one's closest pose is also a pose of the other.
  spec (upright, posed) = (PosedPrints(grid), PosedPrints(first.applied_to(grid)))
  spec (best, posed_best) = (upright.closest_pose(other), posed.closest_pose(other))
  prints_combine(grid, first, posed_best)
  prints_combine(grid, first, first.leading_to(best))
}

spec fn Pose.leading_to(self, goal: Pose) -> Pose {
  claim @followed_by(result) == goal

  Pose.all.first_where(second => @followed_by(second) == goal) else :as_sent
}

// Mirroring reverses any turn that came before it.
spec fn Pose.followed_by(self, second: Pose) -> Pose {
  turned = if second.is_mirrored { 360 - @degrees } else { @degrees }
  Pose.all[4 * Int(@is_mirrored != second.is_mirrored) + (turned + second.degrees) % 360 / 90]
}

proof fn prints_combine(grid: Grid, first: Pose, second: Pose) {
  claim PosedPrints(first.applied_to(grid)).in_pose(second)
    == PosedPrints(grid).in_pose(first.followed_by(second))

  poses_combine(grid, first, second)
}

proof fn poses_combine(grid: Grid, first: Pose, second: Pose) {
  claim second.applied_to(first.applied_to(grid)) == first.followed_by(second).applied_to(grid)

  prove every cell in 0..side * side {
    first.source_of(second.source_of(cell)) == first.followed_by(second).source_of(cell)
  }
}
