// The eight ways to mirror and turn a grid, and the distance that allows for them.
import arrays
import ./fingerprint { Distance, distance, Fingerprint, Grid, side }

// A grid is mirrored left to right or not, and then turned clockwise. In a tie, the earlier wins.
pub table Pose | is_mirrored: Bool | degrees: Int {
  as_sent      | false             | 0
  turned_90    | false             | 90
  turned_180   | false             | 180
  turned_270   | false             | 270
  mirrored     | true              | 0
  mirrored_90  | true              | 90
  mirrored_180 | true              | 180
  mirrored_270 | true              | 270
}

pub const pose_count = 8

pub fn Pose.applied_to(self, grid: Grid) -> Grid {
  List.filled_by(side * side, at => grid[@source_of(at)])
}

type Cell = Int where 0 <= it < side * side

// Returns the cell whose value this pose moves to `cell`.
fn Pose.source_of(self, cell: Cell) -> Cell {
  (x, y, last) = (cell % side, cell / side, side - 1)
  (column, row) = match @degrees {
    90 => (y, last - x)
    180 => (last - x, last - y)
    270 => (last - y, x)
    else => (x, y)
  }

  row * side + if @is_mirrored { last - column } else { column }
}

// A grid's fingerprint in each pose. They can't be worked out from one another, since mirroring
// negates a wave, but one of height 0 has the same bit either way.
pub data PosedPrints { prints: [Fingerprint; pose_count] }

pub fn PosedPrints.new(grid: Grid) -> PosedPrints {
  PosedPrints { prints: arrays.map(Pose.all, pose => Fingerprint(pose.applied_to(grid))) }
}

pub fn PosedPrints.in_pose(self, pose: Pose) -> Fingerprint { @prints[Int(pose)] }

pub fn PosedPrints.closest_pose(self, other: Fingerprint) -> Pose {
  Pose.all.min_by(pose => distance(other, @in_pose(pose))) else panic("there are poses")
}

// The distance from this picture to another.
pub fn PosedPrints.distance_to(self, other: Fingerprint) -> Distance {
  distance(other, @in_pose(@closest_pose(other)))
}
