// Learns how close two photos of one room type have to be before that's unusual.
import ./distance_index { max_radius }
import ./fingerprint { Distance }

// However alike the rooms are, a picture that's all but identical to another is still reviewed.
const min_threshold = 4
pub type Threshold = Int where min_threshold <= it <= max_radius

const starting_threshold = 16
const min_samples = 20

// Older samples are forgotten, since rooms are refitted and cameras change.
const max_samples = 200

// A sample is the distance from an accepted photo to the nearest one from another visit. It's the
// nearest, and not a typical one, because that's the pair that decides whether a photo is flagged.
pub data Calibration { samples: List<Distance> = [] }

pub fn Calibration.add_sample(edit self, nearest: Distance) {
  @samples = (@samples + [nearest]).last_items(max_samples)
}

// Returns none until there are enough samples to go by.
pub fn Calibration.typical_distance(self) -> Distance? { @percentile(50) }

fn Calibration.percentile(self, percent: Int) -> Distance? {
  require 0 <= percent < 100

  if @samples.size < min_samples { return none }
  @samples.sorted()[@samples.size * percent / 100]
}

// This is two thirds of the distance that nine honest photos in ten keep. The margin is for the
// tenth, and a percentile isn't thrown by a few copies that got through.
pub fn Calibration.threshold(self) -> Threshold {
  close = @percentile(10) else return starting_threshold
  (close * 2 / 3).clamp(min_threshold, max_radius)
}
