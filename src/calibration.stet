// Learns how close two photos of one room type have to be before that's unusual.
import ./distance_index { max_radius, Radius }
import ./fingerprint { Distance }
import ./photo { Finding }

// However alike the rooms are, a picture that's all but identical to another is still reviewed.
const min_threshold = 4
pub type Threshold = Int where min_threshold <= it <= max_radius

// Compressing a picture again moves its fingerprint about this far. Cleaners supply the samples, so
// those alone never take the threshold below it.
pub const recompression_distance = 8

const starting_threshold = 16
const min_samples = 20

// Older samples and verdicts are forgotten, since rooms are refitted and cameras change.
const max_samples = 200
const max_verdicts = 100

// The next copy may be disguised a little better than the one that was caught.
const reuse_margin = 4

// A sample is the distance from an accepted photo to the nearest one from another visit. It's the
// nearest, and not a typical one, because that's the pair that decides whether a photo is flagged.
pub data Calibration { samples: List<Distance> = [], verdicts: List<JudgedPair> = [] }

pub data JudgedPair { distance: Distance, finding: Finding }

pub fn Calibration.add_sample(edit self, nearest: Distance) {
  // Every threshold flags a pair that's this close, so lowering it would only let copies through.
  if nearest <= min_threshold { return }
  @samples = (@samples + [nearest]).last_items(max_samples)
}

pub fn Calibration.add_verdict(edit self, pair: JudgedPair) {
  // No threshold would have spared this flag, so it's no reason to let other pictures through.
  if pair.finding == :separate and pair.distance <= min_threshold { return }
  @verdicts = (@verdicts + [pair]).last_items(max_verdicts)
}

// Returns none until there are enough samples to go by.
pub fn Calibration.typical_distance(self) -> Distance? { @percentile(50) }

fn Calibration.percentile(self, percent: Int) -> Distance? {
  require 0 <= percent < 100

  if @samples.size < min_samples { return none }
  @samples.sorted()[@samples.size * percent / 100]
}

// This is two thirds of the distance that nine honest photos in ten keep. The margin is for the
// tenth, and a percentile isn't thrown by a few copies that got through.
pub fn Calibration.baseline(self) -> Threshold {
  close = @percentile(10) else return starting_threshold
  (close * 2 / 3).clamp(recompression_distance, max_radius)
}

pub fn Calibration.threshold(self) -> Threshold {
  // Whatever the samples are, a recompressed copy is caught until a supervisor clears a close pair.
  claim result >= 8 or any pair in @verdicts { pair.finding == :separate }

  refine(@baseline(), @verdicts)
}

// Returns the highest threshold that the baseline and the verdicts' votes add up to.
fn refine(baseline: Threshold, verdicts: [JudgedPair]) -> Threshold {
  claim result == min_threshold or result <= baseline + votes(verdicts, result)
  claim every higher in result + 1..=max_radius { higher > baseline + votes(verdicts, higher) }

  for threshold in reverse min_threshold..max_radius + 1 {
    if threshold <= baseline + verdicts.sum(pair => pair.vote_on(threshold)) { return threshold }
  }

  min_threshold
}

spec fn votes(verdicts: [JudgedPair], threshold: Radius) -> Int {
  verdicts.sum(pair => pair.vote_on(threshold))
}

// A missed copy is worse than a needless review, so it has twice the weight.
fn JudgedPair.vote_on(self, threshold: Int) -> Int {
  match @finding {
    :reused => if threshold <= @distance + reuse_margin { 2 } else { 0 }
    :separate => if threshold >= @distance { -1 } else { 0 }
  }
}

// A verdict's vote never moves the threshold the wrong way, or far. This holds the baseline fixed,
// which a cleared photo's sample can move.
pub proof fn one_more_verdict(
  baseline: Threshold,
  fewer: [JudgedPair],
  more: [JudgedPair],
  pair: JudgedPair,
) {
  require more == fewer + [pair]

  spec shift = refine(baseline, more) - refine(baseline, fewer)
  claim if pair.finding == :reused { 0 <= shift <= 2 } else { -1 <= shift <= 0 }

  spec was = refine(baseline, fewer)
  spec now = refine(baseline, more)
  prove every at in 0..=max_radius { votes(more, at) == votes(fewer, at) + pair.vote_on(at) }
  votes_fall(fewer, was - 1, was)
  votes_fall(fewer, now - 2, now)
}

proof fn votes_fall(verdicts: [JudgedPair], low: Int, high: Int) {
  require 0 <= low <= high <= max_radius
  claim votes(verdicts, high) <= votes(verdicts, low)
}
