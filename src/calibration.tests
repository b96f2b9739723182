fn with_samples(samples: [Int]) -> Calibration {
  var calibration = Calibration {}
  for sample in samples { calibration.add_sample(sample) }
  calibration
}

test "the threshold starts at 16, until there are 20 samples" {
  expect Calibration {}.threshold() == 16 and Calibration {}.typical_distance() is none
  expect with_samples(List.filled(19, 12)).threshold() == 16
  expect with_samples(List.filled(20, 12)).threshold() == 8
}

test "the threshold follows the closest tenth of the samples, within its limits" {
  spread = with_samples(List.filled_by(100, at => 119 - at))
  expect spread.threshold() == 20 and spread.typical_distance() == 70
  expect with_samples(List.filled(20, 5)).threshold() == 8
  expect with_samples(List.filled(20, 256)).threshold() == 31
}

test "a few odd samples don't count, and nor do old ones" {
  expect with_samples(List.filled(95, 36) + List.filled(5, 5)).threshold() == 24
  expect with_samples(List.filled(500, 9) + List.filled(200, 36)).threshold() == 24
}

test "a pair that every threshold flags is no sample" {
  expect with_samples([0, 4, 5]).samples == [5]
}

test "the baseline comes from exactly the latest 200 samples" {
  // The 21st closest of 200 sets it, so it jumps when the first of these 21 is forgotten.
  close = List.filled(21, 15)
  expect with_samples(close + List.filled(179, 36)).threshold() == 10
  expect with_samples(close + List.filled(180, 36)).threshold() == 24
  expect with_samples(List.filled(201, 36)).samples.size == 200
}

// Returns the threshold after each verdict.
fn thresholds_after(verdicts: [(Finding, Int)]) -> List<Int> {
  var calibration = Calibration {}, thresholds = List<Int>()
  for (finding, distance) in verdicts {
    calibration.add_verdict(JudgedPair { distance, finding })
    thresholds.push(calibration.threshold())
  }

  thresholds
}

test "needless flags lower the threshold, until it would have spared them" {
  expect thresholds_after(List.filled(5, (Finding.separate, 14))) == [15, 14, 13, 13, 13]
  expect thresholds_after(List.filled(50, (Finding.separate, 5))).last() == 4
  expect thresholds_after(List.filled(50, (Finding.separate, 4))).last() == 16
}

test "copies that nearly got through raise the threshold, and obvious ones don't" {
  expect thresholds_after(List.filled(3, (Finding.reused, 15))) == [18, 19, 19]
  expect thresholds_after(List.filled(3, (Finding.reused, 2))) == [16, 16, 16]
  expect thresholds_after(List.filled(50, (Finding.reused, 31))).last() == 31
}

test "a copy weighs as much as two needless flags, until it's forgotten" {
  expect thresholds_after([(:reused, 15), (:separate, 15), (:separate, 15)]) == [18, 17, 16]
  expect thresholds_after([(Finding.reused, 15)] + List.filled(100, (Finding.reused, 0)))[99..]
    == [18, 16]
}
