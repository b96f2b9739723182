fn with_samples(samples: [Int]) -> Calibration {
  var calibration = Calibration {}
  for sample in samples { calibration.add_sample(sample) }
  calibration
}

test "the threshold starts at 16, until there are 20 samples" {
  expect Calibration {}.threshold() == 16 and Calibration {}.typical_distance() is none
  expect with_samples(List.filled(19, 12)).threshold() == 16
  expect with_samples(List.filled(20, 12)).threshold() == 8
}

test "the threshold follows the closest tenth of the samples, within its limits" {
  spread = with_samples(List.filled_by(100, at => 119 - at))
  expect spread.threshold() == 20 and spread.typical_distance() == 70
  expect with_samples(List.filled(20, 0)).threshold() == 4
  expect with_samples(List.filled(20, 256)).threshold() == 31
}

test "a few odd samples don't count, and nor do old ones" {
  expect with_samples(List.filled(95, 36) + List.filled(5, 0)).threshold() == 24
  expect with_samples(List.filled(500, 9) + List.filled(200, 36)).threshold() == 24
}
