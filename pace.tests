test "trials get rarer while they fail, up to a limit" {
  var pace = Pace(), trials = List<Int>()
  for finished in 0..40_000 {
    if not pace.begin_trial(finished) { continue }
    trials.push(finished)
    expect not pace.is_kept(finished)
  }

  expect trials == [256, 1280, 5376, 21_760, 38_144]
}

test "one thread goes on until a nap misses the quota, and is soon tried again" {
  var pace = Pace(10, 5)
  expect not pace.begin_trial(0)
  expect pace.begin_trial(10) and pace.is_kept(15) and pace.is_kept(1000) and not pace.is_kept(1004)
  expect not pace.begin_trial(1013) and pace.begin_trial(1014)
}

test "the first trial waits until the threads have worked together" {
  var pace = Pace(10, 5)
  expect not pace.is_trial_due(500) and not pace.begin_trial(500) and not pace.begin_trial(509)
  expect pace.is_trial_due(510) and pace.begin_trial(510)
}
