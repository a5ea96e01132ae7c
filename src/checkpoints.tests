fn step_of(takes: Duration, interval: Duration) -> Step<File> {
  Step { name: "S", takes, checkpoint_every: interval }
}

test "a step takes a checkpoint after each interval, but none at its very end" {
  step = step_of(4h, 30m)
  expect [0s, 30m - 1us, 30m, 144m, 4h].map(worked => last_within(step, worked)) == [0, 0, 1, 4, 7]
  expect last_within(step_of(4h + 1us, 30m), 4h + 1us) == 8
  expect last_within(Step { name: "S", takes: 4h }, 4h) == 0
}

test "an output's share is rounded down, however large the numbers are" {
  expect share(step_of(100m, 7m), 37, 56m) == 20
  expect share(step_of(100m, 7m), 1, 98m) == 0
  expect share(step_of(8760h, 1s), 1 << 50, 2190h) == 1 << 48
}
