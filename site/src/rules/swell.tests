test "half of the full height is forty pops a second" {
  expect rate_at_height(50) == 40.0 and height_of_rate(40) == 50.0
  expect running_demand(Curve { heights: [0, 50, 50] }, 4) == [0, 10_000, 20_000, 20_000]
}

test "a thin swell still adds up to whole pops" {
  // A height of 5 is 0.4 pops a second, here for ten seconds.
  expect pops_asked_for(Curve { heights: List.filled(40, Percent(5)) }, 120) == 4
}

test "a swell shrinks only as far as it has to" {
  swell = Curve { heights: [100, 100, 50] }
  expect pops_asked_for(swell, 4) == 90
  expect shrunk_to_fit(swell, 4, 22).heights == [50, 50, 25]
  expect shrunk_to_fit(swell, 4, 90) == swell
}

test "a shrunken swell fits" (swell: Curve, steps: StepCount, kernels: u8) {
  expect pops_asked_for(shrunk_to_fit(swell, steps, kernels), steps) <= kernels
}
