import ./timeline { StepCount }

fn holding(kernels: Size, steps: StepCount) -> List<Size> { List.filled(steps, kernels) }

test "half of the full height is forty pops a second" {
  expect pops_in_a_second(50) == 40 and height_of_rate(40) == 50.0
  expect running_demand(Curve { heights: [0, 50, 50] }, holding(5, 4))
    == [0, 10_000, 20_000, 20_000]
}

test "a thin swell still adds up to whole pops" {
  // A height of 5 is 0.4 pops a second, here for ten seconds.
  expect first_shortage(Curve { heights: List.filled(40, Percent(5)) }, holding(0, 120))?.asked == 4
}

test "a swell shrinks only as far as it has to" {
  swell = Curve { heights: [100, 100, 50] }
  expect first_shortage(swell, holding(22, 4)) == Shortage { asked: 90, held: 22, until_ms: none }
  expect shrunk_to_fit(swell, holding(22, 4)).heights == [50, 50, 25]
  expect shrunk_to_fit(swell, holding(90, 4)) == swell
}

test "a shrunken swell fits" (
  swell: Curve,
  steps: StepCount,
  kernels: u8,
  more: u8,
  from: StepCount,
) {
  held =
    List.filled_by(steps, step => Size(Int(kernels) + (if step >= from { Int(more) } else { 0 })))
  for step, parts in running_demand(shrunk_to_fit(swell, held), held) {
    expect parts / 1000 <= held[step]
  }
}

test "the total is cut back as a batch goes in, and the first cut of a whole pop is the shortage" {
  // Each step asks for two and a half pops.
  swell = Curve { heights: List.filled(6, Percent(25)) }
  expect running_demand(swell, [2, 3, 3, 20, 20, 21]) == [2500, 4500, 7000, 5500, 8000, 10_500]
  expect first_shortage(swell, [2, 3, 3, 4, 4, 5]) == Shortage { asked: 7, held: 3, until_ms: 750 }

  // Half a pop is lost in silence, and isn't asked for at the end either.
  expect first_shortage(swell, [2, 7, 7]) is none
  expect first_shortage(swell, [2, 6, 6]) == Shortage { asked: 7, held: 6, until_ms: none }
}
