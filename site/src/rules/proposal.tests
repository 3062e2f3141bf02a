import ./batch { Batch }
import ./curve { Point }
import ./heat { temperatures }

const steps = 80

fn points_of(batch: Batch) -> List<Temperature> {
  batch.kernels().map(kernel => Temperature(kernel.pops_at))
}

// Proposes a flame for kernels that are all in the pan from the start.
fn propose_for(metal: Metal, points: [Temperature], swell: Curve, length: StepCount) -> Proposal {
  kernel = Batch { corn: :gold, count: 1 }.kernels()[0]
  propose(metal, points.map(pops_at => Kernel { ..kernel, pops_at }), swell, length)
}

fn plateau(from: Int, to: Int, height: Percent) -> Curve {
  Curve.through([Point { step: from, height }, Point { step: to, height }])
}

// Heats the pan forward, and counts the kernels that have popped by the end of each step.
fn popped_by_step(metal: Metal, points: [Temperature], flame: Curve) -> List<Int> {
  history = temperatures(metal, flame, steps)
  var peak = 0, counts = List<Int>()
  for reached in history[1..] {
    peak = max(peak, reached)
    counts.push(points.count(point => point <= peak))
  }

  counts
}

test "a gentle swell is followed to within a few kernels" {
  metal = each(Metal.copper, Metal.steel, Metal.iron)
  points = points_of(Batch { corn: :gold, count: 400, coolest: 150, hottest: 190 })

  // Ten pops a second, from 10 s to 15 s.
  proposal = propose_for(metal, points, plateau(40, 59, 25), steps)
  popped = popped_by_step(metal, points, proposal.flame)
  expect proposal.standings.all(it => it == :on_time)
  expect popped[39] == 0
  expect popped[49] is 25..=27
  expect popped[79] is 50..=52
  expect proposal.flame.heights[60..].all(level => level == 0)
}

test "a roar from a cold pan is late until full flame gets there" {
  // At full flame, copper is at 142.0° after six steps and 156.8° after seven.
  proposal = propose_for(:copper, List.filled(40, Temperature(150_000)), plateau(0, 0, 100), 8)
  expect proposal.standings.map(it => it == :too_slow)
    == [true, true, true, true, true, true, false, false]
  expect proposal.flame.heights == [100, 100, 100, 100, 100, 100, 73, 0]
}

test "running out of kernels isn't blamed on the flame" {
  // Ten pops a step, for five steps, from 25 kernels.
  proposal = propose_for(:copper, List.filled(25, Temperature(150_000)), plateau(40, 44, 50), steps)
  expect proposal.standings[41..46]
    == [:on_time, :out_of_kernels, :out_of_kernels, :out_of_kernels, :on_time]
}

test "an empty pan or a blank sketch leaves the burner off" {
  expect propose_for(:steel, [], plateau(0, 9, 80), 10).flame.heights.all(level => level == 0)
  expect propose_for(:steel, [150_000], Curve {}, 10).flame.heights.all(level => level == 0)
}

test "the pan is marked too slow exactly where fewer have popped than were due" (
  metal: Metal,
  batch: Batch,
  swell: Curve,
) {
  points = points_of(batch)
  proposal = propose_for(metal, points.reversed(), swell, steps)
  popped = popped_by_step(metal, points, proposal.flame)
  for step, parts in running_demand(swell, List.filled(steps, points.size)) {
    due = min(parts / 1000, batch.count)
    expect (proposal.standings[step] == :too_slow) == (popped[step] < due)

    // Nothing pops in a step that began with no pops owed, so rests are silent.
    if step > 0 and popped[step - 1] >= due { expect popped[step] == popped[step - 1] }
  }
}

// The pops that are due in the last step bring along `early` others that share their temperature.
fn standing_with_early_pops(held: Int, height: Percent, early: Int) -> Standing {
  clump = 4 * height * height / 1000 + early
  points = List.filled_by(held, i => Temperature(if i < clump { 150_000 } else { 250_000 }))
  propose_for(:copper, points, plateau(39, 39, height), 40).standings[39]
}

test standing_with_early_pops {
  // Kernels pop in bunches if more than five are early, and more than a twentieth of the pan.
  20, 16, 5      => :on_time
  20, 16, 6      => :bunched
  400, 50, 20    => :on_time
  400, 50, 21    => :bunched
  2000, 100, 100 => :on_time
  2000, 100, 101 => :bunched

  // Or if more are early than five and a second's worth, which is 4.1 at 16% and 40 at 50%.
  2000, 16, 9    => :on_time
  2000, 16, 10   => :bunched
  2000, 50, 45   => :on_time
  2000, 50, 46   => :bunched
}

test "a pan that got ahead in a roar isn't blamed for that in the rest that follows" {
  points = List.filled_by(2000, i => Temperature(if i < 50 { 150_000 } else { 250_000 }))
  expect propose_for(:copper, points, plateau(39, 39, 50), steps).standings
    .all(it => it == :on_time)
}

test "the pan waits just short of a later batch, whether it has to warm or to cool for it" {
  (metal, degrees) = (each(Metal.copper, Metal.steel, Metal.iron), each(130, 230))
  first = Batch { corn: :gold, count: 10, coolest: 160, hottest: 170 }
  later = Batch { corn: :ruby, count: 10, coolest: degrees, hottest: degrees, goes_in: 70 }

  // Each swell takes one batch, and the second begins a little after its batch goes in.
  swell = Curve {
    heights: List.filled_by(steps, step => Percent(if step is 36..=39 | 74..=77 { 25 } else { 0 })),
  }

  proposal = propose(metal, first.kernels() + later.kernels(), swell, steps)
  expect not proposal.standings.has(:too_slow)
  for heat in temperatures(metal, proposal.flame, steps)[66..=74] {
    expect degrees * 1000 - 250 <= heat < degrees * 1000
  }
}

test "the burner stays off for a batch that the sketch has no use for" {
  first = Batch { corn: :gold, count: 10, coolest: 160, hottest: 170 }
  unused = Batch { corn: :ruby, coolest: 250, hottest: 260, goes_in: each(40, 60, 80) }
  alone = propose(:copper, first.kernels(), plateau(36, 39, 25), steps)
  flame = propose(:copper, first.kernels() + unused.kernels(), plateau(36, 39, 25), steps).flame
  expect flame.heights[39] == alone.flame.heights[39] and flame.heights[40..].all(it => it == 0)
}
