// A swell is a sketch of how thickly the pops should fall. Its height is the square root of the
// rate, which leaves as much room to draw a few lone pops as to draw a roar.
import ./curve { Curve, Percent }
import ./timeline { StepCount, steps_per_second }

// Pops a second, at a swell's full height.
pub const top_rate = 160

// Pops are added up in parts of this size, so that a thin swell isn't rounded away.
pub const parts_per_pop = 1000

pub fn rate_at_height(height: Percent) -> F64 { F64(top_rate * height * height) / 10_000.0 }

// The same rate, in whole pops.
pub fn pops_in_a_second(height: Percent) -> Int { top_rate * height * height / 10_000 }

pub fn height_of_rate(rate: Int) -> F64 { 100.0 * (F64(rate) / F64(top_rate)).sqrt() }

// How many parts of a pop the swell has asked for by the end of each step.
pub fn running_demand(swell: Curve, steps: StepCount) -> List<Size> {
  claim result.size == steps

  // A step at full height asks for 40 pops, which is 40,000 parts.
  claim every step in 0..steps {
    before = if step == 0 { 0 } else { result[step - 1] }
    result[step] - before == 4 * swell.at(step) * swell.at(step)
  }

  // No step has asked for more than the whole swell does.
  claim every step in 0..steps { result[step] <= result[steps - 1] }

  var demand = List<Size>(), total = 0
  for step in 0..steps {
    height = swell.at(step)
    total += height * height * top_rate * parts_per_pop / (10_000 * steps_per_second)
    demand.push(total)
  }

  demand
}

pub fn pops_asked_for(swell: Curve, steps: StepCount) -> Int {
  running_demand(swell, steps)[steps - 1] / parts_per_pop
}

// The same shape, lowered until it asks for no more than this many kernels.
pub fn shrunk_to_fit(swell: Curve, steps: StepCount, kernels: Size) -> Curve {
  var scale = 100, shrunk = copy swell
  while pops_asked_for(shrunk, steps) > kernels {
    scale -= 1
    shrunk = Curve { heights: swell.heights.map(height => Percent(height * scale / 100)) }
  }

  shrunk
}
