// A swell is a sketch of how thickly the pops should fall. Its height is the square root of the
// rate, which leaves as much room to draw a few lone pops as to draw a roar.
import ./curve { Curve, Percent }
import ./timeline { max_steps, step_ms, steps_per_second }

// Pops a second, at a swell's full height.
const top_rate = 160

// Pops are added up in parts of this size, so that a thin swell isn't rounded away.
pub const parts_per_pop = 1000

// The rate at this height, in whole pops.
pub fn pops_in_a_second(height: Percent) -> Int { top_rate * height * height / 10_000 }

pub fn height_of_rate(rate: Int) -> F64 { 100.0 * (F64(rate) / F64(top_rate)).sqrt() }

// How many parts of a pop the swell has asked for by the end of each step, of a pan that holds this
// many kernels in each. Pops that it had no kernels for aren't made up when a batch goes in.
pub fn running_demand(swell: Curve, held: [Size]) -> List<Size> {
  require held.size <= max_steps
  claim result.size == held.size

  // A step at full height asks for 40 pops, which is 40,000 parts.
  claim every step in 0..held.size {
    before = if step == 0 {
      0
    } else if held[step] > held[step - 1] {
      min(result[step - 1], 1000 * held[step - 1])
    } else {
      result[step - 1]
    }

    result[step] - before == 4 * swell.at(step) * swell.at(step)
  }

  var demand = List<Size>(), total = 0
  for step in 0..held.size {
    if step > 0 and held[step] > held[step - 1] and total / parts_per_pop >= held[step - 1] {
      total = held[step - 1] * parts_per_pop
    }

    height = swell.at(step)
    total += height * height * top_rate * parts_per_pop / (10_000 * steps_per_second)
    demand.push(total)
  }

  demand
}

// More whole pops are `asked` for than there are kernels `held`, as a batch goes in at `until_ms`,
// or else at the end.
pub data Shortage { asked: Int, held: Int, until_ms: Int? }

pub fn first_shortage(swell: Curve, held: [Size]) -> Shortage? {
  require held.size <= max_steps

  // There's none exactly if the pan has a kernel for every pop, by the time that it's asked for.
  claim (result is none) == every step in 0..held.size {
    running_demand(swell, held)[step] / parts_per_pop <= held[step]
  }

  for step, parts in running_demand(swell, held) {
    asked = parts / parts_per_pop
    if asked <= held[step] { continue }
    next = held.get(step + 1) else return Shortage { asked, held: held[step], until_ms: none }
    if next > held[step] {
      return Shortage { asked, held: held[step], until_ms: (step + 1) * step_ms }
    }
  }

  none
}

// The same shape, lowered until it's never short of kernels.
pub fn shrunk_to_fit(swell: Curve, held: [Size]) -> Curve {
  claim first_shortage(result, held) is none

  var scale = 100, shrunk = copy swell
  while first_shortage(shrunk, held) is not none {
    scale -= 1
    shrunk = Curve { heights: swell.heights.map(height => Percent(height * scale / 100)) }
  }

  shrunk
}
