// How a pan warms and cools. Temperatures are whole thousandths of a degree Celsius, so that the
// rules about them can be proved exactly.
import json { Json }
import ./curve { Curve, Percent }
import ./timeline { Step, StepCount, step_ms }

pub const degree = 1000
pub const room_temperature = 20 * degree
pub const full_flame = 100
const heat_per_percent = 3 * degree
pub const hottest = room_temperature + full_flame * heat_per_percent

pub type Temperature = Int where room_temperature <= it <= hottest

// In each step, a pan closes one part in `inertia` of the gap between itself and its flame.
pub table Metal | label: Str  | manner: Str | inertia: Int {
  copper        | "Copper"    | "quick"     | 12
  steel         | "Steel"     | "steady"    | 24
  iron          | "Cast iron" | "slow"      | 40
}

pub Metal is Json

// Where a pan would settle if it were left over this flame.
fn settling_point(level: Percent) -> Temperature { room_temperature + level * heat_per_percent }

// A pan's temperature after one more step over this flame.
pub fn warm(metal: Metal, now: Temperature, level: Percent) -> Temperature {
  // A pan moves toward its flame and never past it, and it never jumps.
  claim min(now, settling_point(level)) <= result <= max(now, settling_point(level))
  claim (result - now).abs() <= 25 * degree

  // It never stalls short of its flame, by as much as a twentieth of a degree.
  claim if result == now { (settling_point(level) - now).abs() < degree / 20 }

  now + (settling_point(level) - now) / metal.inertia
}

// The coolest that a pan can be, and still get to `goal` in one step at full flame.
pub fn coolest_to_reach(metal: Metal, goal: Temperature) -> Temperature {
  claim every now: Temperature { (warm(metal, now, 100) >= goal) == (now >= result) }

  max(hottest - (hottest - goal) * metal.inertia / (metal.inertia - 1), room_temperature)
}

pub proof fn more_flame_never_leaves_it_cooler(
  metal: Metal,
  now: Temperature,
  low: Percent,
  high: Percent,
) {
  require low <= high
  claim warm(metal, now, low) <= warm(metal, now, high)
}

pub proof fn copper_is_quickest_and_iron_slowest(now: Temperature, level: Percent) {
  claim (warm(:iron, now, level) - now).abs()
    <= (warm(:steel, now, level) - now).abs()
    <= (warm(:copper, now, level) - now).abs()
}

// The pan's temperature at the start of each step, and then at the end of the last.
pub fn temperatures(metal: Metal, flame: Curve, steps: StepCount) -> List<Temperature> {
  claim result.size == steps + 1 and result[0] == room_temperature
  claim every step in 0..steps {
    result[step + 1] == warm(metal, result[step], flame.at(step))
  }

  var history: List<Temperature> = [room_temperature]
  for step in 0..steps { history.push(warm(metal, history[step], flame.at(step))) }
  history
}

// The temperature of a pan that began cold, after a step over each of these flames.
pub spec fn heat_after(metal: Metal, levels: [Percent]) -> Temperature {
  last = levels.last() else return room_temperature
  warm(metal, heat_after(metal, levels[..(levels.size - 1)]), last)
}

// The hottest that it has been by then, from the start of step `from` on.
pub spec fn peak_since(metal: Metal, levels: [Percent], from: Step) -> Temperature {
  if levels.is_empty() or levels.size < from { return room_temperature }
  max(peak_since(metal, levels[..(levels.size - 1)], from), heat_after(metal, levels))
}

// The pan's temperature at any millisecond, on the straight line from one step to the next, and
// rounded up to a thousandth of a degree.
spec fn temperature_at(history: [Temperature], ms: Int) -> Int {
  (step, part) = (ms / step_ms, ms % step_ms)
  if part == 0 { return history[step] }
  (history[step] * (step_ms - part) + history[step + 1] * part).ceil_div(step_ms)
}

// Whether `ms` is the millisecond in which the pan first gets as hot as `target`.
pub spec fn first_reaches(history: [Temperature], target: Temperature, ms: Int) -> Bool {
  temperature_at(history, ms + 1) >= target
    and every earlier in 0..=ms { temperature_at(history, earlier) < target }
}

// The millisecond at which the pan first gets as hot as `target`, if it ever does.
pub fn time_to_reach(history: [Temperature], target: Temperature) -> Int? {
  require history.size > 0 and history[0] < target
  claim (result is none) == history.all(reached => reached < target)
  claim if result is some(ms) {
    0 <= ms < (history.size - 1) * step_ms
      and history[ms / step_ms + 1] >= target
      and every step in 0..=(ms / step_ms) { history[step] < target }
  }

  claim if result is some(ms) { first_reaches(history, target, ms) }

  end = try history.find_where(reached => reached >= target)
  (before, after) = (history[end - 1], history[end])
  (end - 1) * step_ms + (target - before - 1) * step_ms / (after - before)
}

// Whether `ms` is the first millisecond, from the start of step `from` on, in which the pan is as
// hot as `target`.
pub spec fn is_first_hot_enough(
  history: [Temperature],
  target: Temperature,
  from: Step,
  ms: Int,
) -> Bool {
  if history[from] >= target { return ms == from * step_ms }
  ms >= from * step_ms and first_reaches(history[from..], target, ms - from * step_ms)
}

// When a kernel pops, if it goes in at the start of step `from`. The end of the piece is too late.
pub fn time_to_pop(history: [Temperature], target: Temperature, from: Step) -> Int? {
  spec steps = history.size - 1
  claim (result is none) == (from >= steps or every step in from..=steps { history[step] < target })
  claim if result is some(ms) {
    from * step_ms <= ms < steps * step_ms and is_first_hot_enough(history, target, from, ms)
  }

  if from >= history.size - 1 { return none }
  if history[from] >= target { return from * step_ms }
  from * step_ms + (try time_to_reach(history[from..], target))
}

pub proof fn a_cooler_kernel_pops_no_later(
  history: [Temperature],
  cooler: Temperature,
  hotter: Temperature,
) {
  require history.size > 0 and history[0] < cooler <= hotter
  claim if time_to_reach(history, hotter) is some(late) {
    time_to_reach(history, cooler) is some(early) and early <= late
  }
}

// A kernel has popped by the end of a step exactly if the pan's peak since it went in is hot
// enough.
pub proof fn pops_by_its_peak(
  metal: Metal,
  flame: Curve,
  steps: StepCount,
  target: Temperature,
  from: Step,
  done: Int,
) {
  require flame.heights.size == steps and 0 <= done <= steps and target > room_temperature

  spec history = temperatures(metal, flame, steps)
  claim history[done] == heat_after(metal, flame.heights[..done])
  claim (time_to_pop(history, target, from) is some(ms) and ms < done * step_ms)
    == (from < done and target <= peak_since(metal, flame.heights[..done], from))

  if done > 0 {
    pops_by_its_peak(metal, flame, steps, target, from, done - 1)
  }
}
