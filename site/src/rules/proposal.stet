// Works backward from a sketched swell to the flame that would perform it.
//
// Kernels pop from the coolest up, so "n pops by now" means "as hot as the nth kernel by now". The
// flame steers the pan along those temperatures. Where a later pop would then be out of reach, it
// takes a head start, up to just short of the next kernel.
import ./curve { Curve, Percent }
import ./heat {
  Metal, Temperature, coolest_to_reach, degree, full_flame, heat_after, hottest, peak_after,
  room_temperature, warm,
}
import ./swell { parts_per_pop, pops_in_a_second, running_demand }
import ./timeline { StepCount, step_ms }

// A flame moves by whole percents, so it can fall this far short of a temperature that it aims at.
const slack = degree / 4

// How the pan stands against the sketch at the end of a step. It's `bunched` if so many kernels
// share a temperature that even the least flame that would do has popped far more than were due.
pub type Standing = on_time | too_slow | out_of_kernels | bunched

pub data Proposal { flame: Curve, standings: List<Standing> }

// How a pan of `poured` kernels stands after a step in which the sketch has this height, the count
// of popped kernels goes from `before` to `popped`, and that of due ones gets to `due`.
pub spec fn true_standing(
  poured: Int,
  before: Int,
  popped: Int,
  due: Int,
  height: Percent,
) -> Standing {
  if popped < due and popped < poured { return :too_slow }
  if due > poured and height > 0 { return :out_of_kernels }
  if popped - due > 5 and 20 * (popped - due) > poured { return :bunched }
  if popped > before and not is_within_allowance(popped - due, height) {
    :bunched
  } else {
    :on_time
  }
}

// Whether that's at most five pops plus a second's worth, which is 160 × (height / 100)².
pub spec fn is_within_allowance(ahead: Int, height: Percent) -> Bool {
  10_000 * ahead <= 10_000 * 5 + 160 * height * height
}

pub spec fn count_popped(points: [Temperature], peak: Temperature) -> Int {
  points.count(point => point <= peak)
}

// Whether the last of these levels pops nothing, unless fewer than `due` had popped before it.
pub spec fn keeps_rest(metal: Metal, points: [Temperature], levels: [Percent], due: Int) -> Bool {
  before = count_popped(points, peak_after(metal, levels[..(levels.size - 1)]))
  before < due or count_popped(points, peak_after(metal, levels)) == before
}

// Whether these levels pop no kernel ahead of its turn. Kernels that tie take their turn together.
pub spec fn is_never_early(
  metal: Metal,
  points: [Temperature],
  demand: [Size],
  levels: [Percent],
) -> Bool {
  require levels.size <= demand.size

  if levels.is_empty() { return true }
  due = demand[levels.size - 1] / parts_per_pop
  is_never_early(metal, points, demand, levels[..(levels.size - 1)]) and every point in points {
    if point <= heat_after(metal, levels) { points.count(other => other < point) < due }
  }
}

// Whether no flame that's never early could have the pan hotter than `heat` after `done` steps, by
// more than a quarter of a degree. That's what one percent of flame does to copper in a step.
pub spec fn is_unbeaten(
  metal: Metal,
  points: [Temperature],
  demand: [Size],
  done: Int,
  heat: Temperature,
) -> Bool {
  require done <= demand.size

  every rival: List<Percent> {
    if rival.size == done and is_never_early(metal, points, demand, rival) {
      heat_after(metal, rival) <= heat + degree / 4
    }
  }
}

pub fn propose(
  metal: Metal,
  popping_points: [Temperature],
  swell: Curve,
  steps: StepCount,
) -> Proposal {
  claim result.flame.heights.size == steps and result.standings.size == steps

  // A proposed flame stays within the burner's range, since its levels are Percents. A level
  // outside that range would be a panic, so this proves that no sketch can lead to one.
  claim never panics

  // The pan is only blamed for being slow where the burner had nothing more to give.
  claim every step in 0..steps {
    if result.standings[step] == :too_slow { result.flame.heights[step] == 100 }
  }

  // Nor is it blamed where more flame at some earlier time would have helped.
  claim every step in 0..steps {
    if result.standings[step] == :too_slow {
      heat = heat_after(metal, result.flame.heights[..(step + 1)])
      is_unbeaten(
        metal,
        popping_points,
        running_demand(swell, List.filled(steps, popping_points.size)),
        step + 1,
        heat,
      )
    }
  }

  // Each standing is true of a pan that's heated by this flame.
  claim every step in 0..steps {
    result.standings[step] == true_standing(
      popping_points.size,
      count_popped(popping_points, peak_after(metal, result.flame.heights[..step])),
      count_popped(popping_points, peak_after(metal, result.flame.heights[..(step + 1)])),
      running_demand(swell, List.filled(steps, popping_points.size))[step] / parts_per_pop,
      swell.at(step),
    )
  }

  // Nothing pops in a step that began with no pops owed, so rests are silent.
  claim every step in 0..steps {
    keeps_rest(
      metal,
      popping_points,
      result.flame.heights[..(step + 1)],
      running_demand(swell, List.filled(steps, popping_points.size))[step] / parts_per_pop,
    )
  }

  points = popping_points.sorted()
  demand = running_demand(swell, List.filled(steps, popping_points.size))
  last_goal = heat_to_pop(points, demand[steps - 1] / parts_per_pop)
  starts = head_starts(metal, points, demand)

  var levels = List<Percent>(), standings = List<Standing>()
  var now: Temperature = room_temperature, peak: Temperature = room_temperature
  for step, parts in demand {
    invariant levels.size == step and standings.size == step
    invariant now == heat_after(metal, levels) and peak == peak_after(metal, levels)
    invariant every done in 0..step {
      standings[done] == true_standing(
        popping_points.size,
        count_popped(popping_points, peak_after(metal, levels[..done])),
        count_popped(popping_points, peak_after(metal, levels[..(done + 1)])),
        demand[done] / parts_per_pop,
        swell.at(done),
      )
    }

    invariant every done in 0..step {
      keeps_rest(metal, popping_points, levels[..(done + 1)], demand[done] / parts_per_pop)
    }

    invariant peak >= last_goal
      or now >= starts[step]
      or is_unbeaten(metal, popping_points, demand, step, now)
    invariant every done in 0..step {
      if standings[done] == :too_slow {
        heat = heat_after(metal, levels[..(done + 1)])
        is_unbeaten(metal, popping_points, demand, done + 1, heat)
      }
    }

    proof popped_are_the_coolest(points, peak)

    due = parts / parts_per_pop
    goal = heat_to_pop(points, due)
    needed = if peak >= goal { 0 } else { lowest_flame_to_reach(metal, now, goal) }
    ceiling = just_short_of_next(points, max(peak, goal))
    target = max(aim(points, parts), min(starts[step + 1] + slack, ceiling))
    glide = if peak >= last_goal { 0 } else { highest_flame_within(metal, now, target) }
    level = max(needed, glide)
    warmed = warm(metal, now, level)

    // The pan gets its head start, unless the burner or the next kernel holds it back. Either of
    // those would hold back any other flame too.
    prove peak >= last_goal
      or warmed >= starts[step + 1]
      or level == 100
      or warmed + slack >= ceiling
    proof full_flame_stays_unbeaten(metal, popping_points, demand, step, now)
    proof the_ceiling_is_unbeaten(metal, popping_points, demand, step, peak, warmed)
    prove goal <= last_goal
    prove if max(peak, warmed) < goal {
      level == 100
        and now < starts[step]
        and is_unbeaten(metal, popping_points, demand, step + 1, warmed)
    }

    before = popped_at(points, peak)
    prove before == count_popped(popping_points, peak)
    now = warmed
    peak = max(peak, now)
    levels.push(level)
    proof popped_are_the_coolest(points, peak)
    prove count_popped(popping_points, peak) == count_popped(points, peak)
    wants_more = due > points.size and swell.at(step) > 0
    popped = popped_at(points, peak)
    prove popped == count_popped(points, peak)
    prove before < due or popped == before
    is_ahead = is_far_ahead(points.size, before, popped, due, swell.at(step))
    standings.push(standing(peak < goal, wants_more, is_ahead))
    prove standings[step]
      == true_standing(points.size, before, count_popped(points, peak), due, swell.at(step))
  }

  Proposal { flame: Curve { heights: levels }, standings }
}

// This is what lets the code compare two temperatures, where the claims count kernels.
proof fn popped_are_the_coolest(points: [Temperature], peak: Temperature) {
  require every j in 0..points.size {
    every i in 0..j { points[i] <= points[j] }
  }

  claim 0 <= count_popped(points, peak) <= points.size
  claim every i in 0..points.size { (points[i] <= peak) == (i < count_popped(points, peak)) }
}

proof fn full_flame_stays_unbeaten(
  metal: Metal,
  points: [Temperature],
  demand: [Size],
  step: Int,
  now: Temperature,
) {
  require 0 <= step < demand.size
  claim if is_unbeaten(metal, points, demand, step, now) {
    is_unbeaten(metal, points, demand, step + 1, warm(metal, now, 100))
  }
}

proof fn the_ceiling_is_unbeaten(
  metal: Metal,
  points: [Temperature],
  demand: [Size],
  step: Int,
  peak: Temperature,
  heat: Temperature,
) {
  require 0 <= step < demand.size

  spec sorted = points.sorted()
  spec reached = max(peak, heat_to_pop(sorted, demand[step] / parts_per_pop))
  claim if heat + slack >= just_short_of_next(sorted, reached) {
    is_unbeaten(metal, points, demand, step + 1, heat)
  }

  // The next kernel has at least as many cooler ones as are due, so a rival can't have popped it.
  spec place = sorted.partition_point(point => point <= reached)
  if place < sorted.size {
    spec next = sorted[place]
    proof popped_are_the_coolest(sorted, next - 1)
    prove place >= demand[step] / parts_per_pop
  }
}

table standing(is_behind: Bool, wants_more: Bool, is_ahead: Bool) -> Standing {
  true  | _     | _     => :too_slow
  false | true  | _     => :out_of_kernels
  false | false | true  => :bunched
  false | false | false => :on_time
}

// How many of the sorted kernels have popped in a pan that has been this hot.
fn popped_at(points: [Temperature], peak: Temperature) -> Size {
  points.partition_point(point => point <= peak)
}

// A flame moves by whole percents, so a few early kernels are to be expected. A step with no pops
// isn't held to the sketch's rate, which may have fallen since the pan got ahead.
fn is_far_ahead(poured: Size, before: Size, popped: Size, due: Size, height: Percent) -> Bool {
  ahead = popped - due
  ahead > max(5, poured / 20) or (popped > before and ahead > 5 + pops_in_a_second(height))
}

// How hot the pan has to get to pop this many of the sorted kernels, or else all that there are.
fn heat_to_pop(points: [Temperature], count: Size) -> Temperature {
  points[..min(count, points.size)].last() else room_temperature
}

// The hottest that a pan can get without popping any kernel that needs more than `reached`.
fn just_short_of_next(points: [Temperature], reached: Temperature) -> Int {
  next = points.get(points.partition_point(point => point <= reached)) else return hottest
  next - 1
}

// How hot the pan has to be as each step begins, for full flame to make all that's left on time.
fn head_starts(metal: Metal, points: [Temperature], demand: [Size]) -> List<Temperature> {
  claim result.size == demand.size + 1
  claim every step, parts in demand {
    warm(metal, result[step], 100)
      >= max(heat_to_pop(points, parts / parts_per_pop), result[step + 1])
  }

  var starts = List.filled(demand.size + 1, Temperature(room_temperature))
  for step, parts in reverse demand {
    goal = max(heat_to_pop(points, parts / parts_per_pop), starts[step + 1])
    starts[step] = coolest_to_reach(metal, goal)
  }

  starts
}

// A temperature between the last kernel that's due and the next, by how nearly due the next is.
// Before the first pop it's just short of the first kernel, so that the pan is preheated.
fn aim(points: [Temperature], parts: Size) -> Int {
  due = parts / parts_per_pop
  (last, next) = (heat_to_pop(points, due), heat_to_pop(points, due + 1))
  if due == 0 { return next - 1 }
  min(last + (next - last) * (parts % parts_per_pop) / parts_per_pop, next - 1)
}

// The lowest flame that gets the pan to `goal` in one step, or full flame if none does.
fn lowest_flame_to_reach(metal: Metal, now: Temperature, goal: Int) -> Percent {
  claim result == 100 or warm(metal, now, result) >= goal
  claim every level in 0..result { warm(metal, now, level) < goal }

  for level in 0..full_flame {
    if warm(metal, now, level) >= goal { return level }
  }

  full_flame
}

// The highest flame that leaves the pan no hotter than `limit`, or no flame if all are too hot.
fn highest_flame_within(metal: Metal, now: Temperature, limit: Int) -> Percent {
  claim result == 0 or warm(metal, now, result) <= limit
  claim result == 100 or warm(metal, now, result) + slack > limit

  for level in reverse 1..=full_flame {
    if warm(metal, now, level) <= limit { return level }
  }

  0
}

pub data Stretch { key from_ms: Int, to_ms: Int }

// The unbroken stretches of time that have this standing.
pub fn stretches(standings: [Standing], wanted: Standing) -> List<Stretch> {
  var found = List<Stretch>()
  for step, current in standings {
    if current != wanted { continue }
    if step > 0 and standings[step - 1] == wanted {
      found[found.size - 1].to_ms += step_ms
    } else {
      found.push(Stretch { from_ms: step * step_ms, to_ms: (step + 1) * step_ms })
    }
  }

  found
}
