// Works backward from a sketched swell to the flame that would perform it.
//
// Kernels pop from the coolest up, so "n pops by now" means "as hot as the nth kernel by now". The
// flame steers the pan along those temperatures. Where a later pop would then be out of reach, it
// takes a head start, up to just short of the next kernel.
//
// A batch that goes in later brings new kernels, so they're lined up afresh then. Once no more pops
// are owed before it, the pan waits just short of the coolest kernel that it will hold.
import ./arrivals { are_burst_limits, burst_limits, count_held, held_by_step }
import ./batch { Kernel }
import ./curve { Curve, Percent }
import ./heat {
  Metal, Temperature, coolest_to_reach, degree, full_flame, heat_after, hottest, peak_since,
  room_temperature, warm,
}
import ./swell { parts_per_pop, pops_in_a_second, running_demand }
import ./timeline { StepCount, max_steps }

part specs/proposal
part proofs/proposal

// A flame moves by whole percents, so it can fall this far short of a temperature that it aims at.
const slack = degree / 4

// How the pan stands against the sketch at the end of a step. It's `bunched` if so many kernels
// share a temperature that even the least flame that would do has popped far more than were due.
pub type Standing = on_time | too_slow | out_of_kernels | bunched

pub data Proposal { flame: Curve, standings: List<Standing> }

pub fn propose(metal: Metal, kernels: [Kernel], swell: Curve, steps: StepCount) -> Proposal {
  claim result.flame.heights.size == steps and result.standings.size == steps

  // A proposed flame stays within the burner's range, since its levels are Percents. A level
  // outside that range would be a panic, so this proves that no sketch can lead to one.
  claim never panics

  spec flame = result.flame.heights
  spec asked = running_demand(swell, held_by_step(kernels, steps))

  // The pan is only blamed for being slow where the burner had nothing more to give.
  claim every step in 0..steps {
    if result.standings[step] == :too_slow { flame[step] == 100 }
  }

  // Nor is it blamed where more flame at some earlier time would have helped.
  claim every step in 0..steps {
    if result.standings[step] == :too_slow {
      is_unbeaten(metal, kernels, asked, flame[..(step + 1)])
    }
  }

  // Each standing is true of a pan that's heated by this flame.
  claim every step in 0..steps {
    result.standings[step] == true_standing(
      count_held(kernels, step),
      count_popped(metal, kernels, flame[..step]),
      count_popped(metal, kernels, flame[..(step + 1)]),
      asked[step] / parts_per_pop,
      swell.at(step),
    )
  }

  // Only a burst pops in a step that began with no pops owed, so rests are otherwise silent.
  claim every step in 0..steps {
    is_owed(metal, kernels, asked, flame[..step])
      or count_popped(metal, kernels, flame[..(step + 1)])
        == count_with_burst(metal, kernels, flame[..step])
  }

  // A batch bursts only if the pan has done all that it can to cool since its last pop was owed.
  claim every step in 0..steps {
    if has_burst_at(kernels, step, heat_after(metal, flame[..step])) {
      is_off_since_owed(metal, kernels, asked, flame[..step])
    }
  }

  plan = Plan(metal, kernels, swell, steps)

  // `points` lines up the kernels in the pan, and `peak` is its hottest since that was done.
  var levels = List<Percent>(), standings = List<Standing>()
  var now: Temperature = room_temperature, peak: Temperature = room_temperature
  var points = List<Temperature>(), starts = head_starts(metal, points, plan.demand, plan.limits)
  proof begins_cold(plan, starts)
  for step, parts in plan.demand {
    invariant levels.size == step and standings.size == step
    invariant now == heat_after(metal, levels)
    invariant plan.is_between_steps(levels, points, peak, starts)
    invariant every done in 0..step {
      plan.keeps_the_rules(levels[..(done + 1)], swell.at(done), standings[done])
    }

    before = popped_at(points, peak)
    spec (old_points, old_peak, old_starts) = (points, peak, starts)
    if plan.limits[step] < hottest {
      points = line_up(points, peak, kernels, step, now)
      peak = now
      starts = head_starts(metal, points, plan.demand, plan.limits)
    }

    proof goes_in(plan, levels, old_points, old_peak, old_starts, points, peak, starts)
    level = plan.next_level(step, points, peak, now, starts)
    proof heats(plan, levels, points, peak, starts, level)

    now = warm(metal, now, level)
    peak = max(peak, now)
    levels.push(level)
    (due, popped) = (parts / parts_per_pop, popped_at(points, peak))
    wants_more = due > points.size and swell.at(step) > 0
    is_ahead = is_far_ahead(points.size, before, popped, due, swell.at(step))
    standings.push(standing(popped < plan.owed[step], wants_more, is_ahead))
    prove plan.keeps_the_rules(levels, swell.at(step), standings[step])
  }

  Proposal { flame: Curve { heights: levels }, standings }
}

// What's known before any flame is chosen. `owed` counts the pops that are due by the end of each
// step, as far as the pan has kernels for them. No batch goes in after step `last_entry`.
type Plan {
  metal: Metal,
  kernels: [Kernel],
  demand: List<Size>,
  owed: List<Size>,
  limits: List<Temperature>,
  last_entry: Size,
}
  claim 1 <= @demand.size <= max_steps and @demand.size == @owed.size == @limits.size
  claim every step, count in @owed {
    count == min(@demand[step] / parts_per_pop, count_held(@kernels, step))
  }
  claim every count in @owed { count <= @owed[@owed.size - 1] }
  claim are_burst_limits(@kernels, @limits)
  claim @last_entry < @limits.size
    and every step in (@last_entry + 1)..@limits.size { @limits[step] == hottest }

fn Plan.new(metal: Metal, kernels: [Kernel], swell: Curve, steps: StepCount) -> Plan {
  claim never panics
  claim result.metal == metal and identical(result.kernels, kernels) and result.demand.size == steps
  claim result.demand == running_demand(swell, held_by_step(kernels, steps))

  held = held_by_step(kernels, steps)
  demand = running_demand(swell, held)
  var owed = List<Size>()
  for step, parts in demand { owed.push(min(parts / parts_per_pop, held[step])) }
  limits = burst_limits(kernels, steps)
  last_entry = limits.find_last_where(limit => limit < hottest) else 0
  Plan { metal, kernels, demand, owed, limits, last_entry }
}

// The flame for one step, once its batches have gone in.
fn Plan.next_level(
  self,
  step: Size,
  points: [Temperature],
  peak: Temperature,
  now: Temperature,
  starts: [Temperature],
) -> Percent {
  proved require step < @demand.size and starts.size == @demand.size + 1 and now <= peak
  proved require is_in_order(points) and points.size == count_held(@kernels, step)
  claim never panics
  claim @is_good_level(step, points, peak, now, starts, result)

  total = @owed[@owed.size - 1]
  goal = heat_to_pop(points, @demand[step] / parts_per_pop)
  reached = max(peak, goal)
  proof popped_are_the_coolest(points, peak)
  proof popped_are_the_coolest(points, reached)
  if popped_at(points, peak) >= total { return 0 }

  // With no more pops to come, there's nothing to get ready for. If a batch goes in before the next
  // one, the pan waits at that batch's limit. Otherwise it follows the sketch, or takes a head
  // start.
  settled = popped_at(points, reached)
  limit = @limit_until_owed(step + 1, settled)
  wanted = if settled >= total {
    aim(points, @demand[step])
  } else if limit < hottest {
    limit
  } else {
    max(aim(points, @demand[step]), starts[step + 1] + slack)
  }

  // Pops that are due come first, whatever that does to a batch that's still to go in.
  needed = if peak >= goal { 0 } else { lowest_flame_to_reach(@metal, now, goal) }
  target = min(wanted, min(just_short_of_next(points, reached), limit))
  level = max(needed, highest_flame_within(@metal, now, target))
  proof popped_are_the_coolest(points, max(peak, warm(@metal, now, level)))
  level
}

// The sorted popping points of a pan's kernels, once those of this step have gone in. Any that have
// popped come first, at room temperature, so that they still count however the pan cools.
fn line_up(
  points: [Temperature],
  peak: Temperature,
  kernels: [Kernel],
  step: Int,
  now: Temperature,
) -> List<Temperature> {
  claim is_lined_up_afresh(points, peak, kernels, step, now, result)

  staying = points.map(point => unless_popped(point, peak))
  arriving = kernels.filter(it => it.goes_in == step).map(it => unless_popped(it.pops_at, now))

  prove every heat: Temperature {
    count_within(arriving, heat)
      == kernels.count(it => it.goes_in == step and it.pops_at <= max(now, heat))
  }

  (staying + arriving).sorted()
}

fn unless_popped(point: Temperature, peak: Temperature) -> Temperature {
  if point <= peak { room_temperature } else { point }
}

// The hottest that a pan can wait at, for the batches that go in from step `from` until more than
// `popped` pops are owed.
fn Plan.limit_until_owed(self, from: Size, popped: Size) -> Temperature {
  claim result == @limit_from(from, popped)

  var limit: Temperature = hottest
  proof has_no_limit_after_the_last_entry(self, max(from, @last_entry + 1), popped)
  for step in from..(@last_entry + 1) {
    invariant min(limit, @limit_from(step, popped)) == @limit_from(from, popped)

    limit = min(limit, @limits[step])
    if @owed[step] > popped { break }
  }

  limit
}

table standing(is_behind: Bool, wants_more: Bool, is_ahead: Bool) -> Standing {
  true  | _     | _     => :too_slow
  false | true  | _     => :out_of_kernels
  false | false | true  => :bunched
  false | false | false => :on_time
}

// How many of the sorted kernels have popped in a pan that has been this hot.
fn popped_at(points: [Temperature], peak: Temperature) -> Size {
  points.partition_point(point => point <= peak)
}

// A flame moves by whole percents, so a few early kernels are to be expected. A step with no pops
// isn't held to the sketch's rate, which may have fallen since the pan got ahead.
fn is_far_ahead(held: Size, before: Size, popped: Size, due: Size, height: Percent) -> Bool {
  ahead = popped - due
  ahead > max(5, held / 20) or (popped > before and ahead > 5 + pops_in_a_second(height))
}

// How hot the pan has to get to pop this many of the sorted kernels, or else all that there are.
fn heat_to_pop(points: [Temperature], count: Size) -> Temperature {
  points[..min(count, points.size)].last() else room_temperature
}

// The hottest that a pan can get without popping any kernel that needs more than `reached`.
fn just_short_of_next(points: [Temperature], reached: Temperature) -> Int {
  next = points.get(points.partition_point(point => point <= reached)) else return hottest
  next - 1
}

// How hot the pan has to be as each step begins, for full flame to make all that's left on time.
// What's needed after a batch goes in isn't known yet, so by then it's as hot as that batch allows.
fn head_starts(
  metal: Metal,
  points: [Temperature],
  demand: [Size],
  limits: [Temperature],
) -> List<Temperature> {
  require limits.size == demand.size
  claim are_head_starts(metal, points, demand, limits, result)

  var starts = List.filled(demand.size + 1, Temperature(room_temperature))
  for step, parts in reverse demand {
    goal = max(heat_to_pop(points, parts / parts_per_pop), starts[step + 1])
    start = coolest_to_reach(metal, goal)
    starts[step] = if limits[step] < hottest { max(start, limits[step]) } else { start }
  }

  starts
}

// A temperature between the last kernel that's due and the next, by how nearly due the next is.
// Until a kernel of this line-up is due, it's as hot as can be, so that the pan is preheated.
fn aim(points: [Temperature], parts: Size) -> Int {
  due = parts / parts_per_pop
  (last, next) = (heat_to_pop(points, due), heat_to_pop(points, due + 1))
  if last == room_temperature { return hottest }
  min(last + (next - last) * (parts % parts_per_pop) / parts_per_pop, next - 1)
}

// The lowest flame that gets the pan to `goal` in one step, or full flame if none does.
fn lowest_flame_to_reach(metal: Metal, now: Temperature, goal: Int) -> Percent {
  claim result == 100 or warm(metal, now, result) >= goal
  claim every level in 0..result { warm(metal, now, level) < goal }

  for level in 0..full_flame {
    if warm(metal, now, level) >= goal { return level }
  }

  full_flame
}

// The highest flame that leaves the pan no hotter than `limit`, or no flame if all are too hot.
fn highest_flame_within(metal: Metal, now: Temperature, limit: Int) -> Percent {
  claim result == 0 or warm(metal, now, result) <= limit
  claim result == 100 or warm(metal, now, result) + slack > limit

  for level in reverse 1..=full_flame {
    if warm(metal, now, level) <= limit { return level }
  }

  0
}
