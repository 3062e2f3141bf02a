// Why `propose` keeps its claims. Its code compares temperatures, where the claims count kernels.
part of proposal

spec fn is_in_order(points: [Temperature]) -> Bool {
  every j in 0..points.size {
    every i in 0..j { points[i] <= points[j] }
  }
}

spec fn count_within(points: [Temperature], heat: Temperature) -> Int {
  points.count(point => point <= heat)
}

proof fn popped_are_the_coolest(points: [Temperature], peak: Temperature) {
  require is_in_order(points)
  claim 0 <= count_within(points, peak) <= points.size
  claim every i in 0..points.size { (points[i] <= peak) == (i < count_within(points, peak)) }
  claim popped_at(points, peak) == count_within(points, peak)
}

spec fn is_lined_up_afresh(
  points: [Temperature],
  peak: Temperature,
  kernels: [Kernel],
  step: Int,
  now: Temperature,
  fresh: [Temperature],
) -> Bool {
  is_in_order(fresh)
    and fresh.size == points.size + kernels.count(it => it.goes_in == step)
    and every heat: Temperature {
      count_within(fresh, heat)
        == count_within(points, max(peak, heat))
          + kernels.count(it => it.goes_in == step and it.pops_at <= max(now, heat))
    }
}

spec fn are_head_starts(
  metal: Metal,
  points: [Temperature],
  demand: [Size],
  limits: [Temperature],
  starts: [Temperature],
) -> Bool {
  starts.size == demand.size + 1 and limits.size == demand.size and every step, parts in demand {
    warm(metal, starts[step], 100)
        >= max(heat_to_pop(points, parts / parts_per_pop), starts[step + 1])
      and (limits[step] == hottest or starts[step] >= limits[step])
  }
}

spec fn Plan.limit_from(self, step: Size, popped: Int) -> Temperature {
  decreases @limits.size - step

  if step >= @limits.size { return hottest }
  if @owed[step] > popped {
    @limits[step]
  } else {
    min(@limits[step], @limit_from(step + 1, popped))
  }
}

proof fn has_no_limit_after_the_last_entry(plan: Plan, step: Size, popped: Int) {
  require step > plan.last_entry
  decreases plan.limits.size - step
  claim plan.limit_from(step, popped) == hottest

  if step < plan.limits.size { has_no_limit_after_the_last_entry(plan, step + 1, popped) }
}

// Whether `points` and `peak` stand for the kernels that go in before step `until`.
spec fn Plan.is_lined_up(
  self,
  levels: [Percent],
  until: Int,
  points: [Temperature],
  peak: Temperature,
) -> Bool {
  opaque
  is_in_order(points)
    and points.size == count_held(@kernels, until - 1)
    and heat_after(@metal, levels) <= peak
    and every heat: Temperature {
      count_within(points, max(peak, heat)) == @kernels.count(it => {
        it.goes_in < until and (has_popped(@metal, levels, it) or it.pops_at <= heat)
      })
    }
}

// What holds as a step begins, before its batches go in. The pan has no more to pop, or has its
// head start, or is as hot as any flame could have it, or is waiting at a batch's limit. And if it
// has been lit since a pop was owed, it's within that limit.
spec fn Plan.is_between_steps(
  self,
  levels: [Percent],
  points: [Temperature],
  peak: Temperature,
  starts: [Temperature],
) -> Bool {
  opaque
  (step, now, popped) = (levels.size, heat_after(@metal, levels), count_within(points, peak))
  step <= @demand.size
    and @is_lined_up(levels, step, points, peak)
    and are_head_starts(@metal, points, @demand, @limits, starts)
    and (popped >= @owed[@owed.size - 1]
      or now >= starts[step]
      or is_unbeaten(@metal, @kernels, @demand, levels)
      or now + slack >= @limit_from(step, popped))
    and (is_off_since_owed(@metal, @kernels, @demand, levels) or now <= @limit_from(step, popped))
}

// The same, once they have gone in.
spec fn Plan.is_ready(
  self,
  levels: [Percent],
  points: [Temperature],
  peak: Temperature,
  starts: [Temperature],
) -> Bool {
  opaque
  (step, now, popped) = (levels.size, heat_after(@metal, levels), count_within(points, peak))
  step < @demand.size
    and @is_lined_up(levels, step + 1, points, peak)
    and are_head_starts(@metal, points, @demand, @limits, starts)
    and (popped >= @owed[@owed.size - 1]
      or now >= starts[step]
      or is_unbeaten(@metal, @kernels, @demand, levels)
      or (popped >= @owed[step] and now + slack >= @limit_from(step + 1, popped)))
    and (is_off_since_owed(@metal, @kernels, @demand, levels)
      or popped < @owed[step]
      or now <= @limit_from(step + 1, popped))
}

// What `next_level` sees to. It makes the pops that are owed if it can, and otherwise pops nothing
// and keeps within the limit. The pan gets its head start unless something holds it back.
spec fn Plan.is_good_level(
  self,
  step: Size,
  points: [Temperature],
  peak: Temperature,
  now: Temperature,
  starts: [Temperature],
  level: Percent,
) -> Bool {
  opaque

  require step < @demand.size and starts.size == @demand.size + 1

  warmed = warm(@metal, now, level)
  (before, after) = (count_within(points, peak), count_within(points, max(peak, warmed)))
  goal = heat_to_pop(points, @demand[step] / parts_per_pop)
  limit = @limit_from(step + 1, after)
  (after >= @owed[step] or (level == 100 and warmed < goal))
    and (before < @owed[step] or (after == before and (level == 0 or warmed <= limit)))
    and (after >= @owed[@owed.size - 1]
      or level == 100
      or warmed >= starts[step + 1]
      or warmed + slack >= limit
      or warmed + slack >= just_short_of_next(points, max(peak, goal)))
}

// The claims of `propose`, for the last of these levels.
spec fn Plan.keeps_the_rules(self, levels: [Percent], height: Percent, told: Standing) -> Bool {
  require 1 <= levels.size <= @demand.size

  step = levels.size - 1
  (earlier, popped) = (levels[..step], count_popped(@metal, @kernels, levels))
  (told != :too_slow or (levels[step] == 100 and is_unbeaten(@metal, @kernels, @demand, levels)))
    and told == true_standing(
      count_held(@kernels, step),
      count_popped(@metal, @kernels, earlier),
      popped,
      @demand[step] / parts_per_pop,
      height,
    )
    and (is_owed(@metal, @kernels, @demand, earlier)
      or popped == count_with_burst(@metal, @kernels, earlier))
    and (not has_burst_at(@kernels, step, heat_after(@metal, earlier))
      or is_off_since_owed(@metal, @kernels, @demand, earlier))
}

proof fn begins_cold(plan: Plan, starts: [Temperature]) {
  require are_head_starts(plan.metal, [], plan.demand, plan.limits, starts)
  claim plan.is_between_steps([], [], room_temperature, starts)
}

proof fn goes_in(
  plan: Plan,
  levels: [Percent],
  old_points: [Temperature],
  old_peak: Temperature,
  old_starts: [Temperature],
  points: [Temperature],
  peak: Temperature,
  starts: [Temperature],
) {
  spec (step, now) = (levels.size, heat_after(plan.metal, levels))

  require step < plan.demand.size
    and plan.is_between_steps(levels, old_points, old_peak, old_starts)
  require if plan.limits[step] < hottest {
    is_lined_up_afresh(old_points, old_peak, plan.kernels, step, now, points)
      and peak == now
      and are_head_starts(plan.metal, points, plan.demand, plan.limits, starts)
  } else {
    points == old_points and peak == old_peak and starts == old_starts
  }

  claim plan.is_ready(levels, points, peak, starts)
  claim is_in_order(points) and points.size == count_held(plan.kernels, step) and now <= peak
  claim starts.size == plan.demand.size + 1
  claim popped_at(old_points, old_peak) == count_popped(plan.metal, plan.kernels, levels)
  claim not has_burst_at(plan.kernels, step, now)
    or is_off_since_owed(plan.metal, plan.kernels, plan.demand, levels)

  lines_up(plan, levels, old_points, old_peak, points, peak)
  counts_the_popped(plan, levels, old_points, old_peak)
  the_limit_is_unbeaten(plan, levels)
  prove has_burst_at(plan.kernels, step, now) == (now > plan.limits[step])
}

proof fn counts_the_popped(
  plan: Plan,
  levels: [Percent],
  points: [Temperature],
  peak: Temperature,
) {
  require plan.is_lined_up(levels, levels.size, points, peak)
  claim count_within(points, peak) == count_popped(plan.metal, plan.kernels, levels)
  claim popped_at(points, peak) == count_within(points, peak)

  popped_are_the_coolest(points, peak)
  prove count_within(points, max(peak, room_temperature))
    == count_popped(plan.metal, plan.kernels, levels)
}

proof fn lines_up(
  plan: Plan,
  levels: [Percent],
  old_points: [Temperature],
  old_peak: Temperature,
  points: [Temperature],
  peak: Temperature,
) {
  spec (step, now) = (levels.size, heat_after(plan.metal, levels))

  require step < plan.demand.size and plan.is_lined_up(levels, step, old_points, old_peak)
  require if plan.limits[step] < hottest {
    is_lined_up_afresh(old_points, old_peak, plan.kernels, step, now, points) and peak == now
  } else {
    points == old_points and peak == old_peak
  }

  claim plan.is_lined_up(levels, step + 1, points, peak)
  claim is_in_order(points) and points.size == count_held(plan.kernels, step) and now <= peak
  claim count_within(points, peak) >= count_within(old_points, old_peak)
  claim now > plan.limits[step] or count_within(points, peak) == count_within(old_points, old_peak)

  prove every kernel in plan.kernels {
    if kernel.goes_in == step {
      has_popped(plan.metal, levels, kernel) == (kernel.pops_at <= now)
    }
  }

  prove every heat: Temperature {
    count_at(plan.metal, plan.kernels, levels, heat)
      == count_within(old_points, max(old_peak, heat))
        + plan.kernels.count(it => it.goes_in == step and it.pops_at <= max(now, heat))
  }

  prove every heat: Temperature {
    count_within(points, max(peak, heat)) == count_at(plan.metal, plan.kernels, levels, heat)
  }
}

// A rival lets no batch burst, so it keeps within the limit too.
proof fn the_limit_is_unbeaten(plan: Plan, levels: [Percent]) {
  require levels.size < plan.demand.size
  claim if heat_after(plan.metal, levels) + slack >= plan.limits[levels.size] {
    is_unbeaten(plan.metal, plan.kernels, plan.demand, levels)
  }
}

proof fn heats(
  plan: Plan,
  levels: [Percent],
  points: [Temperature],
  peak: Temperature,
  starts: [Temperature],
  level: Percent,
) {
  spec (step, now) = (levels.size, heat_after(plan.metal, levels))

  require step < plan.demand.size and starts.size == plan.demand.size + 1
  require plan.is_ready(levels, points, peak, starts)
  require plan.is_good_level(step, points, peak, now, starts, level)

  spec (longer, warmed) = (levels + [level], warm(plan.metal, now, level))
  spec popped = count_popped(plan.metal, plan.kernels, longer)
  claim plan.is_between_steps(longer, points, max(peak, warmed), starts)
  claim popped_at(points, max(peak, warmed)) == popped
  claim popped >= plan.owed[step]
    or (level == 100 and is_unbeaten(plan.metal, plan.kernels, plan.demand, longer))
  claim is_owed(plan.metal, plan.kernels, plan.demand, levels)
    or popped == count_with_burst(plan.metal, plan.kernels, levels)

  prove longer[..step] == levels and heat_after(plan.metal, longer) == warmed
  stays_lined_up(plan, levels, points, peak, level)
  counts_the_popped(plan, longer, points, max(peak, warmed))
  full_flame_stays_unbeaten(plan, levels)
  the_ceiling_is_unbeaten(plan, levels, points, peak, level)
  prove is_owed(plan.metal, plan.kernels, plan.demand, levels)
    == (count_within(points, peak) < plan.owed[step])
  prove popped >= count_within(points, peak)
}

proof fn stays_lined_up(
  plan: Plan,
  levels: [Percent],
  points: [Temperature],
  peak: Temperature,
  level: Percent,
) {
  require plan.is_lined_up(levels, levels.size + 1, points, peak)

  spec (longer, warmed) =
    (levels + [level], warm(plan.metal, heat_after(plan.metal, levels), level))
  claim plan.is_lined_up(longer, longer.size, points, max(peak, warmed))
  claim count_within(points, peak) == count_with_burst(plan.metal, plan.kernels, levels)

  prove every heat: Temperature {
    count_within(points, max(peak, heat)) == count_at(plan.metal, plan.kernels, levels, heat)
  }

  prove every heat: Temperature {
    count_at(plan.metal, plan.kernels, levels, max(warmed, heat)) == plan.kernels.count(it => {
      it.goes_in < longer.size and (has_popped(plan.metal, longer, it) or it.pops_at <= heat)
    })
  }
}

proof fn full_flame_stays_unbeaten(plan: Plan, levels: [Percent]) {
  require levels.size < plan.demand.size
  claim if is_unbeaten(plan.metal, plan.kernels, plan.demand, levels) {
    is_unbeaten(plan.metal, plan.kernels, plan.demand, levels + [100])
  }
}

proof fn the_ceiling_is_unbeaten(
  plan: Plan,
  levels: [Percent],
  points: [Temperature],
  peak: Temperature,
  level: Percent,
) {
  require levels.size < plan.demand.size and plan.is_lined_up(levels, levels.size + 1, points, peak)

  spec due = plan.demand[levels.size] / parts_per_pop
  spec reached = max(peak, heat_to_pop(points, due))
  spec ceiling = just_short_of_next(points, reached)
  claim if heat_after(plan.metal, levels + [level]) + slack >= ceiling {
    is_unbeaten(plan.metal, plan.kernels, plan.demand, levels + [level])
  }

  // A pan at `reached` has made every pop that's due, so a rival can't be hot enough for the next.
  popped_are_the_coolest(points, reached)
  prove count_at(plan.metal, plan.kernels, levels, reached) == count_within(points, reached)
  prove every heat: Temperature {
    if heat > ceiling {
      due
        <= count_at(plan.metal, plan.kernels, levels, reached)
        < count_at(plan.metal, plan.kernels, levels, heat)
    }
  }
}
