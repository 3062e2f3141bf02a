// The terms that the claims of `propose` are written in. They never run, and they keep their own
// figures, so that a slip in the planner can't change them too.
part of proposal

// How a pan with `held` kernels in it stands after a step in which the sketch has this height,
// the count of popped kernels goes from `before` to `popped`, and that of due ones gets to `due`.
pub spec fn true_standing(
  held: Int,
  before: Int,
  popped: Int,
  due: Int,
  height: Percent,
) -> Standing {
  if popped < due and popped < held { return :too_slow }
  if due > held and height > 0 { return :out_of_kernels }
  if popped - due > 5 and 20 * (popped - due) > held { return :bunched }
  if popped > before and not is_within_allowance(popped - due, height) {
    :bunched
  } else {
    :on_time
  }
}

// Whether that's at most five pops plus a second's worth, which is 160 × (height / 100)².
pub spec fn is_within_allowance(ahead: Int, height: Percent) -> Bool {
  10_000 * ahead <= 10_000 * 5 + 160 * height * height
}

// Whether the kernel has popped after these levels, or does as it goes in just then.
pub spec fn has_popped(metal: Metal, levels: [Percent], kernel: Kernel) -> Bool {
  kernel.pops_at <= peak_since(metal, levels, kernel.goes_in)
}

// How many have popped by the end of these levels.
pub spec fn count_popped(metal: Metal, kernels: [Kernel], levels: [Percent]) -> Int {
  kernels.count(kernel => kernel.goes_in < levels.size and has_popped(metal, levels, kernel))
}

// How many have popped by the end of one more step, if that leaves the pan at `heat`.
pub spec fn count_at(metal: Metal, kernels: [Kernel], levels: [Percent], heat: Temperature) -> Int {
  kernels.count(kernel => {
    kernel.goes_in <= levels.size and (has_popped(metal, levels, kernel) or kernel.pops_at <= heat)
  })
}

// How many have popped as the next step begins, with any burst.
pub spec fn count_with_burst(metal: Metal, kernels: [Kernel], levels: [Percent]) -> Int {
  count_at(metal, kernels, levels, room_temperature)
}

// Whether, in the step after these levels, a pop is owed that the pan has a kernel for.
pub spec fn is_owed(metal: Metal, kernels: [Kernel], demand: [Size], levels: [Percent]) -> Bool {
  require levels.size < demand.size

  count_with_burst(metal, kernels, levels)
    < min(demand[levels.size] / parts_per_pop, count_held(kernels, levels.size))
}

// Whether the flame has been off ever since the last such step, or else since the start.
pub spec fn is_off_since_owed(
  metal: Metal,
  kernels: [Kernel],
  demand: [Size],
  levels: [Percent],
) -> Bool {
  require levels.size <= demand.size

  last = levels.last() else return true
  earlier = levels[..(levels.size - 1)]
  is_owed(metal, kernels, demand, earlier)
    or (last == 0 and is_off_since_owed(metal, kernels, demand, earlier))
}

// Whether a batch that goes in at this step bursts, in a pan that's this hot.
pub spec fn has_burst_at(kernels: [Kernel], step: Int, heat: Temperature) -> Bool {
  kernels.any(kernel => kernel.goes_in == step and kernel.pops_at <= heat)
}

// Whether a rival flame lets no batch burst, and at no step has the pan hot enough for a kernel
// that's ahead of its turn, among those that `levels` have left. Kernels that tie take their turn
// together.
pub spec fn is_never_early(
  metal: Metal,
  kernels: [Kernel],
  demand: [Size],
  levels: [Percent],
  rival: [Percent],
) -> Bool {
  require rival.size == levels.size <= demand.size

  if rival.is_empty() { return true }
  (step, heat) = (rival.size - 1, heat_after(metal, rival))
  is_never_early(metal, kernels, demand, levels[..step], rival[..step])
    and not has_burst_at(kernels, step + 1, heat)
    and every cooler: Temperature {
      not (demand[step] / parts_per_pop
        <= count_at(metal, kernels, levels[..step], cooler)
        < count_at(metal, kernels, levels[..step], heat))
    }
}

// Whether no flame that's never early could have the pan hotter than these levels do, by more than
// a quarter of a degree. That's what one percent of flame does to copper in a step.
pub spec fn is_unbeaten(
  metal: Metal,
  kernels: [Kernel],
  demand: [Size],
  levels: [Percent],
) -> Bool {
  require levels.size <= demand.size

  every rival: List<Percent> {
    if rival.size == levels.size and is_never_early(metal, kernels, demand, levels, rival) {
      heat_after(metal, rival) <= heat_after(metal, levels) + degree / 4
    }
  }
}
