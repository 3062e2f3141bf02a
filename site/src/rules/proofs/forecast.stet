// Ties what `propose` claims of its flame to the pops that the forecast has.
part of forecast

proof fn a_lit_flame_is_followed_by_an_owed_pop(
  metal: Metal,
  kernels: [Kernel],
  demand: [Size],
  levels: [Percent],
  lit: Int,
  step: Int,
) {
  require 0 <= lit < step <= levels.size <= demand.size
  claim if levels[lit] > 0 and is_off_since_owed(metal, kernels, demand, levels[..step]) {
    any owing in lit..step { is_owed(metal, kernels, demand, levels[..owing]) }
  }

  if lit < step - 1 {
    a_lit_flame_is_followed_by_an_owed_pop(metal, kernels, demand, levels, lit, step - 1)
  }
}

proof fn counts_its_burst(burner: Burner, pan: Pan, steps: StepCount, step: Int) {
  require pan.sketch is not none and 0 <= step < steps

  spec told = forecast(burner, pan, steps)
  spec (kernels, levels) = (told.fates.map(it => it.kernel), told.flame.heights[..step])
  claim told.popped_in(step) + told.burst_at(step) == count_with_burst(pan.metal, kernels, levels)
  claim if told.burst_at(step) > 0 { has_burst_at(kernels, step, heat_after(pan.metal, levels)) }

  counts_by_its_peak(burner, pan, steps, step)
  pops_by_its_peak(pan.metal, told.flame, steps, hottest, 0, step)
  prove told.temperatures[step] == heat_after(pan.metal, levels)
  prove every fate in told.fates {
    (fate.kernel.goes_in == step and fate.kernel.pops_at <= told.temperatures[step])
      == (fate.kernel.goes_in == step and has_popped(pan.metal, levels, fate.kernel))
  }

  // A kernel that has only just gone in has popped exactly if it's in the burst.
  prove told.burst_at(step)
    == kernels.count(it => it.goes_in == step and has_popped(pan.metal, levels, it))

  // Those that have popped went in either before this step or at its start.
  prove count_with_burst(pan.metal, kernels, levels)
    == count_popped(pan.metal, kernels, levels)
      + kernels.count(it => it.goes_in == step and has_popped(pan.metal, levels, it))
}

proof fn counts_by_its_peak(burner: Burner, pan: Pan, steps: StepCount, done: Int) {
  require pan.sketch is not none and 0 <= done <= steps

  spec told = forecast(burner, pan, steps)
  spec levels = told.flame.heights[..done]
  claim told.popped_in(done) == count_popped(pan.metal, told.fates.map(it => it.kernel), levels)

  prove every fate in told.fates {
    fate.pops_between(0, done * step_ms)
      == (fate.kernel.goes_in < done and has_popped(pan.metal, levels, fate.kernel))
  } by {
    pops_by_its_peak(pan.metal, told.flame, steps, fate.kernel.pops_at, fate.kernel.goes_in, done)
  }
}
