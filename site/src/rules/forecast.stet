// What will happen in one pan during a pass. The pictures and the sound both come from this.
import ./arrivals { count_held, held_by_step }
import ./batch { Batch, Corn, Kernel, Spot, batch_id, max_kernels }
import ./curve { Curve, Percent }
import ./heat {
  Metal, Temperature, heat_after, hottest, is_first_hot_enough, pops_by_its_peak, room_temperature,
  temperatures, time_to_pop, warm,
}
import ./pan { Burner, Pan }
import ./proposal {
  Proposal, Standing, has_burst_at, count_popped, count_with_burst, is_off_since_owed, is_owed,
  has_popped, is_within_allowance, propose, true_standing,
}
import ./swell { first_shortage, parts_per_pop, running_demand }
import ./timeline { StepCount, step_ms }

part proofs/forecast

// A kernel, and the millisecond at which it pops, if it does. It shares its `id` with no other on
// the stove, nor with any that had its place before, and keeps it if it's moved to another pan. Its
// look and its sound vary by `place`, so that a piece is the same each time that it's opened. It
// has no `poured_at` if the piece ends before it can go in.
pub data Fate { id: Int, place: Int, burner: Burner, kernel: Kernel, poured_at: Int? = 0, at: Int? }

// `flame` is the one that heats the pan. There are no `standings` unless it was proposed. `held`
// is the number of kernels in the pan during each step.
pub data Forecast {
  flame: Curve,
  standings: List<Standing>,
  temperatures: List<Temperature>,
  held: List<Size>,
  fates: List<Fate>,
}

pub spec fn have_different_ids(fates: [Fate]) -> Bool {
  every later in 0..fates.size {
    every earlier in 0..later { fates[earlier].id != fates[later].id }
  }
}

pub fn forecast(burner: Burner, pan: Pan, steps: StepCount) -> Forecast {
  // Every pan has a forecast, so the claims that compare two of them leave no pan out.
  claim never panics
  claim terminates

  // There's one fate for each kernel in the pan's batches, and a fate has room for only one pop.
  claim result.fates.size == pan.kernel_count()

  // No kernel is there twice, and each is as its batch made it.
  claim if pan.has_no_batch_twice(burner) { have_different_ids(result.fates) }
  claim identical(result.fates.map(fate => fate.kernel), pan.batches.flat_map(it => it.kernels()))
  claim every fate in result.fates { fate.burner == burner }

  // Each id is that of a kernel in one of the pan's batches.
  claim every fate in result.fates {
    fate.id == kernel_id(burner, fate.kernel) and pan.batches.any(it => it.includes(fate.kernel))
  }

  // The flame that's shown is the pan's own, or else the one that's proposed for its sketch.
  claim match pan.sketch {
    none => result.flame == pan.flame and result.standings.is_empty()
    some(sketch) => Proposal { flame: result.flame, standings: result.standings }
      == propose(pan.metal, result.fates.map(it => it.kernel), sketch, steps)
  }

  // The pan starts cold, and is warmed through its own metal by that flame.
  claim result.temperatures.size == steps + 1 and result.temperatures[0] == room_temperature
  claim every step in 0..steps {
    result.temperatures[step + 1]
      == warm(pan.metal, result.temperatures[step], result.flame.at(step))
  }

  // A kernel goes in at its batch's time, if that's before the end.
  claim every fate in result.fates {
    if fate.kernel.goes_in < steps {
      fate.poured_at == fate.kernel.goes_in * step_ms
    } else {
      fate.poured_at is none
    }
  }

  // At each step, the pan holds just the kernels whose time has come.
  claim result.held.size == steps and every step in 0..steps {
    result.held[step] == count_held(result.fates.map(it => it.kernel), step)
  }

  // No kernel pops before its batch goes in, or after the end.
  claim every fate in result.fates {
    if fate.at is some(ms) { fate.kernel.goes_in * step_ms <= ms < steps * step_ms }
  }

  // A kernel pops at the first moment when it's in the pan, and the pan is hot enough for it.
  claim every fate in result.fates {
    if fate.at is some(ms) {
      is_first_hot_enough(result.temperatures, fate.kernel.pops_at, fate.kernel.goes_in, ms)
    }
  }

  // A kernel has no pop only if it never goes in, or the pan is never hot enough once it has.
  claim every fate in result.fates {
    (fate.at is none)
      == (fate.kernel.goes_in >= steps or every step in fate.kernel.goes_in..=steps {
        result.temperatures[step] < fate.kernel.pops_at
      })
  }

  kernels = kernels_in(pan)
  Proposal { flame, standings } = match pan.sketch {
    some(sketch) => propose(pan.metal, kernels, sketch, steps)
    none => Proposal { flame: pan.flame, standings: [] }
  }

  history = temperatures(pan.metal, flame, steps)
  fates = kernels.map(kernel => Fate {
    id: kernel_id(burner, kernel),
    place: place_on_stove(burner, kernel),
    burner,
    kernel,
    poured_at: if kernel.goes_in < steps { kernel.goes_in * step_ms } else { none },
    at: time_to_pop(history, kernel.pops_at, kernel.goes_in),
  })

  // Naming the kernels here saves the prover a long search.
  prove identical(fates.map(fate => fate.kernel), kernels)
  Forecast { flame, standings, temperatures: history, held: held_by_step(kernels, steps), fates }
}

fn kernels_in(pan: Pan) -> List<Kernel> {
  claim result.size == pan.kernel_count()
  claim identical(result, pan.batches.flat_map(it => it.kernels()))
  claim every kernel in result { pan.batches.any(it => it.includes(kernel)) }
  claim every later in 0..result.size {
    every earlier in 0..later {
      result[earlier].corn != result[later].corn or result[earlier].number != result[later].number
    }
  }

  var kernels = List<Kernel>()
  for batch in pan.batches { kernels.append(batch.kernels()) }
  kernels
}

fn kernel_id(burner: Burner, kernel: Kernel) -> Int {
  batch_id(kernel.scoop, poured_in(burner, kernel)) * max_kernels + kernel.number
}

fn poured_in(burner: Burner, kernel: Kernel) -> Spot {
  kernel.origin else Spot { burner, corn: kernel.corn }
}

// The id of the batch that the kernel with this id belongs to.
pub fn batch_of(id: Int) -> Int { id / max_kernels }

pub proof fn only_the_same_kernel_has_the_same_id(
  here: Burner,
  a: Kernel,
  there: Burner,
  b: Kernel,
) {
  require 0 <= a.number < max_kernels and 0 <= b.number < max_kernels
  claim (kernel_id(here, a) == kernel_id(there, b))
    == (poured_in(here, a) == poured_in(there, b) and a.scoop == b.scoop and a.number == b.number)
}

// A batch that's moved has the same kernels, with the same notes and popping temperatures.
pub proof fn a_move_keeps_each_kernel(
  batch: Batch,
  from: Burner,
  to: Burner,
  corn: Corn,
  number: Int,
) {
  require 0 <= number < batch.count

  spec before = batch.kernels()[number]
  spec after = Batch { ..batch, corn, origin: batch.poured_in(from) }.kernels()[number]
  claim after.pitch == before.pitch and after.pops_at == before.pops_at
  claim kernel_id(to, after) == kernel_id(from, before)
}

spec fn Forecast.popped_in(self, steps: Int) -> Int {
  @fates.count(fate => fate.pops_between(0, steps * step_ms))
}

spec fn Forecast.burst_at(self, step: Int) -> Int {
  require 0 <= step < @temperatures.size

  @fates.count(fate => fate.kernel.goes_in == step and fate.kernel.pops_at <= @temperatures[step])
}

// The marks in the lanes are true of the pops that are heard.
pub proof fn marks_match_the_pops(
  burner: Burner,
  pan: Pan,
  sketch: Curve,
  steps: StepCount,
  step: Int,
) {
  require pan.sketch == sketch and 0 <= step < steps

  spec told = forecast(burner, pan, steps)
  spec due = running_demand(sketch, told.held)[step] / parts_per_pop
  claim told.standings[step] == true_standing(
    told.held[step],
    told.popped_in(step),
    told.popped_in(step + 1),
    due,
    sketch.at(step),
  )

  // Only a burst pops in a step that began with no pops owed.
  spec with_burst = told.popped_in(step) + told.burst_at(step)
  claim if with_burst >= due { told.popped_in(step + 1) == with_burst }

  counts_its_burst(burner, pan, steps, step)
  counts_by_its_peak(burner, pan, steps, step)

  // The standing counts the pops at both ends of the step.
  counts_by_its_peak(burner, pan, steps, step + 1)
}

// The page says that a flame follows its sketch if it has nothing to warn of. Then no pop is late,
// and none puts the pan far ahead.
pub proof fn no_warning_means_it_follows(
  burner: Burner,
  pan: Pan,
  sketch: Curve,
  steps: StepCount,
  step: Int,
) {
  require pan.sketch == sketch and 0 <= step < steps

  spec told = forecast(burner, pan, steps)
  spec ahead = told.popped_in(step + 1) - running_demand(sketch, told.held)[step] / parts_per_pop
  spec warns = told.standings.has(:too_slow)
    or told.standings.has(:bunched)
    or first_shortage(sketch, told.held) is not none
  claim warns or ahead >= 0
  claim warns
    or told.popped_in(step + 1) <= told.popped_in(step)
    or is_within_allowance(ahead, sketch.at(step))

  marks_match_the_pops(burner, pan, sketch, steps, step)
}

// A kernel is reported as in a burst exactly if it goes into a pan that's hot enough for it, and
// then it pops in that very millisecond.
pub proof fn a_burst_pops_at_once(burner: Burner, pan: Pan, steps: StepCount) {
  spec told = forecast(burner, pan, steps)
  claim every fate in told.fates {
    told.is_in_burst(fate)
      == (fate.kernel.goes_in < steps
        and fate.kernel.pops_at <= told.temperatures[fate.kernel.goes_in])
  }

  claim every fate in told.fates {
    if told.is_in_burst(fate) { fate.at == fate.kernel.goes_in * step_ms }
  }
}

// If a proposed flame is lit at any step before a burst, then a pop that the pan has a kernel for
// is owed in that step, or in a later one before the burst.
pub proof fn only_owed_pops_cause_a_burst(
  burner: Burner,
  pan: Pan,
  sketch: Curve,
  steps: StepCount,
  lit: Int,
  step: Int,
) {
  require pan.sketch == sketch and 0 <= lit < step < steps

  spec told = forecast(burner, pan, steps)
  spec demand = running_demand(sketch, told.held)
  claim if told.burst_at(step) > 0 and told.flame.at(lit) > 0 {
    any owing in lit..step {
      told.popped_in(owing) + told.burst_at(owing)
        < min(demand[owing] / parts_per_pop, told.held[owing])
    }
  }

  spec (kernels, levels) = (told.fates.map(it => it.kernel), told.flame.heights)
  prove told.held == held_by_step(kernels, steps)
  counts_its_burst(burner, pan, steps, step)
  a_lit_flame_is_followed_by_an_owed_pop(pan.metal, kernels, demand, levels, lit, step)
  prove every owing in lit..step {
    told.popped_in(owing) + told.burst_at(owing)
      == count_with_burst(pan.metal, kernels, levels[..owing])
  } by {
    counts_its_burst(burner, pan, steps, owing)
  }
}

fn place_on_stove(burner: Burner, kernel: Kernel) -> Int {
  Spot { burner, corn: kernel.corn }.number() * max_kernels + kernel.number
}

pub fn Fate.pops_between(self, from: Int, to: Int) -> Bool { @at is some(ms) and from <= ms < to }

pub fn Forecast.pop_times(self) -> List<Int> { @fates.filter_map(fate => fate.at) }

// The kernels that go in before the end.
pub fn Forecast.going_in(self) -> List<Kernel> {
  @fates.filter(fate => fate.poured_at is not none).map(fate => fate.kernel)
}

// Whether the pan is already hot enough for the kernel as it goes in. One that the pan only reaches
// within that millisecond pops at the same time, but isn't in a burst.
fn Forecast.is_in_burst(self, fate: Fate) -> Bool {
  require fate.poured_at is none or fate.kernel.goes_in < @temperatures.size
  claim never panics

  fate.poured_at is not none and @temperatures[fate.kernel.goes_in] >= fate.kernel.pops_at
}

pub fn Forecast.burst_size(self, corn: Corn) -> Int {
  @fates.count(fate => fate.kernel.corn == corn and @is_in_burst(fate))
}

pub fn Forecast.has_burst(self) -> Bool { @fates.any(fate => @is_in_burst(fate)) }
