// What will happen in one pan during a pass. The pictures and the sound both come from this.
import ./arrivals { count_held, held_by_step }
import ./batch { Corn, Kernel, max_kernels }
import ./curve { Curve }
import ./heat {
  Temperature, is_first_hot_enough, pops_by_its_peak, room_temperature, temperatures, time_to_pop,
  warm,
}
import ./pan { Burner, Pan }
import ./proposal {
  Proposal, Standing, count_popped, has_popped, is_within_allowance, propose, true_standing,
}
import ./swell { first_shortage, parts_per_pop, running_demand }
import ./timeline { StepCount, step_ms }

const places_in_pan = Corn.all.size * max_kernels
const places_on_stove = Burner.all.size * places_in_pan

// A kernel, and the millisecond at which it pops, if it does. It shares its `id` with no other on
// the stove, nor with any that had its place before. Its look and its sound vary by `place`, so
// that a piece is the same each time that it's opened. It has no `poured_at` if the piece ends
// before it can go in.
pub data Fate { id: Int, place: Int, burner: Burner, kernel: Kernel, poured_at: Int? = 0, at: Int? }

// `flame` is the one that heats the pan. There are no `standings` unless it was proposed.
pub data Forecast {
  flame: Curve,
  standings: List<Standing>,
  temperatures: List<Temperature>,
  fates: List<Fate>,
}

pub spec fn have_different_ids(fates: [Fate]) -> Bool {
  every later in 0..fates.size {
    every earlier in 0..later { fates[earlier].id != fates[later].id }
  }
}

pub fn forecast(burner: Burner, pan: Pan, steps: StepCount) -> Forecast {
  // Every pan has a forecast, so the claims that compare two of them leave no pan out.
  claim never panics
  claim terminates

  // There's one fate for each kernel in the pan's batches, and a fate has room for only one pop.
  claim result.fates.size == pan.poured()

  // No kernel is there twice, and each is as its batch made it.
  claim have_different_ids(result.fates)
  claim identical(result.fates.map(fate => fate.kernel), pan.batches.flat_map(it => it.kernels()))
  claim every fate in result.fates { fate.burner == burner }

  // Each id is that of a kernel in one of the pan's batches.
  claim every fate in result.fates {
    fate.id == kernel_id(burner, fate.kernel) and pan.batches.any(it => it.includes(fate.kernel))
  }

  // The flame that's shown is the pan's own, or else the one that's proposed for its sketch.
  claim match pan.sketch {
    none => result.flame == pan.flame and result.standings.is_empty()
    some(sketch) => Proposal { flame: result.flame, standings: result.standings }
      == propose(pan.metal, result.fates.map(it => it.kernel), sketch, steps)
  }

  // The pan starts cold, and is warmed through its own metal by that flame.
  claim result.temperatures.size == steps + 1 and result.temperatures[0] == room_temperature
  claim every step in 0..steps {
    result.temperatures[step + 1]
      == warm(pan.metal, result.temperatures[step], result.flame.at(step))
  }

  // A kernel goes in at its batch's time, if that's before the end.
  claim every fate in result.fates {
    if fate.kernel.goes_in < steps {
      fate.poured_at == fate.kernel.goes_in * step_ms
    } else {
      fate.poured_at is none
    }
  }

  // No kernel pops before its batch goes in, or after the end.
  claim every fate in result.fates {
    if fate.at is some(ms) { fate.kernel.goes_in * step_ms <= ms < steps * step_ms }
  }

  // A kernel pops at the first moment when it's in the pan, and the pan is hot enough for it.
  claim every fate in result.fates {
    if fate.at is some(ms) {
      is_first_hot_enough(result.temperatures, fate.kernel.pops_at, fate.kernel.goes_in, ms)
    }
  }

  // A kernel has no pop only if it never goes in, or the pan is never hot enough once it has.
  claim every fate in result.fates {
    (fate.at is none)
      == (fate.kernel.goes_in >= steps or every step in fate.kernel.goes_in..=steps {
        result.temperatures[step] < fate.kernel.pops_at
      })
  }

  kernels = kernels_in(pan)
  Proposal { flame, standings } = match pan.sketch {
    some(sketch) => propose(pan.metal, kernels, sketch, steps)
    none => Proposal { flame: pan.flame, standings: [] }
  }

  history = temperatures(pan.metal, flame, steps)
  fates = kernels.map(kernel => Fate {
    id: kernel_id(burner, kernel),
    place: place_on_stove(burner, kernel),
    burner,
    kernel,
    poured_at: if kernel.goes_in < steps { kernel.goes_in * step_ms } else { none },
    at: time_to_pop(history, kernel.pops_at, kernel.goes_in),
  })

  Forecast { flame, standings, temperatures: history, fates }
}

fn kernels_in(pan: Pan) -> List<Kernel> {
  claim result.size == pan.poured()
  claim every kernel in result { pan.batches.any(it => it.includes(kernel)) }
  claim every later in 0..result.size {
    every earlier in 0..later {
      result[earlier].corn != result[later].corn or result[earlier].number != result[later].number
    }
  }

  var kernels = List<Kernel>()
  for batch in pan.batches { kernels.append(batch.kernels()) }
  kernels
}

fn kernel_id(burner: Burner, kernel: Kernel) -> Int {
  Int(kernel.scoop) * places_on_stove + place_on_stove(burner, kernel)
}

// Whether the kernel with this id was poured at this burner, even if it has since been tipped out.
pub fn is_from(id: Int, burner: Burner) -> Bool {
  id % places_on_stove / places_in_pan == Int(burner)
}

pub proof fn an_id_is_from_its_own_burner(here: Burner, pan: Pan, steps: StepCount, asked: Burner) {
  claim every fate in forecast(here, pan, steps).fates {
    is_from(fate.id, asked) == (asked == here)
  }
}

pub proof fn only_the_same_kernel_has_the_same_id(
  here: Burner,
  a: Kernel,
  there: Burner,
  b: Kernel,
) {
  require 0 <= a.number < max_kernels and 0 <= b.number < max_kernels
  claim (kernel_id(here, a) == kernel_id(there, b))
    == (here == there and a.corn == b.corn and a.scoop == b.scoop and a.number == b.number)
}

// All the pans share one pass, so a pop in one mustn't count for a kernel in another.
pub proof fn pans_share_no_ids(here: Burner, a: Pan, there: Burner, b: Pan, steps: StepCount) {
  require here != there
  claim every mine in forecast(here, a, steps).fates {
    every theirs in forecast(there, b, steps).fates { mine.id != theirs.id }
  }
}

spec fn Forecast.popped_in(self, steps: Int) -> Int {
  @fates.count(fate => fate.pops_between(0, steps * step_ms))
}

// The marks in the lanes are true of the pops that are heard.
pub proof fn marks_match_the_pops(
  burner: Burner,
  pan: Pan,
  sketch: Curve,
  steps: StepCount,
  step: Int,
) {
  require pan.sketch == sketch and 0 <= step < steps

  spec told = forecast(burner, pan, steps)
  spec due = running_demand(sketch, told.held())[step] / parts_per_pop
  claim told.standings[step] == true_standing(
    told.held()[step],
    told.popped_in(step),
    told.popped_in(step + 1),
    due,
    sketch.at(step),
  )

  // Only a burst pops in a step that began with no pops owed.
  spec with_burst = told.popped_in(step)
    + told.fates.count(fate => fate.kernel.goes_in == step and told.is_in_burst(fate))
  claim if with_burst >= due { told.popped_in(step + 1) == with_burst }

  counts_by_its_peak(burner, pan, steps, step)
  counts_by_its_peak(burner, pan, steps, step + 1)
}

// The page says that a flame follows its sketch if it has nothing to warn of. Then no pop is late,
// and none puts the pan far ahead.
pub proof fn no_warning_means_it_follows(
  burner: Burner,
  pan: Pan,
  sketch: Curve,
  steps: StepCount,
  step: Int,
) {
  require pan.sketch == sketch and 0 <= step < steps

  spec told = forecast(burner, pan, steps)
  spec ahead = told.popped_in(step + 1) - running_demand(sketch, told.held())[step] / parts_per_pop
  spec warns = told.standings.has(:too_slow)
    or told.standings.has(:bunched)
    or first_shortage(sketch, told.held()) is not none
  claim warns or ahead >= 0
  claim warns
    or told.popped_in(step + 1) <= told.popped_in(step)
    or is_within_allowance(ahead, sketch.at(step))

  marks_match_the_pops(burner, pan, sketch, steps, step)
}

proof fn counts_by_its_peak(burner: Burner, pan: Pan, steps: StepCount, done: Int) {
  require pan.sketch is not none and 0 <= done <= steps

  spec told = forecast(burner, pan, steps)
  spec levels = told.flame.heights[..done]
  claim told.popped_in(done) == count_popped(pan.metal, told.fates.map(it => it.kernel), levels)

  prove every fate in told.fates {
    fate.pops_between(0, done * step_ms)
      == (fate.kernel.goes_in < done and has_popped(pan.metal, levels, fate.kernel))
  } by {
    pops_by_its_peak(pan.metal, told.flame, steps, fate.kernel.pops_at, fate.kernel.goes_in, done)
  }
}

fn place_on_stove(burner: Burner, kernel: Kernel) -> Int {
  Int(burner) * places_in_pan + Int(kernel.corn) * max_kernels + kernel.number
}

pub fn Fate.pops_between(self, from: Int, to: Int) -> Bool { @at is some(ms) and from <= ms < to }

pub fn Forecast.pop_times(self) -> List<Int> { @fates.filter_map(fate => fate.at) }

// How many kernels are in the pan during each step.
pub fn Forecast.held(self) -> List<Size> {
  held_by_step(@fates.map(fate => fate.kernel), @temperatures.size - 1)
}

// The kernels that go in before the end.
pub fn Forecast.going_in(self) -> List<Kernel> {
  @fates.filter(fate => fate.poured_at is not none).map(fate => fate.kernel)
}

// Whether the pan is already hot enough for the kernel as it goes in. One that the pan only reaches
// within that millisecond pops at the same time, but isn't in a burst.
fn Forecast.is_in_burst(self, fate: Fate) -> Bool {
  fate.poured_at is not none and @temperatures[fate.kernel.goes_in] >= fate.kernel.pops_at
}

pub fn Forecast.burst_size(self, corn: Corn) -> Int {
  @fates.count(fate => fate.kernel.corn == corn and @is_in_burst(fate))
}

pub fn Forecast.has_burst(self) -> Bool { @fates.any(fate => @is_in_burst(fate)) }
