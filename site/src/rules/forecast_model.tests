// Compares sketched pans whose batches go in at any time with a plain model, which goes by the
// flame that's shown and the times of the pops.
import ./batch { Kernel }
import ./curve { Curve }
import ./forecast { Forecast, forecast }
import ./pan { Pan }
import ./proposal { Standing }
import ./sample_pans { staggered_pan }
import ./swell { Shortage, first_shortage, shrunk_to_fit }

const steps = 80

fn held_in(pan: Pan, step: Int) -> Int {
  pan.batches.filter(batch => batch.goes_in <= step).sum(batch => batch.count)
}

// The whole pops that are due by the end of each step, and every shortage.
fn asked_of(pan: Pan, sketch: Curve) -> (List<Int>, List<Shortage>) {
  // This counts in ten-thousandths of a pop.
  var total = 0, due = List<Int>(), shortages = List<Shortage>()
  for step in 0..steps {
    held = held_in(pan, step - 1)
    if pan.batches.any(batch => batch.goes_in == step) and total > 10_000 * held {
      if total - 10_000 * held >= 10_000 {
        shortages.push(Shortage { asked: total / 10_000, held, until_ms: 250 * step })
      }

      total = 10_000 * held
    }

    total += 160 * sketch.at(step) * sketch.at(step) / 4
    due.push(total / 10_000)
  }

  (asked, held) = (total / 10_000, held_in(pan, steps - 1))
  if asked > held { shortages.push(Shortage { asked, held, until_ms: none }) }
  (due, shortages)
}

fn burst_at(told: Forecast, step: Int) -> Int {
  told.fates.count(it => it.kernel.goes_in == step and it.kernel.pops_at <= told.temperatures[step])
}

// The first millisecond, from the kernel's time on, at either end of which the pan is hot enough.
fn first_hot_millisecond(told: Forecast, kernel: Kernel) -> Int? {
  for step in kernel.goes_in..steps {
    (from, to) = (told.temperatures[step], told.temperatures[step + 1])
    if from >= kernel.pops_at { return 250 * step }
    if to < kernel.pops_at { continue }
    for ms in 0..250 {
      if 250 * from + (to - from) * (ms + 1) > 250 * (kernel.pops_at - 1) { return 250 * step + ms }
    }
  }

  none
}

test "the pops, the marks and the flame keep to the rules for later batches" (seed: u32) {
  set_time_limit(120s)
  pan = staggered_pan(seed)
  sketch = pan.sketch else panic("the pan has a sketch")
  told = forecast(:a, pan, steps)
  for fate in told.fates { expect fate.at == first_hot_millisecond(told, fate.kernel) }

  (times, due) = (told.pop_times(), asked_of(pan, sketch).0)
  var is_off_since_owed = true
  for step in 0..steps {
    (held, height, burst) = (held_in(pan, step), sketch.at(step), burst_at(told, step))
    (before, popped) = (times.count(ms => ms / 250 < step), times.count(ms => ms / 250 <= step))
    ahead = popped - due[step]
    is_bunched = (ahead > 5 and 20 * ahead > held)
      or (popped > before and 10_000 * (ahead - 5) > 160 * height * height)
    standing: Standing = if popped < min(due[step], held) {
      :too_slow
    } else if height > 0 and due[step] > held {
      :out_of_kernels
    } else if is_bunched {
      :bunched
    } else {
      :on_time
    }

    expect told.standings[step] == standing
    expect standing != :too_slow or told.flame.at(step) == 100
    expect burst == 0 or is_off_since_owed

    is_owed = before + burst < min(due[step], held)
    expect is_owed or popped == before + burst
    is_off_since_owed = is_owed or (is_off_since_owed and told.flame.at(step) == 0)
  }

  expect told.has_burst() == List.filled_by(steps, step => burst_at(told, step)).any(it => it > 0)
}

test "the first shortage is the one that's found, and shrinking leaves none" (seed: u32) {
  set_time_limit(120s)
  pan = staggered_pan(seed)
  sketch = pan.sketch else panic("the pan has a sketch")
  held = forecast(:a, pan, steps).held
  expect first_shortage(sketch, held) == asked_of(pan, sketch).1.first()
  expect asked_of(pan, shrunk_to_fit(sketch, held)).1.is_empty()
}
