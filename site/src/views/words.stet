// The sentences and figures that describe a pan.
import ../rules/batch { Batch }
import ../rules/density { landmarks }
import ../rules/forecast { Forecast }
import ../rules/heat { degree }
import ../rules/swell { Shortage }
import ../rules/timeline { StepCount, step_ms }
import ./stretches { Stretch }

pub fn seconds(ms: Int) -> Text { "{ms / 1000}.{ms % 1000 / 100} s" }

pub fn celsius(temperature: Int) -> Text { "{temperature / degree} °C" }

pub fn cloud_summary(forecast: Forecast, steps: StepCount) -> Text {
  times = forecast.pop_times()
  cloud = landmarks(times, steps) else return why_silent(forecast)
  unpopped = forecast.going_in().size - times.size
  ending = if unpopped == 0 { "all pop" } else { "{unpopped} left unpopped" }
  "First pop {seconds(cloud.first_ms)} · peak {cloud.peak_rate}/s · last {seconds(cloud.last_ms)} · {ending}"
}

fn why_silent(forecast: Forecast) -> Text {
  if forecast.fates.is_empty() { return "This pan is empty. Pour a batch into it." }

  // The hottest that the pan gets from each step on.
  var peaks = forecast.temperatures
  for step in reverse 1..peaks.size { peaks[step - 1] = max(peaks[step - 1], peaks[step]) }

  nearest = forecast.going_in().min_by(kernel => kernel.pops_at - peaks[kernel.goes_in])
    else return "No pops, since no batch goes in before the end."
  since = if nearest.goes_in > 0 { " once {nearest.corn.label} is in" } else { "" }
  needed = celsius(nearest.pops_at + degree - 1)
  "No pops yet. The pan reaches {celsius(peaks[nearest.goes_in])}{since}, and its first kernel needs {needed}."
}

// Says that a batch bursts, or that it never goes in.
pub fn entry_notice(batch: Batch, forecast: Forecast, steps: StepCount) -> Text? {
  (name, time) = (batch.corn.label, seconds(batch.goes_in * step_ms))
  if batch.goes_in >= steps {
    return "{name} never goes in, since the piece is over by {time}."
  }

  burst = forecast.burst_size(batch.corn)
  if burst == 0 { return none }
  "{name} goes into a hot pan at {time}, and {burst.with_noun("pops", "pop")} at once."
}

pub fn shortage_notice(shortage: Shortage) -> Text {
  (asked, held) = (shortage.asked.with_noun("pop", "pops"), shortage.held.with_commas())
  match shortage.until_ms {
    some(ms) => "The sketch asks for {asked} by {seconds(ms)}, but the pan holds {held} until then."
    none => "The sketch asks for {asked}, but the pan holds {held}."
  }
}

pub fn too_slow_notice(late: [Stretch]) -> Text {
  shown = min(late.size, 2)
  spans = late[..shown].map(it => "from {seconds(it.from_ms)} to {seconds(it.to_ms)}").join(" and ")
  rest = if late.size > shown {
    ", and in {(late.size - shown).with_noun("more place", "more places")}"
  } else {
    ""
  }

  "Even at full flame, the pan can't heat fast enough {spans}{rest}."
}

expect too_slow_notice(List.filled_by(3, i => Stretch { from_ms: i * 2000, to_ms: i * 2000 + 500 }))
  .ends_with("from 0.0 s to 0.5 s and from 2.0 s to 2.5 s, and in 1 more place.")

expect seconds(12_090) == "12.0 s" and seconds(900) == "0.9 s"
