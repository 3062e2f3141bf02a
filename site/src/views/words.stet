// The sentences and figures that describe a pan.
import ../rules/density { landmarks }
import ../rules/forecast { Forecast }
import ../rules/heat { degree, room_temperature }
import ../rules/proposal { Stretch }
import ../rules/timeline { StepCount }

pub fn seconds(ms: Int) -> Text { "{ms / 1000}.{ms % 1000 / 100} s" }

pub fn celsius(temperature: Int) -> Text { "{temperature / degree} °C" }

pub fn cloud_summary(forecast: Forecast, steps: StepCount) -> Text {
  times = forecast.pop_times()
  cloud = landmarks(times, steps) else return why_silent(forecast)
  unpopped = forecast.fates.size - times.size
  ending = if unpopped == 0 { "all pop" } else { "{unpopped} left unpopped" }
  "First pop {seconds(cloud.first_ms)} · peak {cloud.peak_rate}/s · last {seconds(cloud.last_ms)} · {ending}"
}

fn why_silent(forecast: Forecast) -> Text {
  coolest = forecast.fates.map(fate => fate.kernel.pops_at).min()
    else return "This pan is empty. Pour a batch into it."
  peak = forecast.temperatures.max() else room_temperature
  "No pops yet. The pan reaches {celsius(peak)}, and its first kernel needs {celsius(coolest + degree - 1)}."
}

pub fn too_slow_notice(late: [Stretch]) -> Text {
  shown = min(late.size, 2)
  spans = late[..shown].map(it => "from {seconds(it.from_ms)} to {seconds(it.to_ms)}").join(" and ")
  rest = if late.size > shown {
    ", and in {(late.size - shown).with_noun("more place", "more places")}"
  } else {
    ""
  }

  "Even at full flame, the pan can't heat fast enough {spans}{rest}."
}

expect too_slow_notice(List.filled_by(3, i => Stretch { from_ms: i * 2000, to_ms: i * 2000 + 500 }))
  .ends_with("from 0.0 s to 0.5 s and from 2.0 s to 2.5 s, and in 1 more place.")

expect seconds(12_090) == "12.0 s" and seconds(900) == "0.9 s"
