// SVG paths for the lanes. In a lane, x is the time in milliseconds, and y runs from 0 at the top
// to 100.
import ../rules/batch { Corn }
import ../rules/curve { Curve }
import ../rules/density { density }
import ../rules/forecast { Fate }
import ../rules/heat { Temperature, hottest, room_temperature }
import ../rules/swell { height_of_rate }
import ../rules/timeline { StepCount, step_ms }

// Joins heights that are a step apart, beginning at `start_ms`.
fn line(heights: [F64], start_ms: Int = 0) -> Text {
  var path = ""
  for step, height in heights {
    path.add(if step == 0 { "M" } else { "L" })
    path.add("{start_ms + step * step_ms} {(100.0 - height).to_fixed(1)}")
  }

  path
}

// A curve's heights are drawn at the middles of their steps.
pub fn curve_line(curve: Curve, steps: StepCount) -> Text {
  line(List.filled_by(steps, step => F64(curve.at(step))), start_ms: step_ms / 2)
}

pub fn curve_area(curve: Curve, steps: StepCount) -> Text {
  "{curve_line(curve, steps)}H{steps * step_ms}V100H0V{100 - curve.at(0)}Z"
}

pub fn density_area(pop_times: [Int], steps: StepCount) -> Text {
  "{line(density(pop_times, steps).map(height_of_rate))}V100H0Z"
}

// A temperature is as high as the flame that would hold the pan there, so its line chases the
// flame's.
pub fn temperature_height(temperature: Int) -> F64 {
  100.0 * F64(temperature - room_temperature) / F64(hottest - room_temperature)
}

pub fn temperature_line(history: [Temperature]) -> Text {
  line(history.map(temperature => temperature_height(temperature)))
}

// A dot for each kernel of one batch that has a time, with the pan's highest note at the top and
// its lowest at the bottom.
pub fn pop_dots(fates: [Fate], corn: Corn, time_of: fn(Fate) -> Int?) -> Text {
  pitches = fates.map(fate => fate.kernel.pitch)
  (lowest, highest) = (pitches.min() else return "", pitches.max() else return "")

  var path = ""
  for fate in fates {
    if fate.kernel.corn != corn { continue }
    ms = time_of(fate) else continue
    place = (F64(fate.kernel.pitch - lowest) + 0.5) / F64(highest - lowest + 1)

    // A little scatter stops a run of one note from merging into a bar.
    y = 93.0 - 78.0 * place - 8.0 * fate.kernel.heft
    path.add("M{ms} {y.to_fixed(1)}h1")
  }

  path
}

expect curve_area(Curve { heights: [30, 80] }, 3) == "M125 70.0L375 20.0L625 100.0H750V100H0V70Z"
expect temperature_line([20_000, 170_000, 320_000]) == "M0 100.0L250 50.0L500 0.0"
expect density_area(List.filled(40, 0), 3) == "M0 50.0L250 50.0L500 50.0L750 100.0V100H0Z"
