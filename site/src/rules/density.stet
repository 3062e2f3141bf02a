// How thickly the pops fall, and the landmarks of a cloud.
import ./timeline { StepCount, step_ms, steps_per_second }

// For the start of each step and the end of the last, the pops in the second that's centered there.
pub fn density(pop_times: [Int], steps: StepCount) -> List<Int> {
  var in_step = List.filled(steps, 0)
  for ms in pop_times { in_step[ms / step_ms] += 1 }

  half = steps_per_second / 2
  List.filled_by(steps + 1, step => in_step[max(step - half, 0)..min(step + half, steps)].sum())
}

pub data Landmarks { first_ms: Int, last_ms: Int, peak_rate: Int }

// A cloud with no pops has no landmarks.
pub fn landmarks(pop_times: [Int], steps: StepCount) -> Landmarks? {
  Landmarks {
    first_ms: try pop_times.min(),
    last_ms: try pop_times.max(),
    peak_rate: try density(pop_times, steps).max(),
  }
}

expect density([1000, 1249, 1250], 8) == [0, 0, 0, 2, 3, 3, 3, 1, 0]
expect density([0, 999], 4) == [1, 1, 2, 1, 1]

expect landmarks([4000, 1000, 1250], 20)
  == Landmarks { first_ms: 1000, last_ms: 4000, peak_rate: 2 }

expect landmarks([], 20) is none
