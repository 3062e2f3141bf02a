// A piece's time is cut into short steps, and a flame holds one level through each of them.

pub const step_ms = 250
pub const steps_per_second = 1000 / step_ms
pub const max_seconds = 90
pub const max_steps = max_seconds * steps_per_second

pub type Step = Int where 0 <= it < max_steps
pub type StepCount = Int where 1 <= it <= max_steps
