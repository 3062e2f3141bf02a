// Where each kernel is in the picture of a pan. That follows from the pass alone, so the picture
// can be scrubbed back and forth with the playhead.
import ../rules/batch { Corn }
import ../rules/chance { chance }
import ../rules/forecast { Fate }
import ../rules/pass { Pass }

const middle_x = 78.0
const floor_y = 92.0
const flight_ms = 650

// Every kernel is drawn while it's in the air, but a full pan shows only some of those at rest.
const max_resting = 260

// Paths of dots. A popped kernel is a white puff with a speck of its hull on top.
pub data KernelDots { raw: Text = "", puffs: Text = "", hulls: Text = "" }

// `popped` is the count for the whole pan, whose batches share one heap.
pub fn kernel_dots(fates: [Fate], corn: Corn, pass: Pass, popped: Int) -> KernelDots {
  stride = fates.size.ceil_div(max_resting)
  heap = 2.2 * F64(min(popped, 500)).sqrt()

  var dots = KernelDots {}
  for fate in fates {
    if fate.kernel.corn != corn or not pass.has_poured(fate) { continue }
    is_shown_at_rest = fate.kernel.number % stride == 0
    match pass.time_since_pop(fate) {
      none => if is_shown_at_rest { dots.raw.add("{move_to(raw_place(fate))}h.1") }
      some(age) => if is_shown_at_rest or age < flight_ms {
        start = move_to(popped_place(fate, age, heap))
        dots.puffs.add(
          start
            + if fate.kernel.heft > 0.5 {
              "m-1.7-.5h.1m3.2-.4h.1m-1.9-1.7h.1"
            } else {
              "m-1.2-1h.1m2.3 .4h.1"
            }
        )
        dots.hulls.add("{start}m0 .9h.1")
      }
    }
  }

  dots
}

fn move_to(place: (F64, F64)) -> Text { "M{place.0.to_fixed(1)} {place.1.to_fixed(1)}" }

fn raw_place(fate: Fate) -> (F64, F64) {
  (middle_x + 88.0 * (chance(fate.place, 1) - 0.5), floor_y - 9.0 * chance(fate.place, 2).powi(2))
}

// A kernel jumps in an arc from where it lay, and lands in a dome that's `heap` high.
fn popped_place(fate: Fate, age: Int, heap: F64) -> (F64, F64) {
  (from_x, from_y) = raw_place(fate)
  across = 2.0 * chance(fate.place, 3) - 1.0
  to_x = middle_x + 45.0 * across
  to_y = floor_y - 2.0 - heap * chance(fate.place, 4) * (1.0 - 0.55 * across * across)

  part = min(F64(age) / F64(flight_ms), 1.0)
  lift = 4.0 * part * (1.0 - part) * (30.0 + 42.0 * fate.kernel.heft)
  (from_x + (to_x - from_x) * part, from_y + (to_y - from_y) * part - lift)
}
