// Turns what a batch's sliders report into gestures. The browser moves a thumb as soon as a finger
// lands, before anyone knows whether that finger has come to slide or to scroll.
import ../rules/batch { Batch }
import ../rules/pan { Burner }
import ./current
import ./history
import ./selection
import ./studio

// A finger has to go this many pixels sideways to begin a slide.
const slack = 8.0

// `held` is the change that the finger will make, unless it scrolls.
data Landing { pointer: Int, x: F64, y: F64, held: (Burner, Batch)? = none }

type Grip = direct | undecided(Landing) | cancelled

var grip = Grip.direct

pub live is_following = @grip is :direct

pub fn press(event: PointerEvent) {
  @grip = if event.touch or event.pen {
    :undecided(Landing { pointer: event.id, x: event.client_x, y: event.client_y })
  } else {
    :direct
  }
}

// The cloud follows a slider as it moves, and the whole slide is one step to undo.
pub fn slide(burner: Burner, changed: Batch) {
  match copy @grip {
    :direct => studio.adjust_pan(burner, :change_batch(changed))
    :undecided(landing) => @grip = :undecided(Landing { ..landing, held: (burner, changed) })
    :cancelled => {}
  }
}

pub fn move(event: PointerEvent) {
  :undecided(landing) = copy @grip else return
  (across, down) = ((event.client_x - landing.x).abs(), (event.client_y - landing.y).abs())
  if event.id == landing.pointer and across > max(down, slack) { begin_following() }
}

fn begin_following() {
  :undecided(landing) = replace(edit @grip, :direct) else return
  if landing.held is some((burner, changed)) { slide(burner, changed) }
}

pub fn finish() {
  begin_following()
  history.finish_gesture()
}

// A slider can go on hearing from a finger that's scrolling, so it's ignored until that touch ends.
pub fn cancel(event: PointerEvent) {
  @grip = if event.touch { :cancelled } else { :direct }
  history.cancel_gesture()
}

// What's held is a whole batch, so it mustn't outlast an edit, or the form that it came from.
task drop_stale_change {
  restart on current.piece, selection.shown?.burner, selection.choice.spot

  if copy @grip is :undecided(landing) { @grip = :undecided(Landing { ..landing, held: none }) }
}
