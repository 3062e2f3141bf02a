// Which pan and batch the side panel shows.
import ../rules/batch { Batch, Spot }
import ../rules/pan { Burner, Pan }
import ./current
import ./history

// What was last chosen. It outlasts the pan and the batch, so that Undo shows them again. Meanwhile
// the first pan stands in, so a batch may be chosen there without its pan being chosen.
pub data Choice { burner: Burner = :a, spot: Spot? = none }

// There's no `batch` if the pan is empty.
pub data Shown { burner: Burner, pan: Pan, batch: Batch? }

pub var choice = Choice {}

// It's none if the stove is bare.
pub live shown = shown_for(@choice)

fn shown_for(choice: Choice) -> Shown? {
  pans = current.piece.pans
  burner = if pans.has(choice.burner) {
    choice.burner
  } else {
    try Burner.all.first_where(it => pans.has(it))
  }

  pan = try pans.get(burner)
  chosen = pan.batches.first_where(it => choice.spot == Spot { burner, corn: it.corn })
  Shown { burner, pan, batch: chosen else pan.batches.first() }
}

pub fn choose_pan(burner: Burner) {
  leave_sliders()
  @choice = Choice {
    burner,
    spot: if @choice.spot?.burner == burner { @choice.spot } else { none },
  }
}

pub fn choose_batch(spot: Spot) {
  leave_sliders()
  @choice.spot = spot
}

// A slider that's taken from under a finger never hears it lift.
fn leave_sliders() {
  if history.drawing_pointer is none { history.finish_gesture() }
}
