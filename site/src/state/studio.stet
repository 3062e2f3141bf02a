// The edits that the page offers.
import ../rules/batch { Scoop, Spot }
import ../rules/pan { Burner, PanEdit }
import ../rules/piece { BurnerEdit, Piece, Seconds }
import ./current
import ./history
import ./selection

// A scoop is drawn and not counted, since the piece doesn't show which ones have been used. A pass
// may still remember a batch that was undone, or that another tab poured and tipped out.
pub fn new_scoop() -> Scoop { u32(1 + Random.below(u32.max_value())) }

fn piece_after(burner: Burner, change: BurnerEdit) -> Piece {
  var changed = current.piece
  changed.apply(burner, change)
  changed
}

// This is one part of a gesture. Each of the edits below it is a step by itself.
pub fn adjust_pan(burner: Burner, change: PanEdit) {
  history.adjust(piece_after(burner, :edit_pan(change)))
}

pub fn edit_pan(burner: Burner, change: PanEdit) {
  history.step_to(piece_after(burner, :edit_pan(change)))
}

pub fn remove_pan(burner: Burner) { history.step_to(piece_after(burner, :remove_pan)) }

pub fn add_pan() {
  burner = current.piece.free_burner() else return
  history.step_to(piece_after(burner, :add_pan(new_scoop())))
  selection.choose_pan(burner)
}

pub fn pour_batch(burner: Burner) {
  batch = current.piece.pans.get(burner)?.next_batch(burner, new_scoop()) else return
  edit_pan(burner, :pour(batch))
  selection.choose_batch(Spot { burner, corn: batch.corn })
}

pub fn move_batch(from: Spot, to: Burner) {
  var changed = current.piece
  corn = changed.move_batch(from, to) else return
  history.step_to(changed)
  selection.choose_pan(to)
  selection.choose_batch(Spot { burner: to, corn })
}

// Whatever is drawn past the new end is kept, and comes back if the piece is lengthened again.
pub fn set_length(seconds: Seconds) { history.step_to(Piece { ..current.piece, seconds }) }
