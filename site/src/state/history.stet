// The steps that the piece has been through. Each one that's finished can be undone, and is kept in
// the browser. A gesture, such as a stroke or a slide, makes many changes but is only one step.
import json
import storage
import extra/undo
import ../rules/examples { Example }
import ../rules/piece { Piece }
import ./current
import ./transport
import ./unread

const piece_key = "piece"

live kept = storage.slot(piece_key, Example.matinee.piece(), on.outside_change: take_kept_piece())

pub live unread_pieces = unread.offers(
  piece_key,
  text => json.try_decode<Piece>(text) is not none,
  on.emptied: keep_piece(),
)

var steps = undo.History<Piece>.new(max_steps: 200)

// The piece as it was before the gesture that's under way, once that has changed it.
var before_gesture: Piece? = none

// The pointer that's making that gesture, if it's a stroke.
pub var drawing_pointer: Int? = none

pub live can_undo = @steps.can_undo()
pub live can_redo = @steps.can_redo()

pub fn begin_drawing(pointer: Int) {
  finish_gesture()
  @drawing_pointer = pointer
}

// Makes one part of a gesture, which `finish_gesture` or `cancel_gesture` has to end.
pub fn adjust(take changed: Piece) {
  if @before_gesture is none { @before_gesture = current.piece }
  transport.change_piece(changed)
}

pub fn finish_gesture() {
  @drawing_pointer = none
  before = @before_gesture.take() else return
  if before == current.piece { return }
  @steps.record(before)
  keep_piece()
}

pub fn cancel_gesture() {
  @drawing_pointer = none
  if @before_gesture.take() is some(before) { transport.change_piece(before) }
}

// Makes a change that's a step by itself.
pub fn step_to(take changed: Piece) {
  finish_gesture()
  adjust(changed)
  finish_gesture()
}

pub fn undo_step() {
  finish_gesture()
  var earlier = current.piece
  if not @steps.undo(edit earlier) { return }
  transport.change_piece(earlier)
  keep_piece()
}

pub fn redo_step() {
  finish_gesture()
  var later = current.piece
  if not @steps.redo(edit later) { return }
  transport.change_piece(later)
  keep_piece()
}

task open_kept_piece { transport.change_piece(@kept.value) }

fn keep_piece() { @kept.set(current.piece) }

// A tab that was frozen may not have heard of another's edits.
pub fn read_kept_piece() { @kept.read_again() }

// Another tab has changed the piece. The steps are dropped, or Undo would erase that tab's work.
fn take_kept_piece() {
  cancel_gesture()
  @steps.clear()
  transport.change_piece(@kept.value)
}
