// The piece that's being composed, and its history.
import storage
import extra/undo
import ../rules/batch { Scoop, Spot }
import ../rules/curve { Point }
import ../rules/examples { Example }
import ../rules/forecast { Forecast }
import ../rules/pan { Burner, Layer, Pan, PanEdit }
import ../rules/piece { BurnerEdit, Piece, Seconds }
import ./current
import ./transport

// A line that one pointer is drawing, which has got as far as `tip`.
pub data Stroke { pointer: Int, burner: Burner, layer: Layer, tip: Point }

pub const piece_key = "piece"

live saved = storage.slot(piece_key, Example.matinee.piece(), on.outside_change: take_saved())

var history = undo.History<Piece>.new(max_steps: 200)
var stroke: Stroke? = none
var chosen = Burner.a

// The batch that the inspector shows, if it's in the selected pan.
pub var chosen_batch: Spot? = none

// The piece as it was before the stroke or the slide that's under way, which is one step to undo.
var before_gesture: Piece? = none

// The pan that the inspector shows. If the chosen one has gone, it's the first that's left.
pub live selected: Burner? = if current.piece.pans.has(@chosen) {
  @chosen
} else {
  current.tracks.first()?.burner
}

pub live is_drawing = @stroke is not none
pub live can_undo = @history.can_undo()
pub live can_redo = @history.can_redo()

// A scoop is drawn and not counted, since the piece doesn't show which ones have been used. A pass
// may still remember a batch that was undone, or that another tab poured and tipped out.
pub fn new_scoop() -> Scoop { u32(1 + Random.below(u32.max_value())) }

fn apply(burner: Burner, change: BurnerEdit) {
  if @before_gesture is none { @before_gesture = current.piece }
  var changed = current.piece
  changed.apply(burner, change)
  transport.change_piece(changed)
}

// Makes one part of a gesture, which `finish_gesture` or `cancel_gesture` has to end.
pub fn adjust_pan(burner: Burner, change: PanEdit) { apply(burner, :edit_pan(change)) }

pub fn finish_gesture() {
  @stroke = none
  before = @before_gesture.take() else return
  if before == current.piece { return }
  @history.record(before)
  keep_piece()
}

pub fn cancel_gesture() {
  @stroke = none
  if @before_gesture.take() is some(before) { transport.change_piece(before) }
}

// Makes an edit that's a step to undo by itself.
fn apply_as_step(burner: Burner, change: BurnerEdit) {
  finish_gesture()
  apply(burner, change)
  finish_gesture()
}

pub fn edit_pan(burner: Burner, change: PanEdit) { apply_as_step(burner, :edit_pan(change)) }

pub fn remove_pan(burner: Burner) { apply_as_step(burner, :remove_pan) }

pub fn add_pan() {
  burner = current.piece.free_burner() else return
  apply_as_step(burner, :add_pan(new_scoop()))
  select(burner)
}

pub fn move_batch(from: Spot, to: Burner) {
  var changed = current.piece
  corn = changed.move_batch(from, to) else return
  replace_piece(changed)
  select(to)
  select_batch(Spot { burner: to, corn })
}

pub fn replace_piece(take replacement: Piece) {
  finish_gesture()
  @before_gesture = current.piece
  transport.change_piece(replacement)
  finish_gesture()
}

// Whatever is drawn past the new end is kept, and comes back if the piece is lengthened again.
pub fn set_length(seconds: Seconds) { replace_piece(Piece { ..current.piece, seconds }) }

pub fn select(burner: Burner) {
  leave_sliders()
  @chosen = burner
  if @chosen_batch?.burner != burner { @chosen_batch = none }
}

pub fn select_batch(spot: Spot) {
  leave_sliders()
  @chosen_batch = spot
}

// A slider that's taken from under a finger never hears it lift.
fn leave_sliders() {
  if @stroke is none { finish_gesture() }
}

// Nothing is drawn until the pointer moves, so a stray click does no harm.
pub fn begin_stroke(new_stroke: Stroke) {
  if @stroke is some(stroke) and stroke.pointer != new_stroke.pointer { return }
  finish_gesture()
  @stroke = new_stroke
}

pub fn extend_stroke(pointer: Int, to: Point) {
  line = copy @stroke else return
  if line.pointer != pointer or line.tip == to { return }
  if line.layer == :flame { adopt_proposal(line.burner) }
  adjust_pan(line.burner, :draw(line.layer, line.tip, to))
  @stroke = Stroke { ..line, tip: to }
}

pub fn end_stroke(pointer: Int) {
  if @stroke?.pointer == pointer { finish_gesture() }
}

pub fn cancel_stroke(pointer: Int) {
  if @stroke?.pointer == pointer { cancel_gesture() }
}

// Drawing on a proposed flame makes it the pan's own, so that what's changed is what was shown.
fn adopt_proposal(burner: Burner) {
  track = current.tracks.first_where(it => it.burner == burner) else return
  if track.pan.sketch is not none { adjust_pan(burner, :use_flame(track.forecast.flame)) }
}

pub fn undo_step() {
  finish_gesture()
  var earlier = current.piece
  if not @history.undo(edit earlier) { return }
  transport.change_piece(earlier)
  keep_piece()
}

pub fn redo_step() {
  finish_gesture()
  var later = current.piece
  if not @history.redo(edit later) { return }
  transport.change_piece(later)
  keep_piece()
}

task open_kept_piece { transport.change_piece(@saved.value) }

pub fn keep_piece() { @saved.set(current.piece) }

// A tab that was frozen may not have heard of another's edits.
pub fn read_kept_piece() { @saved.read_again() }

// Another tab has changed the piece. The history is dropped, or Undo would erase that tab's work.
fn take_saved() {
  cancel_gesture()
  @history.clear()
  transport.change_piece(@saved.value)
}
