// The piece that's being composed, and its history.
import storage
import extra/undo
import ../rules/batch { Scoop, Spot }
import ../rules/curve { Point }
import ../rules/examples { Example }
import ../rules/forecast { Forecast }
import ../rules/pan { Burner, Layer, Pan, PanEdit }
import ../rules/piece { BurnerEdit, Piece, Seconds }
import ./playhead
import ./transport

// A pan on the stove, with what will happen in it.
pub data Track { key burner: Burner, pan: Pan, forecast: Forecast }

// A line that one pointer is drawing, which has got as far as `tip`.
pub data Stroke { pointer: Int, burner: Burner, layer: Layer, tip: Point }

pub const piece_key = "piece"

live saved = storage.slot(piece_key, Example.matinee.piece(), on.outside_change: take_saved())

pub var piece = @saved.value
var history = undo.History<Piece>.new(max_steps: 200)
var stroke: Stroke? = none
var chosen = Burner.a

// The batch that the inspector shows, if it's in the selected pan.
pub var chosen_batch: Spot? = none

// The piece as it was before the stroke or the slide that's under way, which is one step to undo.
var before_gesture: Piece? = none

pub live tracks = Burner.all.filter_map(burner => {
  some(Track { burner, pan: try @piece.pans.get(burner), forecast: try @piece.forecast_on(burner) })
})

pub live fates = @tracks.flat_map(track => track.forecast.fates)
pub live muted = @tracks.filter(track => track.pan.is_muted).map(track => track.burner)

// The pan that the inspector shows. If the chosen one has gone, it's the first that's left.
pub live selected: Burner? = if @piece.pans.has(@chosen) {
  @chosen
} else {
  @tracks.first()?.burner
}

pub live is_drawing = @stroke is not none
pub live can_undo = @history.can_undo()
pub live can_redo = @history.can_redo()

// A scoop is drawn and not counted, since the piece doesn't show which ones have been used. A pass
// may still remember a batch that was undone, or that another tab poured and tipped out.
pub fn new_scoop() -> Scoop { u32(1 + Random.below(u32.max_value())) }

// Every change of the piece comes through here, so that the pass keeps in step with it.
fn set_piece(take changed: Piece) {
  // The pass stands at the last frame, which may be long ago in a hidden tab, and what has popped
  // since then was in the piece as it is now.
  playhead.catch_up()
  transport.follow_edit(replace(edit @piece, changed))
}

fn apply(burner: Burner, change: BurnerEdit) {
  if @before_gesture is none { @before_gesture = @piece }
  var changed = @piece
  changed.apply(burner, change)
  set_piece(changed)
}

// Makes one part of a gesture, which `finish_gesture` or `cancel_gesture` has to end.
pub fn adjust_pan(burner: Burner, change: PanEdit) { apply(burner, :edit_pan(change)) }

pub fn finish_gesture() {
  @stroke = none
  before = @before_gesture.take() else return
  if before == @piece { return }
  @history.record(before)
  keep_piece()
}

pub fn cancel_gesture() {
  @stroke = none
  if @before_gesture.take() is some(before) { set_piece(before) }
}

// Makes an edit that's a step to undo by itself.
fn apply_as_step(burner: Burner, change: BurnerEdit) {
  finish_gesture()
  apply(burner, change)
  finish_gesture()
}

pub fn edit_pan(burner: Burner, change: PanEdit) { apply_as_step(burner, :edit_pan(change)) }

pub fn remove_pan(burner: Burner) { apply_as_step(burner, :remove_pan) }

pub fn add_pan() {
  burner = @piece.free_burner() else return
  apply_as_step(burner, :add_pan(new_scoop()))
  select(burner)
}

pub fn move_batch(from: Spot, to: Burner) {
  var changed = @piece
  corn = changed.move_batch(from, to) else return
  replace_piece(changed)
  select(to)
  select_batch(Spot { burner: to, corn })
}

pub fn replace_piece(take replacement: Piece) {
  finish_gesture()
  @before_gesture = @piece
  set_piece(replacement)
  finish_gesture()
}

// Whatever is drawn past the new end is kept, and comes back if the piece is lengthened again.
pub fn set_length(seconds: Seconds) { replace_piece(Piece { ..@piece, seconds }) }

pub fn select(burner: Burner) {
  leave_sliders()
  @chosen = burner
  if @chosen_batch?.burner != burner { @chosen_batch = none }
}

pub fn select_batch(spot: Spot) {
  leave_sliders()
  @chosen_batch = spot
}

// A slider that's taken from under a finger never hears it lift.
fn leave_sliders() {
  if @stroke is none { finish_gesture() }
}

// Nothing is drawn until the pointer moves, so a stray click does no harm.
pub fn begin_stroke(new_stroke: Stroke) {
  if @stroke is some(stroke) and stroke.pointer != new_stroke.pointer { return }
  finish_gesture()
  @stroke = new_stroke
}

pub fn extend_stroke(pointer: Int, to: Point) {
  current = copy @stroke else return
  if current.pointer != pointer or current.tip == to { return }
  if current.layer == :flame { adopt_proposal(current.burner) }
  adjust_pan(current.burner, :draw(current.layer, current.tip, to))
  @stroke = Stroke { ..current, tip: to }
}

pub fn end_stroke(pointer: Int) {
  if @stroke?.pointer == pointer { finish_gesture() }
}

pub fn cancel_stroke(pointer: Int) {
  if @stroke?.pointer == pointer { cancel_gesture() }
}

// Drawing on a proposed flame makes it the pan's own, so that what's changed is what was shown.
fn adopt_proposal(burner: Burner) {
  track = @tracks.first_where(it => it.burner == burner) else return
  if track.pan.sketch is not none { adjust_pan(burner, :use_flame(track.forecast.flame)) }
}

pub fn undo_step() {
  finish_gesture()
  var earlier = @piece
  if not @history.undo(edit earlier) { return }
  set_piece(earlier)
  keep_piece()
}

pub fn redo_step() {
  finish_gesture()
  var later = @piece
  if not @history.redo(edit later) { return }
  set_piece(later)
  keep_piece()
}

pub fn keep_piece() { @saved.set(@piece) }

// A tab that was frozen may not have heard of another's edits.
pub fn read_kept_piece() { @saved.read_again() }

// Another tab has changed the piece. The history is dropped, or Undo would erase that tab's work.
fn take_saved() {
  cancel_gesture()
  @history.clear()
  set_piece(@saved.value)
}
