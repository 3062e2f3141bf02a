// Turns a pointer's path through a lane into a gesture that draws there.
import ../rules/curve { Point }
import ../rules/pan { Burner, Layer }
import ./current
import ./history
import ./studio

// A line that has got as far as `tip`.
pub data Stroke { burner: Burner, layer: Layer, tip: Point }

// The latest stroke. The history knows whether it's still under way, since an Undo may end it.
var stroke: Stroke? = none

pub live is_drawing = history.drawing_pointer is not none

// Nothing is drawn until the pointer moves, so a stray click does no harm.
pub fn begin(pointer: Int, stroke: Stroke) {
  if @is_drawing and history.drawing_pointer != pointer { return }
  history.begin_drawing(pointer)
  @stroke = stroke
}

pub fn extend(pointer: Int, to: Point) {
  line = copy @stroke else return
  if history.drawing_pointer != pointer or line.tip == to { return }
  if line.layer == :flame { adopt_proposal(line.burner) }
  studio.adjust_pan(line.burner, :draw(line.layer, line.tip, to))
  @stroke = Stroke { ..line, tip: to }
}

pub fn finish(pointer: Int) {
  if history.drawing_pointer == pointer { history.finish_gesture() }
}

pub fn cancel(pointer: Int) {
  if history.drawing_pointer == pointer { history.cancel_gesture() }
}

// Drawing on a proposed flame makes it the pan's own, so that what's changed is what was shown.
fn adopt_proposal(burner: Burner) {
  track = current.tracks.first_where(it => it.burner == burner) else return
  if track.pan.sketch is not none { studio.adjust_pan(burner, :use_flame(track.forecast.flame)) }
}
