// The part of a lane that takes strokes, from a pointer or from the keyboard.
import ../rules/curve { Point }
import ../rules/pan { Burner, Layer }
import ../rules/timeline { step_ms, steps_per_second }
import ../state/current
import ../state/strokes { Stroke }
import ./words

// No real pointer has this id.
const keyboard_pointer = -2

pub view DrawingSurface(burner: Burner, layer: Layer, label: Str, children: view()) {
  // The arrow keys move this pen, and draw with it while Shift is held.
  var pen: Point? = none

  fn move_pen(event: KeyEvent) {
    (across, up) = pen_motion(event.key) else return
    event.prevent_default()
    from = moved(@pen else Point { step: 0, height: 50 }, 0, 0)
    to = moved(from, across, up)
    @pen = to
    if not event.shift { return }
    strokes.begin(keyboard_pointer, Stroke { burner, layer, tip: from })
    strokes.extend(keyboard_pointer, to)
    strokes.finish(keyboard_pointer)
  }

  fn press(event: PointerEvent) {
    if event.button != 0 { return }
    strokes.begin(event.id, Stroke { burner, layer, tip: point_under(event) })
  }

  <svg
    viewBox="0 0 {current.piece.length_ms()} 100"
    preserveAspectRatio="none"
    role="application"
    tabindex="0"
    aria-label={label}
    aria-description="The arrow keys move the pen. Hold Shift to draw."
    on.pointerdown={press(event)}
    on.pointermove={strokes.extend(event.id, point_under(event))}
    on.pointerup={strokes.finish(event.id)}
    on.pointercancel={strokes.cancel(event.id)}
    on.keydown={move_pen(event)}
    on.blur={@pen = none}
  >
    children()
    if @pen is some(pen) {
      <path class="pen" d="M{pen.step * step_ms + step_ms / 2} {100 - pen.height}h1"/>
    }
  </svg>
  <span class="sr-only" aria-live="polite">
    if @pen is some(pen) { "{words.seconds(pen.step * step_ms)}, {pen.height}%" }
  </span>
}

table pen_motion(key: Str) -> (Int, Int)? {
  "ArrowLeft"  => (-steps_per_second, 0)
  "ArrowRight" => (steps_per_second, 0)
  "ArrowUp"    => (0, 5)
  "ArrowDown"  => (0, -5)
  else         => none
}

fn moved(point: Point, across: Int, up: Int) -> Point {
  Point {
    step: (point.step + across).clamp(0, current.piece.steps() - 1),
    height: (point.height + up).clamp(0, 100),
  }
}

// A pointer that leaves the lane goes on drawing along its edge.
fn point_under(event: PointerEvent) -> Point {
  steps = current.piece.steps()
  Point {
    step: (event.x / event.width * F64(steps)).to_int_clamped(0, steps - 1),
    height: (100.0 - 100.0 * event.y / event.height).round().to_int_clamped(0, 100),
  }
}
