// The seconds along the top of the stove, which are also a slider for the playhead.
import ../state/current
import ../state/playhead
import ../state/transport
import ./words

pub view Ruler() {
  live seconds = current.piece.seconds
  live spacing = if @seconds > 45 { 10 } else { 5 }

  <div class="ruler">
    for mark in 0..=(@seconds / @spacing) {
      <span aria-hidden="true" style.left="{100.0 * F64(mark * @spacing) / F64(@seconds)}%">
        "{mark * @spacing} s"
      </span>
    }
    <input
      type="range"
      aria-label="Playhead"
      aria-valuetext={words.seconds(playhead.pass.now)}
      min="0"
      max={current.piece.length_ms()}
      step="100"
      value={playhead.pass.now / 100 * 100}
      on.input={transport.seek(value)}
    />
    <Playhead/>
  </div>
}

pub view Playhead() {
  <div
    class="playhead"
    style.left="{100.0 * F64(playhead.pass.now) / F64(current.piece.length_ms())}%"
  ></div>
}
