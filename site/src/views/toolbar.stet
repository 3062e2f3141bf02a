// The controls along the top of the page.
import icons { Icon }
import ../rules/timeline { max_seconds }
import ../state/current
import ../state/history
import ../state/playhead
import ../state/studio
import ../state/transport
import ./words

pub view TransportButtons() {
  <button class="primary" style.min-width="6.2rem" on.click={transport.play_or_pause()}>
    if transport.is_playing {
      <Icon name={icons.pause}/>"Pause"
    } else {
      <Icon name={icons.play}/>"Play"
    }
  </button>
  <button
    class="ghost icon"
    aria-label="Back to the start"
    data-tip="Back to the start"
    on.click={transport.seek(0)}
  >
    <Icon name={icons.skip_back}/>
  </button>
  <button
    class="ghost icon"
    aria-label="Loop"
    data-tip="Loop"
    aria-pressed={transport.is_looping}
    on.click={transport.toggle_looping()}
  >
    <Icon name={icons.repeat}/>
  </button>
  <span class="number" role="timer" style.min-width="4.2em" style.text-align="right">
    "{words.seconds(playhead.pass.now)} of"
  </span>
  <select aria-label="Length" value={current.piece.seconds} on.change={studio.set_length(value)}>
    for seconds in 10..=max_seconds by 10 { <option value="{seconds}">"{seconds} s"</option> }
  </select>
}

pub view HistoryButtons() {
  <button
    class="ghost icon"
    aria-label="Undo"
    data-tip="Undo"
    disabled={not history.can_undo}
    on.click={history.undo_step()}
  >
    <Icon name={icons.undo_2}/>
  </button>
  <button
    class="ghost icon"
    aria-label="Redo"
    data-tip="Redo"
    disabled={not history.can_redo}
    on.click={history.redo_step()}
  >
    <Icon name={icons.redo_2}/>
  </button>
}
