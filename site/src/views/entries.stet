// Shows when a pan's later batches go in, and says if one bursts or never does.
import ../rules/pan { Pan }
import ../rules/timeline { step_ms }
import ../state/current { Track }
import ./words

pub view EntryMarkers(pan: Pan) {
  live steps = current.piece.steps()

  // Each label has a line of its own, since two batches may go in close together.
  for place, batch in pan.batches.filter(it => 0 < it.goes_in < @steps) {
    <div
      class="entry-marker"
      class.near-end={4 * batch.goes_in > 3 * @steps}
      style.left="{100.0 * F64(batch.goes_in) / F64(@steps)}%"
      style.color={batch.corn.color}
    >
      <span style.bottom="{3 + 14 * place}px">
        "{batch.corn.label} {words.seconds(batch.goes_in * step_ms)}"
      </span>
    </div>
  }
}

pub view EntryNotices(track: Track) {
  for batch in track.pan.batches.sorted_by(it => it.goes_in) {
    if words.entry_notice(batch, track.forecast, current.piece.steps()) is some(notice) {
      <p class="entry-notice" style.color={batch.corn.color}>{notice}</p>
    }
  }
}
