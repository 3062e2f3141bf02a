// Says how well a proposed flame follows its sketch, and offers to keep it.
import ../rules/curve { Curve }
import ../rules/pan { PanEdit }
import ../rules/swell { first_shortage, shrunk_to_fit }
import ../state/current { Track }
import ../state/studio
import ./entries { EntryNotices }
import ./stretches { stretches }
import ./words

pub view ProposalBar(track: Track, sketch: Curve) {
  live late = stretches(track.forecast.standings, :too_slow)
  live shortage = first_shortage(sketch, track.forecast.held)
  live has_burst = track.forecast.has_burst()

  fn change(pan_edit: PanEdit) { studio.edit_pan(track.burner, pan_edit) }

  <div class="proposal">
    <div class="verdict">
      if not @late.is_empty() { <p class="late">{words.too_slow_notice(@late)}</p> }
      if @shortage is some(shortage) {
        <p class="short">{words.shortage_notice(shortage)}</p>
      } else if track.forecast.standings.has(:bunched) and not @has_burst {
        <p class="short">
          "The kernels pop in bunches, ahead of the sketch. Widen their popping temperatures."
        </p>
      } else if @late.is_empty() and not @has_burst {
        <p>"This proposed flame follows the dashed sketch."</p>
      }
      <EntryNotices track={track}/>
    </div>
    if @shortage is some(shortage) and shortage.held > 0 {
      <button
        class="small"
        on.click={change(:use_sketch(shrunk_to_fit(sketch, track.forecast.held)))}
      >
        "Shrink to fit"
      </button>
    }
    <button
      class="small"
      data-tip="Make it the pan's own flame, and drop the sketch"
      on.click={change(:use_flame(track.forecast.flame))}
    >
      "Keep flame"
    </button>
    <button
      class="small ghost"
      data-tip="Go back to the flame from before the sketch"
      on.click={change(:discard_sketch)}
    >
      "Discard sketch"
    </button>
  </div>
}
