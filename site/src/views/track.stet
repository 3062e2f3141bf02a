// One pan's row on the stove.
import icons { Icon }
import ../rules/curve { Curve }
import ../rules/pan { Burner, Pan }
import ../state/current { Track }
import ../state/selection
import ../state/studio
import ./entries { EntryMarkers, EntryNotices }
import ./lanes { CloudLane, FlameLane }
import ./proposal_bar { ProposalBar }
import ./hob { Hob }
import ./ruler { Playhead }
import ./words

pub view TrackRow(track: Track) {
  <section
    class="track"
    id="pan-{track.burner.name}"
    aria-label={track.burner.title}
    class.selected={selection.shown?.burner == track.burner}
    on.pointerdown={selection.choose_pan(track.burner)}
  >
    <div class="hob">
      <PanHeading burner={track.burner} pan={track.pan}/>
      <Hob track={track}/>
    </div>
    <div class="score">
      <div class="lanes" class.silent={track.pan.is_muted}>
        <CloudLane track={track}/>
        <FlameLane track={track}/>
        <EntryMarkers pan={track.pan}/>
        <Playhead/>
      </div>
      <p class="summary">{words.cloud_summary(track.forecast, current.piece.steps())}</p>
      if track.pan.sketch is some(sketch) {
        <ProposalBar track={track} sketch={sketch}/>
      } else {
        <EntryNotices track={track}/>
      }
    </div>
  </section>
}

view PanHeading(burner: Burner, pan: Pan) {
  <header>
    <h2>{burner.title}</h2>
    <button
      class="small ghost icon"
      aria-label="Put out {burner.title}"
      data-tip="Put out the flame, and start afresh"
      on.click={studio.edit_pan(burner, :use_flame(Curve {}))}
    >
      <Icon name={icons.eraser}/>
    </button>
    <button
      class="small ghost icon"
      aria-label="Mute {burner.title}"
      data-tip="Mute"
      aria-pressed={pan.is_muted}
      on.click={studio.edit_pan(burner, :toggle_mute)}
    >
      <Icon name={if pan.is_muted { icons.volume_x } else { icons.volume_2 }}/>
    </button>
    <button
      class="small ghost icon"
      aria-label="Set up {burner.title}"
      data-tip="Kernels and metal"
      on.click={set_up(burner)}
    >
      <Icon name={icons.sliders_horizontal}/>
    </button>
  </header>
  <ul class="chords">
    for batch in pan.batches {
      <li style.color={batch.corn.color}>{batch.chord_name()}</li>
    }
  </ul>
}

fn set_up(burner: Burner) {
  selection.choose_pan(burner)
  Window.focus("inspector")
}
