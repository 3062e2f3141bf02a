// One pan's row on the stove.
import icons { Icon }
import ../rules/pan { Burner }
import ../state/studio { Track }
import ./lanes { CloudLane, FlameLane }
import ./proposal_bar { ProposalBar }
import ./words

pub view TrackRow(track: Track) {
  <section
    class="track"
    id="pan-{track.burner.name}"
    aria-label={track.burner.title}
    class.selected={studio.selected == track.burner}
    on.pointerdown={studio.select(track.burner)}
  >
    <div class="hob">
      <header>
        <h2>{track.burner.title}</h2>
        <button
          class="small ghost icon"
          aria-label="Set up {track.burner.title}"
          data-tip="Kernels and metal"
          on.click={set_up(track.burner)}
        >
          <Icon name={icons.sliders_horizontal}/>
        </button>
      </header>
      <ul class="chords">
        for batch in track.pan.batches {
          <li style.color={batch.corn.color}>{batch.chord_name()}</li>
        }
      </ul>
    </div>
    <div class="score">
      <div class="lanes">
        <CloudLane track={track}/>
        <FlameLane track={track}/>
      </div>
      <p class="summary">{words.cloud_summary(track.forecast, studio.piece.steps())}</p>
      if track.pan.sketch is some(sketch) { <ProposalBar track={track} sketch={sketch}/> }
    </div>
  </section>
}

fn set_up(burner: Burner) {
  studio.select(burner)
  Window.focus("inspector")
}
