// One pan's row on the stove.
import ../state/studio { Track }
import ./lanes { CloudLane, FlameLane }
import ./proposal_bar { ProposalBar }
import ./words

pub view TrackRow(track: Track) {
  <section class="track" id="pan-{track.burner.name}" aria-label={track.burner.title}>
    <div class="hob">
      <h2>{track.burner.title}</h2>
    </div>
    <div class="score">
      <div class="lanes">
        <CloudLane track={track}/>
        <FlameLane track={track}/>
      </div>
      <p class="summary">{words.cloud_summary(track.forecast, studio.piece.steps())}</p>
      if track.pan.sketch is some(sketch) { <ProposalBar track={track} sketch={sketch}/> }
    </div>
  </section>
}
