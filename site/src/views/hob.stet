// A pan as it is at the playhead.
import ../state/studio { Track }
import ../state/transport

pub view Hob(track: Track) {
  live tally = transport.pass.tally(track.forecast.fates)

  <p class="tally">
    <span><b>"{@tally.popped}"</b>" popped"</span>" + "
    <span><b>"{@tally.unpopped}"</b>" unpopped"</span>" = "
    <span><b>"{track.pan.poured()}"</b>" poured"</span>
  </p>
}
