// A pan as it is at the playhead.
import ../rules/timeline { step_ms }
import ../state/current { Track }
import ../state/playhead
import ./kernels { kernel_dots }
import ./paths
import ./words

pub view Hob(track: Track) {
  live tally = playhead.pass.tally(track.forecast.fates)
  live step = min(playhead.pass.now / step_ms, track.forecast.temperatures.size - 1)
  live temperature = track.forecast.temperatures[@step]
  live level = track.forecast.flame.at(@step)

  <svg
    class="metal-{track.pan.metal.name}"
    viewBox="0 0 168 140"
    role="img"
    aria-label="{track.pan.metal.label} pan at {words.celsius(@temperature)}, over a flame at {@level}%"
  >
    <Flames level={@level} now={playhead.pass.now}/>
    <rect class="burner" x="36" y="121" width="84" height="4" rx="2"/>
    <path class="inside" d="M18 62L27 89Q29 96 37 96H119Q127 96 129 89L138 62Z"/>
    for batch in track.pan.batches {
      dots = kernel_dots(track.forecast.fates, batch.corn, playhead.pass, @tally.popped)
      <path class="raw" stroke={batch.corn.color} d={dots.raw}/>
      <path class="puff-shadows" d={dots.puffs}/>
      <path class="puffs" d={dots.puffs}/>
      <path class="hulls" stroke={batch.corn.color} d={dots.hulls}/>
    }
    <path class="handle" d="M138 66L163 58"/>
    <path class="wall" d="M18 62L27 89Q29 96 37 96H119Q127 96 129 89L138 62"/>
    <path
      class="glow"
      opacity={(paths.temperature_height(@temperature) / 80.0).powi(2)}
      d="M27 89Q29 96 37 96H119Q127 96 129 89"
    />
    <text class="reading" x="78" y="137">"{words.celsius(@temperature)} · flame {@level}%"</text>
  </svg>
  <p class="tally">
    <span><b>"{@tally.popped}"</b>" popped"</span>" + "
    <span><b>"{@tally.unpopped}"</b>" unpopped"</span>" = "
    <span><b>"{@tally.poured}"</b>" poured"</span>
  </p>

  // The line stays when it's empty, so that nothing jumps as the last batch goes in.
  if track.pan.batches.any(batch => batch.goes_in > 0) {
    <p class="to-come">
      if @tally.to_come > 0 { "{@tally.to_come} to come" }
    </p>
  }
}

view Flames(level: Int, now: Int) {
  for jet in 0..7 {
    flicker = 1.0 + 0.12 * (F64(now) / 55.0 + F64(jet * jet)).sin()
    <g transform="translate({45 + 11 * jet} 121) scale(1 {(flicker * F64(level) / 100.0).to_fixed(2)})">
      <path class="tongue" d="M-3 0Q-9-12 0-30Q9-12 3 0Z"/>
      <path class="core" d="M-2 0Q-4-6 0-14Q4-6 2 0Z"/>
    </g>
  }
}
