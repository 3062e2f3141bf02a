// A pan's two lanes: the cloud of pops, and below it the flame that causes them.
import ../rules/forecast { Fate }
import ../rules/heat { degree }
import ../rules/proposal { Standing }
import ../rules/timeline { step_ms }
import ../state/current { Track }
import ../state/playhead
import ./drawing_surface { DrawingSurface }
import ./paths
import ./stretches { stretches }

const flash_ms = 160

// A flash follows the pass and not the forecast, since an edit while it plays can make them differ.
fn flash_time(fate: Fate) -> Int? {
  age = try playhead.pass.time_since_pop(fate)
  if age <= flash_ms { playhead.pass.now - age } else { none }
}

pub view CloudLane(track: Track) {
  live steps = current.piece.steps()
  live end = current.piece.length_ms()

  <div class="lane cloud">
    <DrawingSurface burner={track.burner} layer={:sketch} label="{track.burner.title} cloud">
      <path class="grid" d="M0 25H{@end}M0 50H{@end}M0 75H{@end}"/>
      <path class="density" d={paths.density_area(track.forecast.pop_times(), @steps)}/>
      for batch in track.pan.batches {
        <path
          class="pops"
          stroke={batch.corn.color}
          d={paths.pop_dots(track.forecast.fates, batch.corn, fate => fate.at)}
        />
        if playhead.is_moving {
          <path class="flash" d={paths.pop_dots(track.forecast.fates, batch.corn, flash_time)}/>
        }
      }
      <Marks track={track} standing={:too_slow}/>
      <Marks track={track} standing={:out_of_kernels}/>
      if track.pan.sketch is some(sketch) {
        <path class="sketch" d={paths.curve_line(sketch, @steps)}/>
      }
    </DrawingSurface>
    if track.pan.sketch is none and track.forecast.pop_times().is_empty() {
      <span class="prompt">"Sketch a swell here"</span>
    }
    <span class="lane-name">"Cloud"</span>
    <Scale marks={["90/s", "40/s", "10/s"]}/>
  </div>
}

pub view FlameLane(track: Track) {
  live steps = current.piece.steps()

  <div class="lane flame">
    <DrawingSurface burner={track.burner} layer={:flame} label="{track.burner.title} flame">
      for batch in track.pan.batches {
        if batch.goes_in >= @steps { continue }
        top = paths.temperature_height(batch.hottest * degree)
        bottom = paths.temperature_height(batch.coolest * degree)
        <rect
          class="band"
          fill={batch.corn.color}
          x={batch.goes_in * step_ms}
          width={(@steps - batch.goes_in) * step_ms}
          y={100.0 - top}
          height={max(top - bottom, 1.0)}
        />
      }
      <path class="fire" d={paths.curve_area(track.forecast.flame, @steps)}/>
      <Marks track={track} standing={:too_slow}/>
      <path
        class="fire-edge"
        class.proposed={track.pan.sketch is not none}
        d={paths.curve_line(track.forecast.flame, @steps)}
      />
      <path class="temperature" d={paths.temperature_line(track.forecast.temperatures)}/>
    </DrawingSurface>
    if track.forecast.flame.is_blank() { <span class="prompt">"Draw a flame here"</span> }
    <span class="lane-name">"Flame"</span>
    <Scale marks={["245 °C", "170 °C", "95 °C"]}/>
  </div>
}

// Shades the stretches where the pan doesn't follow its sketch.
view Marks(track: Track, standing: Standing) {
  for stretch in stretches(track.forecast.standings, standing) {
    <rect
      class={if standing == :too_slow { "too-slow" } else { "out-of-kernels" }}
      x={stretch.from_ms}
      width={stretch.to_ms - stretch.from_ms}
      height="100"
    />
  }
}

// Labels for three quarters, a half and a quarter of a lane's height.
view Scale(marks: [Str]) {
  <div class="scale" aria-hidden="true">
    for mark in marks { <span>{mark}</span> }
  </div>
}

// The paint that every flame shares.
pub view Gradients() {
  <svg class="gradients" aria-hidden="true">
    <linearGradient id="fire" gradientUnits="userSpaceOnUse" x1="0" y1="100" x2="0" y2="0">
      <stop offset="0" stop-color="#b3200e" stop-opacity="0.25"/>
      <stop offset="0.55" stop-color="#f4571c" stop-opacity="0.6"/>
      <stop offset="1" stop-color="#ffc14d" stop-opacity="0.9"/>
    </linearGradient>
  </svg>
}
