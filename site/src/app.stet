import ./state/studio
import ./views/lanes { Gradients }
import ./views/track { TrackRow }

view Page() {
  <div class="kitchen">
    <header class="top">
      <h1><img src="/icon.svg" alt=""/>"Popcorn Cloud Composer"</h1>
    </header>
    <main class="stove">
      for track in studio.tracks { <TrackRow track={track}/> }
    </main>
    <Gradients/>
  </div>
}
