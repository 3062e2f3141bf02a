import widgets/tooltips
import ./state/keys
import ./state/studio
import ./views/toolbar { HistoryButtons }
import ./views/lanes { Gradients }
import ./views/track { TrackRow }

view Page() {
  <div class="kitchen" on.keydown={keys.press(event)}>
    <header class="top">
      <h1><img src="/icon.svg" alt=""/>"Popcorn Cloud Composer"</h1>
      <div class="tools"><HistoryButtons/></div>
    </header>
    <main class="stove">
      for track in studio.tracks { <TrackRow track={track}/> }
    </main>
    <Gradients/>
    <tooltips.Tooltips/>
  </div>
}
