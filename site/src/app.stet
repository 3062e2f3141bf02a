import icons { Icon }
import widgets/toasts
import widgets/tooltips
import ./state/current
import ./state/history
import ./state/keys
import ./state/library
import ./state/output { Output, WebAudio }
import ./state/selection
import ./state/strokes
import ./state/studio
import ./views/toolbar { HistoryButtons, TransportButtons }
import ./views/ruler { Ruler }
import ./views/guide { Invitation, Legend }
import ./views/inspector { Inspector }
import ./views/library_menus { LibraryMenus }
import ./views/lanes { Gradients }
import ./views/track { TrackRow }
import ./views/unread_offers { UnreadOffers }

with Output = WebAudio {}

view Page() {
  <div class="kitchen" class.drawing={strokes.is_drawing} on.keydown={keys.press(event)}>
    <header class="top">
      <h1><img src="/icon.svg" alt=""/>"Popcorn Cloud Composer"</h1>
      <div class="transport"><TransportButtons/></div>
      <div class="tools"><HistoryButtons/><LibraryMenus/></div>
    </header>
    <UnreadOffers subject="The piece that was kept in this browser" offers={history.unread_pieces}/>
    <UnreadOffers subject="The list of earlier pieces" offers={library.unread_lists}/>
    <Invitation/>
    <main class="stove">
      <Ruler/>
      for track in current.tracks { <TrackRow track={track}/> }
      if current.tracks.is_empty() {
        <p class="empty">"The stove is bare. Add a pan to begin."</p>
      }
      if current.piece.free_burner() is not none {
        <button class="ghost add-pan" on.click={studio.add_pan()}>
          <Icon name={icons.plus}/>"Add a pan"
        </button>
      }
    </main>
    <aside>
      if selection.shown is some(shown) {
        <section id="inspector" tabindex="-1" aria-label="Selected pan">
          <Inspector key={shown.burner} burner={shown.burner} pan={shown.pan} shown={shown.batch}/>
        </section>
      }
      <Legend/>
    </aside>
    <Gradients/>
    <tooltips.Tooltips/>
    <toasts.ToastList/>
  </div>
}
