// Says what to do and how to read the lanes.
import widgets/dialog
import widgets/shortcuts
import ../state/keys

pub view Invitation() {
  <p class="invitation">
    "Press Play. Then drag across a "
    <b class="flame-word">"flame"</b>
    " to redraw it, or sketch a swell on a "
    <b class="cloud-word">"cloud"</b>" and the page works out the flame."
  </p>
}

pub view Legend() {
  var shows_keys = false

  <ul class="legend" aria-label="Legend">
    <li><i class="key-dot"></i>"One pop. Higher dots are higher notes."</li>
    <li><i class="key-hill"></i>"The predicted pops per second"</li>
    <li><i class="key-heat"></i>"The pan's heat, which chases its flame"</li>
    <li><i class="key-band"></i>"The heat at which a batch pops"</li>
    <li><i class="key-entry"></i>"When a later batch goes in"</li>
    <li><i class="key-sketch"></i>"Your sketched swell"</li>
    <li><i class="key-slow"></i>"The pan can't heat fast enough"</li>
    <li><i class="key-spent"></i>"The kernels have run out"</li>
  </ul>
  <p class="hint">
    "A kernel pops only once in a pass, so a second swell needs a hotter pan, or a batch that goes in later. "
    <button class="link" on.click={@shows_keys = true}>"Keyboard shortcuts"</button>
  </p>
  if @shows_keys {
    <dialog.Dialog aria-label="Keys" on.close={@shows_keys = false}>
      <h2>"Keys"</h2>
      <shortcuts.Sheet commands={keys.commands}/>
      <p>"In a lane, the arrow keys move a pen, which draws while you hold Shift."</p>
      <button on.click={@shows_keys = false}>"Close"</button>
    </dialog.Dialog>
  }
}
