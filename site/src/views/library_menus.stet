// The menu of examples, and the buttons for files.
import icons { Icon }
import uploads
import widgets/menus
import ../rules/examples { Example }
import ../state/library

pub view LibraryMenus() {
  <menus.Menu class="ghost">
    view label() { <Icon name={icons.popcorn}/>"Examples" }
    for example in Example.all {
      <menus.MenuItem on.click={library.open_example(example)}>{example.title}</menus.MenuItem>
    }
  </menus.Menu>
  <uploads.FileButton
    class="ghost"
    accept=".json"
    multiple={false}
    on.files={for file in value { library.open_file(file) }}
  >
    "Open"
  </uploads.FileButton>
  <menus.Menu class="ghost">
    view label() {
      if library.save_recording.running { "Recording…" } else { "Save" }
    }
    <menus.MenuItem disabled={library.save_recording.running} on.click={library.save_recording()}>
      "The sound, as a WAV file"
    </menus.MenuItem>
    <menus.MenuItem on.click={library.save_file()}>"The piece, to open again"</menus.MenuItem>
  </menus.Menu>
}
