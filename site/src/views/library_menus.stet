// The menus of examples and earlier pieces, and the buttons for files.
import icons { Icon }
import locale
import uploads
import widgets/menus
import ../rules/examples { Example }
import ../state/library

pub view LibraryMenus() {
  <menus.Menu class="ghost tool">
    view label() { <Icon name={icons.popcorn}/>"Examples" }
    for example in Example.all {
      <menus.MenuItem on.click={library.open_example(example)}>{example.title}</menus.MenuItem>
    }
  </menus.Menu>
  <EarlierMenu/>
  <uploads.FileButton
    class="ghost tool"
    accept=".json"
    multiple={false}
    on.files={for file in value { library.open_file(file) }}
  >
    "Open"
  </uploads.FileButton>
  <menus.Menu class="ghost tool">
    view label() {
      if library.save_recording.running { "Recording…" } else { "Save" }
    }
    <menus.MenuItem disabled={library.save_recording.running} on.click={library.save_recording()}>
      "The sound, as a WAV file"
    </menus.MenuItem>
    <menus.MenuItem on.click={library.save_file()}>"The piece, to open again"</menus.MenuItem>
  </menus.Menu>
}

view EarlierMenu() {
  <menus.Menu class="ghost tool">
    view label() { <Icon name={icons.history}/>"Earlier pieces" }
    for place, entry in library.earlier_pieces key place {
      kernels = entry.piece.kernel_count().with_noun("kernel", "kernels")
      <menus.MenuItem class="earlier-piece" on.click={library.open_earlier(entry)}>
        "{locale.date_time(entry.replaced_at)} · {entry.piece.seconds} s · {kernels}"
      </menus.MenuItem>
    }
    if library.earlier_pieces.is_empty() {
      <menus.MenuItem disabled={true}>"None yet. Opening a piece keeps yours here."</menus.MenuItem>
    }
  </menus.Menu>
}
