// Text that was kept in the browser but can't be read. It's offered until it's dismissed.
//
// A slot leaves such text under its key until the next save. Then it copies it to a key that goes
// on with ".unread", or refuses to save if there's no room for that.
import storage

// Follows the slot that has this key. `on.emptied` asks its owner to save again, since dismissing
// a text has left the slot with nothing in it.
pub helper offers(key: Str, can_read: fn(Str) -> Bool, on.emptied) {
  pub var texts = find_texts()
  live other_tabs = storage.watch(key, on.outside_change: @texts = find_texts())

  // The text that's under the slot's own key, if it can't be read.
  fn still_in_slot() -> Text? {
    text = try Storage.get(:local, key)
    if can_read(text) { none } else { text }
  }

  fn find_texts() -> List<Text> {
    var found = Set.of(copies(key))
    if still_in_slot() is some(text) { found.add(text) }
    found.keys()
  }

  // Copies the text now, in case something other than the slot writes over it. If there's no room,
  // it's still offered from where it is.
  task keep_a_copy {
    text = still_in_slot() else return
    if not copies(key).has(text) {
      _ = Storage.set(:local, "{key}.unread.{Random.below(Int.max_value())}", text)
    }
  }

  pub fn download(text: Str) {
    Files.download(Files.from_bytes("popcorn-cloud-unread-{key}.txt", "text/plain", text))
  }

  pub fn dismiss(text: Str) {
    for copy_key in keys_of_copies(key) {
      if Storage.get(:local, copy_key) == text { _ = Storage.set(:local, copy_key, none) }
    }

    if still_in_slot() == text {
      _ = Storage.set(:local, key, none)
      on.emptied()
    }

    @texts = find_texts()
  }
}

fn keys_of_copies(key: Str) -> List<Text> {
  Storage.keys(:local).filter(it => it.starts_with("{key}.unread"))
}

fn copies(key: Str) -> List<Text> {
  keys_of_copies(key).filter_map(it => Storage.get(:local, it))
}
