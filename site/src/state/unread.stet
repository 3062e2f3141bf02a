// Text that was kept in the browser but can't be read. It's offered until it's dismissed.
//
// A slot leaves such text under its key until the next save. Then it copies it to a key that goes
// on with ".unread", or refuses to save if there's no room for that.
import json
import ../rules/earlier { EarlierPieces }
import ../rules/piece { Piece }
import ./history
import ./library

pub table Kept | key: Str            | title: Str {
  piece        | history.piece_key   | "The piece that was kept in this browser"
  earlier      | library.earlier_key | "The list of earlier pieces"
}

fn Kept.can_read(self, text: Str) -> Bool {
  match self {
    :piece => json.try_decode<Piece>(text) is not none
    :earlier => json.try_decode<EarlierPieces>(text) is not none
  }
}

// The text that's under the slot's own key, if it can't be read.
fn Kept.still_in_slot(self) -> Text? {
  text = try Storage.get(:local, @key)
  if @can_read(text) { none } else { text }
}

fn Kept.keys_of_copies(self) -> List<Text> {
  Storage.keys(:local).filter(key => key.starts_with("{@key}.unread"))
}

fn Kept.copies(self) -> List<Text> {
  @keys_of_copies().filter_map(key => Storage.get(:local, key))
}

pub fn Kept.unread_texts(self) -> List<Text> {
  var texts = Set.of(@copies())
  if @still_in_slot() is some(text) { texts.add(text) }
  texts.keys()
}

// Copies the text now, in case something other than the slot writes over it. If there's no room,
// it's still offered from where it is.
pub fn Kept.copy_unread(self) {
  text = @still_in_slot() else return
  if not @copies().has(text) {
    _ = Storage.set(:local, "{@key}.unread.{Random.below(Int.max_value())}", text)
  }
}

pub fn Kept.download(self, text: Str) {
  Files.download(Files.from_bytes("popcorn-cloud-unread-{@name}.txt", "text/plain", text))
}

pub fn Kept.dismiss(self, text: Str) {
  for key in @keys_of_copies() {
    if Storage.get(:local, key) == text { _ = Storage.set(:local, key, none) }
  }

  if @still_in_slot() != text { return }
  _ = Storage.set(:local, @key, none)
  match self {
    :piece => history.keep_piece()
    :earlier => library.keep_earlier_pieces()
  }
}
