// Pieces that come from elsewhere or go elsewhere: examples, earlier pieces, files and recordings.
import json
import locale
import storage
import worker
import widgets/toasts
import ../audio/recording { record }
import ../audio/synth { Score }
import ../rules/earlier { EarlierPieces, Entry, is_example }
import ../rules/examples { Example }
import ../rules/piece { Piece }
import ./current
import ./history
import ./studio
import ./transport
import ./unread

// The fullest piece is under 20 KB, so there's no need to read a video that was chosen by mistake.
const max_file_size = 100_000

const earlier_key = "earlier"

live earlier = storage.slot(earlier_key, EarlierPieces {}, shows_notice: false)

pub live earlier_pieces = @earlier.value.entries

pub live unread_lists = unread.offers(
  earlier_key,
  text => json.try_decode<EarlierPieces>(text) is not none,
  on.emptied: @earlier.set(@earlier.value),
)

fn set_aside(piece: Piece) {
  if is_example(piece) { return }
  entry = Entry { piece, replaced_at: Clock.now() }
  @earlier.change(it => it.set_aside(entry))
  if @earlier.has_failed {
    toasts.show(
      "This browser couldn't store the piece that you had. To keep it, press Undo and save it as a file.",
      kind: :error,
      duration: 0s,
    )
  }
}

fn open(piece: Piece, name: Str) {
  history.read_kept_piece()
  is_change = not piece.is_same_composition(current.piece)
  if is_change {
    set_aside(current.piece)

    // Undo can bring the old piece into this one's pass, so the two mustn't share any kernels.
    history.step_to(piece.poured_from(studio.new_scoop()))
  }

  transport.seek(0)
  toasts.show(
    if is_change {
      "Opened “{name}”. Undo brings back the piece that you had."
    } else {
      "“{name}” is already open."
    }
  )
}

pub fn open_example(example: Example) { open(example.piece(), example.title) }

pub fn open_earlier(entry: Entry) {
  open(entry.piece, "The piece from {locale.date_time(entry.replaced_at)}")
}

pub action open_file(file: File) {
  restart if running

  text = if Files.size(file) <= max_file_size { await Files.read_text(file) } else { none }
  match json.try_decode<Piece>(text else "") {
    some(piece) => open(piece, Files.name(file))
    none => toasts.show("“{Files.name(file)}” isn't a piece that this page can read.", kind: :error)
  }
}

pub fn save_file() {
  Files.download(
    Files.from_bytes("popcorn-cloud.json", "application/json", json.encode(current.piece))
  )
}

pub action save_recording() {
  skip if running

  (score, seconds) = (Score(current.fates, muted: current.muted), current.piece.seconds)
  match await worker.run(() => record(score, seconds)) {
    some(wav) => Files.download(Files.from_bytes("popcorn-cloud.wav", "audio/wav", wav))
    none => toasts.show("The recording couldn't be made.", kind: :error)
  }
}
