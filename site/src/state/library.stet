// Pieces that come from elsewhere or go elsewhere: examples, files and recordings.
import json
import worker
import widgets/toasts
import ../audio/recording { record }
import ../audio/synth { Score }
import ../rules/examples { Example }
import ../rules/piece { Piece }
import ./studio
import ./transport

// The fullest piece is under 20 KB, so there's no need to read a video that was chosen by mistake.
const max_file_size = 100_000

fn open(piece: Piece, name: Str) {
  is_change = not piece.is_same_composition(studio.piece)

  // Undo can bring the old piece into this one's pass, so the two mustn't share any kernels.
  if is_change { studio.replace_piece(piece.poured_from(studio.new_scoop())) }
  transport.seek(0)
  toasts.show(
    if is_change {
      "Opened “{name}”. Undo brings back the piece that you had."
    } else {
      "“{name}” is already open."
    }
  )
}

pub fn open_example(example: Example) { open(example.piece(), example.title) }

pub action open_file(file: File) {
  restart if running

  text = if Files.size(file) <= max_file_size { await Files.read_text(file) } else { none }
  match json.try_decode<Piece>(text else "") {
    some(piece) => open(piece, Files.name(file))
    none => toasts.show("“{Files.name(file)}” isn't a piece that this page can read.", kind: :error)
  }
}

pub fn save_file() {
  Files.download(
    Files.from_bytes("popcorn-cloud.json", "application/json", json.encode(studio.piece))
  )
}

pub action save_recording() {
  skip if running

  (score, seconds) = (Score(studio.fates, muted: studio.muted), studio.piece.seconds)
  match await worker.run(() => record(score, seconds)) {
    some(wav) => Files.download(Files.from_bytes("popcorn-cloud.wav", "audio/wav", wav))
    none => toasts.show("The recording couldn't be made.", kind: :error)
  }
}
