// Runs the synthesizer off the page's thread, and keeps it in step with the transport and the
// piece.
import browser
import sound
import widgets/toasts
import ../audio/synth { Score, Synth }
import ../rules/piece { Piece }
import ./studio
import ./transport

// Everything that the synthesizer has to follow.
data Cue { piece: Piece, pass_number: Int, origin: MonotonicTime? }

var audio: AudioContext? = none

live cue = Cue { piece: studio.piece, pass_number: transport.pass_number, origin: transport.origin }

// A browser allows sound only after a click or a key press, so this has to be called from one.
pub fn play_or_pause() {
  transport.toggle_playing()
  if not transport.is_playing { return }
  if not window.supports("AudioContext") { return report_silence() }
  if @audio is none { @audio = AudioContext() }
  wake()
}

// The browser may have suspended the sound, as it does for a phone call.
action wake() {
  restart if running

  context = @audio else return
  await context.resume() catch _ { report_silence() }
}

fn report_silence() {
  toasts.show("This browser wouldn't start the sound, so the piece plays silently.", kind: :warning)
}

task perform {
  run while @audio is not none

  context = @audio else return
  rate = context.sample_rate.to_int_clamped()
  var (node, synth, _) = await sound.keep_ahead(context, () => Synth(rate), Synth.fill, channels: 2)
    else return report_silence()
  node.connect(context.destination)

  var told: Cue? = none
  loop {
    await until told != @cue
    next = copy @cue
    score = if told?.piece == next.piece {
      none
    } else {
      some(Score(studio.fates, muted: studio.muted))
    }

    pass = if told?.pass_number == next.pass_number { none } else { some(transport.pass) }
    from = if told?.origin == next.origin { none } else { some(transport.pass.now) }
    is_playing = transport.is_playing
    told = next

    // It's told only what has changed, and all at once, so that it never plays half of a change.
    await synth.run((edit it) => {
      if score is some(changed) { it.load(changed) }
      if pass is some(fresh) { it.begin(fresh) }
      if not is_playing { it.pause() } else if from is some(ms) { it.play_from(ms) }
    })
  }
}
