// Keeps the synthesizer in step with the transport and the piece.
import widgets/toasts
import ../audio/synth { Motion, Score, Update }
import ../rules/piece { Piece }
import ./output { Output }
import ./studio
import ./transport

// Everything that the synthesizer has to follow.
data Cue { piece: Piece, pass_number: Int, origin: MonotonicTime? }

var has_played = false

live cue = Cue { piece: studio.piece, pass_number: transport.pass_number, origin: transport.origin }

// A browser allows sound only after a click or a key press, so this has to be called from one.
pub fn play_or_pause() {
  transport.toggle_playing()
  if not transport.is_playing { return }
  @has_played = true
  wake()
}

// The browser may have suspended the sound, as it does for a phone call.
action wake() {
  restart if running

  if await Output.wake() is :silent { report_silence() }
}

fn report_silence() {
  toasts.show("This browser wouldn't start the sound, so the piece plays silently.", kind: :warning)
}

task perform {
  run while @has_played

  if await Output.wait_for_synth() is not :running { return report_silence() }

  // The tab may have been hidden meanwhile, and then no frame has moved the pass on.
  transport.catch_up()

  var told: Cue? = none
  loop {
    await until told != @cue
    next = copy @cue
    score = if told?.piece == next.piece {
      none
    } else {
      some(Score(studio.fates, muted: studio.muted))
    }

    pass = if told?.pass_number == next.pass_number {
      none
    } else {
      some(transport.pass.progress())
    }

    motion: Motion = if not transport.is_playing {
      :pause
    } else if told?.origin == next.origin {
      :carry_on
    } else {
      :play_from(transport.pass.now)
    }

    told = next
    _ = await Output.tell(Update { score, pass, motion })
  }
}
