// Keeps the synthesizer in step with the transport and the piece.
import widgets/toasts
import ../audio/synth { Motion, Score, Update }
import ../rules/piece { Piece }
import ./output { Output }
import ./studio
import ./transport

// The playhead waits this long for the sound.
const patience = 5s

type Sound = stopped | running | failed

// Everything that the synthesizer has to follow. It's kept paused while there's no sound.
data Cue { piece: Piece, pass_number: Int, sound: Sound, checks: Int, origin: MonotonicTime? }

var has_played = false
var sound = Sound.stopped
var checks = 0

// The pass has gone on without the synthesizer.
var is_left_behind = false

live cue = Cue {
  piece: studio.piece,
  pass_number: transport.pass_number,
  sound: @sound,
  checks: @checks,
  origin: if @sound == :running { transport.origin } else { none },
}

// A browser allows sound only after a click or a key press, so this has to be called from one.
pub fn play_or_pause() {
  if transport.is_playing { return transport.pause() }
  transport.play()
  if @sound == :running { transport.set_off() }
  @has_played = true
  wake()
}

// The browser may have suspended the sound, as it does for a phone call.
action wake() {
  restart if running

  if await Output.wake() is :silent and transport.is_playing { play_silently() }
}

task limit_wait {
  run while transport.is_waiting
  restart on @sound == :failed

  if @sound != :failed { await sleep(patience) }
  play_silently()
}

fn play_silently() {
  toasts.show("This browser wouldn't start the sound, so the piece plays silently.", kind: :warning)
  @is_left_behind = true
  transport.set_off()
}

task follow_sound {
  run while @has_played

  while await Output.wait_for_sound() is :running {
    @sound = :running
    _ = await Output.wait_for_interruption()
    @sound = :stopped
    transport.pause()
  }

  @sound = :failed
}

// Sound that skips is late from then on. Any update makes it catch up, so there's one each second.
task check_step {
  run while transport.is_moving
  restart on transport.origin

  loop {
    await sleep(1s)
    transport.catch_up()
    @checks += 1
  }
}

task perform {
  await until @sound == :running

  var told: Cue? = none
  loop {
    await until told != @cue
    next = copy @cue
    if next.sound == :running and @is_left_behind {
      @is_left_behind = false
      told = none
    }

    // This may have waited a while, and in a hidden tab no frame has moved the pass on meanwhile.
    transport.catch_up()
    _ = await Output.tell(update_between(told, next))
    told = next

    // A large score takes a while to hand over, so the sound is only ready now.
    if next.sound == :running and @sound == :running { transport.set_off() }
  }
}

fn update_between(told: Cue?, next: Cue) -> Update {
  reach = transport.take_reach()
  counted_to = if told?.origin is none { none } else { some(reach) }

  score = if told?.piece == next.piece {
    none
  } else {
    some(Score(studio.fates, muted: studio.muted))
  }

  // Unless it's joining in, the synthesizer sets off where the playhead did, and skips nothing.
  from = if told is none or next.origin is none { transport.pass } else { transport.outset }
  pass = if told?.pass_number == next.pass_number { none } else { some(from.progress()) }

  motion: Motion = if next.origin is none {
    :pause
  } else if told?.origin == next.origin {
    :carry_on
  } else {
    :play_from(from.now)
  }

  Update { counted_to, score, pass, motion }
}
