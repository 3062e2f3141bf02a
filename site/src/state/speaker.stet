// What the synthesizer is told. It's on another thread and may be slow to listen, so all that
// happens meanwhile is gathered into one update.
import ../audio/synth { Motion, Score, Update }
import ../rules/pass { Pass }
import ../rules/piece { Piece }
import ./current
import ./output { Output }
import ./playhead

// Everything that the synthesizer has to follow.
data Cue { piece: Piece, pass_number: Int, zero_time: MonotonicTime? }

// The synthesizer is `apart` until it joins in, and again if the playhead sets off without it.
type Link = apart | following(told: Cue)

var link = Link.apart
var is_catch_up_due = false

// The pass as it was when the playhead last set off.
var outset = Pass([], 0)

// Where the playhead first stopped, since the last update.
var stopped_at: Int? = none

live cue = Cue {
  piece: current.piece,
  pass_number: playhead.pass_number,
  zero_time: playhead.zero_time,
}

pub live is_following = @link is :following(_)
pub live is_up_to_date = @link is :following(told) and told == @cue and not @is_catch_up_due

pub fn note_start() { @outset = playhead.pass }

pub fn note_stop() {
  if @stopped_at is none { @stopped_at = playhead.pass.now }
}

// Any update makes the sound catch up, so this asks for one even if nothing has changed.
pub fn ask_to_catch_up() { @is_catch_up_due = true }

pub fn leave_behind() { @link = :apart }

// Waits until the synthesizer has taken the update.
pub fn send_update() {
  // This may have waited a while, and in a hidden tab no frame has moved the pass on meanwhile.
  playhead.catch_up()
  update = match @link {
    :apart => joining_in()
    :following(told) => changes_since(told)
  }

  @link = :following(@cue)
  @stopped_at = none
  @is_catch_up_due = false
  _ = await Output.tell(update)
}

// It joins in at the playhead, and what has popped without it isn't heard.
fn joining_in() -> Update {
  Update {
    counted_to: none,
    score: score(),
    pass: playhead.pass.progress(),
    motion: if playhead.is_moving { :play_from(playhead.pass.now) } else { :pause },
  }
}

// It plays on to where the playhead stopped, and sets off where that did, so it skips nothing.
fn changes_since(told: Cue) -> Update {
  from = if playhead.is_moving { @outset } else { playhead.pass }
  motion: Motion = if not playhead.is_moving {
    :pause
  } else if told.zero_time == @cue.zero_time {
    :carry_on
  } else {
    :play_from(from.now)
  }

  Update {
    counted_to: if told.zero_time is none { none } else { @stopped_at else playhead.pass.now },
    score: if told.piece == @cue.piece { none } else { score() },
    pass: if told.pass_number == @cue.pass_number { none } else { from.progress() },
    motion,
  }
}

fn score() -> Score { Score(current.fates, muted: current.muted) }
