// Playing, pausing and looping: everything that decides when the playhead sets off and stops.
import browser
import widgets/toasts
import ../rules/pan { Burner }
import ../rules/piece { Piece }
import ./current
import ./output { Output, Sound }
import ./playhead
import ./speaker

// The playhead waits this long for the sound.
const patience = 5s

pub var is_playing = false
pub var is_looping = true
var has_played = false
var sound = Sound.stopped

live is_waiting = @is_playing and not playhead.is_moving

// A browser allows sound only after a click or a key press, so this has to be called from one.
pub fn play_or_pause() {
  if @is_playing { return pause() }
  if playhead.pass.now >= current.piece.length_ms() { seek(0) }
  @is_playing = true
  @has_played = true
  if @sound == :running { set_off() }
  wake()
}

fn pause() {
  halt()
  @is_playing = false
}

pub fn toggle_looping() { @is_looping = not @is_looping }

// Begins a new pass from this point.
pub fn seek(ms: Int) {
  was_moving = playhead.is_moving
  halt()
  playhead.begin_pass(ms)
  if was_moving { set_off() }
}

// The playhead starts only here, and stops only in `halt`, so that the speaker hears of each.
fn set_off() {
  if not @is_waiting { return }
  playhead.start()
  speaker.note_start()
}

fn halt() {
  playhead.stop()
  speaker.note_stop()
}

// Every piece comes through here, even the first, so that the pass keeps in step with it.
pub fn change_piece(take changed: Piece) {
  // The pass stands at the last frame, which may be long ago in a hidden tab, and what has popped
  // since then was in the piece as it is now.
  playhead.catch_up()
  before = current.swap(changed)
  playhead.locate_batches()
  if @is_playing { return }

  // An edit while it's paused begins a new pass for the pans that it changed, so that they show its
  // effect.
  if before.seconds != current.piece.seconds { return seek(playhead.pass.now) }
  for burner in Burner.all {
    if before.pans.get(burner) != current.piece.pans.get(burner) { playhead.begin_pass_for(burner) }
  }
}

// The browser may have suspended the sound, as it does for a phone call.
action wake() {
  restart if running

  if await Output.wake() is :silent and @is_playing { play_silently() }
}

task limit_wait {
  run while @is_waiting
  restart on @sound == :failed

  if @sound != :failed { await sleep(patience) }
  play_silently()
}

fn play_silently() {
  toasts.show("This browser wouldn't start the sound, so the piece plays silently.", kind: :warning)
  speaker.leave_behind()
  set_off()
}

task follow_sound {
  run while @has_played

  loop {
    :changed(now) = await Output.wait_for_change(@sound) else continue
    @sound = now
    match @sound {
      :running => speaker.ask_to_catch_up()
      :stopped => pause()
      :failed => return
    }
  }
}

task send_updates {
  loop {
    // The synthesizer can only join in while there's sound.
    await until not speaker.is_up_to_date and (speaker.is_following or @sound == :running)
    had_sound = @sound == :running
    await speaker.send_update()

    // A large score takes a while to hand over, so the sound is only ready now.
    if had_sound and @sound == :running { set_off() }
  }
}

// Sound that skips is late from then on, so it's made to catch up each second.
task keep_in_step {
  run while playhead.is_moving
  restart on playhead.zero_time

  loop {
    await sleep(1s)
    playhead.catch_up()
    speaker.ask_to_catch_up()
  }
}

// The browser may keep a page that's left or frozen. Its sound then stands still, but its clock
// doesn't.
task pause_on_leaving {
  // This event comes to the document, and doesn't go on to the window.
  document.on("freeze", _ => pause())
  window.on("pagehide", _ => pause())
}

// A hidden tab has no frames, so it's a timer that ends the pass.
task end_pass {
  restart on playhead.zero_time, current.piece.seconds

  began = playhead.zero_time else return
  await sleep(max(began + Duration.from_ms(current.piece.length_ms()) - Clock.monotonic(), 0s))

  // A timer may come a little early, so the clock can't be trusted to have reached the end.
  playhead.advance(current.piece.length_ms())
  if @is_looping { return seek(0) }
  pause()

  // The piece may have been shortened from under the playhead.
  if playhead.pass.now > current.piece.length_ms() { seek(playhead.pass.now) }
}
