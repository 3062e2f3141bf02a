// Playing, pausing and looping. The page's clock keeps time, so a piece still runs where there's no
// sound.
import browser
import ../rules/pan { Burner }
import ../rules/pass { Pass }
import ../rules/piece { Piece }
import ../rules/whereabouts { Whereabouts }
import ./studio

pub var pass = Pass([], 0)
pub var pass_number = 0
pub var is_playing = false
pub var is_looping = true
var whereabouts = Whereabouts()

// While the playhead moves, this is what the clock would have read at the very start of the pass.
pub var origin: MonotonicTime? = none

// The pass as it was when the playhead last set off or jumped.
pub var outset = Pass([], 0)

// Where the playhead first stopped or jumped from, since the last call of `take_reach`.
var first_stop: Int? = none

pub live is_moving = @origin is not none
pub live is_waiting = @is_playing and not @is_moving

// The playhead waits for `set_off`.
pub fn play() {
  if @pass.now >= studio.piece.length_ms() { seek(0) }
  @is_playing = true
}

pub fn set_off() {
  if @is_waiting { start_clock() }
}

pub fn pause() {
  end_stretch()
  @origin = none
  @is_playing = false
}

pub fn toggle_looping() { @is_looping = not @is_looping }

// Begins a new pass from this point.
pub fn seek(ms: Int) {
  end_stretch()
  @pass = Pass(studio.fates, ms.clamp(0, studio.piece.length_ms()))
  @pass_number += 1
  if @is_moving { start_clock() }
}

// An edit while it's paused begins a new pass for the pans that it changed, so that they show its
// effect.
pub fn follow_edit(before: Piece) {
  @whereabouts.follow(before)
  @whereabouts.follow(studio.piece)
  if @is_playing { return }
  if before.seconds != studio.piece.seconds { return seek(@pass.now) }
  for burner in Burner.all {
    if before.pans.get(burner) == studio.piece.pans.get(burner) { continue }
    @pass.restart_pan(burner, studio.fates, @whereabouts)
    @pass_number += 1
  }
}

fn start_clock() {
  @origin = Clock.monotonic() - Duration.from_ms(@pass.now)
  @outset = @pass
}

// Brings the pass up to the clock.
pub fn catch_up() {
  began = @origin else return
  _ = @pass.advance(studio.fates, min((Clock.monotonic() - began).ms(), studio.piece.length_ms()))
}

fn end_stretch() {
  catch_up()
  if @first_stop is none { @first_stop = @pass.now }
}

// How far the playhead has gone without a break, from where it was at the last call.
pub fn take_reach() -> Int { @first_stop.take() else @pass.now }

task follow_clock {
  run while @is_moving

  loop {
    _ = await Window.next_frame()
    catch_up()
  }
}

// The browser may keep a page that's left or frozen. Its sound then stands still, but its clock
// doesn't.
task pause_on_leaving {
  // This event comes to the document, and doesn't go on to the window.
  document.on("freeze", _ => pause())
  loop {
    await Window.wait_for(["pagehide"])
    pause()
  }
}

// A hidden tab has no frames, so it's a timer that ends the pass.
task end_pass {
  restart on @origin, studio.piece.seconds

  began = @origin else return
  await sleep(max(began + Duration.from_ms(studio.piece.length_ms()) - Clock.monotonic(), 0s))

  // A timer may come a little early, so the clock can't be trusted to have reached the end.
  _ = @pass.advance(studio.fates, studio.piece.length_ms())
  if @is_looping { return seek(0) }
  pause()

  // The piece may have been shortened from under the playhead.
  if @pass.now > studio.piece.length_ms() { seek(@pass.now) }
}
