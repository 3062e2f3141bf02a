// Where the playhead is, and what has popped in this pass. The page's clock keeps time, so a piece
// still runs where there's no sound. Only state/transport starts, stops or moves it.
import ../rules/pan { Burner }
import ../rules/pass { Pass }
import ../rules/whereabouts { Whereabouts }
import ./current

pub var pass = Pass([], 0)

// This goes up with each new pass, even one for a single pan.
pub var pass_number = 0

// While the playhead moves, this is what the clock would have read at the very start of the piece.
pub var zero_time: MonotonicTime? = none

var whereabouts = Whereabouts()

pub live is_moving = @zero_time is not none

pub fn start() { @zero_time = Clock.monotonic() - Duration.from_ms(@pass.now) }

pub fn stop() {
  catch_up()
  @zero_time = none
}

// Brings the pass up to the clock.
pub fn catch_up() {
  began = @zero_time else return
  advance(min((Clock.monotonic() - began).ms(), current.piece.length_ms()))
}

pub fn advance(ms: Int) { _ = @pass.advance(current.fates, ms) }

pub fn begin_pass(ms: Int) {
  @pass = Pass(current.fates, ms.clamp(0, current.piece.length_ms()))
  @pass_number += 1
}

pub fn begin_pass_for(burner: Burner) {
  @pass.restart_pan(burner, current.fates, @whereabouts)
  @pass_number += 1
}

// This has to see every piece, since a new pass for a pan covers the batches that were tipped out
// of it too.
pub fn locate_batches() { @whereabouts.follow(current.piece) }

task follow_clock {
  run while @is_moving

  loop {
    _ = await Window.next_frame()
    catch_up()
  }
}
