// Turns a pass into samples. It uses nothing of the browser's, so it can be tested like any rule.
import ../rules/forecast { Fate }
import ../rules/pan { Burner }
import ../rules/pass { Pass, Progress }
import ./crowd { gain_among, thin_out }
import ./pop { Pop }
import ./room { Room }

// The kernels that pop, in order. A muted pan's kernels still pop, though nobody hears them.
pub data Score { pops: List<Fate>, muted: List<Burner> } where pops.is_sorted_by(pop_time)

pub fn Score.new(fates: [Fate], muted: [Burner] = []) -> Score {
  // allow(slow-guard): checking the order takes far less than sorting does.
  Score { pops: fates.filter(fate => fate.at is not none).sorted_by(pop_time), muted }
}

fn pop_time(fate: Fate) -> Int { fate.at else panic("a score has only kernels that pop") }

fn Score.count_before(self, ms: Int) -> Int { @pops.partition_point(fate => pop_time(fate) < ms) }

// Missed pops are struck all at once, so those that are further behind are skipped, or a stall
// would end in a bang.
const max_behind_ms = 100

// `behind_ms` is how far the playhead has gone since the pop, even through a loop or a jump.
data Missed { fate: Fate, behind_ms: Int }

// `rate` is the number of frames in a second, and `frame` is how far into the piece it has played.
// The page has counted the `overdue` pops, which it has yet to strike.
pub type Synth {
  rate: Int,
  room: Room,
  score: Score,
  pass: Pass,
  is_playing: Bool = false,
  frame: Int = 0,
  overdue: List<Missed> = [],
  ringing: List<Pop> = [],
}

pub fn Synth.new(rate: Int) -> Synth {
  Synth { rate, room: Room(F64(rate)), score: Score([]), pass: Pass([], 0) }
}

pub type Motion = pause | play_from(Int) | carry_on

// What has changed on the page. A `score` or a `pass` that's none is as it was. If the
// synth was playing, `counted_to` is how far the page had got before the change.
pub data Update { counted_to: Int?, score: Score?, pass: Progress?, motion: Motion }

// Takes a whole update at once, so that it never plays half of a change.
pub fn Synth.follow(edit self, update: Update) {
  if update.counted_to is some(ms) { @catch_up(ms) }
  if update.score is some(score) { @load(score) }
  if update.pass is some(progress) { @begin(Pass.resume(progress)) }
  match update.motion {
    :pause => @pause()
    :play_from(ms) => @play_from(ms)
    :carry_on => {}
  }
}

// The synth runs a little behind the page, so any change could cut off pops that have been counted.
// The pass remembers those that it skips, so they aren't heard later either.
fn Synth.catch_up(edit self, ms: Int) {
  // If the sound is standing still, the pops from the last update haven't been struck yet.
  for edit missed in @overdue { missed.behind_ms += max(ms - @pass.now, 0) }
  for fate in @pop_until(ms) {
    @overdue.push(Missed { fate, behind_ms: ms - pop_time(fate) })
  }

  @overdue.retain(missed => missed.behind_ms <= max_behind_ms)
  @frame = max(@frame, ms * @rate / 1000)
}

// Changes the score without beginning a new pass.
pub fn Synth.load(edit self, take score: Score) { @score = score }

pub fn Synth.begin(edit self, take pass: Pass) {
  @frame = pass.now * @rate / 1000
  @pass = pass
}

// The pass lasts through a pause, so nothing pops twice if the synth had run ahead of the page.
// What the page has played without it is skipped in silence.
pub fn Synth.play_from(edit self, ms: Int) {
  _ = @pass.advance(@score.pops, ms)
  @frame = ms * @rate / 1000
  @is_playing = true
}

// What's ringing is left to die away.
pub fn Synth.pause(edit self) { @is_playing = false }

// Writes the next block of samples, which alternate left and right.
pub fn Synth.fill(edit self, edit block: [F32]) {
  block.fill(0.0)
  for edit pop in @ringing { pop.ring(edit block) }

  for (fate, delay) in @advance(block.size / 2) { @strike(fate, edit block[(2 * delay)..]) }

  @ringing.retain(pop => not pop.is_over())
  thin_out(edit @ringing)
  @room.echo(edit block)
  for edit sample in block { sample = soft_clip(sample) }
}

// Moves the pass on, and returns the pops that are to be heard in those frames, each with the
// frame that it begins at.
fn Synth.advance(edit self, frames: Int) -> List<(Fate, Int)> {
  var strikes = replace(edit @overdue, []).map(missed => (missed.fate, 0))
  if not @is_playing { return strikes }
  start = @frame
  @frame += frames
  for fate in @pop_until((@frame * 1000).ceil_div(@rate)) {
    strikes.push((fate, max(pop_time(fate) * @rate / 1000 - start, 0)))
  }

  strikes
}

fn Synth.pop_until(edit self, ms: Int) -> List<Fate> {
  to = max(ms, @pass.now)
  due = @score.pops[@score.count_before(@pass.now)..@score.count_before(to)]
  @pass.advance(due, to).filter(fate => not @score.muted.has(fate.burner))
}

fn Synth.strike(edit self, fate: Fate, edit block: [F32]) {
  var pop = Pop(fate, gain_among(@ringing.size), F64(@rate))
  pop.ring(edit block)
  @ringing.push(pop)
}

// Leaves quiet samples as they are, and bends loud ones so that they stay between -1 and 1.
fn soft_clip(sample: F32) -> F32 { sample / (1.0 + sample * sample).sqrt() }
