// Compares the playhead and what's heard with a plain model, while the sound comes late, comes and
// goes, stalls, or runs a little behind the page.
import test_tabs { BrowserTab, role, wait }
import ./ear { Ear, heard_pops, open_timed }
import ./rules/batch { Batch }
import ./rules/pan { Pan }
import ./rules/sample_pans { full_flame_for }
import ./state/output { Output }

with test_tabs, Output = Ear {}

type Step =
  | listen
  | linger
  | play_or_pause
  | skip_to_burst
  | skip_near_burst
  | switch_sound
  | switch_stall
  | mute

type Steps = List<Step> where it.size == 12

const length_ms = 10_000
const patience_ms = 5000
const tenth_ms = 100

// Each step is followed by this much time.
const beat_ms = 500

const gold = Batch { corn: :gold, count: 12, coolest: 142, hottest: 142, goes_in: 32 }

const pans = [
  Pan {
    metal: :copper,
    flame: full_flame_for(40),
    batches: [gold, Batch { ..gold, corn: :ruby, count: 7, goes_in: 36 }],
  },
  Pan {
    metal: :copper,
    flame: full_flame_for(6, after: 34),
    batches: [Batch { ..gold, count: 30, goes_in: 0 }],
  },
]

table audible_pops(playhead: Int, is_first_pan_muted: Bool) -> Int {
  8000 | false => 12
  9000 | false => 7
  9999 | _     => 30
  _    | _     => 0
}

type Motion = paused | waiting(until: Int) | moving

// Pops that have been counted but not yet heard, and how far the playhead has gone since.
data Missed { pops: Int, behind: Int = 0 }

// The playhead last set off or jumped at `set_off_at`, and the sound does so `lag` later. The sound
// is now `sound_behind` the playhead. `heard` has each sound's time and its number of pops.
data Model {
  is_looping: Bool,
  lag: Int,
  has_sound: Bool = true,
  is_muted: Bool = false,
  motion: Motion = :paused,
  clock: Int = 0,
  playhead: Int = 0,
  set_off_at: Int = 0,
  sound_sets_off_at: Int = 0,
  sound_behind: Int = 0,
  stalls: List<Int> = [],
  missed: List<Missed> = [],
  heard: List<(Int, Int)> = [],
}

fn Model.catch_up(edit self) {
  @missed.retain(it => it.behind <= tenth_ms)
  @sound_behind = 0
}

fn Model.set_off(edit self) {
  @motion = :moving
  @set_off_at = @clock
  if @has_sound { @sound_sets_off_at = @clock + @lag }
}

fn Model.pause(edit self) {
  @catch_up()
  @motion = :paused
}

fn Model.jump(edit self, ms: Int) {
  @catch_up()
  @playhead = ms
  if @motion == :moving { @set_off() }
}

// The sound plays what it has reached, unless it's standing still.
fn Model.sound_a_millisecond(edit self) {
  is_running = @has_sound and @stalls.size % 2 == 0
  if @motion == :moving and @has_sound {
    counted = audible_pops(@playhead, @is_muted)
    if counted > 0 { @missed.push(Missed { pops: counted }) }
    for edit it in @missed { it.behind += 1 }
    if not is_running or @clock < @sound_sets_off_at { @sound_behind += 1 }
  }

  if not is_running { return }
  pops = @missed.filter(it => it.behind > @sound_behind).sum(it => it.pops)
  if pops > 0 { @heard.push((@clock, pops)) }
  @missed.retain(it => it.behind <= @sound_behind)
}

fn Model.pass_a_millisecond(edit self) {
  @sound_a_millisecond()
  @clock += 1
  if @motion == :moving {
    @playhead += 1
    if (@clock - @set_off_at) % 1000 == 0 { @catch_up() }
    if @playhead == length_ms {
      if @is_looping { @jump(0) } else { @pause() }
    }
  }

  if @motion == :waiting(@clock) { @set_off() }
}

fn Model.pass_a_beat(edit self) {
  wait(Duration.from_ms(beat_ms))
  for _ in 0..beat_ms { @pass_a_millisecond() }
}

fn Model.take_step(edit self, tab: BrowserTab, step: Step) {
  match step {
    :listen => {}
    :linger => for _ in 0..8 { @pass_a_beat() }
    :play_or_pause => if @motion == :paused {
      tab.click("Play")
      if @playhead == length_ms { @playhead = 0 }
      if @has_sound { @set_off() } else { @motion = :waiting(@clock + patience_ms) }
    } else {
      tab.click("Pause")
      @pause()
    }
    :skip_to_burst | :skip_near_burst => {
      ms = if step == :skip_to_burst { 9000 } else { 7600 }
      tab.type("Playhead", "{ms}")
      if ms != @playhead { @jump(ms) }
    }
    :switch_sound => {
      Output.switches.push(@clock)
      wait(0s)
      @has_sound = not @has_sound
      if not @has_sound {
        @pause()
      } else if @motion == :moving {
        @sound_sets_off_at = @clock + @lag
      } else if @motion != :paused {
        @set_off()
      }
    }
    :switch_stall => @stalls.push(@clock)
    :mute => {
      tab.click("Mute Pan A")
      @catch_up()
      @is_muted = not @is_muted
    }
  }
}

test "while there's sound, each pop that's counted is heard once, unless a stall skips it" (
  steps: Steps,
  is_looping: Bool,
  starts_late: Bool,
  lag: u8,
) {
  set_time_limit(120s)
  tab = open_timed(pans, seconds: 10, frame_rate: 10)
  if not is_looping { tab.click("Loop") }

  var model = Model { is_looping, lag }
  if starts_late { model.take_step(tab, :switch_sound) }
  model.take_step(tab, :skip_to_burst)
  for step in [Step.play_or_pause] + steps {
    model.take_step(tab, step)
    model.pass_a_beat()
    expect tab.value("Playhead") == "{model.playhead}"
    expect tab.is_visible(role(:button, "Play")) == (model.motion == :paused)
  }

  // This lets the last pops through.
  if model.motion != :paused { model.take_step(tab, :play_or_pause) }
  if not model.has_sound { model.take_step(tab, :switch_sound) }
  if model.stalls.size % 2 == 1 { model.take_step(tab, :switch_stall) }
  model.pass_a_beat()

  expect model.heard == heard_pops(lag: lag, stalls: model.stalls)
}

test "pops in the last millisecond are heard once in each of twelve passes" {
  is_looping = each(false, true)
  tab = open_timed(pans[1..], seconds: 10, frame_rate: 10)
  if not is_looping { tab.click("Loop") }
  for pass in 0..12 {
    tab.type("Playhead", "9300")
    if pass == 0 or not is_looping { tab.click("Play") }
    wait(1s)
  }

  expect heard_pops(lag: 8) == List.filled_by(12, pass => (1000 * pass + 700, 30))
}
