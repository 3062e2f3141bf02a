// Compares the playhead and what's heard with a plain model, while the sound comes late, comes and
// goes, or runs a little behind the page.
import sim
import test_tabs { BrowserTab, role, wait }
import ./ear { Ear, bursts }
import ./helpers { open_with }
import ./rules/batch { Batch }
import ./rules/curve { Curve, Percent }
import ./rules/pan { Pan }
import ./state/output { Output }

with test_tabs, Output = Ear {}

type Step = listen | linger | play_or_pause | skip_to_burst | skip_near_burst | switch_sound | mute
type Steps = List<Step> where it.size == 12

const length_ms = 10_000
const patience_ms = 5000

// Each step is followed by this much time.
const beat_ms = 500

const gold = Batch { corn: :gold, count: 12, coolest: 142, hottest: 142, goes_in: 32 }

const pans = [
  Pan {
    metal: :copper,
    flame: Curve { heights: List.filled(40, Percent(100)) },
    batches: [gold, Batch { ..gold, corn: :ruby, count: 7, goes_in: 36 }],
  },
  Pan {
    metal: :copper,
    flame: Curve { heights: List.filled(34, Percent(0)) + List.filled(6, Percent(100)) },
    batches: [Batch { ..gold, count: 30, goes_in: 0 }],
  },
]

table audible_pops(playhead: Int, is_first_pan_muted: Bool) -> Int {
  8000 | false => 12
  9000 | false => 7
  9999 | _     => 30
  _    | _     => 0
}

type Motion = paused | waiting(until: Int) | moving

// `due` has the clock's time and the size of each burst that has to be heard.
data Model {
  is_looping: Bool,
  has_sound: Bool = true,
  is_muted: Bool = false,
  motion: Motion = :paused,
  clock: Int = 0,
  playhead: Int = 0,
  due: List<(Int, Int)> = [],
}

fn Model.pass_a_millisecond(edit self) {
  if @motion == :moving {
    pops = audible_pops(@playhead, @is_muted)
    if pops > 0 and @has_sound { @due.push((@clock, pops)) }
    @playhead += 1
    if @playhead == length_ms {
      if @is_looping { @playhead = 0 } else { @motion = :paused }
    }
  }

  @clock += 1
  if @motion == :waiting(@clock) { @motion = :moving }
}

fn Model.pass_a_beat(edit self) {
  wait(Duration.from_ms(beat_ms))
  for _ in 0..beat_ms { @pass_a_millisecond() }
}

fn Model.take_step(edit self, tab: BrowserTab, step: Step) {
  match step {
    :listen => {}
    :linger => for _ in 0..8 { @pass_a_beat() }
    :play_or_pause => if @motion == :paused {
      tab.click("Play")
      if @playhead == length_ms { @playhead = 0 }
      @motion = if @has_sound { :moving } else { :waiting(@clock + patience_ms) }
    } else {
      tab.click("Pause")
      @motion = :paused
    }
    :skip_to_burst | :skip_near_burst => {
      @playhead = if step == :skip_to_burst { 9000 } else { 7600 }
      tab.type("Playhead", "{@playhead}")
    }
    :switch_sound => {
      Output.switches.push(@clock)
      wait(0s)
      @has_sound = not @has_sound
      @motion = if @has_sound and @motion != :paused { :moving } else { :paused }
    }
    :mute => {
      tab.click("Mute Pan A")
      @is_muted = not @is_muted
    }
  }
}

// A pop that's cut off by an interruption is heard when the sound is back, and isn't late by that.
fn time_with_sound(from: Int, to: Int, switches: [Int]) -> Int {
  List.filled_by(to - from, i => from + i).count(ms => switches.count(at => at <= ms) % 2 == 0)
}

test "while there's sound, each pop that's counted is heard once, with the playhead" (
  steps: Steps,
  is_looping: Bool,
  starts_late: Bool,
  lag: u8,
) {
  set_time_limit(120s)
  sim.set_max_delay(0s)
  tab = open_with(pans)
  tab.type("Length", "10 s")
  tab.set_frame_rate(10)
  if not is_looping { tab.click("Loop") }

  var model = Model { is_looping }
  if starts_late { model.take_step(tab, :switch_sound) }
  model.take_step(tab, :skip_to_burst)
  for step in [Step.play_or_pause] + steps {
    model.take_step(tab, step)
    model.pass_a_beat()
    expect tab.value("Playhead") == "{model.playhead}"
    expect tab.is_visible(role(:button, "Play")) == (model.motion == :paused)
  }

  // This lets the last pops through.
  if model.motion != :paused { model.take_step(tab, :play_or_pause) }
  if not model.has_sound { model.take_step(tab, :switch_sound) }
  model.pass_a_beat()

  heard = bursts(Output.first_play, Output.updates, switches: Output.switches, lag: lag)
  expect heard.map(it => it.1) == model.due.map(it => it.1)
  for i, (due, _) in model.due {
    expect due <= heard[i].0 and time_with_sound(due, heard[i].0, Output.switches) <= lag
  }
}

test "pops in the last millisecond are heard once in each of twelve passes" {
  sim.set_max_delay(0s)
  is_looping = each(false, true)
  tab = open_with(pans[1..])
  tab.set_frame_rate(10)
  tab.type("Length", "10 s")
  if not is_looping { tab.click("Loop") }
  for pass in 0..12 {
    tab.type("Playhead", "9300")
    if pass == 0 or not is_looping { tab.click("Play") }
    wait(1s)
  }

  expect bursts(Output.first_play, Output.updates, lag: 8)
    == List.filled_by(12, pass => (1000 * pass + 700, 30))
}
