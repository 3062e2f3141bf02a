// Compares what's heard, counted and flashed with a plain model of a pan that has two batches. The
// model knows nothing of a second pan, so nothing that's done to that one may make a difference.
import test_tabs { BrowserTab, wait }
import ./ear { Ear, heard_pops, open_timed }
import ./helpers { count_flashes, set_metal, text_of }
import ./rules/batch { Corn }
import ./rules/pan { Pan }
import ./rules/sample_pans { gold_then_ruby }
import ./state/output { Output }

with test_tabs, Output = Ear {}

type Step = listen | play_or_pause | rewind | skip_ahead | mute | swap_metal | undo

data Turn { step: Step, also_edits_other_pan: Bool }

type Turns = List<Turn> where it.size == 10

const length_ms = 10_000

// Each step is followed by this much time, so it comes right on a frame, and never just as a loop
// ends.
const beat_ms = 1500
const frame_ms = 100
const flash_ms = 160

// When each batch pops over a full flame.
table Lot | corn: Corn | count: Int | in_copper: Int | in_steel: Int {
  gold    | :gold      | 30         | 1634           | 3337
  ruby    | :ruby      | 12         | 4183           | 8549
}

data Setup { is_steel: Bool = false, is_muted: Bool = false }

// `popped` has the time at which each lot popped in this pass.
data Model {
  setup: Setup = Setup {},
  past: List<Setup> = [],
  is_playing: Bool = true,
  clock: Int = 0,
  playhead: Int = 0,
  popped: Map<Lot, Int> = Map(),
  heard: List<(Int, Int)> = [],
}

fn Model.pop_time(self, lot: Lot) -> Int {
  if @setup.is_steel { lot.in_steel } else { lot.in_copper }
}

fn Model.begin_pass(edit self, ms: Int) {
  @playhead = ms
  @popped = Map.of(Lot.all.filter(lot => @pop_time(lot) < ms), lot => (lot, @pop_time(lot)))
}

fn Model.set_up(edit self, setup: Setup) {
  if setup == @setup { return }
  @setup = setup
  if not @is_playing { @begin_pass(@playhead) }
}

fn Model.pass_a_millisecond(edit self) {
  if @is_playing {
    for lot in Lot.all {
      if @pop_time(lot) != @playhead or @popped.has(lot) { continue }
      @popped[lot] = @playhead
      if not @setup.is_muted { @heard.push((@clock, lot.count)) }
    }

    @playhead += 1
    if @playhead == length_ms { @begin_pass(0) }
  }

  @clock += 1
}

fn Model.flashes(self, lot: Lot) -> Int {
  if @popped.get(lot) is some(ms) and @playhead - ms <= flash_ms { lot.count } else { 0 }
}

fn Model.take_step(edit self, tab: BrowserTab, step: Step) {
  match step {
    :listen => {}
    :play_or_pause => {
      tab.click(if @is_playing { "Pause" } else { "Play" })
      @is_playing = not @is_playing
    }
    :rewind => {
      tab.click("Back to the start")
      @begin_pass(0)
    }
    :skip_ahead => {
      tab.type("Playhead", "7700")
      @begin_pass(7700)
    }
    :mute => {
      tab.click("Mute Pan A")
      @past.push(@setup)
      @set_up(Setup { ..@setup, is_muted: not @setup.is_muted })
    }
    :swap_metal => {
      set_metal(tab, if @setup.is_steel { :copper } else { :steel })
      @past.push(@setup)
      @set_up(Setup { ..@setup, is_steel: not @setup.is_steel })
    }
    :undo => if @past.pop() is some(setup) {
      tab.click("Undo")
      @set_up(setup)
    }
  }
}

// This leaves a step to undo, which makes no difference either.
fn Model.edit_other_pan(edit self, tab: BrowserTab) {
  tab.click("Mute Pan B")
  tab.click("Set up Pan A")
  @past.push(@setup)
}

test "each kernel that's counted as popped is heard once, unless it's muted" (turns: Turns) {
  set_time_limit(120s)
  tab = open_timed([gold_then_ruby, Pan {}], seconds: 10, frame_rate: 1000 / frame_ms)
  tab.click("Play")

  var model = Model {}
  for turn in turns {
    model.take_step(tab, turn.step)
    if turn.also_edits_other_pan { model.edit_other_pan(tab) }
    for _ in 0..(beat_ms / frame_ms) {
      wait(Duration.from_ms(frame_ms))
      for _ in 0..frame_ms { model.pass_a_millisecond() }
      if not model.is_playing { continue }
      for lot in Lot.all { expect count_flashes(tab, lot.corn) == model.flashes(lot) }
    }

    popped = model.popped.keys().sum(lot => lot.count)
    expect text_of(tab, "#pan-a .tally b") == "{popped} | {42 - popped} | 42"
  }

  expect heard_pops() == model.heard
}
