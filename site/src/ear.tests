// Stands in for the browser's sound. It plays what the page tells it on the real synthesizer.
import sim
import test_tabs { BrowserTab }
import ./audio/synth { Synth, Update, skim }
import ./helpers { open_with }
import ./rules/pan { Pan }
import ./rules/piece { Seconds }
import ./state/output { Output, Sound }

// This lets the helpers below read the fields of their caller's Ear.
with Output = Ear {}

// `ms` counts from the first Play.
pub data Told { ms: Int, update: Update }

// The synthesizer takes `start_ms` to start, and takes no update before `busy_until`. At each of
// the `switches`, the browser takes the sound away or gives it back.
pub shared type Ear {
  pub start_ms: Int = 0,
  pub busy_until: Int = 0,
  pub switches: List<Int> = [],
  pub first_play: MonotonicTime? = none,
  pub updates: List<Told> = [],
}

pub Ear is Output {
  fn wake(self) -> Output.wake { :awake }

  fn wait_for_change(edit self, was: Sound) -> Output.wait_for_change {
    if @first_play is none { @first_play = Clock.monotonic() }
    ms = ms_since(@first_play)
    now: Sound = if ms >= @start_ms and is_on(@switches, ms) { :running } else { :stopped }

    // To a fake's caller, :timed_out means "not yet", and the page goes on meanwhile.
    if now == was { :timed_out } else { :changed(now) }
  }

  fn tell(edit self, update: Update) -> Output.tell {
    if ms_since(@first_play) < @busy_until { return :timed_out }
    @updates.push(Told { ms: ms_since(@first_play), update })
    :told
  }
}

// A browser that refuses sound, so the piece plays silently at once. It's far cheaper than an Ear
// for a test that runs in Chromium.
pub data NoSound {}

pub NoSound is Output {
  fn wake(self) -> Output.wake { :awake }
  fn wait_for_change(self, _was: Sound) -> Output.wait_for_change { :changed(:failed) }
  fn tell(self, _update: Update) -> Output.tell { panic("there's no sound") }
}

fn is_on(switches: [Int], ms: Int) -> Bool { switches.count(at => at <= ms) % 2 == 0 }

fn ms_since(first_play: MonotonicTime?) -> Int {
  (Clock.monotonic() - (first_play else panic("Play hasn't been pressed"))).ms()
}

// A simulation answers each call of a port a little late, so the Ear's clock would gain on the
// page's. A test that times anything while the Ear is listening has to call this first.
pub fn keep_exact_time() { sim.set_max_delay(0s) }

// Opens the page for a test that times it. Few frames make a long wait cheap.
pub fn open_timed(pans: [Pan], seconds: Seconds = 20, frame_rate: Int = 2) -> BrowserTab {
  keep_exact_time()
  tab = open_with(pans, seconds: seconds)
  tab.set_frame_rate(frame_rate)
  tab
}

// What has been heard, as in "30 at 1634, 12 at 4183".
pub fn heard(lag: Int = 0, stalls: [Int] = []) -> Text {
  heard_pops(lag: lag, stalls: stalls).map(((ms, pops)) => "{pops} at {ms}").join(", ")
}

// Each millisecond since the first Play in which pops were heard, and how many there were. The
// synthesizer sets off `lag` milliseconds after it's told to, and so runs that far behind. At each
// of the `stalls`, the sound stands still or goes on again, and the page gets no notice.
pub fn heard_pops(lag: Int = 0, stalls: [Int] = []) -> List<(Int, Int)> {
  (first_play, updates, switches) = (Output.first_play, Output.updates, Output.switches)

  // At this rate, a frame is a millisecond.
  var synth = Synth(1000), next = 0, sets_off = 0, struck = Map<Int, Int>()
  for ms in 0..ms_since(first_play) {
    while updates.get(next) is some(told) and told.ms <= ms {
      if told.update.motion is :play_from(_) { sets_off = ms + lag }
      synth.follow(told.update)
      next += 1
    }

    if not is_on(switches, ms) or not is_on(stalls, ms) { continue }
    frames = if ms < sets_off { 0 } else { 1 }
    for _ in skim(edit synth, frames) { struck.get_or_insert(ms, 0) += 1 }
  }

  struck.map((ms, pops) => (ms, pops))
}
