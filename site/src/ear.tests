// Stands in for the browser's sound. It plays what the page tells it on the real synthesizer.
import ./audio/synth { Synth, Update, skim }
import ./state/output { Output }

// `ms` counts from the first Play.
pub data Told { ms: Int, update: Update }

// The synthesizer takes `start_ms` to start, and takes no update before `busy_until`. At each of
// the `switches`, the browser takes the sound away or gives it back.
pub shared type Ear {
  pub start_ms: Int = 0,
  pub busy_until: Int = 0,
  pub switches: List<Int> = [],
  pub first_play: MonotonicTime? = none,
  pub updates: List<Told> = [],
}

pub Ear is Output {
  fn wake(self) -> Output.wake { :awake }

  fn wait_for_sound(edit self) -> Output.wait_for_sound {
    if @first_play is none { @first_play = Clock.monotonic() }

    // To a fake's caller, :timed_out means "not yet", and the page goes on meanwhile.
    ms = ms_since(@first_play)
    if ms >= @start_ms and is_on(@switches, ms) { :running } else { :timed_out }
  }

  fn wait_for_interruption(self) -> Output.wait_for_interruption {
    if is_on(@switches, ms_since(@first_play)) { :timed_out } else { :interrupted }
  }

  fn tell(edit self, update: Update) -> Output.tell {
    if ms_since(@first_play) < @busy_until { return :timed_out }
    @updates.push(Told { ms: ms_since(@first_play), update })
    :told
  }
}

fn is_on(switches: [Int], ms: Int) -> Bool { switches.count(at => at <= ms) % 2 == 0 }

fn ms_since(first_play: MonotonicTime?) -> Int {
  (Clock.monotonic() - (first_play else panic("Play hasn't been pressed"))).ms()
}

// Each millisecond since the first Play in which pops were heard, and how many there were. The
// synthesizer sets off `lag` milliseconds after it's told to, and so runs that far behind. At each
// of the `stalls`, the sound stands still or goes on again, and the page gets no notice.
pub fn bursts(
  first_play: MonotonicTime?,
  updates: [Told],
  switches: [Int] = [],
  lag: Int = 0,
  stalls: [Int] = [],
) -> List<(Int, Int)> {
  // At this rate, a frame is a millisecond.
  var synth = Synth(1000), next = 0, sets_off = 0, heard = Map<Int, Int>()
  for ms in 0..ms_since(first_play) {
    while updates.get(next) is some(told) and told.ms <= ms {
      if told.update.motion is :play_from(_) { sets_off = ms + lag }
      synth.follow(told.update)
      next += 1
    }

    if not is_on(switches, ms) or not is_on(stalls, ms) { continue }
    frames = if ms < sets_off { 0 } else { 1 }
    for _ in skim(edit synth, frames) { heard.get_or_insert(ms, 0) += 1 }
  }

  heard.map((ms, pops) => (ms, pops))
}
