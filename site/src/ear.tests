// Stands in for the browser's sound. It plays what the page tells it on the real synthesizer.
import ./audio/synth { Synth, Update, skim }
import ./state/output { Output }

// `ms` counts from the first Play.
pub data Told { ms: Int, update: Update }

// The synthesizer takes `start_ms` to start.
pub shared type Ear {
  pub start_ms: Int = 0,
  pub first_play: MonotonicTime? = none,
  pub updates: List<Told> = [],
}

pub Ear is Output {
  fn wake(self) -> Output.wake { :awake }

  fn wait_for_synth(edit self) -> Output.wait_for_synth {
    if @first_play is none { @first_play = Clock.monotonic() }

    // To a fake's caller, :timed_out means "not yet", and the page goes on meanwhile.
    if ms_since(@first_play) < @start_ms { :timed_out } else { :running }
  }

  fn tell(edit self, update: Update) -> Output.tell {
    @updates.push(Told { ms: ms_since(@first_play), update })
    :told
  }
}

fn ms_since(first_play: MonotonicTime?) -> Int {
  (Clock.monotonic() - (first_play else panic("Play hasn't been pressed"))).ms()
}

// Each millisecond since the first Play in which pops were heard, and how many there were.
pub fn bursts(first_play: MonotonicTime?, updates: [Told]) -> List<(Int, Int)> {
  // At this rate, a frame is a millisecond.
  var synth = Synth(1000), next = 0, heard = Map<Int, Int>()
  for ms in 0..ms_since(first_play) {
    while updates.get(next) is some(told) and told.ms <= ms {
      synth.follow(told.update)
      next += 1
    }

    for _ in skim(edit synth, 1) { heard.get_or_insert(ms, 0) += 1 }
  }

  heard.map((ms, pops) => (ms, pops))
}
