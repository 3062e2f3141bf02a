// Runs the synthesizer off the page's thread. It's behind a port, so that a test can listen in the
// browser's place.
import browser
import sound
import ../audio/synth { Synth, Update }

// The sound is `stopped` until the first `wake`, and whenever the browser takes it away, as it does
// for a phone call. Once it has `failed`, it never runs.
pub type Sound = stopped | running | failed

pub port Output {
  // A browser allows sound only after a click or a key press, so this has to be called from one.
  wake() within forever -> awake | silent

  // Waits until the sound is no longer as it was.
  wait_for_change(was: Sound) within forever -> changed(to: Sound)

  // Waits until the synthesizer has taken the update.
  tell(update: Update) within forever -> told
}

var audio: AudioContext? = none

// These hold what's on its way from the browser and to the synthesizer, until it's taken.
var report: Sound? = none
var untold: Update? = none

pub data WebAudio {}

pub WebAudio is Output {
  fn wake(self) -> Output.wake {
    if not window.supports("AudioContext") { return :silent }
    if output.audio is none { output.audio = AudioContext() }
    context = output.audio else return :silent
    await context.resume() catch _ { return :silent }
    :awake
  }

  fn wait_for_change(self, was: Sound) -> Output.wait_for_change {
    await until output.report is some(now) and now != was
    :changed(output.report.take() else panic("there was a report"))
  }

  fn tell(self, update: Update) -> Output.tell {
    output.untold = update
    await until output.untold is none
    :told
  }
}

// A worker lasts only as long as the code that made it, so this task holds it.
task run_synth {
  run while @audio is not none

  context = @audio else return
  rate = context.sample_rate.to_int_clamped()
  var (node, synth, _) = await sound.keep_ahead(
    context,
    () => Synth(rate),
    Synth.fill,
    channels: 2,
  ) else {
    @report = :failed
    return
  }

  node.connect(context.destination)
  context.on_statechange(_ => report_on(context))
  report_on(context)

  loop {
    await until @untold is not none
    update = copy @untold else continue
    await synth.run((edit it) => it.follow(update))
    @untold = none
  }
}

fn report_on(context: AudioContext) {
  @report = if context.state == :running { :running } else { :stopped }
}
