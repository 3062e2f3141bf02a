// Runs the synthesizer off the page's thread. It's behind a port, so that a test can listen in the
// browser's place.
import browser
import sound
import ../audio/synth { Synth, Update }

pub port Output {
  // A browser allows sound only after a click or a key press, so this has to be called from one.
  wake() within forever -> awake | silent

  // Waits until the browser is playing the synthesizer, which starts at the first `wake`.
  wait_for_sound() within forever -> running | silent

  // Waits until the browser stops playing it, as it does for a phone call.
  wait_for_interruption() within forever -> interrupted

  // Waits until the synthesizer has taken the update.
  tell(update: Update) within forever -> told
}

type Stage = starting | running | failed

var audio: AudioContext? = none
var stage = Stage.starting
var is_audio_running = false
var untold: Update? = none

pub data WebAudio {}

pub WebAudio is Output {
  fn wake(self) -> Output.wake {
    if not window.supports("AudioContext") { return :silent }
    if output.audio is none { output.audio = AudioContext() }
    context = output.audio else return :silent
    await context.resume() catch _ { return :silent }
    :awake
  }

  fn wait_for_sound(self) -> Output.wait_for_sound {
    await until output.stage != :starting
    if output.stage == :failed { return :silent }
    await until output.is_audio_running
    :running
  }

  fn wait_for_interruption(self) -> Output.wait_for_interruption {
    await until not output.is_audio_running
    :interrupted
  }

  fn tell(self, update: Update) -> Output.tell {
    output.untold = update
    await until output.untold is none
    :told
  }
}

// A worker lasts only as long as the code that made it, so this task holds it.
task run_synth {
  run while @audio is not none

  context = @audio else return
  rate = context.sample_rate.to_int_clamped()
  var (node, synth, _) = await sound.keep_ahead(
    context,
    () => Synth(rate),
    Synth.fill,
    channels: 2,
  ) else {
    @stage = :failed
    return
  }

  node.connect(context.destination)
  context.on_statechange(_ => @is_audio_running = context.state == :running)
  @is_audio_running = context.state == :running
  @stage = :running

  loop {
    await until @untold is not none
    update = copy @untold else continue
    await synth.run((edit it) => it.follow(update))
    @untold = none
  }
}
