// The sound of one kernel: a snap of noise as its hull splits, and a few partials that ring on.
import math { tau }
import ../rules/chance { chance }
import ../rules/forecast { Fate, batch_of }
import ../rules/harmony { Pitch, Voice }

// `fade` is the seconds in which a middle C falls to about a third. Each partial is a multiple of
// the note's frequency and a loudness.
data Timbre { snap: F64, fade: F64, partials: List<(F64, F64)> }

table timbre(voice: Voice) -> Timbre {
  :crackle => Timbre { snap: 0.9, fade: 0.018, partials: [(1.0, 1.0), (2.0, 0.4)] }
  :wood    => Timbre { snap: 0.45, fade: 0.08, partials: [(1.0, 0.9), (4.0, 0.3)] }
  :pluck   => Timbre { snap: 0.3, fade: 0.15, partials: [(1.0, 0.6), (2.0, 0.3), (3.0, 0.2)] }
  :glass   => Timbre { snap: 0.2, fade: 0.4, partials: [(1.0, 0.4), (3.0, 0.1), (5.4, 0.06)] }
}

const snap_fade = 0.003
const min_softening = 0.3
const hiss = List.filled_by(4096, i => 2.0 * chance(0, i) - 1.0)

// A fading sine wave, made by turning a point round a circle and shrinking it a little each
// frame.
type Partial { x: F64, y: F64 = 0.0, turn_x: F64, turn_y: F64 }

// `softening` is the share of its loudness that crowds have left it.
pub type Pop {
  pub readonly batch: Int,
  pub readonly pitch: Pitch,
  partials: List<Partial>,
  snap: F64,
  snap_shrink: F64,
  hiss_at: Int,
  left: F64,
  right: F64,
  fade_frames: F64,
  frames_left: Int,
  softening: F64 = 1.0,
}

pub fn frequency(pitch: Pitch) -> F64 { 440.0 * (F64(pitch - 69) / 12.0).exp2() }

// `rate` is the number of frames in a second.
pub fn Pop.new(fate: Fate, gain: F64, rate: F64) -> Pop {
  sound = timbre(fate.kernel.voice)
  loudness = gain * (0.4 + 0.6 * fate.kernel.heft)

  // A few cents of mistuning make a cloud shimmer, and low notes ring for longer.
  hertz = frequency(fate.kernel.pitch) * (0.998 + 0.004 * chance(fate.place, 0))
  fade = sound.fade * (frequency(60) / hertz).pow(0.35)
  angle = tau / 4.0 * (0.1 + 0.8 * chance(fate.place, 1))

  var partials = List<Partial>()
  for (multiple, share) in sound.partials {
    if hertz * multiple > 0.45 * rate { continue }
    turn = tau * hertz * multiple / rate
    shrink = (-multiple / (fade * rate)).exp()
    partials.push(Partial {
      x: loudness * share,
      turn_x: shrink * turn.cos(),
      turn_y: shrink * turn.sin(),
    })
  }

  Pop {
    batch: batch_of(fate.id),
    pitch: fate.kernel.pitch,
    partials,
    snap: loudness * sound.snap,
    snap_shrink: (-1.0 / (snap_fade * rate)).exp(),
    hiss_at: fate.place * 613,
    left: angle.cos(),
    right: angle.sin(),
    fade_frames: fade * rate,
    frames_left: (6.0 * fade * rate).to_int_clamped(),
  }
}

pub fn Pop.is_over(self) -> Bool { @frames_left <= 0 }

// It's down to a twentieth of the loudness that it began with.
pub fn Pop.has_faded(self) -> Bool { F64(@frames_left) < 3.0 * @fade_frames }

// A roar may ask for this many times over, so there's a limit to how soft it gets in all.
pub fn Pop.soften(edit self, share: F64) {
  scale = max(share, min_softening / @softening)
  @softening *= scale
  @snap *= scale
  for edit partial in @partials {
    partial.x *= scale
    partial.y *= scale
  }
}

// Adds the next part of the sound to a block of samples, which alternate left and right.
pub fn Pop.ring(edit self, edit block: [F32]) {
  for frame in 0..(block.size / 2) {
    var sample = @snap * hiss[(@hiss_at + frame) % hiss.size]
    @snap *= @snap_shrink
    for edit partial in @partials { sample += partial.next() }
    block[2 * frame] += F32(sample * @left)
    block[2 * frame + 1] += F32(sample * @right)
  }

  // Processors are very slow with numbers that have almost reached zero.
  if @snap < 0.000_001 { @snap = 0.0 }
  @hiss_at += block.size / 2
  @frames_left -= block.size / 2
}

fn Partial.next(edit self) -> F64 {
  x = @x * @turn_x - @y * @turn_y
  @y = @x * @turn_y + @y * @turn_x
  @x = x
  @y
}

// How loud the pop is now, as a power.
pub fn Pop.energy(self) -> F64 { @partials.sum(it => it.x * it.x + it.y * it.y) }

// Its amplitude, added up over all the frames to come.
pub fn Pop.sound_left(self) -> F64 { @energy().sqrt() * @fade_frames }
