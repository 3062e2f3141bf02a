// A batch is a recipe for a scoop of kernels. The same recipe always gives the same notes.
import json { Json }
import ./chance { chance }
import ./harmony { Chord, Octave, Pitch, Root, Voice, chord_tones }
import ./heat { degree }
import ./pan { Burner }
import ./timeline { Step }

pub const max_kernels = 500
pub const min_degrees = 120
pub const max_degrees = 260

pub type KernelCount = Int where 1 <= it <= max_kernels
pub type Degrees = Int where min_degrees <= it <= max_degrees
pub type PoppingPoint = Int where min_degrees * degree <= it <= max_degrees * degree

// The step at whose start a batch goes into its pan, which is on a half second.
pub const entry_spacing = 2
pub type EntryStep = Step where it % entry_spacing == 0

// Tells one pouring from another, even of the same recipe into the same place. A batch has scoop 0
// if it's in the opening piece, or was saved without one.
pub type Scoop = u32

// A variety of corn names a batch within its pan, and gives it a color.
pub table Corn | label: Str | color: Literal {
  gold         | "Gold"     | "#ffcf56"
  ruby         | "Ruby"     | "#ff7d8a"
  blue         | "Blue"     | "#74bcff"
  jade         | "Jade"     | "#6fe0b0"
  plum         | "Plum"     | "#c9a0ff"
  pearl        | "Pearl"    | "#f3e9da"
}

// Which of the chord's notes go to the kernels that pop first.
pub table Contour | label: Str {
  scattered       | "Scattered"
  rising          | "Rising"
  falling         | "Falling"
}

pub Corn is Json
pub Contour is Json

// Where a batch is on the stove: in which pan, and under which color.
pub data Spot is Json { burner: Burner, corn: Corn }

const spots_on_stove = Burner.all.size * Corn.all.size

pub fn Spot.number(self) -> Int { Int(@burner) * Corn.all.size + Int(@corn) }

// The batches of an opened piece share a scoop, so a batch is also known by where it was poured.
pub fn batch_id(scoop: Scoop, origin: Spot) -> Int { Int(scoop) * spots_on_stove + origin.number() }

// `origin` is where the batch was poured, and is none until it's moved from there.
pub data Batch is Json {
  key corn: Corn,
  count: KernelCount = 300,
  root: Root = :c,
  chord: Chord = :pentatonic,
  low_octave: Octave = 4,
  high_octave: Octave = 5,
  coolest: Degrees = 150,
  hottest: Degrees = 220,
  voice: Voice = :wood,
  contour: Contour = :scattered,
  seed: u16 = 0,
  scoop: Scoop = 0,
  goes_in: EntryStep = 0,
  origin: Spot? = none,
} where low_octave <= high_octave and coolest <= hottest

// `number` counts from 0 within the batch. `heft`, from 0 to 1, is how loudly the kernel pops.
pub data Kernel {
  corn: Corn,
  scoop: Scoop,
  origin: Spot? = none,
  number: Int,
  goes_in: Step = 0,
  pops_at: PoppingPoint,
  pitch: Pitch,
  voice: Voice,
  heft: F64,
}

pub fn Batch.chord_name(self) -> Text { "{@root.label} {@chord.label}" }

// `burner` is that of the pan which the batch is in now.
pub fn Batch.poured_in(self, burner: Burner) -> Spot { @origin else Spot { burner, corn: @corn } }

pub fn Batch.id(self, burner: Burner) -> Int { batch_id(@scoop, @poured_in(burner)) }

pub spec fn Batch.includes(self, kernel: Kernel) -> Bool {
  kernel.corn == @corn
    and kernel.scoop == @scoop
    and kernel.origin == @origin
    and 0 <= kernel.number < @count
    and kernel.goes_in == @goes_in
}

pub fn Batch.kernels(self) -> List<Kernel> {
  claim result.size == @count
  claim every i in 0..result.size { @includes(result[i]) and result[i].number == i }
  claim every kernel in result { @coolest * degree <= kernel.pops_at <= @hottest * degree }

  // Each rings in the batch's voice, at a note of its chord.
  claim every kernel in result {
    kernel.voice == @voice
      and chord_tones(@root, @chord, @low_octave, @high_octave).has(kernel.pitch)
  }

  // Each depends only on the batch and its own number.
  claim every i in 0..result.size {
    identical(result[i], @kernel(i, chord_tones(@root, @chord, @low_octave, @high_octave)))
  }

  tones = chord_tones(@root, @chord, @low_octave, @high_octave)
  var kernels = List<Kernel>()
  for number in 0..@count { kernels.push(@kernel(number, tones)) }
  kernels
}

fn Batch.kernel(self, number: Int, tones: [Pitch]) -> Kernel {
  require 0 <= number < @count and not tones.is_empty()
  claim never panics

  // Each kernel has a slice of the spread to itself, so even a small batch fills out the bell.
  rank = (F64(number) + chance(@seed, 3 * number)) / F64(@count)
  Kernel {
    corn: @corn,
    scoop: @scoop,
    origin: @origin,
    number,
    goes_in: @goes_in,
    pops_at: @popping_point(rank),
    pitch: pick_tone(tones, @contour, rank, chance(@seed, 3 * number + 1)),
    voice: @voice,
    heft: chance(@seed, 3 * number + 2),
  }
}

fn Batch.popping_point(self, rank: F64) -> PoppingPoint {
  spread = (@hottest - @coolest) * degree
  @coolest * degree + (bell(rank) * F64(spread)).to_int_clamped(0, spread)
}

// Crowds evenly spaced numbers from 0 to 1 toward the middle, by a logistic curve with its ends cut
// off. The thin ends are the first lone pops and the stragglers.
fn bell(rank: F64) -> F64 {
  reach = 4.0
  cut_off = 1.0 / (1.0 + reach.exp())
  share = cut_off + rank * (1.0 - 2.0 * cut_off)
  0.5 + (share / (1.0 - share)).ln() / (2.0 * reach)
}

fn pick_tone(tones: [Pitch], contour: Contour, rank: F64, luck: F64) -> Pitch {
  place = match contour {
    :scattered => luck
    :rising => 0.7 * rank + 0.3 * luck
    :falling => 0.7 * (1.0 - rank) + 0.3 * luck
  }

  tones[(place * F64(tones.size)).to_int_clamped(0, tones.size - 1)]
}
