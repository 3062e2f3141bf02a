// The chords that kernels are tuned to, and the voices that they ring with.
import json { Json }

// A MIDI note number, where 60 is middle C.
pub type Pitch = Int where 0 <= it <= 127

pub const min_octave = 2
pub const max_octave = 6

pub type Octave = Int where min_octave <= it <= max_octave

pub table Root | label: Str {
  c            | "C"
  d_flat       | "D♭"
  d            | "D"
  e_flat       | "E♭"
  e            | "E"
  f            | "F"
  f_sharp      | "F♯"
  g            | "G"
  a_flat       | "A♭"
  a            | "A"
  b_flat       | "B♭"
  b            | "B"
}

pub table Chord | label: Str   | semitones: [Int] {
  major         | "major"      | [0, 4, 7]
  minor         | "minor"      | [0, 3, 7]
  major_seventh | "major 7"    | [0, 4, 7, 11]
  minor_seventh | "minor 7"    | [0, 3, 7, 10]
  dominant      | "dominant 7" | [0, 4, 7, 10]
  suspended     | "sus 2"      | [0, 2, 7]
  pentatonic    | "pentatonic" | [0, 2, 4, 7, 9]
  whole_tone    | "whole tone" | [0, 2, 4, 6, 8, 10]
  fifths        | "fifths"     | [0, 7]
  octaves       | "octaves"    | [0]
}

pub table Voice | label: Str {
  crackle       | "Crackle"
  wood          | "Wood"
  pluck         | "Pluck"
  glass         | "Glass"
}

pub Root is Json
pub Chord is Json
pub Voice is Json

// Every note of a chord that's stacked through these octaves, from the lowest up.
pub fn chord_tones(root: Root, chord: Chord, low: Octave, high: Octave) -> List<Pitch> {
  var tones = List<Pitch>()
  for octave in low..=high {
    for semitone in chord.semitones { tones.push(12 * (octave + 1) + Int(root) + semitone) }
  }

  tones
}

expect chord_tones(:c, :major, 4, 4) == [60, 64, 67]
expect chord_tones(:a, :minor_seventh, 2, 3) == [45, 48, 52, 55, 57, 60, 64, 67]
