// Pieces to begin from.
import ./batch { Batch }
import ./curve { Curve, Point }
import ./pan { Burner, Pan }
import ./piece { Piece, Seconds, fresh_pan }
import ./timeline { steps_per_second }

pub table Example | title: Str {
  matinee         | "Matinee"
  tin_roof        | "Rain on a tin roof"
  cadence         | "Four chords, one pan"
  turns           | "Chords that take turns"
  blank           | "One cold pan"
}

pub fn Example.piece(self) -> Piece {
  match self {
    :matinee => matinee()
    :tin_roof => tin_roof()
    :cadence => cadence()
    :turns => turns()
    :blank => stove(30, [fresh_pan(:a, 0)])
  }
}

// Sets the pans on the burners, in order.
pub fn stove(seconds: Seconds, pans: [Pan]) -> Piece {
  var piece = Piece { seconds, pans: Map() }
  for place, pan in pans { piece.pans[Burner.all[place]] = pan }
  piece
}

// A curve through corners that are each a second and a height.
fn line(corners: [(Int, Int)]) -> Curve {
  Curve.through(corners.map(((second, height)) => Point {
    step: second * steps_per_second,
    height,
  }))
}

fn matinee() -> Piece {
  opening = Batch {
    corn: :gold,
    count: 260,
    root: :f,
    chord: :major_seventh,
    coolest: 135,
    hottest: 205,
    seed: 1,
  }

  answer = Batch {
    corn: :ruby,
    count: 240,
    root: :a,
    chord: :minor_seventh,
    coolest: 185,
    hottest: 255,
    seed: 2,
  }

  sparkle = Batch {
    corn: :blue,
    count: 320,
    voice: :glass,
    low_octave: 5,
    high_octave: 6,
    contour: :falling,
    seed: 3,
  }

  bass = Batch {
    corn: :jade,
    count: 110,
    root: :d,
    chord: :fifths,
    voice: :pluck,
    low_octave: 2,
    high_octave: 3,
    seed: 4,
  }

  stove(30, [
    Pan {
      metal: :copper,
      batches: [opening, answer],
      flame: line([
        (0, 100), (1, 70), (2, 42), (5, 55), (8, 70), (10, 60), (13, 62), (16, 76), (18, 84),
        (22, 80), (24, 0),
      ]),
    },
    Pan {
      batches: [sparkle],
      sketch: line([(9, 0), (12, 50), (15, 0), (18, 0), (21, 66), (24, 22), (29, 6)]),
    },
    Pan {
      metal: :iron,
      batches: [bass],
      flame: line([(2, 0), (5, 85), (12, 80), (15, 66), (22, 74), (27, 76), (29, 0)]),
    },
  ])
}

fn tin_roof() -> Piece {
  rain = Batch {
    corn: :blue,
    count: 500,
    root: :e_flat,
    voice: :crackle,
    low_octave: 5,
    high_octave: 6,
    seed: 5,
  }

  gutter = Batch { ..rain, corn: :pearl, low_octave: 3, high_octave: 4, seed: 6 }
  drips = Batch {
    corn: :jade,
    count: 70,
    root: :e_flat,
    chord: :suspended,
    voice: :pluck,
    low_octave: 3,
    seed: 7,
  }

  stove(40, [
    Pan {
      metal: :copper,
      batches: [rain, gutter],
      sketch: line([(2, 8), (8, 35), (12, 20), (19, 85), (23, 35), (27, 48), (32, 14), (39, 4)]),
    },
    Pan { metal: :copper, batches: [drips], sketch: line([(4, 8), (20, 14), (39, 7)]) },
  ])
}

// Each chord has its own band of temperatures, so one rising flame plays a progression.
fn cadence() -> Piece {
  first = Batch {
    corn: :plum,
    count: 180,
    root: :a,
    chord: :minor_seventh,
    voice: :pluck,
    low_octave: 3,
    contour: :rising,
    coolest: 120,
    hottest: 155,
  }

  second = Batch {
    ..first,
    corn: :ruby,
    root: :f,
    chord: :major_seventh,
    coolest: 155,
    hottest: 190,
    seed: 1,
  }

  third = Batch {
    ..first,
    corn: :jade,
    root: :g,
    chord: :dominant,
    coolest: 190,
    hottest: 225,
    seed: 2,
  }

  home = Batch {
    ..first,
    corn: :gold,
    count: 300,
    root: :c,
    chord: :major,
    contour: :falling,
    coolest: 225,
    hottest: 260,
    seed: 3,
  }

  flame = line([(0, 100), (1, 60), (2, 36), (38, 87), (39, 0)])
  stove(40, [Pan { metal: :copper, batches: [first, second, third, home], flame }])
}

// The chords share their temperatures. Each goes in for a swell of its own, which uses it up.
fn turns() -> Piece {
  first = Batch {
    corn: :gold,
    count: 133,
    root: :d,
    chord: :minor_seventh,
    voice: :glass,
    contour: :rising,
    coolest: 150,
    hottest: 200,
  }

  second = Batch {
    ..first,
    corn: :ruby,
    root: :g,
    chord: :dominant,
    seed: 1,
    goes_in: 11 * steps_per_second,
  }

  home = Batch {
    ..first,
    corn: :blue,
    count: 136,
    root: :c,
    chord: :major_seventh,
    contour: :falling,
    seed: 2,
    goes_in: 20 * steps_per_second,
  }

  sketch = line([(2, 0), (6, 60), (9, 0), (11, 0), (15, 60), (18, 0), (20, 0), (23, 60), (27, 0)])
  stove(30, [Pan { metal: :copper, batches: [first, second, home], sketch }])
}
