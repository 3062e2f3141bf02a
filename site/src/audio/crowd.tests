// What's left of each batch in a crowd, as measured in a recording.
import math { tau }
import ../rules/batch { Batch }
import ../rules/curve { Curve, Percent }
import ../rules/examples { stove }
import ../rules/pan { Burner, Pan }
import ../rules/piece { Piece }
import ../rules/timeline { step_ms }
import ./recording { record }
import ./synth { Score }

const rate = 44_100

fn score_of(piece: Piece, muted: [Burner] = []) -> Score {
  Score(Burner.all.flat_map(burner => piece.forecast_on(burner)?.fates else []), muted: muted)
}

// Part of a recording, with its two channels mixed.
fn samples_of(wav: [u8], from_ms: Int, ms: Int) -> List<F64> {
  List.filled_by(ms * rate / 1000, frame => [0, 2].sum(side => {
    at = 44 + 4 * (from_ms * rate / 1000 + frame) + side
    F64(i16.wrap(wav.le16(at) else panic("the recording is too short"))) / 65_534.0
  }))
}

// Records the second after these batches go in together, each to a hot pan of its own.
fn burst(batches: [Batch], ms: Int, muted: [Burner] = []) -> List<F64> {
  piece = stove(20, batches.map(batch => Pan {
    metal: :copper,
    flame: Curve { heights: List.filled(80, Percent(100)) },
    batches: [Batch { ..batch, goes_in: ms / step_ms }],
  }))

  samples_of(record(score_of(piece, muted: muted), ms / 1000), ms, 1000)
}

fn decibels(power: F64) -> F64 { 10.0 * power.log10() }

fn power_at(samples: [F64], hertz: F64) -> F64 {
  var x = 0.0, y = 0.0
  for frame, sample in samples {
    angle = tau * hertz * F64(frame) / F64(rate)
    x += sample * angle.cos()
    y += sample * angle.sin()
  }

  4.0 * (x * x + y * y) / F64(samples.size * samples.size)
}

// The mean power of the C at 523 Hz, in windows of 50 ms.
fn level_of_c(second: [F64]) -> F64 {
  decibels(second.chunks(rate / 20).list().sum(window => power_at(window, 523.25)) / 20.0)
}

const glass = Batch {
  corn: :gold,
  count: 100,
  voice: :glass,
  chord: :octaves,
  low_octave: 5,
  high_octave: 5,
}

const crackle = Batch { ..glass, corn: :ruby, count: 300, voice: :crackle, root: :f_sharp }
const wood = Batch { ..crackle, voice: :wood }

// How many decibels of the C are lost by unmuting a pan.
fn loss(batches: [Batch], ms: Int, other: Burner) -> F64 {
  level_of_c(burst(batches, ms, muted: [other])) - level_of_c(burst(batches, ms))
}

test "100 Glass ring through a burst of 300, in either pan" {
  set_time_limit(120s)
  ruby = each(crackle, wood)
  expect loss([glass, ruby], 15_000, :b) <= 12.0
  expect loss([ruby, glass], 15_000, :a) <= 12.0
}

test "100 Glass ring through a burst of 300, whenever they go in" {
  set_time_limit(120s)
  expect loss([glass, crackle], 500 * each(10..40), :b) <= 12.0
}
