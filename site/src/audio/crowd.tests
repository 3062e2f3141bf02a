// What's left of each batch in a crowd, as measured in a recording.
import math { tau }
import ../rules/batch { Batch, KernelCount }
import ../rules/examples { Example, stove }
import ../rules/forecast { Fate }
import ../rules/harmony { Root, Voice }
import ../rules/pan { Burner, Pan }
import ../rules/piece { Piece }
import ../rules/sample_pans { hot_pan }
import ../rules/timeline { step_ms }
import ./pop { frequency }
import ./recording { record }
import ./synth { Score, Synth, Update }

const rate = 44_100

fn score_of(piece: Piece, muted: [Burner] = []) -> Score {
  Score(Burner.all.flat_map(burner => piece.forecast_on(burner)?.fates else []), muted: muted)
}

// Part of a recording, with its two channels mixed.
fn samples_of(wav: [u8], from_ms: Int, ms: Int) -> List<F64> {
  List.filled_by(ms * rate / 1000, frame => [0, 2].sum(side => {
    at = 44 + 4 * (from_ms * rate / 1000 + frame) + side
    F64(i16.wrap(wav.le16(at) else panic("the recording is too short"))) / 65_534.0
  }))
}

// Records the second after these batches go in together, each to a hot pan of its own.
fn burst(batches: [Batch], ms: Int, muted: [Burner] = []) -> List<F64> {
  piece = stove(20, batches.map(batch => hot_pan([Batch { ..batch, goes_in: ms / step_ms }])))
  samples_of(record(score_of(piece, muted: muted), ms / 1000), ms, 1000)
}

fn decibels(power: F64) -> F64 { 10.0 * power.log10() }

fn power_at(samples: [F64], hertz: F64) -> F64 {
  var x = 0.0, y = 0.0
  for frame, sample in samples {
    angle = tau * hertz * F64(frame) / F64(rate)
    x += sample * angle.cos()
    y += sample * angle.sin()
  }

  4.0 * (x * x + y * y) / F64(samples.size * samples.size)
}

// The mean power of the C at 523 Hz, in windows of 50 ms.
fn level_of_c(second: [F64]) -> F64 {
  decibels(second.chunks(rate / 20).list().sum(window => power_at(window, 523.25)) / 20.0)
}

const glass = Batch {
  corn: :gold,
  count: 100,
  voice: :glass,
  chord: :octaves,
  low_octave: 5,
  high_octave: 5,
}

const crackle = Batch { ..glass, corn: :ruby, count: 300, voice: :crackle, root: :f_sharp }
const wood = Batch { ..crackle, voice: :wood }

// How many decibels of the C are lost by unmuting a pan.
fn loss(batches: [Batch], ms: Int, other: Burner) -> F64 {
  level_of_c(burst(batches, ms, muted: [other])) - level_of_c(burst(batches, ms))
}

test "100 Glass ring through a burst of 300, in either pan" {
  set_time_limit(120s)
  ruby = each(crackle, wood)
  expect loss([glass, ruby], 15_000, :b) <= 12.0
  expect loss([ruby, glass], 15_000, :a) <= 12.0
}

test "100 Glass ring through a burst of 300, whenever they go in" {
  set_time_limit(120s)
  expect loss([glass, crackle], 500 * each(10..40), :b) <= 12.0
}

table Helping | count: KernelCount {
  one         | 1
  few         | 12
  many        | 100
  most        | 500
}

data Lot { helping: Helping, voice: Voice, seed: u8 }

type Crowd = List<Lot> where 2 <= it.size <= 4

// These are far apart, and within an octave, so that none is taken for another or its overtone.
const roots = [Root.c, Root.e, Root.g, Root.b_flat]

fn pops_of(lot: Lot, pan: Int, ms: Int) -> List<Fate> {
  batch = Batch {
    ..glass,
    count: lot.helping.count,
    voice: lot.voice,
    seed: lot.seed,
    root: roots[pan],
    low_octave: 6,
    high_octave: 6,
  }

  fates = stove(20, List.filled(4, Pan { batches: [batch] })).forecast_on(Burner.all[pan])?.fates
  (fates else panic("the stove is full")).map(fate => Fate { ..fate, at: ms })
}

// What rings between the snaps and the first echo. The clipping is undone and the ends are faded,
// since either would smear a loud note over the place of a missing one.
fn ringing_after(pops: [Fate], ms: Int) -> List<F64> {
  var synth = Synth(rate), block = List.filled(512, F32(0.0)), left = List<F64>()
  synth.load(Score(pops))
  synth.play_from(0)
  (from, to) = ((ms + 15) * rate / 1000, (ms + 43) * rate / 1000)
  while left.size < to {
    synth.fill(edit block)
    for frame in 0..256 { left.push(F64(block[2 * frame])) }
  }

  List.filled_by(to - from, i => {
    sample = left[from + i]
    fade = (1.0 - (tau * F64(i) / F64(to - from)).cos()).pow(2.0)
    fade * sample / (1.0 - sample * sample).sqrt()
  })
}

fn expect_each_to_ring(crowd: [Lot], ms: Int) {
  batches = List.filled_by(crowd.size, pan => pops_of(crowd[pan], pan, ms))
  together = ringing_after(batches.flat_map(pops => pops), ms)
  for pops in batches {
    hertz = frequency(pops[0].kernel.pitch)
    lone = decibels(power_at(ringing_after(pops[..1], ms), hertz))
    expect decibels(power_at(together, hertz)) > lone - 10.0
  }
}

test "in any crowd, each batch rings at least as one soft pop of it would" (crowd: Crowd, ms: u8) {
  expect_each_to_ring(crowd, ms)
}

test "a lone kernel isn't softened to make up for two large batches" {
  large = [Voice.glass, Voice.crackle].map(voice => Lot { helping: :most, voice, seed: 0 })
  expect_each_to_ring(large + [Lot { helping: :one, voice: :crackle, seed: 2 }], 1)
}

test "a roar that goes on and on doesn't wear another batch away" {
  chimes = pops_of(Lot { helping: :many, voice: :glass, seed: 0 }, 0, 0)
  roar = [1, 2, 3]
    .flat_map(pan => pops_of(Lot { helping: :most, voice: :crackle, seed: 0 }, pan, 0))
    .map(fate => Fate { ..fate, at: fate.kernel.number / 5 })

  level = [chimes, chimes + roar].map(pops => power_at(ringing_after(pops, 200), frequency(84)))
  expect decibels(level[0] / level[1]) < 20.0
}

fn mean_level(samples: [F64]) -> F64 {
  decibels(samples.sum(sample => sample * sample) / F64(samples.size))
}

fn loudest_tenth(samples: [F64]) -> F64 {
  var loudest = -200.0
  for from in 0..(samples.size - rate / 10) by rate / 100 {
    loudest = max(loudest, mean_level(samples[from..(from + rate / 10)]))
  }

  loudest
}

// People set their volume by what they've heard, so the figures below were measured on the page as
// it was released, and aren't to be measured again.
test "no burst has grown louder" {
  set_time_limit(120s)
  every_voice = Voice.all.map(voice => Batch { corn: :gold, count: 500, voice })
  ceilings: List<(List<Batch>, F64)> = [
    ([wood], -0.94),
    ([crackle], -4.20),
    ([Batch { ..glass, count: 500 }], -0.60),
    ([Batch { corn: :gold }], -3.12),
    ([glass, crackle], -4.57),
    ([crackle, glass], -4.17),
    ([glass, wood], -1.08),
    (every_voice, -6.74),
  ]

  for (batches, ceiling) in ceilings { expect loudest_tenth(burst(batches, 15_000)) <= ceiling }
}

test "the examples keep their loudness" {
  set_time_limit(120s)
  (example, mean, loudest) = each(
    (Example.matinee, -21.6, -14.1),
    (Example.tin_roof, -25.0, -17.7),
    (Example.cadence, -22.8, -15.9),
    (Example.turns, -26.2, -18.4),
  )

  piece = example.piece()
  samples = samples_of(record(score_of(piece), piece.seconds), 0, piece.length_ms())
  expect (mean_level(samples) - mean).abs() < 1.0
  expect (loudest_tenth(samples) - loudest).abs() < 1.0
}

test "no stall ends over 5 dB above Matinee's loudest moment, wherever it ends" {
  set_time_limit(120s)
  ms = each(List.filled_by(30, second => 1000 * second + 700))
  var synth = Synth(rate), block = List.filled(256 * 2, F32(0.0)), samples = List<F64>()
  synth.load(score_of(Example.matinee.piece()))

  // The pops from before the stall are still ringing after it.
  from = min(ms - 700, each(2000, 30_000))
  synth.play_from(max(from - 500, 0))
  for _ in 0..(rate / 2 / 256) { synth.fill(edit block) }
  synth.follow(Update { counted_to: ms, score: none, pass: none, motion: :carry_on })
  while samples.size < rate / 4 {
    synth.fill(edit block)
    for frame in block.chunks(2) { samples.push(F64(frame.sum()) / 2.0) }
  }

  for window in 0..(samples.size - rate / 20) by rate / 100 {
    expect mean_level(samples[window..(window + rate / 20)]) <= -13.5 + 5.0
  }
}
