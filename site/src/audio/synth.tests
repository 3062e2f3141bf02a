import ../rules/batch { Batch, Kernel, Scoop }
import ../rules/examples { stove }
import ../rules/harmony { Pitch, Voice }
import ../rules/pan { Pan }
import ../rules/piece { BurnerEdit, Piece }
import ../rules/sample_pans { full_flame_for }
import ./crowd { max_ringing }
import ./pop { frequency }

const rate = 22_050

fn note(id: Int, ms: Int, pitch: Pitch = 69, voice: Voice = :wood) -> Fate {
  kernel = Kernel { corn: :gold, scoop: 0, number: id, pops_at: 150_000, pitch, voice, heft: 1.0 }
  Fate { id, place: id, burner: :a, kernel, at: ms }
}

fn playing(score: Score) -> Synth {
  var synth = Synth(rate)
  synth.load(score)
  synth.play_from(0)
  synth
}

// The left channel, for about this many milliseconds.
fn listen(edit synth: Synth, ms: Int) -> List<F32> {
  var heard = List<F32>(), block = List.filled(256, F32(0.0))
  while heard.size < ms * rate / 1000 {
    synth.fill(edit block)
    for frame in 0..128 { heard.push(block[2 * frame]) }
  }

  heard
}

fn first_sound(samples: [F32]) -> Int? { samples.find_where(sample => sample.abs() > 0.001) }

test "a pop sounds when it was predicted to" (ms: u8) {
  var synth = playing(Score([note(1, 900), note(0, ms)]))
  frame = first_sound(listen(edit synth, 300)) else panic("it was silent")
  expect (frame - Int(ms) * rate / 1000) is 0..=1
}

test "each voice rings at its kernel's pitch" {
  voice = each(Voice.crackle, Voice.wood, Voice.pluck, Voice.glass)
  var synth = playing(Score([note(0, 0, pitch: 81, voice: voice)]))

  // The note is 880 Hz, which is 22 cycles in the 25 ms between the snap and the first echo.
  ring = listen(edit synth, 50)[397..948]
  var cycles = 0
  for i in 1..ring.size {
    if ring[i - 1] < 0.0 <= ring[i] { cycles += 1 }
  }

  expect cycles == 22
}

test "notes are tuned in equal temperament" {
  expect [45, 60, 69, 81].map(pitch => frequency(pitch).to_fixed(2))
    == ["110.00", "261.63", "440.00", "880.00"]
}

fn loudness(samples: [F32]) -> F64 { samples.sum(sample => F64(sample * sample)) }

test "a crackle dies away soonest, then wood, a pluck and glass" {
  tails = Voice.all.map(voice => {
    var synth = playing(Score([note(0, 0, voice: voice)]))
    loudness(listen(edit synth, 600)[(rate / 2)..])
  })

  expect tails[0] < tails[1] < tails[2] < tails[3]
}

test "a cloud is about as loud on the right as on the left" {
  var synth = playing(Score(List.filled_by(100, id => note(id, 10 * id, pitch: 60 + id % 12))))
  var block = List.filled(2 * rate, F32(0.0))
  synth.fill(edit block)
  sides = [0, 1].map(side => loudness(List.filled_by(rate, i => block[2 * i + side])))
  expect 0.67 < sides[0] / sides[1] < 1.5
}

test "a kernel that an edit moves later isn't heard again until the next pass" {
  var synth = playing(Score([note(0, 0)]))
  _ = listen(edit synth, 2500)
  synth.load(Score([note(0, 2700)]))
  expect first_sound(listen(edit synth, 500)) is none
  synth.begin(Pass([], 2600))
  expect first_sound(listen(edit synth, 500)) == 2205
}

test "resuming from a little before the pause repeats nothing" {
  var synth = playing(Score([note(0, 90)]))
  _ = listen(edit synth, 100)
  synth.pause()
  _ = listen(edit synth, 2500)
  synth.play_from(80)
  expect first_sound(listen(edit synth, 100)) is none
}

test "a synth that had fallen behind skips to where it's told, in silence" {
  var synth = playing(Score([note(0, 500), note(1, 1200)]))
  _ = listen(edit synth, 100)
  synth.pause()
  synth.play_from(1000)
  expect first_sound(listen(edit synth, 300)) == 4410
}

test "a pop that the page has counted is heard once, whatever change cuts in before it" {
  var synth = playing(Score([note(0, 500), note(1, 501)]))
  _ = listen(edit synth, 490)
  motion = each(Motion.pause, Motion.play_from(0), Motion.carry_on)
  pass = if motion is :play_from(_) { some(Pass([], 0).progress()) } else { none }
  synth.follow(Update { counted_to: 501, score: Score([]), pass, motion })
  expect first_sound(listen(edit synth, 100)) == 0 and synth.ringing.size == 1
}

// The playhead goes on for `ms` while the sound stands still, and then the page tells it this.
type News = step | pause | jump_to(u8) | edited
data Standstill { ms: u8, news: News }

test "a stall piles up just its last tenth of a second, whatever the page does meanwhile" (
  standstills: List<Standstill>,
) {
  // There's a pop in each millisecond, so every one that the playhead passes is counted.
  score = Score(List.filled_by(1000, id => note(id, id)))
  var synth = playing(score), playhead = 0, counted = List<Int>()
  for standstill in standstills {
    for _ in 0..min(Int(standstill.ms), 1000 - playhead) {
      counted.push(playhead)
      playhead += 1
    }

    plain = Update { counted_to: playhead, score: none, pass: none, motion: :carry_on }
    match standstill.news {
      :step => synth.follow(plain)
      :edited => synth.follow(Update { ..plain, score })
      :pause => {
        synth.follow(Update { ..plain, motion: :pause })
        synth.follow(Update { ..plain, counted_to: none, motion: :play_from(playhead) })
      }
      :jump_to(ms) => {
        playhead = ms
        pass = Pass(score.pops, ms).progress()
        synth.follow(Update { ..plain, pass, motion: :play_from(ms) })
      }
    }
  }

  expect skim(edit synth, 0).map(pop_time) == counted[max(counted.size - 100, 0)..]
}

test "a muted pan is silent, and so is a stopped synth" {
  var muted = playing(Score([note(0, 50)], muted: [:a])), stopped = playing(Score([note(0, 50)]))
  stopped.pause()
  expect first_sound(listen(edit muted, 200)) is none
  expect first_sound(listen(edit stopped, 200)) is none
}

test "two thousand pops at once don't clip" {
  var synth = playing(Score(List.filled_by(2000, id => note(id, 10))))
  expect listen(edit synth, 100).all(sample => sample.abs() <= 1.0)
}

test "in a roar, the faintest pops make room for a new one, which is softer than it is alone" {
  faded = List.filled_by(max_ringing - 1, id => note(id, 0))
  fresh = [note(500, 290), note(501, 290)]
  var crowded = playing(Score(faded + fresh)), alone = playing(Score(fresh[..1]))
  _ = listen(edit crowded, 300)
  _ = listen(edit alone, 300)
  lone = alone.ringing[0].energy()
  expect crowded.ringing.size <= max_ringing
  expect crowded.ringing.count(pop => lone / 5.0 < pop.energy() < lone / 2.0) == 2
}

test "pops that have died away are let go" {
  var synth = playing(Score([note(0, 0), note(1, 990)]))
  _ = listen(edit synth, 1000)
  expect synth.ringing.size == 1
}

// All 300 kernels pop between 1.6 s and 3.2 s.
const short_piece =
  stove(20, [Pan { metal: :copper, flame: full_flame_for(16), batches: [Batch { corn: :gold }] }])

fn score_after(take piece: Piece, changes: [BurnerEdit]) -> Score {
  for change in changes { piece.apply(:a, change) }
  Score(piece.forecast_on(:a)?.fates else [])
}

test "a pan that's added in place of a popped one is heard in the same pass" {
  var synth = playing(score_after(short_piece, []))
  _ = listen(edit synth, 6000)
  synth.load(score_after(short_piece, [
    :remove_pan,
    :add_pan(1),
    :edit_pan(:use_flame(full_flame_for(40, after: 40))),
  ]))
  expect first_sound(listen(edit synth, 7300)) is none
  expect first_sound(listen(edit synth, 100)) is not none
}

test "popped kernels that come back after another batch aren't heard again" {
  var synth = playing(score_after(short_piece, []))
  expect first_sound(listen(edit synth, 6000)) is not none
  synth.load(score_after(short_piece, [
    :edit_pan(:tip_out(:gold)),
    :edit_pan(:pour(Pan {}.next_batch(:a, 1))),
  ]))
  _ = listen(edit synth, 1000)
  synth.load(score_after(short_piece, [:edit_pan(:use_flame(full_flame_for(40, after: 40)))]))
  expect first_sound(listen(edit synth, 13_000)) is none
}

test "a piece sounds the same whichever scoop it's poured from" {
  var first = playing(score_after(short_piece, []))
  var second = playing(score_after(short_piece.poured_from(each(1, Scoop.max_value())), []))
  expect listen(edit first, 2200) == listen(edit second, 2200)
}

// Plays on without making samples, and returns the pops that would have been struck.
pub fn skim(edit synth: Synth, frames: Int) -> List<Fate> { synth.advance(frames).map(it => it.0) }
