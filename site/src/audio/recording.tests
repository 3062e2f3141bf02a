import ../rules/batch { Batch }
import ../rules/forecast { Fate }

test "a recording is as long as its header says, and silent until its first pop" {
  pop = Fate { id: 0, place: 0, burner: :a, kernel: Batch { corn: :gold }.kernels()[0], at: 500 }
  wav = record(Score([pop]), 1, rate: 8000)
  expect wav.size == 96_044 and wav.starts_with("RIFF")
  expect wav.le32(4) == 96_036 and wav.le32(24) == 8000 and wav.le32(40) == 96_000
  expect wav[44..].find_where(byte => byte != 0) == 16_000
}

test "a recording is 16-bit stereo, and has the synthesizer's samples" {
  kernels = Batch { corn: :gold, count: 40 }.kernels()
  score = Score(kernels.map(kernel => Fate {
    id: kernel.number,
    place: kernel.number,
    burner: :a,
    kernel,
    at: 10,
  }))

  wav = record(score, 1, rate: 8000)
  expect wav[8..16] == "WAVEfmt " and wav[36..40] == "data" and wav.le32(28) == 32_000
  expect [20, 22, 32, 34].map(at => Int(wav.le16(at) else 0)) == [1, 2, 4, 16]

  var synth = Synth(8000), block = List.filled(512, F32(0.0))
  synth.load(score)
  synth.play_from(0)
  synth.fill(edit block)
  expect block.any(sample => sample < -0.5) and block.any(sample => sample > 0.5)
  for i, sample in block {
    saved = i16.wrap(wav.le16(44 + 2 * i) else panic("the recording is too short"))
    expect (F64(saved) / 32_767.0 - F64(sample)).abs() < 0.000_1
  }
}
