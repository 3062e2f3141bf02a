import ../rules/batch { Batch }
import ../rules/forecast { Fate }

test "a recording is as long as its header says, and silent until its first pop" {
  pop = Fate { id: 0, place: 0, burner: :a, kernel: Batch { corn: :gold }.kernels()[0], at: 500 }
  wav = record(Score([pop]), 1, rate: 8000)
  expect wav.size == 96_044 and wav.starts_with("RIFF")
  expect wav.le32(4) == 96_036 and wav.le32(24) == 8000 and wav.le32(40) == 96_000
  expect wav[44..].find_where(byte => byte != 0) == 16_000
}
