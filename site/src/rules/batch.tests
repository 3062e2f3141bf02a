test "a batch uses every note of its chord, and no others" {
  batch = Batch { corn: :gold, root: :d, chord: :minor, low_octave: 3, high_octave: 4 }
  chord: List<Pitch> = [50, 53, 57, 62, 65, 69]
  expect Set.of(batch.kernels().map(kernel => kernel.pitch)) == Set.of(chord)
}

test "most kernels pop in the middle of the spread, and a few at each end" {
  kernels = Batch { corn: :gold, count: 500, coolest: 140, hottest: 220 }.kernels()

  // By the logistic curve, 47.9% are in the middle quarter, and 3.05% in each outer eighth.
  expect kernels.count(kernel => 170_000 <= kernel.pops_at < 190_000) is 238..=241
  expect kernels.count(kernel => kernel.pops_at < 150_000) is 15..=16
  expect kernels.count(kernel => kernel.pops_at >= 210_000) is 15..=16
}

test "a rising batch starts low and ends high, and a falling one does the opposite" {
  rising = Batch { corn: :gold, contour: :rising }.kernels()
  falling = Batch { corn: :gold, contour: :falling }.kernels()
  expect rising[0].pitch <= 67 and rising[299].pitch >= 74
  expect falling[0].pitch >= 74 and falling[299].pitch <= 67
}

test "retuning a batch leaves its popping temperatures alone" (
  batch: Batch,
  root: Root,
  chord: Chord,
) {
  retuned = Batch { ..batch, root, chord }
  expect retuned.kernels().map(kernel => kernel.pops_at)
    == batch.kernels().map(kernel => kernel.pops_at)
}

test "changing a batch's time changes nothing else about its kernels" (
  batch: Batch,
  goes_in: EntryStep,
) {
  expect Batch { ..batch, goes_in }.kernels() == batch.kernels().map(it => Kernel { ..it, goes_in })
}
