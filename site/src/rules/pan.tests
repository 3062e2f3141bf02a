test "a pan takes four batches, each of its own color" {
  var pan = Pan {}
  for _ in 0..6 { pan.apply(:pour(pan.next_batch(:a, 1))) }
  expect pan.batches.map(batch => batch.corn) == [:gold, :ruby, :blue, :jade]
  expect pan.kernel_count() == 1200
}

test "changing a batch that has been tipped out doesn't bring it back" {
  var pan = Pan { batches: [Batch { corn: :gold }, Batch { corn: :ruby }] }
  pan.apply(:tip_out(:gold))
  pan.apply(:change_batch(Batch { corn: :gold, count: 7 }))
  expect pan.batches == [Batch { corn: :ruby }]
}

test "a pan can be saved and read back after any edits" (changes: List<PanEdit>) {
  var pan = Pan {}
  for change in changes { pan.apply(change) }
  expect json.try_decode<Pan>(json.encode(pan)) == pan
}

test "the next batch is in the key of the last one" {
  pan = Pan { batches: [Batch { corn: :gold, root: :d }, Batch { corn: :ruby, root: :a }] }
  expect pan.next_batch(:a, 1).root == :a
}
