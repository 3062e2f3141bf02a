// Shows that a move loses no batch and copies none.
part of piece

// Whether `batch` has left one pan and come last in another as `moved`, and no other has changed.
spec fn is_moved(
  before: Map<Burner, Pan>,
  after: Map<Burner, Pan>,
  from: Burner,
  to: Burner,
  batch: Batch,
  moved: Batch,
) -> Bool {
  from != to
    and moved.id(to) == batch.id(from)
    and before.get(from) is some(source)
    and source.batches.has(batch)
    and after.get(from) is some(emptied)
    and emptied.batches == source.batches.filter(it => it.corn != batch.corn)
    and before.get(to) is some(target)
    and after.get(to) is some(filled)
    and filled.batches == target.batches + [moved]
    and every other: Burner {
      other == from or other == to or identical(after.get(other), before.get(other))
    }
}

proof fn a_move_copies_no_batch(
  before: Map<Burner, Pan>,
  after: Map<Burner, Pan>,
  from: Burner,
  to: Burner,
  batch: Batch,
  moved: Batch,
) {
  require have_no_batch_twice(before) and is_moved(before, after, from, to, batch, moved)
  claim have_no_batch_twice(after)

  // Every batch but the moved one is where it was, so only that one could clash with another.
  prove every burner, pan in after {
    every other in pan.batches {
      (burner == to and other == moved)
        or (other.id(burner) != moved.id(to)
          and before.get(burner) is some(held)
          and held.batches.has(other))
    }
  }
}

proof fn a_move_loses_no_batch(
  before: Map<Burner, Pan>,
  after: Map<Burner, Pan>,
  from: Burner,
  to: Burner,
  batch: Batch,
  moved: Batch,
) {
  require is_moved(before, after, from, to, batch, moved)
  claim every id: Int { have_batch(after, id) == have_batch(before, id) }

  prove have_batch(before, moved.id(to)) and have_batch(after, moved.id(to))
  prove every burner, pan in before {
    every other in pan.batches {
      (burner == from and other == batch)
        or (after.get(burner) is some(held) and held.batches.has(other))
    }
  }

  prove every burner, pan in after {
    every other in pan.batches {
      (burner == to and other == moved)
        or (before.get(burner) is some(held) and held.batches.has(other))
    }
  }
}
