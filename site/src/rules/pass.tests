import ./batch { Batch, Spot }
import ./examples { stove }
import ./pan { Pan }

fn fates_at(times: [Int?]) -> List<Fate> {
  kernel = Batch { corn: :gold, count: 1 }.kernels()[0]
  List.filled_by(times.size, id => Fate { id, place: id, burner: :a, kernel, at: times[id] })
}

test "a pass pops each kernel as its time comes" {
  fates = fates_at([some(100), some(200), none])
  var pass = Pass(fates, 0)
  expect pass.advance(fates, 200).map(pop => pop.id) == [0]
  expect pass.tally(fates) == Tally { popped: 1, unpopped: 2, poured: 3, to_come: 0 }
  expect pass.advance(fates, 900).map(pop => pop.id) == [1]
  expect fates.map(fate => pass.time_since_pop(fate)) == [some(800), some(700), none]
}

test "a kernel that an edit moves later doesn't pop again until the next pass" {
  (before, after) = (fates_at([some(100), some(600)]), fates_at([some(700), some(800)]))
  var pass = Pass(before, 0)
  expect pass.advance(before, 500).size == 1
  expect pass.advance(after, 1000).map(pop => pop.id) == [1]
  pass = Pass(after, 0)
  expect pass.advance(after, 1000).size == 2
}

test "a kernel that an edit moves behind the playhead stays unpopped" {
  (before, after) = (fates_at([some(600)]), fates_at([some(100)]))
  var pass = Pass(before, 500)
  expect pass.advance(after, 1000).is_empty()
  expect pass.tally(after) == Tally { popped: 0, unpopped: 1, poured: 1, to_come: 0 }
}

test "a pass that begins in the middle counts what came before" {
  fates = fates_at([some(100), some(600)])
  expect Pass(fates, 500).tally(fates) == Tally { popped: 1, unpopped: 1, poured: 2, to_come: 0 }
}

test "a pass stands where it was told to go, and never goes back" {
  fates = fates_at([some(100), some(600)])
  var pass = Pass([], 500)
  expect pass.advance(fates, 50).is_empty() and pass.now == 500
  expect pass.advance(fates, 700).map(pop => pop.id) == [1] and pass.now == 700
}

test "a new pass for a pan goes by where a batch was last, and not by where it was poured" {
  (burner, is_forgotten) = each((Burner.a, false), (Burner.b, true))
  moved = Batch { corn: :gold, count: 1, origin: Spot { burner: :a, corn: :gold } }
  piece = stove(20, [Pan {}, Pan { batches: [moved] }])
  fates = (piece.forecast_on(:b)?.fates else []).map(fate => Fate { ..fate, at: 100 })

  // The batch pops in Pan B, and is then tipped out.
  var pass = Pass(fates, 500), whereabouts = Whereabouts()
  whereabouts.follow(piece)
  whereabouts.follow(stove(20, [Pan {}, Pan {}]))
  pass.restart_pan(burner, [], whereabouts)
  expect (pass.time_since_pop(fates[0]) is none) == is_forgotten
}
