import ./batch { Kernel }
import ./examples { stove }
import ./sample_pans { full_flame_for }

test "pans go on the first free burner, until the stove is full" {
  var piece = Piece { seconds: 30, pans: Map() }
  for burner in Burner.all {
    expect piece.free_burner() == burner
    piece.apply(burner, :add_pan(1))
  }

  expect piece.free_burner() is none
  piece.apply(:b, :remove_pan)
  expect piece.free_burner() == Burner.b
}

test "an edit reaches its own pan, and adding that pan again doesn't empty it" {
  var piece = Piece { seconds: 30, pans: Map() }
  piece.apply(:c, :add_pan(1))
  expect piece.forecast_on(:c)?.pop_times().size == 0
  piece.apply(:c, :edit_pan(:use_flame(full_flame_for(60))))
  piece.apply(:c, :add_pan(2))
  expect piece.forecast_on(:c)?.pop_times().size == 300
}

test "a piece is the same composition when it's poured anew, but not at another length" (
  piece: Piece,
  scoop: Scoop,
  seconds: Seconds,
) {
  poured = Piece { ..piece.poured_from(scoop), seconds }
  expect piece.is_same_composition(poured) == (seconds == piece.seconds)
}

const gold = Batch { corn: :gold, count: 3 }
const gold_from_a = Batch { ..gold, corn: :blue, origin: Spot { burner: :a, corn: :gold } }

fn ids_on(piece: Piece, burner: Burner) -> List<Int>? {
  piece.forecast_on(burner)?.fates.map(fate => fate.id)
}

test "a kernel's id goes by where it was poured, and not by where it is" {
  before = stove(20, [Pan { batches: [gold] }, Pan { batches: [Batch { ..gold, corn: :blue }] }])
  after = stove(20, [Pan {}, Pan { batches: [gold_from_a] }])
  expect ids_on(after, :b) == ids_on(before, :a) and ids_on(after, :b) != ids_on(before, :b)
}

test "where a batch was poured is no part of the composition" {
  poured_there = stove(20, [Pan {}, Pan { batches: [Batch { ..gold, corn: :blue }] }])
  expect stove(20, [Pan {}, Pan { batches: [gold_from_a] }]).is_same_composition(poured_there)
}

test "a saved piece is refused if it has one batch twice" {
  (scoop, is_read) = each((0, false), (1, true))
  text = `{"seconds":10,"pans":[["a",{"batches":[{"corn":"gold","scoop":`
    + "{scoop}"
    + `}]}],`
    + `["b",{"batches":[{"corn":"blue","origin":{"burner":"a","corn":"gold"}}]}]]}`
  expect (json.try_decode<Piece>(text) is not none) == is_read
}

fn pan_of(colors: [Corn]) -> Pan { Pan { batches: colors.map(corn => Batch { ..gold, corn }) } }

test "a moved batch comes last, in its own color or else the first that's free" {
  (colors, expected) = each(
    (List<Corn>(), Corn.ruby),
    ([Corn.plum, :blue].list(), Corn.ruby),
    ([Corn.ruby].list(), Corn.gold),
    ([Corn.ruby, :jade, :gold].list(), Corn.blue),
    ([Corn.blue, :ruby, :gold].list(), Corn.jade),
  )

  var piece = stove(20, [pan_of([:ruby, :gold]), pan_of(colors)])
  expect piece.move_batch(Spot { burner: :a, corn: :ruby }, :b) == expected
  expect piece.pans.get(:a) == pan_of([:gold])
  expect piece.pans.get(:b)?.batches.map(it => it.corn) == colors + [expected]
}

test "a batch isn't moved to its own pan, a full one or a bare burner, or if it has gone" {
  (corn, to) = each((Corn.gold, Burner.a), (:gold, :b), (:gold, :d), (:ruby, :c))
  before = stove(20, [pan_of([:gold]), pan_of(Corn.all[2..]), Pan {}])
  var piece = copy before
  expect piece.move_batch(Spot { burner: :a, corn }, to) is none and piece == before
}

// What each kernel is and sounds like, in the order of their ids.
fn all_kernels(piece: Piece) -> List<(Int, Kernel)> {
  fates = Burner.all.flat_map(burner => piece.forecast_on(burner)?.fates else [])
  fates
    .map(fate => (fate.id, Kernel { ..fate.kernel, corn: :gold, origin: none }))
    .sorted_by(((id, _)) => id)
}

test "through any moves, each kernel keeps its id, its note and its popping temperature" (
  recipe: Batch,
  moves: List<(Spot, Burner)>,
) {
  batches = Corn.all[..3].map(corn => Batch {
    ..recipe,
    corn,
    count: 1 + recipe.count % 20,
    seed: recipe.seed +% u16(Int(corn)),
    origin: none,
  })

  before = stove(20, [Pan { batches }, Pan { batches }, Pan { batches: batches[1..] }])
  var piece = copy before
  for (from, to) in moves { _ = piece.move_batch(from, to) }
  expect all_kernels(piece) == all_kernels(before)
  expect json.try_decode<Piece>(json.encode(piece)) == piece
}
