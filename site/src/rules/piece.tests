import ./curve { Curve, Percent }

test "pans go on the first free burner, until the stove is full" {
  var piece = Piece { seconds: 30, pans: Map() }
  for burner in Burner.all {
    expect piece.free_burner() == burner
    piece.apply(burner, :add_pan(1))
  }

  expect piece.free_burner() is none
  piece.apply(:b, :remove_pan)
  expect piece.free_burner() == Burner.b
}

test "an edit reaches its own pan, and adding that pan again doesn't empty it" {
  var piece = Piece { seconds: 30, pans: Map() }
  piece.apply(:c, :add_pan(1))
  expect piece.forecast_on(:c)?.pop_times().size == 0
  piece.apply(:c, :edit_pan(:use_flame(Curve { heights: List.filled(60, Percent(100)) })))
  piece.apply(:c, :add_pan(2))
  expect piece.forecast_on(:c)?.pop_times().size == 300
}

test "a piece is the same composition when it's poured anew, but not at another length" (
  piece: Piece,
  scoop: Scoop,
  seconds: Seconds,
) {
  poured = Piece { ..piece.poured_from(scoop), seconds }
  expect piece.is_same_composition(poured) == (seconds == piece.seconds)
}
