test "a pan warms gradually, and cools gradually once the flame is out" {
  // Copper closes a twelfth of the gap: 300/12, then 275/12, then back by 47.916/12.
  flame = Curve { heights: [100, 100] }
  expect temperatures(:copper, flame, 3) == [20_000, 45_000, 67_916, 63_923]
}

test "heavier pans warm more slowly" {
  expect Metal.all.map(metal => warm(metal, room_temperature, 100)) == [45_000, 32_500, 27_500]
}

test "a temperature is reached partway through a step, and only the first time counts" {
  history: List<Temperature> = [20_000, 120_000, 50_000, 150_000]
  expect time_to_reach(history, 70_001) == 125
  expect time_to_reach(history, 120_000) == 249
  expect time_to_reach(history, 130_001) == 700
  expect time_to_reach(history, 150_001) is none
}

test "heat from before a kernel goes in doesn't count, and a hot pan pops it at once" {
  history: List<Temperature> = [20_000, 120_000, 50_000, 150_000]
  expect time_to_pop(history, 70_001, 0) == 125
  expect time_to_pop(history, 120_000, 1) == 250
  expect time_to_pop(history, 70_001, 2) == 550
  expect time_to_pop(history, 150_001, 2) is none

  // The pan is hot enough at the very end, but nothing goes in then.
  expect time_to_pop(history, 70_001, 3) is none and time_to_pop(history, 70_001, 9) is none
}
