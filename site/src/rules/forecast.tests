import ./batch { Batch }
import ./curve { Percent }
import ./heat { Metal }
import ./sample_pans { full_flame_for, scattered_pan }

test "kernels pop when the pan reaches them, and the rest stay unpopped" {
  pan = Pan {
    metal: :copper,
    flame: full_flame_for(7),
    batches: [
      Batch { corn: :gold, count: 2, coolest: 150, hottest: 150 },
      Batch { corn: :ruby, count: 1, coolest: 160, hottest: 160 },
    ],
  }

  // The pan goes from 142.0° at 1.5 s to 156.8° at 1.75 s, and then the flame goes out.
  expect forecast(:a, pan, 40).fates.map(fate => fate.at) == [some(1634), some(1634), none]
}

test "a sketch takes the place of the drawn flame" {
  pan = Pan { flame: full_flame_for(40), sketch: Curve {}, batches: [Batch { corn: :gold }] }

  expect forecast(:a, pan, 40).pop_times().is_empty()
  expect forecast(:a, Pan { ..pan, sketch: none }, 40).pop_times().size == 300
}

test "no two kernels on the stove share an id" {
  var ids = Set<Int>()
  for burner in Burner.all {
    for corn in Corn.all {
      pan = Pan { batches: [Batch { corn, count: 500 }] }
      for fate in forecast(burner, pan, 1).fates { ids.add(fate.id) }
    }
  }

  expect ids.size == 4 * 6 * 500
}

test "a sketched pan is heated through its own metal by the flame that's shown" {
  metal = each(Metal.copper, Metal.steel, Metal.iron)
  sketch = Curve { heights: List.filled(40, Percent(25)) }
  sketched = Pan { metal, sketch, batches: [Batch { corn: :gold }] }
  proposed = forecast(:a, sketched, 60)
  kept = forecast(:a, Pan { ..sketched, flame: proposed.flame, sketch: none }, 60)

  // That's ten pops a second, for ten seconds.
  expect proposed.pop_times().size is 100..=103
  expect proposed.temperatures == kept.temperatures and proposed.fates == kept.fates
}

// The number was taken from the page as it was before a batch could go in later.
test "pans whose batches all go in at the start keep their flames, marks and pops" {
  var fingerprint = 0
  for seed in 0..300 {
    told = forecast(:a, scattered_pan(seed), 80)
    for number in told.flame.heights.map(it => Int(it)) + told.standings.map(it => Int(it)) {
      fingerprint = (fingerprint * 31 + number) % 1_000_000_007
    }

    for fate in told.fates {
      fingerprint = (fingerprint * 31 + (fate.at else 1)) % 1_000_000_007
    }
  }

  expect fingerprint == 394_678_127
}
