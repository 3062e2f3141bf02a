// Pans of twenty seconds that a seed repeats.
import random
import ./batch { Batch, Corn }
import ./curve { Curve, Percent }
import ./heat { Metal }
import ./pan { Pan }

// A sketched pan of up to four batches, some of them clumps, with swells and rests.
pub fn scattered_pan(seed: Int) -> Pan {
  var rng = random.new(seed), batches = List<Batch>(), heights = List<Percent>()
  for corn in Corn.all[..rng.below(5)] {
    coolest = 120 + rng.below(141)
    hottest = if rng.below(3) == 0 { coolest } else { coolest + rng.below(261 - coolest) }
    batches.push(Batch { corn, count: 1 + rng.below(150), coolest, hottest })
  }

  while heights.size < 80 {
    height = if rng.below(3) == 0 { 0 } else { rng.below(10 + rng.below(70)) }
    heights.grow_by(1 + rng.below(16), height)
  }

  Pan { metal: Metal.all[rng.below(3)], batches, sketch: Curve { heights } }
}

// The same, but its batches may go in later, at the same time as another, or never.
pub fn staggered_pan(seed: Int) -> Pan {
  var rng = random.new(seed + 1), pan = scattered_pan(seed), batches = List<Batch>()
  for batch in pan.batches {
    goes_in = [0, 2 * rng.below(42), 8 * rng.below(11)][rng.below(3)]
    batches.push(Batch { ..batch, goes_in })
  }

  Pan { ..pan, batches }
}
