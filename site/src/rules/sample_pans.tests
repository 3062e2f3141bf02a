// Flames and pans that the tests share. The pans are for a piece of twenty seconds.
import random
import ./batch { Batch, Corn }
import ./curve { Curve, Percent }
import ./heat { Metal }
import ./pan { Pan }

// A flame that's at full for this many steps, once it has been out for `after` steps.
pub fn full_flame_for(steps: Size, after: Size = 0) -> Curve {
  Curve { heights: List.filled(after, Percent(0)) + List.filled(steps, Percent(100)) }
}

// A copper pan over a full flame throughout.
pub fn hot_pan(batches: [Batch]) -> Pan {
  Pan { metal: :copper, flame: full_flame_for(80), batches }
}

// Gold pops at 1,634 ms and Ruby at 4,183. In iron, they would pop at 5,609 and 14,372.
pub const gold_then_ruby = hot_pan([
  Batch { corn: :gold, count: 30, coolest: 150, hottest: 150 },
  Batch { corn: :ruby, count: 12, coolest: 250, hottest: 250 },
])

// A sketched pan that its seed repeats. It has up to four batches, some of them clumps, and a
// sketch with swells and rests.
pub fn scattered_pan(seed: Int) -> Pan {
  var rng = random.new(seed), batches = List<Batch>(), heights = List<Percent>()
  for corn in Corn.all[..rng.below(5)] {
    coolest = 120 + rng.below(141)
    hottest = if rng.below(3) == 0 { coolest } else { coolest + rng.below(261 - coolest) }
    batches.push(Batch { corn, count: 1 + rng.below(150), coolest, hottest })
  }

  while heights.size < 80 {
    height = if rng.below(3) == 0 { 0 } else { rng.below(10 + rng.below(70)) }
    heights.grow_by(1 + rng.below(16), height)
  }

  Pan { metal: Metal.all[rng.below(3)], batches, sketch: Curve { heights } }
}

// The same, but its batches may go in later, at the same time as another, or never.
pub fn staggered_pan(seed: Int) -> Pan {
  var rng = random.new(seed + 1), pan = scattered_pan(seed), batches = List<Batch>()
  for batch in pan.batches {
    goes_in = [0, 2 * rng.below(42), 8 * rng.below(11)][rng.below(3)]
    batches.push(Batch { ..batch, goes_in })
  }

  Pan { ..pan, batches }
}
