// One pan: what has been poured into it, and what has been drawn for it.
import json { Json }
import ./batch { Batch, Corn, Scoop }
import ./curve { Curve, Point, is_redrawn }
import ./heat { Metal }

pub const max_batches = 4

// The stove has four burners, and a pan is known by the one that it sits on.
pub table Burner | title: Str {
  a              | "Pan A"
  b              | "Pan B"
  c              | "Pan C"
  d              | "Pan D"
}

pub Burner is Json

// While a pan has a `sketch`, it's heated by the flame that's proposed for that. Its own `flame`
// waits underneath, and comes back if the sketch is discarded.
pub data Pan is Json {
  metal: Metal = :steel,
  batches: List<Batch> = [],
  flame: Curve = Curve {},
  sketch: Curve? = none,
  is_muted: Bool = false,
} where batches.size <= max_batches and are_all_different(batches)

fn are_all_different(batches: [Batch]) -> Bool {
  batches.all(batch => batches.count(other => other.corn == batch.corn) == 1)
}

// The two things that can be drawn for a pan.
pub type Layer = flame | sketch

pub type PanEdit =
  | draw(Layer, Point, Point)
  | use_flame(Curve)
  | use_sketch(Curve)
  | discard_sketch
  | set_metal(Metal)
  | toggle_mute
  | pour(Batch)
  | change_batch(Batch)
  | tip_out(Corn)

// This includes the kernels that are still to come.
pub fn Pan.kernel_count(self) -> Int { @batches.sum(batch => batch.count) }

pub fn Pan.has_room(self) -> Bool { @batches.size < max_batches }

pub fn Pan.apply(edit self, change: PanEdit) {
  // Only pouring and tipping out change which batches are in the pan.
  claim if change is not (:pour(_) | :tip_out(_)) {
    @batches.map(it => (it.corn, it.scoop, it.origin))
      == (old @batches).map(it => (it.corn, it.scoop, it.origin))
  }

  // Each edit changes its own part of the pan, and loses nothing else that was drawn or poured.
  spec was = old self
  claim match change {
    :draw(:flame, from, to) => is_redrawn(was.flame, @flame, from, to)
      and self == Pan { ..was, flame: @flame }
    :draw(:sketch, from, to) => @sketch is some(sketch)
      and is_redrawn(was.sketch else Curve {}, sketch, from, to)
      and self == Pan { ..was, sketch }
    :use_flame(flame) => self == Pan { ..was, flame, sketch: none }
    :use_sketch(sketch) => self == Pan { ..was, sketch }
    :discard_sketch => self == Pan { ..was, sketch: none }
    :set_metal(metal) => self == Pan { ..was, metal }
    :toggle_mute => self == Pan { ..was, is_muted: not was.is_muted }
    :pour(_) | :change_batch(_) | :tip_out(_) => self == Pan { ..was, batches: @batches }
  }

  claim if change is :pour(batch) {
    fits = was.batches.size < 4 and was.batches.all(it => it.corn != batch.corn)
    @batches == if fits { was.batches + [batch] } else { was.batches }
  }

  claim if change is :change_batch(changed) {
    every i, batch in was.batches {
      @batches[i]
        == if batch.corn == changed.corn {
          Batch { ..changed, scoop: batch.scoop, origin: batch.origin }
        } else {
          batch
        }
    }
  }

  claim if change is :tip_out(corn) { @batches == was.batches.filter(it => it.corn != corn) }
  claim if change is :tip_out(corn) {
    every batch in was.batches {
      batch.corn != corn or @kernel_count() == was.kernel_count() - batch.count
    }
  }

  // allow(slow-guard): there are at most four batches to compare.
  match change {
    :draw(:flame, from, to) => @flame.draw(from, to)
    :draw(:sketch, from, to) => {
      var sketch = @sketch else Curve {}
      sketch.draw(from, to)
      @sketch = sketch
    }
    :use_flame(flame) => {
      @flame = flame
      @sketch = none
    }
    :use_sketch(sketch) => @sketch = sketch
    :discard_sketch => @sketch = none
    :set_metal(metal) => @metal = metal
    :toggle_mute => @is_muted = not @is_muted
    :pour(batch) => if @has_room() and not @holds(batch.corn) { @batches.push(batch) }
    :change_batch(changed) => @batches = @batches.map(batch => if batch.corn == changed.corn {
      Batch { ..changed, scoop: batch.scoop, origin: batch.origin }
    } else {
      batch
    })
    :tip_out(corn) => @batches.retain(batch => batch.corn != corn)
  }
}

fn Pan.holds(self, corn: Corn) -> Bool { @batches.any(batch => batch.corn == corn) }

// The color that a batch of this one would have here.
pub fn Pan.color_for(self, corn: Corn) -> Corn {
  claim never panics
  claim @batches.all(batch => batch.corn != result)

  // It keeps its color if that's free, and otherwise takes the first that is.
  claim if @batches.all(batch => batch.corn != corn) {
    result == corn
  } else {
    every earlier: Corn {
      Int(earlier) >= Int(result) or @batches.any(it => it.corn == earlier)
    }
  }

  if not @holds(corn) { return corn }
  Corn.all.first_where(it => not @holds(it)) else panic("there are more colors than batches")
}

// Whether no two of the batches would count as the same one, with the pan on this burner.
pub spec fn Pan.has_no_batch_twice(self, burner: Burner) -> Bool {
  @batches.all(a => @batches.all(b => a.corn == b.corn or a.id(burner) != b.id(burner)))
}

// The batch to pour next, in the key of the last one. Each burner starts at a different color.
pub fn Pan.next_batch(self, burner: Burner, scoop: Scoop) -> Batch {
  unused = Corn.all.filter(corn => not @holds(corn))
  corn = unused[Int(burner) % unused.size]
  root = @batches.last()?.root else :c
  Batch { corn, root, seed: u16(Int(burner) * Corn.all.size + Int(corn)), scoop }
}
