// A whole composition, which is what gets saved and what Undo brings back.
import json { Json }
import ./batch { Batch, Corn, Scoop, Spot }
import ./forecast { Forecast, forecast, have_different_ids }
import ./pan { Burner, Pan, PanEdit }
import ./timeline { StepCount, max_seconds, steps_per_second }

part proofs/piece

pub type Seconds = Int where 10 <= it <= max_seconds and it % 10 == 0

pub data Piece is Json { seconds: Seconds, pans: Map<Burner, Pan> } where have_no_batch_twice(pans)

// All the pans share one pass, in which two batches with one id would count as the same kernels.
// Batches that have never moved are told apart by where they are.
fn have_no_batch_twice(pans: Map<Burner, Pan>) -> Bool {
  claim result == every here, mine in pans {
    every there, theirs in pans {
      every a in mine.batches {
        every b in theirs.batches {
          a.id(here) != b.id(there) or (here == there and a.corn == b.corn)
        }
      }
    }
  }

  pans.all((here, mine) => mine.batches.all(batch => {
    batch.origin is none or pans.all((there, theirs) => theirs.batches.all(other => {
      (here == there and batch.corn == other.corn) or batch.id(here) != other.id(there)
    }))
  }))
}

// Everything that can be done at one burner.
pub type BurnerEdit = add_pan(Scoop) | remove_pan | edit_pan(PanEdit)

pub fn Piece.steps(self) -> StepCount { @seconds * steps_per_second }

pub fn Piece.length_ms(self) -> Int { @seconds * 1000 }

pub fn Piece.kernel_count(self) -> Int { @pans.values().sum(pan => pan.kernel_count()) }

pub fn Piece.free_burner(self) -> Burner? {
  Burner.all.first_where(burner => not @pans.has(burner))
}

pub fn Piece.forecast_on(self, burner: Burner) -> Forecast? {
  claim never panics
  claim terminates
  claim (result is none) == not @pans.has(burner)
  claim if result is some(told) { have_different_ids(told.fates) }

  forecast(burner, try @pans.get(burner), @steps())
}

// All the pans share one pass, so a pop in one mustn't count for a kernel in another.
pub proof fn pans_share_no_ids(piece: Piece, here: Burner, there: Burner) {
  require here != there
  claim if piece.forecast_on(here) is some(a) and piece.forecast_on(there) is some(b) {
    every mine in a.fates {
      every theirs in b.fates { mine.id != theirs.id }
    }
  }
}

pub fn Piece.apply(edit self, burner: Burner, change: BurnerEdit) {
  // Editing, adding or removing one pan never changes another, or the timing in it.
  claim every other: Burner {
    other == burner or identical(@pans.get(other), (old self).pans.get(other))
  }

  claim every other: Burner {
    other == burner or identical(@forecast_on(other), (old self).forecast_on(other))
  }

  // A pan comes or goes only when it's added or removed, and the piece keeps its length.
  claim @seconds == old @seconds
  claim match change {
    :add_pan(scoop) => @pans.get(burner) == ((old @pans).get(burner) else fresh_pan(burner, scoop))
    :remove_pan => not @pans.has(burner)
    :edit_pan(_) => @pans.has(burner) == (old @pans).has(burner)
  }

  match change {
    :add_pan(scoop) => if not @pans.has(burner) { @pans[burner] = fresh_pan(burner, scoop) }
    :remove_pan => _ = @pans.swap_remove(burner)
    :edit_pan(pan_edit) => if edit @pans.get(burner) is some(pan) { pan.apply(pan_edit) }
  }
}

pub fn Piece.batch_at(self, spot: Spot) -> Batch? {
  (try @pans.get(spot.burner)).batches.first_where(batch => batch.corn == spot.corn)
}

// Carries a batch to another pan, and returns its color there, or none if it can't be moved.
pub fn Piece.move_batch(edit self, from: Spot, to: Burner) -> Corn? {
  claim never panics

  // It's refused just if there's no such batch, or no other pan there with room for it.
  spec was = old self
  claim (result is not none)
    == (was.batch_at(from) is not none
      and to != from.burner
      and was.pans.get(to) is some(pan)
      and pan.batches.size < 4)
  claim if result is none { identical(self, was) }

  // The batch leaves its pan and comes last in the other, and both pans keep everything else.
  claim if result is some(corn) {
    was.batch_at(from) is some(batch)
      and was.pans.get(from.burner) is some(source)
      and was.pans.get(to) is some(target)
      and corn == target.color_for(from.corn)
      and @pans.get(from.burner)
        == Pan { ..source, batches: source.batches.filter(it => it.corn != from.corn) }
      and @pans.get(to) is some(filled)
      and filled == Pan { ..target, batches: filled.batches }
      and filled.batches
        == target.batches + [Batch { ..batch, corn, origin: batch.poured_in(from.burner) }]
  }

  // No batch is lost and none is made, and the stove has as many kernels as before.
  claim every id: Int { @has_batch(id) == was.has_batch(id) }
  claim @kernel_count() == was.kernel_count()

  // Nothing changes in the other pans, or in their timing.
  claim @seconds == was.seconds
  claim every other: Burner {
    other == from.burner or other == to or identical(@pans.get(other), was.pans.get(other))
  }

  claim every other: Burner {
    other == from.burner or other == to or identical(@forecast_on(other), was.forecast_on(other))
  }

  batch = try @batch_at(from)
  var source = copy try @pans.get(from.burner), target = copy try @pans.get(to)
  if to == from.burner or not target.has_room() { return none }

  corn = target.color_for(from.corn)
  moved = Batch { ..batch, corn, origin: batch.poured_in(from.burner) }
  source.apply(:tip_out(from.corn))
  target.apply(:pour(moved))
  prove @pans.get(from.burner)?.kernel_count() == source.kernel_count() + batch.count
  prove @pans.get(to)?.kernel_count() == target.kernel_count() - batch.count

  var pans = @pans
  pans[from.burner] = source
  prove pans.values().sum(pan => pan.kernel_count()) == @kernel_count() - batch.count
  pans[to] = target
  prove pans.values().sum(pan => pan.kernel_count()) == @kernel_count()

  proof a_move_copies_no_batch(@pans, pans, from.burner, to, batch, moved)
  proof a_move_loses_no_batch(@pans, pans, from.burner, to, batch, moved)
  @pans = pans
  corn
}

pub spec fn Piece.has_batch(self, id: Int) -> Bool { have_batch(@pans, id) }

spec fn have_batch(pans: Map<Burner, Pan>, id: Int) -> Bool {
  pans.any((burner, pan) => pan.batches.any(batch => batch.id(burner) == id))
}

// The same composition, with all of its kernels poured anew where they are now.
pub fn Piece.poured_from(self, scoop: Scoop) -> Piece {
  claim never panics
  claim every _, pan in result.pans {
    pan.batches.all(batch => batch.scoop == scoop and batch.origin is none)
  }

  var pans = @pans
  for _, edit pan in pans {
    pan.batches = pan.batches.map(batch => Batch { ..batch, scoop, origin: none })
  }

  Piece { ..self, pans }
}

pub fn Piece.is_same_composition(self, other: Piece) -> Bool {
  @poured_from(0) == other.poured_from(0)
}

pub fn fresh_pan(burner: Burner, scoop: Scoop) -> Pan {
  Pan { batches: [Pan {}.next_batch(burner, scoop)] }
}
