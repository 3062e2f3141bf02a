// Which pan each batch is in, or was last in if it has left the stove. A kernel's id doesn't tell,
// since that stays the same when its batch is moved.
import ./forecast { batch_of, forecast }
import ./pan { Burner, Pan }
import ./piece { Piece }

// `burners` goes by the batch's id.
pub type Whereabouts { burners: Map<Int, Burner> }

pub fn Whereabouts.new() -> Whereabouts { Whereabouts { burners: Map() } }

pub fn Whereabouts.of_kernel(self, id: Int) -> Burner? { @burners.get(batch_of(id)) }

pub fn Whereabouts.follow(edit self, piece: Piece) {
  // A kernel that's on the stove is found in its own pan.
  claim every burner: Burner {
    if piece.forecast_on(burner) is some(told) {
      every fate in told.fates { @of_kernel(fate.id) == burner }
    }
  }

  // Any other is still found where it was last seen.
  claim every id: Int {
    piece.has_batch(batch_of(id)) or @of_kernel(id) == (old self).of_kernel(id)
  }

  for burner, pan in piece.pans {
    invariant every seen, its_pan in piece.pans {
      _rest.has(seen) or its_pan.batches.all(batch => @burners.get(batch.id(seen)) == seen)
    }

    invariant every id: Int {
      piece.has_batch(id) or @burners.get(id) == (old @burners).get(id)
    }

    prove every other, its_pan in piece.pans {
      other == burner or its_pan.batches.all(a => pan.batches.all(b => a.id(other) != b.id(burner)))
    }

    @place(pan, burner)
  }

  prove every burner, pan in piece.pans {
    every fate in forecast(burner, pan, piece.steps()).fates {
      pan.batches.any(batch => batch.id(burner) == batch_of(fate.id))
    }
  }
}

fn Whereabouts.place(edit self, pan: Pan, burner: Burner) {
  claim every id: Int {
    @burners.get(id)
      == if pan.batches.any(it => it.id(burner) == id) {
        some(burner)
      } else {
        (old @burners).get(id)
      }
  }

  for batch in pan.batches { @burners[batch.id(burner)] = burner }
}
