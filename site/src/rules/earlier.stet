// The pieces that were replaced by opening another.
import json { Json }
import ./examples { Example }
import ./piece { Piece }

const max_entries = 10

pub data Entry is Json { piece: Piece, replaced_at: Moment }

// The newest is first. That goes by their order and not their times, since a clock can be set back.
pub data EarlierPieces is Json { entries: List<Entry> = [] } where entries.size <= max_entries

// An example can always be opened again, so it isn't worth a place.
pub fn is_example(piece: Piece) -> Bool {
  Example.all.any(example => example.piece().is_same_composition(piece))
}

pub fn EarlierPieces.set_aside(edit self, newest: Entry) {
  // It goes on top of the nine newest entries that are other compositions, which keep their order.
  spec others = (old @entries).filter(it => not it.piece.is_same_composition(newest.piece))
  claim identical(@entries, [newest] + others[..min(others.size, 9)])

  // No composition is lost, except the last of ten, and then only to one that wasn't listed.
  claim every place, entry in old @entries {
    entry.piece.is_same_composition(newest.piece)
      or @entries.any(it => identical(it, entry))
      or (place == 9 and (old @entries).all(it => not it.piece.is_same_composition(newest.piece)))
  }

  var kept = @entries.filter(it => not it.piece.is_same_composition(newest.piece))
  kept.truncate(max_entries - 1)
  @entries = [newest] + kept
}
