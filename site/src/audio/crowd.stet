// How pops share the synthesizer, which can keep only so many of them ringing.
import ../rules/harmony { Pitch }
import ./pop { Pop }

pub const max_ringing = 160

// This leaves some room, so that a roar isn't thinned at every pop.
const thinned_size = max_ringing * 7 / 8

// Each pop is softer in a crowd, so that a lone one is clear and a roar isn't deafening.
pub fn gain_among(ringing: Int) -> F64 {
  0.34 / (1.0 + F64(min(ringing, max_ringing)) / 60.0).sqrt()
}

// If too many are ringing, cuts some short, and leaves every batch its share of the rest.
pub fn thin_out(edit ringing: List<Pop>) {
  if ringing.size <= max_ringing { return }
  ringing.sort_with((a, b) => a.energy() > b.energy())
  allowed = sound_left(ringing[..thinned_size])
  ringing = in_turns(ringing, thinned_size)

  // Soft pops may ring for longer, so keeping them in place of the loudest can make a burst louder.
  // The crowd is softened to make up for that, but for the loudest pop of each batch.
  kept = sound_left(ringing)
  if kept <= allowed { return }
  var spared = Set<Int>()
  for edit pop in ringing {
    if not spared.add(pop.batch) { pop.soften(allowed / kept) }
  }
}

// The batches take turns to choose their loudest pop. Those that have faded get any room that's
// left.
fn in_turns(loudest_first: [Pop], count: Int) -> List<Pop> {
  var turns_taken = Map<Int, Int>(), order = List<(Int, Int)>()
  for place, pop in loudest_first {
    if pop.has_faded() {
      order.push((loudest_first.size, place))
    } else {
      edit turn = turns_taken.get_or_insert(pop.batch, 0)
      order.push((turn, place))
      turn += 1
    }
  }

  order.sorted()[..count].map(((_, place)) => loudest_first[place])
}

// Pops that begin together on one note add their amplitudes, and different notes add their powers.
fn sound_left(pops: [Pop]) -> F64 {
  var by_note = Map<Pitch, F64>()
  for pop in pops { by_note.get_or_insert(pop.pitch, 0.0) += pop.sound_left() }
  by_note.values().sum(sound => sound * sound).sqrt()
}
