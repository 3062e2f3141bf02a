// How pops share the synthesizer, which can keep only so many of them ringing.
import ../rules/harmony { Pitch }
import ./pop { Pop }

pub const max_ringing = 160

// This leaves some room, so that a roar isn't thinned at every pop.
const thinned_size = max_ringing * 7 / 8

// Each pop is softer in a crowd, so that a lone one is clear and a roar isn't deafening.
pub fn gain_among(ringing: Int) -> F64 {
  0.34 / (1.0 + F64(min(ringing, max_ringing)) / 60.0).sqrt()
}

// If too many are ringing, cuts some short, and leaves every batch its share of the rest.
pub fn thin_out(edit ringing: List<Pop>) {
  if ringing.size <= max_ringing { return }
  places = loudest_first(ringing)
  allowed = sound_left(places[..thinned_size].map(place => ringing[place]))
  ringing = in_turns(ringing, places)[..thinned_size].map(place => ringing[place])

  // Soft pops may ring for longer, so keeping them in place of the loudest can make a burst louder.
  // The crowd is softened to make up for that, but for the loudest pop of each batch.
  kept = sound_left(ringing)
  if kept <= allowed { return }
  var spared = Set<Int>()
  for edit pop in ringing {
    if not spared.add(pop.batch) { pop.soften(allowed / kept) }
  }
}

// A burst may have 8,000 pops, and the sound skips if this is slow. So it sorts just their places.
fn loudest_first(pops: [Pop]) -> List<Int> {
  energies = pops.map(pop => pop.energy())
  var places = List.filled_by(pops.size, place => place)
  places.sort_with((a, b) => energies[a] > energies[b])
  places
}

// Reorders the places so that the batches take turns, with the pops that have faded coming last.
fn in_turns(pops: [Pop], places: [Int]) -> List<Int> {
  var turns_taken = Map<Int, Int>(), rounds = List<List<Int>>()
  for place in places.filter(it => not pops[it].has_faded()) {
    edit turn = turns_taken.get_or_insert(pops[place].batch, 0)
    if turn == rounds.size { rounds.push([]) }
    rounds[turn].push(place)
    turn += 1
  }

  rounds.flat_map(round => round) + places.filter(it => pops[it].has_faded())
}

// Pops that begin together on one note add their amplitudes, and different notes add their powers.
fn sound_left(pops: [Pop]) -> F64 {
  var by_note = Map<Pitch, F64>()
  for pop in pops { by_note.get_or_insert(pop.pitch, 0.0) += pop.sound_left() }
  by_note.values().sum(sound => sound * sound).sqrt()
}
