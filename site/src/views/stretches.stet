// Joins the steps where a pan doesn't follow its sketch, to be shaded and spoken of together.
import ../rules/proposal { Standing }
import ../rules/timeline { step_ms }

pub data Stretch { key from_ms: Int, to_ms: Int }

// The unbroken stretches of time that have this standing.
pub fn stretches(standings: [Standing], wanted: Standing) -> List<Stretch> {
  var found = List<Stretch>()
  for step, current in standings {
    if current != wanted { continue }
    if step > 0 and standings[step - 1] == wanted {
      found[found.size - 1].to_ms += step_ms
    } else {
      found.push(Stretch { from_ms: step * step_ms, to_ms: (step + 1) * step_ms })
    }
  }

  found
}
