// Plays a session to its end, and reduces every disagreement in it. This isn't told what's
// accepted, so it finds the same ones whatever is.

import ./reduce
import ./session { Session }
import ./shadow { Disagreement, Part }

// The editors disagreed after the session's key number `at`, as `example` shows in a few keys.
pub data Occurrence { at: Size, example: Disagreement }

pub fn occurrences(played: Session) -> List<Occurrence> {
  // Every key is played, once and in order.
  claim before Part.press(_, key) { played.keys.get(Part.press.calls.size) == key }
  claim if succeeds { Part.press.calls.size == played.keys.size }

  // Every disagreement is reduced, and the result has just what the reducer gave.
  claim after Part.press(_, _) returned some(found) { reduce.reduce(found) returned _ }
  claim if succeeds { result.size == reduce.reduce.calls.size }
  claim every reduce.reduce(_) returned reduced {
    any seen in result { seen.example == reduced }
  }

  claim every seen in result {
    any reduce.reduce(_) returned reduced { reduced == seen.example }
  }

  var current = Part.new(Session { limit: played.limit, opened: played.opened, keys: [] })
  var all = List<Occurrence>()
  for at, key in played.keys {
    found = current.press(key) else continue
    all.push(Occurrence { at, example: reduce.reduce(found) })
  }

  all
}
