// Plays generated sessions, reduces each disagreement, and sorts them into kinds.

import ./check
import ./finding { Finding }
import ./generate { KeyCount }
import ./kind { Kind }
import ./reduce
import ./session { Session }
import ./shadow { Disagreement }

// How far each session is played.
pub type Extent = first_difference | whole_session

// `findings` has the best example of each kind that the reducer has given, apart from those that
// are `waiting` to be judged.
spec fn has_best_examples(findings: Map<Kind, Finding>, waiting: [Disagreement]) -> Bool {
  (every kind, finding in findings { kind.has(finding.example) and finding.was_found() })
    and (every Finding.of(_) returned other {
      any _, finding in findings { finding.covers(other) }
    })
    and after reduce.reduce(_) returned reduced {
      waiting.has(reduced) or Finding.of(reduced) called
    }
}

// The commonest kind comes first.
pub fn search(
  seed: Int,
  session_count: Size,
  key_count: KeyCount,
  extent: Extent,
) -> List<Finding> {
  // Each example came from the reducer, and is the best of all that it gave of that kind.
  claim every finding in result { finding.was_found() }
  claim after reduce.reduce(_) returned reduced { Finding.of(reduced) called }
  claim every Finding.of(_) returned other {
    any finding in result { finding.covers(other) }
  }

  // Every session is played.
  claim if succeeds { examples_in_generated.calls.size == session_count }

  // They're the seed's sessions, in order, so no index is used twice.
  claim before examples_in_generated(given_seed, index, keys, given_extent) {
    given_seed == seed
      and index == examples_in_generated.calls.size
      and keys == key_count
      and given_extent == extent
  }

  var findings = Map<Kind, Finding>()
  for index in 0..session_count {
    invariant has_best_examples(findings, [])

    var kinds_in_session = Set<Kind>()
    examples = examples_in_generated(seed, index, key_count, extent)
    for at, example in examples {
      invariant has_best_examples(findings, examples[at..])

      kind = Kind.of(example)
      found = Finding.of(example)
      edit finding = findings.get_or_insert(kind, found)
      finding.count(is_first_in_session: kinds_in_session.add(kind))
      finding.choose_example(found)
    }
  }

  findings.values().sorted_by(finding => -finding.session_count)
}

fn examples_in_generated(
  seed: Int,
  index: Size,
  key_count: KeyCount,
  extent: Extent,
) -> List<Disagreement> {
  // What's played is the whole session that was generated for just this seed and index.
  claim before examples_in(played, given_extent) {
    played.keys.size == key_count
      and given_extent == extent
      and generate.typing_session(seed, index, key_count) returned played
  }

  claim last examples_in returned examples and examples == result

  examples_in(generate.typing_session(seed, index, key_count), extent)
}

// Plays the session, and returns its disagreements, reduced.
fn examples_in(played: Session, extent: Extent) -> List<Disagreement> {
  // No disagreement is passed over.
  claim if extent is :first_difference {
    any shadow.first_disagreement(given) returned first {
      given == played and if first is some(found) { reduce.reduce(found) returned _ }
    }
  }

  claim if extent is :whole_session { check.occurrences(played) returned _ }
  claim every reduce.reduce(_) returned reduced { result.has(reduced) }
  claim every example in result {
    any reduce.reduce(_) returned reduced { reduced == example }
  }

  match extent {
    :first_difference => [reduce.reduce(shadow.first_disagreement(played) else return [])]
    :whole_session => check.occurrences(played).map(found => found.example)
  }
}
