// Plays generated sessions, reduces each disagreement, and sorts them into kinds.

import ./check
import ./generate { KeyCount }
import ./kind { Kind }
import ./reduce
import ./session { Session, no_limit }
import ./shadow { Disagreement }

// How far each session is played.
pub type Extent = first_difference | whole_session

// One kind of disagreement: its shortest example, how many sessions showed it, and how often in
// all.
pub data Finding { example: Disagreement, session_count: Size = 0, difference_count: Size = 0 }

// Whether this is shown in place of `other`: it's of the same kind, and no longer.
spec fn Finding.covers(self, other: Disagreement) -> Bool {
  @example.difference == other.difference
    and (@example.session.limit == no_limit) == (other.session.limit == no_limit)
    and @example.session.keys.size <= other.session.keys.size
}

// The commonest kind comes first.
pub fn search(
  seed: Int,
  session_count: Size,
  key_count: KeyCount,
  extent: Extent,
) -> List<Finding> {
  // Each example came from the reducer, and is the shortest of its kind.
  claim every finding in result {
    any reduce.reduce(_) returned reduced { reduced == finding.example }
  }

  claim every reduce.reduce(_) returned reduced {
    any finding in result { finding.covers(reduced) }
  }

  // Every session is played.
  claim if succeeds { play_generated.calls.size == session_count }

  // They're the seed's sessions, in order, so no index is used twice.
  claim before play_generated(given_seed, index, keys, given_extent) {
    given_seed == seed
      and index == play_generated.calls.size
      and keys == key_count
      and given_extent == extent
  }

  var findings = Map<Kind, Finding>()
  for index in 0..session_count {
    invariant every kind, finding in findings {
      kind.has(finding.example)
        and any reduce.reduce(_) returned reduced { reduced == finding.example }
    }

    invariant every reduce.reduce(_) returned reduced {
      any _, finding in findings { finding.covers(reduced) }
    }

    var shown = Set<Kind>()
    examples = play_generated(seed, index, key_count, extent)
    for at, example in examples {
      invariant every kind, finding in findings {
        kind.has(finding.example)
          and any reduce.reduce(_) returned reduced { reduced == finding.example }
      }

      invariant every reduce.reduce(_) returned reduced {
        examples[at..].has(reduced) or any _, finding in findings { finding.covers(reduced) }
      }

      kind = Kind.of(example)
      edit finding = findings.get_or_insert_by(kind, () => Finding { example })
      finding.difference_count += 1
      if shown.add(kind) { finding.session_count += 1 }
      if example.session.keys.size < finding.example.session.keys.size { finding.example = example }
    }
  }

  findings.values().sorted_by(finding => -finding.session_count)
}

// Returns its disagreements, reduced.
fn play_generated(
  seed: Int,
  index: Size,
  key_count: KeyCount,
  extent: Extent,
) -> List<Disagreement> {
  // What's played is the whole session that was generated for just this seed and index.
  claim before play(played, given_extent) {
    played.keys.size == key_count
      and given_extent == extent
      and generate.typing_session(seed, index, key_count) returned played
  }

  claim last play returned examples and examples == result

  play(generate.typing_session(seed, index, key_count), extent)
}

fn play(played: Session, extent: Extent) -> List<Disagreement> {
  // No disagreement is passed over.
  claim if extent is :first_difference {
    any shadow.first_disagreement(given) returned first {
      given == played and if first is some(found) { reduce.reduce(found) returned _ }
    }
  }

  claim if extent is :whole_session { check.occurrences(played) returned _ }
  claim every reduce.reduce(_) returned reduced { result.has(reduced) }
  claim every example in result {
    any reduce.reduce(_) returned reduced { reduced == example }
  }

  match extent {
    :first_difference => [reduce.reduce(shadow.first_disagreement(played) else return [])]
    :whole_session => check.occurrences(played).map(found => found.example)
  }
}
