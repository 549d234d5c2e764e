// Plays generated sessions, reduces each disagreement, and sorts them into kinds.

import ./generate { KeyCount }
import ./kind { Kind }
import ./reduce
import ./session { no_limit }
import ./shadow { Disagreement }

// One kind of disagreement: its shortest example, and how many sessions were reduced to that kind.
pub data Finding { example: Disagreement, session_count: Size }

// Whether this is shown in place of `other`: it's of the same kind, and no longer.
spec fn Finding.covers(self, other: Disagreement) -> Bool {
  @example.difference == other.difference
    and (@example.session.limit == no_limit) == (other.session.limit == no_limit)
    and @example.session.keys.size <= other.session.keys.size
}

// The commonest kind comes first.
pub fn search(seed: Int, session_count: Size, key_count: KeyCount) -> List<Finding> {
  // Each example came from the reducer, and is the shortest of its kind.
  claim every finding in result {
    any reduce.reduce(_) returned reduced { reduced == finding.example }
  }

  claim every reduce.reduce(_) returned reduced {
    any finding in result { finding.covers(reduced) }
  }

  // Every session is played, and none that disagrees is passed over.
  claim if succeeds { play_generated.calls.size == session_count }
  claim after play_generated(_, _, _) returned some(found) { reduce.reduce(found) returned _ }

  // They're the seed's sessions, in order, so no index is used twice.
  claim before play_generated(given_seed, index, keys) {
    given_seed == seed and index == play_generated.calls.size and keys == key_count
  }

  var findings = Map<Kind, Finding>()
  for index in 0..session_count {
    invariant every kind, finding in findings {
      kind.has(finding.example)
        and any reduce.reduce(_) returned reduced { reduced == finding.example }
    }

    invariant every reduce.reduce(_) returned reduced {
      any _, finding in findings { finding.covers(reduced) }
    }

    found = play_generated(seed, index, key_count) else continue
    example = reduce.reduce(found)
    kind = Kind.of(example)
    edit finding = findings.get_or_insert_by(kind, () => Finding { example, session_count: 0 })
    finding.session_count += 1
    if example.session.keys.size < finding.example.session.keys.size { finding.example = example }
  }

  findings.values().sorted_by(finding => -finding.session_count)
}

fn play_generated(seed: Int, index: Size, key_count: KeyCount) -> Disagreement? {
  // What's played is the whole session that was generated for just this seed and index.
  claim before shadow.first_disagreement(played) {
    played.keys.size == key_count
      and generate.typing_session(seed, index, key_count) returned played
  }

  claim last shadow.first_disagreement returned found and found == result

  shadow.first_disagreement(generate.typing_session(seed, index, key_count))
}
