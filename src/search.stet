// Plays generated sessions, reduces each disagreement, and sorts them into kinds.

import ./check
import ./generate { KeyCount }
import ./kind { Kind }
import ./reduce
import ./session { Session, no_limit }
import ./shadow { Disagreement }

// How far each session is played.
pub type Extent = first_difference | whole_session

// One kind of disagreement: its best example, how many sessions showed it, and how often in all.
pub data Finding {
  example: Disagreement,
  agrees_without_limit: Bool,  // Whether the example agrees without its limit.
  session_count: Size = 0,
  difference_count: Size = 0,
}

fn Finding.of(take example: Disagreement) -> Finding {
  claim result.example == old example
  claim reduce.agrees_without_limit(old example) returned result.agrees_without_limit

  Finding { agrees_without_limit: reduce.agrees_without_limit(example), example }
}

fn Finding.rank(self) -> (Bool, Size) { (not @agrees_without_limit, @example.session.keys.size) }

// Whether this is shown in place of `other`, which is of the same kind. An example that agrees
// without its limit comes before one that doesn't, and otherwise the shorter comes first.
spec fn Finding.covers(self, other: Finding) -> Bool {
  @example.difference == other.example.difference
    and (@example.session.limit == no_limit) == (other.example.session.limit == no_limit)
    and if @agrees_without_limit == other.agrees_without_limit {
      @example.session.keys.size <= other.example.session.keys.size
    } else {
      @agrees_without_limit
    }
}

// Its example came from the reducer, and was judged as it says.
spec fn Finding.was_found(self) -> Bool {
  (any reduce.reduce(_) returned reduced { reduced == @example })
    and any Finding.of(_) returned judged {
      judged.example == @example and judged.agrees_without_limit == @agrees_without_limit
    }
}

// The commonest kind comes first.
pub fn search(
  seed: Int,
  session_count: Size,
  key_count: KeyCount,
  extent: Extent,
) -> List<Finding> {
  // Each example came from the reducer, and is the best of all that it gave of that kind.
  claim every finding in result { finding.was_found() }
  claim after reduce.reduce(_) returned reduced { Finding.of(reduced) called }
  claim every Finding.of(_) returned other {
    any finding in result { finding.covers(other) }
  }

  // Every session is played.
  claim if succeeds { examples_in_generated.calls.size == session_count }

  // They're the seed's sessions, in order, so no index is used twice.
  claim before examples_in_generated(given_seed, index, keys, given_extent) {
    given_seed == seed
      and index == examples_in_generated.calls.size
      and keys == key_count
      and given_extent == extent
  }

  var findings = Map<Kind, Finding>()
  for index in 0..session_count {
    invariant every kind, finding in findings { kind.has(finding.example) and finding.was_found() }
    invariant every Finding.of(_) returned other {
      any _, finding in findings { finding.covers(other) }
    }

    invariant after reduce.reduce(_) returned reduced { Finding.of(reduced) called }

    var shown = Set<Kind>()
    examples = examples_in_generated(seed, index, key_count, extent)
    for at, example in examples {
      invariant every kind, finding in findings {
        kind.has(finding.example) and finding.was_found()
      }

      invariant every Finding.of(_) returned other {
        any _, finding in findings { finding.covers(other) }
      }

      invariant after reduce.reduce(_) returned reduced {
        examples[at..].has(reduced) or Finding.of(reduced) called
      }

      kind = Kind.of(example)
      found = Finding.of(example)
      edit finding = findings.get_or_insert(kind, found)
      finding.difference_count += 1
      if shown.add(kind) { finding.session_count += 1 }
      if found.rank() < finding.rank() {
        finding.example = found.example
        finding.agrees_without_limit = found.agrees_without_limit
      }
    }
  }

  findings.values().sorted_by(finding => -finding.session_count)
}

fn examples_in_generated(
  seed: Int,
  index: Size,
  key_count: KeyCount,
  extent: Extent,
) -> List<Disagreement> {
  // What's played is the whole session that was generated for just this seed and index.
  claim before examples_in(played, given_extent) {
    played.keys.size == key_count
      and given_extent == extent
      and generate.typing_session(seed, index, key_count) returned played
  }

  claim last examples_in returned examples and examples == result

  examples_in(generate.typing_session(seed, index, key_count), extent)
}

// Plays the session, and returns its disagreements, reduced.
fn examples_in(played: Session, extent: Extent) -> List<Disagreement> {
  // No disagreement is passed over.
  claim if extent is :first_difference {
    any shadow.first_disagreement(given) returned first {
      given == played and if first is some(found) { reduce.reduce(found) returned _ }
    }
  }

  claim if extent is :whole_session { check.occurrences(played) returned _ }
  claim every reduce.reduce(_) returned reduced { result.has(reduced) }
  claim every example in result {
    any reduce.reduce(_) returned reduced { reduced == example }
  }

  match extent {
    :first_difference => [reduce.reduce(shadow.first_disagreement(played) else return [])]
    :whole_session => check.occurrences(played).map(found => found.example)
  }
}
