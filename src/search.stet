// Plays generated sessions, reduces each disagreement, and sorts them into kinds.

import ./generate
import ./reduce
import ./session { no_limit }
import ./shadow { Difference, Disagreement }

// One kind of disagreement: its shortest example, and how many sessions were reduced to that kind.
pub data Finding { example: Disagreement, session_count: Size }

data Kind { difference: Difference, needs_trimming: Bool }

// The commonest kind comes first.
pub fn search(seed: Int, session_count: Size, key_count: Size) -> List<Finding> {
  var findings = Map<Kind, Finding>()
  for index in 0..session_count {
    found = shadow.first_disagreement(generate.typing_session(seed, index, key_count)) else continue
    example = reduce.reduce(found)
    kind = Kind {
      difference: example.difference,
      needs_trimming: example.session.limit != no_limit,
    }

    edit finding = findings.get_or_insert_by(kind, () => Finding { example, session_count: 0 })
    finding.session_count += 1
    if example.session.keys.size < finding.example.session.keys.size { finding.example = example }
  }

  findings.values().sorted_by(finding => -finding.session_count)
}
