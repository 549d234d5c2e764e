// Sorts reduced disagreements into kinds, each of which has one heading in a report.

import ./grouping { Boundary }
import ./session { no_limit }
import ./shadow { Difference, Disagreement }

// `has_limit` is whether the example kept a limit, and gives the heading its "After trimming". It
// doesn't say that the example agrees without that limit, which reduce.agrees_without_limit does.
pub data Kind { difference: Difference, has_limit: Bool }

pub fn Kind.of(example: Disagreement) -> Kind {
  claim result.has(example)

  Kind { difference: example.difference, has_limit: example.session.limit != no_limit }
}

pub spec fn Kind.has(self, example: Disagreement) -> Bool {
  @difference == example.difference and @has_limit == (example.session.limit != no_limit)
}

// A history only sets the selection at an undo or a redo, so no other key is the first to differ in
// that.
pub fn Kind.all() -> List<Kind> {
  var differences = Boundary.all.map(boundary => Difference.undoes_more(boundary))
  differences.extend([:undoes_more(none), :undoes_less, :other_text])
  differences.extend([:selection(:press(:undo)), :selection(:press(:redo))])
  differences.extend([:marked_saved, :marked_modified])
  [false, true].flat_map(has_limit => {
    differences.map(difference => Kind { difference, has_limit })
  })
}
