// What a search knows about one kind of difference.

import ./reduce
import ./session { no_limit }
import ./shadow { Disagreement }

// The kind's best example, how many sessions showed it, and how often it was seen in all.
pub data Finding {
  example: Disagreement,
  agrees_without_limit: Bool,  // Whether the example agrees without its limit.
  session_count: Size = 0,
  difference_count: Size = 0,
}

pub fn Finding.of(take example: Disagreement) -> Finding {
  claim result.example == old example
  claim reduce.agrees_without_limit(old example) returned result.agrees_without_limit

  Finding { agrees_without_limit: reduce.agrees_without_limit(example), example }
}

// Counts one more difference of this kind.
pub fn Finding.count(edit self, is_first_in_session: Bool) {
  @difference_count += 1
  if is_first_in_session { @session_count += 1 }
}

// Takes `other`'s example if it's better. In a tie, the earlier one stays.
pub fn Finding.choose_example(edit self, take other: Finding) {
  if other.rank() < @rank() {
    @example = other.example
    @agrees_without_limit = other.agrees_without_limit
  }
}

fn Finding.rank(self) -> (Bool, Size) { (not @agrees_without_limit, @example.session.keys.size) }

// Whether this is shown in place of `other`, which is of the same kind. An example that agrees
// without its limit comes before one that doesn't, and otherwise the shorter comes first.
pub spec fn Finding.covers(self, other: Finding) -> Bool {
  @example.difference == other.example.difference
    and (@example.session.limit == no_limit) == (other.example.session.limit == no_limit)
    and if @agrees_without_limit == other.agrees_without_limit {
      @example.session.keys.size <= other.example.session.keys.size
    } else {
      @agrees_without_limit
    }
}

// Its example came from the reducer, and was judged as it says.
pub spec fn Finding.was_found(self) -> Bool {
  (any reduce.reduce(_) returned reduced { reduced == @example })
    and any Finding.of(_) returned judged {
      judged.example == @example and judged.agrees_without_limit == @agrees_without_limit
    }
}
