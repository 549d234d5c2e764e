// Sets the differences that were found against those that are intended. Both `check` and
// `search --accept` leave that to this module, once the differences have been found.

import ./kind { Kind }
import ./shadow { Disagreement }

pub type Tally {
  pub readonly intended: List<Kind>,
  pub readonly unseen: List<Kind>,  // The intended kinds that no difference has had.
  pub readonly accepted: Size = 0,
  pub readonly unaccepted: Size = 0,
  pub readonly reports: Text = "",  // Those of the differences that weren't accepted, in order.
}
  claim every method { @intended == old @intended }

pub fn Tally.new(intended: [Kind]) -> Tally {
  claim result.intended == intended and result.accepted == 0 and result.unaccepted == 0

  Tally { intended, unseen: intended }
}

// Adds `count` differences of the example's kind. Their report is left out if that's intended.
pub fn Tally.add(edit self, example: Disagreement, count: Size, report: Str) {
  require count > 0

  // Every difference is counted, and one that isn't intended always shows.
  claim @accepted + @unaccepted == old @accepted + old @unaccepted + count
  claim @unaccepted == old @unaccepted + if @intended.has(Kind.of(example)) { 0 } else { count }

  kind = Kind.of(example)
  if @intended.has(kind) {
    @accepted += count
    @unseen.retain(listed => listed != kind)
  } else {
    @unaccepted += count
    @reports.add(report)
  }
}

pub fn Tally.passes(self) -> Bool { @unaccepted == 0 }
