// Sets the differences that were found against those that are intended.

import ./kind { Kind }

// Some differences of one kind.
pub data Sighting { kind: Kind, count: Size } where count > 0

// `unseen` is the intended kinds that no difference had.
pub data Tally { accepted: Int, unaccepted: Int, unseen: List<Kind> }

pub fn Tally.of(seen: [Sighting], intended: [Kind]) -> Tally {
  // Every difference is counted, and one that isn't intended always shows.
  claim result.accepted + result.unaccepted == seen.sum(sighting => sighting.count)
  claim (result.unaccepted == 0) == seen.all(sighting => intended.has(sighting.kind))

  var tally = Tally { accepted: 0, unaccepted: 0, unseen: intended }
  for sighting in seen {
    if intended.has(sighting.kind) {
      tally.accepted += sighting.count
      tally.unseen.retain(listed => listed != sighting.kind)
    } else {
      tally.unaccepted += sighting.count
    }
  }

  tally
}
