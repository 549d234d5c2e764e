// Tries candidates for a reduction. Only `attempt` keeps one, and the other methods call that.

part of reduce

type Reduction {
  best: Disagreement,              // The smallest that has been found so far.
  must_agree_without_limit: Bool,  // If the original did, so must each that's kept.
}
  claim if @must_agree_without_limit { @best.session.limit != no_limit }

// Whether trimming is to blame is judged before anything is cut, since a shorter session can show a
// difference of the same name for another reason.
fn Reduction.new(take found: Disagreement) -> Reduction {
  if found.session.limit == no_limit {
    return Reduction { best: found, must_agree_without_limit: false }
  }

  unlimited = without_limit(found)
    else return Reduction { best: found, must_agree_without_limit: true }
  best = if unlimited.difference == found.difference { unlimited } else { found }
  Reduction { best, must_agree_without_limit: false }
}

fn without_limit(found: Disagreement) -> Disagreement? {
  shadow.first_disagreement(Session { ..found.session, limit: no_limit })
}

// Whether the session has a limit, and the editors agree when it's played without that.
pub fn agrees_without_limit(found: Disagreement) -> Bool {
  claim if result {
    seen_to_agree_without_limit(found)
  } else {
    found.session.limit == no_limit or seen_to_differ_without_limit(found)
  }

  found.session.limit != no_limit and without_limit(found) is none
}

// A candidate has to show the same difference, and agree without its limit if the original did.
// Otherwise a rare one would often be traded for a common one, and the report would be about
// something that the session never did.
fn Reduction.attempt(edit self, candidate: Session) -> Bool {
  claim if candidate.keys.size <= old @best.session.keys.size
      and (candidate.opened.size == 0 or old @best.session.opened.size > 0)
      and (candidate.limit == no_limit or old @best.session.limit != no_limit) {
    @follows(old self)
  }

  claim result or self == old self

  found = shadow.first_disagreement(candidate) else return false
  if found.difference != @best.difference { return false }
  if @must_agree_without_limit and not agrees_without_limit(found) { return false }
  @best = found
  true
}

// Tries `plainer` in place of the `count` keys that start at `at`.
fn Reduction.attempt_swap(edit self, at: Size, count: Size, plainer: [Keystroke]) -> Bool {
  claim if plainer.size <= count { @follows(old self) }
  claim has_plain_limit(@best, old @best) and opens_no_more(@best, old @best)
  claim if result {
    @best.session.keys.size <= old @best.session.keys.size - count + plainer.size
  }

  claim if not result { self == old self }
  claim if not result and plainer.is_empty() { needs_keys(@best, at, count) }

  Session { limit, opened, keys } = copy @best.session
  earlier = keys[..at] + plainer
  later = keys[at + count..]
  if @attempt(Session { limit, opened, keys: earlier + later }) { return true }

  // With less text, the clicks that follow may have to move back, or the limit to come down.
  loss = Loss.of_swap(keys[at..at + count], plainer)
  moved = later.map(key => moved_back(key, max(loss.inserted, 0)))
  shorter = Session { limit, opened, keys: earlier + moved }
  (moved != later and @attempt(shorter)) or @attempt_lower_limits(shorter, loss)
}

// Tries the session without each of these stretches in turn, until one is kept.
fn Reduction.attempt_cuts(edit self, stretches: [Stretch], rehearsed: [RehearsedKey]) -> Bool {
  claim if rehearsed.size == old @best.session.keys.size { @follows(old self) }
  claim has_plain_limit(@best, old @best) and opens_no_more(@best, old @best)
  claim result or self == old self

  Session { limit, opened, keys } = copy @best.session
  for stretch in stretches {
    rest = rehearsed.filter_map(key => stretch.leave_out_of(key))
    loss = Loss.of_stretch(keys, rest, stretch.end - stretch.start)
    shorter = Session { limit, opened: stretch.cut_from(opened, 0), keys: rest }
    if loss.inserted == 0 and shorter.opened.size == opened.size { continue }
    if @attempt(shorter) or @attempt_lower_limits(shorter, loss) { return true }
  }

  false
}

// Tries what's left after a cut, under each limit that might allow for its `loss`.
fn Reduction.attempt_lower_limits(edit self, take shorter: Session, loss: Loss) -> Bool {
  claim if old shorter.keys.size <= old @best.session.keys.size
      and old shorter.opened.size <= old @best.session.opened.size {
    @follows(old self)
  }

  claim has_plain_limit(@best, old @best)
  claim result or self == old self

  for lower in loss.lower_limits(@best.session.limit) {
    shorter.limit = lower
    if @attempt(shorter) { return true }
  }

  false
}

// Tries `opened` in place of the opened text. If `lost` characters have gone from its start, the
// clicks may have to move back.
fn Reduction.attempt_opened(edit self, opened: [Char], lost: Size) -> Bool {
  claim if old @best.session.opened.size > 0 { @follows(old self) }
  claim has_plain_limit(@best, old @best)
  claim if result { @best.session.opened == opened }
  claim if not result { self == old self and needs_more_than(@best, opened) }

  Session { limit, keys, .. } = copy @best.session
  moved = keys.map(key => moved_back(key, lost))
  if moved != keys and @attempt(Session { limit, opened, keys: moved }) { return true }
  @attempt(Session { limit, opened, keys })
}

fn moved_back(key: Keystroke, distance: Size) -> Keystroke {
  :select(to) = key else return key
  :select(Selection { anchor: max(to.anchor - distance, 0), cursor: max(to.cursor - distance, 0) })
}
