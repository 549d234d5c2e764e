// The passes. Each tries one way of making a session smaller or plainer.

part of reduce

// Trying every pair of keys is only quick for a session that's this short.
const max_keys_for_pairs = 32

// Drops the limit if the same difference shows without it, and otherwise lowers it. So a session
// that keeps a limit may still differ without it, in some other way.
fn Reduction.simplify_limit(edit self) {
  claim @follows(old self)
  claim @best.session.keys.is_prefix_of(old @best.session.keys)
  claim @best.session.opened == old @best.session.opened
  claim @best.session.limit == no_limit or @best.session.limit <= old @best.session.limit

  var candidate = Session { ..@best.session, limit: no_limit }
  if @best.session.limit == no_limit or (not @must_agree_without_limit and @attempt(candidate)) {
    return
  }

  for lower in lower_numbers(@best.session.limit) {
    candidate.limit = lower
    if @attempt(candidate) { return }
  }
}

fn Reduction.shorten_opened(edit self) {
  claim @shrinks(old self)
  claim @best.session.opened.size < old @best.session.opened.size or self == old self

  while @cut_opened() {}
}

// Cuts as much as it can from one end of the opened text, and returns whether there was any.
fn Reduction.cut_opened(edit self) -> Bool {
  claim @shrinks(old self)
  claim if result {
    @best.session.opened.size < old @best.session.opened.size
  } else {
    self == old self
  }

  opened = copy @best.session.opened
  for size in lower_numbers(opened.size) {
    lost = opened.size - size
    if @attempt_opened(opened[..size], 0) { return true }
    if @attempt_opened(opened[lost..], lost) { return true }
  }

  false
}

// Drops long runs of keys first, and single keys last.
fn Reduction.drop_runs(edit self) {
  claim @shrinks(old self) and is_shorter_or_same(@best, old @best)
  claim if self == old self { needs_every_key(@best) }

  var width = @best.session.keys.size / 2
  while width > 0 {
    @drop_runs_of(width)
    width /= 2
  }
}

fn Reduction.drop_runs_of(edit self, width: Size) {
  require width > 0
  claim @shrinks(old self) and is_shorter_or_same(@best, old @best)
  claim if self == old self and width == 1 { needs_every_key(@best) }

  var at = 0
  while at + width <= @best.session.keys.size {
    invariant if self == old self and width == 1 {
      every key in 0..at { needs_keys(@best, key, 1) }
    }

    if not @attempt_swap(at, width, []) { at += width }
  }
}

// Text that's replaced by the same text can only shrink in both places at once, along with the keys
// that select it. So this tries leaving a stretch of the document out of every key, widest first.
fn Reduction.drop_stretches(edit self) {
  claim @shrinks(old self)

  loop {
    rehearsed = rehearse(@best.session)
    stretches = stretch.widest_first(stretch.extent(@best.session, rehearsed))
    if not @attempt_cuts(stretches, rehearsed) { return }
  }
}

fn Reduction.simplify_keys(edit self) {
  claim @shrinks(old self)

  var at = 0
  while at < @best.session.keys.size {
    for plainer in plainer_keys(@best.session.keys[at]) {
      if @attempt_swap(at, 1, [plainer]) { break }
    }

    at += 1
  }
}

// The passes from here on stop at their first change, and return whether they made one.

// Some keys can only go together, such as an edit and the undo that takes it back.
fn Reduction.drop_pair(edit self) -> Bool {
  claim @follows(old self) and is_shorter_or_same(@best, old @best)
  claim result or self == old self

  Session { limit, opened, keys } = copy @best.session
  if keys.size > max_keys_for_pairs { return false }
  for second in 1..keys.size {
    for first in 0..second {
      rest = keys[..first] + keys[first + 1..second] + keys[second + 1..]
      if @attempt(Session { limit, opened: copy opened, keys: rest }) { return true }
    }
  }

  false
}

// Tries starting from what the session shows shortly before its end. That drops all the earlier
// keys at once, even those that can't go alone, such as fifty arrows and the letters they cross.
fn Reduction.start_late(edit self) -> Bool {
  claim @follows(old self)
  claim is_shorter_or_same(@best, old @best)
    or @best.session.opened.size < old @best.session.opened.size
  claim result or self == old self

  size = (@best.session.keys.size, @best.session.opened.size)
  for candidate in late_start.late_starts(@best.session) {
    if (candidate.keys.size, candidate.opened.size) < size and @attempt(candidate) { return true }
  }

  false
}

// Tries typing a composed character instead, with or without the key before it.
fn Reduction.type_composed(edit self) -> Bool {
  claim @follows(old self)
  claim result or self == old self

  keys = copy @best.session.keys
  for at, key in keys {
    :compose(char) = key else continue
    if at > 0 and @attempt_swap(at - 1, 2, [:character(char)]) { return true }
    if @attempt_swap(at, 1, [:character(char)]) { return true }
  }

  false
}

// Tries one key in place of two in a row.
fn Reduction.merge_pair(edit self) -> Bool {
  claim @follows(old self) and is_shorter_or_same(@best, old @best)
  claim result or self == old self

  if @best.session.keys.size > max_keys_for_pairs { return false }
  rehearsed = rehearse(@best.session)
  for at in 1..rehearsed.size {
    for key in keys_for_both(rehearsed[at - 1], rehearsed[at]) {
      if @attempt_swap(at - 1, 2, [key]) { return true }
    }
  }

  false
}

// Leaves `open` out, or else opens just "a".
fn Reduction.simplify_opened(edit self) -> Bool {
  claim @follows(old self)
  claim if not result { self == old self and needs_its_text(@best) }

  if @best.session.opened.is_empty() { return false }
  @attempt_opened([], 0) or (@best.session.opened != ['a'] and @attempt_opened(['a'], 0))
}
