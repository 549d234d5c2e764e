// Reduces a disagreement to a few keystrokes. Each smaller session is played on both editors, and
// is kept only if they still disagree.

import ./editing { Selection }
import ./late_start
import ./rehearsal { RehearsedKey, rehearse }
import ./session { Button, Keystroke, Session, no_limit }
import ./shadow { Disagreement }
import ./stretch { Stretch }

// Trying every pair of keys is only quick for a session that's this short.
const max_keys_for_pairs = 32

// A session with no more keys than this is short enough, so it's spared the more drastic changes.
const few_keys = 8

// In one with more than this, it's slow to find out that no run of keys can be dropped.
const many_keys = 100

// It's slow with fewer too, if a play compares more than this many characters in all.
const many_characters = 1_000_000

// Each stretch that's tried takes a play of the session, so a text is cut into about this many at
// most.
const finest_cut = 32

// The editors really were given this disagreement's session during this call, and showed just that.
spec fn was_seen(seen: Disagreement) -> Bool {
  any shadow.first_disagreement(_) returned found { found == seen }
}

// It shows the same difference, is no longer, gains no `open`, and is either the original or was
// seen.
spec fn stands_for(reduced: Disagreement, original: Disagreement) -> Bool {
  reduced.difference == original.difference
    and reduced.session.keys.size <= original.session.keys.size
    and (reduced.session.opened.size == 0 or original.session.opened.size > 0)
    and (reduced == original or was_seen(reduced))
}

// Its session has a limit, and was played without it, and then the editors agreed after every key.
spec fn seen_to_agree_without_limit(found: Disagreement) -> Bool {
  found.session.limit != no_limit and any shadow.first_disagreement(played) returned other {
    played == Session { ..found.session, limit: no_limit } and other is none
  }
}

// Its session was played without any limit, and the editors still disagreed.
spec fn seen_to_differ_without_limit(found: Disagreement) -> Bool {
  any shadow.first_disagreement(played) returned other {
    played == Session { ..found.session, limit: no_limit } and other is not none
  }
}

// The original was played without its limit. If the editors then agreed, the reduced session has
// a limit and agrees without it too. If they showed the same difference, it has none.
spec fn blames_trimming_rightly(reduced: Disagreement, original: Disagreement) -> Bool {
  if original.session.limit == no_limit {
    reduced.session.limit == no_limit
  } else {
    any shadow.first_disagreement(played) returned other {
      played == Session { ..original.session, limit: no_limit }
        and (if other is none { seen_to_agree_without_limit(reduced) })
        and (if other?.difference == original.difference { reduced.session.limit == no_limit })
    }
  }
}

// Whether a play agreed, or first showed another difference, or one that `found`'s limit isn't the
// cause of.
spec fn shows_otherwise(other: Disagreement?, found: Disagreement) -> Bool {
  other?.difference != found.difference
    or (found.session.limit != no_limit
      and other is some(alike)
      and seen_to_differ_without_limit(alike))
}

// Its session was played without the `count` keys at `at`, and then showed otherwise.
spec fn needs_keys(found: Disagreement, at: Int, count: Int) -> Bool {
  keys = found.session.keys
  0 <= at <= at + count <= keys.size and any shadow.first_disagreement(played) returned other {
    played.limit == found.session.limit
      and played.opened == found.session.opened
      and played.keys == keys[..at] + keys[at + count..]
      and shows_otherwise(other, found)
  }
}

spec fn needs_every_key(found: Disagreement) -> Bool {
  found.session.keys.size == 1
    or every at in 0..found.session.keys.size { needs_keys(found, at, 1) }
}

// Its session was played with `text` opened, and then showed otherwise.
spec fn needs_more_than(found: Disagreement, text: [Char]) -> Bool {
  any shadow.first_disagreement(played) returned other {
    played.limit == found.session.limit
      and played.opened == text
      and played.keys == found.session.keys
      and shows_otherwise(other, found)
  }
}

spec fn needs_its_text(found: Disagreement) -> Bool {
  found.session.opened.size == 0
    or (needs_more_than(found, [])
      and (found.session.opened == ['a'] or needs_more_than(found, ['a'])))
}

spec fn is_shorter_or_same(now: Disagreement, earlier: Disagreement) -> Bool {
  now.session.keys.size < earlier.session.keys.size or now == earlier
}

// A limit may come down, but a session that has none never gains one.
spec fn has_plain_limit(now: Disagreement, earlier: Disagreement) -> Bool {
  now.session.limit <= earlier.session.limit
    and (now.session.limit == no_limit) == (earlier.session.limit == no_limit)
}

spec fn opens_no_more(now: Disagreement, earlier: Disagreement) -> Bool {
  now.session.opened.size <= earlier.session.opened.size
}

type Reduction {
  best: Disagreement,              // The smallest that has been found so far.
  must_agree_without_limit: Bool,  // If the original did, so must each that's kept.
}
  claim if @must_agree_without_limit { @best.session.limit != no_limit }

// It gains no limit, and if the original agreed without its limit, so does this.
spec fn Reduction.follows(self, earlier: Reduction) -> Bool {
  stands_for(@best, earlier.best)
    and @must_agree_without_limit == earlier.must_agree_without_limit
    and (@best.session.limit == no_limit or earlier.best.session.limit != no_limit)
    and (not @must_agree_without_limit
      or @best == earlier.best
      or seen_to_agree_without_limit(@best))
}

pub fn reduce(take found: Disagreement) -> Disagreement {
  claim stands_for(result, old found)
  claim blames_trimming_rightly(result, old found)
  claim needs_every_key(result)
  claim needs_its_text(result)

  var reduction = Reduction.new(found)
  reduction.run()
  reduction.best
}

// Whether trimming is to blame is judged before anything is cut, since a shorter session can show a
// difference of the same name for another reason.
fn Reduction.new(take found: Disagreement) -> Reduction {
  if found.session.limit == no_limit {
    return Reduction { best: found, must_agree_without_limit: false }
  }

  unlimited = without_limit(found)
    else return Reduction { best: found, must_agree_without_limit: true }
  best = if unlimited.difference == found.difference { unlimited } else { found }
  Reduction { best, must_agree_without_limit: false }
}

fn without_limit(found: Disagreement) -> Disagreement? {
  shadow.first_disagreement(Session { ..found.session, limit: no_limit })
}

// Whether the session has a limit, and the editors agree when it's played without that.
pub fn agrees_without_limit(found: Disagreement) -> Bool {
  claim if result {
    seen_to_agree_without_limit(found)
  } else {
    found.session.limit == no_limit or seen_to_differ_without_limit(found)
  }

  found.session.limit != no_limit and without_limit(found) is none
}

// Every candidate has fewer keys, less text, a plainer key or a plainer limit, so this comes to an
// end.
fn Reduction.run(edit self) {
  claim @follows(old self) and needs_every_key(@best) and needs_its_text(@best)

  // Cutting the document changes what the keys do, so first try these keys with a plainer limit,
  // and with no document at all.
  if not @best.session.opened.is_empty() {
    if not is_slow_to_play(@best.session) { @simplify_limit() }
    _ = @attempt_opened([], @best.session.opened.size)
  }

  if is_slow_to_play(@best.session) {
    @start_late()
    @cut_coarsely()
  }

  loop {
    invariant @follows(old self)

    before = copy @best.session
    @simplify_limit()
    @shorten_opened()
    @drop_runs()
    @drop_stretches()
    @simplify_keys()
    if @best.session == before { @drop_pair() }
    if @best.session == before and before.keys.size > few_keys { @start_late() }
    if @best.session == before and before.keys.size > few_keys { @type_composed() }
    if @best.session == before and before.keys.size > few_keys { @merge_pair() }
    if @best.session == before and not @simplify_opened() { return }
  }
}

fn is_slow_to_play(session: Session) -> Bool {
  count = session.keys.size
  text_size = session.opened.size + session.keys.sum(inserted_size)
  count > many_keys or (count > few_keys and count * text_size > many_characters)
}

// A candidate has to show the same difference, and agree without its limit if the original did.
// Otherwise a rare one would often be traded for a common one, and the report would be about
// something that the session never did.
fn Reduction.attempt(edit self, candidate: Session) -> Bool {
  claim if candidate.keys.size <= old @best.session.keys.size
      and (candidate.opened.size == 0 or old @best.session.opened.size > 0)
      and (candidate.limit == no_limit or old @best.session.limit != no_limit) {
    @follows(old self)
  }

  claim result or self == old self

  found = shadow.first_disagreement(candidate) else return false
  if found.difference != @best.difference { return false }
  if @must_agree_without_limit and not agrees_without_limit(found) { return false }
  @best = found
  true
}

// Tries `plainer` in place of the `count` keys that start at `at`.
fn Reduction.attempt_swap(edit self, at: Size, count: Size, plainer: [Keystroke]) -> Bool {
  claim if plainer.size <= count { @follows(old self) }
  claim has_plain_limit(@best, old @best) and opens_no_more(@best, old @best)
  claim if result {
    @best.session.keys.size <= old @best.session.keys.size - count + plainer.size
  }

  claim if not result { self == old self }
  claim if not result and plainer.is_empty() { needs_keys(@best, at, count) }

  Session { limit, opened, keys } = copy @best.session
  earlier = keys[..at] + plainer
  later = keys[at + count..]
  if @attempt(Session { limit, opened, keys: earlier + later }) { return true }

  // With less text, the clicks that follow may have to move back, or the limit to come down.
  lost = keys[at..at + count].sum(inserted_size) - plainer.sum(inserted_size)
  moved = later.map(key => moved_back(key, max(lost, 0)))
  if moved != later and @attempt(Session { limit, opened, keys: earlier + moved }) { return true }

  // What's deleted counts against the limit too.
  deleted = keys[at..at + count].count(key => key is :press(:backspace | :delete))
  rest = earlier + moved
  if @attempt_lower_limit(opened, rest, lost + deleted) { return true }

  // So does a `compose` that didn't join a step: for two characters, or for one if it just typed.
  composed = keys[at..at + count].count(is_compose) - plainer.count(is_compose)
  composed > 0
    and (@attempt_lower_limit(opened, rest, lost + deleted + 2 * composed)
      or @attempt_lower_limit(opened, rest, lost + deleted + composed))
}

// Tries keys that put `freed` fewer characters in the history, under a limit that's that much
// lower.
fn Reduction.attempt_lower_limit(edit self, opened: [Char], keys: [Keystroke], freed: Int) -> Bool {
  claim if keys.size <= old @best.session.keys.size
      and opened.size <= old @best.session.opened.size {
    @follows(old self)
  }

  claim has_plain_limit(@best, old @best)
  claim result or self == old self

  limit = @best.session.limit
  limit != no_limit
    and 0 < freed <= limit
    and @attempt(Session { limit: limit - freed, opened, keys })
}

fn inserted_text(key: Keystroke) -> Text {
  match key {
    :character(char) => "{char}"
    :paste(text) => text
    :compose(_) | :press(_) | :select(_) | :wait(_) => ""
  }
}

fn inserted_size(key: Keystroke) -> Int { inserted_text(key).char_count() }

fn is_compose(key: Keystroke) -> Bool { key is :compose(_) }

fn moved_back(key: Keystroke, distance: Size) -> Keystroke {
  :select(to) = key else return key
  :select(Selection { anchor: max(to.anchor - distance, 0), cursor: max(to.cursor - distance, 0) })
}

// While plays are slow, this tries wide cuts of both sorts before any narrower one, and starts
// again from the widest whenever one works.
fn Reduction.cut_coarsely(edit self) {
  claim @follows(old self)

  var pieces = 2
  while is_slow_to_play(@best.session) and pieces <= finest_cut {
    before = copy @best.session
    @drop_runs_of(before.keys.size.ceil_div(pieces))
    rehearsed = rehearse(@best.session)
    _ = @drop_stretch_of(rehearsed, @extent(rehearsed).ceil_div(pieces))
    pieces = if @best.session == before { pieces * 2 } else { 2 }
  }
}

// Drops long runs of keys first, and single keys last.
fn Reduction.drop_runs(edit self) {
  claim @follows(old self) and is_shorter_or_same(@best, old @best)
  claim opens_no_more(@best, old @best)
  claim if self == old self { needs_every_key(@best) }

  var width = @best.session.keys.size / 2
  while width > 0 {
    @drop_runs_of(width)
    width /= 2
  }
}

fn Reduction.drop_runs_of(edit self, width: Size) {
  require width > 0
  claim @follows(old self) and is_shorter_or_same(@best, old @best)
  claim opens_no_more(@best, old @best)
  claim if self == old self and width == 1 { needs_every_key(@best) }

  var at = 0
  while at + width <= @best.session.keys.size {
    invariant if self == old self and width == 1 {
      every key in 0..at { needs_keys(@best, key, 1) }
    }

    if not @attempt_swap(at, width, []) { at += width }
  }
}

// Some keys can only go together, such as an edit and the undo that takes it back.
fn Reduction.drop_pair(edit self) {
  claim @follows(old self) and is_shorter_or_same(@best, old @best)

  Session { limit, opened, keys } = copy @best.session
  if keys.size > max_keys_for_pairs { return }
  for second in 1..keys.size {
    for first in 0..second {
      rest = keys[..first] + keys[first + 1..second] + keys[second + 1..]
      if @attempt(Session { limit, opened: copy opened, keys: rest }) { return }
    }
  }
}

// Text that's replaced by the same text can only shrink in both places at once, along with the keys
// that select it. So this tries leaving a stretch of the document out of every key, widest first.
fn Reduction.drop_stretches(edit self) {
  claim @follows(old self) and has_plain_limit(@best, old @best)
  claim opens_no_more(@best, old @best)

  while @drop_stretch() {}
}

// Returns whether it found one to drop.
fn Reduction.drop_stretch(edit self) -> Bool {
  claim @follows(old self) and has_plain_limit(@best, old @best)
  claim opens_no_more(@best, old @best)

  rehearsed = rehearse(@best.session)
  size = @extent(rehearsed)
  var width = size
  while width > 1 and size / width < finest_cut {
    invariant self == old self

    width /= 2
    if @drop_stretch_of(rehearsed, width) { return true }
  }

  false
}

// How far into the document the session reaches.
fn Reduction.extent(self, rehearsed: [RehearsedKey]) -> Size {
  max(rehearsed.map(key => key.after.end()).max() else 0, @best.session.opened.size)
}

fn Reduction.drop_stretch_of(edit self, rehearsed: [RehearsedKey], width: Size) -> Bool {
  claim if rehearsed.size == old @best.session.keys.size { @follows(old self) }
  claim has_plain_limit(@best, old @best) and opens_no_more(@best, old @best)
  claim result or self == old self

  if width == 0 { return false }
  Session { limit, opened, keys } = copy @best.session
  for start in 0..@extent(rehearsed) by width {
    stretch = Stretch { start, end: start + width }
    rest = rehearsed.filter_map(key => stretch.leave_out_of(key))
    lost = keys.sum(inserted_size) - rest.sum(inserted_size)
    shorter = Session { limit, opened: stretch.cut_from(opened, 0), keys: rest }
    if lost == 0 and shorter.opened.size == opened.size { continue }
    if @attempt(shorter) { return true }

    // If the stretch was also deleted or replaced, that counted against the limit too.
    for freed in [lost, lost + width] {
      if @attempt_lower_limit(shorter.opened, shorter.keys, freed) { return true }
    }
  }

  false
}

// Often only the last few words matter. Keys may also get to the right place only by their number,
// as fifty arrows cross fifty letters, and then neither can be dropped. So this tries starting from
// what the session shows shortly before its end.
fn Reduction.start_late(edit self) {
  claim @follows(old self)
  claim is_shorter_or_same(@best, old @best)
    or @best.session.opened.size < old @best.session.opened.size

  size = (@best.session.keys.size, @best.session.opened.size)
  for candidate in late_start.late_starts(@best.session) {
    if (candidate.keys.size, candidate.opened.size) < size and @attempt(candidate) { return }
  }
}

// Tries typing a composed character instead, with or without the key before it.
fn Reduction.type_composed(edit self) {
  claim @follows(old self)

  keys = copy @best.session.keys
  for at, key in keys {
    :compose(char) = key else continue
    if at > 0 and @attempt_swap(at - 1, 2, [:character(char)]) { return }
    if @attempt_swap(at, 1, [:character(char)]) { return }
  }
}

// Tries one key in place of two in a row.
fn Reduction.merge_pair(edit self) {
  claim @follows(old self) and is_shorter_or_same(@best, old @best)

  if @best.session.keys.size > max_keys_for_pairs { return }
  rehearsed = rehearse(@best.session)
  for at in 1..rehearsed.size {
    for key in keys_for_both(rehearsed[at - 1], rehearsed[at]) {
      if @attempt_swap(at - 1, 2, [key]) { return }
    }
  }
}

// Lists the keys that might do what these two did, likeliest first.
fn keys_for_both(first: RehearsedKey, second: RehearsedKey) -> List<Keystroke> {
  var keys = List<Keystroke>()
  text = inserted_text(first.key) + inserted_text(second.key)
  if not text.is_empty() { keys.push(:paste(text)) }
  keys.extend([:wait(1s), :wait(2s), :character('a'), :paste("a"), :select(second.after)])
  keys + Button.all.map(button => Keystroke.press(button))
}

// Tries `opened` in place of the opened text. If `lost` characters have gone from its start, the
// clicks may have to move back.
fn Reduction.attempt_opened(edit self, opened: [Char], lost: Size) -> Bool {
  claim if old @best.session.opened.size > 0 { @follows(old self) }
  claim has_plain_limit(@best, old @best)
  claim if result { @best.session.opened == opened }
  claim if not result { self == old self and needs_more_than(@best, opened) }

  Session { limit, keys, .. } = copy @best.session
  moved = keys.map(key => moved_back(key, lost))
  if moved != keys and @attempt(Session { limit, opened, keys: moved }) { return true }
  @attempt(Session { limit, opened, keys })
}

fn Reduction.shorten_opened(edit self) {
  claim @follows(old self) and has_plain_limit(@best, old @best)
  claim @best.session.opened.size < old @best.session.opened.size or self == old self

  while @cut_opened() {}
}

// Cuts as much as it can from one end of the opened text, and returns whether there was any.
fn Reduction.cut_opened(edit self) -> Bool {
  claim @follows(old self) and has_plain_limit(@best, old @best)
  claim if result {
    @best.session.opened.size < old @best.session.opened.size
  } else {
    self == old self
  }

  opened = copy @best.session.opened
  for size in lower_numbers(opened.size) {
    lost = opened.size - size
    if @attempt_opened(opened[..size], 0) { return true }
    if @attempt_opened(opened[lost..], lost) { return true }
  }

  false
}

// Leaves `open` out, or else opens just "a". Returns whether it could.
fn Reduction.simplify_opened(edit self) -> Bool {
  claim @follows(old self)
  claim if not result { self == old self and needs_its_text(@best) }

  if @best.session.opened.is_empty() { return false }
  @attempt_opened([], 0) or (@best.session.opened != ['a'] and @attempt_opened(['a'], 0))
}

// Drops the limit if the same difference shows without it, and otherwise lowers it. So a session
// that keeps a limit may still differ without it, in some other way.
fn Reduction.simplify_limit(edit self) {
  claim @follows(old self)
  claim @best.session.keys.is_prefix_of(old @best.session.keys)
  claim @best.session.opened == old @best.session.opened
  claim @best.session.limit == no_limit or @best.session.limit <= old @best.session.limit

  var candidate = Session { ..@best.session, limit: no_limit }
  if @best.session.limit == no_limit or (not @must_agree_without_limit and @attempt(candidate)) {
    return
  }

  for lower in lower_numbers(@best.session.limit) {
    candidate.limit = lower
    if @attempt(candidate) { return }
  }
}

fn Reduction.simplify_keys(edit self) {
  claim @follows(old self) and has_plain_limit(@best, old @best)
  claim opens_no_more(@best, old @best)

  var at = 0
  while at < @best.session.keys.size {
    for plainer in plainer_keys(@best.session.keys[at]) {
      if @attempt_swap(at, 1, [plainer]) { break }
    }

    at += 1
  }
}

// Lists the keys to try in place of this one, plainest first.
fn plainer_keys(key: Keystroke) -> List<Keystroke> {
  match key {
    :character('a') => []
    :character(' ') => [:character('a')]
    :character(_) => [:character('a'), :character(' ')]
    :compose('a') => []
    :compose(_) => [:compose('a')]
    :paste(text) => plainer_pastes(text.char_list())
    :wait(1s) => []
    :wait(2s) => [:wait(1s)]
    :wait(_) => [:wait(1s), :wait(2s)]
    :select(to) => plainer_selections(to)
    :press(_) => []
  }
}

fn plainer_pastes(text: [Char]) -> List<Keystroke> {
  var keys: List<Keystroke> = [:character('a')]
  if text != ['a'] { keys.push(:paste("a")) }
  for size in lower_numbers(text.size) {
    if size > 0 {
      keys.extend([Keystroke.paste_of(text[..size]), Keystroke.paste_of(text[text.size - size..])])
    }
  }

  keys
}

fn plainer_selections(to: Selection) -> List<Keystroke> {
  var keys: List<Keystroke> = [:press(:left), :press(:right), :press(:shift_left)]
  for lower in lower_numbers(to.end()) {
    keys.push(:select(Selection { anchor: min(to.anchor, lower), cursor: min(to.cursor, lower) }))
  }

  keys
}

// A few numbers below this one, which get nearer to it by halves.
fn lower_numbers(number: Size) -> List<Size> {
  var numbers = List<Size>(), distance = number
  while distance > 0 {
    numbers.push(number - distance)
    distance /= 2
  }

  numbers
}
