// Reduces a disagreement to a few keystrokes. Each smaller session is played on both editors, and
// is kept only if they still disagree. This file has the order in which the passes are run.

part reduce/attempts, reduce/passes, reduce/terms

import ./editing { Selection }
import ./reduce/late_start
import ./reduce/loss { Loss }
import ./reduce/plainer { keys_for_both, lower_numbers, plainer_keys }
import ./reduce/stretch { Stretch, finest_cut }
import ./rehearsal { RehearsedKey, rehearse }
import ./session { Keystroke, Session, inserted_size, no_limit }
import ./shadow { Disagreement }

// A session with no more keys than this is short enough, so it's spared the more drastic changes.
const few_keys = 8

// In one with more than this, it's slow to find out that no run of keys can be dropped.
const many_keys = 100

// It's slow with fewer too, if a play compares more than this many characters in all.
const many_characters = 1_000_000

pub fn reduce(take found: Disagreement) -> Disagreement {
  claim stands_for(result, old found)
  claim blames_trimming_rightly(result, old found)
  claim needs_every_key(result)
  claim needs_its_text(result)

  var reduction = Reduction.new(found)
  reduction.run()
  reduction.best
}

// Every candidate has fewer keys, less text, a plainer key or a plainer limit, so this comes to an
// end.
fn Reduction.run(edit self) {
  claim @follows(old self) and needs_every_key(@best) and needs_its_text(@best)

  // Cutting the document changes what the keys do, so first try these keys with a plainer limit,
  // and with no document at all.
  if not @best.session.opened.is_empty() {
    if not is_slow_to_play(@best.session) { @simplify_limit() }
    _ = @attempt_opened([], @best.session.opened.size)
  }

  if is_slow_to_play(@best.session) {
    @start_late()
    @cut_coarsely()
  }

  loop {
    invariant @follows(old self)

    before = copy @best.session
    @simplify_limit()
    @shorten_opened()
    @drop_runs()
    @drop_stretches()
    @simplify_keys()
    if @best.session == before { @drop_pair() }
    if @best.session == before and before.keys.size > few_keys { @start_late() }
    if @best.session == before and before.keys.size > few_keys { @type_composed() }
    if @best.session == before and before.keys.size > few_keys { @merge_pair() }
    if @best.session == before and not @simplify_opened() { return }
  }
}

fn is_slow_to_play(session: Session) -> Bool {
  count = session.keys.size
  text_size = session.opened.size + session.keys.sum(inserted_size)
  count > many_keys or (count > few_keys and count * text_size > many_characters)
}

// While plays are slow, this tries wide cuts of both sorts before any narrower one, and starts
// again from the widest whenever one works.
fn Reduction.cut_coarsely(edit self) {
  claim @follows(old self)

  var pieces = 2
  while is_slow_to_play(@best.session) and pieces <= finest_cut {
    before = copy @best.session
    @drop_runs_of(before.keys.size.ceil_div(pieces))
    rehearsed = rehearse(@best.session)
    extent = stretch.extent(@best.session, rehearsed)
    _ = @attempt_cuts(stretch.side_by_side(extent, extent.ceil_div(pieces)), rehearsed)
    pieces = if @best.session == before { pieces * 2 } else { 2 }
  }
}
