// Reduces a disagreement to a few keystrokes. Each smaller session is played on both editors, and
// is kept only if they still disagree. This file has the order in which the passes are run.

part reduce/attempts, reduce/passes, reduce/terms

import ./editing { Selection }
import ./reduce/late_start
import ./reduce/loss { Loss }
import ./reduce/plainer { keys_for_both, lower_numbers, plainer_keys }
import ./reduce/stretch { Stretch, finest_cut }
import ./rehearsal { RehearsedKey, rehearse }
import ./session { Keystroke, Session, inserted_size, no_limit }
import ./shadow { Disagreement }

// A session with no more keys than this is short enough.
const few_keys = 8

// In one with more than this, it's slow to find out that no run of keys can be dropped.
const many_keys = 100

// It's slow with fewer too, if a play compares more than this many characters in all.
const many_characters = 1_000_000

pub fn reduce(take found: Disagreement) -> Disagreement {
  claim stands_for(result, old found)
  claim blames_trimming_rightly(result, old found)
  claim needs_every_key(result)
  claim needs_its_text(result)

  var reduction = Reduction.new(found)
  reduction.run()
  reduction.best
}

// Every candidate has fewer keys, less text, a plainer key or a plainer limit, so this comes to an
// end. The passes would reach other examples in another order, so reports depend on this one.
fn Reduction.run(edit self) {
  claim @follows(old self) and needs_every_key(@best) and needs_its_text(@best)

  // Cutting the document changes what the keys do, so first try these keys with a plainer limit,
  // and with no document at all.
  if not @best.session.opened.is_empty() {
    if not is_slow_to_play(@best.session) { @simplify_limit() }
    _ = @attempt_opened([], @best.session.opened.size)
  }

  if is_slow_to_play(@best.session) { @speed_up() }

  loop {
    invariant @follows(old self)

    // With no limit or a short document, each later try is cheaper. Keys are made plain last, when
    // only those that matter are left.
    before = copy @best.session
    @simplify_limit()
    @shorten_opened()
    @drop_runs()
    @drop_stretches()
    @simplify_keys()
    if @best.session == before and not @try_last_resorts() { return }
  }
}

// Makes at most one change, since the usual passes may then get further, and returns whether it
// did. Dropping a pair takes many plays, but keeps the session's own keys, so it comes before
// replacing any. The opened text is only replaced once the keys are settled.
fn Reduction.try_last_resorts(edit self) -> Bool {
  claim @follows(old self)
  claim if not result { self == old self and needs_its_text(@best) }

  @drop_pair() or @shorten_long_report() or @simplify_opened()
}

// These passes rewrite keys more drastically, so a session that's short enough is spared them. A
// late start can save the most, and merging a pair strays furthest from what was pressed.
fn Reduction.shorten_long_report(edit self) -> Bool {
  claim @follows(old self) and (result or self == old self)

  @best.session.keys.size > few_keys and (@start_late() or @type_composed() or @merge_pair())
}

fn is_slow_to_play(session: Session) -> Bool {
  count = session.keys.size
  text_size = session.opened.size + session.keys.sum(inserted_size)
  count > many_keys or (count > few_keys and count * text_size > many_characters)
}

// Each usual pass takes many plays, so a slow session is first cut down roughly. Often just its
// last words matter, so this tries a late start. Then it tries wide cuts of keys and of text before
// any narrower one, and starts again from the widest whenever one works.
fn Reduction.speed_up(edit self) {
  claim @follows(old self)

  _ = @start_late()
  var pieces = 2
  while is_slow_to_play(@best.session) and pieces <= finest_cut {
    before = copy @best.session
    @drop_runs_of(before.keys.size.ceil_div(pieces))
    rehearsed = rehearse(@best.session)
    extent = stretch.extent(@best.session, rehearsed)
    _ = @attempt_cuts(stretch.side_by_side(extent, extent.ceil_div(pieces)), rehearsed)
    pieces = if @best.session == before { pieces * 2 } else { 2 }
  }
}
