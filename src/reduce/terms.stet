// The terms that the reducer's claims are written in.

part of reduce

// The editors really were given this disagreement's session during this call, and showed just that.
spec fn was_seen(seen: Disagreement) -> Bool {
  any shadow.first_disagreement(_) returned found { found == seen }
}

// It shows the same difference, is no longer, gains no `open`, and is either the original or was
// seen.
spec fn stands_for(reduced: Disagreement, original: Disagreement) -> Bool {
  reduced.difference == original.difference
    and reduced.session.keys.size <= original.session.keys.size
    and (reduced.session.opened.size == 0 or original.session.opened.size > 0)
    and (reduced == original or was_seen(reduced))
}

// Its session has a limit, and was played without it, and then the editors agreed after every key.
spec fn seen_to_agree_without_limit(found: Disagreement) -> Bool {
  found.session.limit != no_limit and any shadow.first_disagreement(played) returned other {
    played == Session { ..found.session, limit: no_limit } and other is none
  }
}

// Its session was played without any limit, and the editors still disagreed.
spec fn seen_to_differ_without_limit(found: Disagreement) -> Bool {
  any shadow.first_disagreement(played) returned other {
    played == Session { ..found.session, limit: no_limit } and other is not none
  }
}

// The original was played without its limit. If the editors then agreed, the reduced session has
// a limit and agrees without it too. If they showed the same difference, it has none.
spec fn blames_trimming_rightly(reduced: Disagreement, original: Disagreement) -> Bool {
  if original.session.limit == no_limit {
    reduced.session.limit == no_limit
  } else {
    any shadow.first_disagreement(played) returned other {
      played == Session { ..original.session, limit: no_limit }
        and (if other is none { seen_to_agree_without_limit(reduced) })
        and (if other?.difference == original.difference { reduced.session.limit == no_limit })
    }
  }
}

// Whether a play agreed, or first showed another difference, or one that `found`'s limit isn't the
// cause of.
spec fn shows_otherwise(other: Disagreement?, found: Disagreement) -> Bool {
  other?.difference != found.difference
    or (found.session.limit != no_limit
      and other is some(alike)
      and seen_to_differ_without_limit(alike))
}

// Its session was played without the `count` keys at `at`, and then showed otherwise.
spec fn needs_keys(found: Disagreement, at: Int, count: Int) -> Bool {
  keys = found.session.keys
  0 <= at <= at + count <= keys.size and any shadow.first_disagreement(played) returned other {
    played.limit == found.session.limit
      and played.opened == found.session.opened
      and played.keys == keys[..at] + keys[at + count..]
      and shows_otherwise(other, found)
  }
}

spec fn needs_every_key(found: Disagreement) -> Bool {
  found.session.keys.size == 1
    or every at in 0..found.session.keys.size { needs_keys(found, at, 1) }
}

// Its session was played with `text` opened, and then showed otherwise.
spec fn needs_more_than(found: Disagreement, text: [Char]) -> Bool {
  any shadow.first_disagreement(played) returned other {
    played.limit == found.session.limit
      and played.opened == text
      and played.keys == found.session.keys
      and shows_otherwise(other, found)
  }
}

spec fn needs_its_text(found: Disagreement) -> Bool {
  found.session.opened.size == 0
    or (needs_more_than(found, [])
      and (found.session.opened == ['a'] or needs_more_than(found, ['a'])))
}

// Every pass claims this. The best session still stands for the earlier one, and gains no limit. If
// the original agreed without its limit, so does this.
spec fn Reduction.follows(self, earlier: Reduction) -> Bool {
  stands_for(@best, earlier.best)
    and @must_agree_without_limit == earlier.must_agree_without_limit
    and (@best.session.limit == no_limit or earlier.best.session.limit != no_limit)
    and (not @must_agree_without_limit
      or @best == earlier.best
      or seen_to_agree_without_limit(@best))
}

// `follows` is enough to carry a difference through the passes. The terms below only serve to show
// that the last session needs every key. `run` stops after a round that ends as it began, and that
// means that `drop_runs` tried this very session only if no pass can put back what another took.

// The passes that follow `simplify_limit` in a round claim this. Like the number of keys, the limit
// and the opened text never grow.
spec fn Reduction.shrinks(self, earlier: Reduction) -> Bool {
  @follows(earlier) and has_plain_limit(@best, earlier.best) and opens_no_more(@best, earlier.best)
}

// A limit may come down, but none is gained or lost.
spec fn has_plain_limit(now: Disagreement, earlier: Disagreement) -> Bool {
  now.session.limit <= earlier.session.limit
    and (now.session.limit == no_limit) == (earlier.session.limit == no_limit)
}

spec fn opens_no_more(now: Disagreement, earlier: Disagreement) -> Bool {
  now.session.opened.size <= earlier.session.opened.size
}

// Any change cost it a key, which no later pass can give back.
spec fn is_shorter_or_same(now: Disagreement, earlier: Disagreement) -> Bool {
  now.session.keys.size < earlier.session.keys.size or now == earlier
}
