// Reduces a disagreement to a few keystrokes. Each smaller session is played on both editors, and
// is kept only if they still disagree.

import ./editing { Selection }
import ./session { Keystroke, Session, default_limit }
import ./shadow { Disagreement }

// Trying every pair of keys is only quick for a session that's this short.
const max_keys_for_pairs = 32

// Every candidate has fewer keys, a plainer key or a plainer limit, so this comes to an end.
pub fn reduce(take found: Disagreement) -> Disagreement {
  var best = found
  loop {
    before = copy best.session
    drop_runs(edit best)
    simplify_limit(edit best)
    simplify_keys(edit best)
    if best.session == before { drop_pair(edit best) }
    if best.session == before { return best }
  }
}

// A candidate has to differ in the same part of the editor. Otherwise a rare difference in the text
// would often be traded for a common one in the selection.
fn attempt(edit best: Disagreement, candidate: Session) -> Bool {
  found = shadow.first_disagreement(candidate) else return false
  if found.difference.part() != best.difference.part() { return false }
  best = found
  true
}

fn attempt_keys(edit best: Disagreement, take keys: List<Keystroke>) -> Bool {
  attempt(edit best, Session { limit: best.session.limit, keys })
}

// Drops long runs of keys first, and single keys last.
fn drop_runs(edit best: Disagreement) {
  var width = best.session.keys.size / 2
  while width > 0 {
    var at = 0
    while at + width <= best.session.keys.size {
      keys = best.session.keys
      if not attempt_keys(edit best, keys[..at] + keys[at + width..]) { at += width }
    }

    width /= 2
  }
}

// Some keys can only go together, such as an edit and the undo that takes it back.
fn drop_pair(edit best: Disagreement) {
  keys = best.session.keys
  if keys.size > max_keys_for_pairs { return }
  for second in 1..keys.size {
    for first in 0..second {
      if attempt_keys(edit best, keys[..first] + keys[first + 1..second] + keys[second + 1..]) {
        return
      }
    }
  }
}

// The default is the plainest limit, so that a session only names one if trimming matters.
fn simplify_limit(edit best: Disagreement) {
  Session { limit, keys } = copy best.session
  if limit == default_limit or attempt(edit best, Session { keys }) { return }
  for lower in lower_numbers(limit) {
    if attempt(edit best, Session { limit: lower, keys: copy keys }) { return }
  }
}

fn simplify_keys(edit best: Disagreement) {
  var at = 0
  while at < best.session.keys.size {
    for plainer in plainer_keys(best.session.keys[at]) {
      var keys = best.session.keys
      keys[at] = plainer
      if attempt_keys(edit best, keys) { break }
    }

    at += 1
  }
}

// Lists the keys to try in place of this one, plainest first.
fn plainer_keys(key: Keystroke) -> List<Keystroke> {
  match key {
    :character('a') => []
    :character(' ') => [:character('a')]
    :character(_) => [:character('a'), :character(' ')]
    :paste(text) => plainer_pastes(text.char_list())
    :wait(1s) => []
    :wait(2s) => [:wait(1s)]
    :wait(_) => [:wait(1s), :wait(2s)]
    :select(to) => plainer_selections(to)
    :press(_) => []
  }
}

fn plainer_pastes(text: [Char]) -> List<Keystroke> {
  var keys: List<Keystroke> = [:character('a')]
  if text != ['a'] { keys.push(:paste("a")) }
  for size in lower_numbers(text.size) {
    if size > 0 {
      keys.extend([paste_of(text[..size]), paste_of(text[text.size - size..])])
    }
  }

  keys
}

fn paste_of(text: [Char]) -> Keystroke { :paste(text.map(char => "{char}").join("")) }

fn plainer_selections(to: Selection) -> List<Keystroke> {
  var keys: List<Keystroke> = [:press(:left), :press(:right), :press(:shift_left)]
  for lower in lower_numbers(to.end()) {
    keys.push(:select(Selection { anchor: min(to.anchor, lower), cursor: min(to.cursor, lower) }))
  }

  keys
}

// A few numbers below this one, which get nearer to it by halves.
fn lower_numbers(number: Size) -> List<Size> {
  var numbers = List<Size>(), distance = number
  while distance > 0 {
    numbers.push(number - distance)
    distance /= 2
  }

  numbers
}
