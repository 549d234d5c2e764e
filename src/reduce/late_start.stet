// Makes late starts: sessions that have only another's last keys, and begin with what it showed
// just before them.

import ../editing { Selection, View }
import ../rehearsal { Rehearsal, RehearsedKey, rehearse }
import ../session { Keystroke, Session }
import ./stretch { Stretch }

// A late start may be at any of this many last keys, or after any of this many last clicks.
const recent = 8

// The latest comes first. Each is given with its text pasted. If the session opens a document, it's
// first given with that text opened.
pub fn late_starts(whole: Session) -> List<Session> {
  claim every late in result {
    late.limit == whole.limit and (late.opened.size == 0 or whole.opened.size > 0)
  }

  Session { limit, opened, keys } = whole
  places = starts(keys)

  // Cropping a text needs to know where the later keys go, so the session is rehearsed twice. With
  // one rehearsal, the whole document would have to be kept for every place until the end.
  rehearsed = rehearse(whole)
  var rehearsal = Rehearsal.new(limit, opened), all = List<Session>()
  for at, key in keys {
    if places.has(at) {
      (view, rest) = cropped(rehearsal.view, rehearsed[at..])
      all.push(Session { limit, keys: keys_to_show(view) + rest })
      if not opened.is_empty() {
        var reopened = Session.showing(view, limit)
        reopened.keys.extend(rest)
        all.push(reopened)
      }
    }

    rehearsal.press(key)
  }

  all.reversed()
}

// Where a late start may be. Beyond the last few keys and clicks, each place is twice as far back
// as the one before, so a word of any length is passed in a few tries.
fn starts(keys: [Keystroke]) -> Set<Size> {
  var after_clicks = List<Size>()
  for at, key in keys {
    if key is :select(_) { after_clicks.push(at + 1) }
  }

  var places = Set.of(after_clicks.last_items(recent)), distance = 1
  while distance < keys.size {
    places.add(keys.size - distance)
    distance += if distance < recent { 1 } else { distance }
  }

  places.add(0)
  places
}

// Leaves out the text that these keys never come near, since each key takes longer to play in a
// long text.
fn cropped(view: View, keys: [RehearsedKey]) -> (View, List<Keystroke>) {
  var tail = view.text.size - view.selection.end()
  for rehearsed in keys {
    tail = min(tail, rehearsed.text_size - rehearsed.after.end())
  }

  gaps = gaps_between(view, keys)
  var text = copy view.text[..view.text.size - tail]
  for gap in reverse gaps { text = gap.cut_from(text, 0) }
  rest = keys.map(rehearsed => {
    if rehearsed.key is :select(_) {
      :select(closed_up(rehearsed.after, gaps))
    } else {
      rehearsed.key
    }
  })

  (View { text, selection: closed_up(view.selection, gaps), is_saved: view.is_saved }, rest)
}

// The stretches before and between the places that the selection visits, in order.
fn gaps_between(view: View, keys: [RehearsedKey]) -> List<Stretch> {
  var places: List<Size> = [view.selection.anchor, view.selection.cursor]
  var smallest = view.text.size, largest = view.text.size
  for rehearsed in keys {
    places.extend([rehearsed.after.anchor, rehearsed.after.cursor])
    smallest = min(smallest, rehearsed.text_size)
    largest = max(largest, rehearsed.text_size)
  }

  // Composing reaches one character further than the cursor, and edits move the text after them.
  margin = 1 + largest - smallest
  places.sort()
  var gaps: List<Stretch> = [Stretch { start: 0, end: max(places[0] - 1, 0) }]
  for at in 1..places.size {
    (start, end) = (places[at - 1] + margin, places[at] - margin)
    if start < end { gaps.push(Stretch { start, end }) }
  }

  gaps
}

fn closed_up(selection: Selection, gaps: [Stretch]) -> Selection {
  var moved = selection
  for gap in reverse gaps { moved = gap.closed_up(moved) }
  moved
}

// The wait keeps the old history from joining the next key to the paste.
fn keys_to_show(view: View) -> List<Keystroke> {
  var keys: List<Keystroke> = [Keystroke.paste_of(view.text), :select(view.selection), :wait(2s)]
  if view.is_saved { keys.push(:press(:save)) }
  keys
}
