// Makes sessions that skip to shortly before another's end, and start from what it showed there.

import ./editing { View }
import ./session { Keystroke, Session }
import ./shadow { Rehearsal }

// An ending may start at any of this many last keys, or after any of this many last clicks.
const recent = 8

// The latest comes first. Each is given with its text pasted. If the session opens a document, it's
// first given with that text opened.
pub fn endings(whole: Session) -> List<Session> {
  claim every ending in result {
    ending.limit == whole.limit and (ending.opened.size == 0 or whole.opened.size > 0)
  }

  Session { limit, opened, keys } = whole
  places = starts(keys)
  var rehearsal = Rehearsal.new(limit, opened), all = List<Session>()
  for at, key in keys {
    if places.has(at) {
      (view, rest) = (rehearsal.view, keys[at..])
      all.push(Session { limit, keys: keys_to_show(view) + rest })
      if not opened.is_empty() {
        var reopened = Session.showing(view, limit)
        reopened.keys.extend(rest)
        all.push(reopened)
      }
    }

    rehearsal.press(key)
  }

  all.reversed()
}

// Where an ending may start. Beyond the last few keys and clicks, each place is twice as far back
// as the one before, so a word of any length is passed in a few tries.
fn starts(keys: [Keystroke]) -> Set<Size> {
  var after_clicks = List<Size>()
  for at, key in keys {
    if key is :select(_) { after_clicks.push(at + 1) }
  }

  var places = Set.of(after_clicks.last_items(recent)), distance = 1
  while distance < keys.size {
    places.add(keys.size - distance)
    distance += if distance < recent { 1 } else { distance }
  }

  places.add(0)
  places
}

// The wait keeps the old history from joining the next key to the paste.
fn keys_to_show(view: View) -> List<Keystroke> {
  var keys: List<Keystroke> = [Keystroke.paste_of(view.text), :select(view.selection), :wait(2s)]
  if view.is_saved { keys.push(:press(:save)) }
  keys
}
