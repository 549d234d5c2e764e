// Words the results for a person.

import unicode
import ./editing { View }
import ./notation
import ./session { Session }
import ./shadow { Shadow }

// How many characters are shown on each side of the cursor.
const context = 20

pub data Replay { table: Text, disagrees: Bool }

// Shows both editors after each key, and marks the rows where they differ.
pub fn replay(played: Session) -> Replay {
  var pair = Shadow.new(played.limit), disagrees = false
  var rows: List<List<Text>> = [["", "key", "old", "new"]]
  for key in played.keys {
    differs = pair.press(key) is not none
    if differs { disagrees = true }
    mark = if differs { "!" } else { "" }
    rows.push([mark, label(key), describe(pair.old_view), describe(pair.new_view)])
  }

  Replay { table: unicode.format_table(rows, []), disagrees }
}

// A long paste is cut short, or it would widen every row of the table.
fn label(key: session.Keystroke) -> Text {
  if key is :paste(text) {
    "paste {excerpt(text.char_list(), 0)}"
  } else {
    notation.format_key(key)
  }
}

fn describe(view: View) -> Text {
  selection = view.selection
  place = if selection.is_empty() {
    "cursor {selection.cursor}"
  } else {
    "selected {selection.anchor} to {selection.cursor}"
  }

  "{excerpt(view.text, selection.cursor)}, {place}{if view.is_saved { ", saved" } else { "" }}"
}

fn excerpt(text: [Char], around: Size) -> Text {
  start = max(around - context, 0)
  end = min(around + context, text.size)
  quoted = notation.quote(text[start..end])
  "{if start > 0 { "…" } else { "" }}{quoted}{if end < text.size { "…" } else { "" }}"
}
