// Words the results for a person.

import scan { Position }
import unicode
import ./editing { View }
import ./finding { Finding }
import ./grouping { Boundary }
import ./kind { Kind }
import ./notation
import ./session { Session }
import ./shadow { Difference, Disagreement, Shadow }
import ./tally { Tally }

// How many characters are shown on each side of the cursor.
const context = 20

pub data Replay { table: Text, disagrees: Bool }

// Shows both editors after each key, and marks the rows where they differ.
pub fn replay(played: Session) -> Replay {
  var pair = Shadow.new(played.limit, played.opened), disagrees = false
  var rows: List<List<Text>> = [["", "key", "old", "new"]]
  for key in played.keys {
    differs = pair.press(key) is not none
    if differs { disagrees = true }
    mark = if differs { "!" } else { "" }
    rows.push([mark, label(key), describe(pair.old_view), describe(pair.new_view)])
  }

  Replay { table: unicode.format_table(rows, []), disagrees }
}

// A search's example, and how many sessions showed its kind.
pub fn counted(finding: Finding) -> Text {
  sessions = finding.session_count.with_noun("session", "sessions")
  "{disagreement(finding.example)}  from: {sessions}\n\n"
}

pub fn findings(found: [Finding], session_count: Size) -> Text {
  sessions = session_count.with_noun("session", "sessions")
  if found.is_empty() { return "The editors agreed throughout {sessions}.\n" }
  disagreed = found.sum(finding => finding.session_count).with_commas()
  found.map(counted).join("")
    + "The editors disagreed in {disagreed} of {sessions}, in {found.size.with_noun("way", "ways")}.\n"
}

// A disagreement at the key whose word begins at `place`, in the file called `name`.
pub fn located(name: Str, place: Position, found: Disagreement) -> Text {
  "{name}:{place.line}:{place.column}: {disagreement(found)}\n"
}

pub fn totals(session_count: Size, tally: Tally) -> Text {
  unseen = tally.unseen.map(kind => "Accepted, but never seen: {heading(kind)}\n").join("")
  sessions = session_count.with_noun("session", "sessions")
  accepted = tally.accepted.with_noun("difference", "differences")
  "{unseen}{sessions}: {accepted} accepted, {tally.unaccepted.with_commas()} not.\n"
}

// Says what differs, and gives a session that can be replayed to see it.
pub fn disagreement(found: Disagreement) -> Text {
  """
    {heading(Kind.of(found))}
      keys: {notation.format(found.session)}
      old:  {describe(found.old_view)}
      new:  {describe(found.new_view)}

    """
}

pub fn heading(kind: Kind) -> Text {
  opening = if kind.has_limit { "After trimming, the" } else { "The" }
  "{opening} {summary(kind.difference)}."
}

fn summary(difference: Difference) -> Text {
  match difference {
    :undoes_more(some(boundary)) => "old undo takes back more, going past {name_of(boundary)}"
    :undoes_more(none) => "old undo takes back more, where the new one has nothing left"
    :undoes_less => "old undo takes back less"
    :other_text => "two editors have different text"
    :selection(key) => "selection is different after {label(key)}"
    :marked_saved => "old editor is marked as saved, and the new one isn't"
    :marked_modified => "new editor is marked as saved, and the old one isn't"
  }
}

table name_of(boundary: Boundary) -> Str {
  :start       => "the first step"
  :pause       => "a pause"
  :jump        => "a cursor jump"
  :word_ending => "a word ending"
  :other_kind  => "a switch to another kind of edit"
  :paste       => "the edge of a paste"
  :undo        => "an earlier undo"
  :save        => "a save"
}

// A long paste is cut short, or it would widen every row of the table.
fn label(key: session.Keystroke) -> Text {
  if key is :paste(text) {
    "paste {excerpt(text.char_list(), 0)}"
  } else {
    notation.format_key(key)
  }
}

fn describe(view: View) -> Text {
  selection = view.selection
  place = if selection.is_empty() {
    "cursor {selection.cursor}"
  } else {
    "selected {selection.anchor} to {selection.cursor}"
  }

  "{excerpt(view.text, selection.cursor)}, {place}{if view.is_saved { ", saved" } else { "" }}"
}

fn excerpt(text: [Char], around: Size) -> Text {
  start = max(around - context, 0)
  end = min(around + context, text.size)
  quoted = notation.quote(text[start..end])
  "{if start > 0 { "…" } else { "" }}{quoted}{if end < text.size { "…" } else { "" }}"
}
