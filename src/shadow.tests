import random
import ./editing { Selection }
import ./generate { composing_session }
import ./model { Model }
import ./notation

pub fn disagreement_in(source: Str) -> Disagreement? { first_disagreement(notation.parse(source)) }

// Writing the example out and playing that shows just the same disagreement.
pub fn expect_replays(example: Disagreement) {
  expect disagreement_in(notation.format(example.session)) == example
}

// What differs after each key of a session that leaves the editors showing different things.
fn differences(source: Str) -> List<Difference> {
  played = notation.parse(source)
  var shadow = Shadow.new(played.limit, played.opened)
  played.keys.filter_map(key => shadow.press(key))
}

test "each of the old history's habits shows as a difference" {
  expect differences(`type "a" wait 1.5s type "b" undo`) == [:undoes_more(:pause)]
  expect differences(`type "a" left right type "b" undo`) == [:undoes_more(:jump)]
  expect differences(`paste "a" type "b" undo`) == [:undoes_more(:paste)]
  expect differences(`type "a" save type "b" undo`) == [:undoes_more(:save)]
  expect differences(`paste "a b" backspace backspace backspace undo`)
    == [:undoes_more(:word_ending)]
  expect differences(`type "café" undo`) == [:undoes_less]
  expect differences(`type "cafe" compose "e" undo`) == [:undoes_less]
  expect differences(`limit 2 type "abc" undo`) == [:undoes_less]
  expect differences(`limit 3 type "ab c" undo undo`) == [:undoes_more(none)]
  expect differences(`type "a" left delete undo`) == [:selection(:press(:undo))]
  expect differences(`type "a" left undo redo`) == [:selection(:press(:redo))]
  expect differences(`type "a" save undo type "b"`) == [:marked_saved]
  expect differences(`type "日" shift-left type "日" save type "a" undo`) == [:marked_modified]
  expect differences(`paste "ab" left backspace delete undo`) == [:undoes_more(:other_kind)]
  expect differences(`type "aé" undo undo redo`) == [:undoes_less, :other_text]
}

test "an undo that empties the old editor alone takes back more, after a word was retyped" {
  expect differences(`paste "ab" select 0 2 type "ab" wait 1s type "c" undo undo`)
    == [:undoes_more(:pause)]
}

test "an undo that only the old editor can make is named so, though it went past a pause before" {
  // The first undo also takes back the old editor's compose, which doesn't show.
  expect differences(`limit 4 type "aaaa" compose "a" wait 1s type "a" undo undo`)
    == [:undoes_more(none)]
}

// None of these leaves the text shorter than an earlier edit did. Those that replace text with the
// same text leave the old history further back than the new one, with nothing to show for it.
table Growth | source: Str {
  letter     | `type "a"`
  accented   | `type "é"`
  paste      | `paste "a"`
  pause      | "wait 1s"
  long_pause | "wait 2s"
  undo       | "undo"
  undo_redo  | "undo redo"
  retyped    | `paste "ab" shift-left shift-left type "ab" wait 1s type "c" undo`
  repasted   | `type "ab" shift-left shift-left paste "ab" type "c" undo`
}

test "while text only grows, the undo that leaves less of it takes back more" (
  steps: List<Growth>,
) {
  source = steps.map(step => step.source).join(" ") + " undo".repeat(3 * steps.size)
  found = disagreement_in(source) else return
  shortfall = found.new_view.text.size - found.old_view.text.size
  expect (found.difference is :undoes_more(_)) == (shortfall > 0)
  expect (found.difference is :undoes_less) == (shortfall < 0)

  // These are the only boundaries here that the old history ignores.
  if found.difference is :undoes_more(boundary) {
    expect boundary is some(:pause | :paste | :word_ending)
  }
}

table PlainKey | source: Str {
  letter       | `type "a"`
  space        | `type " "`
  comma        | `type ","`
  long_pause   | "wait 2s"
  undo         | "undo"
  redo         | "redo"
}

test "the two agree on plain typing, long pauses, undo and redo" (keys: List<PlainKey>) {
  expect differences(keys.map(key => key.source).join(" ")) == []
}

// Ends by undoing everything and redoing it, so that every step that's left is compared.
fn compare_with_model(played: Session) {
  var editor = Editor.new(played.limit, played.opened)
  var plain = Model.new(played.limit, played.opened)
  var now = 0s, saved_text = played.opened
  undos = List.filled(played.keys.size, Keystroke.press(:undo))
  redos = List.filled(played.keys.size, Keystroke.press(:redo))
  for key in played.keys + undos + redos {
    if key is :wait(wait) { now += wait }
    action = key.action(plain.view())
    _ = drive_new(edit editor, action, now)
    plain.perform(action, now)
    view = editor.view()
    expect view == plain.view()

    // This rule is checked on the real text too, in case the model shares a mistake.
    if action is :save { saved_text = view.text }
    expect not view.is_saved or view.text == saved_text
  }
}

test "the new editor agrees with a plain model after every key" (seed: Int, index: Size) {
  compare_with_model(generate.typing_session(seed, index, 120))
}

test "it agrees with the model in an opened document" (seed: Int, opened: List<Char>) {
  compare_with_model(Session { ..generate.typing_session(seed, 0, 60), opened })
}

test "with nothing trimmed, undoing everything leaves both editors with the opened text" (
  seed: Int,
  opened: List<Char>,
) {
  var pair = Shadow.new(session.no_limit, opened)
  for key in generate.typing_session(seed, 0, 20).keys + List.filled(21, Keystroke.press(:undo)) {
    _ = pair.press(key)
  }

  expect pair.old_view.text == opened and pair.new_view.text == opened
}

test "it agrees with the model in any script" (seed: Int, index: Size) {
  var played = generate.typing_session(seed, index, 60), rng = random.new(seed)
  samples = (model.word_samples + model.han_samples + model.separator_samples).char_list()
  for edit key in played.keys {
    if key is :character(_) { key = :character(samples[rng.below(samples.size)]) }
  }

  compare_with_model(played)
}

test "it agrees with the model when characters are composed" (seed: Int, opened: List<Char>) {
  compare_with_model(Session { ..composing_session(seed, 0, 80), opened })
}

// What's on either side of the selection, or else of the character before the cursor.
fn around_composed(view: View) -> (List<Char>, List<Char>) {
  start = if view.selection.is_empty() {
    max(view.selection.cursor - 1, 0)
  } else {
    view.selection.start()
  }

  (view.text[..start], view.text[view.selection.end()..])
}

test "in both editors, composing changes only one character, or the selection" (
  seed: Int,
  opened: List<Char>,
) {
  played = composing_session(seed, 0, 40)
  var pair = Shadow.new(played.limit, opened)
  for key in played.keys {
    sides = [around_composed(pair.old_view), around_composed(pair.new_view)]
    _ = pair.press(key)
    :compose(char) = key else continue
    for at, view in [pair.old_view, pair.new_view] {
      (left, right) = sides[at]
      expect view.text == left + [char] + right and view.selection == Selection.at(left.size + 1)
    }
  }
}

test "it agrees with the model on keys that the generator never makes" (played: Session) {
  compare_with_model(played)
}
