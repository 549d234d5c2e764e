// A typing session, and what each of its keys asks of an editor.

import ./editing { Edit, EditKind, Selection, View }

// No history can hold this many characters, so with this limit nothing is trimmed.
pub const no_limit = 1 << 56

pub type Wait = Duration where it >= 0s

// The keys that need nothing more said about them.
pub table Button | word: Str {
  backspace      | "backspace"
  delete         | "delete"
  left           | "left"
  right          | "right"
  shift_left     | "shift-left"
  shift_right    | "shift-right"
  undo           | "undo"
  redo           | "redo"
  save           | "save"
}

// Time only passes in a wait.
pub type Keystroke =
  | character(Char)
  | compose(Char)
  | paste(Text)
  | press(Button)
  | select(Selection)
  | wait(Wait)

pub fn Keystroke.paste_of(text: [Char]) -> Keystroke {
  var pasted = ""
  for char in text { pasted.push_char(char) }
  :paste(pasted)
}

// The text that a key types or pastes. A composed character isn't counted, as it replaces another.
pub fn inserted_text(key: Keystroke) -> Text {
  match key {
    :character(char) => "{char}"
    :paste(text) => text
    :compose(_) | :press(_) | :select(_) | :wait(_) => ""
  }
}

pub fn inserted_size(key: Keystroke) -> Int { inserted_text(key).char_count() }

// It starts with a saved document that holds `opened`, whose history is trimmed to `limit`
// characters.
pub data Session { limit: Size = no_limit, opened: List<Char> = [], keys: List<Keystroke> }

// The session that opens a view's text, and does no more than make its selection.
pub fn Session.showing(view: View, limit: Size) -> Session {
  var keys = List<Keystroke>()
  if view.selection != Selection.at(0) { keys.push(:select(view.selection)) }
  Session { limit, opened: view.text, keys }
}

pub type Action = apply(Edit) | select(Selection) | undo | redo | save | nothing

// What a key does in an editor that shows `view`. Both editors get their keys through here, so any
// difference between them comes from their histories.
pub fn Keystroke.action(self, view: View) -> Action {
  // The rules on steps go by an edit's kind, so every paste has to reach the editor as one, and
  // whole.
  claim if self is :paste(text) and not text.is_empty() {
    result is :apply(request) and request.kind == :paste and request.text == text.char_list()
  }

  claim if self is :character(char) {
    result is :apply(request) and request.kind == :typing and request.text == [char]
  }

  // Composing changes only the selection, or else the character before the cursor. If there's
  // neither, it changes none. It's only kept apart from typing when it takes that character.
  spec low = min(view.selection.anchor, view.selection.cursor)
  spec high = max(view.selection.anchor, view.selection.cursor)
  claim if self is :compose(char) {
    result is :apply(request)
      and request.text == [char]
      and request.at + request.count == high
      and if low == high and low > 0 {
        request.kind == :compose and request.count == 1
      } else {
        request.kind == :typing and request.at == low
      }
  }

  // An arrow goes to that end of a selection, whichever way it was dragged.
  spec dragged = view.selection
  claim if self is :press(:left) and dragged.anchor != dragged.cursor {
    result == :select(Selection.at(min(dragged.anchor, dragged.cursor)))
  }

  claim if self is :press(:right) and dragged.anchor != dragged.cursor {
    result == :select(Selection.at(max(dragged.anchor, dragged.cursor)))
  }

  size = view.text.size
  match self {
    :character(char) => replace_selection(:typing, view.selection, [char])
    :compose(char) => compose(view.selection, char)
    :paste(text) if text.is_empty() => :nothing
    :paste(text) => replace_selection(:paste, view.selection, text.char_list())
    :press(button) => button.action(view.selection, size)
    // A click past the end of the text lands at its end.
    :select(to) => :select(Selection { anchor: min(to.anchor, size), cursor: min(to.cursor, size) })
    :wait(_) => :nothing
  }
}

fn Button.action(self, selection: Selection, size: Size) -> Action {
  Selection { anchor, cursor } = selection
  previous = max(cursor - 1, 0)
  next = min(cursor + 1, size)
  match self {
    :backspace | :delete if not selection.is_empty() => replace_selection(:cut, selection, [])
    :backspace => remove(:backspace, previous, cursor)
    :delete => remove(:delete, cursor, next)
    :left => :select(Selection.at(if selection.is_empty() { previous } else { selection.start() }))
    :right => :select(Selection.at(if selection.is_empty() { next } else { selection.end() }))
    :shift_left => :select(Selection { anchor, cursor: previous })
    :shift_right => :select(Selection { anchor, cursor: next })
    :undo => :undo
    :redo => :redo
    :save => :save
  }
}

fn replace_selection(kind: EditKind, selection: Selection, take text: List<Char>) -> Action {
  :apply(Edit { kind, at: selection.start(), count: selection.end() - selection.start(), text })
}

fn compose(selection: Selection, char: Char) -> Action {
  if selection.is_empty() and selection.cursor > 0 {
    :apply(Edit { kind: :compose, at: selection.cursor - 1, count: 1, text: [char] })
  } else {
    replace_selection(:typing, selection, [char])
  }
}

fn remove(kind: EditKind, start: Size, end: Size) -> Action {
  if start == end {
    :nothing
  } else {
    :apply(Edit { kind, at: start, count: end - start, text: [] })
  }
}
