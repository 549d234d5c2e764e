// These tests record what the old C history does, right or wrong.

fn OldEditor.insert(edit self, kind: editing.EditKind, text: Str, now: Duration = 0s) {
  @apply(Edit { kind, at: @view().selection.cursor, count: 0, text: text.char_list() }, now)
}

fn OldEditor.type_keys(edit self, text: Str, now: Duration = 0s) {
  for char in text.chars { @insert(:typing, "{char}", now) }
}

fn OldEditor.shows(self, text: Str) -> Bool { @view().text == text.char_list() }

test "it undoes and redoes a word at a time" {
  var editor = OldEditor.new(100, [])
  editor.type_keys("one two")
  expect editor.undo() == 4 and editor.shows("one")
  expect editor.undo() == 3 and editor.shows("") and editor.view().is_saved
  expect editor.undo() == 0
  expect editor.redo() == 3 and editor.redo() == 4 and editor.redo() == 0
  expect editor.view()
    == View { text: "one two".char_list(), selection: Selection.at(7), is_saved: false }
}

test "an edit discards what was undone" {
  var editor = OldEditor.new(100, [])
  editor.type_keys("one two")
  _ = editor.undo()
  editor.type_keys("s")
  expect editor.redo() == 0 and editor.shows("ones")
}

test "it times pauses in whole seconds" {
  var editor = OldEditor.new(100, [])
  editor.type_keys("a", 0s)
  editor.type_keys("b", 1999ms)
  editor.type_keys("c", 3s)
  expect editor.undo() == 1 and editor.undo() == 2
}

test "typing joins the paste before it" {
  var editor = OldEditor.new(100, [])
  editor.type_keys("a")
  editor.insert(:paste, "bc")
  editor.type_keys("d")
  expect editor.undo() == 2 and editor.shows("a")
}

test "it trims a keystroke at a time, which can leave half a word" {
  var editor = OldEditor.new(2, [])
  editor.type_keys("word")
  expect editor.undo() == 2 and editor.undo() == 0 and editor.shows("wo")
}

test "its saved mark only counts edits, so it can be wrong" {
  var editor = OldEditor.new(100, [])
  editor.type_keys("a")
  editor.save()
  _ = editor.undo()
  editor.type_keys("b")
  expect editor.shows("b") and editor.view().is_saved
}

test "it opens a document as saved, and undo goes back no further than that" {
  opened = View { text: "Dear Zoé".char_list(), selection: Selection.at(0), is_saved: true }
  var editor = OldEditor.new(2, opened.text)
  expect editor.undo() == 0 and editor.view() == opened
  editor.type_keys("ab")
  expect editor.undo() == 2 and editor.undo() == 0 and editor.view() == opened
}
