// These tests run the new history on the real C buffer.

fn Editor.insert(edit self, kind: editing.EditKind, text: Str) {
  at = @selection.start()
  @apply(Edit { kind, at, count: @selection.end() - at, text: text.char_list() })
}

fn Editor.shows(self, text: Str) -> Bool { @view().text == text.char_list() }

test "there's nothing to undo or redo in a new document" {
  var editor = Editor.new()
  expect editor.undo() == 0 and editor.redo() == 0 and editor.shows("")
}

test "undo brings back replaced text, selected as it was" {
  var editor = Editor.new()
  editor.insert(:paste, "one two")
  backward = Selection { anchor: 7, cursor: 4 }
  editor.select(backward)
  editor.insert(:paste, "2")
  expect editor.shows("one 2")
  expect editor.undo() == 1 and editor.shows("one two") and editor.selection == backward
}

test "redo restores the selection from just before the undo, even if it had moved" {
  var editor = Editor.new()
  editor.insert(:paste, "one two")
  editor.select(Selection { anchor: 1, cursor: 3 })
  before = editor.view()
  expect editor.undo() == 1 and editor.shows("")
  expect editor.redo() == 1 and editor.view() == before
}

test "an edit discards what was undone" {
  var editor = Editor.new()
  editor.insert(:paste, "one")
  _ = editor.undo()
  editor.insert(:paste, "two")
  expect editor.redo() == 0 and editor.shows("two")
}
