// These tests run the new history on the real C buffer.

fn Editor.insert(edit self, kind: editing.EditKind, text: Str, now: Duration = 0s) {
  at = @selection.start()
  @apply(Edit { kind, at, count: @selection.end() - at, text: text.char_list() }, now)
}

fn Editor.type_keys(edit self, text: Str, now: Duration = 0s) {
  for char in text.chars { @insert(:typing, "{char}", now) }
}

fn Editor.compose(edit self, char: Char, now: Duration = 0s) {
  @apply(Edit { kind: :compose, at: @selection.cursor - 1, count: 1, text: [char] }, now)
}

// Undoes everything, and returns the text after each undo.
fn Editor.unwind(edit self) -> List<Text> {
  var texts = List<Text>()
  while @undo() > 0 { texts.push(@view().text.map(char => "{char}").join("")) }
  texts
}

fn Editor.shows(self, text: Str) -> Bool { @view().text == text.char_list() }

test "there's nothing to undo or redo in a new document" {
  var editor = Editor.new(100)
  expect editor.undo() == 0 and editor.redo() == 0 and editor.shows("")
}

test "an opened document is saved, at cursor 0, with nothing to undo or redo" (text: List<Char>) {
  var editor = Editor.new(100, text)
  expect editor.undo() == 0 and editor.redo() == 0
  expect editor.view() == View { text, selection: Selection.at(0), is_saved: true }
}

test "the opened text doesn't count against the limit, and undo leaves it" {
  var editor = Editor.new(4, "Dear Ann".char_list())
  editor.type_keys("a b ")
  expect editor.unwind() == ["a bDear Ann", "aDear Ann", "Dear Ann"] and editor.view().is_saved
}

test "undo brings back replaced text, selected as it was" {
  var editor = Editor.new(100)
  editor.insert(:paste, "one two")
  backward = Selection { anchor: 7, cursor: 4 }
  editor.select(backward)
  editor.insert(:paste, "2")
  expect editor.shows("one 2")
  expect editor.undo() == 1 and editor.shows("one two") and editor.selection == backward
}

test "redo restores the selection from just before the undo, even if it had moved" {
  var editor = Editor.new(100)
  editor.insert(:paste, "one two")
  editor.select(Selection { anchor: 1, cursor: 3 })
  before = editor.view()
  expect editor.undo() == 1 and editor.shows("")
  expect editor.redo() == 1 and editor.view() == before
}

test "an edit discards what was undone" {
  var editor = Editor.new(100)
  editor.insert(:paste, "one")
  _ = editor.undo()
  editor.insert(:paste, "two")
  expect editor.redo() == 0 and editor.shows("two")
}

test "a step ends where a word does" {
  var editor = Editor.new(100)
  editor.type_keys("Don't, cafe\u{301} déjà_2.")
  expect editor.unwind() == ["Don't, cafe\u{301} déjà_2", "Don't, cafe\u{301}", "Don't", ""]
}

test "one undo takes back only the last letter of a Chinese clause" {
  var editor = Editor.new(100)
  editor.type_keys("我们今天下午去北京开会")
  expect editor.undo() == 1 and editor.shows("我们今天下午去北京开")
}

test "marks and other letters stay with the Han letter before them, and punctuation doesn't" {
  var editor = Editor.new(100)
  editor.type_keys("2葛\u{e0100}にa、私")
  expect editor.unwind() == ["2葛\u{e0100}にa", "2", ""]
}

test "the delete key stops before each Han letter" {
  var editor = Editor.new(100)
  editor.insert(:paste, "a日の本")
  editor.select(Selection.at(0))
  for _ in 0..4 {
    editor.apply(Edit { kind: :delete, at: 0, count: 1, text: [] }, 0s)
  }

  expect editor.unwind() == ["本", "日の本", "a日の本", ""]
}

test "deleting is split at the same places, in either direction" {
  var backward = Editor.new(100), forward = Editor.new(100)
  backward.insert(:paste, "ab cd")
  for at in reverse 0..5 {
    backward.apply(Edit { kind: :backspace, at, count: 1, text: [] }, 0s)
  }

  expect backward.unwind() == ["ab", "ab cd", ""]

  forward.insert(:paste, "ab cd")
  forward.select(Selection.at(0))
  for _ in 0..5 {
    forward.apply(Edit { kind: :delete, at: 0, count: 1, text: [] }, 0s)
  }

  expect forward.unwind() == [" cd", "ab cd", ""]
}

test "a pause of a second ends a step, and slow typing doesn't" {
  var editor = Editor.new(100)
  editor.type_keys("a", 0s)
  editor.type_keys("b", 999ms)
  editor.type_keys("c", 1998ms)
  editor.type_keys("d", 2998ms)
  expect editor.unwind() == ["abc", ""]
}

test "moving away and back ends a step, and staying put doesn't" {
  var editor = Editor.new(100)
  editor.type_keys("a")
  editor.select(Selection.at(1))
  editor.type_keys("b")
  editor.select(Selection.at(0))
  editor.select(Selection.at(2))
  editor.type_keys("c")
  expect editor.unwind() == ["ab", ""]
}

test "a paste is a step of its own, even of one letter" {
  var editor = Editor.new(100)
  editor.type_keys("a")
  editor.insert(:paste, "b")
  editor.insert(:paste, "c d")
  editor.type_keys("e")
  expect editor.unwind() == ["abc d", "ab", "a", ""]
}

test "typing over a selection is one step with the rest of the word" {
  var editor = Editor.new(100)
  editor.insert(:paste, "one two")
  editor.select(Selection { anchor: 0, cursor: 3 })
  editor.type_keys("six")
  expect editor.unwind() == ["one two", ""]
}

test "typing doesn't join a step that was undone and redone" {
  var editor = Editor.new(100)
  editor.type_keys("a")
  expect editor.undo() == 1 and editor.redo() == 1
  editor.type_keys("b")
  expect editor.unwind() == ["a", ""]
}

test "undo and redo both find the saved position, even in the middle of a word" {
  var editor = Editor.new(100)
  expect editor.view().is_saved
  editor.type_keys("sa")
  editor.save()
  editor.type_keys("ve")
  expect not editor.view().is_saved
  expect editor.undo() == 2 and editor.view().is_saved
  expect editor.undo() == 2 and not editor.view().is_saved
  expect editor.redo() == 2 and editor.view().is_saved
}

test "the saved position goes with the undone steps that an edit discards" {
  var editor = Editor.new(100)
  editor.type_keys("a")
  editor.save()
  _ = editor.undo()
  editor.type_keys("b")
  expect not editor.view().is_saved
  expect editor.undo() == 1 and not editor.view().is_saved
}

test "trimming forgets a whole word, or none of it" {
  var fits = Editor.new(7), over = Editor.new(6)
  fits.type_keys("one two")
  over.type_keys("one two")
  expect fits.unwind() == ["one", ""]
  expect over.unwind() == ["one"]
}

test "the newest step is kept whole, however large" {
  var editor = Editor.new(0)
  editor.type_keys("one three")
  expect editor.unwind() == ["one"]
}

test "undone steps don't count against the limit once they're discarded" {
  var editor = Editor.new(7)
  editor.type_keys("one two")
  _ = editor.undo()
  editor.type_keys(" six")
  expect editor.unwind() == ["one", ""]
}

test "the saved position follows trimming, until it's trimmed itself" {
  var editor = Editor.new(4)
  editor.type_keys("a")
  editor.save()
  editor.type_keys(" b c")
  expect editor.unwind() == ["a b", "a"] and editor.view().is_saved

  editor.type_keys(" b c d")
  expect editor.unwind() == ["a b c", "a b"] and not editor.view().is_saved
}

test "a composed character stays in its word's step, and typing carries on there" {
  var editor = Editor.new(100)
  editor.type_keys("a cafe")
  editor.compose('è')
  editor.compose('é')
  editor.type_keys("s")
  expect editor.undo() == 8 and editor.shows("a")
  expect editor.redo() == 8 and editor.shows("a cafés")
}

test "composing after typing over a selection keeps what was selected" {
  var editor = Editor.new(100, "one".char_list())
  editor.select(Selection { anchor: 0, cursor: 3 })
  editor.type_keys("e")
  editor.compose('é')
  expect editor.shows("é") and editor.unwind() == ["one"]
}

test "a pause is timed from the last composed character" {
  var editor = Editor.new(100)
  editor.type_keys("ㅎ", 0s)
  editor.compose('하', 999ms)
  editor.compose('한', 1998ms)
  editor.type_keys("ㄱ", 2997ms)
  expect editor.unwind() == [""]
}

type Interruption = pause | jump | paste | save | deletion | undo | redo

test "composing begins a step after anything that would end one for typing" {
  var editor = Editor.new(100), now = 0s
  editor.type_keys("ne")
  match each(Interruption.all) {
    :pause => now = 1s
    :jump => for at in [0, 2] { editor.select(Selection.at(at)) }
    :paste => editor.insert(:paste, "e")
    :save => editor.save()
    :deletion => editor.apply(Edit { kind: :backspace, at: 1, count: 1, text: [] }, now)
    :undo => {
      editor.type_keys(" ")
      _ = editor.undo()
    }
    :redo => expect editor.undo() == 2 and editor.redo() == 2
  }

  before = editor.view()
  editor.compose('é', now)
  expect not editor.view().is_saved
  editor.type_keys("s", now)
  expect editor.undo() == 2 and editor.view() == before
}

test "composing begins a step if a word would end inside the one before it" {
  var editor = Editor.new(100)
  editor.type_keys("ab")
  editor.compose(each('日', ' ', '。'))
  expect editor.unwind() == ["ab", ""]
}

test "composing joins if the only word ending is where the step began" {
  var editor = Editor.new(100)
  editor.type_keys(each("a ", "a本", "a b"))
  editor.compose(each('日', '。', 'é'))
  expect editor.unwind() == ["a", ""]
}

test "typing after a composed character goes by that one, and not the one that it replaced" {
  var to_letter = Editor.new(100), to_sign = Editor.new(100)
  to_letter.type_keys("^")
  to_letter.compose('ê')
  to_letter.type_keys(" ")
  expect to_letter.unwind() == ["ê", ""]

  to_sign.type_keys("c")
  to_sign.compose('©')
  to_sign.type_keys(" ")
  expect to_sign.unwind() == [""]
}

test "a character that's composed over in its own step doesn't count against the limit" {
  var editor = Editor.new(3)
  editor.type_keys("a e")
  for char in "èêé".chars { editor.compose(char) }
  expect editor.unwind() == ["a", ""]
}

test "a step that composing begins counts both characters" {
  (limit, texts) = each((4, "ne,"), (3, "ne"))
  var editor = Editor.new(limit)
  editor.type_keys("ne")
  editor.compose('è', 1s)
  editor.compose('é', 1s)
  expect editor.unwind().join(",") == texts
}
