// What a key does to the text "abc".
fn action_of(key: Keystroke, anchor: Size, cursor: Size) -> Action {
  key.action(View {
    text: ['a', 'b', 'c'],
    selection: Selection { anchor, cursor },
    is_saved: true,
  })
}

test "typing and pasting replace the selection" {
  expect action_of(:character('x'), 3, 1)
    == :apply(Edit { kind: :typing, at: 1, count: 2, text: ['x'] })
  expect action_of(:paste("é"), 2, 2) == :apply(Edit { kind: :paste, at: 2, count: 0, text: ['é'] })
}

test "composing replaces the character before the cursor" {
  expect action_of(:compose('é'), 2, 2)
    == :apply(Edit { kind: :compose, at: 1, count: 1, text: ['é'] })
}

test "with a selection, or at the start of the text, composing is just typing" {
  (anchor, cursor) = each((0, 0), (1, 2), (3, 0))
  expect action_of(:compose('é'), anchor, cursor) == action_of(:character('é'), anchor, cursor)
}

test "the deleting keys take the selection, or else one character" {
  expect action_of(:press(each(Button.backspace, Button.delete)), 0, 2)
    == :apply(Edit { kind: :cut, at: 0, count: 2, text: [] })
  expect action_of(:press(:backspace), 1, 1)
    == :apply(Edit { kind: :backspace, at: 0, count: 1, text: [] })
  expect action_of(:press(:delete), 1, 1)
    == :apply(Edit { kind: :delete, at: 1, count: 1, text: [] })
}

test "a key that changes nothing makes no edit to undo" {
  expect action_of(:press(:backspace), 0, 0) == :nothing
  expect action_of(:press(:delete), 3, 3) == :nothing
  expect action_of(:paste(""), 0, 3) == :nothing
}

test "an arrow moves the cursor, or to that end of the selection" {
  expect action_of(:press(:left), 2, 2) == :select(Selection.at(1))
  expect action_of(:press(:right), 2, 2) == :select(Selection.at(3))
  expect action_of(:press(:left), 0, 3) == :select(Selection.at(0))
  expect action_of(:press(:left), 3, 1) == :select(Selection.at(1))
  expect action_of(:press(:right), 2, 0) == :select(Selection.at(2))
  expect action_of(:press(:right), 0, 2) == :select(Selection.at(2))
  expect action_of(:press(:shift_left), 3, 2) == :select(Selection { anchor: 3, cursor: 1 })
  expect action_of(:press(:shift_right), 0, 1) == :select(Selection { anchor: 0, cursor: 2 })
}

test "the cursor stays inside the text" {
  expect action_of(:press(:left), 0, 0) == :select(Selection.at(0))
  expect action_of(:press(:right), 3, 3) == :select(Selection.at(3))
  expect action_of(:select(Selection { anchor: 9, cursor: 8 }), 0, 0) == :select(Selection.at(3))
}
