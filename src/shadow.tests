import ./notation

// What differs after each key of a session that leaves the editors showing different things.
fn differences(source: Str) -> List<Difference> {
  played = notation.parse(source)
  var shadow = Shadow.new(played.limit)
  played.keys.filter_map(key => shadow.press(key))
}

test "each of the old history's habits shows as a difference" {
  expect differences(`type "a" wait 1.5s type "b" undo`) == [:undoes_more(:pause)]
  expect differences(`type "a" left right type "b" undo`) == [:undoes_more(:jump)]
  expect differences(`paste "a" type "b" undo`) == [:undoes_more(:paste)]
  expect differences(`type "a" save type "b" undo`) == [:undoes_more(:save)]
  expect differences(`paste "a b" backspace backspace backspace undo`)
    == [:undoes_more(:word_ending)]
  expect differences(`type "café" undo`) == [:undoes_less]
  expect differences(`limit 2 type "abc" undo`) == [:undoes_less]
  expect differences(`limit 3 type "ab c" undo undo`) == [:undoes_more(none)]
  expect differences(`type "a" left delete undo`) == [:selection(:press(:undo))]
  expect differences(`type "a" left undo redo`) == [:selection(:press(:redo))]
  expect differences(`type "a" save undo type "b"`) == [:marked_saved]
}

table PlainKey | source: Str {
  letter       | `type "a"`
  space        | `type " "`
  comma        | `type ","`
  long_pause   | "wait 2s"
  undo         | "undo"
  redo         | "redo"
}

test "the two agree on plain typing, long pauses, undo and redo" (keys: List<PlainKey>) {
  expect differences(keys.map(key => key.source).join(" ")) == []
}
