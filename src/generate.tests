import ./notation

test "a seed gives the same session each time, and another seed or index doesn't" {
  expect typing_session(1, 0, 50) == typing_session(1, 0, 50)
  expect typing_session(1, 0, 50) != typing_session(2, 0, 50)
  expect typing_session(1, 0, 50) != typing_session(1, 1, 50)
}

test "between them, the sessions use a limit and every key but compose" {
  written = List.filled_by(100, index => notation.format(typing_session(1, index, 40))).join(" ")
  for word in Button.all.map(button => button.word)
      + ["limit", "type", "paste", "click", "select", "wait"] {
    expect written.words().has(word)
  }

  expect not written.words().has("compose")
}
