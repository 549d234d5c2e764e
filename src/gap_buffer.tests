// These tests call the real C code, in its sandbox.

test "text is replaced in the middle, by characters and not bytes" {
  var buffer = GapBuffer.new()
  buffer.replace(0, 0, "café noir".char_list())
  buffer.replace(4, 1, "-🙂\0".char_list())
  expect buffer.slice(0, buffer.size()) == "café-🙂\0noir".char_list()
  expect buffer.slice(3, 2) == ['é', '-']
}

data Replacement { at: u16, count: u8, text: Text, copies: u8 }

// The proofs about the editor assume this.
test "the buffer behaves as a plain list does" (replacements: List<Replacement>) {
  var buffer = GapBuffer.new(), model = List<Char>()
  for replacement in replacements {
    at = Int(replacement.at) % (model.size + 1)
    count = Int(replacement.count) % (model.size - at + 1)
    text = replacement.text.repeat(replacement.copies % 8).char_list()
    expect buffer.slice(at, count) == model[at..at + count]

    buffer.replace(at, count, text)
    model = model[..at] + text + model[at + count..]
    expect buffer.size() == model.size
    expect buffer.slice(0, model.size) == model
  }
}

test "a range outside the text never reaches the old code" {
  var buffer = GapBuffer.new()
  buffer.replace(0, 0, ['a'])
  expect buffer.replace(1, 1, []) fails OutOfRange {}
  expect buffer.slice(2, 0) fails OutOfRange {}
}
