import ./notation

const composed_samples = "aaeéé한日 ."

// A search never composes, so other modules' tests make their sessions here. This is a generated
// one, in which about a quarter of the keys have been replaced by `compose`.
pub fn composing_session(seed: Int, index: Int, key_count: KeyCount) -> Session {
  var played = typing_session(seed, index, key_count), rng = random.stream(~seed, index)
  samples = composed_samples.char_list()
  for edit key in played.keys {
    if rng.chance(0.25) { key = :compose(samples[rng.below(samples.size)]) }
  }

  played
}

test "a seed gives the same session each time, and another seed or index doesn't" {
  expect typing_session(1, 0, 50) == typing_session(1, 0, 50)
  expect typing_session(1, 0, 50) != typing_session(2, 0, 50)
  expect typing_session(1, 0, 50) != typing_session(1, 1, 50)
}

test "between them, the sessions use a limit and every key but compose" {
  written = List.filled_by(100, index => notation.format(typing_session(1, index, 40))).join(" ")
  for word in Button.all.map(button => button.word)
      + ["limit", "type", "paste", "click", "select", "wait"] {
    expect written.words().has(word)
  }

  expect not written.words().has("compose")
}
