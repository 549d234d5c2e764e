import ./model

// Whether typing `right` straight after `left` begins a step.
fn is_split(left: Char, right: Char) -> Bool {
  so_far = Change { at: 0, removed: [], inserted: [left] }
  next = Change { at: 1, removed: [], inserted: [right] }
  boundary(:typing, so_far, :typing, next, 0s) is not none
}

test "letters, digits, accents, `_` and apostrophes carry a word on, and may end it" {
  for char in model.word_samples.chars {
    expect not is_split('a', char) and not is_split(' ', char) and is_split(char, ' ')
  }
}

test "spaces, punctuation and symbols end a word, and belong to the step after it" {
  for char in model.separator_samples.chars {
    expect is_split('a', char) and not is_split(char, ' ') and not is_split(char, 'a')
  }
}

test "a Han letter ends the word before it, and begins one that other letters carry on" {
  for han in model.han_samples.chars {
    expect model.han_samples.chars.all(char => is_split(char, han))
    for char in model.word_samples.chars { expect is_split(char, han) and not is_split(han, char) }
    for char in model.separator_samples.chars {
      expect is_split(han, char) and not is_split(char, han)
    }
  }
}

test "the editor and the plain model agree on which of all characters make a word, or end one" {
  set_time_limit(120s)
  var disputed = List<Char>()
  for code in 0..=0x10ffff {
    char = Char.of(u32(code)) else continue
    ends_word = model.is_separator(char) or model.is_han_letter(char)
    if is_in_word(char) == model.is_separator(char) or is_split('a', char) != ends_word {
      disputed.push(char)
    }
  }

  expect disputed.first_items(10) == []
}
