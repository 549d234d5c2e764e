// Lists plainer keys and lower numbers, for the reducer to try in place of a session's own.

import ../editing { Selection }
import ../rehearsal { RehearsedKey }
import ../session { Button, Keystroke, inserted_text }

// Lists the keys to try in place of this one, plainest first.
pub fn plainer_keys(key: Keystroke) -> List<Keystroke> {
  match key {
    :character('a') => []
    :character(' ') => [:character('a')]
    :character(_) => [:character('a'), :character(' ')]
    :compose('a') => []
    :compose(_) => [:compose('a')]
    :paste(text) => plainer_pastes(text.char_list())
    :wait(1s) => []
    :wait(2s) => [:wait(1s)]
    :wait(_) => [:wait(1s), :wait(2s)]
    :select(to) => plainer_selections(to)
    :press(_) => []
  }
}

fn plainer_pastes(text: [Char]) -> List<Keystroke> {
  var keys: List<Keystroke> = [:character('a')]
  if text != ['a'] { keys.push(:paste("a")) }
  for size in lower_numbers(text.size) {
    if size > 0 {
      keys.extend([Keystroke.paste_of(text[..size]), Keystroke.paste_of(text[text.size - size..])])
    }
  }

  keys
}

fn plainer_selections(to: Selection) -> List<Keystroke> {
  var keys: List<Keystroke> = [:press(:left), :press(:right), :press(:shift_left)]
  for lower in lower_numbers(to.end()) {
    keys.push(:select(Selection { anchor: min(to.anchor, lower), cursor: min(to.cursor, lower) }))
  }

  keys
}

// Lists the keys that might do what these two did, likeliest first.
pub fn keys_for_both(first: RehearsedKey, second: RehearsedKey) -> List<Keystroke> {
  var keys = List<Keystroke>()
  text = inserted_text(first.key) + inserted_text(second.key)
  if not text.is_empty() { keys.push(:paste(text)) }
  keys.extend([:wait(1s), :wait(2s), :character('a'), :paste("a"), :select(second.after)])
  keys + Button.all.map(button => Keystroke.press(button))
}

// A few numbers below this one, which get nearer to it by halves.
pub fn lower_numbers(number: Size) -> List<Size> {
  var numbers = List<Size>(), distance = number
  while distance > 0 {
    numbers.push(number - distance)
    distance /= 2
  }

  numbers
}
