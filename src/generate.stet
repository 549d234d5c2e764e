// Makes up typing sessions.

import random { Rng }
import ./editing { Selection }
import ./session { Button, Keystroke, Session }

const words: List<Text> = ["a", "to", "the", "undo", "don't", "x_1", "café", "日本"]
const separators: List<Text> = [" ", " ", " ", ", ", ".", "\n"]

// A session is made whole before it's played, so it has to fit in memory.
pub type KeyCount = Int where 1 <= it <= 1_000_000

// A few keys that a person would press together.
type Gesture = word | undo | redo | backspace | delete | arrow | click | drag | paste | wait | save

// The same seed and index always give the same session.
pub fn typing_session(seed: Int, index: Int, key_count: KeyCount) -> Session {
  claim result.keys.size == key_count
  claim random.stream.calls.size == 1 and random.stream(seed, index) called

  var rng = random.stream(seed, index)

  // Each session leaves out about half of the gestures. If it had them all, it would nearly always
  // end at the commonest disagreement, and the rare ones would never be reached.
  var gestures: List<Gesture> = [:word, :word, :undo]
  for gesture in Gesture.all {
    if rng.chance(0.5) { gestures.push(gesture) }
  }

  var generated = Session { keys: [] }
  if rng.chance(0.25) { generated.limit = rng.below(16) }
  while generated.keys.size < key_count {
    generated.keys.append(keys_for(pick(edit rng, gestures), edit rng))
  }

  generated.keys.truncate(key_count)
  generated
}

fn keys_for(gesture: Gesture, edit rng: Rng) -> List<Keystroke> {
  match gesture {
    :word => phrase(edit rng).char_list().map(char => Keystroke.character(char))
    :undo => presses(:undo, edit rng)
    :redo => presses(:redo, edit rng)
    :backspace => presses(:backspace, edit rng)
    :delete => presses(:delete, edit rng)
    :arrow => presses(pick(edit rng, [Button.left, :right, :shift_left, :shift_right]), edit rng)
    :click => [:select(Selection.at(rng.below(12)))]
    :drag => [:select(Selection { anchor: rng.below(12), cursor: rng.below(12) })]
    :paste => [:paste(phrase(edit rng))]
    :wait => [:wait(100ms * rng.below(25))]
    :save => [:press(:save)]
  }
}

fn phrase(edit rng: Rng) -> Text {
  word = pick(edit rng, words)
  if rng.chance(0.6) { word + pick(edit rng, separators) } else { word }
}

fn presses(button: Button, edit rng: Rng) -> List<Keystroke> {
  List.filled(1 + rng.below(3), Keystroke.press(button))
}

fn pick<T: Copy>(edit rng: Rng, items: [T]) -> T { items[rng.below(items.size)] }
