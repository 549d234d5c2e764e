// Guesses how far a limit should come down when a session is cut. Trimming only begins once the
// keys have filled the limit, so fewer keys may need a lower one to show the same difference.

import ../session { Keystroke, inserted_size, no_limit }

// What a cut takes out of a session.
pub data Loss {
  inserted: Int,        // Characters that were typed or pasted.
  deleted: Int = 0,     // Presses of backspace and delete.
  composed: Int = 0,    // Presses of `compose`.
  positions: Size = 0,  // The width of a stretch of the document.
}

pub fn Loss.of_swap(dropped: [Keystroke], plainer: [Keystroke]) -> Loss {
  Loss {
    inserted: dropped.sum(inserted_size) - plainer.sum(inserted_size),
    deleted: dropped.count(key => key is :press(:backspace | :delete)),
    composed: dropped.count(is_compose) - plainer.count(is_compose),
  }
}

// `rest` is what's left of `keys` without a stretch that's `width` wide.
pub fn Loss.of_stretch(keys: [Keystroke], rest: [Keystroke], width: Size) -> Loss {
  Loss { inserted: keys.sum(inserted_size) - rest.sum(inserted_size), positions: width }
}

fn is_compose(key: Keystroke) -> Bool { key is :compose(_) }

// The limits to try in place of `limit`, likeliest first.
pub fn Loss.lower_limits(self, limit: Size) -> List<Size> {
  claim every lower in result { lower < limit and limit != no_limit }

  if limit == no_limit { return [] }

  // Each character that was inserted or deleted counted against the limit.
  counted = @inserted + @deleted
  var guesses: List<Int> = [counted]

  // So did a `compose` that didn't join a step: for two characters, or for one if it just typed.
  if @composed > 0 {
    guesses.extend([counted + 2 * @composed, counted + @composed])
  }

  // And so did a stretch, once more, if it was also deleted or replaced.
  if @positions > 0 { guesses.push(counted + @positions) }

  guesses.filter(freed => 0 < freed <= limit).map(freed => limit - freed)
}
