// A search never composes, so tests make their sessions here.

import random
import ./generate { KeyCount }
import ./session { Session }

const composed_samples = "aaeéé한日 ."

// A generated session, in which about a quarter of the keys have been replaced by `compose`.
pub fn composing_session(seed: Int, index: Int, key_count: KeyCount) -> Session {
  var played = generate.typing_session(seed, index, key_count), rng = random.stream(~seed, index)
  samples = composed_samples.char_list()
  for edit key in played.keys {
    if rng.chance(0.25) { key = :compose(samples[rng.below(samples.size)]) }
  }

  played
}
