# Notes

## Rules that must always hold
1. If I undo something and then redo it, I get back exactly the same text and selection.
2. Undo never takes back too much. It stops at a pause, a cursor jump and every word ending,
   including the one before a Han letter, and it never takes away the text that I opened.
3. A paste is always a step of its own.
4. When old history is trimmed, I lose whole steps, and never half of one.
5. My document is marked as saved only when it matches the text that I saved.
6. Composing changes only the character before my cursor, or my selection if I have one.
7. Every example that's printed shows its difference when I replay it alone, and is short: eight
   keys, unless cutting it that far would show another disagreement, or one that no longer goes away
   without its limit.
8. A session means the same whichever line ends it has, with or without a byte order mark.
9. A search plays the sessions that I asked for, or refuses with exit 2.
10. A pass never hides a difference. The same ones are found whatever I accept, and a heading without
    "After trimming" never accepts one whose part of the session agrees without its limit. Exit 0
    means that every key was played, every difference was accepted, and every session that I gave
    `check` had something in it.

## Other rules
### Editing
- A word is letters, digits, combining accents, `_` and apostrophes.
- Typing over a selection is one step with the rest of that word. Deleting a selection is a step of
  its own.
- Undoing a step that a `compose` began brings back the character that it replaced.
- A pause is timed from the last character that was typed or composed.
- An edit after an undo or a redo begins a new step, and discards what could have been redone.
- A key that changes nothing, such as an empty paste or `left` at the start, doesn't end a step.
- A click past the end of the text lands at its end.
- The cursor moves by code points, so an accent that's typed separately takes a keystroke to pass.
- The limit counts the characters that a step removed, as well as those that it inserted.
- Retyping the saved text by hand doesn't mark the document as saved.

### Reports
- An undo takes back more if it leaves the text of an earlier edit. If the old one went too far
  without its showing, as through a word typed over itself, a later heading names that boundary.
- A reduced session may have keys that the original didn't, such as a paste and a click in place of a
  long opening, or one key in place of two if it would otherwise have more than eight. If it has an
  `open`, that may hold text which the original typed.
- Reducing only turns a `compose` into `type` if the session would otherwise have more than eight keys.
- After a difference, the selection that's carried over is reduced as a first `click` or `select`.
- Reports show 20 characters on each side of the cursor.

### Input
- `compose` takes one code point, so a letter with a separate accent is refused, at its opening quote.
- `open ""` is the same as no `open`, except that to `check` any word is something, even that or
  `type ""`.
- A session whose waits add up to more than the clock holds, about 36,000 years, is refused.
- `check` also takes `-` as a FILE, once, for standard input. A file that's named twice is two
  sessions.
- An option is refused the second time even with the same value. `--help` prints the help as soon as
  it's met, however often it's given.
