# Notes

## Open questions
None.

## Rules that must always hold
1. If I undo something and then redo it, I get back exactly the same text and selection.
2. Undo never takes back too much: it stops at a pause, a cursor jump and every word ending,
   including the one before a Han letter.
3. A paste is always a step of its own.
4. When old history is trimmed, I lose whole steps, and never half of one.
5. My document is marked as saved only when it matches the text that I saved.
6. A session that's reported as a disagreement really shows one when I replay it, and is short:
   eight keys, unless cutting it that far would show another disagreement, or one that no longer
   needs its limit.
7. A session means the same whichever line ends it has, with or without a byte order mark.
8. A search plays the sessions that I asked for, or refuses with exit 2.
9. Accepting one kind of difference never hides another: the same differences are found whatever I
   accept, and exit 0 means that every key was played and every difference was accepted.
10. Every example that's printed shows its difference when I replay it alone.
11. Undo never takes away the text that I opened.
12. Composing changes only the character before my cursor, or my selection if I have one.
13. Accepting a heading without "After trimming" never accepts a difference whose part of the session
    agrees without its limit.
14. `check` exits with 0 only if every session that I gave it had something in it.

## Other rules
- A word is letters, digits, combining accents, `_` and apostrophes. The spaces and punctuation after
  it begin the next step, and so does a Han letter.
- Typing over a selection is one step with the rest of that word. Deleting a selection is a step of
  its own.
- `compose` joins a step of typing, and typing carries on after it. Where it can't join, it begins a
  step, whose undo brings back the character that it replaced. A pause is timed from the last
  character that was typed or composed.
- `compose` takes one code point, so a letter with a separate accent is refused, at its opening quote.
- An edit after an undo or a redo begins a new step, and discards what could have been redone.
- A key that changes nothing, such as an empty paste or `left` at the start, doesn't end a step.
- A click past the end of the text lands at its end.
- The cursor moves by code points, so an accent that's typed separately takes a keystroke to pass.
- The limit counts the characters that steps removed and inserted, but not one that was composed over
  in the step that inserted it.
- Retyping the saved text by hand doesn't mark the document as saved.
- Editors disagree if their text, selection or saved mark differs.
- An undo takes back more if it leaves the text of an earlier edit. If the old one went too far
  without its showing, as through a word typed over itself, a later heading names that boundary.
- A reduced session may have keys that the original didn't, such as a paste and a click in place of a
  long opening, or one key in place of two if it would otherwise have more than eight. If it has an
  `open`, that may hold text which the original typed. A session without `open` never gains one, and
  `open ""` is the same as none.
- Reducing only turns a `compose` into `type` if the session would otherwise have more than eight keys.
- After a difference, the selection that's carried over is reduced as a first `click` or `select`.
- `check` also takes `-` as a FILE, once, for standard input. A file that's named twice is two
  sessions.
- To `check`, any word is something, even `type ""` or `open ""`.
- An option is refused the second time even with the same value. `--help` prints the help as soon as
  it's met, however often it's given.
- A history only sets the selection at an undo or a redo, so `--accept` refuses "The selection is
  different after" any other key.
- Reports show 20 characters on each side of the cursor, though the whole text is compared.
- A session whose waits add up to more than the clock holds, about 36,000 years, is refused.
