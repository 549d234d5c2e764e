# Reviews

## 2027-01-07, at 3c3ffa7

### What was tried
- `replay` on 4,000 random sessions of 120 keys, with composing, limits, opened text and several
  scripts. Every row matched a separate model of both editors, written from README.md, NOTES.md and
  legacy/. No fault was found in the new history.
- `reduce` on about 38,000 sessions that disagree, and `check` on 14,000 with mixed line ends, comments
  and byte order marks. Every example replayed. `check`'s places, counts and exit codes were right.
- Bad and odd `compose` keys, a file cut short, links, a file named twice, and the program's output
  as its input. Held keys, limits up to 4,000 and documents of 200,000 characters took 23 s at most.

### Bugs
**1. A difference that only trimming causes can lose "After trimming", and then pass `check`.**

    echo 'The old undo takes back less.' > intended
    echo 'limit 8 open "une re" type "Vive" click 10 compose "é" type "volution" undo' > session
    undo-shadow check --accept intended session

- Right: exit 1, with "After trimming, the old undo takes back less." The old history has trimmed half
  of a step, so its undo leaves "Viveune ré" where the new one gives "Viveune re". Without `limit 8`
  the editors agree after every key. NOTES.md drops "After trimming" only if the limit isn't needed,
  README.md keeps the two headings apart, and by rule 9 accepting one kind never hides another. The
  same last word in `limit 8 open "Viveune re" click 10 compose "é" type "volution" undo` does exit 1.
- Seen: `1 session: 1 difference accepted, 0 not.`, and exit 0. `reduce` prints "The old undo takes
  back less." with `type "a" compose "a" undo`, a compose that joins the typing before it, which this
  session doesn't have. Anyone who composes will have accepted that heading.
- It needs no `compose`: `limit 8 open "un r" type "Vive" click 8 type "évolution" undo` passes too.
- It's uncommon. Of `check`'s 55,000 differences, 69 lost "After trimming" although their part of the
  session agrees without its limit, and 24 of those had this heading.

**2. (Minor) A report can have nine keys where eight show the same disagreement.**

    echo 'type "aa" left compose "a" right compose "a" compose "a" undo undo' | undo-shadow reduce

- Right: at most eight keys. Rule 6 allows more only if cutting that far would show another
  disagreement. With `paste "aa"` in place of the typing there are eight, with the same heading and
  the same text and cursor in each editor.
- Seen: all nine keys are printed. README.md admits to some reports of nine. There are also some of
  ten, such as `limit 3 type "aaa" compose "a" wait 1s wait 1s type "a" undo save undo`, which `reduce`
  leaves as it is. None was longer.

### For the owner to decide
Each of these is as README.md or NOTES.md allows, and was tried.

- `type "cafe" wait 1s compose "é" undo` leaves "cafe", and so does a `save` in place of the wait. The
  ticket has the compose join its word. These are NOTES.md's open questions.
- Composing in a word is filed under "The old undo takes back less." Accepting that also accepts any
  later bug that makes the new undo take back too much, which is the harm that SPEC.md names first.
- History from before a difference isn't compared again, and undoing a composed word is a difference.
  So with `intended` as above, `paste "a" type "b" wait 2s type "e" compose "é" undo undo` passes
  `check`. Without the compose it fails, as the old undo goes past the edge of the paste.
- An old undo that passes two boundaries is named for one. `type "a" save type "b" wait 1s type "c" undo`
  passes with only the pause accepted, though it goes past a save too.
- One undo takes back all of `type "ありがとうございますこんにちは"`.
- `compose "日" compose "日" save type "a" undo` isn't made plain. Changing both to "a" would do, but
  changing either alone wouldn't.
