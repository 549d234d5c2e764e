# Reviews

## 2027-01-07, at 3c3ffa7

### What was tried
- `replay` on 4,000 random sessions of 120 keys, with composing, limits, opened text and several
  scripts. Every row matched a separate model of both editors, written from README.md, NOTES.md and
  legacy/. No fault was found in the new history.
- `reduce` on about 38,000 sessions that disagree, and `check` on 14,000 with mixed line ends, comments
  and byte order marks. Every example replayed. `check`'s places, counts and exit codes were right.
- Bad and odd `compose` keys, a file cut short, links, a file named twice, and the program's output
  as its input. Held keys, limits up to 4,000 and documents of 200,000 characters took 23 s at most.

### Bugs
**1. A difference that only trimming causes can lose "After trimming", and then pass `check`.**

    echo 'The old undo takes back less.' > intended
    echo 'limit 8 open "une re" type "Vive" click 10 compose "é" type "volution" undo' > session
    undo-shadow check --accept intended session

- Right: exit 1, with "After trimming, the old undo takes back less." The old history has trimmed half
  of a step, so its undo leaves "Viveune ré" where the new one gives "Viveune re". Without `limit 8`
  the editors agree after every key. NOTES.md drops "After trimming" only if the limit isn't needed,
  README.md keeps the two headings apart, and by rule 9 accepting one kind never hides another. The
  same last word in `limit 8 open "Viveune re" click 10 compose "é" type "volution" undo` does exit 1.
- Seen: `1 session: 1 difference accepted, 0 not.`, and exit 0. `reduce` prints "The old undo takes
  back less." with `type "a" compose "a" undo`, a compose that joins the typing before it, which this
  session doesn't have. Anyone who composes will have accepted that heading.
- It needs no `compose`: `limit 8 open "un r" type "Vive" click 8 type "évolution" undo` passes too.
- It's uncommon. Of `check`'s 55,000 differences, 69 lost "After trimming" although their part of the
  session agrees without its limit, and 24 of those had this heading.

**2. (Minor) A report can have nine keys where eight show the same disagreement.**

    echo 'type "aa" left compose "a" right compose "a" compose "a" undo undo' | undo-shadow reduce

- Right: at most eight keys. Rule 6 allows more only if cutting that far would show another
  disagreement. With `paste "aa"` in place of the typing there are eight, with the same heading and
  the same text and cursor in each editor.
- Seen: all nine keys are printed. README.md admits to some reports of nine. There are also some of
  ten, such as `limit 3 type "aaa" compose "a" wait 1s wait 1s type "a" undo save undo`, which `reduce`
  leaves as it is. None was longer.

### For the owner to decide
Each of these is as README.md or NOTES.md allows, and was tried.

- `type "cafe" wait 1s compose "é" undo` leaves "cafe", and so does a `save` in place of the wait. The
  ticket has the compose join its word. These are NOTES.md's open questions.
- Composing in a word is filed under "The old undo takes back less." Accepting that also accepts any
  later bug that makes the new undo take back too much, which is the harm that SPEC.md names first.
- History from before a difference isn't compared again, and undoing a composed word is a difference.
  So with `intended` as above, `paste "a" type "b" wait 2s type "e" compose "é" undo undo` passes
  `check`. Without the compose it fails, as the old undo goes past the edge of the paste.
- An old undo that passes two boundaries is named for one. `type "a" save type "b" wait 1s type "c" undo`
  passes with only the pause accepted, though it goes past a save too.
- One undo takes back all of `type "ありがとうございますこんにちは"`.
- `compose "日" compose "日" save type "a" undo` isn't made plain. Changing both to "a" would do, but
  changing either alone wouldn't.

## 2027-01-07, at 55d5cb5

The program is the same as in the review above, so its two bugs are still there. This one looked elsewhere.

### What was tried
- `reduce` on 7,300 sessions that a separate model steered to agree for up to 6,000 keys before their
  first difference, in documents of up to 20,000 characters or so. Each example showed its difference
  in the model, at its last key, and had at most eight keys. None gained "After trimming" without
  needing it.
- The time that one difference takes when it follows a long stretch of editing, in documents of up to
  100,000 characters. That found the bug below.
- `check` on 30,000 sessions that often replace text with the same text, so that the histories part
  without its showing. Their 133,000 differences all had listed headings, and the shortest and longest
  examples under each heading fitted it.
- The ticket's "same answers as it does now", against a build of b955c50. `replay`, `reduce` and `check`
  on 1,650 sessions without `compose`, and three searches, gave the same output and exit codes.
- Odd waits, numbers, escapes, seeds and options, odd file names, pipes, a folder, a full disk, the
  program through a link and without its C modules, and a search of 100,000 sessions, which took 14 MB.

### Bugs
**1. One difference after a spell of proofreading takes minutes to reduce, even if it's accepted.**

This goes down a document of 49,700 characters, making and taking back small edits. Then it replaces
a name and undoes that. It has 1,761 keys, and the editors differ only after the last.

    awk -v n=700 'BEGIN {
      printf "open \""
      for (i = 0; i < n; i++) printf "Dear Ann, the meeting is tomorrow morning and I will bring the report. "
      print "\""
      for (i = 0; i < n; i += 4) {
        print "click", 71 * i + 21, "type \"s a\" backspace backspace backspace"
        print "click", 71 * i + 163, "backspace undo"
      }
      print "select 5 8 type \"Elizabeth\" undo"
    }' > session
    echo 'The selection is different after undo.' > intended
    undo-shadow check --accept intended session

- Right: an answer in seconds. `replay` plays it all in 0.8 s, and only the last line is needed to show
  the difference. With "Bob" in place of "Elizabeth", `check` prints the same example in 1.7 s.
  README.md gives one to four seconds for 2,000 keys with 50 differences, in 20,000 characters.
- Seen: the right answer, after 185 s with nothing printed. `reduce` takes minutes too. With `n=280`,
  which is 711 keys in 19,880 characters, `check` took 26 s. With `n=1400` it was stopped after eight
  minutes, where `replay` takes 3 s.
- It needs no repeated text, but most sessions are spared. Of 30 that correct words at random places,
  the slowest took 40 s, for 2,000 keys in 20,000 characters. Of 1,500 long steered sessions, at least
  eight took over 15 s. The slowest took 95 s, where `replay` takes 0.7 s.

### For the owner to decide
Each of these was tried, and none breaks a written rule about sessions.

- An empty session passes `check` with exit 0, so a recorder that fails and pipes in nothing looks like
  agreement.
- If `--accept` is given twice, only the last file counts, and nothing says so.
- `check` prints a file's name raw before a difference, even with a line break or a terminal escape in
  it, though the error for a missing file escapes it. A byte of a name that isn't UTF-8 is printed as
  another character, so that name can't be used to open the file.
- If the old editor's sandbox is killed during a `check`, the command says so and exits with 101, where
  `--help` says "2 for any trouble". It doesn't pass.
