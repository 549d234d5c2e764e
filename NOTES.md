# Notes

## Open questions
- **Should the new history copy the old one's habits?** SPEC.md gives rules for the new one and
  none for the old. So the new one follows the rules, the old one is left as it is, and every
  difference is reported for a person to judge.

## Rules that must always hold
1. If I undo something and then redo it, I get back exactly the same text and selection.
2. Undo never takes back too much: it stops at a pause, a cursor jump and the end of a word.
3. A paste is always a step of its own.
4. When old history is trimmed, I lose whole steps, and never half of one.
5. My document is marked as saved only when it matches the text that I saved.
6. A session that's reported as a disagreement really shows one when I replay it, and is short.
