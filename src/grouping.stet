// Decides whether an edit joins the step before it, or begins a new one.

import unicode
import ./change { Change }
import ./editing { EditKind }

const pause = 1s

// Why a step began where it did.
pub type Boundary = start | pause | jump | word_ending | other_kind | paste | undo | save

// A word is letters, digits, combining accents, `_` and apostrophes. This says so for the claims.
spec fn is_word_character(char: Char) -> Bool {
  unicode.is_letter(char)
    or unicode.is_digit(char)
    or [unicode.Category.nonspacing_mark, :spacing_mark, :enclosing_mark].has(
      unicode.category(char)
    )
    or char is '_' | '\u{27}' | '\u{2019}'
}

// Whether a word would end between these two pieces of text, if they were side by side. It ends
// before anything that can't be in a word, and before a letter of the Han script.
pub spec fn word_ends_between(left: [Char], right: [Char]) -> Bool {
  left.size > 0
    and right.size > 0
    and is_word_character(left[left.size - 1])
    and (not is_word_character(right[0])
      or (unicode.is_letter(right[0]) and unicode.script(right[0]) == :han))
}

// Whether a word ends between what two edits of one kind typed or deleted. A composed character
// comes after what's left of the typing.
pub spec fn crosses_word_ending(kind: EditKind, first: Change, next: Change) -> Bool {
  match kind {
    :typing => word_ends_between(first.inserted, next.inserted)
    :compose => word_ends_between(first.inserted[..max(first.inserted.size - 1, 0)], next.inserted)
    :backspace => word_ends_between(next.removed, first.removed)
    :delete => word_ends_between(first.removed, next.removed)
    :cut | :paste => false
  }
}

// An apostrophe doesn't end a word, and nor does an accent that's typed after its letter.
fn is_in_word(char: Char) -> Bool {
  claim result == is_word_character(char)

  char is '_' | '\'' | '’'
    or unicode.is_letter(char)
    or unicode.is_digit(char)
    or unicode.category(char) is :nonspacing_mark | :spacing_mark | :enclosing_mark
}

// The text doesn't show where a Chinese or Japanese word ends, so each Han letter begins one.
fn carries_word_on(char: Char) -> Bool {
  is_in_word(char) and not (unicode.is_letter(char) and unicode.script(char) == :han)
}

fn ends_word(left: Char, right: Char) -> Bool { is_in_word(left) and not carries_word_on(right) }

// The characters that would meet if `next` joined `so_far`, in the order that they have in the
// text. It's none if `next` doesn't carry on from there.
fn seam(kind: EditKind, so_far: Change, next: Change) -> (Char, Char)? {
  claim if result is not none { so_far.is_continued_by(next) }

  if not so_far.is_continued_by(next) { return none }
  match kind {
    :typing => (try so_far.inserted.last(), try next.inserted.first())
    :backspace => (try next.removed.last(), try so_far.removed.first())
    :delete => (try so_far.removed.last(), try next.removed.first())
    :compose | :cut | :paste => none
  }
}

// A composed character stays in the step of the one that it replaces, unless a word would then end
// inside that step.
fn boundary_of_composed(so_far: Change, next: Change) -> Boundary? {
  if not so_far.is_revised_by(next) { return :jump }
  left = try so_far.inserted.get(so_far.inserted.size - 2)
  if ends_word(left, next.inserted[0]) { :word_ending } else { none }
}

// `idle` is the time since the step's last edit. Returns none if `next` joins the step.
pub fn boundary(
  step_kind: EditKind,
  so_far: Change,
  kind: EditKind,
  next: Change,
  idle: Duration,
) -> Boundary? {
  claim if result is none { step_kind != :paste and kind != :paste and idle < 1s }
  claim if result is none {
    if kind == :compose { so_far.is_revised_by(next) } else { so_far.is_continued_by(next) }
  }

  claim if result is none {
    kind.step_kind() == step_kind and not crosses_word_ending(kind, so_far, next)
  }

  if step_kind == :paste or kind == :paste { return :paste }
  if idle >= pause { return :pause }
  if kind.step_kind() != step_kind { return :other_kind }
  if kind == :compose { return boundary_of_composed(so_far, next) }
  (left, right) = seam(kind, so_far, next) else return :jump
  if ends_word(left, right) { :word_ending } else { none }
}
