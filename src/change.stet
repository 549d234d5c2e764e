// A change to a text, which holds enough to be taken back.

pub data Change { at: Size, removed: List<Char>, inserted: List<Char> }

// `text`, with `inserted` in place of the `count` characters that start at `at`.
pub spec fn spliced(text: [Char], at: Int, count: Int, inserted: [Char]) -> [Char] {
  if 0 <= at <= at + count <= text.size { text[..at] + inserted + text[at + count..] } else { text }
}

// Whether `text` really has what the change says that it removes.
pub spec fn Change.fits(self, text: [Char]) -> Bool {
  @at + @removed.size <= text.size and text[@at..@at + @removed.size] == @removed
}

pub spec fn Change.applied_to(self, text: [Char]) -> [Char] {
  spliced(text, @at, @removed.size, @inserted)
}

pub spec fn Change.turns(self, before: [Char], after: [Char]) -> Bool {
  @fits(before) and after == @applied_to(before)
}

pub fn Change.inverse(self) -> Change { Change { at: @at, removed: @inserted, inserted: @removed } }

// Whether `next` only adds to the end of what this inserted, or only removes more from either side
// of what this removed.
pub fn Change.is_continued_by(self, next: Change) -> Bool {
  if next.removed.is_empty() { return next.at == @at + @inserted.size }
  @inserted.is_empty()
    and next.inserted.is_empty()
    and (next.at == @at or next.at + next.removed.size == @at)
}

// Whether this holds just what two changes did, one straight after the other.
pub spec fn Change.joins(self, first: Change, next: Change) -> Bool {
  first.is_continued_by(next)
    and @at == min(first.at, next.at)
    and @inserted == first.inserted + next.inserted
    and @removed
      == if next.at < first.at {
        next.removed + first.removed
      } else {
        first.removed + next.removed
      }
}

// Makes this one change do the work of both.
pub fn Change.join(edit self, next: Change) {
  require @is_continued_by(next)
  claim @joins(old self, next)
  claim @size() == (old self).size() + next.size()
  claim every text: List<Char> {
    if (old self).fits(text) and next.fits((old self).applied_to(text)) {
      @turns(text, next.applied_to((old self).applied_to(text)))
    }
  }

  if next.at < @at {
    @at = next.at
    @removed = next.removed + @removed
  } else {
    @removed.extend(next.removed)
    @inserted.extend(next.inserted)
  }
}

// Whether `next` only puts one character in place of the last that this inserted.
pub fn Change.is_revised_by(self, next: Change) -> Bool {
  not @inserted.is_empty()
    and next.removed.size == 1
    and next.inserted.size == 1
    and next.at + 1 == @at + @inserted.size
}

// Whether this is `first`, with the character from `next` in place of the last that it inserted.
pub spec fn Change.revises(self, first: Change, next: Change) -> Bool {
  first.is_revised_by(next)
    and @at == first.at
    and @removed == first.removed
    and @inserted == first.inserted[..first.inserted.size - 1] + next.inserted
}

// Makes this one change do the work of both. It forgets the character that was replaced.
pub fn Change.revise(edit self, next: Change) {
  require @is_revised_by(next)
  claim @revises(old self, next) and @size() == (old self).size()
  claim every text: List<Char> {
    if (old self).fits(text) { @turns(text, next.applied_to((old self).applied_to(text))) }
  }

  @inserted[@inserted.size - 1] = next.inserted[0]
}

// How many characters it holds.
pub fn Change.size(self) -> Int { @removed.size + @inserted.size }
