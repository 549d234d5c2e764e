// The new undo history. It never touches the buffer: it's told of each change, and answers an undo
// or a redo with the change to make.

import ./change { Change, inverse_takes_back }
import ./editing { Selection }

// What one press of the undo key takes back.
pub data Step {
  change: Change,
  edit_count: Size,
  before: Selection,  // Undo restores this.
  after: Selection,   // Redo restores this. It's set again by each undo.
}

// What an editor has to do for an undo or a redo.
pub data Restore { change: Change, selection: Selection, edit_count: Size }

pub type History {
  pub readonly steps: Deque<Step> = Deque(),

  // How many of the steps are in the text. The rest have been undone.
  pub readonly done: Size = 0,

  // The text before each step, and after the last.
  pub readonly texts: ProofOnly<List<List<Char>>> = proof_only([[]]),
}
  claim @done <= @steps.size and @texts.size == @steps.size + 1

pub fn History.new() -> History {
  claim result.describes([])

  History {}
}

// Whether this is a true history of a document that now holds `text`.
pub spec fn History.describes(self, text: [Char]) -> Bool {
  @texts[@done] == text
    and every at in 0..@steps.size { @steps[at].change.turns(@texts[at], @texts[at + 1]) }
}

pub spec fn History.text(self) -> [Char] { @texts[@done] }

// Notes a change that took the selection from `before` to `after`. What was undone is discarded.
pub fn History.record(edit self, take change: Change, before: Selection, after: Selection) {
  claim if (old self).describes((old self).text()) and (old change).fits((old self).text()) {
    @describes((old change).applied_to((old self).text()))
  }

  while @steps.size > @done { @steps.pop_back() }
  @texts = proof_only(@texts[..@done + 1] + [change.applied_to(@texts[@done])])
  @steps.push_back(Step { change, edit_count: 1, before, after })
  @done += 1
}

// `selection` is the one that's showing, which a redo will bring back.
pub fn History.undo(edit self, selection: Selection) -> Restore? {
  claim (result is none) == (old @done == 0)
  claim @texts == old @texts
  claim if result is some(restore) and (old self).describes((old self).text()) {
    restore.change.turns((old self).text(), @text()) and @describes(@text())
  }

  if @done == 0 { return none }
  @done -= 1
  edit step = @steps[@done]
  step.after = selection
  Restore { change: step.change.inverse(), selection: step.before, edit_count: step.edit_count }
}

pub fn History.redo(edit self) -> Restore? {
  claim (result is none) == (old @done == old @steps.size)
  claim @texts == old @texts
  claim if result is some(restore) and (old self).describes((old self).text()) {
    restore.change.turns((old self).text(), @text()) and @describes(@text())
  }

  step = try @steps.get(@done)
  @done += 1
  Restore { change: step.change, selection: step.after, edit_count: step.edit_count }
}
