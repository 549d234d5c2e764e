// The new undo history. It never touches the buffer: it's told of each change, and answers an undo
// or a redo with the change to make.

import ./change { Change }
import ./editing { EditKind, Selection }
import ./grouping { Boundary, crosses_word_ending }

// What one press of the undo key takes back.
pub data Step {
  kind: EditKind,
  change: Change,  // All of its edits, joined into one.
  edit_count: Size,
  boundary: Boundary,
  before: Selection,  // Undo restores this.
  after: Selection,   // Redo restores this. Each undo sets it to the selection that was showing.
}

// One keystroke's edit, and the selection that it found.
pub data Entry { kind: EditKind, change: Change, before: Selection, now: Duration }

// Whether the newest step can still grow, or else why the next edit will begin another.
pub type StepState = open(last_edit: Duration) | closed(Boundary)

// What an editor has to do for an undo or a redo.
pub data Restore { change: Change, selection: Selection, edit_count: Size }

pub type History {
  pub readonly steps: Deque<Step> = Deque(),
  pub readonly held: Int = 0,  // How many characters the steps hold.

  // How many of the steps are in the text. The rest have been undone.
  pub readonly done: Size = 0,
  pub readonly step_state: StepState = :closed(:start),

  // The value of `done` at which the text is the saved one. It's none if no undo or redo gets
  // there.
  pub readonly saved_at: Size? = 0,

  // The text before each step, and after the last.
  pub readonly texts: ProofOnly<List<List<Char>>>,
}
  claim @done <= @steps.size and @texts.size == @steps.size + 1
  claim @held == @steps.items().sum(step => step.change.size())
  claim if @step_state is :open(_) { 0 < @done == @steps.size and @saved_at != @done }
  claim if @saved_at is some(position) { position <= @steps.size }
  claim every step in @steps { step.edit_count >= 1 }

  // A paste is never grouped with another edit.
  claim every step in @steps {
    if step.kind == :paste { step.edit_count == 1 }
  }

pub fn History.new(opened: [Char]) -> History {
  claim result.describes(opened) and result.saved_text() == opened

  History { texts: proof_only([opened]) }
}

// Whether this is a true history of a document that now holds `text`.
pub spec fn History.describes(self, text: [Char]) -> Bool {
  @texts[@done] == text
    and every at in 0..@steps.size { @steps[at].change.turns(@texts[at], @texts[at + 1]) }
}

pub spec fn History.text(self) -> [Char] { @texts[@done] }

pub spec fn History.saved_text(self) -> [Char]? {
  if @saved_at is some(position) { @texts[position] } else { none }
}

// Whether the next undo would take back this entry, and nothing else.
pub spec fn History.ends_with_only(self, entry: Entry) -> Bool {
  @done > 0
    and @steps[@done - 1].change == entry.change
    and @steps[@done - 1].kind == entry.kind.step_kind()
    and @steps[@done - 1].before == entry.before
    and @steps[@done - 1].edit_count == 1
}

pub spec fn History.ends_with_paste(self) -> Bool { @done > 0 and @steps[@done - 1].kind == :paste }

// The change that the next undo would take back.
pub spec fn History.newest(self) -> Change {
  if @done > 0 { @steps[@done - 1].change } else { Change { at: 0, removed: [], inserted: [] } }
}

// Whether the newest step has just the edit that began it.
pub spec fn History.is_newly_begun(self) -> Bool { @done > 0 and @steps[@done - 1].edit_count == 1 }

// Whether the steps before the newest are the last of `earlier`, each of them whole, and are as
// many as fit in `limit`.
pub spec fn History.keeps_what_fits(self, earlier: [Step], limit: Int) -> Bool {
  dropped = earlier.size - (@done - 1)
  0 < @done == @steps.size
    and dropped >= 0
    and @steps.items()[..@done - 1] == earlier[dropped..]
    and (@held <= limit or @done == 1)
    and (dropped == 0 or @held + earlier[dropped - 1].change.size() > limit)
}

// Adds an edit to the newest step, or begins a step with it. What was undone is discarded.
pub fn History.record(edit self, entry: Entry) {
  claim if (old self).describes((old self).text()) and entry.change.fits((old self).text()) {
    @describes(entry.change.applied_to((old self).text()))
  }

  claim @saved_at is none or @saved_text() == (old self).saved_text()
  claim @step_state == :open(entry.now) and @steps[@done - 1].kind == entry.kind.step_kind()

  // The steps before the one that it's in are left alone.
  claim @done == @steps.size and @done == old @done + if @is_newly_begun() { 1 } else { 0 }
  claim @steps.items()[..@done - 1] == (old @steps).items()[..@done - 1]
  claim @texts[0] == (old @texts)[0] and @held <= old @held + entry.change.size()

  // Nothing is grouped with a paste, on either side, or across a pause or a closed step.
  claim if entry.kind == :paste { @ends_with_only(entry) }
  claim if (old self).ends_with_paste() { @ends_with_only(entry) }
  claim if old @step_state is :open(last) and entry.now - last >= 1s { @ends_with_only(entry) }
  claim if old @step_state is :closed(_) { @ends_with_only(entry) }

  // Nor is anything grouped across the end of a word.
  claim if crosses_word_ending(entry.kind, (old self).newest(), entry.change) {
    @ends_with_only(entry)
  }

  // Short of those, composing over the end of some typing stays in its step, and adds to no count.
  claim if entry.kind == :compose
      and old @step_state is :open(last)
      and entry.now - last < 1s
      and (old @steps)[old @done - 1].kind == :typing
      and (old self).newest().is_revised_by(entry.change)
      and not crosses_word_ending(:compose, (old self).newest(), entry.change) {
    not @is_newly_begun() and @held == old @held
  }

  // An edit that doesn't begin a step carries the newest step on.
  claim @ends_with_only(entry)
    or if entry.kind == :compose {
      @newest().revises((old self).newest(), entry.change)
    } else {
      @newest().joins((old self).newest(), entry.change)
    }

  if @boundary_before(entry) is some(boundary) {
    @begin_step(entry, boundary)
  } else {
    @extend_step(entry)
  }

  @step_state = :open(entry.now)
}

fn History.boundary_before(self, entry: Entry) -> Boundary? {
  match @step_state {
    :closed(boundary) => boundary
    :open(last_edit) => {
      step = @steps[@done - 1]
      grouping.boundary(step.kind, step.change, entry.kind, entry.change, entry.now - last_edit)
    }
  }
}

fn History.begin_step(edit self, entry: Entry, boundary: Boundary) {
  claim @ends_with_only(entry) and @done == @steps.size and @saved_at != @done
  claim @saved_at is none or @saved_text() == (old self).saved_text()
  claim if (old self).describes((old self).text()) and entry.change.fits((old self).text()) {
    @describes(entry.change.applied_to((old self).text()))
  }

  @discard_undone()
  @held += entry.change.size()
  @texts = proof_only(@texts + [entry.change.applied_to(@texts[@done])])
  Entry { change, before, .. } = entry
  kind = entry.kind.step_kind()
  @steps.push_back(Step { kind, change, edit_count: 1, boundary, before, after: before })
  @done += 1
}

fn History.discard_undone(edit self) {
  claim @done == old @done and @steps.items() == (old @steps).items()[..@done]
  claim @texts == (old @texts)[..@done + 1]
  claim @saved_at is none or @saved_at == old @saved_at

  while @steps.size > @done {
    @held -= @steps[@steps.size - 1].change.size()
    @steps.pop_back()
  }

  @texts = proof_only(@texts[..@done + 1])
  if @saved_at is some(position) and position > @done { @saved_at = none }
}

fn History.extend_step(edit self, entry: Entry) {
  proved require @step_state is :open(_) and @steps[@done - 1].kind != :paste
  claim @step_state == old @step_state and @saved_text() == (old self).saved_text()
  claim if (old self).describes((old self).text()) and entry.change.fits((old self).text()) {
    @describes(entry.change.applied_to((old self).text()))
  }

  @texts = proof_only(@texts[..@done] + [entry.change.applied_to(@texts[@done])])
  edit step = @steps[@done - 1]
  if entry.kind == :compose {
    step.change.revise(entry.change)
  } else {
    @held += entry.change.size()
    step.change.join(entry.change)
  }

  step.edit_count += 1
}

// Forgets the oldest steps until the rest hold at most `limit` characters. The step that undo would
// take back next is kept whatever its size.
pub fn History.trim(edit self, limit: Size) {
  // What's left is the newest steps, each of them whole.
  claim @done <= old @done and @steps.items() == (old @steps).items()[old @done - @done..]
  claim if old @done > 0 { @done > 0 }

  // It drops enough, and no step that would have fit.
  claim @held <= limit or @done <= 1
  claim if old @held <= limit { @texts == old @texts }
  claim if @done < old @done {
    @held + (old @steps)[old @done - @done - 1].change.size() > limit
  }

  claim if (old self).describes((old self).text()) { @describes((old self).text()) }
  claim @saved_at is none or @saved_text() == (old self).saved_text()

  while @held > limit and @done > 1 {
    @held -= @steps[0].change.size()
    @steps.pop_front()
    @texts = proof_only(@texts[1..])
    @done -= 1
    @saved_at = if @saved_at is some(position) { Size.of(position - 1) } else { none }
  }
}

// Has the next edit begin a step of its own.
pub fn History.close_step(edit self, boundary: Boundary) {
  if @step_state is :open(_) { @step_state = :closed(boundary) }
}

// The step has to end here, or a later keystroke would change the text at the saved position.
pub fn History.mark_saved(edit self) {
  @close_step(:save)
  @saved_at = @done
}

pub fn History.is_saved(self) -> Bool { @saved_at == @done }

// `selection` is the one that's showing, which a redo will bring back.
pub fn History.undo(edit self, selection: Selection) -> Restore? {
  claim (result is none) == (old @done == 0)
  claim @texts == old @texts
  claim if result is some(restore) and (old self).describes((old self).text()) {
    restore.change.turns((old self).text(), @text()) and @describes(@text())
  }

  if @done == 0 { return none }
  @step_state = :closed(:undo)
  @done -= 1
  edit step = @steps[@done]
  step.after = selection
  Restore { change: step.change.inverse(), selection: step.before, edit_count: step.edit_count }
}

pub fn History.redo(edit self) -> Restore? {
  claim (result is none) == (old @done == old @steps.size)
  claim @texts == old @texts
  claim if result is some(restore) and (old self).describes((old self).text()) {
    restore.change.turns((old self).text(), @text()) and @describes(@text())
  }

  step = try @steps.get(@done)
  @done += 1
  Restore { change: step.change, selection: step.after, edit_count: step.edit_count }
}
