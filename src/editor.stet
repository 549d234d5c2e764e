// The new editor: the old core's buffer, under the new history. It has the same calls as OldEditor.

import ./buffer { Buffer, reads_match }
import ./change { spliced }
import ./editing { Edit, Selection, View }
import ./grouping { Boundary, word_ends_between }
import ./history { Entry, History }

pub type Editor {
  buffer: Buffer,
  history: History,
  selection: Selection,
  limit: Size,

  // What the buffer held at the last save. Opening a document counts as one.
  saved_text: ProofOnly<List<Char>>,
}
  claim if @buffer.is_faithful { @history.describes(@buffer.text) }
  claim if @buffer.is_faithful and @history.saved_text() is some(text) { text == @saved_text }

  // A step only stays open while the cursor is where its last edit left it.
  claim if @history.step_state is :open(_) {
    @selection.cursor == @history.newest().at + @history.newest().inserted.size
  }

  claim every method except [save] { @saved_text == old @saved_text }
  claim every method { @limit == old @limit }

  // Only an edit can cost the history a step, or any part of one.
  claim every method except [apply] { @history.texts == old @history.texts }

// Opens a document that holds `opened`. Its history is trimmed to `limit` characters.
pub fn Editor.new(limit: Size, opened: [Char] = []) -> Editor {
  claim result.limit == limit and result.history.is_saved() and result.saved_text == opened
  claim result.buffer.text == opened and result.buffer.is_faithful
  claim result.selection == Selection.at(0)

  // The opened text is no step, so it can't be undone, and doesn't count against the limit.
  claim result.history.steps.size == 0 and result.history.held == 0

  Editor {
    buffer: Buffer.new(opened),
    history: History.new(opened),
    selection: Selection.at(0),
    limit,
    saved_text: proof_only(opened),
  }
}

pub fn Editor.view(self) -> View {
  claim if reads_match(@buffer.text) { result.text == @buffer.text }
  claim result.selection == @selection and result.is_saved == @history.is_saved()

  // The document is marked as saved only when the text that's shown is the saved text.
  claim if result.is_saved and @buffer.is_faithful { @buffer.text == @saved_text }
  claim if result.is_saved and @buffer.is_faithful and reads_match(@buffer.text) {
    result.text == @saved_text
  }

  View { text: @buffer.read_all(), selection: @selection, is_saved: @history.is_saved() }
}

pub fn Editor.save(edit self) {
  claim @history.is_saved() and @saved_text == @buffer.text
  claim @buffer.text == old @buffer.text and @selection == old @selection

  @history.mark_saved()
  @saved_text = proof_only(@buffer.text)
}

pub fn Editor.select(edit self, selection: Selection) {
  // Any movement ends the step, even if the cursor comes back before the next edit.
  claim if selection != old @selection { @history.step_state is :closed(_) }

  if selection != @selection { @history.close_step(:jump) }
  @selection = selection
}

// Whether the next undo would bring back just this text and selection.
spec fn Editor.undoes_to(self, text: [Char], selection: Selection) -> Bool {
  @history.done > 0
    and @history.steps[@history.done - 1].before == selection
    and (not @buffer.is_faithful or @history.texts[@history.done - 1] == text)
}

// Whether the edit types just after the end of a word, or takes a run of deletions across one, or
// composes one into the newest step.
spec fn Editor.is_past_word_ending(self, request: Edit) -> Bool {
  end = request.at + request.count
  if end > @buffer.text.size { return false }
  deleting = @buffer.text[request.at..end]
  match request.kind {
    :typing => word_ends_between(@buffer.text[..request.at], request.text)
    :compose => {
      @history.newest().at < request.at
        and word_ends_between(@buffer.text[..request.at], request.text)
    }
    :backspace => word_ends_between(deleting, @history.newest().removed)
    :delete => word_ends_between(@history.newest().removed, deleting)
    :cut | :paste => false
  }
}

// Whether the edit composes over the last character of a step of typing, less than a second after
// it was typed or composed, and with nothing between them that closed the step.
spec fn Editor.composes_over_typing(self, request: Edit, now: Duration) -> Bool {
  request.kind == :compose
    and request.count == 1
    and request.text.size == 1
    and request.at + 1 == @selection.cursor
    and @history.step_state is :open(last_edit)
    and now - last_edit < 1s
    and @history.steps[@history.done - 1].kind == :typing
    and @history.newest().inserted.size > 0
}

// `now` is the time since the session began.
pub fn Editor.apply(edit self, request: Edit, now: Duration) {
  claim if @buffer.is_faithful {
    @buffer.text == spliced(old @buffer.text, request.at, request.count, request.text)
  }

  claim if reads_match(old @buffer.text) { @buffer.is_faithful == old @buffer.is_faithful }

  // Trimming drops the oldest steps, whole, and only as many as the editor's limit needs.
  claim {
    finished = old @history.done - if @history.is_newly_begun() { 0 } else { 1 }
    finished >= 0 and @history.keeps_what_fits((old @history.steps).items()[..finished], @limit)
  }

  // Until the limit is passed, undoing everything still leads back to the opened text.
  claim if @buffer.is_faithful and old @history.held + request.count + request.text.size <= @limit {
    @history.texts[0] == (old @history.texts)[0]
  }

  // An edit is undone by itself if it follows a pause, or anything that closed the step.
  claim @history.step_state == :open(now)
  claim if not (old @history.step_state is :open(last_edit) and now - last_edit < 1s) {
    @undoes_to(old @buffer.text, old @selection)
  }

  // So is a paste, and the edit after one.
  claim @history.ends_with_paste() == (request.kind == :paste)
  claim if request.kind == :paste or (old @history).ends_with_paste() {
    @undoes_to(old @buffer.text, old @selection)
  }

  // And an edit that goes past the end of a word.
  claim if @buffer.is_faithful and (old self).is_past_word_ending(request) {
    @undoes_to(old @buffer.text, old @selection)
  }

  // Otherwise, composing over typing adds no step, and nothing that counts against the limit.
  claim if @buffer.is_faithful
      and (old self).composes_over_typing(request, now)
      and not (old self).is_past_word_ending(request) {
    not @history.is_newly_begun() and @history.held <= old @history.held
  }

  // The newest step has what a deleting key just took, at the end that it's growing from.
  claim if @buffer.is_faithful and request.count == 1 and request.text.is_empty() {
    taken = (old @buffer.text).get(request.at)
    (if request.at + 1 == old @selection.cursor { @history.newest().removed.first() == taken })
      and (if request.at == old @selection.cursor { @history.newest().removed.last() == taken })
  }

  change = @buffer.plan(request.at, request.count, request.text)
  @buffer.apply(change)
  @history.record(Entry { kind: request.kind, change, before: @selection, now })
  @history.trim(@limit)
  @selection = Selection.at(request.at + request.text.size)
}

// Why the next undo would stop where it does, or none if there's nothing to undo.
pub fn Editor.undo_boundary(self) -> Boundary? { @history.steps.get(@history.done - 1)?.boundary }

// Returns how many edits it took back.
pub fn Editor.undo(edit self) -> Size {
  claim @buffer.is_faithful == old @buffer.is_faithful
  claim if old @history.done > 0 { (old self).undoes_to(@buffer.text, @selection) }

  restore = @history.undo(@selection) else return 0
  @buffer.apply(restore.change)
  @selection = restore.selection
  restore.edit_count
}

// Returns how many edits it made again.
pub fn Editor.redo(edit self) -> Size {
  restore = @history.redo() else return 0
  @buffer.apply(restore.change)
  @selection = restore.selection
  restore.edit_count
}

// Undoing and then redoing restores exactly the same text and selection.
pub fn redo_reverses_undo(edit editor: Editor) {
  require editor.history.done > 0
  claim editor.selection == old editor.selection
  claim if old editor.buffer.is_faithful { editor.buffer.text == old editor.buffer.text }

  _ = editor.undo()
  _ = editor.redo()
}

// Undo never takes away the text that was opened, however often it's pressed.
pub fn undo_spares_opened(
  limit: Size,
  opened: [Char],
  first: Edit,
  now: Duration,
  more: Size,
) -> Editor {
  claim if result.buffer.is_faithful { result.buffer.text == opened }

  var editor = Editor.new(limit, opened)
  _ = editor.undo()
  editor.apply(first, now)
  _ = editor.undo()
  for _ in 0..more {
    invariant editor.history.done == 0
    invariant if editor.buffer.is_faithful { editor.buffer.text == opened }

    _ = editor.undo()
  }

  editor
}

// Undoing a paste takes back all of it, and nothing that came before it.
pub fn undo_reverses_paste(edit editor: Editor, paste: Edit, now: Duration) {
  require paste.kind == :paste
  claim editor.selection == old editor.selection
  claim if editor.buffer.is_faithful { editor.buffer.text == old editor.buffer.text }

  editor.apply(paste, now)
  _ = editor.undo()
}

// Undoing the edit that follows a paste leaves the paste in place.
pub fn undo_spares_paste(edit editor: Editor, paste: Edit, next: Edit, now: Duration) {
  require paste.kind == :paste
  claim if editor.buffer.is_faithful {
    editor.buffer.text == spliced(old editor.buffer.text, paste.at, paste.count, paste.text)
  }

  editor.apply(paste, now)
  editor.apply(next, now)
  _ = editor.undo()
}

// Undo stops at a pause of a second.
pub fn undo_stops_at_pause(
  edit editor: Editor,
  first: Edit,
  earlier: Duration,
  next: Edit,
  now: Duration,
) {
  require now - earlier >= 1s
  claim if editor.buffer.is_faithful {
    editor.buffer.text == spliced(old editor.buffer.text, first.at, first.count, first.text)
  }

  editor.apply(first, earlier)
  editor.apply(next, now)
  _ = editor.undo()
}

// Undo stops at a cursor jump, even if the cursor came back before the next edit.
pub fn undo_stops_at_jump(
  edit editor: Editor,
  away: Selection,
  back: Selection,
  next: Edit,
  now: Duration,
) {
  require away != editor.selection
  claim editor.selection == back
  claim if editor.buffer.is_faithful { editor.buffer.text == old editor.buffer.text }

  editor.select(away)
  editor.select(back)
  editor.apply(next, now)
  _ = editor.undo()
}

// Undo stops at the end of a word, when what's typed there doesn't carry it on.
pub fn undo_stops_at_typed_word(edit editor: Editor, at: Size, char: Char, now: Duration) {
  spec text = old editor.buffer.text
  claim if editor.buffer.is_faithful and at <= text.size and word_ends_between(text[..at], [char]) {
    editor.buffer.text == text
  }

  editor.apply(Edit { kind: :typing, at, count: 0, text: [char] }, now)
  _ = editor.undo()
}

// It stops there too when two backspaces take the characters on each side of a word's end, at `at`.
pub fn undo_stops_at_backspaced_word(edit editor: Editor, at: Size, now: Duration) {
  require at > 0 and editor.selection.cursor == at + 1
  spec text = old editor.buffer.text
  claim if editor.buffer.is_faithful
      and at < text.size
      and word_ends_between(text[..at], text[at..]) {
    editor.buffer.text == spliced(text, at, 1, [])
  }

  editor.apply(Edit { kind: :backspace, at, count: 1, text: [] }, now)
  editor.apply(Edit { kind: :backspace, at: at - 1, count: 1, text: [] }, now)
  _ = editor.undo()
}

// And when the delete key does.
pub fn undo_stops_at_deleted_word(edit editor: Editor, at: Size, now: Duration) {
  require editor.selection.cursor == at - 1
  spec text = old editor.buffer.text
  claim if editor.buffer.is_faithful
      and at < text.size
      and word_ends_between(text[..at], text[at..]) {
    editor.buffer.text == spliced(text, at - 1, 1, [])
  }

  editor.apply(Edit { kind: :delete, at: at - 1, count: 1, text: [] }, now)
  editor.apply(Edit { kind: :delete, at: at - 1, count: 1, text: [] }, now)
  _ = editor.undo()
}
