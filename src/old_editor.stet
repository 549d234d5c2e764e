// The old editor core as a whole: the buffer with the history in legacy/history.c. old_editor.c
// answers the port.

import ./editing { Edit, Selection, View }

pub foreign type OldEditor

pub port OldEditors {
  // Opens a document that holds `opened`. Its history is trimmed to `limit` characters.
  OldEditor.new(limit: Size, opened: [Char]) -> OldEditor
  OldEditor.view(self) readonly -> View
  OldEditor.select(edit self, selection: Selection)

  // `now` is the time since the session began.
  OldEditor.apply(edit self, request: Edit, now: Duration)

  // These return how many edits they took back or made again.
  OldEditor.undo(edit self) -> Size
  OldEditor.redo(edit self) -> Size

  OldEditor.save(edit self)
}
