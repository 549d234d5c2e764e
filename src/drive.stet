// Gives an action to an editor. Each function makes just the one call that the action asks for, and
// returns how many edits were undone or redone.
//
// The two are alike, but one generic function wouldn't do. Their claims count each editor's calls
// by name, and a claim can't count calls that are made through a trait.

import ./editor { Editor }
import ./old_editor { OldEditor }
import ./session { Action }

pub fn drive_old(edit editor: OldEditor, action: Action, now: Duration) -> Size {
  claim OldEditor.apply.calls.size == if action is :apply(_) { 1 } else { 0 }
  claim OldEditor.select.calls.size == if action is :select(_) { 1 } else { 0 }
  claim OldEditor.undo.calls.size == if action is :undo { 1 } else { 0 }
  claim OldEditor.redo.calls.size == if action is :redo { 1 } else { 0 }
  claim OldEditor.save.calls.size == if action is :save { 1 } else { 0 }
  claim before OldEditor.apply(_, request, time) { action == :apply(request) and time == now }
  claim before OldEditor.select(_, selection) { action == :select(selection) }

  match action {
    :apply(request) => editor.apply(request, now)
    :select(selection) => editor.select(selection)
    :undo => return editor.undo()
    :redo => return editor.redo()
    :save => editor.save()
    :nothing => {}
  }

  0
}

pub fn drive_new(edit editor: Editor, action: Action, now: Duration) -> Size {
  claim Editor.apply.calls.size == if action is :apply(_) { 1 } else { 0 }
  claim Editor.select.calls.size == if action is :select(_) { 1 } else { 0 }
  claim Editor.undo.calls.size == if action is :undo { 1 } else { 0 }
  claim Editor.redo.calls.size == if action is :redo { 1 } else { 0 }
  claim Editor.save.calls.size == if action is :save { 1 } else { 0 }
  claim before Editor.apply(_, request, time) { action == :apply(request) and time == now }
  claim before Editor.select(_, selection) { action == :select(selection) }

  match action {
    :apply(request) => editor.apply(request, now)
    :select(selection) => editor.select(selection)
    :undo => return editor.undo()
    :redo => return editor.redo()
    :save => editor.save()
    :nothing => {}
  }

  0
}
