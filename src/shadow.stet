// Drives the old editor and the new one with the same keys, and compares what they show.

import ./editing { Edit, Selection, View }
import ./editor { Editor }
import ./grouping { Boundary }
import ./old_editor { OldEditor }
import ./session { Action, Keystroke, Session }

// What differs after a key, named from the old editor's side.
pub type Difference =
  | undoes_more(Boundary?)  // It passed this boundary, or none if the new one had nothing to undo.
  | undoes_less
  | other_text
  | selection(after: Keystroke)
  | marked_saved
  | marked_modified

pub type Part = text | selection | saved_mark

pub fn Difference.part(self) -> Part {
  match self {
    :undoes_more(_) | :undoes_less | :other_text => :text
    :selection(_) => :selection
    :marked_saved | :marked_modified => :saved_mark
  }
}

pub type Shadow {
  old_editor: OldEditor,
  new_editor: Editor,
  now: Duration = 0s,
  pub readonly old_view: View,
  pub readonly new_view: View,
}

pub fn Shadow.new(limit: Size) -> Shadow {
  old_editor = OldEditor.new(limit)
  new_editor = Editor.new(limit)
  Shadow { old_view: old_editor.view(), new_view: new_editor.view(), old_editor, new_editor }
}

pub fn Shadow.press(edit self, key: Keystroke) -> Difference? {
  claim (result is none) == (@old_view == @new_view)

  if key is :wait(wait) { @now += wait }
  boundary = @new_editor.undo_boundary()
  old_count = drive_old(edit @old_editor, key.action(@old_view), @now)
  new_count = drive_new(edit @new_editor, key.action(@new_view), @now)
  @old_view = @old_editor.view()
  @new_view = @new_editor.view()

  if @old_view.text != @new_view.text {
    if old_count > new_count { return :undoes_more(boundary) }
    return if old_count < new_count { :undoes_less } else { :other_text }
  }

  if @old_view.selection != @new_view.selection { return :selection(key) }
  if @old_view.is_saved == @new_view.is_saved { return none }
  if @old_view.is_saved { :marked_saved } else { :marked_modified }
}

// These two return how many edits were undone.
fn drive_old(edit editor: OldEditor, action: Action, now: Duration) -> Size {
  match action {
    :apply(request) => editor.apply(request, now)
    :select(selection) => editor.select(selection)
    :undo => return editor.undo()
    :redo => _ = editor.redo()
    :save => editor.save()
    :nothing => {}
  }

  0
}

fn drive_new(edit editor: Editor, action: Action, now: Duration) -> Size {
  match action {
    :apply(request) => editor.apply(request, now)
    :select(selection) => editor.select(selection)
    :undo => return editor.undo()
    :redo => _ = editor.redo()
    :save => editor.save()
    :nothing => {}
  }

  0
}

// A session that ends with the first key after which the editors differ, and what they show then.
pub type Disagreement {
  pub readonly session: Session,
  pub readonly difference: Difference,
  pub readonly old_view: View,
  pub readonly new_view: View,
}
  claim @old_view != @new_view

pub fn first_disagreement(played: Session) -> Disagreement? {
  claim if result is some(found) {
    found.session.limit == played.limit and found.session.keys.is_prefix_of(played.keys)
  }

  var pair = Shadow.new(played.limit)
  for at, key in played.keys {
    difference = pair.press(key) else continue
    return Disagreement {
      session: Session { limit: played.limit, keys: played.keys[..at + 1] },
      difference,
      old_view: pair.old_view,
      new_view: pair.new_view,
    }
  }

  none
}
