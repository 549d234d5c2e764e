// Plays keys on the new editor alone, to learn where they go. Nothing is compared, so this is much
// quicker than playing both editors.

import ./drive { drive_new }
import ./editing { Selection, View }
import ./editor { Editor }
import ./session { Keystroke, Session }

pub type Rehearsal { editor: Editor, now: Duration = 0s, pub readonly view: View }

pub fn Rehearsal.new(limit: Size, opened: [Char]) -> Rehearsal {
  editor = Editor.new(limit, opened)
  Rehearsal { view: editor.view(), editor }
}

pub fn Rehearsal.press(edit self, key: Keystroke) {
  if key is :wait(wait) { @now += wait }
  _ = drive_new(edit @editor, key.action(@view), @now)
  @view = @editor.view()
}

// A key, with the selection that it found, and the selection and the size of text that it left.
pub data RehearsedKey { key: Keystroke, before: Selection, after: Selection, text_size: Size }

pub fn rehearse(session: Session) -> List<RehearsedKey> {
  claim result.size == session.keys.size

  var rehearsal = Rehearsal.new(session.limit, session.opened), rehearsed = List<RehearsedKey>()
  for key in session.keys {
    before = rehearsal.view.selection
    rehearsal.press(key)
    after = rehearsal.view.selection
    rehearsed.push(RehearsedKey { key, before, after, text_size: rehearsal.view.text.size })
  }

  rehearsed
}
