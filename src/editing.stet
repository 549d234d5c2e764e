// What both editors are asked to do, and what they show. Positions count characters.

// The anchor is where the selection was started, so it may be on either side of the cursor.
pub data Selection { anchor: Size, cursor: Size }

pub fn Selection.at(position: Size) -> Selection {
  Selection { anchor: position, cursor: position }
}

pub fn Selection.start(self) -> Size { min(@anchor, @cursor) }
pub fn Selection.end(self) -> Size { max(@anchor, @cursor) }
pub fn Selection.is_empty(self) -> Bool { @anchor == @cursor }

// A cut is the deletion of a selection, by either of the two keys. Composing replaces the
// character before the cursor.
pub type EditKind = typing | compose | backspace | delete | cut | paste

// The kind of step that an edit belongs in. Composing is a part of typing.
pub fn EditKind.step_kind(self) -> EditKind {
  if self == :compose { :typing } else { self }
}

// Asks for the `count` characters that start at `at` to be replaced with `text`.
pub data Edit { kind: EditKind, at: Size, count: Size, text: List<Char> }

// All that a person can see of an editor.
pub data View { text: List<Char>, selection: Selection, is_saved: Bool }
