// Divides a document into stretches of positions, and rewrites keys as if it had never had one.

import ../editing { Selection }
import ../rehearsal { RehearsedKey }
import ../session { Keystroke, Session }

// Each stretch that's tried takes a play of the session, so a text is cut into about this many at
// most.
pub const finest_cut = 32

pub data Stretch { start: Size, end: Size } where start <= end

// How far into the document the session reaches.
pub fn extent(whole: Session, rehearsed: [RehearsedKey]) -> Size {
  max(rehearsed.map(key => key.after.end()).max() else 0, whole.opened.size)
}

// The stretches of this width that cover the first `size` positions.
pub fn side_by_side(size: Size, width: Size) -> List<Stretch> {
  var stretches = List<Stretch>()
  if width == 0 { return stretches }
  for start in 0..size by width { stretches.push(Stretch { start, end: start + width }) }
  stretches
}

// The halves of the first `size` positions, then their quarters, and so on.
pub fn widest_first(size: Size) -> List<Stretch> {
  var stretches = List<Stretch>(), width = size
  while width > 1 and size / width < finest_cut {
    width /= 2
    stretches.append(side_by_side(size, width))
  }

  stretches
}

// What's left of a key without the stretch. It's none if the key only did something in there.
pub fn Stretch.leave_out_of(self, rehearsed: RehearsedKey) -> Keystroke? {
  at = rehearsed.before.start()
  stays_put = @closed_up(rehearsed.before) == @closed_up(rehearsed.after)
  match rehearsed.key {
    :character(_) if @start <= at < @end => none
    :paste(text) => {
      rest = @cut_from(text.char_list(), at)
      if rest.is_empty() { none } else { Keystroke.paste_of(rest) }
    }
    :select(_) => :select(@closed_up(rehearsed.after))
    :press(:left | :right | :shift_left | :shift_right | :backspace) if stays_put => none
    else => rehearsed.key
  }
}

// What's left of a text that begins at position `at`.
pub fn Stretch.cut_from(self, text: [Char], at: Size) -> List<Char> {
  claim result.size <= text.size

  text[..(@start - at).clamp(0, text.size)] + text[(@end - at).clamp(0, text.size)..]
}

pub fn Stretch.closed_up(self, selection: Selection) -> Selection {
  Selection { anchor: @moved(selection.anchor), cursor: @moved(selection.cursor) }
}

fn Stretch.moved(self, position: Size) -> Size { min(position, @start) + max(position - @end, 0) }
