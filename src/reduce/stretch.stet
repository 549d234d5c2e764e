// Rewrites keys as if the document had never had a stretch of its positions.

import ../editing { Selection }
import ../rehearsal { RehearsedKey }
import ../session { Keystroke }

pub data Stretch { start: Size, end: Size } where start <= end

// What's left of a key without the stretch. It's none if the key only did something in there.
pub fn Stretch.leave_out_of(self, rehearsed: RehearsedKey) -> Keystroke? {
  at = rehearsed.before.start()
  stays_put = @closed_up(rehearsed.before) == @closed_up(rehearsed.after)
  match rehearsed.key {
    :character(_) if @start <= at < @end => none
    :paste(text) => {
      rest = @cut_from(text.char_list(), at)
      if rest.is_empty() { none } else { Keystroke.paste_of(rest) }
    }
    :select(_) => :select(@closed_up(rehearsed.after))
    :press(:left | :right | :shift_left | :shift_right | :backspace) if stays_put => none
    else => rehearsed.key
  }
}

// What's left of a text that begins at position `at`.
pub fn Stretch.cut_from(self, text: [Char], at: Size) -> List<Char> {
  claim result.size <= text.size

  text[..(@start - at).clamp(0, text.size)] + text[(@end - at).clamp(0, text.size)..]
}

pub fn Stretch.closed_up(self, selection: Selection) -> Selection {
  Selection { anchor: @moved(selection.anchor), cursor: @moved(selection.cursor) }
}

fn Stretch.moved(self, position: Size) -> Size { min(position, @start) + max(position - @end, 0) }
