// Rewrites keys as if the document had never had a stretch of its positions.

import ./editing { Selection }
import ./session { Keystroke, Session }
import ./shadow { Rehearsal }

pub data Stretch { start: Size, end: Size } where start <= end

// A key, with the selection that it found, and the selection and the size of text that it left.
pub data PlayedKey { key: Keystroke, before: Selection, after: Selection, text_size: Size }

pub fn play(session: Session) -> List<PlayedKey> {
  claim result.size == session.keys.size

  var rehearsal = Rehearsal.new(session.limit, session.opened), played = List<PlayedKey>()
  for key in session.keys {
    before = rehearsal.view.selection
    rehearsal.press(key)
    after = rehearsal.view.selection
    played.push(PlayedKey { key, before, after, text_size: rehearsal.view.text.size })
  }

  played
}

// What's left of a key without the stretch. It's none if the key only did something in there.
pub fn Stretch.leave_out_of(self, played: PlayedKey) -> Keystroke? {
  at = played.before.start()
  stays_put = @closed_up(played.before) == @closed_up(played.after)
  match played.key {
    :character(_) if @start <= at < @end => none
    :paste(text) => {
      rest = @cut_from(text.char_list(), at)
      if rest.is_empty() { none } else { Keystroke.paste_of(rest) }
    }
    :select(_) => :select(@closed_up(played.after))
    :press(:left | :right | :shift_left | :shift_right | :backspace) if stays_put => none
    else => played.key
  }
}

// What's left of a text that begins at position `at`.
pub fn Stretch.cut_from(self, text: [Char], at: Size) -> List<Char> {
  claim result.size <= text.size

  text[..(@start - at).clamp(0, text.size)] + text[(@end - at).clamp(0, text.size)..]
}

pub fn Stretch.closed_up(self, selection: Selection) -> Selection {
  Selection { anchor: @moved(selection.anchor), cursor: @moved(selection.cursor) }
}

fn Stretch.moved(self, position: Size) -> Size { min(position, @start) + max(position - @end, 0) }
