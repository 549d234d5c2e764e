// A slow, plain editor to test the new one against. It's written from the rules in README.md, keeps
// a whole copy of the text for each step, and shares no code with the history or the buffer.

import unicode
import ./editing { Edit, EditKind, Selection, View }
import ./session { Action }

// Each state of the document has its own version, so saving only has to note one.
data State { text: List<Char>, selection: Selection, version: Int }

// One step. `size` counts the characters that it typed and removed.
data Snapshot { before: State, size: Int }

// `earlier` is the character before `char` in its step, if there is one.
data LastEdit { kind: EditKind, char: Char, earlier: Char?, at: Duration }

pub type Model {
  limit: Size,
  state: State,
  past: List<Snapshot> = [],
  future: List<(Snapshot, State)> = [],  // Each undone step, with the state that its undo left.
  last_edit: LastEdit? = none,           // Anything else that happens clears this.
  latest_version: Int = 0,
  saved_version: Int = 0,
}

pub fn Model.new(limit: Size, text: [Char]) -> Model {
  Model { limit, state: State { text, selection: Selection { anchor: 0, cursor: 0 }, version: 0 } }
}

pub fn Model.view(self) -> View {
  View {
    text: @state.text,
    selection: @state.selection,
    is_saved: @state.version == @saved_version,
  }
}

pub fn Model.perform(edit self, action: Action, now: Duration) {
  match action {
    :apply(request) => return @apply(request, now)
    :select(selection) => {
      if selection == @state.selection { return }
      @state.selection = selection
    }
    :undo => {
      snapshot = @past.pop() else return
      @future.push((snapshot, @state))
      @state = snapshot.before
    }
    :redo => {
      (snapshot, state) = @future.pop() else return
      @past.push(snapshot)
      @state = state
    }
    :save => @saved_version = @state.version
    :nothing => return
  }

  @last_edit = none
}

fn Model.apply(edit self, request: Edit, now: Duration) {
  char = request.text.first() else @state.text[request.at]
  is_composed = request.kind == :compose
  size = request.count + request.text.size
  var earlier: Char? = none
  if not @joins(request.kind, char, now) {
    @past.push(Snapshot { before: @state, size })
  } else if is_composed {
    earlier = @last_edit?.earlier
  } else {
    earlier = @last_edit?.char
    @past[@past.size - 1].size += size
  }

  @future.clear()
  while @past.size > 1 and @past.sum(snapshot => snapshot.size) > @limit { _ = @past.remove(0) }

  cursor = request.at + request.text.size
  @latest_version += 1
  @state = State {
    text: @state.text[..request.at] + request.text + @state.text[request.at + request.count..],
    selection: Selection { anchor: cursor, cursor },
    version: @latest_version,
  }

  // What follows a composed character goes as it would after a typed one.
  @last_edit = LastEdit {
    kind: if is_composed { :typing } else { request.kind },
    char,
    earlier,
    at: now,
  }
}

fn Model.joins(self, kind: EditKind, char: Char, now: Duration) -> Bool {
  last = @last_edit else return false
  if now - last.at >= 1s { return false }
  match (last.kind, kind) {
    (:typing, :typing) | (:delete, :delete) => stay_together(last.char, char)
    (:backspace, :backspace) => stay_together(char, last.char)
    (:typing, :compose) => stay_together(last.earlier else return true, char)
    else => false
  }
}

fn stay_together(left: Char, right: Char) -> Bool {
  is_separator(left) or not (is_separator(right) or is_han_letter(right))
}

// Unicode's letters are its categories L, its accents are M, and its digits are Nd.
pub fn is_separator(char: Char) -> Bool {
  category = unicode.category(char).label
  not (category[0] is 'L' | 'M' or category == "Nd" or char is '_' | '\'' | '\u{2019}')
}

pub fn is_han_letter(char: Char) -> Bool {
  unicode.script(char).label == "Hani" and unicode.category(char).label[0] == 'L'
}

// These were sorted by hand, so they don't rely on Unicode's tables. They have each kind of letter,
// digits in three scripts, and an accent that's nonspacing, spacing and enclosing. The last few
// aren't Han letters: kana, Hangul, Thai, two shared signs, a Han mark and a variation selector.
pub const word_samples = "aZéßǅʰЖא𐐀09٣５\u{301}\u{93e}\u{20dd}_'’にカ한กー〆\u{16ff0}\u{e0100}"

// These have common and rare ideographs, a compatibility form, and the sign that repeats a letter.
pub const han_samples = "日会㐀𠮷\u{fa11}々"

// These include near misses: other quotes, a tie like `_`, numbers that aren't digits, and a Han
// numeral and radical, which aren't letters.
pub const separator_samples = " \t\n\0\u{a0}\u{3000}\u{200b},.-—。(\"`‘”´‿²½Ⅳ+$🙂〇⺀"
