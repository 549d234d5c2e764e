// Reads and writes sessions as text, such as `limit 9 type "ab" wait 1.5s paste "c" undo`.

import scan { Position, Scanner }
import time
import ./editing { Selection }
import ./session { Button, Keystroke, Session, Wait, no_limit }

const word_bytes = ascii_set_where(c => c is 'a'..='z' | 'A'..='Z' | '0'..='9' | '-' | '.')
const byte_order_mark = "\u{feff}"

// Skips a byte order mark, and ends each line with LF.
pub fn with_plain_lines(source: Str) -> Text {
  source.trim_prefix(byte_order_mark).replace("\r\n", "\n").replace("\r", "\n")
}

pub data Recording {
  session: Session,
  places: List<Position>,  // Where the word for each of its keys begins.
  is_blank: Bool,          // Whether it has no word at all, even a `limit` or an `open`.
}

pub fn parse_recording(source: Str) -> Recording {
  // The scanner only knows LF as the end of a line.
  text = with_plain_lines(source)
  var scanner = scan.new(text, scan.Comments { line: "#" })
  is_blank = scanner.skip_to_token() is none
  var parsed = Session { keys: [] }, clock = 0s
  if scanner.eat_keyword("limit", word_bytes) { parsed.limit = parse_size(edit scanner) }
  if scanner.eat_keyword("open", word_bytes) {
    parsed.opened = parse_quoted(edit scanner).char_list()
  }

  var places = List<Position>(), place = Position { line: 1, column: 1 }, start = 0
  while scanner.skip_to_token() is not none {
    place = advanced(place, scanner.text_since(start))
    start = scanner.offset()
    match scanner.eat_word(word_bytes) {
      "type" => for char in parse_quoted(edit scanner).chars { parsed.keys.push(:character(char)) }
      "compose" => parsed.keys.push(:compose(parse_character(edit scanner)))
      "paste" => parsed.keys.push(:paste(parse_quoted(edit scanner)))
      "click" => parsed.keys.push(:select(Selection.at(parse_size(edit scanner))))
      "select" => {
        anchor = parse_size(edit scanner)
        parsed.keys.push(:select(Selection { anchor, cursor: parse_size(edit scanner) }))
      }
      "wait" => {
        wait = parse_wait(edit scanner)

        // A sum of durations stops at the longest one, and later pauses would go unseen.
        if clock + wait - clock != wait {
          fail scanner.error_at(start, "the session lasts too long")
        }

        clock += wait
        parsed.keys.push(:wait(wait))
      }
      "limit" => fail scanner.error_at(start, "a limit has to come first")
      "open" => fail scanner.error_at(start, "a document can only be opened once, before any key")
      word => {
        button = Button.all.first_where(button => button.word == word)
          else fail scanner.error_at(start, "expected a key, such as type, paste, left or undo")
        parsed.keys.push(:press(button))
      }
    }

    places.grow_to(parsed.keys.size, place)
  }

  Recording { session: parsed, places, is_blank }
}

// Each place is counted on from the last, since a whole session may be on one line.
fn advanced(place: Position, passed: Str) -> Position {
  Position { line, column } = scan.position(passed, passed.size)
  Position {
    line: place.line + line - 1,
    column: if line == 1 { place.column + column - 1 } else { column },
  }
}

fn parse_size(edit scanner: Scanner) -> Size {
  word = scanner.eat_word(word_bytes)
  if word.parse_digits(10) is some(number) and Size.of(number) is some(size) { return size }
  fail scanner.error_at(scanner.offset() - word.size, "expected a number from 0 to 2^56")
}

fn parse_wait(edit scanner: Scanner) -> Wait {
  word = scanner.eat_word(word_bytes)
  if time.parse_duration(word) is some(duration) and Wait.of(duration) is some(wait) { return wait }
  fail scanner.error_at(scanner.offset() - word.size, "expected a time, such as 300ms or 1.5s")
}

fn parse_character(edit scanner: Scanner) -> Char {
  _ = scanner.skip_to_token()
  start = scanner.offset()
  [char] = parse_quoted(edit scanner).char_list()
    else fail scanner.error_at(start, "expected exactly one character")
  char
}

fn parse_quoted(edit scanner: Scanner) -> Text {
  scanner.expect_token("\"")
  start = scanner.offset() - 1
  var text = ""
  loop {
    text.add(scanner.eat_chars_while(char => char is not '"' | '\\' | '\n'))
    if scanner.eat("\"") { return text }
    if not scanner.eat("\\") {
      fail scanner.error_at(start, "this quote isn't closed on its line")
    }

    text.push_char(parse_escape(edit scanner))
  }
}

fn parse_escape(edit scanner: Scanner) -> Char {
  start = scanner.offset() - 1
  if scanner.eat("n") { return '\n' }
  if scanner.eat("t") { return '\t' }
  if scanner.eat("\"") { return '"' }
  if scanner.eat("\\") { return '\\' }
  if scanner.eat("u\{")
      and scanner.eat_while(word_bytes).parse_digits(16) is some(number)
      and u32.of(number) is some(code)
      and Char.of(code) is some(char)
      and scanner.eat("}") {
    return char
  }

  fail scanner.error_at(start, `expected \n, \t, \", \\ or an escape such as \u{e9}`)
}

// Characters that are typed in a row are written together.
pub fn format(session: Session) -> Text {
  var words = List<Text>(), typed = List<Char>()
  if session.limit != no_limit { words.push("limit {session.limit}") }
  if not session.opened.is_empty() { words.push("open {quote(session.opened)}") }
  for at, key in session.keys {
    if key is :character(char) {
      typed.push(char)
      if session.keys.get(at + 1) is some(:character(_)) { continue }
      words.push("type {quote(typed)}")
      typed.clear()
    } else {
      words.push(format_key(key))
    }
  }

  words.join(" ")
}

pub fn format_key(key: Keystroke) -> Text {
  match key {
    :character(char) => "type {quote([char])}"
    :compose(char) => "compose {quote([char])}"
    :paste(text) => "paste {quote(text.char_list())}"
    :press(button) => button.word
    :select(to) if to.is_empty() => "click {to.cursor}"
    :select(to) => "select {to.anchor} {to.cursor}"
    :wait(wait) => "wait {wait}"
  }
}

// The result is one line, and is safe to show on a terminal.
pub fn quote(text: [Char]) -> Text {
  var quoted = "\""
  for char in text {
    match char {
      '\n' => quoted.add(`\n`)
      '\t' => quoted.add(`\t`)
      '"' | '\\' => quoted.add("\\{char}")
      _ if char.is_unsafe_to_print() => quoted.add("\\u\{{Int(char).hex(1)}}")
      else => quoted.push_char(char)
    }
  }

  quoted + "\""
}
