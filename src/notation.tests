// Just the session, which is all that most tests need, here and in other modules.
pub fn parse(source: Str) -> Session { parse_recording(source).session }

test "every kind of key is read, between any spaces and comments" {
  source = "limit 9 # small\n type \"a#\"paste \"b c\"\r\n\twait 1.5s click 2 select 3 1 shift-left"
  expect parse(source) == Session {
    limit: 9,
    keys: [
      :character('a'),
      :character('#'),
      :paste("b c"),
      :wait(1500ms),
      :select(Selection.at(2)),
      :select(Selection { anchor: 3, cursor: 1 }),
      :press(:shift_left),
    ],
  }
}

test "a document is opened after any limit, with a paste's escapes" {
  source = `limit 2 open "a\n\u{d}" undo`
  expect parse(source) == Session { limit: 2, opened: ['a', '\n', '\r'], keys: [:press(:undo)] }
  expect format(parse(source)) == source
  expect parse(`open ""`) == Session { keys: [] }
}

test "compose has one character, with a paste's escapes" {
  source = `type "e" compose "é" compose "\n" compose "🙂" type "s"`
  expect parse(source).keys
    == [:character('e'), :compose('é'), :compose('\n'), :compose('🙂'), :character('s')]
  expect format(parse(source)) == source
  expect parse(`compose"\u{e9}"`).keys == [:compose('é')]
}

expect parse("") == Session { keys: [] }
expect format(parse(`type "a" type "b" undo type "c"`)) == `type "ab" undo type "c"`
expect quote("\"\\\n\t\u{1b}é".char_list()) == `"\"\\\n\t\u{1b}é"`

table Mistake     | source: Str                  | column: Int | message: Str {
  unknown_key     | "undo jump"                  | 6           | "expected a key"
  late_limit      | "undo limit 3"               | 6           | "has to come first"
  late_open       | `undo open "a"`              | 6           | "before any key"
  open_after_wait | `wait 0s open "a"`           | 9           | "before any key"
  open_after_type | `type "" open "a"`           | 9           | "before any key"
  no_number       | "select 1"                   | 9           | "expected a number"
  negative_number | "click -1"                   | 7           | "expected a number"
  huge_number     | "limit 99999999999999999999" | 7           | "expected a number"
  no_unit         | "wait 5"                     | 6           | "expected a time"
  negative_wait   | "wait -1s"                   | 6           | "expected a time"
  endless         | "wait 30000y wait 30000y"    | 13          | "lasts too long"
  no_quote        | "type a"                     | 6           | "expected"
  open_quote      | "type \"a\nundo \""          | 6           | "isn't closed"
  none_composed   | `compose ""`                 | 9           | "one character"
  two_composed    | `compose  "ab"`              | 10          | "one character"
  separate_accent | `compose "e\u{301}"`         | 9           | "one character"
  unknown_escape  | `type "\q"`                  | 7           | "an escape"
  surrogate       | `type "\u{d800}"`            | 7           | "an escape"
}

test "a mistake is reported with its place" {
  mistake = each(Mistake.all)
  expect parse(mistake.source) fails scan.ParseError { column, message, .. }
    and column == mistake.column
    and message.contains(mistake.message)
}

test "open comes only once, needs its text, and can't have a limit after it" {
  (source, place) = each((`open "" open "a"`, 9), ("open undo", 6), (`open "a" limit 3`, 10))
  expect parse(source) fails scan.ParseError { column, .. } and column == place
}

test "a session reads back as it was written, unless it outlasts the clock" (written: Session) {
  var micros: i128 = 0
  for key in written.keys {
    if key is :wait(wait) { micros += wait.micros() }
  }

  if micros <= 1 << 60 {
    expect parse(format(written)) == written
  } else {
    expect parse(format(written)) fails scan.ParseError {
      message: "the session lasts too long",
      ..,
    }
  }
}

table LineEnd | text: Str {
  lf          | "\n"
  crlf        | "\r\n"
  cr          | "\r"
}

table Line  | source: Str          | key: Keystroke? {
  empty     | ""                   | none
  comment   | `# don't "redo`      | none
  bare      | "undo"               | :press(:undo)
  commented | "save # redo"        | :press(:save)
  escaped   | `paste "\u{d}\n#"  ` | :paste("\r\n#")
}

// `next_line` is the number of the line that would follow.
data Page { source: Text = "", keys: List<Keystroke> = [], next_line: Int = 1 }

fn page_of(has_mark: Bool, lines: [(Line, LineEnd)]) -> Page {
  var page = Page { source: if has_mark { "\u{feff}" } else { "" } }
  for (line, end) in lines {
    page.source.add(line.source)
    completes_crlf = end == :lf and page.source.ends_with("\r")
    if not completes_crlf { page.next_line += 1 }
    page.source.add(end.text)
    if line.key is some(key) { page.keys.push(key) }
  }

  page
}

test "every line's key is read, with any line ends, and with or without a byte order mark" (
  has_mark: Bool,
  lines: List<(Line, LineEnd)>,
) {
  page = page_of(has_mark, lines)
  expect parse(page.source) == Session { keys: page.keys }
}

test "a key's place is where its word begins, with any line ends, and with or without the mark" (
  has_mark: Bool,
  lines: List<(Line, LineEnd)>,
  end: LineEnd,
) {
  page = page_of(has_mark, lines)
  source = page.source + `type "é🙂" type "" undo  select` + end.text + " 1 2 redo"
  places = parse_recording(source).places[page.keys.size..]
  expect places.map(place => (place.line - page.next_line, place.column))
    == [(0, 1), (0, 1), (0, 19), (0, 25), (1, 6)]
}

test "a mistake has its line and column, with any line ends, and with or without the mark" (
  has_mark: Bool,
  lines: List<(Line, LineEnd)>,
  mistake: Mistake,
  end: LineEnd,
) {
  // After a key, a limit would be refused for being late, before its number was read.
  page = page_of(has_mark, lines.filter(((line, _)) => line.key is none or mistake != :huge_number))
  source = page.source + mistake.source.replace("\n", end.text)
  expect parse(source) fails scan.ParseError { line, column, message, .. }
    and line == page.next_line
    and column == mistake.column
    and message.contains(mistake.message)
}

test "a quote isn't closed on the next line, whichever way its own ends" {
  expect parse("paste \"a{each(LineEnd.all).text}b\"") fails scan.ParseError {
    message: "this quote isn't closed on its line",
    line: 1,
    column: 7,
    ..,
  }
}

test "a byte order mark is only skipped at the very start, and only once" {
  expect parse("\u{feff}paste \"\u{feff}\" #\u{feff}") == Session { keys: [:paste("\u{feff}")] }

  (earlier, place) = each(("\u{feff}", (1, 1)), (" ", (1, 2)), ("\r", (2, 1)), ("undo ", (1, 6)))
  expect parse("{earlier}\u{feff}undo") fails scan.ParseError { line, column, message, .. }
    and (line, column) == place
    and message.contains("expected a key")
}
