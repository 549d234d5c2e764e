import ./shadow { Difference }

const less = "The old undo takes back less."

expect parse("") == []
expect parse("\u{feff} \t\r\n# {less}") == []

test "each heading accepts just its own kind" (difference: Difference, has_limit: Bool) {
  listed = Kind { difference, has_limit }
  if difference is :selection(key) and key is not :press(:undo | :redo) {
    expect parse(report.heading(listed)) fails UnknownHeading { line: 1 }
  } else {
    expect parse(report.heading(listed)) == [listed]
  }
}

test "comments, spaces and repeats are ignored, with any line ends, and the order is kept" {
  kinds = Kind.all().reversed()
  lines = (kinds + Kind.all()).map(listed => " \t{report.heading(listed)}  # {less}")
  expect parse(each("", "\u{feff}") + lines.join(each("\n", "\r\n", "\r", "\n\r"))) == kinds
}

test "any other line is refused, with its number" {
  end = each("\n", "\r\n", "\r")
  line = each(
    "The old undo takes back more.",
    "The old undo takes back less",
    "the old undo takes back less.",
    "The old  undo takes back less.",
    "After trimming, {less}",
    "{less} {less}",
    "-:1:9: {less}",
    "\u{feff}{less}",
  )
  expect parse("{less}{end}{end}# why{end}{line}{end}") fails UnknownHeading { line: 4 }
}
