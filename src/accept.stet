// Reads the file that lists the intended kinds of difference, by their headings.

import ./kind { Kind }
import ./notation
import ./report

pub data UnknownHeading { line: Int }

// Each kind is listed once, in the file's order.
pub fn parse(source: Str) -> List<Kind> {
  by_heading = Map.of(Kind.all(), each_kind => (report.heading(each_kind), each_kind))
  var intended = List<Kind>()
  text = notation.with_plain_lines(source)
  for index, line in text.lines() {
    heading = line.cut('#').0.trim()
    if heading.is_empty() { continue }
    intended.push_unique(by_heading.get(heading) else fail UnknownHeading { line: index + 1 })
  }

  intended
}
