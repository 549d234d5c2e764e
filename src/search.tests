import ./notation
import ./session { no_limit }

test "a search finds the old history's habits, and each example replays" {
  set_time_limit(120s)
  findings = search(1, 150, 40, :first_difference)
  differences = findings.map(finding => finding.example.difference)
  expect differences.has(:undoes_more(:paste)) and differences.has(:undoes_more(:word_ending))
  expect differences.has(:undoes_less) and differences.has(:marked_saved)
  expect differences.has(:selection(:press(:undo)))
  expect findings.any(finding => finding.example.session.limit != no_limit)
  for finding in findings { shadow.expect_replays(finding.example) }
}

test "every session that disagrees is counted once, under the difference that it showed" {
  set_time_limit(120s)
  shown = List
    .filled_by(30, index => generate.typing_session(7, index, 40))
    .filter_map(played => shadow.first_disagreement(played)?.difference)
  findings = search(7, 30, 40, :first_difference)
  expect 0 < shown.size < 30
  expect findings.sum(finding => finding.session_count) == shown.size
  for difference in shown {
    alike = findings.filter(finding => finding.example.difference == difference)
    expect alike.sum(finding => finding.session_count) == shown.count(other => other == difference)
  }
}

test "each kind is shown once, commonest first, by the shortest of examples that are equally good" {
  set_time_limit(120s)
  reduced = List
    .filled_by(30, index => generate.typing_session(2, index, 40))
    .filter_map(played => shadow.first_disagreement(played))
    .map(found => reduce.reduce(found))

  // Here no example loses to a longer one by still differing without its limit.
  expect reduced.all(
    example => example.session.limit == no_limit or reduce.agrees_without_limit(example)
  )

  findings = search(2, 30, 40, :first_difference)
  var had_a_choice = false
  for finding in findings {
    shown = finding.example
    sizes = reduced
      .filter(other => other.difference == shown.difference)
      .filter(other => (other.session.limit == no_limit) == (shown.session.limit == no_limit))
      .map(other => other.session.keys.size)
    expect shown.session.keys.size == sizes.min() and finding.session_count == sizes.size
    if sizes.first() != sizes.min() { had_a_choice = true }
  }

  // Otherwise keeping the first example of each kind would pass.
  expect had_a_choice
  expect findings.map(finding => -finding.session_count).is_sorted()
}

test "in whole sessions, a kind counts each difference, and each session that had it once" {
  set_time_limit(120s)
  sessions = List.filled_by(20, index => {
    check.occurrences(generate.typing_session(7, index, 60)).map(found => Kind.of(found.example))
  })

  findings = search(7, 20, 60, :whole_session)
  expect findings.sum(finding => finding.difference_count) == sessions.sum(kinds => kinds.size)
  expect findings.any(finding => finding.difference_count > finding.session_count)
  for finding in findings {
    shown = Kind.of(finding.example)
    expect finding.session_count == sessions.count(kinds => kinds.has(shown))
    expect finding.difference_count == sessions.sum(kinds => kinds.count(other => other == shown))
    shadow.expect_replays(finding.example)
  }
}

test "a kind that only trimming caused is shown by an example that agrees without its limit" {
  set_time_limit(120s)

  // The first of this kind is as short, but without its limit it would differ in the selection.
  trimmed = Kind { difference: :undoes_less, has_limit: true }
  findings = search(1174, 2, 400, :whole_session)
  finding = findings.first_where(finding => Kind.of(finding.example) == trimmed)
    else panic("both sessions show it")
  expect notation.format(finding.example.session) == `limit 0 type "aa" undo`
}
