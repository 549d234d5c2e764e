// undo-shadow: compares an older C editor's undo history with its replacement.

import cli
import io
import system
import ./accept
import ./check
import ./generate { KeyCount }
import ./kind { Kind }
import ./notation { Recording }
import ./reduce
import ./report
import ./search { Extent }
import ./session { Session }
import ./shadow
import ./tally { Sighting, Tally }

// Compares an older C editor's undo history with its replacement. Exits with 0 if they agree or
// every difference is accepted, 1 if not, and 2 for any trouble.
// A search's --keys can be at most 1,000,000.
data Options { command: Command }

type Command =
  | search(Search)  // play generated sessions, and show each kind of disagreement
  | replay(Input)   // show both editors after each key of a session
  | reduce(Input)   // cut a session's first disagreement down to a few keys
  | check(Check)    // play whole sessions, and show every disagreement in them

type Count = Int where 1 <= it <= 1 << 56

data Search {
  seed: Int = 1,           // the same seed gives the same sessions
  sessions: Count = 1000,  // how many sessions to play
  keys: KeyCount = 40,     // how many keys each one has
  accept: cli.File?,       // play each one to its end, and accept the headings that this lists
}

data Input {
  file: cli.File?,  // holds the session, which is otherwise read from standard input
}

data Check {
  accept: cli.File?,            // lists the headings of the differences that are intended
  files: List<cli.FileOrDash>,  // each holds a session. Without any, standard input does
} where files.count(file => file.text() == "-") <= 1, "standard input can only be read once"

Options is cli.Cli { command as "COMMAND" }

Search is cli.Cli {
  seed as "--seed N", sessions as "--sessions N", keys as "--keys N", accept as "--accept FILE"
}

Input is cli.Cli { file as "FILE" }
Check is cli.Cli { accept as "--accept FILE", files as "FILE" }

data Outcome { output: Text, disagrees: Bool }
data BadInput { message: Text }
data SessionFile { name: Text, recording: Recording }

fn read_recording(path: Path?) -> Recording {
  bytes = io.reader_or_stdin(path).read_all()
  source = bytes.utf8() else fail BadInput { message: "the session isn't UTF-8" }
  notation.parse_recording(source) catch e {
    fail BadInput { message: "line {e.line}, column {e.column}: {e.message}" }
  }
}

fn read_session(input: Input) -> Session { read_recording(input.file?.path()).session }

fn read_session_file(name: Str, path: Path?) -> SessionFile {
  recording = read_recording(path) catch BadInput(bad) {
    fail BadInput { message: "{name}: {bad.message}" }
  }

  // A recorder that failed mustn't look like agreement.
  if recording.is_blank { fail BadInput { message: "{name}: the session is empty" } }
  SessionFile { name, recording }
}

fn read_session_files(files: [cli.FileOrDash]) -> List<SessionFile> {
  if files.is_empty() { return [read_session_file("-", none)] }
  files.map(file => read_session_file(file.text(), file.path()))
}

// A line that isn't UTF-8 is no heading, so it's refused by its number like any other.
fn read_intended(file: cli.File) -> List<Kind> {
  accept.parse(
    io.reader(file.path()).read_all().utf8_lossy()
  ) catch accept.UnknownHeading(unknown) {
    fail BadInput {
      message: "{file.text()}: line {unknown.line}: expected a heading, exactly as a report prints it",
    }
  }
}

// Every difference that this call has found so far is of one of these kinds.
spec fn all_were(intended: [Kind]) -> Bool {
  every check.occurrences(_) returned all {
    every found in all { intended.has(Kind.of(found.example)) }
  }
}

fn check_files(files: [SessionFile], intended: [Kind]) -> Outcome {
  // Every file is played, in order, whatever is intended.
  claim if succeeds { check.occurrences.calls.size == files.size }
  claim before check.occurrences(played) {
    files.get(check.occurrences.calls.size) is some(file) and played == file.recording.session
  }

  // They only pass if every difference in them was intended.
  claim if not result.disagrees { all_were(intended) }

  var output = "", seen = List<Sighting>()
  for file in files {
    invariant if seen.all(sighting => intended.has(sighting.kind)) { all_were(intended) }

    all = check.occurrences(file.recording.session)
    seen.append(all.map(found => Sighting { kind: Kind.of(found.example), count: 1 }))
    for found in all {
      if not intended.has(Kind.of(found.example)) {
        output.add(report.located(file.name, file.recording.places[found.at], found.example))
      }
    }
  }

  tally = Tally.of(seen, intended)
  Outcome { output: output + report.totals(files.size, tally), disagrees: tally.unaccepted != 0 }
}

fn search_accepting(options: Search, intended: [Kind]) -> Outcome {
  // It only passes if every kind that it found was intended.
  claim if not result.disagrees {
    every search.search(_, _, _, _) returned all {
      every finding in all { intended.has(Kind.of(finding.example)) }
    }
  }

  found = search.search(options.seed, options.sessions, options.keys, :whole_session)
  seen = found.map(finding => Sighting {
    kind: Kind.of(finding.example),
    count: finding.difference_count,
  })

  tally = Tally.of(seen, intended)
  others = found.filter(finding => not intended.has(Kind.of(finding.example)))
  Outcome {
    output: report.examples(others) + report.totals(options.sessions, tally),
    disagrees: tally.unaccepted != 0,
  }
}

fn run(command: Command) -> Outcome {
  // A search is made once, with just the options that were given, unless --accept is refused.
  claim if command is :search(options) {
    extent = if options.accept is none { Extent.first_difference } else { Extent.whole_session }
    search.search.calls.size <= 1
      and if succeeds or options.accept is none {
        search.search(options.seed, options.sessions, options.keys, extent) called
      }
  }

  // Nothing but these two decides whether the differences were accepted.
  claim if succeeds and command is :check(_) {
    last check_files returned outcome and outcome == result
  }

  claim if succeeds and command is :search(options) and options.accept is not none {
    last search_accepting returned outcome and outcome == result
  }

  claim before check_files(files, _) { last read_session_files returned all and all == files }

  // Nothing is checked unless there's a session, and each has something in it.
  claim before check_files(files, _) {
    files.size > 0 and every file in files { not file.recording.is_blank }
  }

  match command {
    :search(options) => {
      if options.accept is some(file) { return search_accepting(options, read_intended(file)) }
      found = search.search(options.seed, options.sessions, options.keys, :first_difference)
      Outcome { output: report.findings(found, options.sessions), disagrees: not found.is_empty() }
    }
    :replay(input) => {
      replay = report.replay(read_session(input))
      Outcome { output: replay.table, disagrees: replay.disagrees }
    }
    :reduce(input) => {
      found = shadow.first_disagreement(read_session(input))
        else return Outcome { output: "The editors agree after every key.\n", disagrees: false }
      Outcome { output: report.disagreement(reduce.reduce(found)), disagrees: true }
    }
    :check(options) => {
      intended = if options.accept is some(file) { read_intended(file) } else { [] }
      check_files(read_session_files(options.files), intended)
    }
  }
}

fn main() -> u8 {
  claim before run(command) {
    any cli.read<Options>(_, _, _, _, _) returned options { command == options.command }
  }

  options = cli.read<Options>("undo-shadow", reject_repeats: true) catch e { return cli.report(e) }
  outcome = run(options.command) catch e {
    return match e {
      io.Error(reason) => io.report(2, "undo-shadow: {reason}")
      BadInput(bad) => io.report(2, "undo-shadow: {system.unquoted_line(bad.message)}")
    }
  }

  io.write_stdout(outcome.output) catch e {
    return io.report(2, "undo-shadow: the output is incomplete: {e}")
  }

  if outcome.disagrees { 1 } else { 0 }
}
