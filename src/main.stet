// undo-shadow: compares an older C editor's undo history with its replacement.

import cli
import io
import system
import ./check
import ./kind { Kind }
import ./options { Command, Options, Search }
import ./reading { BadInput, SessionFile, read_intended, read_session, read_session_files }
import ./reduce
import ./report
import ./search { Extent }
import ./shadow
import ./tally { Tally }

data Outcome { output: Text, disagrees: Bool }

fn Outcome.of(tally: Tally, session_count: Size) -> Outcome {
  output = tally.reports + report.totals(session_count, tally)
  Outcome { output, disagrees: not tally.passes() }
}

// Every difference that this call has found so far is of one of these kinds.
spec fn all_were(intended: [Kind]) -> Bool {
  every check.occurrences(_) returned all {
    every found in all { intended.has(Kind.of(found.example)) }
  }
}

fn check_files(files: [SessionFile], intended: [Kind]) -> Outcome {
  // Every file is played, in order, whatever is intended.
  claim if succeeds { check.occurrences.calls.size == files.size }
  claim before check.occurrences(played) {
    files.get(check.occurrences.calls.size) is some(file) and played == file.recording.session
  }

  // They only pass if every difference in them was intended.
  claim if not result.disagrees { all_were(intended) }

  var tally = Tally.new(intended)
  for file in files {
    invariant if tally.passes() { all_were(intended) }

    tally_file(edit tally, file)
  }

  Outcome.of(tally, files.size)
}

fn tally_file(edit tally: Tally, file: SessionFile) {
  claim if tally.passes() { (old tally).passes() and all_were(tally.intended) }

  for found in check.occurrences(file.recording.session) {
    place = file.recording.places[found.at]
    tally.add(found.example, 1, report.located(file.name, place, found.example))
  }
}

fn search_accepting(options: Search, intended: [Kind]) -> Outcome {
  // It only passes if every kind that it found was intended.
  claim if not result.disagrees {
    every search.search(_, _, _, _) returned all {
      every finding in all { intended.has(Kind.of(finding.example)) }
    }
  }

  var tally = Tally.new(intended)
  for finding in search.search(options.seed, options.sessions, options.keys, :whole_session) {
    tally.add(finding.example, finding.difference_count, report.counted(finding))
  }

  Outcome.of(tally, options.sessions)
}

fn run(command: Command) -> Outcome {
  // A search is made once, with just the options that were given, unless --accept is refused.
  claim if command is :search(options) {
    extent = if options.accept is none { Extent.first_difference } else { Extent.whole_session }
    search.search.calls.size <= 1
      and if succeeds or options.accept is none {
        search.search(options.seed, options.sessions, options.keys, extent) called
      }
  }

  // Nothing but these two decides whether the differences were accepted.
  claim if succeeds and command is :check(_) {
    last check_files returned outcome and outcome == result
  }

  claim if succeeds and command is :search(options) and options.accept is not none {
    last search_accepting returned outcome and outcome == result
  }

  claim before check_files(files, _) { last read_session_files returned all and all == files }

  // Nothing is checked unless there's a session, and each has something in it.
  claim before check_files(files, _) {
    files.size > 0 and every file in files { not file.recording.is_blank }
  }

  match command {
    :search(options) => {
      if options.accept is some(file) { return search_accepting(options, read_intended(file)) }
      found = search.search(options.seed, options.sessions, options.keys, :first_difference)
      Outcome { output: report.findings(found, options.sessions), disagrees: not found.is_empty() }
    }
    :replay(input) => {
      replay = report.replay(read_session(input.file))
      Outcome { output: replay.table, disagrees: replay.disagrees }
    }
    :reduce(input) => {
      found = shadow.first_disagreement(read_session(input.file))
        else return Outcome { output: "The editors agree after every key.\n", disagrees: false }
      Outcome { output: report.disagreement(reduce.reduce(found)), disagrees: true }
    }
    :check(options) => {
      intended = if options.accept is some(file) { read_intended(file) } else { [] }
      check_files(read_session_files(options.files), intended)
    }
  }
}

fn main() -> u8 {
  claim before run(command) {
    any cli.read<Options>(_, _, _, _, _) returned options { command == options.command }
  }

  options = cli.read<Options>("undo-shadow", reject_repeats: true) catch e { return cli.report(e) }
  outcome = run(options.command) catch e {
    return match e {
      io.Error(reason) => io.report(2, "undo-shadow: {reason}")
      BadInput(bad) => io.report(2, "undo-shadow: {system.unquoted_line(bad.message)}")
    }
  }

  io.write_stdout(outcome.output) catch e {
    return io.report(2, "undo-shadow: the output is incomplete: {e}")
  }

  if outcome.disagrees { 1 } else { 0 }
}
