// The command line. The comments on the declarations below are what --help prints.

import cli
import ./generate { KeyCount }

// Compares an older C editor's undo history with its replacement. Exits with 0 if they agree or
// every difference is accepted, 1 if not, and 2 for any trouble.
// A search's --keys can be at most 1,000,000.
pub data Options { command: Command }

pub type Command =
  | search(Search)  // play generated sessions, and show each kind of disagreement
  | replay(Input)   // show both editors after each key of a session
  | reduce(Input)   // cut a session's first disagreement down to a few keys
  | check(Check)    // play whole sessions, and show every disagreement in them

type Count = Int where 1 <= it <= 1 << 56

pub data Search {
  seed: Int = 1,           // the same seed gives the same sessions
  sessions: Count = 1000,  // how many sessions to play
  keys: KeyCount = 40,     // how many keys each one has
  accept: cli.File?,       // play each one to its end, and accept the headings that this lists
}

pub data Input {
  file: cli.File?,  // holds the session, which is otherwise read from standard input
}

pub data Check {
  accept: cli.File?,            // lists the headings of the differences that are intended
  files: List<cli.FileOrDash>,  // each holds a session. Without any, standard input does
} where files.count(file => file.text() == "-") <= 1, "standard input can only be read once"

Options is cli.Cli { command as "COMMAND" }

Search is cli.Cli {
  seed as "--seed N", sessions as "--sessions N", keys as "--keys N", accept as "--accept FILE"
}

Input is cli.Cli { file as "FILE" }
Check is cli.Cli { accept as "--accept FILE", files as "FILE" }
