// Reads the sessions and the accepted headings that the command line names. Without a file, a
// session comes from standard input.

import cli
import io
import ./accept
import ./kind { Kind }
import ./notation { Recording }
import ./session { Session }

pub data BadInput { message: Text }
pub data SessionFile { name: Text, recording: Recording }

fn read_recording(path: Path?) -> Recording {
  bytes = io.reader_or_stdin(path).read_all()
  source = bytes.utf8() else fail BadInput { message: "the session isn't UTF-8" }
  notation.parse_recording(source) catch e {
    fail BadInput { message: "line {e.line}, column {e.column}: {e.message}" }
  }
}

pub fn read_session(file: cli.File?) -> Session { read_recording(file?.path()).session }

fn read_session_file(name: Str, path: Path?) -> SessionFile {
  recording = read_recording(path) catch BadInput(bad) {
    fail BadInput { message: "{name}: {bad.message}" }
  }

  // A recorder that failed mustn't look like agreement.
  if recording.is_blank { fail BadInput { message: "{name}: the session is empty" } }
  SessionFile { name, recording }
}

pub fn read_session_files(files: [cli.FileOrDash]) -> List<SessionFile> {
  if files.is_empty() { return [read_session_file("-", none)] }
  files.map(file => read_session_file(file.text(), file.path()))
}

// A line that isn't UTF-8 is no heading, so it's refused by its number like any other.
pub fn read_intended(file: cli.File) -> List<Kind> {
  accept.parse(
    io.reader(file.path()).read_all().utf8_lossy()
  ) catch accept.UnknownHeading(unknown) {
    fail BadInput {
      message: "{file.text()}: line {unknown.line}: expected a heading, exactly as a report prints it",
    }
  }
}
