// Runs `undo-shadow check`.
import server/scenarios { CommandResult, run_command, write_file }
import ../main { with_tool }

test "check goes on after a difference, and gives the place of each" with scenarios {
  with_tool(() => {
    source = """
      wait 600ms paste "a" type "b" undo
      redo undo
      type "c" wait 1.5s type "d" undo

      """
    findings = """
      -:1:31: The old undo takes back more, going past the edge of a paste.
        keys: paste "a" type "a" undo
        old:  "", cursor 0, saved
        new:  "a", cursor 1

      -:3:29: The old undo takes back more, going past a pause.
        keys: type "a" wait 1s type "a" undo
        old:  "", cursor 0, saved
        new:  "a", cursor 1

      1 session: 0 differences accepted, 2 not.

      """
    expect run_command("check", input: source) == CommandResult { exit_code: 1, stdout: findings }
    expect run_command("check -", input: source) == CommandResult { exit_code: 1, stdout: findings }
    expect run_command("check - -", input: source).exit_code == 2
  })
}

test "check plays each file as a session of its own, and exits with 0 if they agree"
    with scenarios {
  with_tool(() => {
    write_file("first", `paste "a"`)
    write_file("second", `type "b" undo`)
    write_file("third", "undo")
    expect run_command("check first second third")
      == CommandResult { stdout: "3 sessions: 0 differences accepted, 0 not.\n" }
  })
}

table BadFile | message: Str {
  late        | "late: line 1, column 10: a document can only be opened once, before any key"
  binary      | "binary: the session isn't UTF-8"
  missing     | `"missing": no such file or folder`
}

test "check names a file that's missing or bad, and prints nothing for the others" with scenarios {
  with_tool(() => {
    write_file("good", "paste \"a\" type \"b\" undo\n")
    write_file("late", "type \"a\" open \"b\"\n")
    write_file("binary", [0xff])
    for bad in BadFile.all {
      expect run_command("check good {bad.name}")
        == CommandResult { exit_code: 2, stderr: "undo-shadow: {bad.message}\n" }
    }

    expect run_command("check", input: "jump").stderr
      .starts_with("undo-shadow: -: line 1, column 1")
  })
}

test "check refuses an empty recording, by its name, and prints nothing for the others"
    with scenarios {
  with_tool(() => {
    write_file("letter", "paste \"a\" type \"b\" undo\n")
    write_file("monday", "\u{feff}# recording began\r\n\r\n  \r\n")
    expect run_command("check", input: "")
      == CommandResult { exit_code: 2, stderr: "undo-shadow: -: the session is empty\n" }
    expect run_command("check letter monday")
      == CommandResult { exit_code: 2, stderr: "undo-shadow: monday: the session is empty\n" }
  })
}

test "check passes a session with only an open or a limit" with scenarios {
  with_tool(() => {
    write_file("read", "open \"Dear Ann\"\n")
    write_file("small", "limit 5\n")
    expect run_command("check read small")
      == CommandResult { stdout: "2 sessions: 0 differences accepted, 0 not.\n" }
  })
}

table Filler | source: Str {
  space      | " "
  tab        | "\t"
  lf         | "\n"
  cr         | "\r"
  comment    | "# undo\n"
}

test "check passes a session that agrees only if it has a word, whatever is around that" (
  fillers: List<Filler>,
  has_mark: Bool,
) with scenarios {
  with_tool(() => {
    filler = fillers.map(piece => piece.source).join("")
    write_file("good", "undo")
    for word in ["", "#undo", "undo", `type ""`, `open ""`, "limit 72057594037927936"] {
      source = "{if has_mark { "\u{feff}" } else { "" }}{filler}{word}{filler}"
      write_file("recorded", source)
      for arguments in ["check", "check good -", "check recorded good"] {
        expect run_command(arguments, input: source).exit_code
          == if word is "" | "#undo" { 2 } else { 0 }
      }
    }
  })
}

test "check only counts an accepted difference, and the same one after trimming is separate"
    with scenarios {
  with_tool(() => {
    write_file("intended", "The old undo takes back less.\n")
    write_file(
      "letter",
      "open \"Dear \"\nclick 5 type \"Zoé\" undo\ntype \"A\" save undo type \"Bo\"\n",
    )
    write_file("small", "limit 1 type \"ab\" undo\n")
    findings = """
      letter:3:20: The old editor is marked as saved, and the new one isn't.
        keys: type "a" save undo type "a"
        old:  "a", cursor 1, saved
        new:  "a", cursor 1

      small:1:19: After trimming, the old undo takes back less.
        keys: limit 0 type "aa" undo
        old:  "a", cursor 1
        new:  "", cursor 0, saved

      2 sessions: 1 difference accepted, 2 not.

      """
    expect run_command("check --accept intended letter small")
      == CommandResult { exit_code: 1, stdout: findings }
  })
}

test "headings that were never seen are listed once, in order, and don't fail a check"
    with scenarios {
  with_tool(() => {
    text = "The two editors have different text."
    trimmed = "After trimming, the old undo takes back less."
    write_file("intended", "{trimmed}\nThe old undo takes back less.\n{text}\n{trimmed}")
    totals = """
      Accepted, but never seen: {trimmed}
      Accepted, but never seen: {text}
      1 session: 2 differences accepted, 0 not.

      """
    expect run_command("check --accept intended", input: `type "aé" undo `.repeat(2))
      == CommandResult { stdout: totals }
  })
}

test "accepting some kinds takes just those out of the report" with scenarios {
  with_tool(() => {
    source = `type "aé" undo paste "a" type "b" undo left delete undo type "aé" undo`
    all = run_command("check", input: source).stdout
    reports = all.split_text("\n\n").list()[..4]
    headings = reports.map(text => text.lines()[0].cut(' ').1 else panic("it has a place"))
    for choice in 0..8 {
      listed = [0, 1, 2].filter(at => ((choice >> at) & 1) == 1).map(at => headings[at])
      write_file("intended", listed.join("\n"))
      left = [0, 1, 2, 3].filter(at => not listed.has(headings[at])).map(at => "{reports[at]}\n\n")
      accepted = (4 - left.size).with_noun("difference", "differences")
      expect run_command("check --accept intended", input: source) == CommandResult {
        exit_code: if choice == 7 { 0 } else { 1 },
        stdout: "{left.join("")}1 session: {accepted} accepted, {left.size} not.\n",
      }
    }
  })
}

test "composing's differences are accepted by a heading that other keys share" with scenarios {
  with_tool(() => {
    write_file("intended", "The old undo takes back less.\n")
    write_file("letter", "type \"cafe\" compose \"é\" undo\ntype \"ne\" compose \"é\" undo\n")
    expect run_command("check --accept intended letter")
      == CommandResult { stdout: "1 session: 2 differences accepted, 0 not.\n" }
  })
}

test "a difference that only trimming causes isn't accepted by the heading without it"
    with scenarios {
  with_tool(() => {
    write_file("intended", "The old undo takes back less.\n")
    source = `limit 8 open "une re" type "Vive" click 10 compose "é" type "volution" undo`
    findings = """
      -:1:72: After trimming, the old undo takes back less.
        keys: limit 0 type "aa" undo
        old:  "a", cursor 1
        new:  "", cursor 0, saved

      Accepted, but never seen: The old undo takes back less.
      1 session: 0 differences accepted, 1 not.

      """
    expect run_command("check --accept intended", input: source)
      == CommandResult { exit_code: 1, stdout: findings }
  })
}

test "any heading begins with After trimming if the limit is the cause, and not just for having one"
    with scenarios {
  with_tool(() => {
    lines = [
      "After trimming, the selection is different after undo.",
      "After trimming, the old editor is marked as saved, and the new one isn't.",
      "The old undo takes back less.",
    ]
    write_file("intended", lines.join("\n"))
    write_file("moved", `limit 1 type "a" left type "b" undo undo delete undo`)
    write_file("saved", `limit 1 type "Hi " save undo undo backspace`)
    write_file("accent", `limit 1 type "Zoé" undo`)
    expect run_command("check --accept intended moved saved accent")
      == CommandResult { stdout: "3 sessions: 3 differences accepted, 0 not.\n" }
  })
}

test "check refuses a list of headings that's missing or bad" with scenarios {
  with_tool(() => {
    write_file("binary", ['#', '\r', 0xff])
    expect run_command("check --accept binary", input: "undo") == CommandResult {
      exit_code: 2,
      stderr: "undo-shadow: binary: line 2: expected a heading, exactly as a report prints it\n",
    }

    expect run_command("check --accept missing", input: "undo") == CommandResult {
      exit_code: 2,
      stderr: "undo-shadow: \"missing\": no such file or folder\n",
    }
  })
}

test "check plays its files in order, with standard input among them and one named twice"
    with scenarios {
  with_tool(() => {
    write_file("jump", `type "ab" left right type "c" undo`)
    write_file("switch", `paste "aa" left backspace delete undo`)
    write_file("redo", `type "ab" left undo redo`)
    findings = """
      jump:1:31: The old undo takes back more, going past a cursor jump.
        keys: type "a" left right type "a" undo
        old:  "", cursor 0, saved
        new:  "a", cursor 1

      -:1:25: The old undo takes back more, going past a save.
        keys: type "a" save type "a" undo
        old:  "", cursor 0
        new:  "a", cursor 1, saved

      switch:1:34: The old undo takes back more, going past a switch to another kind of edit.
        keys: paste "aa" left backspace delete undo
        old:  "aa", cursor 1
        new:  "a", cursor 0

      redo:1:21: The selection is different after redo.
        keys: type "a" left undo redo
        old:  "a", cursor 1
        new:  "a", cursor 0

      jump:1:31: The old undo takes back more, going past a cursor jump.
        keys: type "a" left right type "a" undo
        old:  "", cursor 0, saved
        new:  "a", cursor 1

      5 sessions: 0 differences accepted, 5 not.

      """
    expect run_command("check jump - switch redo jump", input: `type "ab" save type "c" undo`)
      == CommandResult { exit_code: 1, stdout: findings }
  })
}

test "check reports the rarer headings, and an example that it can't cut to eight keys"
    with scenarios {
  with_tool(() => {
    write_file("nothing", `limit 3 type "ab c" undo undo`)
    write_file(
      "long",
      `limit 2 type "a" left type "a" right backspace backspace undo undo type "a" right save type "a" undo`,
    )
    write_file("mark", `type "日" shift-left type "日" save type "a" undo`)
    findings = """
      nothing:1:26: After trimming, the old undo takes back more, where the new one has nothing left.
        keys: limit 2 type "aa " undo undo
        old:  "a", cursor 1
        new:  "aa", cursor 2

      long:1:97: After trimming, the old undo takes back more, going past a save.
        keys: limit 2 type "a" left type "a" right backspace backspace undo undo type "a" right save type "a" undo
        old:  "aa", cursor 2
        new:  "aaa", cursor 3, saved

      mark:1:44: The new editor is marked as saved, and the old one isn't.
        keys: type "日" shift-left type "日" save type "a" undo
        old:  "日", cursor 1
        new:  "日", cursor 1, saved

      3 sessions: 0 differences accepted, 3 not.

      """
    expect run_command("check nothing long mark")
      == CommandResult { exit_code: 1, stdout: findings }
  })
}

test "check types or pastes in place of other keys, if an example would be too long"
    with scenarios {
  with_tool(() => {
    write_file("pasted", `type "aa" left compose "a" right compose "a" compose "a" undo undo`)
    write_file("waits", `limit 3 type "aaa" compose "a" wait 1s wait 1s type "a" undo save undo`)
    write_file("typed", `limit 3 type "aaa" compose "a" left left left compose "a" undo undo`)
    findings = """
      pasted:1:63: The selection is different after undo.
        keys: paste "aa" left compose "a" right compose "a" compose "a" undo undo
        old:  "aa", cursor 2
        new:  "aa", cursor 1

      waits:1:67: After trimming, the new editor is marked as saved, and the old one isn't.
        keys: limit 3 type "aaa" compose "a" paste "a" undo save undo
        old:  "aaa", cursor 3
        new:  "aaa", cursor 3, saved

      typed:1:64: After trimming, the selection is different after undo.
        keys: limit 3 type "aaa" compose "a" left type "a" undo undo
        old:  "aaa", cursor 3
        new:  "aaa", cursor 2

      3 sessions: 0 differences accepted, 3 not.

      """
    expect run_command("check pasted waits typed")
      == CommandResult { exit_code: 1, stdout: findings }
  })
}
