// These tests run the real main on a simulated machine, with the real C code.
import server/scenarios { CommandResult, run_command, write_file }

fn with_tool(scene: fn()) { scenarios.run(main, autostart: false, scene) }

test "replay marks the keys after which the editors differ" with scenarios {
  with_tool(() => {
    table = """
         key       old                   new
         type "a"  "a", cursor 1         "a", cursor 1
         save      "a", cursor 1, saved  "a", cursor 1, saved
         undo      "", cursor 0          "", cursor 0
      !  type "b"  "b", cursor 1, saved  "b", cursor 1

      """
    expect run_command("replay", input: `type "a" save undo type "b"`)
      == CommandResult { exit_code: 1, stdout: table }
  })
}

test "replay reads a file, shows the text near the cursor, and exits with 0 if they agree"
    with scenarios {
  with_tool(() => {
    write_file("session", "paste \"{"abcdefghij".repeat(5)}\" select 0 25")
    result = run_command("replay session")
    expect result.exit_code == 0
    expect result.stdout.contains(
      `paste "abcdefghijabcdefghij"…  …"abcdefghijabcdefghij", cursor 50`
    )
    expect result.stdout.ends_with("…\"{"fghijabcde".repeat(4)}\"…, selected 0 to 25\n")
  })
}

test "replay starts in the opened document, which has no row and can't be undone" with scenarios {
  with_tool(() => {
    source = `limit 2 open "Dear Ann" undo click 8 type ", " undo click 0 delete undo`
    table = """
         key       old                          new
         undo      "Dear Ann", cursor 0, saved  "Dear Ann", cursor 0, saved
         click 8   "Dear Ann", cursor 8, saved  "Dear Ann", cursor 8, saved
         type ","  "Dear Ann,", cursor 9        "Dear Ann,", cursor 9
         type " "  "Dear Ann, ", cursor 10      "Dear Ann, ", cursor 10
         undo      "Dear Ann", cursor 8, saved  "Dear Ann", cursor 8, saved
         click 0   "Dear Ann", cursor 0, saved  "Dear Ann", cursor 0, saved
         delete    "ear Ann", cursor 0          "ear Ann", cursor 0
      !  undo      "Dear Ann", cursor 1, saved  "Dear Ann", cursor 0, saved

      """
    expect run_command("replay", input: source) == CommandResult { exit_code: 1, stdout: table }
  })
}

test "undo stops before each Han letter that was typed" with scenarios {
  with_tool(() => {
    table = """
         key        old                         new
         type "東"  "東", cursor 1              "東", cursor 1
         type "京"  "東京", cursor 2            "東京", cursor 2
         type "に"  "東京に", cursor 3          "東京に", cursor 3
         type "行"  "東京に行", cursor 4        "東京に行", cursor 4
         type "く"  "東京に行く", cursor 5      "東京に行く", cursor 5
         type "、"  "東京に行く、", cursor 6    "東京に行く、", cursor 6
         type "私"  "東京に行く、私", cursor 7  "東京に行く、私", cursor 7
      !  undo       "", cursor 0, saved         "東京に行く", cursor 5
      !  undo       "", cursor 0, saved         "東京に", cursor 3
      !  undo       "", cursor 0, saved         "東", cursor 1
         undo       "", cursor 0, saved         "", cursor 0, saved

      """
    expect run_command("replay", input: `type "東京に行く、私" undo undo undo undo`)
      == CommandResult { exit_code: 1, stdout: table }
  })
}

test "undo stops before each Han letter that was backspaced" with scenarios {
  with_tool(() => {
    table = """
         key              old                  new
         paste "a日の本"  "a日の本", cursor 4  "a日の本", cursor 4
         backspace        "a日の", cursor 3    "a日の", cursor 3
         backspace        "a日", cursor 2      "a日", cursor 2
         backspace        "a", cursor 1        "a", cursor 1
         backspace        "", cursor 0         "", cursor 0
      !  undo             "a日の本", cursor 4  "a", cursor 1
      !  undo             "", cursor 0, saved  "a日の", cursor 3

      """
    expect run_command(
      "replay",
      input: `paste "a日の本" backspace backspace backspace backspace undo undo`,
    ) == CommandResult { exit_code: 1, stdout: table }
  })
}

test "left goes to the start of a selection that was dragged backward" with scenarios {
  with_tool(() => {
    table = """
        key          old                     new
        paste "abc"  "abc", cursor 3         "abc", cursor 3
        select 3 1   "abc", selected 3 to 1  "abc", selected 3 to 1
        left         "abc", cursor 1         "abc", cursor 1

      """
    expect run_command("replay", input: `paste "abc" select 3 1 left`)
      == CommandResult { stdout: table }
  })
}

test "reduce prints a short session, or says that there's nothing to reduce" with scenarios {
  with_tool(() => {
    finding = """
      The old undo takes back more, going past the edge of a paste.
        keys: paste "a" type "a" undo
        old:  "", cursor 0, saved
        new:  "a", cursor 1

      """
    expect run_command("reduce", input: `type "See " paste "page" type "s 4-7" undo undo undo`)
      == CommandResult { exit_code: 1, stdout: finding }
    expect run_command("reduce", input: `type "one two" undo`)
      == CommandResult { stdout: "The editors agree after every key.\n" }
  })
}

test "reduce cuts the opened text down" with scenarios {
  with_tool(() => {
    finding = """
      The selection is different after undo.
        keys: open "a" delete undo
        old:  "a", cursor 1, saved
        new:  "a", cursor 0, saved

      """
    expect run_command("reduce", input: `open "Dear Ann, thanks" click 8 delete undo`)
      == CommandResult { exit_code: 1, stdout: finding }
  })
}

test "a comment doesn't hide the keys after it when lines end in a lone CR" with scenarios {
  with_tool(() => {
    write_file("session", "# from the bug report\rtype \"a\" save\rundo # once\rtype \"b\"\r")
    finding = """
      The old editor is marked as saved, and the new one isn't.
        keys: type "a" save undo type "a"
        old:  "a", cursor 1, saved
        new:  "a", cursor 1

      """
    expect run_command("reduce session") == CommandResult { exit_code: 1, stdout: finding }
  })
}

test "a file or standard input may begin with a byte order mark" with scenarios {
  with_tool(() => {
    source = "\u{feff}limit 9\r\ntype \"a\"\r\nundo\r\n"
    table = """
        key       old                  new
        type "a"  "a", cursor 1        "a", cursor 1
        undo      "", cursor 0, saved  "", cursor 0, saved

      """
    write_file("session", source)
    expect run_command("replay session") == CommandResult { stdout: table }
    expect run_command("replay", input: source) == CommandResult { stdout: table }
  })
}

test "a session that can't be read exits with 2" with scenarios {
  with_tool(() => {
    write_file("binary", [0xff])
    expect run_command("replay missing") == CommandResult {
      exit_code: 2,
      stderr: "undo-shadow: \"missing\": no such file or folder\n",
    }

    expect run_command("replay binary")
      == CommandResult { exit_code: 2, stderr: "undo-shadow: the session isn't UTF-8\n" }
    expect run_command("replay", input: "undo\n  limit 3") == CommandResult {
      exit_code: 2,
      stderr: "undo-shadow: line 2, column 3: a limit has to come first\n",
    }
  })
}

test "search prints each kind of disagreement, and a total" with scenarios {
  with_tool(() => {
    findings = """
      The old undo takes back more, going past a word ending.
        keys: type "本 " undo
        old:  "", cursor 0, saved
        new:  "本", cursor 1
        from: 1 session

      The old editor is marked as saved, and the new one isn't.
        keys: type "a " save undo backspace
        old:  "", cursor 0, saved
        new:  "", cursor 0
        from: 1 session

      The editors disagreed in 2 of 3 sessions, in 2 ways.

      """
    expect run_command("search --seed 2 --sessions 3")
      == CommandResult { exit_code: 1, stdout: findings }

    // One key is too few to undo anything.
    expect run_command("search --sessions 20 --keys 1")
      == CommandResult { stdout: "The editors agreed throughout 20 sessions.\n" }
    expect run_command("search --sessions 0").exit_code == 2
  })
}

test "a search refuses more than a million keys" with scenarios {
  with_tool(() => {
    result = run_command("search --sessions 1 --keys 1000001")
    expect result.exit_code == 2 and result.stdout == "" and result.stderr.contains("--keys")
  })
}

test "any number of keys outside 1 to 1,000,000 is refused" (excess: u64) with scenarios {
  with_tool(() => {
    for keys in [1_000_001 + i128(excess), -i128(excess), 1 << 56] {
      result = run_command("search --sessions 1 --keys {keys}")
      expect result.exit_code == 2 and result.stdout == "" and result.stderr.contains("--keys")
    }
  })
}

test "the help gives the limit on keys" with scenarios {
  with_tool(() => {
    expect run_command("--help").stdout.contains("--keys can be at most 1,000,000")
    expect run_command("search --help").stdout.contains("keys each one has (1 to 1000000)")
  })
}

test "a search finds a disagreement that comes after the default number of keys" with scenarios {
  with_tool(() => {
    findings = """
      The old undo takes back less.
        keys: type "aé" undo
        old:  "a", cursor 1
        new:  "", cursor 0, saved
        from: 1 session

      The editors disagreed in 1 of 1 session, in 1 way.

      """
    expect run_command("search --seed 3 --sessions 1 --keys 80")
      == CommandResult { exit_code: 1, stdout: findings }
  })
}

test "a search finds a disagreement that comes after the default number of sessions"
    with scenarios {
  with_tool(() => {
    findings = """
      The old undo takes back more, going past the edge of a paste.
        keys: paste "a" type "a" undo
        old:  "", cursor 0, saved
        new:  "a", cursor 1
        from: 1 session

      The editors disagreed in 1 of 2,000 sessions, in 1 way.

      """
    expect run_command("search --sessions 2000 --keys 3")
      == CommandResult { exit_code: 1, stdout: findings }
  })
}

test "check goes on after a difference, and gives the place of each" with scenarios {
  with_tool(() => {
    source = """
      wait 600ms paste "a" type "b" undo
      redo undo
      type "c" wait 1.5s type "d" undo

      """
    findings = """
      -:1:31: The old undo takes back more, going past the edge of a paste.
        keys: paste "a" type "a" undo
        old:  "", cursor 0, saved
        new:  "a", cursor 1

      -:3:29: The old undo takes back more, going past a pause.
        keys: type "a" wait 1s type "a" undo
        old:  "", cursor 0, saved
        new:  "a", cursor 1

      1 session: 0 differences accepted, 2 not.

      """
    expect run_command("check", input: source) == CommandResult { exit_code: 1, stdout: findings }
    expect run_command("check -", input: source) == CommandResult { exit_code: 1, stdout: findings }
    expect run_command("check - -", input: source).exit_code == 2
  })
}

test "check plays each file as a session of its own, and exits with 0 if they agree"
    with scenarios {
  with_tool(() => {
    write_file("first", `paste "a"`)
    write_file("second", `type "b" undo`)
    write_file("third", "undo")
    expect run_command("check first second third")
      == CommandResult { stdout: "3 sessions: 0 differences accepted, 0 not.\n" }
  })
}

table BadFile | message: Str {
  late        | "late: line 1, column 10: a document can only be opened once, before any key"
  binary      | "binary: the session isn't UTF-8"
  missing     | `"missing": no such file or folder`
}

test "check names a file that's missing or bad, and prints nothing for the others" with scenarios {
  with_tool(() => {
    write_file("good", "paste \"a\" type \"b\" undo\n")
    write_file("late", "type \"a\" open \"b\"\n")
    write_file("binary", [0xff])
    for bad in BadFile.all {
      expect run_command("check good {bad.name}")
        == CommandResult { exit_code: 2, stderr: "undo-shadow: {bad.message}\n" }
    }

    expect run_command("check", input: "jump").stderr
      .starts_with("undo-shadow: -: line 1, column 1")
  })
}

test "check only counts an accepted difference, and the same one after trimming is separate"
    with scenarios {
  with_tool(() => {
    write_file("intended", "The old undo takes back less.\n")
    write_file(
      "letter",
      "open \"Dear \"\nclick 5 type \"Zoé\" undo\ntype \"A\" save undo type \"Bo\"\n",
    )
    write_file("small", "limit 1 type \"ab\" undo\n")
    findings = """
      letter:3:20: The old editor is marked as saved, and the new one isn't.
        keys: type "a" save undo type "a"
        old:  "a", cursor 1, saved
        new:  "a", cursor 1

      small:1:19: After trimming, the old undo takes back less.
        keys: limit 0 type "aa" undo
        old:  "a", cursor 1
        new:  "", cursor 0, saved

      2 sessions: 1 difference accepted, 2 not.

      """
    expect run_command("check --accept intended letter small")
      == CommandResult { exit_code: 1, stdout: findings }
  })
}

test "headings that were never seen are listed once, in order, and don't fail a check"
    with scenarios {
  with_tool(() => {
    text = "The two editors have different text."
    trimmed = "After trimming, the old undo takes back less."
    write_file("intended", "{trimmed}\nThe old undo takes back less.\n{text}\n{trimmed}")
    ending = """
      Accepted, but never seen: {trimmed}
      Accepted, but never seen: {text}
      1 session: 2 differences accepted, 0 not.

      """
    expect run_command("check --accept intended", input: `type "aé" undo `.repeat(2))
      == CommandResult { stdout: ending }
  })
}

test "accepting some kinds takes just those out of the report" with scenarios {
  with_tool(() => {
    source = `type "aé" undo paste "a" type "b" undo left delete undo type "aé" undo`
    all = run_command("check", input: source).stdout
    reports = all.split_text("\n\n").list()[..4]
    headings = reports.map(text => text.lines()[0].cut(' ').1 else panic("it has a place"))
    for choice in 0..8 {
      listed = [0, 1, 2].filter(at => ((choice >> at) & 1) == 1).map(at => headings[at])
      write_file("intended", listed.join("\n"))
      left = [0, 1, 2, 3].filter(at => not listed.has(headings[at])).map(at => "{reports[at]}\n\n")
      accepted = (4 - left.size).with_noun("difference", "differences")
      expect run_command("check --accept intended", input: source) == CommandResult {
        exit_code: if choice == 7 { 0 } else { 1 },
        stdout: "{left.join("")}1 session: {accepted} accepted, {left.size} not.\n",
      }
    }
  })
}

test "check refuses a list of headings that's missing or bad" with scenarios {
  with_tool(() => {
    write_file("binary", ['#', '\r', 0xff])
    expect run_command("check --accept binary", input: "undo") == CommandResult {
      exit_code: 2,
      stderr: "undo-shadow: binary: line 2: expected a heading, exactly as a report prints it\n",
    }

    expect run_command("check --accept missing", input: "undo") == CommandResult {
      exit_code: 2,
      stderr: "undo-shadow: \"missing\": no such file or folder\n",
    }
  })
}

test "a search with --accept finds a difference behind an accepted one" with scenarios {
  with_tool(() => {
    write_file("intended", "The old undo takes back more, going past a word ending.\n")
    findings = """
      The old undo takes back more, going past the edge of a paste.
        keys: paste "a" type "a" undo
        old:  "", cursor 0, saved
        new:  "a", cursor 1
        from: 1 session

      3 sessions: 3 differences accepted, 2 not.

      """
    expect run_command("search --seed 395 --sessions 3 --accept intended")
      == CommandResult { exit_code: 1, stdout: findings }
  })
}

test "the default search passes when its twelve kinds are accepted" with scenarios {
  set_time_limit(300s)
  with_tool(() => {
    lines = [
      "\u{feff}# What we intend",
      "",
      "  The two editors have different text.  # just in case\rThe old undo takes back more, going past a word ending.",
      "The selection is different after undo.",
      "The old undo takes back less.",
      "The old undo takes back more, going past the edge of a paste.",
      "The old editor is marked as saved, and the new one isn't.",
      "The old undo takes back more, going past a save.",
      "After trimming, the old undo takes back more, where the new one has nothing left.",
      "After trimming, the old undo takes back less.",
      "The selection is different after redo.",
      "The old undo takes back more, going past a pause.",
      "The old undo takes back more, going past a switch to another kind of edit.",
      "The old undo takes back more, going past a cursor jump.",
      "The two editors have different text.",
    ]
    write_file("intended", lines.join("\r\n"))
    ending = """
      Accepted, but never seen: The two editors have different text.
      1,000 sessions: 914 differences accepted, 0 not.

      """
    expect run_command("search --accept intended") == CommandResult { stdout: ending }
  })
}

test "a search refuses a line that's only part of a heading" with scenarios {
  with_tool(() => {
    write_file("intended", "The old undo takes back less.\nThe old undo takes back more.\n")
    expect run_command("search --accept intended") == CommandResult {
      exit_code: 2,
      stderr: "undo-shadow: intended: line 2: expected a heading, exactly as a report prints it\n",
    }
  })
}

test "a composed accent is undone with its word" with scenarios {
  with_tool(() => {
    source = `type "cafe" compose "é" type "s" undo redo`
    table = """
         key          old                new
         type "c"     "c", cursor 1      "c", cursor 1
         type "a"     "ca", cursor 2     "ca", cursor 2
         type "f"     "caf", cursor 3    "caf", cursor 3
         type "e"     "cafe", cursor 4   "cafe", cursor 4
         compose "é"  "café", cursor 4   "café", cursor 4
         type "s"     "cafés", cursor 5  "cafés", cursor 5
      !  undo         "cafe", cursor 4   "", cursor 0, saved
         redo         "cafés", cursor 5  "cafés", cursor 5

      """
    expect run_command("replay", input: source) == CommandResult { exit_code: 1, stdout: table }
  })
}

test "a Korean syllable that's composed slowly is one step" with scenarios {
  with_tool(() => {
    source = `type "ㅎ" wait 600ms compose "하" wait 600ms compose "한" type " " undo undo`
    table = """
         key           old              new
         type "ㅎ"     "ㅎ", cursor 1   "ㅎ", cursor 1
         wait 600ms    "ㅎ", cursor 1   "ㅎ", cursor 1
         compose "하"  "하", cursor 1   "하", cursor 1
         wait 600ms    "하", cursor 1   "하", cursor 1
         compose "한"  "한", cursor 1   "한", cursor 1
         type " "      "한 ", cursor 2  "한 ", cursor 2
      !  undo          "하", cursor 1   "한", cursor 1
      !  undo          "ㅎ", cursor 1   "", cursor 0, saved

      """
    expect run_command("replay", input: source) == CommandResult { exit_code: 1, stdout: table }
  })
}

test "composing begins a step in an opened document, and types over a selection or at the start"
    with scenarios {
  with_tool(() => {
    source = `open "cafe" click 4 compose "é" type "s" undo compose "e" undo select 1 3 compose "à" click 0 compose "é"`
    table = """
        key          old                             new
        click 4      "cafe", cursor 4, saved         "cafe", cursor 4, saved
        compose "é"  "café", cursor 4                "café", cursor 4
        type "s"     "cafés", cursor 5               "cafés", cursor 5
        undo         "cafe", cursor 4, saved         "cafe", cursor 4, saved
        compose "e"  "cafe", cursor 4                "cafe", cursor 4
        undo         "cafe", cursor 4, saved         "cafe", cursor 4, saved
        select 1 3   "cafe", selected 1 to 3, saved  "cafe", selected 1 to 3, saved
        compose "à"  "càe", cursor 2                 "càe", cursor 2
        click 0      "càe", cursor 0                 "càe", cursor 0
        compose "é"  "écàe", cursor 1                "écàe", cursor 1

      """
    expect run_command("replay", input: source) == CommandResult { stdout: table }
  })
}

test "composing after a deletion begins a step" with scenarios {
  with_tool(() => {
    source = `type "nex" backspace compose "é" undo undo undo`
    table = """
        key          old                  new
        type "n"     "n", cursor 1        "n", cursor 1
        type "e"     "ne", cursor 2       "ne", cursor 2
        type "x"     "nex", cursor 3      "nex", cursor 3
        backspace    "ne", cursor 2       "ne", cursor 2
        compose "é"  "né", cursor 2       "né", cursor 2
        undo         "ne", cursor 2       "ne", cursor 2
        undo         "nex", cursor 3      "nex", cursor 3
        undo         "", cursor 0, saved  "", cursor 0, saved

      """
    expect run_command("replay", input: source) == CommandResult { stdout: table }
  })
}

test "the character that was composed over doesn't count against the limit" with scenarios {
  with_tool(() => {
    source = `limit 3 type "a e" compose "é" undo undo`
    table = """
         key          old              new
         type "a"     "a", cursor 1    "a", cursor 1
         type " "     "a ", cursor 2   "a ", cursor 2
         type "e"     "a e", cursor 3  "a e", cursor 3
         compose "é"  "a é", cursor 3  "a é", cursor 3
      !  undo         "a e", cursor 3  "a", cursor 1
      !  undo         "a ", cursor 2   "", cursor 0, saved

      """
    expect run_command("replay", input: source) == CommandResult { exit_code: 1, stdout: table }
  })
}

test "composing two characters is refused, with its line and column" with scenarios {
  with_tool(() => {
    expect run_command("replay", input: "type \"e\"\ncompose \"ab\"\n") == CommandResult {
      exit_code: 2,
      stderr: "undo-shadow: line 2, column 9: expected exactly one character\n",
    }
  })
}

test "reducing makes a composed character plain" with scenarios {
  with_tool(() => {
    finding = """
      The old undo takes back less.
        keys: type "a" compose "a" undo
        old:  "a", cursor 1
        new:  "", cursor 0, saved

      """
    expect run_command("reduce", input: `type "cafe" compose "\u{e9}" undo`)
      == CommandResult { exit_code: 1, stdout: finding }
  })
}

test "composing's differences are accepted by a heading that other keys share" with scenarios {
  with_tool(() => {
    write_file("intended", "The old undo takes back less.\n")
    write_file("letter", "type \"cafe\" compose \"é\" undo\ntype \"ne\" compose \"é\" undo\n")
    expect run_command("check --accept intended letter")
      == CommandResult { stdout: "1 session: 2 differences accepted, 0 not.\n" }
  })
}

test "a difference that only trimming causes isn't accepted by the heading without it"
    with scenarios {
  with_tool(() => {
    write_file("intended", "The old undo takes back less.\n")
    source = `limit 8 open "une re" type "Vive" click 10 compose "é" type "volution" undo`
    findings = """
      -:1:72: After trimming, the old undo takes back less.
        keys: limit 0 type "aa" undo
        old:  "a", cursor 1
        new:  "", cursor 0, saved

      Accepted, but never seen: The old undo takes back less.
      1 session: 0 differences accepted, 1 not.

      """
    expect run_command("check --accept intended", input: source)
      == CommandResult { exit_code: 1, stdout: findings }
  })
}

test "reduce keeps the limit of a session that agrees without it" with scenarios {
  with_tool(() => {
    finding = """
      After trimming, the old undo takes back less.
        keys: limit 0 type "aa" undo
        old:  "a", cursor 1
        new:  "", cursor 0, saved

      """
    source = `limit 8 open "un r" type "Vive" click 8 type "évolution" undo`
    expect run_command("reduce", input: source) == CommandResult { exit_code: 1, stdout: finding }
  })
}

test "any heading begins with After trimming if the limit is the cause, and not just for having one"
    with scenarios {
  with_tool(() => {
    lines = [
      "After trimming, the selection is different after undo.",
      "After trimming, the old editor is marked as saved, and the new one isn't.",
      "The old undo takes back less.",
    ]
    write_file("intended", lines.join("\n"))
    write_file("moved", `limit 1 type "a" left type "b" undo undo delete undo`)
    write_file("saved", `limit 1 type "Hi " save undo undo backspace`)
    write_file("accent", `limit 1 type "Zoé" undo`)
    expect run_command("check --accept intended moved saved accent")
      == CommandResult { stdout: "3 sessions: 3 differences accepted, 0 not.\n" }
  })
}

test "check refuses an empty recording, by its name, and prints nothing for the others"
    with scenarios {
  with_tool(() => {
    write_file("letter", "paste \"a\" type \"b\" undo\n")
    write_file("monday", "\u{feff}# recording began\r\n\r\n  \r\n")
    expect run_command("check", input: "")
      == CommandResult { exit_code: 2, stderr: "undo-shadow: -: the session is empty\n" }
    expect run_command("check letter monday")
      == CommandResult { exit_code: 2, stderr: "undo-shadow: monday: the session is empty\n" }
  })
}

test "check passes a session with only an open or a limit" with scenarios {
  with_tool(() => {
    write_file("read", "open \"Dear Ann\"\n")
    write_file("small", "limit 5\n")
    expect run_command("check read small")
      == CommandResult { stdout: "2 sessions: 0 differences accepted, 0 not.\n" }
  })
}

test "replay and reduce take an empty session" with scenarios {
  with_tool(() => {
    expect run_command("replay", input: "") == CommandResult { stdout: "  key  old  new\n" }
    expect run_command("reduce", input: "# nothing")
      == CommandResult { stdout: "The editors agree after every key.\n" }
  })
}

table Filler | source: Str {
  space      | " "
  tab        | "\t"
  lf         | "\n"
  cr         | "\r"
  comment    | "# undo\n"
}

test "check passes a session that agrees only if it has a word, whatever is around that" (
  fillers: List<Filler>,
  has_mark: Bool,
) with scenarios {
  with_tool(() => {
    filler = fillers.map(piece => piece.source).join("")
    write_file("good", "undo")
    for word in ["", "#undo", "undo", `type ""`, `open ""`, "limit 72057594037927936"] {
      source = "{if has_mark { "\u{feff}" } else { "" }}{filler}{word}{filler}"
      write_file("recorded", source)
      for arguments in ["check", "check good -", "check recorded good"] {
        expect run_command(arguments, input: source).exit_code
          == if word is "" | "#undo" { 2 } else { 0 }
      }
    }
  })
}

table Repeat | arguments: Str                                | option: Str {
  accept     | "check --accept team --accept mine"           | "--accept"
  missing    | "check --accept missing - --accept=mine"      | "--accept"
  searched   | "search --keys 1 --accept team --accept team" | "--accept"
  seed       | "search --seed 1 --keys 1 --seed 1"           | "--seed"
  sessions   | "search --sessions 1 --sessions=2"            | "--sessions"
  keys       | "search --keys=1 --keys 2"                    | "--keys"
}

test "an option that's given twice is refused, by its name" with scenarios {
  with_tool(() => {
    write_file("team", "The old undo takes back less.\n")
    write_file("mine", "The old undo takes back more, going past a pause.\n")
    for repeat in Repeat.all {
      expect run_command(repeat.arguments, input: `type "a" wait 1s type "b" undo`)
        == CommandResult {
          exit_code: 2,
          stderr: "undo-shadow: {repeat.option} was given twice (see --help)\n",
        }
    }
  })
}
