// Runs `undo-shadow search`.
import server/scenarios { CommandResult, run_command, write_file }
import ../main { with_tool }

test "search prints each kind of disagreement, and a total" with scenarios {
  with_tool(() => {
    findings = """
      The old undo takes back more, going past a word ending.
        keys: type "本 " undo
        old:  "", cursor 0, saved
        new:  "本", cursor 1
        from: 1 session

      The old editor is marked as saved, and the new one isn't.
        keys: type "a " save undo backspace
        old:  "", cursor 0, saved
        new:  "", cursor 0
        from: 1 session

      The editors disagreed in 2 of 3 sessions, in 2 ways.

      """
    expect run_command("search --seed 2 --sessions 3")
      == CommandResult { exit_code: 1, stdout: findings }

    // One key is too few to undo anything.
    expect run_command("search --sessions 20 --keys 1")
      == CommandResult { stdout: "The editors agreed throughout 20 sessions.\n" }
    expect run_command("search --sessions 0").exit_code == 2
  })
}

test "a search finds a disagreement that comes after the default number of keys" with scenarios {
  with_tool(() => {
    findings = """
      The old undo takes back less.
        keys: type "aé" undo
        old:  "a", cursor 1
        new:  "", cursor 0, saved
        from: 1 session

      The editors disagreed in 1 of 1 session, in 1 way.

      """
    expect run_command("search --seed 3 --sessions 1 --keys 80")
      == CommandResult { exit_code: 1, stdout: findings }
  })
}

test "a search finds a disagreement that comes after the default number of sessions"
    with scenarios {
  with_tool(() => {
    findings = """
      The old undo takes back more, going past the edge of a paste.
        keys: paste "a" type "a" undo
        old:  "", cursor 0, saved
        new:  "a", cursor 1
        from: 1 session

      The editors disagreed in 1 of 2,000 sessions, in 1 way.

      """
    expect run_command("search --sessions 2000 --keys 3")
      == CommandResult { exit_code: 1, stdout: findings }
  })
}

test "a search refuses more than a million keys" with scenarios {
  with_tool(() => {
    result = run_command("search --sessions 1 --keys 1000001")
    expect result.exit_code == 2 and result.stdout == "" and result.stderr.contains("--keys")
  })
}

test "any number of keys outside 1 to 1,000,000 is refused" (excess: u64) with scenarios {
  with_tool(() => {
    for keys in [1_000_001 + i128(excess), -i128(excess), 1 << 56] {
      result = run_command("search --sessions 1 --keys {keys}")
      expect result.exit_code == 2 and result.stdout == "" and result.stderr.contains("--keys")
    }
  })
}

test "the help gives the limit on keys" with scenarios {
  with_tool(() => {
    expect run_command("--help").stdout.contains("--keys can be at most 1,000,000")
    expect run_command("search --help").stdout.contains("keys each one has (1 to 1000000)")
  })
}

test "a search with --accept finds a difference behind an accepted one" with scenarios {
  with_tool(() => {
    write_file("intended", "The old undo takes back more, going past a word ending.\n")
    findings = """
      The old undo takes back more, going past the edge of a paste.
        keys: paste "a" type "a" undo
        old:  "", cursor 0, saved
        new:  "a", cursor 1
        from: 1 session

      3 sessions: 3 differences accepted, 2 not.

      """
    expect run_command("search --seed 395 --sessions 3 --accept intended")
      == CommandResult { exit_code: 1, stdout: findings }
  })
}

test "the default search passes when its twelve kinds are accepted" with scenarios {
  set_time_limit(300s)
  with_tool(() => {
    lines = [
      "\u{feff}# What we intend",
      "",
      "  The two editors have different text.  # just in case\rThe old undo takes back more, going past a word ending.",
      "The selection is different after undo.",
      "The old undo takes back less.",
      "The old undo takes back more, going past the edge of a paste.",
      "The old editor is marked as saved, and the new one isn't.",
      "The old undo takes back more, going past a save.",
      "After trimming, the old undo takes back more, where the new one has nothing left.",
      "After trimming, the old undo takes back less.",
      "The selection is different after redo.",
      "The old undo takes back more, going past a pause.",
      "The old undo takes back more, going past a switch to another kind of edit.",
      "The old undo takes back more, going past a cursor jump.",
      "The two editors have different text.",
    ]
    write_file("intended", lines.join("\r\n"))
    totals = """
      Accepted, but never seen: The two editors have different text.
      1,000 sessions: 914 differences accepted, 0 not.

      """
    expect run_command("search --accept intended") == CommandResult { stdout: totals }
  })
}

test "a search refuses a line that's only part of a heading" with scenarios {
  with_tool(() => {
    write_file("intended", "The old undo takes back less.\nThe old undo takes back more.\n")
    expect run_command("search --accept intended") == CommandResult {
      exit_code: 2,
      stderr: "undo-shadow: intended: line 2: expected a heading, exactly as a report prints it\n",
    }
  })
}
