// These tests run the real main on a simulated machine, with the real C code. They cover what the
// commands share, which is reading sessions and options. Each command has its own in commands/.
import server/scenarios { CommandResult, run_command, write_file }

pub fn with_tool(scene: fn()) { scenarios.run(main, autostart: false, scene) }

test "a comment doesn't hide the keys after it when lines end in a lone CR" with scenarios {
  with_tool(() => {
    write_file("session", "# from the bug report\rtype \"a\" save\rundo # once\rtype \"b\"\r")
    finding = """
      The old editor is marked as saved, and the new one isn't.
        keys: type "a" save undo type "a"
        old:  "a", cursor 1, saved
        new:  "a", cursor 1

      """
    expect run_command("reduce session") == CommandResult { exit_code: 1, stdout: finding }
  })
}

test "a file or standard input may begin with a byte order mark" with scenarios {
  with_tool(() => {
    source = "\u{feff}limit 9\r\ntype \"a\"\r\nundo\r\n"
    table = """
        key       old                  new
        type "a"  "a", cursor 1        "a", cursor 1
        undo      "", cursor 0, saved  "", cursor 0, saved

      """
    write_file("session", source)
    expect run_command("replay session") == CommandResult { stdout: table }
    expect run_command("replay", input: source) == CommandResult { stdout: table }
  })
}

test "a session that can't be read exits with 2" with scenarios {
  with_tool(() => {
    write_file("binary", [0xff])
    expect run_command("replay missing") == CommandResult {
      exit_code: 2,
      stderr: "undo-shadow: \"missing\": no such file or folder\n",
    }

    expect run_command("replay binary")
      == CommandResult { exit_code: 2, stderr: "undo-shadow: the session isn't UTF-8\n" }
    expect run_command("replay", input: "undo\n  limit 3") == CommandResult {
      exit_code: 2,
      stderr: "undo-shadow: line 2, column 3: a limit has to come first\n",
    }
  })
}

test "composing two characters is refused, with its line and column" with scenarios {
  with_tool(() => {
    expect run_command("replay", input: "type \"e\"\ncompose \"ab\"\n") == CommandResult {
      exit_code: 2,
      stderr: "undo-shadow: line 2, column 9: expected exactly one character\n",
    }
  })
}

test "replay and reduce take an empty session" with scenarios {
  with_tool(() => {
    expect run_command("replay", input: "") == CommandResult { stdout: "  key  old  new\n" }
    expect run_command("reduce", input: "# nothing")
      == CommandResult { stdout: "The editors agree after every key.\n" }
  })
}

table Repeat | arguments: Str                                | option: Str {
  accept     | "check --accept team --accept mine"           | "--accept"
  missing    | "check --accept missing - --accept=mine"      | "--accept"
  searched   | "search --keys 1 --accept team --accept team" | "--accept"
  seed       | "search --seed 1 --keys 1 --seed 1"           | "--seed"
  sessions   | "search --sessions 1 --sessions=2"            | "--sessions"
  keys       | "search --keys=1 --keys 2"                    | "--keys"
}

test "an option that's given twice is refused, by its name" with scenarios {
  with_tool(() => {
    write_file("team", "The old undo takes back less.\n")
    write_file("mine", "The old undo takes back more, going past a pause.\n")
    for repeat in Repeat.all {
      expect run_command(repeat.arguments, input: `type "a" wait 1s type "b" undo`)
        == CommandResult {
          exit_code: 2,
          stderr: "undo-shadow: {repeat.option} was given twice (see --help)\n",
        }
    }
  })
}
