// Runs `undo-shadow reduce`.
import server/scenarios { CommandResult, run_command }
import ../main { with_tool }

test "reduce prints a short session, or says that there's nothing to reduce" with scenarios {
  with_tool(() => {
    finding = """
      The old undo takes back more, going past the edge of a paste.
        keys: paste "a" type "a" undo
        old:  "", cursor 0, saved
        new:  "a", cursor 1

      """
    expect run_command("reduce", input: `type "See " paste "page" type "s 4-7" undo undo undo`)
      == CommandResult { exit_code: 1, stdout: finding }
    expect run_command("reduce", input: `type "one two" undo`)
      == CommandResult { stdout: "The editors agree after every key.\n" }
  })
}

test "reduce cuts the opened text down" with scenarios {
  with_tool(() => {
    finding = """
      The selection is different after undo.
        keys: open "a" delete undo
        old:  "a", cursor 1, saved
        new:  "a", cursor 0, saved

      """
    expect run_command("reduce", input: `open "Dear Ann, thanks" click 8 delete undo`)
      == CommandResult { exit_code: 1, stdout: finding }
  })
}

test "reducing makes a composed character plain" with scenarios {
  with_tool(() => {
    finding = """
      The old undo takes back less.
        keys: type "a" compose "a" undo
        old:  "a", cursor 1
        new:  "", cursor 0, saved

      """
    expect run_command("reduce", input: `type "cafe" compose "\u{e9}" undo`)
      == CommandResult { exit_code: 1, stdout: finding }
  })
}

test "reduce keeps the limit of a session that agrees without it" with scenarios {
  with_tool(() => {
    finding = """
      After trimming, the old undo takes back less.
        keys: limit 0 type "aa" undo
        old:  "a", cursor 1
        new:  "", cursor 0, saved

      """
    source = `limit 8 open "un r" type "Vive" click 8 type "évolution" undo`
    expect run_command("reduce", input: source) == CommandResult { exit_code: 1, stdout: finding }
  })
}

test "reduce drops a long word along with the arrows that cross it" with scenarios {
  with_tool(() => {
    source = "type \"{"b".repeat(120)}a \" click 0 {"right ".repeat(120)}delete delete undo"
    finding = """
      The old undo takes back more, going past a word ending.
        keys: paste "a " click 0 delete delete undo
        old:  "a ", cursor 1
        new:  " ", cursor 0

      """
    expect run_command("reduce", input: source) == CommandResult { exit_code: 1, stdout: finding }
  })
}
