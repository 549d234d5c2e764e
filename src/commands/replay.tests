// Runs `undo-shadow replay`.
import server/scenarios { CommandResult, run_command, write_file }
import ../main { with_tool }

test "replay marks the keys after which the editors differ" with scenarios {
  with_tool(() => {
    table = """
         key       old                   new
         type "a"  "a", cursor 1         "a", cursor 1
         save      "a", cursor 1, saved  "a", cursor 1, saved
         undo      "", cursor 0          "", cursor 0
      !  type "b"  "b", cursor 1, saved  "b", cursor 1

      """
    expect run_command("replay", input: `type "a" save undo type "b"`)
      == CommandResult { exit_code: 1, stdout: table }
  })
}

test "replay reads a file, shows the text near the cursor, and exits with 0 if they agree"
    with scenarios {
  with_tool(() => {
    write_file("session", "paste \"{"abcdefghij".repeat(5)}\" select 0 25")
    result = run_command("replay session")
    expect result.exit_code == 0
    expect result.stdout.contains(
      `paste "abcdefghijabcdefghij"…  …"abcdefghijabcdefghij", cursor 50`
    )
    expect result.stdout.ends_with("…\"{"fghijabcde".repeat(4)}\"…, selected 0 to 25\n")
  })
}

test "replay starts in the opened document, which has no row and can't be undone" with scenarios {
  with_tool(() => {
    source = `limit 2 open "Dear Ann" undo click 8 type ", " undo click 0 delete undo`
    table = """
         key       old                          new
         undo      "Dear Ann", cursor 0, saved  "Dear Ann", cursor 0, saved
         click 8   "Dear Ann", cursor 8, saved  "Dear Ann", cursor 8, saved
         type ","  "Dear Ann,", cursor 9        "Dear Ann,", cursor 9
         type " "  "Dear Ann, ", cursor 10      "Dear Ann, ", cursor 10
         undo      "Dear Ann", cursor 8, saved  "Dear Ann", cursor 8, saved
         click 0   "Dear Ann", cursor 0, saved  "Dear Ann", cursor 0, saved
         delete    "ear Ann", cursor 0          "ear Ann", cursor 0
      !  undo      "Dear Ann", cursor 1, saved  "Dear Ann", cursor 0, saved

      """
    expect run_command("replay", input: source) == CommandResult { exit_code: 1, stdout: table }
  })
}

test "left goes to the start of a selection that was dragged backward" with scenarios {
  with_tool(() => {
    table = """
        key          old                     new
        paste "abc"  "abc", cursor 3         "abc", cursor 3
        select 3 1   "abc", selected 3 to 1  "abc", selected 3 to 1
        left         "abc", cursor 1         "abc", cursor 1

      """
    expect run_command("replay", input: `paste "abc" select 3 1 left`)
      == CommandResult { stdout: table }
  })
}

test "undo stops before each Han letter that was typed" with scenarios {
  with_tool(() => {
    table = """
         key        old                         new
         type "東"  "東", cursor 1              "東", cursor 1
         type "京"  "東京", cursor 2            "東京", cursor 2
         type "に"  "東京に", cursor 3          "東京に", cursor 3
         type "行"  "東京に行", cursor 4        "東京に行", cursor 4
         type "く"  "東京に行く", cursor 5      "東京に行く", cursor 5
         type "、"  "東京に行く、", cursor 6    "東京に行く、", cursor 6
         type "私"  "東京に行く、私", cursor 7  "東京に行く、私", cursor 7
      !  undo       "", cursor 0, saved         "東京に行く", cursor 5
      !  undo       "", cursor 0, saved         "東京に", cursor 3
      !  undo       "", cursor 0, saved         "東", cursor 1
         undo       "", cursor 0, saved         "", cursor 0, saved

      """
    expect run_command("replay", input: `type "東京に行く、私" undo undo undo undo`)
      == CommandResult { exit_code: 1, stdout: table }
  })
}

test "undo stops before each Han letter that was backspaced" with scenarios {
  with_tool(() => {
    table = """
         key              old                  new
         paste "a日の本"  "a日の本", cursor 4  "a日の本", cursor 4
         backspace        "a日の", cursor 3    "a日の", cursor 3
         backspace        "a日", cursor 2      "a日", cursor 2
         backspace        "a", cursor 1        "a", cursor 1
         backspace        "", cursor 0         "", cursor 0
      !  undo             "a日の本", cursor 4  "a", cursor 1
      !  undo             "", cursor 0, saved  "a日の", cursor 3

      """
    expect run_command(
      "replay",
      input: `paste "a日の本" backspace backspace backspace backspace undo undo`,
    ) == CommandResult { exit_code: 1, stdout: table }
  })
}

test "a composed accent is undone with its word" with scenarios {
  with_tool(() => {
    source = `type "cafe" compose "é" type "s" undo redo`
    table = """
         key          old                new
         type "c"     "c", cursor 1      "c", cursor 1
         type "a"     "ca", cursor 2     "ca", cursor 2
         type "f"     "caf", cursor 3    "caf", cursor 3
         type "e"     "cafe", cursor 4   "cafe", cursor 4
         compose "é"  "café", cursor 4   "café", cursor 4
         type "s"     "cafés", cursor 5  "cafés", cursor 5
      !  undo         "cafe", cursor 4   "", cursor 0, saved
         redo         "cafés", cursor 5  "cafés", cursor 5

      """
    expect run_command("replay", input: source) == CommandResult { exit_code: 1, stdout: table }
  })
}

test "a Korean syllable that's composed slowly is one step" with scenarios {
  with_tool(() => {
    source = `type "ㅎ" wait 600ms compose "하" wait 600ms compose "한" type " " undo undo`
    table = """
         key           old              new
         type "ㅎ"     "ㅎ", cursor 1   "ㅎ", cursor 1
         wait 600ms    "ㅎ", cursor 1   "ㅎ", cursor 1
         compose "하"  "하", cursor 1   "하", cursor 1
         wait 600ms    "하", cursor 1   "하", cursor 1
         compose "한"  "한", cursor 1   "한", cursor 1
         type " "      "한 ", cursor 2  "한 ", cursor 2
      !  undo          "하", cursor 1   "한", cursor 1
      !  undo          "ㅎ", cursor 1   "", cursor 0, saved

      """
    expect run_command("replay", input: source) == CommandResult { exit_code: 1, stdout: table }
  })
}

test "composing begins a step in an opened document, and types over a selection or at the start"
    with scenarios {
  with_tool(() => {
    source = `open "cafe" click 4 compose "é" type "s" undo compose "e" undo select 1 3 compose "à" click 0 compose "é"`
    table = """
        key          old                             new
        click 4      "cafe", cursor 4, saved         "cafe", cursor 4, saved
        compose "é"  "café", cursor 4                "café", cursor 4
        type "s"     "cafés", cursor 5               "cafés", cursor 5
        undo         "cafe", cursor 4, saved         "cafe", cursor 4, saved
        compose "e"  "cafe", cursor 4                "cafe", cursor 4
        undo         "cafe", cursor 4, saved         "cafe", cursor 4, saved
        select 1 3   "cafe", selected 1 to 3, saved  "cafe", selected 1 to 3, saved
        compose "à"  "càe", cursor 2                 "càe", cursor 2
        click 0      "càe", cursor 0                 "càe", cursor 0
        compose "é"  "écàe", cursor 1                "écàe", cursor 1

      """
    expect run_command("replay", input: source) == CommandResult { stdout: table }
  })
}

test "composing after a deletion begins a step" with scenarios {
  with_tool(() => {
    source = `type "nex" backspace compose "é" undo undo undo`
    table = """
        key          old                  new
        type "n"     "n", cursor 1        "n", cursor 1
        type "e"     "ne", cursor 2       "ne", cursor 2
        type "x"     "nex", cursor 3      "nex", cursor 3
        backspace    "ne", cursor 2       "ne", cursor 2
        compose "é"  "né", cursor 2       "né", cursor 2
        undo         "ne", cursor 2       "ne", cursor 2
        undo         "nex", cursor 3      "nex", cursor 3
        undo         "", cursor 0, saved  "", cursor 0, saved

      """
    expect run_command("replay", input: source) == CommandResult { stdout: table }
  })
}

test "the character that was composed over doesn't count against the limit" with scenarios {
  with_tool(() => {
    source = `limit 3 type "a e" compose "é" undo undo`
    table = """
         key          old              new
         type "a"     "a", cursor 1    "a", cursor 1
         type " "     "a ", cursor 2   "a ", cursor 2
         type "e"     "a e", cursor 3  "a e", cursor 3
         compose "é"  "a é", cursor 3  "a é", cursor 3
      !  undo         "a e", cursor 3  "a", cursor 1
      !  undo         "a ", cursor 2   "", cursor 0, saved

      """
    expect run_command("replay", input: source) == CommandResult { exit_code: 1, stdout: table }
  })
}

test "replay cuts a long paste short, and escapes the text that it shows" with scenarios {
  with_tool(() => {
    source = `paste "Dear Ann,\n\tthe \"report\" is due on Friday." click 99 paste "" select 10 11 shift-right right delete undo`
    table = """
         key                               old                                                         new
         paste "Dear Ann,\\n\\tthe \\"repo"…  …"t\\" is due on Friday.", cursor 41                         …"t\\" is due on Friday.", cursor 41
         click 99                          …"t\\" is due on Friday.", cursor 41                         …"t\\" is due on Friday.", cursor 41
         paste ""                          …"t\\" is due on Friday.", cursor 41                         …"t\\" is due on Friday.", cursor 41
         select 10 11                      "Dear Ann,\\n\\tthe \\"report\\" is due "…, selected 10 to 11   "Dear Ann,\\n\\tthe \\"report\\" is due "…, selected 10 to 11
         shift-right                       "Dear Ann,\\n\\tthe \\"report\\" is due o"…, selected 10 to 12  "Dear Ann,\\n\\tthe \\"report\\" is due o"…, selected 10 to 12
         right                             "Dear Ann,\\n\\tthe \\"report\\" is due o"…, cursor 12          "Dear Ann,\\n\\tthe \\"report\\" is due o"…, cursor 12
         delete                            "Dear Ann,\\n\\tte \\"report\\" is due on"…, cursor 12          "Dear Ann,\\n\\tte \\"report\\" is due on"…, cursor 12
      !  undo                              "Dear Ann,\\n\\tthe \\"report\\" is due on"…, cursor 13         "Dear Ann,\\n\\tthe \\"report\\" is due o"…, cursor 12

      """
    expect run_command("replay", input: source) == CommandResult { exit_code: 1, stdout: table }
  })
}
