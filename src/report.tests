fn heading_for(source: Str) -> Text? { heading(Kind.of(try shadow.disagreement_in(source))) }

test "a heading says which editor is marked as saved" {
  only_new = """
    The new editor is marked as saved, and the old one isn't.
      keys: type "日" shift-left type "日" save type "a" undo
      old:  "日", cursor 1
      new:  "日", cursor 1, saved

    """
  source = `type "日" shift-left type "日" save type "a" undo`
  expect shadow.disagreement_in(source).map(found => disagreement(found)) == only_new
  expect heading_for(`type "a" save undo type "b"`)
    == "The old editor is marked as saved, and the new one isn't."
}

table Crossing | source: Str                             | words: Str {
  pause        | `type "a" wait 1s type "b" undo`        | "a pause"
  jump         | `type "a" left right type "b" undo`     | "a cursor jump"
  word_ending  | `type "é " undo`                        | "a word ending"
  other_kind   | `paste "ab" left backspace delete undo` | "a switch to another kind of edit"
  paste        | `paste "a" type "b" undo`               | "the edge of a paste"
  save         | `type "a" save type "b" undo`           | "a save"
}

test "a heading names the boundary that the old undo went past" {
  crossing = each(Crossing.all)
  expect heading_for(crossing.source)
    == "The old undo takes back more, going past {crossing.words}."
}

test heading_for {
  `type "aé" undo`                => "The old undo takes back less."
  `limit 0 type "aa" undo`        => "After trimming, the old undo takes back less."
  `limit 3 type "ab c" undo undo` => "After trimming, the old undo takes back more, where the new one has nothing left."
  `type "a" left delete undo`     => "The selection is different after undo."
  `type "a" left undo redo`       => "The selection is different after redo."
}

test "a redo can be the first key to show different text" {
  retyped = `limit 3 type "a" shift-left type "a" wait 1s type "a" undo`
  expect heading_for("{retyped} shift-left undo redo")
    == "After trimming, the two editors have different text."
}

// No session is known whose first disagreement is one of these.
test summary {
  :undoes_more(:start) => "old undo takes back more, going past the first step"
  :undoes_more(:undo)  => "old undo takes back more, going past an earlier undo"
}

test "a replay still disagrees if the editors come back together" {
  shown = replay(notation.parse(`type "a" left undo redo click 0`))
  expect shown.disagrees
  expect shown.table.lines().map(line => line.starts_with("!"))
    == [false, false, false, false, true, false]
}
