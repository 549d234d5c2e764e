import ../notation

fn late_starts_of(source: Str) -> List<Text> {
  late_starts(notation.parse(source)).map(late => notation.format(late))
}

test "a late start has what was shown, and only opens it if the session opened something" {
  expect late_starts_of(`type "a" undo`)
    == [`paste "a" click 1 wait 2s undo`, `paste "" click 0 wait 2s save type "a" undo`]
  expect late_starts_of(`limit 3 open "a" delete`)
    == [`limit 3 open "a" delete`, `limit 3 paste "a" click 0 wait 2s save delete`]
}

test "a late start may be just after the click before a long word, and there are few others" {
  keys = notation.parse("type \"{"a".repeat(100)}\" click 5 type \"{"b".repeat(199)}\"").keys
  expect starts(keys).keys().sorted()
    == [0, 44, 101, 172, 236, 268, 284, 292, 293, 294, 295, 296, 297, 298, 299]
}

// The late start that has all of the keys, and so has only lost text.
fn cropped_whole(source: Str) -> Text { late_starts_of(source).reversed()[1] }

test cropped_whole {
  `open "abcdefghij" delete delete`               => `open "ab" delete delete`
  `open "abcdefghij" click 5 compose "é"`         => `open "ae" click 2 compose "é"`
  `open "abcdefghij" type "x" click 99 backspace` => `open "abcij" type "x" click 6 backspace`
  `open "abcdefghij" select 1 8 type "x"`         => `open "abcdefgh" select 1 8 type "x"`
}

test "a late start loses the text before its first place" {
  expect late_starts_of(`open "abcdefghij" click 5 backspace undo`)[2]
    == `open "de" click 2 backspace undo`
}
