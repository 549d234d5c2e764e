import ./notation

fn endings_of(source: Str) -> List<Text> {
  endings(notation.parse(source)).map(ending => notation.format(ending))
}

test "an ending starts from what was shown, and only opens it if the session opened something" {
  expect endings_of(`type "a" undo`)
    == [`paste "a" click 1 wait 2s undo`, `paste "" click 0 wait 2s save type "a" undo`]
  expect endings_of(`limit 3 open "a" delete`)
    == [`limit 3 open "a" delete`, `limit 3 paste "a" click 0 wait 2s save delete`]
}

test "an ending may start just after the click before a long word, and there are few others" {
  keys = notation.parse("type \"{"a".repeat(100)}\" click 5 type \"{"b".repeat(199)}\"").keys
  expect starts(keys).keys().sorted()
    == [0, 44, 101, 172, 236, 268, 284, 292, 293, 294, 295, 296, 297, 298, 299]
}
