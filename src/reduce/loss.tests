import ../notation

fn limits_after_swap(limit: Size, dropped: Str, plainer: Str) -> List<Size> {
  Loss.of_swap(notation.parse(dropped).keys, notation.parse(plainer).keys).lower_limits(limit)
}

test limits_after_swap {
  10, `paste "abc" backspace left`, ""    => [6]
  10, `paste "abc"`, `type "a"`           => [8]
  10, `type "a" compose "é"`, ""          => [9, 7, 8]
  10, `compose "é"`, `compose "a"`        => []
  10, "wait 1s wait 1s", `type "a"`       => []
  3, `paste "abc" compose "é"`, ""        => [0]
  no_limit, `paste "abc" compose "é"`, "" => []
}

test "a stretch may have counted twice, or only when it was deleted" {
  keys = notation.parse(`type "abc"`).keys
  expect Loss.of_stretch(keys, keys[..1], 2).lower_limits(10) == [8, 6]
  expect Loss.of_stretch(keys, keys, 2).lower_limits(10) == [8]
}
