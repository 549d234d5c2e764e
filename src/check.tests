import ./generate
import ./notation

// Each disagreement, as the number of its key and its example.
fn found_in(source: Str) -> List<Text> {
  occurrences(notation.parse(source))
    .map(seen => "{seen.at}: {notation.format(seen.example.session)}")
}

expect found_in("") == []
expect found_in(`open "Dear " click 5 type "Ann" undo redo`) == []

test "after a difference there's nothing to undo or redo" {
  expect found_in(`paste "a" type "b" undo redo undo undo`) == [`2: paste "a" type "a" undo`]
}

test "the next part has the new editor's text" {
  // The old editor was left empty, with nothing to delete.
  expect found_in(`paste "a" type "b" undo left delete undo`)
    == [`2: paste "a" type "a" undo`, `5: open "a" delete undo`]
}

test "the next part has the new editor's selection" {
  // With only a cursor, anywhere, a backspace and its undo would agree.
  found = occurrences(notation.parse(`open "abc" select 2 1 backspace undo backspace undo`))
  expect found.map(seen => seen.at) == [2, 4]
}

test "the next part's clock starts at zero" {
  // From 600ms, the old editor would see the pause too.
  expect found_in(`wait 600ms type "aé" undo type "c" wait 1.5s type "d" undo`)
    == [`3: type "aé" undo`, `7: type "a" wait 1s type "a" undo`]
}

test "the next part has the same limit, even if the last example didn't need it" {
  expect found_in(`limit 2 type "aé" undo type "abc" undo`)
    == [`2: type "aé" undo`, `6: limit 0 type "aa" undo`]
}

// Goes on after each difference as a person would, by writing the rest out as a new session.
fn by_hand(played: Session) -> List<Occurrence> {
  var all = List<Occurrence>(), done = 0, opening = "open {notation.quote(played.opened)}"
  loop {
    rest = notation.format(Session { keys: played.keys[done..] })
    next = notation.parse("limit {played.limit} {opening} {rest}")
    found = shadow.first_disagreement(next) else return all
    done = played.keys.size - (next.keys.size - found.session.keys.size)
    all.push(Occurrence { at: done - 1, example: reduce.reduce(found) })

    shown = found.new_view.selection
    opening = "open {notation.quote(found.new_view.text)}"
    if shown.end() > 0 { opening.add(" select {shown.anchor} {shown.cursor}") }
  }
}

test "a whole session gives what reducing each of its parts by hand does" {
  set_time_limit(120s)
  var with_several = 0
  for index in 0..30 {
    opened = "Dear Zoé, ".repeat(index % 3).char_list()
    played = Session { ..generate.typing_session(11, index, 60), opened }
    found = occurrences(played)
    expect found == by_hand(played)
    if found.size > 1 { with_several += 1 }
  }

  expect with_several >= 5
}
