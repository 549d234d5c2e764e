import random
import ./generate { composing_session }
import ./kind { Kind }
import ./notation
import ./old_editor { OldEditors }
import ./session { Button }

fn example_for(source: Str) -> Disagreement? { reduce(try shadow.disagreement_in(source)) }
fn reduced(source: Str) -> Text? { notation.format((try example_for(source)).session) }

test "keys that don't matter are dropped, and the rest made plain" {
  expect reduced(`type "Dear Sam, " paste "thanks" type "giving" undo type "more"`)
    == `paste "a" type "a" undo`
  expect reduced(`type "slow" wait 1.7s type "ly" undo`) == `type "a" wait 1s type "a" undo`
}

test "a limit goes if the difference shows without it, and is otherwise as low as it can be" {
  expect reduced(`limit 50 type "ab" save type "c" undo`) == `type "a" save type "a" undo`
  expect reduced(`limit 12 type "unforgettable" undo`) == `limit 0 type "aa" undo`
}

test "a difference in the text isn't traded for one in the selection" {
  expect reduced(`type "ab" click 0 click 2 type "c" undo redo`)
    == `type "a" left right type "a" undo`
}

test "an undo that takes back more isn't reduced to one that takes back less" {
  expect reduced(`limit 3 type "ab c" undo undo`) == `limit 2 type "aa " undo undo`
}

test "a long session comes down to a few keys" {
  noise = `type "some words " wait 3s undo redo `.repeat(40)
  expect reduced(noise + `type "x" save undo type "y"`) == `type "a" save undo type "a"`
}

test "clicks move back as the text before them is dropped" {
  expect reduced(`type "unforgettably so" click 12 delete delete undo`)
    == `type "a " click 0 delete delete undo`
}

test "the limit comes down as the text that fills it is dropped" {
  expect reduced("limit 100000 type \"ab\" paste \"{"x".repeat(99_999)}\" undo undo")
    == `limit 2 type "aa" paste "a" undo undo`
}

test "arrows go with the text that they cross" {
  set_time_limit(120s)

  // The longer session has its opening pasted first.
  (letters, entry) = each((40, "type"), (300, "paste"))
  typed = "type \"{"b".repeat(letters)}a \""
  expect reduced("{typed} click 0 {"right ".repeat(letters)} delete delete undo")
    == "{entry} \"a \" click 0 delete delete undo"
}

test "undos go with the words that they take back" {
  typed = "type \"{"a ".repeat(39)}\""
  expect reduced("{typed} {"undo ".repeat(39)} save undo type \"a\"")
    == `type "a" save undo type "a"`
}

test "the limit comes down as the deletions that fill it are dropped" {
  set_time_limit(120s)
  opening = `limit 51 type "aa" backspace type "a" backspace backspace `
  expect reduced(opening + `type "a" backspace `.repeat(23) + "undo ".repeat(60))
    == `limit 2 type "aa" backspace undo undo`
}

test "a short session keeps the deletion that makes its trimming differ" {
  source = `limit 2 type "aa" backspace undo undo`
  expect reduced(source) == source
}

test "a word that's typed over itself shrinks in both places" {
  set_time_limit(120s)
  selected = `type "unforgettable" ` + "shift-left ".repeat(13)
  expect reduced(selected + `type "unforgettable" save type "a" undo`)
    == `type "e" shift-left type "e" save type "a" undo`
}

test "text that replaces itself is reduced to a few characters, however it's entered and selected" {
  set_time_limit(120s)
  word = `"unforgettable"`
  selecting = each("select 0 13", "shift-left ".repeat(13), "click 0 " + "shift-right ".repeat(13))
  replaced = "{each("type", "paste")} {word} {selecting} {each("type", "paste")} {word}"
  short = example_for(replaced + ` save type "s" undo`) else panic("the saved marks differ")
  keys = short.session.keys
  expect keys.size <= 8 and keys.sum(inserted_size) <= 8
}

test "every generated disagreement is reduced to a few keys, and gains no compose" {
  set_time_limit(120s)
  for index in 0..150 {
    found = shadow.first_disagreement(generate.typing_session(3, index, 60)) else continue
    keys = reduce(found).session.keys
    expect keys.size <= 8 and not keys.any(key => key is :compose(_))
  }
}

table HeldKey | source: Str {
  left        | "left "
  right       | "right "
  shift_left  | "shift-left "
  shift_right | "shift-right "
  backspace   | "backspace "
  delete      | "delete "
}

// The generator presses a key at most three times in a row.
test "a session with a key held down is reduced to a few keys, which replay" {
  set_time_limit(120s)
  var disagreeing = 0
  padding = "b".repeat(50)
  for start in ["", "click 0"] {
    for key in HeldKey.all {
      for deleting in ["delete ", "backspace "] {
        source =
          "type \"{padding}a {padding}\" {start} {key.source.repeat(50)} {deleting.repeat(2)} undo"
        short = example_for(source) else continue
        expect short.session.keys.size <= 8
        shadow.expect_replays(short)
        disagreeing += 1
      }
    }
  }

  expect disagreeing >= 12
}

test "open is left out if it isn't needed" {
  expect reduced(`open "xyz" click 3 type "ab" select 0 3 delete undo`)
    == `type "a" left delete undo`
  expect reduced(`open "Dear " click 5 type "Zoé" undo`) == `type "aé" undo`
  expect reduced(`open "Dear Ann" click 5 type "Jo" click 5 click 7 type "e" undo`)
    == `type "a" left right type "a" undo`
}

test "just a letter is opened if that will do" {
  place = each("", "click 8", "right ".repeat(12), "right left ".repeat(60))
  expect reduced("open \"Dear Ann, thanks\" {place} delete undo") == `open "a" delete undo`
}

test "a long document is cut down to what an edit in its middle needs" {
  set_time_limit(120s)
  place = each("click 2000", "click 1997 right right right", "click 2150 " + "left ".repeat(150))
  expect reduced("open \"{"x".repeat(2000)}n,{"y".repeat(3000)}\" {place} delete delete undo")
    == `open "n," delete delete undo`
}

test "the limit comes down with the opened text that's deleted" {
  expect reduced(`limit 4 open "unforgettable" click 13` + " backspace".repeat(9) + " undo")
    == `limit 0 open "un" click 2 backspace backspace undo`
}

test "opened text that's typed over itself shrinks in both places" {
  expect reduced(`open "an unforgettable day" select 3 16 type "unforgettable" save type "s" undo`)
    == `open "e" select 0 1 type "e" save type "a" undo`
}

test "a generated disagreement in a document is reduced to a few keys and letters, which replay" {
  set_time_limit(120s)
  opened = "Dear Zoé, 東京に行く。\n".repeat(10).char_list()
  for index in 0..60 {
    played = Session { ..generate.typing_session(5, index, 40), opened: copy opened }
    short = reduce(shadow.first_disagreement(played) else continue)
    expect short.session.keys.size <= 8 and short.session.opened.size <= 4
    shadow.expect_replays(short)
  }
}

test "a composed character stays as it is if a plain one won't do" {
  expect reduced(`open "e" right compose "e" compose "é" undo`)
    == `open "e" right compose "e" compose "a" undo`
}

test "a compose that doesn't matter is dropped" {
  expect reduced(`type "e" compose "é" paste "b" type "c" undo`) == `paste "a" type "a" undo`
}

test "a generated disagreement with composing is reduced to a few keys, which replay" {
  set_time_limit(120s)
  for index in 0..100 {
    short = reduce(shadow.first_disagreement(composing_session(7, index, 40)) else continue)
    expect short.session.keys.size <= 8 and Kind.all().has(Kind.of(short))
    shadow.expect_replays(short)
  }
}

test "the limit comes down as the composing that fills it is dropped" {
  set_time_limit(120s)
  (limit, between) = each((21, "wait 2s"), (21, "save"), (11, "click 0"))
  composing = "{between} compose \"é\" ".repeat(10)
  source = "limit {limit} type \"aa\" {composing} {"undo ".repeat(11)}"
  short = example_for(source) else panic("half a word is left")
  expect short.session.keys.size <= 8
}

test "a composed character is only typed instead if the session would be too long" {
  expect reduced(`compose "e" compose "é" undo`) == `compose "a" compose "a" undo`
  expect reduced(`limit 3 type "aaa" compose "a" left left left compose "a" undo undo`)
    == `limit 3 type "aaa" compose "a" left type "a" undo undo`
  expect reduced(`limit 4 type "aaa" compose "é" compose "é" left compose "a" undo undo`)
    == `limit 4 type "aaé" compose "é" left compose "a" undo undo`
  expect reduced(
    `limit 4 compose "a" type "aa" compose "한" compose "한" save compose "a" undo undo`
  ) == `limit 4 type "aa한" compose "한" save compose "a" undo undo`
}

fn replayed_without_limit(found: Disagreement) -> Disagreement? {
  shadow.first_disagreement(Session { ..found.session, limit: no_limit })
}

test "a heading blames trimming if the session agrees without its limit, and not if it's the same" {
  set_time_limit(120s)
  var caused = 0, unrelated = 0
  for index in 0..300 {
    // Under a low limit, this leaves a letter that wouldn't otherwise be there.
    opening = notation.parse(`paste "a" paste "b" undo undo `.repeat(index % 2)).keys
    played = Session { limit: index % 5, keys: opening + composing_session(9, index, 30).keys }
    found = shadow.first_disagreement(played) else continue
    short = reduce(found)
    if replayed_without_limit(found) is not some(other) {
      expect Kind.of(short).has_limit and replayed_without_limit(short) is none
      caused += 1
    } else if other.session.keys == found.session.keys and other.difference == found.difference {
      expect not Kind.of(short).has_limit
      unrelated += 1
    }
  }

  expect caused >= 20 and unrelated >= 20
}

// How many characters the old editor has shown in this test, which is what a play's time goes on.
fn characters_shown() -> Int {
  OldEditors.view.calls.filter_map(call => call.result?.text.size).sum()
}

// What's done last, where WORD stands for a word, and SIZE for its length.
table LastWords | limit: Str    | source: Str {
  replaced      | ""            | `select 5 8 type "WORD" undo`
  several       | ""            | `select 900 903 type "WORD WORD WORD" undo undo undo`
  far_apart     | ""            | `select 5 8 type "WORD" click 1900 type "WORD" undo undo`
  paused        | ""            | `click 900 type "WORD" wait 1s type "WORD" undo`
  retyped       | ""            | `click 0 paste "WORD" select 0 SIZE type "WORD" save type "s" undo`
  trimmed       | "limit SIZE"  | `click 900 type "WORDs" undo`
  untrimmed     | "limit 99999" | `select 5 8 type "WORD" undo`
}

test "a difference in the last few words takes the work of a few plays, whatever came before" {
  set_time_limit(120s)
  (last, size) = (each(LastWords.all), each(9, 60))
  var rng = random.new(Int(last) * size), edits = ""
  for _ in 0..20 {
    (typed, deleted) = (10 * rng.below(400) + 8, rng.below(4000) + 1)
    edits.add("click {typed} type \"s a\" backspace backspace backspace ")
    edits.add("click {deleted} backspace undo ")
  }

  text = "Dear Ann, ".repeat(400)
  entry = if rng.chance(0.5) { "open \"{text}\"" } else { "paste \"{text}\" wait 2s" }
  source = "{last.limit} {entry} {edits} {last.source}"
    .replace("WORD", "b".repeat(size))
    .replace("SIZE", "{size}")
  played = notation.parse(source)
  found = shadow.first_disagreement(played) else panic("the last key differs")
  one_play = characters_shown()
  expect found.session == played and reduce(found).session.keys.size <= 8
  expect characters_shown() - one_play <= 3 * one_play
}

fn expect_reduced_to(most_keys: Size, source: Str, kind: Kind) {
  short = example_for(source) else panic("they differ")
  expect short.session.keys.size <= most_keys and Kind.of(short) == kind
  shadow.expect_replays(short)
}

test "a report has eight keys if a paste does for its typing" {
  source = each(
    `type "aa" left compose "a" right compose "a" compose "a" undo undo`,
    `type "aa" compose "日" compose "a" left compose "a" compose "a" undo undo`,
  )
  kind = Kind { difference: :selection(:press(:undo)), has_limit: false }
  expect_reduced_to(8, source, kind)
}

test "a report has one wait if that does for two" {
  source = `limit 3 type "aaa" compose "a" wait 1s wait 1s type "a" undo save undo`
  expect_reduced_to(9, source, Kind { difference: :marked_modified, has_limit: true })
}

// Dropping keys and making them plain leaves each of these with more than eight.
const stubborn_sessions: List<Text> = [
  `type "aaa" left compose "a" right compose "a" compose "a" undo undo`,
  `type "a" paste "a" left compose "a" right compose "a" compose "a" undo undo`,
  `type "a" left paste "a" compose "a" right compose "a" compose "a" undo undo`,
  `limit 3 type "aaa" compose "a" wait 600ms wait 1.5s type "a" undo save undo`,
  `limit 3 type "a" compose "a" wait 1s compose "a" wait 1s type "a" undo undo redo`,
  `limit 4 type "aaa한" compose "한" wait 1s type "a" undo undo`,
]

// Every key that might do what two others did, in a text of three letters.
fn single_keys() -> List<Keystroke> {
  var keys = notation.parse(`type "a" paste "a" paste "aa" paste "aaa" wait 1s wait 2s`).keys
  keys.extend(Button.all.map(button => Keystroke.press(button)))
  for anchor in 0..=3 {
    for cursor in 0..=3 { keys.push(:select(Selection { anchor, cursor })) }
  }

  keys
}

test "a report is only over eight keys if no one key would do for two in a row" {
  set_time_limit(120s)
  source = each(stubborn_sessions)
  short = example_for(source) else panic("they differ")
  keys = short.session.keys
  var shorter = List<Text>()
  for at in 0..keys.size - 1 {
    for key in single_keys() {
      played = Session { ..short.session, keys: keys[..at] + [key] + keys[at + 2..] }
      other = shadow.first_disagreement(played) else continue
      if other.difference == short.difference
          and agrees_without_limit(other) == agrees_without_limit(short) {
        shorter.push(notation.format(other.session))
      }
    }
  }

  expect keys.size <= 8 or shorter == []
}
