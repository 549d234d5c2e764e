#!/bin/sh
# Runs searches of full size.
set -eu
. "$(dirname "$0")/helpers.sh"

# The default search finds each habit of the old history that README.md lists.
expect_exit 1 search
for boundary in 'a pause' 'a cursor jump' 'a word ending' 'the edge of a paste' 'a save' \
  'a switch to another kind of edit'; do
  expect_line "The old undo takes back more, going past $boundary."
done
expect_line 'The old undo takes back less.'
expect_line 'After trimming, the old undo takes back less.'
expect_line 'After trimming, the old undo takes back more, where the new one has nothing left.'
expect_line 'The selection is different after undo.'
expect_line 'The selection is different after redo.'
expect_line "The old editor is marked as saved, and the new one isn't."
grep -v -e '^ ' -e '^The editors' out > intended
expect_examples_replay

# With those headings accepted it passes, and with none it finds just as many differences.
expect_exit 0 search --accept intended
expect_line '1,000 sessions: 914 differences accepted, 0 not.'
: > nothing
expect_exit 1 search --accept nothing
expect_line '1,000 sessions: 0 differences accepted, 914 not.'
expect_examples_replay

# Another seed finds rarer kinds, and each is printed with just this example and count.
expect_exit 1 search --seed 2
diff - out <<'END'
The old undo takes back more, going past a word ending.
  keys: type "本 " undo
  old:  "", cursor 0, saved
  new:  "本", cursor 1
  from: 318 sessions

The selection is different after undo.
  keys: type "a" left delete undo
  old:  "a", cursor 1
  new:  "a", cursor 0
  from: 82 sessions

The old undo takes back less.
  keys: type "aé" undo
  old:  "a", cursor 1
  new:  "", cursor 0, saved
  from: 78 sessions

The old undo takes back more, going past the edge of a paste.
  keys: paste "a" type "a" undo
  old:  "", cursor 0, saved
  new:  "a", cursor 1
  from: 55 sessions

The old editor is marked as saved, and the new one isn't.
  keys: type "a" save undo type "a"
  old:  "a", cursor 1, saved
  new:  "a", cursor 1
  from: 35 sessions

The old undo takes back more, going past a save.
  keys: type "a" save type "a" undo
  old:  "", cursor 0
  new:  "a", cursor 1, saved
  from: 29 sessions

After trimming, the old undo takes back less.
  keys: limit 0 type "aa" undo
  old:  "a", cursor 1
  new:  "", cursor 0, saved
  from: 25 sessions

After trimming, the old undo takes back more, where the new one has nothing left.
  keys: limit 2 type "aa " undo undo
  old:  "a", cursor 1
  new:  "aa", cursor 2
  from: 23 sessions

The selection is different after redo.
  keys: type "a" left undo redo
  old:  "a", cursor 1
  new:  "a", cursor 0
  from: 9 sessions

The old undo takes back more, going past a switch to another kind of edit.
  keys: paste "日本" select 0 1 delete delete undo
  old:  "日本", cursor 1
  new:  "本", cursor 0
  from: 7 sessions

The old undo takes back more, going past a cursor jump.
  keys: type "a" shift-left right type "a" undo
  old:  "", cursor 0, saved
  new:  "a", cursor 1
  from: 4 sessions

The old undo takes back more, going past a pause.
  keys: type "a" wait 1s type "a" undo
  old:  "", cursor 0, saved
  new:  "a", cursor 1
  from: 3 sessions

After trimming, the selection is different after redo.
  keys: limit 0 type "a " left undo undo redo
  old:  "a ", cursor 2
  new:  "a ", cursor 1
  from: 1 session

After trimming, the old editor is marked as saved, and the new one isn't.
  keys: limit 0 type "a" backspace save undo undo type "a"
  old:  "aa", cursor 2, saved
  new:  "aa", cursor 2
  from: 1 session

The editors disagreed in 670 of 1,000 sessions, in 14 ways.
END

# A search's sessions may have a million keys, and a number that would fill memory is refused.
expect_exit 1 search --sessions 1 --keys 1000000
expect_line 'The editors disagreed in 1 of 1 session, in 1 way.'
expect_exit 2 search --sessions 1 --keys 72057594037927936
expect_line 'undo-shadow: --keys must be 1 to 1000000 (see --help)'
