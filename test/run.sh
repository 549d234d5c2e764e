#!/bin/sh
# Runs the built program, $PROGRAM, with both C modules loaded as they ship.
set -eu

# A run that takes longer than this exits with 124. At 0 there's no limit.
seconds=0

# Runs the program, saves what it prints in the file out, and checks its exit code.
expect_exit() {
  expected=$1
  shift
  code=0
  timeout "$seconds" "$PROGRAM" "$@" > out 2>&1 || code=$?
  [ "$code" = "$expected" ] || { echo "$*: exited with $code, not $expected: $(cat out)"; exit 1; }
}

expect_line() {
  grep -qxF -- "$1" out || { echo "expected the line '$1', but got: $(cat out)"; exit 1; }
}

# The default search finds each habit of the old history that README.md lists.
expect_exit 1 search
for boundary in 'a pause' 'a cursor jump' 'a word ending' 'the edge of a paste' 'a save' \
  'a switch to another kind of edit'; do
  expect_line "The old undo takes back more, going past $boundary."
done
expect_line 'The old undo takes back less.'
expect_line 'After trimming, the old undo takes back less.'
expect_line 'After trimming, the old undo takes back more, where the new one has nothing left.'
expect_line 'The selection is different after undo.'
expect_line 'The selection is different after redo.'
expect_line "The old editor is marked as saved, and the new one isn't."

sed -n 's/^  keys: //p' out > sessions

# With those headings accepted it passes, and with none it finds just as many differences.
grep -v -e '^ ' -e '^The editors' out > intended
expect_exit 0 search --accept intended
expect_line '1,000 sessions: 914 differences accepted, 0 not.'
: > nothing
expect_exit 1 search --accept nothing
expect_line '1,000 sessions: 0 differences accepted, 914 not.'
sed -n 's/^  keys: //p' out >> sessions

# A check finds all 50 differences among 2,000 keys, in a document of 20,000 characters.
awk 'BEGIN {
  printf "open \""; for (i = 0; i < 2000; i++) printf "Dear Ann, "; print "\""
  for (i = 0; i < 50; i++) {
    print "click", 390 * i, "type \"and here are a few more words to add\" click", 397 * i, "delete undo"
  }
}' > letter
expect_exit 0 check --accept intended letter
expect_line '1 session: 50 differences accepted, 0 not.'
expect_exit 1 check letter
expect_line '1 session: 0 differences accepted, 50 not.'
sed -n 's/^  keys: //p' out | sort -u >> sessions

# Each session that was printed is short, and replays with a difference at its last key alone.
while IFS= read -r session; do
  printf '%s\n' "$session" | expect_exit 1 replay
  [ "$(wc -l < out)" -le 9 ]
  [ "$(grep -c '^!' out)" = 1 ]
  tail -n 1 out | grep -q '^!'
done < sessions

# A search's sessions may have a million keys, and a number that would fill memory is refused.
expect_exit 1 search --sessions 1 --keys 1000000
expect_line 'The editors disagreed in 1 of 1 session, in 1 way.'
expect_exit 2 search --sessions 1 --keys 72057594037927936
expect_line 'undo-shadow: --keys must be 1 to 1000000 (see --help)'

# A session of 12,000 keys agrees, until a disagreement is added at its end.
awk 'BEGIN { for (i = 0; i < 1000; i++) print "type \"some words \" wait 3s" }' > long
expect_exit 0 reduce long
echo 'type "x" save type "y" undo' >> long
expect_exit 1 reduce long
expect_line '  keys: type "a" save type "a" undo'

# A paste of a million characters crosses to C and back.
{ printf 'paste "'; head -c 1000000 /dev/zero | tr '\0' x; echo '" type "y" undo'; } > large
expect_exit 1 reduce large
expect_line '  keys: paste "a" type "a" undo'

# Pasted over itself, it shrinks in both places.
paste=$(printf 'paste "'; head -c 1000000 /dev/zero | tr '\0' x; printf '"')
printf '%s select 0 1000000 %s save type "y" undo\n' "$paste" "$paste" > twice
expect_exit 1 reduce twice
expect_line '  keys: paste "x" shift-left paste "x" save type "a" undo'

# Both editors show all of ten million characters, after the paste and after it's redone.
{ printf 'paste "'; head -c 9999997 /dev/zero | tr '\0' x; echo 'end" undo redo'; } > huge
expect_exit 0 replay huge
shown='…"xxxxxxxxxxxxxxxxxend", cursor 10000000'
[ "$(grep -c -- "$shown  *$shown\$" out)" = 2 ] || { echo "the huge paste: $(cat out)"; exit 1; }

# An opened document of a million characters is cut down to the two that matter, in its middle.
half=$(head -c 500000 /dev/zero | tr '\0' x)
printf 'open "%s %s" click 499999 delete delete undo\n' "$half" "$half" > middle
expect_exit 1 reduce middle
expect_line '  keys: open "x " delete delete undo'

# A session of 20,000 keys that composes is reduced, and so is composing in a large document.
awk 'BEGIN {
  for (i = 0; i < 4000; i++) print "type \"ㅎ\" compose \"하\" compose \"한\" type \" \" wait 3s"
  print "type \"cafe\" compose \"é\" undo"
}' > korean
expect_exit 1 reduce korean
expect_line '  keys: type "a" compose "a" undo'
printf 'open "%se%s" click 500001 compose "è" compose "é" undo\n' "$half" "$half" > accents
expect_exit 1 reduce accents
expect_line '  keys: compose "a" compose "a" undo'

# Writes a session that edits a document of $1 sentences all the way down, and only differs once $2
# has been typed over a name.
proofread() {
  awk -v n="$1" -v name="$2" 'BEGIN {
    printf "open \""
    for (i = 0; i < n; i++) printf "Dear Ann, the meeting is tomorrow morning and I will bring the report. "
    print "\""
    for (i = 0; i < n; i += 4) {
      print "click", 71 * i + 21, "type \"s a\" backspace backspace backspace"
      print "click", 71 * i + 163, "backspace undo"
    }
    print "select 5 8 type \"" name "\" undo"
  }'
}

proofread 280 Elizabeth > proofread280
proofread 700 Elizabeth > proofread700
proofread 280 "$(head -c 1000 /dev/zero | tr '\0' x)" > long_name

# This one makes 200 such edits at random places, in 20,000 characters of varied words.
awk 'function below(n) { seed = seed * 16807 % 2147483647; return seed % n }
BEGIN {
  seed = 1
  printf "open \"Dear Ann,"
  for (size = 9; size < 20000; ends[words++] = size) {
    printf " "; size++
    for (left = 3 + below(7); left > 0; left--) { printf "%c", 97 + below(26); size++ }
  }
  print "\""
  for (i = 0; i < 100; i++) {
    print "click", ends[below(words)], "type \"s a\" backspace backspace backspace"
    print "click", ends[below(words)], "backspace undo"
  }
  print "select 5 8 type \"Elizabeth\" undo"
}' > varied

# Each of those is checked and reduced within ten seconds.
echo 'The selection is different after undo.' > intended
seconds=10
for session in proofread280 proofread700 long_name varied; do
  expect_exit 0 check --accept intended "$session"
  expect_line '1 session: 1 difference accepted, 0 not.'
  expect_exit 1 reduce "$session"
  expect_line '  keys: open "a" select 0 1 type "a" undo'
done

# So is a long word that's typed over itself, though no run of its keys can be dropped.
word=$(head -c 2000 /dev/zero | tr '\0' x)
echo "paste \"$word\" select 0 2000 type \"$word\" save type \"s\" undo" > retyped
expect_exit 1 reduce retyped
expect_line '  keys: paste "x" shift-left type "x" save type "a" undo'
seconds=0

expect_exit 2 replay missing
