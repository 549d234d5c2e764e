#!/bin/sh
# Times sessions that are hard to reduce quickly.
set -eu
. "$(dirname "$0")/helpers.sh"

# Writes a session that edits a document of $1 sentences all the way down, and only differs once $2
# has been typed over a name.
proofread() {
  awk -v n="$1" -v name="$2" 'BEGIN {
    printf "open \""
    for (i = 0; i < n; i++) printf "Dear Ann, the meeting is tomorrow morning and I will bring the report. "
    print "\""
    for (i = 0; i < n; i += 4) {
      print "click", 71 * i + 21, "type \"s a\" backspace backspace backspace"
      print "click", 71 * i + 163, "backspace undo"
    }
    print "select 5 8 type \"" name "\" undo"
  }'
}

proofread 280 Elizabeth > proofread280
proofread 700 Elizabeth > proofread700
proofread 280 "$(head -c 1000 /dev/zero | tr '\0' x)" > long_name

# This one makes 200 such edits at random places, in 20,000 characters of varied words.
awk 'function below(n) { seed = seed * 16807 % 2147483647; return seed % n }
BEGIN {
  seed = 1
  printf "open \"Dear Ann,"
  for (size = 9; size < 20000; ends[words++] = size) {
    printf " "; size++
    for (left = 3 + below(7); left > 0; left--) { printf "%c", 97 + below(26); size++ }
  }
  print "\""
  for (i = 0; i < 100; i++) {
    print "click", ends[below(words)], "type \"s a\" backspace backspace backspace"
    print "click", ends[below(words)], "backspace undo"
  }
  print "select 5 8 type \"Elizabeth\" undo"
}' > varied

# Each of those is checked and reduced within ten seconds.
echo 'The selection is different after undo.' > intended
for session in proofread280 proofread700 long_name varied; do
  expect_exit_within 10s 0 check --accept intended "$session"
  expect_line '1 session: 1 difference accepted, 0 not.'
  expect_exit_within 10s 1 reduce "$session"
  expect_line '  keys: open "a" select 0 1 type "a" undo'
done

# So is a long word that's typed over itself, though no run of its keys can be dropped.
word=$(head -c 2000 /dev/zero | tr '\0' x)
echo "paste \"$word\" select 0 2000 type \"$word\" save type \"s\" undo" > retyped
expect_exit_within 10s 1 reduce retyped
expect_line '  keys: paste "x" shift-left type "x" save type "a" undo'
