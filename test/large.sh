#!/bin/sh
# Replays and reduces long sessions and large texts.
set -eu
. "$(dirname "$0")/helpers.sh"

# A session of 12,000 keys agrees, until a disagreement is added at its end.
awk 'BEGIN { for (i = 0; i < 1000; i++) print "type \"some words \" wait 3s" }' > long
expect_exit 0 reduce long
echo 'type "x" save type "y" undo' >> long
expect_exit 1 reduce long
expect_line '  keys: type "a" save type "a" undo'

# A paste of a million characters crosses to C and back.
{ printf 'paste "'; head -c 1000000 /dev/zero | tr '\0' x; echo '" type "y" undo'; } > large
expect_exit 1 reduce large
expect_line '  keys: paste "a" type "a" undo'

# Pasted over itself, it shrinks in both places.
paste=$(printf 'paste "'; head -c 1000000 /dev/zero | tr '\0' x; printf '"')
printf '%s select 0 1000000 %s save type "y" undo\n' "$paste" "$paste" > twice
expect_exit 1 reduce twice
expect_line '  keys: paste "x" shift-left paste "x" save type "a" undo'

# Both editors show all of ten million characters, after the paste and after it's redone.
{ printf 'paste "'; head -c 9999997 /dev/zero | tr '\0' x; echo 'end" undo redo'; } > huge
expect_exit 0 replay huge
shown='…"xxxxxxxxxxxxxxxxxend", cursor 10000000'
[ "$(grep -c -- "$shown  *$shown\$" out)" = 2 ] || { echo "the huge paste: $(cat out)"; exit 1; }

# An opened document of a million characters is cut down to the two that matter, in its middle.
half=$(head -c 500000 /dev/zero | tr '\0' x)
printf 'open "%s %s" click 499999 delete delete undo\n' "$half" "$half" > middle
expect_exit 1 reduce middle
expect_line '  keys: open "x " delete delete undo'

# A session of 20,000 keys that composes is reduced, and so is composing in a large document.
awk 'BEGIN {
  for (i = 0; i < 4000; i++) print "type \"ㅎ\" compose \"하\" compose \"한\" type \" \" wait 3s"
  print "type \"cafe\" compose \"é\" undo"
}' > korean
expect_exit 1 reduce korean
expect_line '  keys: type "a" compose "a" undo'
printf 'open "%se%s" click 500001 compose "è" compose "é" undo\n' "$half" "$half" > accents
expect_exit 1 reduce accents
expect_line '  keys: compose "a" compose "a" undo'
