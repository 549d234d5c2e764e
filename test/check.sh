#!/bin/sh
# Reads sessions from real files.
set -eu
. "$(dirname "$0")/helpers.sh"

# A check finds all 50 differences among 2,000 keys, in a document of 20,000 characters.
awk 'BEGIN {
  printf "open \""; for (i = 0; i < 2000; i++) printf "Dear Ann, "; print "\""
  for (i = 0; i < 50; i++) {
    print "click", 390 * i, "type \"and here are a few more words to add\" click", 397 * i, "delete undo"
  }
}' > letter
echo 'The selection is different after undo.' > intended
expect_exit 0 check --accept intended letter
expect_line '1 session: 50 differences accepted, 0 not.'
expect_exit 1 check letter
expect_line '1 session: 0 differences accepted, 50 not.'
expect_examples_replay

expect_exit 2 replay missing
