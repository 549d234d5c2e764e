#!/bin/sh
# Runs searches of full size.
set -eu
. "$(dirname "$0")/helpers.sh"

# The default search finds each habit of the old history that README.md lists.
expect_exit 1 search
for boundary in 'a pause' 'a cursor jump' 'a word ending' 'the edge of a paste' 'a save' \
  'a switch to another kind of edit'; do
  expect_line "The old undo takes back more, going past $boundary."
done
expect_line 'The old undo takes back less.'
expect_line 'After trimming, the old undo takes back less.'
expect_line 'After trimming, the old undo takes back more, where the new one has nothing left.'
expect_line 'The selection is different after undo.'
expect_line 'The selection is different after redo.'
expect_line "The old editor is marked as saved, and the new one isn't."
grep -v -e '^ ' -e '^The editors' out > intended
expect_examples_replay

# With those headings accepted it passes, and with none it finds just as many differences.
expect_exit 0 search --accept intended
expect_line '1,000 sessions: 914 differences accepted, 0 not.'
: > nothing
expect_exit 1 search --accept nothing
expect_line '1,000 sessions: 0 differences accepted, 914 not.'
expect_examples_replay

# A search's sessions may have a million keys, and a number that would fill memory is refused.
expect_exit 1 search --sessions 1 --keys 1000000
expect_line 'The editors disagreed in 1 of 1 session, in 1 way.'
expect_exit 2 search --sessions 1 --keys 72057594037927936
expect_line 'undo-shadow: --keys must be 1 to 1000000 (see --help)'
