#!/bin/sh
# Runs the commands in README.md's console blocks, in order, and expects just the output it shows.
set -eu

sed -n '/^```console$/,/^```$/p' "$(dirname "$0")/../README.md" | grep -v '^```' > shown
[ -s shown ]
mkdir commands
ln -s "$PROGRAM" commands/undo-shadow
PATH=$PWD/commands:$PATH

sed -n 's/^\$ //p' shown | while IFS= read -r command; do
  printf '$ %s\n' "$command"
  # A difference exits with 1. Where the code matters, README.md prints it.
  sh -c "$command" < /dev/null 2>&1 || [ $? = 1 ]
done > printed
diff shown printed
