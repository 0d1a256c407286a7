#!/bin/sh
# Runs each of README.md's examples with the built program, $PROGRAM, and compares what it prints.
set -eu

scratch=$(mktemp -d)
trap 'rm -rf "$scratch"' EXIT

# An example is an indented block that begins with a prompt, and ends with a blank line.
awk '
  /^    \$ / { in_example = 1 }
  /^[^ ]/ { in_example = 0 }
  in_example { sub(/^    /, ""); print }
' README.md > "$scratch/shown"
test -s "$scratch/shown"

sed -n 's|^\$ tmp/ladder ||p' "$scratch/shown" | while read -r arguments; do
  echo "\$ tmp/ladder $arguments"
  "$PROGRAM" $arguments
  echo
done | diff "$scratch/shown" -
