#!/bin/sh
# Runs the built program, $PROGRAM, for each thing that it can print, with and without room for it.
set -eu

scratch=$(mktemp -d)
trap 'rm -rf "$scratch"' EXIT

# Takes the first line that's expected, and then the arguments.
check() {
  first_line=$1
  shift
  "$PROGRAM" "$@" > "$scratch/out" 2> "$scratch/errors"
  test "$(head -n 1 "$scratch/out")" = "$first_line"
  test ! -s "$scratch/errors"

  code=0
  "$PROGRAM" "$@" > /dev/full 2> "$scratch/errors" || code=$?
  test "$code" = 3 || { echo "$*: exits with $code on a full disk"; exit 1; }
  grep -q '^ladder: the output is incomplete: ' "$scratch/errors"
}

check "EUR/USD at 2027-05-13 12:00:00 UTC" examples/desk.json EUR/USD --at 2027-05-13T12:00:00Z

usage="usage: ladder [options] DESK PAIR [TERM...]"
check "$usage" --help
check "$usage" -h
check "$usage" examples/desk.json EUR/USD --help
