#!/bin/sh
# Checks a level on each side of the limit on positions, with the built program, PROGRAM.
set -e

# Takes the verdict, and then the rows of the map.
expect_verdict() {
  printf '%s\n' "1. Edge: $1" "exit code 1" > expected.txt
  shift
  printf '%s\n' "level: Edge" "winds: ssssssssssssssss" "$@" > edge.txt
  "$PROGRAM" --check edge.txt > printed.txt || echo "exit code $?" >> printed.txt
  diff expected.txt printed.txt
}

# This has exactly 200,000 positions.
expect_verdict "can't be won" \
  'O#gg.#..' \
  '#ggGg...' \
  '#GGKg.g.' \
  'G.g..#.#'

# This has 200,001.
expect_verdict "too large to check" \
  'O#.ggGg.' \
  '#..gG...' \
  'GggKG.#.' \
  '...G.G#.'
