#!/bin/sh
# Builds and runs the program that times large puzzles. A .stet script here wouldn't be optimized,
# so its times would be up to 15 times those of a user's built program.
set -eu

work=$(mktemp -d)
trap 'rm -rf "$work"' EXIT

stet build tests/large_puzzles/main.stet -o "$work/large_puzzles"
"$work/large_puzzles"
