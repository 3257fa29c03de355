#!/bin/sh
# Builds and runs the programs that time large puzzles. A .stet script here wouldn't be optimized,
# so its times would be up to 15 times those of a user's built program.
set -eu

work=$(mktemp -d)
trap 'rm -rf "$work"' EXIT

for program in large_puzzles wide_puzzles; do
  stet build "tests/$program/main.stet" -o "$work/$program"
  "$work/$program"
done
