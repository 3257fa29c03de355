#!/bin/sh
# Builds and runs each program in tests/timed/, one at a time. A .stet script here wouldn't be
# optimized, so its times would be up to 15 times those of a user's built program.
set -eu

work=$(mktemp -d)
trap 'rm -rf "$work"' EXIT

for source in tests/timed/*.stet; do
  stet build "$source" -o "$work/program"
  "$work/program"
done
