#!/bin/sh
# Adds the package to a new project, as README.md says to, and proves and runs programs there.
# An importer proves again the claims that its program relies on, and doesn't get proofs/found/. So
# a proof that only just passes here can fail there, and then that program can't be released.
set -eu

package=$PWD
work=$(mktemp -d)
trap 'rm -rf "$work"' EXIT

# A proof that an earlier run has cached would hide the failure.
export STET_CACHE="$work/cache"

stet new "$work/user" tool empty
cd "$work/user"
stet add "$package" patterns/additive

# Prints one of README.md's fenced blocks, counting from 1.
readme_block() {
  awk -v wanted="$1" '/^```/ { fences += 1; next } fences == 2 * wanted - 1' "$package/README.md"
}

# Each example is followed by what it prints.
try_example() {
  readme_block "$1" > src/main.stet
  stet prove
  stet run src/main.stet > "$work/printed"
  readme_block $(($1 + 1)) | diff - "$work/printed"
}

try_example 2
try_example 4

# The last example has a second module.
readme_block 6 > src/choosing.stet
try_example 7
rm src/choosing.stet

# This program needs the proofs behind every public call, and one of its modules forbids panics.
as_importer() { sed 's|^import additive|import patterns/additive|' "$package/tests/importer/$1"; }
as_importer main.stet > src/main.stet
as_importer words.stet > src/words.stet
{ printf 'must not panic\n\n'; as_importer strict.stet; } > src/strict.stet
stet prove
stet run src/main.stet
rm src/strict.stet src/words.stet

# A program that forbids panics can take a step.
cat > src/main.stet <<'END'
must not panic

import patterns/additive { Rule }

fn main() {
  Console.print("{Rule.new([1, 0, 1], 2, :wrapping).step([1, 0, 0])}")
}
END
stet release
test "$(out/main)" = "[0, 1, 1]"
