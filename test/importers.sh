#!/bin/sh
# Adds the package to a new project, as README.md says to, and proves and runs programs there.
# An importer proves again the claims that its program relies on, and doesn't get proofs/found/. So
# a proof that only just passes here can fail there, and then that program can't be released.
set -eu

package=$PWD
work=$(mktemp -d)
trap 'rm -rf "$work"' EXIT

# A proof that an earlier run has cached would hide the failure.
export STET_CACHE="$work/cache"

stet new "$work/user" tool empty
cd "$work/user"
stet add "$package" patterns/additive

# README.md names each part of an example on its fence, as in "```stet puzzle/main.stet", and
# "```text puzzle/output" is what that example prints.
readme_block() {
  awk -v name="$1" '/^```/ { is_wanted = $2 == name; next } is_wanted' "$package/README.md"
}

sources=$(awk '$1 == "```stet" { print $2 }' "$package/README.md")
if [ -z "$sources" ] || grep -n '^```stet *$' "$package/README.md"; then
  echo "README.md's examples need names on their fences, or they can't be tried"
  exit 1
fi

for example in $(echo "$sources" | cut -d / -f 1 | uniq); do
  for source in $(echo "$sources" | grep "^$example/"); do
    readme_block "$source" > "src/${source#*/}"
  done

  stet prove
  stet run src/main.stet > "$work/printed"
  readme_block "$example/output" | diff - "$work/printed"
  rm src/*.stet
done

# This program needs the proofs behind every public call, and one of its modules forbids panics.
as_importer() { sed 's|^import additive|import patterns/additive|' "$package/tests/importer/$1"; }
as_importer main.stet > src/main.stet
as_importer words.stet > src/words.stet
{ printf 'must not panic\n\n'; as_importer strict.stet; } > src/strict.stet
stet prove
stet run src/main.stet
rm src/strict.stet src/words.stet

# A program that forbids panics can take a step.
cat > src/main.stet <<'END'
must not panic

import patterns/additive { Rule }

fn main() {
  Console.print("{Rule.new([1, 0, 1], 2, :wrapping).step([1, 0, 0])}")
}
END
stet release
test "$(out/main)" = "[0, 1, 1]"
