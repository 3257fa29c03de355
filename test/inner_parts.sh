#!/bin/sh
# The package's inner parts take their input on trust, so an importer mustn't be able to call them.
set -eu

package=$PWD
work=$(mktemp -d)
trap 'rm -rf "$work"' EXIT

stet doc additive.stet -v | grep '^pub fn' > "$work/calls"

# Input that breaks a `require` gets a panic or a wrong answer, and not a refusal.
if grep ' require ' "$work/calls"; then
  echo "those public calls take their input on trust"
  exit 1
fi

# These are the types whose calls README.md lists, and whose refusals are proved.
if grep -vE '^pub fn (Rule|Family|Check|Clue|Solutions)\.' "$work/calls"; then
  echo "those public calls belong to inner parts"
  exit 1
fi

stet new "$work/user" tool empty
cd "$work/user"
stet add "$package" patterns/additive

# Takes a modulus and a list to add to a basis of width 2.
cant_add_to_basis() {
  cat > src/main.stet <<END
import patterns/additive { Basis }

fn main() {
  var basis = Basis.new(2, $1)
  Console.print("{basis.add($2)}")
}
END
  if stet build > "$work/said" 2>&1; then
    echo "an importer can add $2 to a basis modulo $1"
    exit 1
  fi

  grep -q 'error: not-public' "$work/said"
}

cant_add_to_basis 4 '[2, 0]'
cant_add_to_basis 3 '[1]'
