# additive

This is a Stet package for pattern designers and puzzle setters. It handles rows of cells in which each cell becomes a weighted sum of its neighbors, keeping only the remainder after dividing by a prime. Drawn one below another, the generations of such a row make nested triangles.

```
.......#.......
......#.#......      weights [1, 0, 1], modulo 3
.....#.o.#.....
....#.....#....      . is 0, # is 1 and o is 2
...#.#...#.#...
..#.o.#.#.o.#..
.#.....o.....#.
```

You supply the weights, the prime and the kind of ends. The package jumps to distant generations without visiting those between. It finds and counts a row's *ancestors*, which are the rows that lead to it, or gives a weighted check that shows why it has none. It also gives the rows that eventually vanish, and solves puzzles from scattered clues.

Its answers are proved: a jump equals that many single steps, every ancestor or solution is a real one, and the counts are exact. Some of the proofs need the modulus to be truly a prime, and from 1,681 up, it's only tested that the package refuses every other number. Speed and the wording of refusals are only tested too. [The details](#whats-proved-and-whats-only-tested) are below.

## Getting started

Make a project and add the package to it, where DIR is this folder:

```sh
stet new triangles tool empty
cd triangles
stet add DIR patterns/additive
```

Put this program in src/main.stet. It jumps a trillion generations, looks for the ancestors of two rows, and counts the rows that vanish.

```stet rows/main.stet
import patterns/additive { Rule }

fn main() {
  // On a ring, each cell becomes the sum of its two neighbors, modulo 2.
  rule = Rule.new([1, 0, 1], 2, :wrapping)
  far = rule.jump([1, 0, 0, 0, 0, 0], 1_000_000_000_000)
  Console.print("{far}")

  for target in [far, [1, 0, 0, 0, 0, 0]] {
    match rule.ancestors(target) {
      :found(family) => Console.print("{family.count()} ancestors, such as {family.example}")
      :unreachable(check) => Console.print("none, as it fails the check {check.weights}")
    }
  }

  doomed = rule.vanishing(6)
  if doomed.get(1) is some(row) { Console.print("{doomed.count()} rows vanish, such as {row}") }
}
```

Then `stet run` prints:

```text rows/output
[0, 0, 1, 0, 1, 0]
4 ancestors, such as [0, 0, 0, 1, 0, 0]
none, as it fails the check [1, 0, 1, 0, 1, 0]
4 rows vanish, such as [1, 0, 1, 0, 1, 0]
```

For a longer tour that draws its patterns, run `stet run demo/main.stet` in this folder.

A puzzle shows a few cells of a pattern, and asks for its starting row. This program solves one, and then tries it with a wrong clue:

```stet puzzle/main.stet
import patterns/additive { Clue, Rule }

fn main() {
  rule = Rule.new([1, 1, 1], 3, :fixed)
  for last_value in [1, 2] {
    // Each clue is a generation, a position and that cell's value.
    clues = [Clue(0, 0, 1), Clue(1, 0, 0), Clue(2, 1, 0), Clue(3, 1, last_value)]
    match rule.solve(4, clues) {
      :solved(solutions) => {
        Console.print("{solutions.count()} solutions, such as {solutions.example}")
        cells = solutions.forced(4).map(cell => cell.map(value => "{value}") else "?")
        Console.print("generation 4 is {cells.join(" ")}")
        Console.print("any one of {solutions.spare()} can go, and {solutions.trimmed()} are enough")
        Console.print("so are {solutions.trimmed_avoiding([0])}, with no starting cell")
      }
      :impossible(check) => Console.print("none, as the values fail the check {check.weights}")
    }
  }
}
```
```text puzzle/output
3 solutions, such as [1, 2, 2, 0]
generation 4 is ? ? 2 1
any one of [0, 1, 3] can go, and [0, 1, 2] are enough
so are [1, 2, 3], with no starting cell
none, as the values fail the check [2, 2, 0, 1]
```

## The calls

A row is a list of remainders, from 0 to one less than the prime. A *family* stands for a set of rows that may be far too large to list. A *giveaway* is a clue that you'd rather not show.

| Call | What it gives |
|-|-|
| `Rule.new(weights, prime, ends)` | A rule. The weights go from left to right, with the cell's own in the middle, so there's an odd number of them: pad a lopsided rule with zeros, as in `[1, 1, 0]`. The prime can be any that fits in an Int. `:wrapping` ends make a ring, and beyond `:fixed` ends every cell is 0. |
| `rule.step(row)` | The next generation. |
| `rule.jump(row, generations)` | The row after that many steps. |
| `rule.ancestors(target, generations = 1)` | `:found(family)`, with all the rows that become the target in exactly that many steps, or else `:unreachable(check)`. |
| `rule.jump_far`, `rule.ancestors_far` | The same, for a `big.Nat` of generations, such as 10^100. |
| `rule.vanishing(width)` | The family of rows that ever become all zeros, including that row itself. |
| `family.count()` | How many rows it has, as a `big.Nat`. That's the prime to the power of `family.freedom()`. |
| `family.example`, `family.get(index)` | One of its rows, or each in turn from index 0. |
| `family.pick(choices)` | The row for a list of `freedom()` remainders. Random choices give a random row. |
| `check.weights`, `check.passes(row)` | A row passes if the sum of each cell times its weight is a multiple of the prime. |
| `Clue(generation, position, value)` | A clue. The starting row is generation 0, and positions count from 0. |
| `rule.solve(width, clues)` | `:solved(solutions)`, with all the starting rows whose patterns show every clue, or else `:impossible(check)`. Clues are numbered from 0 in your order. |
| `solutions.count()`, `freedom()`, `example`, `get(index)`, `pick(choices)` | The same as a family's. |
| `solutions.forced(generation)` | For each cell, the value that every solution has there, or `none` if the cell is open. |
| `Clue.far`, `solutions.forced_far` | The same as `Clue` and `forced`, for a generation that's a `big.Nat`. |
| `solutions.spare()` | The numbers of the clues that could each be removed alone without changing the solutions. |
| `solutions.trimmed()` | The numbers of the clues whose cells aren't forced by those before them. They have the same solutions as the whole list, and taken by themselves none is spare. |
| `solutions.trimmed_avoiding(giveaways)` | The same, but using your other clues in place of the giveaways, which are clue numbers in any order. You can ask again with others. |

**A giveaway that your other clues can't replace is still kept,** with no refusal or warning, since trimming never changes the solutions. The giveaways take their turns last, by rising number, so if one is in the answer, your other clues weren't enough.

A puzzle's check has one weight for each clue, and `passes` takes one value for each. The last weight that isn't 0 is a 1, on the first clue that can't hold along with those before it. The weighted clues disagree, and would agree if any one of them went.

The names `Basis`, `Pivot`, `Deductions` and `Puzzle` can be imported too, but they're the package's inner parts, and have no calls that you can make.

## Limits and refusals

**`vanishing` and `solve` take a width from 0 to 1,000,000,** and refuse any other. A row that you supply yourself can be wider. An allowed width can still [take hours](#speed), or be too much for your memory, which stops your program with no failure to catch.

`get` only reaches the indexes that fit in an Int. If the count is larger, `pick` still reaches every row.

A call that's given bad input fails with a `Problem` that says what's wrong. Besides a bad width, these are the only refusals:

- `Rule.new` refuses a modulus that fails its test for primes, or an even number of weights.
- The other calls refuse negative generations, and a row or a list of choices or values that holds something other than remainders. `pick` and `passes` also refuse a list of the wrong size. The `Problem` gives the first bad position, or the right size.
- If the width is good, `solve` refuses the first bad clue. It gives that clue's number and the first of these that applies: a negative generation, a position outside the row, or a value that isn't a remainder.
- `trimmed_avoiding` refuses the first giveaway in your list that isn't the number of a clue. It fails with `NotAClue { number }` in place of a `Problem`.

## What's proved and what's only tested

The proofs hold for every rule, width and number of generations. meaning.stet defines their words, and proved.stet states the promises as a user's own calls. They take the claims of `big`, `random` and std as given.

Some promises below are made "for a true prime". `Rule.new` is proved to accept every prime, to refuse every other number below 1,681, and to run the Miller-Rabin test with the first twelve primes as bases. It's a published result that no composite number below 2^64 passes that test (Sorenson and Webster, 2017), but that isn't proved here.

### Proved

**Steps and jumps.** A step makes each cell the remainder of the weighted sum of its neighbors. A jump gives exactly the row that the same number of single steps would.

**Ancestors and vanishing rows.** Every row of a family leads to its target, and every row from `vanishing` is all zeros after `width` steps. When the answer is `:unreachable`, the target fails its check, and every row that can be reached in that many steps passes. For a true prime, no other row ever vanishes, and a family's count is exact: the indexes below it give every row once, and so do the lists of choices for `pick`.

**Solutions and forced cells.** Every solution that's offered shows every clue. Their count is exact in the same sense, and index 0 is the example. If `forced` gives a cell a value, every solution has that value there, and if it gives `none`, two solutions differ there.

**Trimming.** Both kinds keep a clue exactly when those whose turns come before it don't force its cell. The kept clues have the same solutions as the whole list, and taken by themselves none is spare. No giveaway is kept if your other clues are enough, and with no giveaways the two kinds agree. For a true prime, `spare` lists exactly the clues that could each go alone. All three lists are in rising order.

**Clues that disagree.** When the answer is `:impossible`, your clues' values fail its check, and any real pattern's values at those places pass. The check gives weight 1 to the first clue that can't hold along with those before it. Its other weights are 0, except on earlier clues that trimming would keep. The weighted clues disagree, and for a true prime, they would agree if any one of them went.

**Refusals.** The calls refuse exactly the input that's [listed above](#limits-and-refusals), and name the fault as it says.

**Ending without a panic.** Every call ends. `Rule.new`, `step`, `freedom`, `get`, `pick`, `passes`, `spare`, `trimmed` and making a clue never panic. Nor does `count`, unless the `big` library's multiplication runs out of stack. For a true prime, the other calls never panic either. Those also check their own work on every call, by running forward the few rows that a family is built from, and by multiplying each inverse back, and would panic if a check failed.

### Only tested

- The refusal of composite numbers from 1,681 up is tested against a sieve up to 100,000, on the composites that fool fewer bases, and on the largest Ints.
- No proof can show that meaning.stet says what the spec means, so the tests compare the calls with a separate, slow model. It tries every row at small widths, and uses Gaussian elimination at up to 40 cells, or 12 for puzzles. test/wide_rows.stet compares counts with a formula at up to 1,535 cells, and jumps a row of a million.
- Tests cover the wording of each refusal, that the same call gives the same rows in the same order, and that `get(0)` is a family's example.
- Time and memory aren't proved. test/timed.sh checks that a puzzle of 200 cells and 400 distant clues takes under 10 s in a built program. It checks the same of `forced`, at 1,000 cells with 1,000 clues and generation 10^18, and at 10,000 cells with 10 clues and generation 1,000.
- A program that imports the package proves again the claims that it relies on, which takes about 20 s the first time. test/importers.sh checks that this passes for the examples on this page, for a program that makes every call, and under `must not panic`.
- test/inner_parts.sh checks that no call on an inner part is within your reach.

## If your program forbids panics

Code under `must not panic` can call `Rule.new`, `step`, `count`, `freedom`, `get`, `pick`, `passes`, `spare` and `trimmed`, and can make clues.

It can't call `jump`, `ancestors`, `forced`, their `_far` forms, `vanishing`, `solve` or `trimmed_avoiding`, since those are only proved not to panic if the modulus is truly a prime. So it can use a family, solutions or a check, but has to be given them. `must not panic` also covers what a file imports, so put it on the module that uses the answers, such as this src/choosing.stet:

```stet strict/choosing.stet
must not panic

import patterns/additive { Family }

pub fn second_row(family: Family) -> List<Int>? { family.get(1) }
```

Then make the other calls from a file that says `must only panic explicitly`, which accepts every call:

```stet strict/main.stet
must only panic explicitly

import patterns/additive { Rule }
import ./choosing

fn main() {
  doomed = Rule.new([1, 0, 1], 2, :wrapping).vanishing(6)
  if choosing.second_row(doomed) is some(row) { Console.print("{row}") }
}
```
```text strict/output
[1, 0, 1, 0, 1, 0]
```

## Speed

A jump's time grows with the number of digits in its length. Between fixed ends it first takes some single steps to learn a recurrence, a few for each cell, however far it's going. Most of the work grows with the square of the width, but a jump on a ring with a small prime grows only with the width. These are for three weights and 10^18 generations, on one core:

| Ends | Prime | Cells | `jump` | `ancestors` |
|-|-|-:|-:|-:|
| either | 1,000,000,007 | 1,000 | 0.06 s | 0.2 s |
| fixed | 1,000,000,007 | 10,000 | 7 s | 15 s |
| wrapping | 2 | 98,304 | 0.06 s | 14 s |
| wrapping | 2 | 1,000,000 | 1 s | not timed |

Some calls cost much more than the table suggests:

- **Going back one generation** still grows with the square of the width. For 30,000 cells between fixed ends it takes 22 s.
- **More weights** make every step slower, and between fixed ends `ancestors` takes a jump for each cell that the rule reaches to the left. With eleven weights of 1, the table's 15 s becomes 40 to 70 s.
- **A rule that reaches far to the left, and at all to the right,** between fixed ends, makes the time and memory of `ancestors` and `vanishing` grow with the square of its left reach, even for one generation. At 400 cells modulo 1,000,000,007, reaching 399 left and 1 right takes 15 s, where its mirror image takes 0.03 s. So reverse a lopsided rule and its rows, if that shortens its left reach. Reaching 400 each way takes 33 s and 250 MB, and at 1,000 cells, reaching 30 each way takes 5 s.
- **A prime above 2^31** can be ten times as slow. Modulo 2^61 - 1, the table's 15 s becomes 96 s.
- **`vanishing`** grows with the square of the width too. At 10,000 cells between fixed ends it takes 4 s, so a width near the limit would take hours.
- **On a ring, a length of many thousands of digits** takes time that grows with the square of their number. Modulo 2, 10^100,000 generations take 3 s, even for a few cells.

### A puzzle's speed

Here the *kept* clues are those that `trimmed` lists. There are never more of them than cells.

- **`solve`** takes a jump for each clue, and then compares that clue with each one kept so far. The comparing grows with the width times the clues times the kept clues, however near their generations are. So with a clue for every cell, doubling the width takes at least eight times as long.
- **`forced`** compares each cell with each kept clue, so it grows with the square of the width, times the kept clues plus a few. For a distant generation it also takes one jump, or between fixed ends, up to one for each cell that the rule reaches to the left.
- **`trimmed_avoiding`** takes no jumps, but does all of the comparing again, even with an empty list of giveaways. So it can take as long as `solve`, where `trimmed` takes no time.
- **Memory** grows with the width times the number of clues. A kept clue takes at least 16 bytes for each cell. For a distant generation, `forced` also holds up to one row for each weight.

These are for the weights [1, 1, 1] and fixed ends:

| Prime | Cells | Clues | Generations | `solve` | `forced` | `trimmed_avoiding` |
|-|-:|-:|-:|-:|-:|-:|
| 1,000,000,007 | 200 | 400 | up to 10^18 | 1.6 s | 0.02 s | 0.02 s |
| 1,000,000,007 | 200 | 40,000 | up to 200 | 4 s | 0.01 s | 2 s |
| 1,000,000,007 | 1,000 | 1,000 | up to 10^18 | 40 to 90 s | 2 s | 1.4 s |
| 1,000,000,007 | 10,000 | 10 | up to 1,000 | 0.2 s | 2 s | under 0.01 s |
| 1,000,000,007 | 10,000 | 100 | up to 100 | 0.2 s | 13 s | under 0.01 s |
| 1,000,000,007 | 100,000 | 2 | up to 1 | under 0.01 s | 70 s | under 0.01 s |
| 3 | 1,000 | 1,000 | 1 | 1.7 s | 1 s | 1 s |
| 3 | 2,000 | 2,000 | 1 | 14 s | 8 s | 11 s |
| 3 | 4,000 | 4,000 | 1 | 95 to 180 s | 120 s | 160 s |

In the last three, the clues are all of generation 1. **If your clues are one whole row, ask for its `ancestors` instead,** which takes 0.5 s at 4,000 cells.

All of these times are for a built program, and can differ by a factor of two between runs or machines. `stet run` doesn't optimize, and takes 15 times as long over the first of those puzzles.

## Finding your way around

additive.stet has the public types and the calls on a rule. The folders jumps/, ancestors/ and puzzles/ each hold the code for one job, with its lemmas in a proofs/ folder of its own. The code that they share is at the top, and the lemmas that they share are in proofs/.

The tests of the public calls are in tests/, and the scripts that run whole programs are in test/. To check a change, run `stet prove --thorough` and then `stet test --thorough --scripts`.
