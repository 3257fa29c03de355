# additive

A Stet package for rows of cells in which each cell becomes a weighted sum of its neighbors, modulo a prime. It jumps to distant generations, finds and counts the rows that could have come before, explains why a row has none, gives the rows that eventually vanish, and solves puzzles from scattered clues.

```
.......#.......
......#.#......      weights [1, 0, 1], modulo 3
.....#.o.#.....
....#.....#....      . is 0, # is 1 and o is 2
...#.#...#.#...
..#.o.#.#.o.#..
.#.....o.....#.
```

Add it to your project with `stet add DIR patterns/additive`, where DIR is this folder.

```stet rows/main.stet
import patterns/additive { Rule }

fn main() {
  // On a ring, each cell becomes the sum of its two neighbors, modulo 2.
  rule = Rule.new([1, 0, 1], 2, :wrapping)
  far = rule.jump([1, 0, 0, 0, 0, 0], 1_000_000_000_000)
  Console.print("{far}")

  for target in [far, [1, 0, 0, 0, 0, 0]] {
    match rule.ancestors(target) {
      :found(family) => Console.print("{family.count()} ancestors, such as {family.example}")
      :unreachable(check) => Console.print("none, as it fails the check {check.weights}")
    }
  }

  doomed = rule.vanishing(6)
  if doomed.get(1) is some(row) { Console.print("{doomed.count()} rows vanish, such as {row}") }
}
```
```text rows/output
[0, 0, 1, 0, 1, 0]
4 ancestors, such as [0, 0, 0, 1, 0, 0]
none, as it fails the check [1, 0, 1, 0, 1, 0]
4 rows vanish, such as [1, 0, 1, 0, 1, 0]
```

demo/main.stet is a longer tour, which draws its patterns.

A puzzle shows a few cells of a pattern, and asks for its starting row:

```stet puzzle/main.stet
import patterns/additive { Clue, Rule }

fn main() {
  rule = Rule.new([1, 1, 1], 3, :fixed)
  for last_value in [1, 2] {
    // Each clue is a generation, a position and that cell's value.
    clues = [Clue(0, 0, 1), Clue(1, 0, 0), Clue(2, 1, 0), Clue(3, 1, last_value)]
    match rule.solve(4, clues) {
      :solved(solutions) => {
        Console.print("{solutions.count()} solutions, such as {solutions.example}")
        cells = solutions.forced(4).map(cell => cell.map(value => "{value}") else "?")
        Console.print("generation 4 is {cells.join(" ")}")
        Console.print("any one of {solutions.spare()} can go, and {solutions.trimmed()} are enough")
        Console.print("so are {solutions.trimmed_avoiding([0])}, with no starting cell")
      }
      :impossible(check) => Console.print("none, as the values fail the check {check.weights}")
    }
  }
}
```
```text puzzle/output
3 solutions, such as [1, 2, 2, 0]
generation 4 is ? ? 2 1
any one of [0, 1, 3] can go, and [0, 1, 2] are enough
so are [1, 2, 3], with no starting cell
none, as the values fail the check [2, 2, 0, 1]
```

## The calls

A row is a list of remainders, from 0 to one less than the prime.

| Call | What it gives |
|-|-|
| `Rule.new(weights, prime, ends)` | A rule. The weights go from left to right, with the cell's own in the middle, so there's an odd number of them: pad a lopsided rule with zeros, as in `[1, 1, 0]`. The prime can be any that fits in an Int. `:wrapping` ends make a ring, and beyond `:fixed` ends every cell is 0. |
| `rule.step(row)` | The next generation. |
| `rule.jump(row, generations)` | The row after that many steps. |
| `rule.ancestors(target, generations = 1)` | `:found(family)`, with all the rows that become the target in exactly that many steps, or else `:unreachable(check)`. |
| `rule.jump_far`, `rule.ancestors_far` | The same, for a `big.Nat` of generations, such as 10^100. |
| `rule.vanishing(width)` | The family of rows that ever become all zeros, including that row itself. |
| `family.count()` | How many rows it has, as a `big.Nat`. That's the prime to the power of `family.freedom()`. |
| `family.example`, `family.get(index)` | One of its rows, or each in turn from index 0. |
| `family.pick(choices)` | The row for a list of `freedom()` remainders. Random choices give a random row. |
| `check.weights`, `check.passes(row)` | A row passes if the sum of each cell times its weight is a multiple of the prime. |
| `Clue(generation, position, value)` | A clue. The starting row is generation 0, and positions count from 0. |
| `rule.solve(width, clues)` | `:solved(solutions)`, with all the starting rows whose patterns show every clue, or else `:impossible(check)`. Clues are numbered from 0 in your order. |
| `solutions.count()`, `freedom()`, `example`, `get(index)`, `pick(choices)` | The same as a family's. |
| `solutions.forced(generation)` | For each cell, the value that every solution has there, or `none` if the cell is open. |
| `Clue.far`, `solutions.forced_far` | The same as `Clue` and `forced`, for a generation that's a `big.Nat`. |
| `solutions.spare()` | The numbers of the clues that could each be removed alone without changing the solutions. |
| `solutions.trimmed()` | The numbers of the clues whose cells aren't forced by those before them. They have the same solutions as the whole list, and taken by themselves none is spare. |
| `solutions.trimmed_avoiding(giveaways)` | The same, but using your other clues in place of the giveaways, which are clue numbers in any order. You can ask again with others. |

**A giveaway that your other clues can't replace is still kept,** with no refusal or warning, since trimming never changes the solutions. The giveaways take their turns last, by rising number, so if one is in the answer, your other clues weren't enough.

A puzzle's check has one weight for each clue, and `passes` takes one value for each. The last weight that isn't 0 is a 1, on the first clue that can't hold along with those before it. The weighted clues disagree, and would agree if any one of them went.

**`vanishing` and `solve` take a width from 0 to 1,000,000,** and refuse any other. A row that you supply yourself can be wider.

A call that's given bad input fails with a `Problem` that says what's wrong. The exception is `trimmed_avoiding`, which fails with `NotAClue { number }`, for the first giveaway that isn't the number of a clue.

The names `Basis`, `Pivot`, `Deductions` and `Puzzle` can be imported too, but they're the package's inner parts, and have no calls that you can make.

## If your program forbids panics

Code under `must not panic` can call `Rule.new`, `step`, `count`, `freedom`, `get`, `pick`, `passes`, `spare` and `trimmed`, and can make clues.

It can't call `jump`, `ancestors`, `forced`, their `_far` forms, `vanishing`, `solve` or `trimmed_avoiding`, whose proofs have [a dagger](#ending-without-a-panic). So it can use a family, solutions or a check, but has to be given them. `must not panic` also covers what a file imports, so put it on the module that uses the answers, such as this src/choosing.stet:

```stet strict/choosing.stet
must not panic

import patterns/additive { Family }

pub fn second_row(family: Family) -> List<Int>? { family.get(1) }
```

Then make the other calls from a file that says `must only panic explicitly`, which accepts every call:

```stet strict/main.stet
must only panic explicitly

import patterns/additive { Rule }
import ./choosing

fn main() {
  doomed = Rule.new([1, 0, 1], 2, :wrapping).vanishing(6)
  if choosing.second_row(doomed) is some(row) { Console.print("{row}") }
}
```
```text strict/output
[1, 0, 1, 0, 1, 0]
```

## Speed

A jump's time grows with the number of digits in its length. Between fixed ends it first takes some single steps to learn a recurrence, a few for each cell, however far it's going. Most of the work grows with the square of the width, but a jump on a ring with a small prime grows only with the width. These are for three weights and 10^18 generations, on one core:

| Ends | Prime | Cells | `jump` | `ancestors` |
|-|-|-:|-:|-:|
| either | 1,000,000,007 | 1,000 | 0.06 s | 0.2 s |
| fixed | 1,000,000,007 | 10,000 | 7 s | 15 s |
| wrapping | 2 | 98,304 | 0.06 s | 14 s |
| wrapping | 2 | 1,000,000 | 1 s | not timed |

Some calls cost much more than the table suggests:

- **Going back one generation** still grows with the square of the width. For 30,000 cells between fixed ends it takes 22 s.
- **More weights** make every step slower, and between fixed ends `ancestors` takes a jump for each cell that the rule reaches to the left. With eleven weights of 1, the table's 15 s becomes 40 to 70 s.
- **A rule that reaches far to the left, and at all to the right,** between fixed ends, makes the time and memory of `ancestors` and `vanishing` grow with the square of its left reach, even for one generation. At 400 cells modulo 1,000,000,007, reaching 399 left and 1 right takes 15 s, where its mirror image takes 0.03 s. So reverse a lopsided rule and its rows, if that shortens its left reach. Reaching 400 each way takes 33 s and 250 MB, and at 1,000 cells, reaching 30 each way takes 5 s.
- **A prime above 2^31** can be ten times as slow. Modulo 2^61 - 1, the table's 15 s becomes 96 s.
- **`vanishing`** grows with the square of the width too. At 10,000 cells between fixed ends it takes 4 s, so a width near the limit would take hours.
- **On a ring, a length of many thousands of digits** takes time that grows with the square of their number. Modulo 2, 10^100,000 generations take 3 s, even for a few cells.

### A puzzle's speed

Here the *kept* clues are those that `trimmed` lists. There are never more of them than cells.

- **`solve`** takes a jump for each clue, and then compares that clue with each one kept so far. The comparing grows with the width times the clues times the kept clues, however near their generations are. So with a clue for every cell, doubling the width takes at least eight times as long.
- **`forced`** compares each cell with each kept clue, so it grows with the square of the width, times the kept clues plus a few. For a distant generation it also takes one jump, or between fixed ends, up to one for each cell that the rule reaches to the left.
- **`trimmed_avoiding`** takes no jumps, but does all of the comparing again, even with an empty list of giveaways. So it can take as long as `solve`, where `trimmed` takes no time.
- **Memory** grows with the width times the number of clues. A kept clue takes at least 16 bytes for each cell. For a distant generation, `forced` also holds up to one row for each weight.

These are for the weights [1, 1, 1] and fixed ends:

| Prime | Cells | Clues | Generations | `solve` | `forced` | `trimmed_avoiding` |
|-|-:|-:|-:|-:|-:|-:|
| 1,000,000,007 | 200 | 400 | up to 10^18 | 1.6 s | 0.02 s | 0.02 s |
| 1,000,000,007 | 200 | 40,000 | up to 200 | 4 s | 0.01 s | 2 s |
| 1,000,000,007 | 1,000 | 1,000 | up to 10^18 | 40 to 90 s | 2 s | 1.4 s |
| 1,000,000,007 | 10,000 | 10 | up to 1,000 | 0.2 s | 2 s | under 0.01 s |
| 1,000,000,007 | 10,000 | 100 | up to 100 | 0.2 s | 13 s | under 0.01 s |
| 1,000,000,007 | 100,000 | 2 | up to 1 | under 0.01 s | 70 s | under 0.01 s |
| 3 | 1,000 | 1,000 | 1 | 1.7 s | 1 s | 1 s |
| 3 | 2,000 | 2,000 | 1 | 14 s | 8 s | 11 s |
| 3 | 4,000 | 4,000 | 1 | 95 to 180 s | 120 s | 160 s |

In the last three, the clues are all of generation 1. **If your clues are one whole row, ask for its `ancestors` instead,** which takes 0.5 s at 4,000 cells.

All of these times are for a built program, and can differ by a factor of two between runs or machines. `stet run` doesn't optimize, and takes 15 times as long over the first of those puzzles.

## What's proved

These hold for the calls in the table above, for every rule, width and number of generations. meaning.stet defines a step and the words about puzzles, and proved.stet states the promises as a user's own calls.

A dagger (†) marks what's only proved for a modulus that really is a prime. `Rule.new` tests for that, but its test isn't fully proved: see [Where the proofs stop](#where-the-proofs-stop).

### Jumps, ancestors and vanishing rows

- A step makes each cell the remainder of the weighted sum of its neighbors.
- A jump gives exactly the row that the same number of single steps would.
- Every row of a family leads to its target.
- A family's count is exact. The indexes below it give every ancestor once, and so do the lists of choices for `pick`. †
- When the answer is `:unreachable`, every reachable row passes its check, and the target fails it. So a row that has an ancestor is never said to have none.
- Every row from `vanishing` is all zeros after `width` steps.
- No other row ever vanishes, however long you wait. †

### Puzzles

- Every offered solution shows every clue.
- The count of solutions is exact. The indexes below it give every solution once, starting with the example, and so do the lists of choices for `pick`.
- If `forced` gives a cell a value, every solution has that value there. If it gives `none`, two solutions differ there.
- `spare` lists exactly the clues that could each go alone without changing the solutions. †
- `trimmed` goes through the clues in order, and keeps a clue exactly when those before it don't force its cell.
- `trimmed_avoiding` does the same, with the giveaways moved to the end. It keeps no giveaway if your other clues are enough, and with no giveaways it gives the same list as `trimmed`.
- After either trimming, the kept clues have the same solutions as the whole list, and taken by themselves none is spare.
- The numbers from `spare` and from either trimming are in rising order.
- When the answer is `:impossible`, your clues' values fail its check, and any real pattern's values at those places pass it.
- That check gives weight 1 to the first clue that can't hold along with those before it. Its other weights are 0, except on earlier clues that trimming would keep. The weighted clues disagree.
- They would agree if any one of them went. †

### Refusals

These are the only refusals, and such input is always refused.

- `Rule.new` refuses an even number of weights, or a modulus that fails its test for primes. The `Problem` says which.
- The other calls refuse a row or a list of choices or values that holds something other than remainders, a list of the wrong size for `pick` or `passes`, negative generations, and a width that's negative or above 1,000,000. The `Problem` names the fault, with the first bad position or the right size.
- If the width is good, `solve` refuses the first bad clue. It gives that clue's number and the first of these that applies: a negative generation, a position outside the row, or a value that isn't a remainder.
- `trimmed_avoiding` refuses the first giveaway in your list that isn't the number of a clue, and gives that number.

### Ending without a panic

- Every call ends.
- `Rule.new`, `step`, `freedom`, `get`, `pick`, `passes`, `spare`, `trimmed` and making a clue never panic.
- Nor do jumps, `ancestors`, `vanishing`, `solve`, `forced` and `trimmed_avoiding`. So for any valid target or puzzle, you get either its rows or a check. †

### Where the proofs stop

- **That a modulus from 1,681 up really is a prime.** `Rule.new` is proved to run the Miller-Rabin test for the first twelve primes. It's also proved that every prime passes, and that no other number below 1,681 does. The rest is a published result, that no composite number below 2^64 passes (Sorenson and Webster, 2017). Here it's only tested: against a sieve up to 100,000, on the composites that fool fewer bases, and on the largest Ints.
- **Time and memory.** A call is proved to end, but not to end soon. A width that's allowed can still be too much for your memory, and that stops your program, with no `Problem` to catch. The speeds above were measured.
- **`get` only reaches the indexes that fit in an Int.** If the count is larger, `pick` still reaches every row.
- **`count` never panics, unless it runs out of stack** in the `big` library's multiplication.
- **Other libraries.** The proofs take the claims of `big`, `random` and std as given.

## What's checked on every call

Neither of these checks can fail for a prime, and that's proved. They panic if they do.

- The few rows that a family is built from are run forward first, to see that they lead where they should.
- Each inverse that a division uses is multiplied back.

## What's only tested

- The wording of each refusal.
- That no call on an inner part is within your reach, by test/inner_parts.sh.
- That a program which imports the package passes `stet prove`. It proves again the claims that it relies on, which takes about 20 s the first time. test/importers.sh tries the examples above, and a program that makes every call.
- That `must not panic` accepts the calls that never panic, by the same script.
- That the same call gives the same rows in the same order, and that `get(0)` is a family's example.
- That meaning.stet says what the spec means. The tests compare the calls with a separate model, by trying every row at small widths, and by Gaussian elimination at up to 40 cells, for rules that reach up to 20 cells each way. test/wide_rows.stet compares counts with a formula at up to 1,535 cells, and jumps a million. Puzzles are compared with trying every row at up to 6 cells, and with the ranks of matrices at up to 12.
- That a puzzle of 200 cells and 400 distant clues takes under 10 s in a built program, with one trimming that avoids giveaways, by test/timed.sh.
- That `forced` takes under 10 s for three weights, at 1,000 cells with 1,000 clues and generation 10^18, and at 10,000 cells with 10 clues and generation 1,000, by the same script.
