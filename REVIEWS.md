# Reviews

## 2027-01-08, at e9476c6

**No bug found.**

### What I tried
All of it ran through a separate program that imports the package, in an optimized build.

- 51,500 random questions against my own model by matrices, with no difference. They covered steps, jumps, ancestors, vanishing rows, and puzzles with their forced cells, spare clues, checks and giveaways. They had 0 to 28 cells, both kinds of ends, primes from 2 to 2^63 - 25, weights at the limits of an Int, rules wider than the row, and generations up to 10^30. Puzzles were read from a known pattern, and some had one value changed.
- The ticket's cases 1 to 5, giveaways that repeat, name every clue or aren't clues, and 200,000 clues that repeat two cells.
- Bad widths, clues, cells, generations and moduli, alone and two at a time, and a printed count of 90,000 digits.
- Puzzles at the size that has 10 seconds, for ten primes, two rules and both kinds of ends. The slowest took 2 s.
- Ancestors and vanishing rows at up to 10,000 cells, and rules against their mirror images.
- `stet release` and `stet prove deps` in a project that holds the README's puzzle example. Both passed.

### For the owner to decide
These times are from a busy machine, and may be twice those in README.md.

1. **Should a giveaway be kept without a warning?** This is the open question in NOTES.md, and it comes up in the ticket's own use. I shuffled six generations of a 12-cell ring and named every starting cell as a giveaway. With [1, 0, 1] modulo 2, and with [1, 1, 1] modulo 3, all 200 puzzles still kept two starting cells. Between fixed ends none did. Dropping those two would let in more solutions, so keeping them is fair. But the ticket says that trimming passes over giveaways, and a setter only finds out by comparing the two lists.
2. **Does `forced` have to suit wide rows?** README.md says that it takes one jump for each cell, and no limit is set beyond 200 cells. With [1, 1, 1] modulo 1,000,000,007 and fixed ends, a puzzle of 10,000 cells and three clues is solved in 1 ms, and then `forced(1000)` takes 3 minutes. With 1,000 cells and only one solution, `forced(10^18)` takes 82 s, where a jump from that solution gives the same cells in 0.13 s.
3. **Is a minute acceptable for ancestors at 10,000 cells?** NOTES.md says that this width has to suit "a reach of a few". For 10^18 generations between fixed ends, three weights take 16 s modulo 1,000,000,007, and 76 s modulo 2^61 - 1. Eleven weights take 71 s with the smaller prime. Also, README.md warns of rules that reach far on both sides, but far on the left and one cell on the right is enough. At 400 cells and one generation, reaching 399 left and 1 right takes 19 s, and its mirror image takes 0.04 s.
4. **Should an absurd width be refused?** As README.md warns, it can run out of memory: `vanishing(2^56)` stops the caller's program, while one more cell gets a `Problem`. That matters to a program that passes on a width which its own user typed.
5. **Are `Basis`, `Pivot`, `Deductions` and `Puzzle` meant to be public?** README.md doesn't list them, but an importer can use them, and they don't refuse bad input. `add([2, 0])` on `Basis.new(2, 4)` panics, saying that 4 passed the test for primes. I found no way to spoil a documented call's answer with them.

## 2027-01-08, at c9de226

**No bug found.** This review looked where the one above didn't.

### What I tried
The calls ran in separate programs that import the package, and the times are for optimized builds.

- 3,000 rules at 41 to 130 cells against my own model by single steps and elimination, with no difference in jumps, ancestors, checks or vanishing rows. The rules were products of short ones, with gaps and padding, so 1,828 had a row besides the blank one that vanishes. The primes included those on each side of 2^31 and 2^32, and the generations those on each side of the width and of four times it.
- 262,004 moduli against `factor`, with no difference. They included Carmichael numbers, other products that tend to fool the test for primes, and the largest 2,000 Ints.
- Every index of families of up to 65,536 rows, the largest index where the count is 2^62 to 2^64, and a count of 63 million bits, which took 0.3 s and didn't run out of stack.
- Times for vanishing at 6,561 to 10,000 cells, including rules under which every row vanishes (4 s at worst). Also short jumps against single steps at 100,000 cells, a rule padded with 2,000 zeros, and ancestors 10^100 generations back at 10,000 cells (70 s at worst).
- Whole shuffled pictures as clues, 64 tasks trimming one solved puzzle, and distant clues saved as JSON and read back.
- Importers that each make just one or two calls, with no cached proofs; one whose modules share the package's file names; and ones that forbid panics. Forging a rule with a composite modulus, by a literal or from JSON, doesn't compile. The package's own `stet release` passes.

I didn't try it in a web page, or from another language.

### For the owner to decide
The five questions above still stand.

1. **Do wide puzzles with many clues have to be quick?** No limit is set beyond 200 cells. Take [1, 1, 1] modulo 3 with fixed ends, start with i * i % 3 in cell i, and give all of generation 1 as clues. The answers agree with `ancestors`, but take minutes at 4,000 cells:

   | Cells and clues | `ancestors` of that row | `solve` | `trimmed()` | `trimmed_avoiding([])` |
   |-:|-:|-:|-:|-:|
   | 1,000 | 0.04 s | 1.6 s | under 1 ms | 1.2 s |
   | 2,000 | 0.15 s | 29 s | under 1 ms | 22 s |
   | 4,000 | 0.6 s | 208 s | under 1 ms | 130 s |

   README.md gives a puzzle's time as one jump for each clue, which wouldn't lead a user to expect this. Asking again with giveaways can also cost as much as solving again, where README.md's examples take a fiftieth and a half. For 20 shuffled generations of 1,000 cells under that rule, `solve` took 30 s, and avoiding the clues that `trimmed` keeps took 34 s.
2. **Should a program that says `must not panic` be able to use the calls that never panic?** With that line, a `main` that prints `Rule.new([1, 0, 1], 2, :wrapping).step([1, 0, 0])` is rejected by `stet prove` and `stet release`, which say "`step` may panic". `stet prove` says the same of a family's `freedom`, `get` and `pick`. README.md is right that these never panic, and an importer's own `claim never panics` is proved for each. `must only panic explicitly` works too, but README.md mentions neither way around it.
