# Reviews

## 2027-01-08, at e9476c6

**No bug found.**

### What I tried
All of it ran through a separate program that imports the package, in an optimized build.

- 51,500 random questions against my own model by matrices, with no difference. They covered steps, jumps, ancestors, vanishing rows, and puzzles with their forced cells, spare clues, checks and giveaways. They had 0 to 28 cells, both kinds of ends, primes from 2 to 2^63 - 25, weights at the limits of an Int, rules wider than the row, and generations up to 10^30. Puzzles were read from a known pattern, and some had one value changed.
- The ticket's cases 1 to 5, giveaways that repeat, name every clue or aren't clues, and 200,000 clues that repeat two cells.
- Bad widths, clues, cells, generations and moduli, alone and two at a time, and a printed count of 90,000 digits.
- Puzzles at the size that has 10 seconds, for ten primes, two rules and both kinds of ends. The slowest took 2 s.
- Ancestors and vanishing rows at up to 10,000 cells, and rules against their mirror images.
- `stet release` and `stet prove deps` in a project that holds the README's puzzle example. Both passed.

### For the owner to decide
These times are from a busy machine, and may be twice those in README.md.

1. **Should a giveaway be kept without a warning?** This is the open question in NOTES.md, and it comes up in the ticket's own use. I shuffled six generations of a 12-cell ring and named every starting cell as a giveaway. With [1, 0, 1] modulo 2, and with [1, 1, 1] modulo 3, all 200 puzzles still kept two starting cells. Between fixed ends none did. Dropping those two would let in more solutions, so keeping them is fair. But the ticket says that trimming passes over giveaways, and a setter only finds out by comparing the two lists.
2. **Does `forced` have to suit wide rows?** README.md says that it takes one jump for each cell, and no limit is set beyond 200 cells. With [1, 1, 1] modulo 1,000,000,007 and fixed ends, a puzzle of 10,000 cells and three clues is solved in 1 ms, and then `forced(1000)` takes 3 minutes. With 1,000 cells and only one solution, `forced(10^18)` takes 82 s, where a jump from that solution gives the same cells in 0.13 s.
3. **Is a minute acceptable for ancestors at 10,000 cells?** NOTES.md says that this width has to suit "a reach of a few". For 10^18 generations between fixed ends, three weights take 16 s modulo 1,000,000,007, and 76 s modulo 2^61 - 1. Eleven weights take 71 s with the smaller prime. Also, README.md warns of rules that reach far on both sides, but far on the left and one cell on the right is enough. At 400 cells and one generation, reaching 399 left and 1 right takes 19 s, and its mirror image takes 0.04 s.
4. **Should an absurd width be refused?** As README.md warns, it can run out of memory: `vanishing(2^56)` stops the caller's program, while one more cell gets a `Problem`. That matters to a program that passes on a width which its own user typed.
5. **Are `Basis`, `Pivot`, `Deductions` and `Puzzle` meant to be public?** README.md doesn't list them, but an importer can use them, and they don't refuse bad input. `add([2, 0])` on `Basis.new(2, 4)` panics, saying that 4 passed the test for primes. I found no way to spoil a documented call's answer with them.
