# Notes

## Open questions about the spec
- **What do fixed ends hold?** The spec doesn't say. Here every cell beyond an end is 0 forever, and the row's own first and last cells change like any other. Ends that held another value would keep feeding the row, so it could no longer vanish and stay gone.
- **How far back is an ancestor?** The caller chooses the number of generations, and the default is one. "Reachable" means reachable in exactly that many.
- **How wide a row, and how far a reach, have to be quick?** The spec gives no sizes. The search suits up to about 10,000 cells and a reach of a few cells, and refuses nothing for being slow (see Speed in README.md). Rules that reach hundreds of cells would need a second search, by Gaussian elimination.
- **Is a published test enough to call a number a prime?** Here it is. To prove it instead, `Rule.new` would have to divide or factor, which is slow for the largest primes.

## Rules that must always hold
1. A step makes each cell the weighted sum of its neighbors, keeping only the remainder.
2. A jump gives exactly the row that the same number of single steps would.
3. Every ancestor that I'm offered really leads to my target.
4. If I'm told that a row has no ancestor, I get a weighted check that every reachable row passes and my row fails.
5. The number of ancestors is exact: none is left out, and none is offered twice.
6. The rows that I'm told will vanish do, and no other row ever does.
7. Input that makes no sense is refused with the reason, and never gets an answer.

## Other rules
- A weight can be any Int, and only its remainder matters. A cell that isn't a remainder is refused, not reduced.
- A rule can reach past the whole row. On a ring it then goes around again, so one cell can count as several neighbors.
- A call with two faults is refused for one: a modulus that isn't a prime comes before an even number of weights, and negative generations or a wrong size come before a bad cell. Positions count from 0.
- A row can be empty, and a number of generations can be 0. Each row is its own only ancestor, 0 generations back.
- The same call always gives the same answer. A family's rows come in no meaningful order, and `get(0)` is its example.
