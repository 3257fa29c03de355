# Notes

## Open questions about the spec
None.

## Rules that must always hold
1. A step makes each cell the weighted sum of its neighbors, keeping only the remainder.
2. A jump gives exactly the row that the same number of single steps would.
3. Every ancestor that I'm offered leads to my target, and every solution shows every clue. Their counts are exact: none is left out, and none is offered twice.
4. The rows that I'm told will vanish do, and no other row ever does.
5. If I'm told that a row has no ancestor, or that clues disagree, I get a weighted check. My row or my values fail it, and what any real pattern has in their place passes.
6. A cell is called forced exactly when all solutions agree on it.
7. Trimming never changes the solutions, with or without giveaways, and of the clues that it keeps, taken by themselves, none is spare. With no giveaways, it keeps the same list as plain trimming.
8. Whatever I can call refuses input that makes no sense, with the reason. A width that I ask for is refused exactly when it's negative or above 1,000,000.

## Other rules
- A weight can be any Int, and only its remainder matters.
- Between fixed ends, the row's own first and last cells change like any other.
- A rule can reach past the whole row. On a ring it then goes around again, so one cell can count as several neighbors.
- A row can be empty, and a number of generations can be 0. Each row is its own only ancestor, 0 generations back.
- A call with two faults is refused for one: a modulus that isn't a prime comes before an even number of weights, and negative generations or a wrong size come before a bad cell.
- A family's rows, like a puzzle's solutions, come in no meaningful order.
- Clues may repeat, come in any order of generations, or be none at all. A bad one is refused even if earlier clues disagree, and on a ring its position doesn't wrap.
- A giveaway is one clue, and not its cell, so a repeat of that clue that isn't named is like any other. Naming a giveaway twice is the same as naming it once, and naming any leaves the puzzle's other answers alone.
- Nothing is refused for being slow, but jumps, ancestors and vanishing rows have to suit up to about 10,000 cells, with a reach of a few.
- For three weights, a prime up to 1,000,000,007 and either kind of ends, each of these has to take under 10 seconds in a built program:
  - All of a puzzle's answers, with one generation's forced cells and one trimming with giveaways, for 200 cells and 400 clues at different generations up to 10^18.
  - One generation's forced cells, once a puzzle is solved. That's for 1,000 cells with up to 1,000 clues and a generation up to 10^18, and for 10,000 cells with up to 10 clues and a generation up to 1,000.
