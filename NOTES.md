# Notes

## Open questions about the spec
None.

## Rules that must always hold
1. A step makes each cell the weighted sum of its neighbors, keeping only the remainder.
2. A jump gives exactly the row that the same number of single steps would.
3. Every ancestor that I'm offered really leads to my target.
4. If I'm told that a row has no ancestor, I get a weighted check that every reachable row passes and my row fails.
5. The number of ancestors is exact: none is left out, and none is offered twice.
6. The rows that I'm told will vanish do, and no other row ever does.
7. Whatever I can call refuses input that makes no sense, with the reason. A width that I ask for is refused exactly when it's negative or above 1,000,000.
8. Every solution that I'm offered shows every clue, and none is missed or counted twice.
9. A cell is called forced exactly when all solutions agree on it, and trimming never changes the solutions, with or without giveaways.
10. If I'm told that clues disagree, every real pattern passes the check and my values fail it.
11. Of the clues that trimming keeps, taken by themselves, none is spare.
12. With no giveaways, trimming keeps the same list as plain trimming.

## Other rules
- Every cell beyond a fixed end is 0 forever, and the row's own first and last cells change like any other.
- "Reachable" means reachable in exactly the chosen number of generations.
- A modulus counts as a prime if it passes the published test that README.md names.
- Jumps, ancestors and vanishing rows have to suit up to about 10,000 cells, with a reach of a few. Nothing is refused for being slow.
- A weight can be any Int, and only its remainder matters. A cell that isn't a remainder is refused, not reduced.
- A rule can reach past the whole row. On a ring it then goes around again, so one cell can count as several neighbors.
- A call with two faults is refused for one: a modulus that isn't a prime comes before an even number of weights, and negative generations or a wrong size come before a bad cell. Positions count from 0.
- A row can be empty, and a number of generations can be 0. Each row is its own only ancestor, 0 generations back.
- The same call always gives the same answer. A family's rows come in no meaningful order, and `get(0)` is its example.
- Clues are numbered from 0 in the order given. They may repeat, come in any order of generations, or be none at all.
- A puzzle's solutions come in the same order each time, and index 0 is the example.
- A clue is spare if removing it alone leaves the same solutions. Trimming keeps each clue unless those before it force its cell. Both lists rise.
- Trimming can be given clue numbers as giveaways, in any order, with repeats, or none. It goes through the other clues in order, and keeps each unless those already kept force its cell. Then it goes through the giveaways in the same way, by rising number, which keeps none if the others were enough. The kept numbers rise, and are those of the whole list.
- A giveaway is one clue, and not its cell: a repeat of it that isn't named is like any other clue. A solved puzzle can be asked again with other giveaways, which doesn't solve it again or change its other answers.
- The first giveaway in the list that isn't a clue's number is refused, and the refusal gives that number.
- When clues disagree, the first that can't hold along with those before it has weight 1 in the check. Any other weight that isn't 0 is on a clue that trimming those earlier ones would keep. The weighted clues disagree, and would agree if any one of them went.
- A puzzle's width is refused first, as it is for vanishing rows. Then its first bad clue is refused, even if earlier clues disagree, for the first of these that applies: a negative generation, a position outside the row (on a ring too), or a value that isn't a remainder. The forced cells of a negative generation are refused.
- All of a puzzle's answers, with one generation's forced cells and one trimming with giveaways, have to take under 10 seconds in a built program, for 200 cells, three weights, a prime up to 1,000,000,007 and 400 clues at different generations up to 10^18.
- Once a puzzle is solved, one generation's forced cells have to take under 10 seconds in a built program, for three weights, a prime up to 1,000,000,007 and either kind of ends. That's for 1,000 cells with up to 1,000 clues and a generation up to 10^18, and for 10,000 cells with up to 10 clues and a generation up to 1,000.
