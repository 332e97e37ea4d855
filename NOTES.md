# Notes

## Open questions
SPEC.md leaves the game itself open. These are the readings that the program takes.
- **Which clears reverse gravity?** Those in which a purple group vanishes.
- **How large are the board and a group?** The board is 8 by 8, and a group is four or more gems of one color that touch side to side. So the longest possible cascade has 16 clears.
- **What is a legal drop?** One gem of any of the five colors, in any column that isn't full. The player chooses both.
- **What is an answer?** A legal drop that sets off at least the stated number of clears. A drop that sets off more counts against "one answer" too.
- **Is every candidate played forward?** A candidate is a place for a group, in one color, that leaves no other group. All are found with bit masks, and counted in "Checked N candidates". Those that touch their own color, or cost too much to be kept, are dropped without being played. Every one that's kept is played forward, with bit extraction and flood masks, which is under 1% of them in a default run. Playing them all would give the same puzzles, more slowly.
- **May the last clear be a flip, if it empties the board?** No, since nothing would fall. So `--clears 3 --flips 3` is refused, though the game allows it.
- **Are mirrored or recolored boards different puzzles?** Yes. A run only leaves out exact repeats, so the 200 puzzles of `--clears 1` are 50 layouts in four colors.
- **Should I be told when no such puzzle exists?** I'm only told that none was found, and that a larger `--beam` or `--tries` may help. That's so even if the search has tried everything, as with `--clears 1 --count 201`.
- **Should `--beam` have an upper limit?** It has none. Each board takes about 80 bytes, so a beam of hundreds of millions can use up the memory.

## Rules that must always hold
1. Nothing on a starting board clears or falls before my move.
2. The stated drop produces exactly the stated number of clears.
3. A puzzle is marked as having one answer only after every other legal drop has been tried, and has fallen short.
4. The frames show what really happens: only groups vanish, and falling never loses, adds or reorders a gem.
5. A composed puzzle is the one that I asked for, or I'm told that none was found.
6. The same seed and options give me the same puzzles, on any number of cores.

## Other rules
- Every clear in a composed puzzle is one group of exactly four gems. `solve` handles larger groups, and several at once.
- With an empty finish, a puzzle starts with gravity pulling down, and its last clear is never a flip. With any other finish, it starts whichever way its flips lead back to.
- When gravity pulls up, a dropped gem comes in from the bottom.
- A clear flips gravity once, however many purple groups are in it.
- Among a search's puzzles, the one that's printed has one answer if any does, and then the most drops that set off a shorter cascade.
- If drops tie in `solve`, the trigger is the leftmost, and then the first of red, yellow, green, blue and purple. The rest are listed as other answers, in that order.
- If too few puzzles are found, those that were found are still printed.
- A long run prints its puzzles in bursts, since their searches run side by side.
