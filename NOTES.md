# Notes

## Open questions
None.

## Rules that must always hold
1. Nothing on a starting board clears or falls before my move.
2. The stated drop produces exactly the stated number of clears.
3. A puzzle is marked as having one answer only after every other legal drop has been tried, and has fallen short.
4. The frames show what really happens: only groups vanish, and falling never loses, adds or reorders a gem.
5. A composed puzzle is the one that I asked for, or I'm told that none was found.
6. The same seed and options give me the same puzzles, on any number of cores.
7. In a scripted puzzle, each clear is exactly its step: those groups, in those colors and sizes, and nothing else.
8. Every promise that's made for a composed puzzle holds for a scripted one too.
9. Without `--script`, a seed gives me the same puzzles as it did before there were scripts, as quickly.
10. A swapped puzzle starts from the board that I'd get without `--swap`, with just those two colors exchanged.
11. Without `--swap`, a seed gives me the same puzzles as it did before there were swaps, with or without a script, and as quickly.
12. No value that I give is silently overridden by another for the same option.
13. A command that repeats no option prints the same puzzles as it did before repeats were refused, as quickly.
14. A swap is refused before the search only if it would be refused for every puzzle that could be found.

## Other rules
The owner has settled these readings of SPEC.md and the tickets.
- A clear reverses gravity if a purple group vanishes in it.
- The board is 8 by 8, and a group is four or more gems of one color that touch side to side. So the longest possible cascade has 16 clears.
- A legal drop is one gem of any of the five colors, in any column that isn't full. The player chooses both.
- An answer is a legal drop that sets off at least the stated number of clears, whether or not it follows a script.
- A candidate is a place for a group, in one color, that leaves no other group. They're found with bit masks, and counted in "Checked N candidates". Those that touch their own color, or cost too much to be kept, are dropped without being played. Every one that's kept is played forward.
- The last clear may not be a flip if it empties the board. So `--clears 3 --flips 3` is refused, though the game allows it.
- Mirrored and recolored boards are different puzzles. A run only leaves out exact repeats.
- I'm never told that no such puzzle exists, only that none was found, and that a larger `--beam` or `--tries` may help. If there's no script and `--flips` is more than half of the clears, I'm also told that so many are hard to find, and to ask for fewer or place them with `--script`.
- `--beam` has no upper limit, so a huge one can use up the memory.
- A swap with purple that changes the play is refused, and refuses the whole run. So a run that's stopped may lose the puzzles that it's holding.
- `--script` and `--finish` describe the puzzle that's printed, and `--swap` doesn't recolor them.
- A crowded script may go unfound.

The program also keeps to these.
- Without a script, every clear in a composed puzzle is one group of exactly four gems. `solve` handles larger groups, and several at once.
- With an empty finish, a puzzle starts with gravity pulling down, and its last clear is never a flip. With any other finish, it starts whichever way its flips lead back to.
- When gravity pulls up, a dropped gem comes in from the bottom.
- A clear flips gravity once, however many purple groups are in it.
- Among a search's puzzles, the one that's printed has one answer if any does, and then the most drops that set off a shorter cascade.
- If drops tie in `solve`, the trigger is the leftmost, and then the first of red, yellow, green, blue and purple. The rest are listed as other answers, in that order.
- If too few puzzles are found, those that were found are still printed.
- A long run prints its puzzles in bursts, since their searches run side by side.
- With a script, a candidate is a place and a color for each of a step's groups. A search counts only those that it looks at, which is a sample if there are many.
- A script that passes the refusals is searched for, even if no puzzle can follow it, as with `--script R8` and an empty finish. That ends with exit code 1.
- An `X` may take the color of another group in its step, so `R+X` can be two red groups that don't touch.
- A scripted clear's caption names each color once and gives no sizes, so `R+R` and `R8` are both "red".
- If a script has several faults, I'm told of one. Its spelling and its first step are checked before the finish is read.
- A swap's refusal before the search takes no account of flips. So `--script X,X --flips 1 --swap RP` is searched for, and a run that finds no puzzle ends with exit code 1.
- If a swap can't be made for several reasons, I'm told of one: the finish, or else the first step that rules it out, or else the first puzzle that does. A fault in the script, the finish, `--clears` or `--flips` comes before those.
- `--unique` may be repeated. `--color` may not, even once on each side of the command.
- Nothing after `--help` is read, so an option that's repeated there isn't refused.
