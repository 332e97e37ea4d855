# Notes

## Rules that must always hold
These hold with or without a script or a swap.
1. Nothing on a starting board clears or falls before my move.
2. The stated drop produces exactly the stated number of clears.
3. A puzzle is marked as having one answer only after every other legal drop has been tried, and has fallen short.
4. The frames show what really happens: only groups vanish, and falling never loses, adds or reorders a gem.
5. A composed puzzle is the one that I asked for, or I'm told that none was found. With a script, each clear is exactly its step: those groups, in those colors and sizes, and nothing else.
6. The same seed and options give me the same puzzles, on any number of cores.
7. A swapped puzzle starts from the board that I'd get without `--swap`, with just those two colors exchanged.
8. A swap is refused before the search only if it would be refused for every puzzle that could be found.
9. No value that I give is silently overridden by another for the same option.

## Other rules
Neither SPEC.md nor README.md gives these.

### The game
- When gravity pulls up, a dropped gem comes in from the bottom.
- A clear flips gravity once, however many purple groups are in it.

### Which puzzles I get
- A composed puzzle's last clear is never a flip if it empties the board. So `--clears 3 --flips 3` is refused, though the game allows it.
- With an empty finish, a puzzle starts with gravity pulling down. With any other finish, it starts whichever way its flips lead back to.
- Among a search's puzzles, the one that's printed has one answer if any does, and then the most drops that set off a shorter cascade.
- Mirrored and recolored boards are different puzzles. A run only leaves out exact repeats.
- An `X` may take the color of another group in its step, so `R+X` can be two red groups that don't touch.
- If drops tie in `solve`, the trigger is the leftmost, and then the first of red, yellow, green, blue and purple. The rest are listed as other answers, in that order.

### What's printed
- If too few puzzles are found, those that were found are still printed.
- I'm never told that no such puzzle exists, only that none was found, and that a larger `--beam` or `--tries` may help. If there's no script and `--flips` is more than half of the clears, I'm also told that so many are hard to find, and to ask for fewer or place them with `--script`.
- A long run prints its puzzles in bursts, since their searches run side by side.
- A clear's caption names each color once and gives no sizes, so `R+R` and `R8` are both "red".
- In "Checked N candidates", a candidate is a place for a group, in one color, that leaves no other group. Those that touch their own color, or cost too much to be kept, are counted but never played. Every one that's kept is played forward.
- With a script, a candidate is a place and a color for each of a step's groups. A search counts only those that it looks at, which is a sample if there are many.

### What's refused
- A script that passes the refusals is searched for, even if no puzzle can follow it, as with `--script R8` and an empty finish. That ends with exit code 1.
- If a script has several faults, I'm told of one. Its spelling and its first step are checked before the finish is read.
- A swap's refusal before the search takes no account of flips. So `--script X,X --flips 1 --swap RP` is searched for, and a run that finds no puzzle ends with exit code 1.
- If a swap can't be made for several reasons, I'm told of one: the finish, or else the first step that rules it out, or else the first puzzle that does. A fault in the script, the finish, `--clears` or `--flips` comes before those.
- `--unique` may be repeated. `--color` may not, even once on each side of the command.
- Nothing after `--help` is read, so an option that's repeated there isn't refused.
