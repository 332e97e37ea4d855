# Chain Reaction Composer

This command is for designers of falling-gem games. It builds showpiece boards, on which one dropped gem sets off a long cascade of clears. It starts from the finished board and undoes one clear at a time. Then it prints each puzzle with its *trigger*, which is the drop that starts it, and a frame-by-frame answer.

Build it, and compose a puzzle with a dozen clears:

    stet build -o tmp/cascade
    tmp/cascade compose --clears 12 --seed 1

The output begins like this. `@` is the dropped gem, `*` is a gem that's about to vanish, and gravity pulls toward the `=` line. On a terminal the gems are in color.

```
Puzzle 1: 12 clears, 3 flips, one answer

---------------
. . . . . . . .
. . . . . R R R
. . P . P P Y Y
. R R R G Y R G
B B G G P B B P
B R P P B R P P
R B R P Y P G G
R R G B R R G R
===============
1 2 3 4 5 6 7 8

Trigger: purple in column 4
Other legal drops: 39 tried, 8 with a shorter cascade

drop purple         1: purple, flip     2: purple, flip     3: green
---------------     ---------------     ===============     ---------------
. . . . . . . .     . . . . . . . .     B R R R G R R R     . . . . . . . .
. . . . . R R R     . . . . . R R R     B B G G P Y Y Y     . . . . . . . .
. . P @ P P Y Y     . . * * * * Y Y     R R P P B B R G     . . . . . . R .
. R R R G Y R G     . R R R G Y R G     R B R P Y R B *     . R R R G R Y R
B B G G P B B P     B B G G P B B P     . R G B R * * *     B B G G P Y R Y
B R P P B R P P     B R P P B R P P     . . . . . R G G     B R P P B B B *
R B R P Y P G G     R B R P Y P G G     . . . . . . G R     R B R P Y R * *
R R G B R R G R     R R G B R R G R     . . . . . . . .     R R G B R R * R
===============     ===============     ---------------     ===============
```

## The game
- The board is 8 by 8. Gems are red, yellow, green, blue or purple.
- The player drops one gem, of any color, into any column that isn't full.
- Four or more gems of one color that touch side to side are a *group*. In a *clear*, every group vanishes at once, and the other gems fall. That repeats until there's no group.
- If a purple group vanishes, gravity reverses before they fall. That's a *flip*.
- A puzzle has *one answer* if no other drop sets off as many clears as its trigger, or more.

## Composing puzzles
You can choose a puzzle's clears and flips, and the board that it leaves:

    tmp/cascade compose --clears 16 --flips 6 --count 3 --unique
    tmp/cascade compose --clears 10 --finish boards/finish.txt

| Option of `compose` | What it sets | Default |
|-|-|-|
| `--script STEPS` | the groups of each clear, as under [Scripts](#scripts) | one group of four, in any color |
| `-c`, `--clears N` | the number of clears, from 1 to 16, which fills the board | 12, or the script's |
| `-f`, `--flips N` | how many of those are flips. For the most that are usually found, see [Many flips](#many-flips) | any |
| `--finish BOARD` | the board that's left at the end | empty |
| `--swap PAIR` | two colors to exchange in each puzzle, as under [Swapping colors](#swapping-colors) | none |
| `-n`, `--count N` | how many puzzles to print | 1 |
| `--unique` | print only puzzles with one answer. Otherwise those are just preferred | |
| `-s`, `--seed N` | repeat a run. A run that picks its own seed gives it on standard error, before any puzzle | random |
| `--beam N` | how many boards a search keeps after undoing each clear | 2000 |
| `--tries N` | how many searches to run for a puzzle before giving up | 20 |

### Many flips
These are the most flips that are usually found with the default `--beam` and `--tries`, an empty finish and no script:

| Clears | 1 | 2 | 3 | 4 | 5 | 6 | 7 | 8 | 9 | 10 | 11 | 12 | 13 | 14 | 15 | 16 |
|-|-|-|-|-|-|-|-|-|-|-|-|-|-|-|-|-|
| Most flips | 0 | 1 | 2 | 3 | 3 | 4 | 4 | 5 | 5 | 6 | 6 | 7 | 7 | 7 | 8 | 8 |

Each was found for all of 200 seeds, except in 12 clears (188), 15 clears (158) and 16 clears (193). One flip more was found only in 14 clears, for 12 seeds.

Past these limits, a larger `--beam` or `--tries` can be of little use. Ask for fewer `--flips`, or place them with a script. For example, `--clears 9 --flips 6` isn't found, and this is found at once:

    tmp/cascade compose --script P,P,P,X,P,X,P,P,X --flips 6 --seed 1

## Solving a board
`solve` tries every drop on a board, such as one that you've edited, and shows the longest cascade:

    tmp/cascade solve boards/three.txt

It prints this, and then the finished board:

```
Longest cascade: 3 clears, 1 flip, one answer

---------------
. . . . . . . .
. . . . . . . .
. . . . . . . .
. . . . . . . .
. G P . . . . .
. R G Y . . . .
. R G P . . . B
Y R G P P . B B
===============
1 2 3 4 5 6 7 8

Trigger: red in column 1
Other legal drops: 39 tried, 5 with a shorter cascade

drop red            1: red              2: green            3: purple, flip
---------------     ---------------     ---------------     ---------------
. . . . . . . .     . . . . . . . .     . . . . . . . .     . . . . . . . .
. . . . . . . .     . . . . . . . .     . . . . . . . .     . . . . . . . .
. . . . . . . .     . . . . . . . .     . . . . . . . .     . . . . . . . .
. . . . . . . .     . . . . . . . .     . . . . . . . .     . . . . . . . .
. G P . . . . .     . G P . . . . .     . . P . . . . .     . . . . . . . .
. R G Y . . . .     . * G Y . . . .     . . * Y . . . .     . . . Y . . . .
@ R G P . . . B     * * G P . . . B     . . * P . . . B     . . . * . . . B
Y R G P P . B B     Y * G P P . B B     Y * * P P . B B     Y . * * * . B B
===============     ===============     ===============     ===============
```

## Boards, color and exit codes
A BOARD is a file, or `-` for standard input, with eight rows of eight cells: `R`, `Y`, `G`, `B`, `P` or `.`. You can paste one that was printed. Gravity pulls down, unless there's a line of `=` above the rows. Nothing on it may be about to clear or fall, and its text can be at most 64 KiB.

Both commands take `--color auto`, `always` or `off`. An option that takes a value is refused if it's given twice, even if the values agree.

The exit code is 1 if too few puzzles were found or no drop clears anything, 2 for a bad option, script or board or a swap that can't be made, and 3 if output was lost, including help. If the reader goes away, as with `| head`, it ends quietly with 141.

## Scripts
Without a script, every clear in a composed puzzle is one group of exactly four gems. A script lists the clears in the order that they happen, with commas between them and no spaces. This one asks for five green gems, then a flip, and then a red and a yellow group together:

    tmp/cascade compose --script G5,P,R+Y --seed 1

Its answer begins with these frames:

```
drop green          1: green            2: purple, flip     3: RY
---------------     ---------------     ---------------     ===============
. . . . . . . .     . . . . . . . .     . . . . . . . .     * * * * * . . .
. . . . . . . .     . . . . . . . .     . . . . . . . .     . . . * * . . .
. . . . . . . .     . . . . . . . .     . . . . . . . .     . . . * . . . .
. . . Y . . . .     . . . Y . . . .     . . . Y . . . .     . . . . . . . .
. . . R R . . .     . . . R R . . .     . . . R . . . .     . . . . . . . .
. . . R P . . .     . . . R P . . .     . . . R R . . .     . . . . . . . .
. . P P G @ . .     . . P P * * . .     . . * * * . . .     . . . . . . . .
Y Y Y P R G G G     Y Y Y P R * * *     Y Y Y * R . . .     . . . . . . . .
===============     ===============     ===============     ---------------
```

- A *step* is one, two or three groups, joined by `+`, in any order. They vanish together as one clear, and nothing else does.
- A group is `R`, `Y`, `G`, `B` or `P`, or `X` for any color, purple included. Each `X` is chosen separately. One digit from 4 to 8 may follow, for its exact number of gems. With none, it's 4.
- A group may have any shape. `R8` is one red group, and `R+R` is two that don't touch.
- The trigger has the first step's color, and a step with any purple group is one flip. `--flips` counts those from `P` and from `X`, so `--script X,P,X,X --flips 1` flips at the second clear only.
- The other options keep their meaning. Any other drop that sets off as many clears or more is an answer, whether or not it follows the script.

These are refused before any search, with exit code 2:
- A script that's empty or badly formed, or whose first step has several groups.
- More than 64 gems in the script and the finish together.
- `P` in the last step, when the finish is empty. An `X` there is never purple.
- A `--clears` that isn't the number of steps, or a `--flips` below the number of steps that must flip or above the number that may.

### Which are seldom found
A showpiece such as `R,Y,G,P,B5,R+Y,P6,G,B8` takes about a tenth of a second. But each clear has to hold apart all the groups of the next, without touching its own color, and that makes some kinds hard:

| Kind | Seldom or never found | Easy |
|-|-|-|
| One color several times running, flips included, above all just before an empty finish | `R,R,R,R` | `R,Y,R,Y` |
| A triple of large groups, or of one color, after a small clear. A flip before it helps | `R,Y8+G8+B8` | `R,P8,Y8+G8+B8` |
| Large groups that fill the board | `R8,Y8,G8,B8,R8,Y8,G8,B8` | `R8,Y8,G8` |
| A first group of eight, with few other gems to keep its pieces apart | `R8,Y` | `R8,Y,G` |

Doubles and triples in only two or three colors are hard too, and so is a finish that leaves little room. More `X`s, or a larger `--beam` or `--tries`, may help. Giving up can take ten seconds or more, and doesn't show that there's no such puzzle.

## Swapping colors
`--swap` prints the puzzles that the same command prints without it, with two colors exchanged. This one opens on green, where it would have opened on red:

    tmp/cascade compose --clears 3 --flips 0 --seed 8 --swap RG

A PAIR is two different color letters, in capitals and in either order. Neither has to be on the board. They're exchanged on the board and in the trigger, the frames, their captions and the other answers. The trigger stays in its column, and whatever is listed by color is in the usual order of the new colors. `solve` doesn't take `--swap`.

Without `--script` or `--finish`, any two of red, yellow, green and blue can be swapped. But a swapped puzzle still has to be true, and to be the one that you asked for: `--script` and `--finish` describe the puzzle that's printed, and aren't recolored. So a swap is refused, with exit code 2, if it would do one of these:

| It would | Refused | Allowed |
|-|-|-|
| Change the cascade or the other answers, since only purple flips gravity | most swaps with purple, such as `--script X,P,X --swap GP` | `--script R,Y --swap GP` |
| Leave a board other than `--finish` | `--finish boards/finish.txt --swap RB` | a finish that has neither color |
| Make a clear differ from its step in `--script` | `--script R,Y --swap RG` | `--script X,Y --swap RG`, or `--script Y,R+G --swap RG` |

Two kinds are refused before any search, since no puzzle could survive them:
- The finish has a gem of either color.
- The script has a step that no clear could match both before and after the swap, going only by colors and sizes, whatever colors its `X`s take. With `--swap RG`, that's so of `R`, `R+Y` and `R5+X`, and not of `X`, `R+G` or `R+X`.

Every other swap is judged on the puzzles that are found. If it's refused for any of a run's puzzles, none of them is printed. So with purple, or with a step that has both an `X` and one of the two colors, the puzzles are kept in memory until the last has been found, and a run that's stopped loses them.

## What is proved, and what is only tested
It's proved that each puzzle is true, up to the point where it's turned into text. Reading what you give it, finding a puzzle and printing it are only tested.

### Proved
The proofs rest on src/rules.stet, which words the game one cell at a time and calls none of the code that plays it. The claims are in the files of src/ that are named below, and `stet prove --list-claims` lists them.

The game follows its rules on every board (board.stet).
- A gem counts as in a group exactly when it's joined to three more of its color.
- A drop is refused exactly when its column is full. Otherwise it adds its gem on top of that column, and changes nothing else.
- A clear reverses gravity exactly when a purple gem vanishes. Every gem that's left stays in its column, in the same order on the screen, and none is left floating.
- A cascade always plays on until no group is left, without a crash, and its counts of clears and flips are right.

Every puzzle is true, including scripted and swapped ones (puzzle.stet and report.stet).
- Nothing on its board clears or falls before the drop.
- Its trigger is legal, and sets off exactly the stated numbers of clears and flips.
- It counts as having one answer exactly when every other legal drop sets off fewer clears.
- Its other answers are exactly the other drops that set off as many clears or more, each with its true number.
- Its frames are the drop, each clear in turn, and the finish. They mark just the gem that was dropped or those that vanish, and each board follows from the one before.
- The trigger that `solve` picks has the longest cascade, and is the leftmost that does. On a board that it accepts, it picks one unless no drop clears anything.

A swap changes only its two colors (swaps.stet and main.stet).
- A pair that's accepted has the colors of its two letters.
- A swapped puzzle starts from the composed board, with those colors exchanged and nothing else changed. They're exchanged in its trigger too, which stays in its column.
- Without `--swap`, the composed puzzle is left as it is.
- If the finish or a step rules out a swap before the search, it would have been refused for every puzzle that could be found.

These single parts of the search are right (composer.stet, columns.stet, holes.stet, hole_rules.stet and openings.stet).
- The part that hands out a run's puzzles never gives the same starting board twice.
- The quick way of making gems fall moves each one by the number of gaps under it, and lifting them undoes that.
- Without a script, the search finds exactly the places where a gap for a group can be opened: those where the gap fits, rests on something and leaves no group on the board. It also tells exactly which gems such a gap would touch. Both hold for each of its 19 shapes, on any board with no floating gem.
- The quick count of the drops that clear something on a starting board is right.

Input is limited, and lost output is noticed (main.stet).
- Each read of a board has a size limit.
- A run ends with 3 exactly when writing a puzzle or the help has failed, unless a crash, a signal or a reader that goes away ends it first.

### Checked on every call
The program checks these as it runs, before it prints a puzzle. It's proved that `compose` shows no puzzle, swapped or not, that would fail either of the first two.
- A composed puzzle has the clears, flips and finish that you asked for, and one answer if you gave `--unique`. An empty finish may be either way up.
- Each clear of a scripted puzzle is exactly its step: those groups, in those colors and sizes, and nothing else.
- A swapped puzzle has the original's frames and other answers, in the new colors.
- On each board that a search keeps, just the new gems vanish, and the rest fall back into place.
- Every gem that's drawn has one of the five colors.

With `--unique`, a puzzle that has several answers is passed over. A swap that fails a check is refused, and any other failure would stop the program.

### Only tested
- The printed text is true, with its captions, its "Also an answer" lines and its counts of other drops. src/plain_reader.tests reads it as a player would, and replays it in a second, cell-by-cell version of the game, in src/plain.tests.
- Options, scripts and boards are read correctly, and are refused when they should be.
- The program doesn't crash, its other exit codes are right, and a run that's cut short has given its seed.
- Searches succeed, and a seed composes the same puzzles on any number of cores, and with or without `--swap`. test/seeds.sh pins what some full-size runs print.
- A swap is refused only when it has to be, and nothing is printed then. Every swap that the finish or a step rules out is refused before the search.
- The search's proved parts work together, the 19 shapes are all that there are, its other shortcuts (costs, forecasts, the queue and the beam) lose no candidate, and the best puzzle is the one picked. src/plain_search.tests has a search to compare with, which plays every candidate forward.
- A script's search can reach every shape, and every way for groups to rest on each other. On crowded boards, it's compared with one that tries every place, in src/plain_rewind.tests.
- The advice is right when too few puzzles are found, and so is the table of flips, which test/flips.sh measures again on a few seeds.

## How it works
The searches only propose boards. A board becomes a puzzle once every legal drop has been played on it.

| In src/ | What it has |
|-|-|
| columns.stet | A column in each byte of a word. Gravity is bit extraction on all eight at once, and bit deposit undoes it |
| board.stet | The rules, on three bit planes. One flood mask finds the groups of every color, with no loop |
| shapes.stet, holes.stet | Where a group can be pushed in. Each of the 19 shapes is tried in all its places at once, a bit for each |
| undo.stet, queue.stet, candidate.stet, rows.stet | Undoing a clear on eight boards side by side, in vector lanes, and playing the chosen candidates forward |
| costs.stet, forecast.stet | Which boards are promising, and a forecast of the beam's highest cost, which rules out most candidates before they're built |
| round.stet, broods.stet, siblings.stet | Each board's best children, and the order that settles ties |
| goals.stet, scatter.stet | What the two searches share: the goal, the boards that are found, the gems that could be the trigger, and a scattered order for sampling |
| search.stet, beam.stet | The beam search without a script, in shards. If a forecast was too low, it starts again, so that never changes a puzzle |
| script.stet, groups.stet | Reading a script, and checking a puzzle's groups against it |
| footprints.stet, layouts.stet | The 3,783 shapes of four to eight gems, and the ways to share out the columns among a step's groups |
| rewind.stet, script_search.stet | Undoing a step, and the beam search for a script. It tries a sample of each board's candidates, and more while the beam has room |
| outlines.stet | The limits on room and flips that a request has to meet |
| composer.stet, openings.stet | Searches run side by side, and the choice of a puzzle from what each finds |
| puzzle.stet | Plays every legal drop. Nothing else can make a puzzle |
| swaps.stet | Refuses a swap that no puzzle could survive. Otherwise it exchanges two colors in a puzzle, and plays it again to see whether it still holds |
| drawing.stet, report.stet, main.stet | Text and the command line |
| rules.stet, hole_rules.stet | The game and the opening of a hole, one cell at a time, for the claims to use |
| proofs/ | The steps that prove the claims, in a folder for each module. They aren't compiled, and you needn't read them to know what's proved |
| main.tests, main_tests/ | Tests of the whole command, with a file for each subject. The outputs that they expect are in test/samples/ |
| plain*.tests | The slow, plain models that each module's tests compare with |

These are the times and peak memory on four cores, with the output going to a file.

| Options of `compose` | With AVX-512 | With AVX2 | Memory |
|-|-|-|-|
| none: one puzzle, from 9 million candidates | 7 ms | 14 ms | 4 MB |
| `-c 12 -n 200 --unique` | 0.43 s | 1.3 s | 5 MB |
| `-c 16 -f 6 -n 100 --unique` | 0.27 s | 0.73 s | 5 MB |
| `-c 10 -n 100 --finish boards/finish.txt` | 0.19 s | 0.46 s | 5 MB |
| `-c 14 -f 7 --beam 200000` | 0.23 s | 0.60 s | 14 MB |

A beam of a million takes 1.3 s and 90 MB for 12 clears, or 16 s and 350 MB for the script `R,Y,G,P,B5,R+Y,P6,G,B8`. Both grow in step with `--beam`, which has no upper limit, so a huge one can use up the memory.
