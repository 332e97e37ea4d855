# Reviews

## 2027-01-08, at 4756401
I found no wrong puzzle, frame or answer, and no panic. There's one minor bug, in an exit code.

### Bugs
1. **Help that can't be written ends with the wrong exit code** (minor).
   - Input: `tmp/main --help > /dev/full`, or the same with `compose --help`.
   - Right answer: exit code 3, which README.md gives "if output was lost". `compose` and `solve` do end with 3 when their puzzles can't be written.
   - What it did: it said "The program couldn't write its standard output." and ended with 101, which README.md doesn't list.

### For the owner to decide
README.md or NOTES.md names all of these but the fifth. Each command follows `compose --seed 1`.
1. **Should a puzzle with named colors be swappable?** `--script R,Y --swap RG` is refused, and so is `--finish boards/finish.txt --swap RB`. So a showpiece that's scripted to open on red can't be made to open on green, which is the ticket's own use for a swap. Allowing it means rewording rules 5 and 7 in NOTES.md.
2. **Is it right that purple can seldom be swapped?** With 12 clears, `--swap RP` was refused for each of 40 seeds, even with `--flips 0`. One puzzle can also refuse a whole run: `-c 3 -f 0 -n 5 --swap RP` prints nothing, because of its second.
3. **Should a swap that can never be made be refused before the search?** `--script R,Y,G,P,B5,R+Y,P6,G,B8 --beam 1000000 --swap RG` searches for 9 s, and is then refused. `--script R8,Y --swap RG` ends with 1 and suggests a larger `--beam`, though any puzzle that it found would be refused.
4. **Is it acceptable that stopping a run loses the puzzles that it's holding?** `--script R,Y,R,Y -n 100000 --swap GP`, interrupted after 3 s, had printed none. With `--swap GB` it had printed 206. The seed can make them again.
5. **Should a second `--swap` be refused?** `--swap RG --swap YB` exchanges only yellow and blue, with no warning, and `--swap RR --swap YB` is accepted. The last one wins, as with `--clears`, but someone who's matching a level's art may expect both swaps.
6. **Is the search good enough for crowded scripts?** Of 743 scripts and finishes taken from real cascades, 13 weren't found with the default `--beam` and `--tries`. All 13 had a double or a triple in just two colors, which README.md calls hard. One search with `--beam 300000` found 7 of them.

Two gaps that you've settled behave as NOTES.md says: `-c 3 -f 3` is refused, and memory grows with the beam, to 716 MB for `--beam 10000000`.

### What I tried
I compared the built program's whole output with that of a separate, cell-by-cell model of the game.
- About 21,000 random `compose` commands, which printed 60,000 puzzles. They mixed scripts, finishes of up to 60 gems either way up, `--flips`, `--unique`, `--count` and beams from 1 to 20,000. Every puzzle and refusal was right, and the 3,400 commands that I repeated on one core printed the same.
- About 17,000 of those again with a random `--swap`. Each printed the recolored puzzles, or was refused just when README.md says. I also checked one swapped puzzle in color.
- `solve` on about 21,000 random boards, from empty to full, either way up.
- Badly formed pairs and scripts, the largest numbers, asking for more puzzles than exist, and output that's full or closed.
- Boards that were cut short, doubled, endless or behind a link, or had tabs, CRLF or a byte order mark, and `compose` piped into `solve`. Each was read, or refused with a reason.
- The three showpieces and README.md's examples of swaps, for 40 seeds each, and 198 random scripts with doubles and triples, of which the slowest gave up in 8 s.
- Four commands against the build from before swaps, and two against the one from before scripts. The output was the same, and the times were within 7%.

I didn't try another kind of processor.
