# Reviews

## 2027-01-08, at 4756401
I found no wrong puzzle, frame or answer, and no panic. There's one minor bug, in an exit code.

### Bugs
1. **Help that can't be written ends with the wrong exit code** (minor).
   - Input: `tmp/main --help > /dev/full`, or the same with `compose --help`.
   - Right answer: exit code 3, which README.md gives "if output was lost". `compose` and `solve` do end with 3 when their puzzles can't be written.
   - What it did: it said "The program couldn't write its standard output." and ended with 101, which README.md doesn't list.

### For the owner to decide
README.md or NOTES.md names all of these but the fifth. Each command follows `compose --seed 1`.
1. **Should a puzzle with named colors be swappable?** `--script R,Y --swap RG` is refused, and so is `--finish boards/finish.txt --swap RB`. So a showpiece that's scripted to open on red can't be made to open on green, which is the ticket's own use for a swap. Allowing it means rewording rules 5 and 7 in NOTES.md.
2. **Is it right that purple can seldom be swapped?** With 12 clears, `--swap RP` was refused for each of 40 seeds, even with `--flips 0`. One puzzle can also refuse a whole run: `-c 3 -f 0 -n 5 --swap RP` prints nothing, because of its second.
3. **Should a swap that can never be made be refused before the search?** `--script R,Y,G,P,B5,R+Y,P6,G,B8 --beam 1000000 --swap RG` searches for 9 s, and is then refused. `--script R8,Y --swap RG` ends with 1 and suggests a larger `--beam`, though any puzzle that it found would be refused.
4. **Is it acceptable that stopping a run loses the puzzles that it's holding?** `--script R,Y,R,Y -n 100000 --swap GP`, interrupted after 3 s, had printed none. With `--swap GB` it had printed 206. The seed can make them again.
5. **Should a second `--swap` be refused?** `--swap RG --swap YB` exchanges only yellow and blue, with no warning, and `--swap RR --swap YB` is accepted. The last one wins, as with `--clears`, but someone who's matching a level's art may expect both swaps.
6. **Is the search good enough for crowded scripts?** Of 743 scripts and finishes taken from real cascades, 13 weren't found with the default `--beam` and `--tries`. All 13 had a double or a triple in just two colors, which README.md calls hard. One search with `--beam 300000` found 7 of them.

Two gaps that you've settled behave as NOTES.md says: `-c 3 -f 3` is refused, and memory grows with the beam, to 716 MB for `--beam 10000000`.

### What I tried
I compared the built program's whole output with that of a separate, cell-by-cell model of the game.
- About 21,000 random `compose` commands, which printed 60,000 puzzles. They mixed scripts, finishes of up to 60 gems either way up, `--flips`, `--unique`, `--count` and beams from 1 to 20,000. Every puzzle and refusal was right, and the 3,400 commands that I repeated on one core printed the same.
- About 17,000 of those again with a random `--swap`. Each printed the recolored puzzles, or was refused just when README.md says. I also checked one swapped puzzle in color.
- `solve` on about 21,000 random boards, from empty to full, either way up.
- Badly formed pairs and scripts, the largest numbers, asking for more puzzles than exist, and output that's full or closed.
- Boards that were cut short, doubled, endless or behind a link, or had tabs, CRLF or a byte order mark, and `compose` piped into `solve`. Each was read, or refused with a reason.
- The three showpieces and README.md's examples of swaps, for 40 seeds each, and 198 random scripts with doubles and triples, of which the slowest gave up in 8 s.
- Four commands against the build from before swaps, and two against the one from before scripts. The output was the same, and the times were within 7%.

I didn't try another kind of processor.

## 2027-01-08, a second review, at 8f53b69
I found no new bug. The code hasn't changed since the review above, so its bug and its questions still stand.

### For the owner to decide
1. **Should `--flips` find more when over half of the clears are flips?** README.md says that "much more than half" is seldom found. But over 40 seeds, `-c 14 -f 8` was found for just one, and `-c 16 -f 9` and `-c 9 -f 6` for none. The advice to raise `--beam` or `--tries` can be of little use. With seed 1, `-c 9 -f 6` still failed with `--tries 2000` and with `--beam 3000000`, and was found with `--beam 150000000`, in 5 GB. Yet `--script P,P,P,X,P,X,P,P,X -f 6` gave such a puzzle in a tenth of a second.

### What I tried
- **Other builds and processors.** About 3,600 random commands printed the same from the plain build, the release and a build without AVX-512, as did the 2,600 that I also gave to a development build. So did 900 more from a copy that was made to see no AVX or BMI. Many had beams at the edges of the search's pages, shards and batches, or finishes with full columns.
- **Missed puzzles, and which comes first.** For about 4,000 requests of one to three clears, half with `--unique`, I listed every puzzle that exists with a separate program. About 1,100 had any. `compose` printed all 70,000 and no others, once each, with one answer first and then the most shorter cascades.
- **A smaller `--count`** printed the first puzzles of the larger one, in about 3,300 pairs of runs.
- **Ordinary scripts.** Of about 10,500 with `--unique`, groups of four to six, some doubles and no color twice running, 18 weren't found. Each of those had 62 gems or more.
- **Terminals and streams.** Color on a terminal, with `NO_COLOR` and with `TERM=dumb`; a board that's typed in, or comes a byte at a time; pipes that don't block; stopping, resuming and interrupting a run; a limit on file size; standard error that's full or closed; and odd file names and ways to write options.
- **Large runs.** 10,000 puzzles of 12 clears took 14 s, and 500,000 with `-c 6 --beam 5` took 10 s and 33 MB.

I couldn't try ARM, since this toolchain wouldn't build for it.
