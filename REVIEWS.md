# Reviews

## 2027-01-09, at c02fd97
**No bug found.**

### What was tried
- About 18,000 generated stages, with stuck, coarse, lopsided and sorted cells, bursts, and a best
  guess near the ends of the scale. Each that trained went through `check`, `pack` and `unpack`, half
  of them with `--fit`. A separate model agreed on the best guess, the warnings, the log odds, the
  starred row's last column and cut pages, and every `--odds-step` byte. No sampled move of one
  boundary beat a fitted table, and no search of every choice beat a small plain one.
- Odd options, 18 edited coders, bad sample folders, partial pages, flipped bits, links, closed and
  full streams, pipes in small pieces, a command appending to its own input, and an input that's cut
  short, replaced or extended while it's read.
- A worn page of 2^30 cells, whole and cut, against the same cells in small pages.
- `--fit` on the default samples, at nine choices of size. With the default page it took 7 to 17 s on
  four cores, where README.md says up to about 8. With other pages it took up to 26 s.

### Known gaps that could hurt, for the owner to decide
README.md or NOTES.md names each, at least in part, and the program exits with 0 in all of them.
The worst come first. Samples are `simulate`'s default ones, changed as described.

1. **The wrong stage or coder gives wrong log odds, with no warning.** Pack wear 10000 with the plain
   coder, retrain with `--fit`, and unpack the old pages with `--wear 10000 --odds-step 10`. Then 6.5
   of the 8.4 million cells get 50 or -55 in place of 24 or -22, so they look more certain than they
   are. A two-bit coder also accepts a one-bit coder's pages. Should a page say which table made it?
2. **`cat r | flashconf pack coder.json --wear 3000 -o r` replaces the readings** with the packed
   pages. They can't be got back. Should `--out` need a flag to replace a file?
3. **`at table's odds` can be less than a decoder really loses,** if wrong guesses gather on the pages
   that aren't cut. Set the first page's readings at wear 10000 all to 70, like a page that failed to
   program. The report says 94121.4, but the unpacked cells lose 100107.2 against the written bits.
   That follows from counting each cell as its band's mix, as the owner asked.
4. **Damage can pass for data.** A flipped guess is accepted, and so is a page of all zeros, which
   arrives as doubtful 0s. All of 1,000 single flips in a page's confidence detail were refused.
5. **A size is never 0,** which is NOTES.md's open question. At wear 1000 and a step of 50, the 57
   cells at log odds 0.17 get -1, which means 0.50. The ticket's "as nearly as it can be given" would
   make that 0, and lose their guess.
6. **Stuck cells can get high log odds.** With readings of only 127 and 128, and 800 cells stuck at 0
   or 255, the top levels hold only stuck cells, at log odds over 7. `train` warns, but `check` doesn't.
   A fitted table's top level can be overstated with no warning, if it's still in order. In one
   generated stage it was wrong for 9 of 458 cells, which is log odds 3.9, and was given 5.38.
7. **A lopsided mix in the samples moves the best guess.** Trained at wear 3000 with nine ones to each
   zero, a coder guesses 7,555 of the even samples' cells wrong, against 4,228. Nothing in the report
   shows the mix.

## 2027-01-09, at 1b96363
**No bug found.** This review looked where the one above didn't, at the same code.

### What was tried
- `check` with 12,000 generated coders on samples that they weren't trained on, with log odds from 0
  to 655.35, boundaries at the ends of the scale, and partial last pages. A separate packer and model
  agreed on every column of all 72,823 rows, and no row broke rule 6 or 7.
- `--fit` against a random search that moves up to three boundaries at once, in 14 cases. It was
  beaten twice, by 0.7% at most. On fresh samples, a fitted coder never lost more than the plain one,
  in 75 choices of stage, sample size and allowance, and nine with up to a sixth more wear.
- `--fit` on wide, heavy-tailed, lopsided and drifting cells. The slowest had 1% of their readings
  random, and took 23 s on four cores for one stage of the default size.
- A stage of 4.8 billion cells through `simulate`, `train`, `pack` and `unpack`, a folder of 2,000
  stages, and wear 0 and 4294967295.
- Sockets, non-blocking pipes, one page at a time, standard input that's partly read, descriptors and
  pipes as `--out`, a file size limit, names that are long or aren't UTF-8, and stray files among the
  samples.
- Signals during `pack` and `simulate`, and three of either at once on one output. No file was left
  half written under its own name, though even Ctrl-C can leave a hidden `.saving~` file beside it.

### More gaps that could hurt, for the owner to decide
The program gives no warning in any of these. The worst come first, and samples are as above.

8. **Samples whose bits don't match their readings train, and seem to lose less.** Reverse the bits in
   each byte of `3000.bits`, as a tool that writes the highest bit first would. `train` exits with 0,
   and the starred row loses 22.0 in place of 129.7. The coder guesses 92% of proper samples' cells
   wrong. The report does show 4,190,130 of 8,388,608 guessed wrong, and log odds near 0. Should
   `train` refuse a best guess that's no better than chance could give?
9. **With the default options, worn cells can do worse than with no confidence at all.** At wear 10000
   every page is cut, and a decoder at the table's odds loses 97490.1, where the guesses alone lose
   56158.8. README.md says that this can happen, and `--fit` brings it to 16127.4. Should `train` warn?
10. **A few stray readings cost most of what the confidence is worth.** Make 1% of the readings at
    wear 3000 random. Two bits then lose 10505.7 with no limit, which is 73.7% of the guesses' loss.
    Four bands on each side of the same best guess could lose 1996.4, if an outer one were allowed to
    be more doubtful. Rule 5 forbids that, but README.md's "keeps the most evidence" doesn't say so.
11. **A named pipe as `--out` gets its pages late.** `pack -o fifo` wrote nothing until it had been
    given 13 pages, and `unpack` holds pages back too. So a test bench that sends one page and waits
    for it hangs. With `> fifo`, each page arrives at once. README.md only says that both stream.
12. **Samples with no wrong guess give too good a report.** With `--bytes 16384` at wear 1000, the
    starred row's last column is 22.1, and `check` gives 119.9 on fresh samples. NOTES.md names this.
