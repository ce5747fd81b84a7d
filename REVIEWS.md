# Reviews

## 2027-01-09, at c02fd97
**No bug found.**

### What was tried
- About 18,000 generated stages, with stuck, coarse, lopsided and sorted cells, bursts, and a best
  guess near the ends of the scale. Each that trained went through `check`, `pack` and `unpack`, half
  of them with `--fit`. A separate model agreed on the best guess, the warnings, the log odds, the
  starred row's last column and cut pages, and every `--odds-step` byte. No sampled move of one
  boundary beat a fitted table, and no search of every choice beat a small plain one.
- Odd options, 18 edited coders, bad sample folders, partial pages, flipped bits, links, closed and
  full streams, pipes in small pieces, a command appending to its own input, and an input that's cut
  short, replaced or extended while it's read.
- A worn page of 2^30 cells, whole and cut, against the same cells in small pages.
- `--fit` on the default samples, at nine choices of size. With the default page it took 7 to 17 s on
  four cores, where README.md says up to about 8. With other pages it took up to 26 s.

### Known gaps that could hurt, for the owner to decide
README.md or NOTES.md names each, at least in part, and the program exits with 0 in all of them.
The worst come first. Samples are `simulate`'s default ones, changed as described.

1. **The wrong stage or coder gives wrong log odds, with no warning.** Pack wear 10000 with the plain
   coder, retrain with `--fit`, and unpack the old pages with `--wear 10000 --odds-step 10`. Then 6.5
   of the 8.4 million cells get 50 or -55 in place of 24 or -22, so they look more certain than they
   are. A two-bit coder also accepts a one-bit coder's pages. Should a page say which table made it?
2. **`cat r | flashconf pack coder.json --wear 3000 -o r` replaces the readings** with the packed
   pages. They can't be got back. Should `--out` need a flag to replace a file?
3. **`at table's odds` can be less than a decoder really loses,** if wrong guesses gather on the pages
   that aren't cut. Set the first page's readings at wear 10000 all to 70, like a page that failed to
   program. The report says 94121.4, but the unpacked cells lose 100107.2 against the written bits.
   That follows from counting each cell as its band's mix, as the owner asked.
4. **Damage can pass for data.** A flipped guess is accepted, and so is a page of all zeros, which
   arrives as doubtful 0s. All of 1,000 single flips in a page's confidence detail were refused.
5. **A size is never 0,** which is NOTES.md's open question. At wear 1000 and a step of 50, the 57
   cells at log odds 0.17 get -1, which means 0.50. The ticket's "as nearly as it can be given" would
   make that 0, and lose their guess.
6. **Stuck cells can get high log odds.** With readings of only 127 and 128, and 800 cells stuck at 0
   or 255, the top levels hold only stuck cells, at log odds over 7. `train` warns, but `check` doesn't.
   A fitted table's top level can be overstated with no warning, if it's still in order. In one
   generated stage it was wrong for 9 of 458 cells, which is log odds 3.9, and was given 5.38.
7. **A lopsided mix in the samples moves the best guess.** Trained at wear 3000 with nine ones to each
   zero, a coder guesses 7,555 of the even samples' cells wrong, against 4,228. Nothing in the report
   shows the mix.
