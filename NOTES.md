# Notes

## Rules that must always hold
1. Every cell's best-guess bit arrives exactly, with any table and however small the allowance.
2. Dropping detail never makes a cell look more certain than it is with all of its detail, by its
   confidence or by its log odds.
3. Every table's boundaries are strictly increasing.
4. A packed page never takes more than its allowance.
5. No other boundaries around a plain table's best guess would keep more evidence about the written
   bits, as long as a higher confidence has to mean fewer wrong guesses. The exception is a table
   with more levels than the samples support, which still gets them all.
6. `train` saves no table whose best guess is wrong more than nine tenths as often as always
   guessing the commoner bit. Exactly nine tenths still trains.
7. Both losses in the report are those of pages that were really packed and unpacked. In every row,
   `bits lost` is at least what it is with no limit, and at most the loss at the table's odds.
8. `--fit` goes by the loss at the table's odds, on the samples and at the coder's allowance. It
   keeps a plain table that cuts no page, and replaces one only by a rival that loses less. A rival
   has the same size and best guess, and its log odds follow the same rule. If the plain table cuts
   a page, the chosen one loses no more than the widest rival, and moving any one boundary but the
   best guess's wouldn't lower its loss by 0.1.
9. The same samples and options always give the same coder.
10. `train` warns of a stage's levels just when the table that it saves has a higher confidence
    that's wrong more often than a lower one with the same guess. It warns of a stage's odds just
    when `--fit` wasn't given, that table's starred row has a cut page, and the row's last column is
    greater than the first row's `bits lost`, as they're printed.
11. On the training samples, `check` gives just the figures that `train` gave for the coder's
    tables. It trains nothing, writes no file and gives no warning, and a refused run prints no
    report.
12. With `--odds-step`, a cell's byte depends only on the guess and confidence that arrived, and not
    on whether its page was cut. It's positive for a guess of 0 and negative for a 1. Its size is
    the number of steps from 1 to 127 that's nearest to the table's log odds, and the smaller in a
    tie.
13. `--out` never replaces an input that's named or redirected to standard input, nor the file that
    the pages came from through a pipe. A regular file is written all or nothing.
14. Before `pack` or `unpack` waits for more input, a pipe, socket or terminal that it writes to has
    been sent every finished page.

## Other rules that a user would notice
### Samples and training
- `simulate` never replaces a file.
- A page has at most 2^30 cells, and an allowance is at most the size of the page's fine readings.
- Samples needn't fill their last page, which gets its share of the allowance.
- The best-guess boundary is the same at every size, and the samples decide whether low readings
  mean 1 or 0. Of boundaries that tie for the fewest wrong guesses, the middle one wins.
- Training refuses a stage if no boundary guesses better than always guessing the same bit, if its
  best guess breaks rule 6, or if the best-guess boundary leaves a side fewer readings than levels,
  and gives the first of those reasons. If only the other size lacks room, the report omits it.
- In a plain table, stuck cells far from the boundary share the top level and lower its certainty,
  unless that side's working cells are all too near the boundary to reach it.
- A reading that's in no sample goes with its more doubtful neighbor. So a fitted table's boundaries
  are as far from the best guess as they can be with each sampled reading in its band.
- In a plain table, levels that would add nothing go on the readings nearest the best-guess boundary
  that keep the wrong guesses in order, short of the last cell. If there are too few of those, the
  rest go next to that boundary.
- `--fit` compares losses as they're printed, so a rival that would show the same figure doesn't
  replace the plain table.
- Equal shares of wrong guesses and levels with no cells never cause a warning. Warnings go to
  standard error in order of wear, with a stage's levels before its odds. They come before the coder
  and the report are written, and a run that refuses some stage gives none.
- `check` reads the coder first, and then the stages in order of wear, and reports the first fault.

### Packing and unpacking
- `pack` and `unpack --wear` don't interpolate between stages. A stage that the coder lacks is
  refused before a page is read or anything is written, and so are `unpack`'s `--wear` or
  `--odds-step` alone and a step that's out of range.
- A partial page is refused. Standard output or a pipe may already have the earlier pages.
- `pack` says on standard error how many pages dropped detail, and exits with 0.
- If the pages don't come from a regular file, `--out` is checked for bytes after the coder and its
  stage, before a page is read, and again just before it's replaced. So a file that gets its bytes
  during the run is kept too. Standard output and standard error are allowed whatever they hold.
