# Notes

## Rules that must always hold
1. Every cell's best-guess bit arrives exactly, however small the allowance.
2. Dropping detail never makes a cell look more certain than it is with all of its detail.
3. A table's boundaries are strictly increasing.
4. A packed page never takes more than its allowance.
5. No other boundaries around the best guess would keep more evidence about the written bits, as
   long as a higher confidence has to mean fewer wrong guesses. The exception is a table with more
   levels than the samples support. It still gets them all, so a higher confidence may be wrong more
   often than a lower one, which `train` warns of. A table that `--fit` put in the plain
   one's place needn't keep the most evidence, but one that it kept still does.
6. Both losses that are reported are those of pages that were really packed and unpacked. Dropping
   detail never makes `bits lost` smaller than it is with no limit.
7. In every row, the loss at the table's odds is never less than `bits lost`.
8. `train` warns of levels out of order just when the table that it saves has a higher confidence
   that's wrong more often than a lower one.
9. `--fit` keeps a plain table that cuts no page of the samples, and replaces one only by a rival
   that loses less. A rival has the same size and best guess, and its log odds follow the same rule.
   The loss is the `at table's odds` figure, on the samples and at the coder's allowance.
10. If the plain table cuts a page, the one that `--fit` chooses loses no more than the widest rival,
    and moving any one boundary but the best guess's wouldn't lower its loss by 0.1. A replacement's
    boundaries are as far from the best guess as they can be with each sampled reading in its band.
11. The same samples and options always give the same coder.
12. On the training samples, `check` gives just the figures that `train` gave for the coder's tables.
    It trains nothing, writes no file and gives no warning, and a refused run prints no report.
13. With `--odds-step`, a cell's byte is positive for a guess of 0 and negative for a guess of 1. Its
    size is the number of steps from 1 to 127 that's nearest to the table's log odds for the guess and
    confidence that arrived. A tie goes to the smaller size.
14. Two cells that arrive with the same guess and confidence get the same byte, whether or not their
    pages were cut.
15. `--out` never replaces the file that the pages came from, even through a pipe.
16. `train` saves no table whose best guess is wrong more than nine tenths as often as always guessing
    the commoner bit. Exactly nine tenths still trains.
17. Without `--fit`, `train` warns of a stage's odds just when the coder's own table has a cut page in
    its starred row, and that row's last column is greater than the first row's `bits lost`, as they're
    printed. `train --fit` and `check` never give that warning.
18. Before `pack` or `unpack` waits for more input, a pipe, socket or terminal that it writes to has
    been sent every finished page. A regular file given as `--out` is written all or nothing.

Rules 1 to 4 hold for fitted tables too, and rules 1 and 2 for the bytes that `--odds-step` gives.

## Other rules that a user would notice
- The best-guess boundary is the same at every size. The samples decide whether low readings mean 1
  or 0. Of boundaries that tie for the fewest wrong guesses, the middle one wins.
- Training refuses a stage if no boundary guesses better than always guessing the same bit, if its
  best guess breaks rule 16, or if the best-guess boundary leaves a side fewer readings than levels,
  and gives the first of those reasons. If only the other size lacks room, the report omits it.
- In a plain table, stuck cells far from the boundary share the top level and lower its certainty,
  unless a side's working cells are too near the boundary to reach that level. Stuck cells then have
  it to themselves, as they may in a fitted table, which `train` then warns of.
- The warning about levels compares those with the same guess, in the coder's own table. Equal shares
  of wrong guesses and levels with no cells don't count.
- Warnings go in order of wear, and a stage's one about levels is before its one about odds. They come
  before the coder and the report are written, and a run that refuses some stage gives none.
- A reading that's in no sample goes with its more doubtful neighbor. In a plain table, levels that
  would add nothing go on the readings nearest the best-guess boundary that keep the wrong guesses in
  order, short of the last cell. If there are too few of those, the rest go next to that boundary.
- `--fit` compares losses as they're printed, to a tenth. So a rival that would show the same figure
  doesn't replace the plain table.
- `train` measures the losses on the training samples, so they're optimistic if they hold few wrong
  guesses. In both, a blurred cell counts as its band's mix of zeros and ones, so a pattern in what
  was written, or in where the wrong guesses fall, isn't taken for evidence.
- `check` reads the coder first, and then the stages in order of wear, and reports the first fault.
  Its wrong guesses and shares go by the saved best guess, even where another would do better.
- Samples needn't fill their last page, which gets its share of the allowance. But `pack` and
  `unpack` refuse a partial page. `--out` is then left as it was, though standard output or a pipe
  may already have the earlier pages.
- `pack` and `unpack --wear` need a stage that was trained, and don't interpolate. A packed page
  doesn't record its stage, so `unpack` can't tell if it's given another than `pack` was.
- `unpack` refuses `--wear` or `--odds-step` alone, a step that isn't from 1 to 1000, and a stage that
  the coder lacks, before it reads a page or writes anything.
- `pack` says on standard error how many pages dropped detail, and still exits with 0.
- A page has at most 2^30 cells, and an allowance is at most the size of the page's fine readings.
- `simulate` never replaces a file, and `--out` can't be one of the inputs, even one that's
  redirected to standard input.
- If the pages don't come from a regular file, `--out` is checked after the coder and its stage, and
  again just before it's replaced. So a file that gets its bytes during the run is kept too, with the
  same refusal. Standard output and standard error are allowed whatever they already hold.
