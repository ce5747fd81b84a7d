# Notes

## Open questions about the spec
None.

## Rules that must always hold
1. Every cell's best-guess bit arrives exactly, however small the allowance.
2. Dropping detail never makes a cell look more certain than it is with all of its detail.
3. A table's boundaries are strictly increasing.
4. A packed page never takes more than its allowance.
5. No other boundaries around the best guess would keep more evidence about the written bits, as
   long as a higher confidence has to mean fewer wrong guesses. The exception is a table with more
   levels than the samples support. It still gets them all, so a higher confidence may be wrong more
   often than a lower one, which is what `train` warns of.
6. Both losses that are reported are those of pages that were really packed and unpacked. Dropping
   detail never makes `bits lost` smaller than it is with no limit.
7. In every row, the loss at the table's odds is never less than `bits lost`.
8. `train` warns of a stage just when its table has a higher confidence that's wrong more often than
   a lower one.

## Other rules that a user would notice
- The best-guess boundary is the same at every size. The samples decide whether low readings mean 1
  or 0. Of boundaries that tie for the fewest wrong guesses, the middle one wins.
- Training refuses a stage if no boundary guesses better than always guessing the same bit, or if the
  best-guess boundary leaves a side fewer readings than levels. If only the other size lacks room,
  the report omits it.
- Stuck cells far from the boundary share the top level and lower its certainty, unless a side's
  working cells are too near the boundary to reach that level. Stuck cells then have it to themselves.
- The warning compares levels with the same guess, in the coder's own table. Equal shares of wrong
  guesses and levels with no cells don't count. The warnings come before the coder and the report are
  written, and a run that refuses some stage gives none.
- A reading that's in no sample goes with its more doubtful neighbor. Levels that would add nothing
  go on the readings nearest the best-guess boundary that keep the wrong guesses in order, short of
  the last cell. If there are too few of those, the rest go next to that boundary.
- The losses are measured on the training samples, so they're optimistic if they hold few wrong
  guesses. In both, a blurred cell counts as its band's mix of zeros and ones, so a pattern in what
  was written, or in where the wrong guesses fall, isn't taken for evidence.
- Samples needn't fill their last page, which gets its share of the allowance. But `pack` and
  `unpack` refuse a partial page. `--out` is then left as it was, though standard output may already
  have the earlier pages.
- `pack` needs a stage that was trained, and doesn't interpolate. A packed page doesn't record its
  stage.
- `pack` says on standard error how many pages dropped detail, and still exits with 0.
- A page has at most 2^30 cells, and an allowance is at most the size of the page's fine readings.
- `simulate` never replaces a file, and `--out` can't be one of the inputs, even one that's
  redirected to standard input. What's behind a pipe can't be seen.
