# flashconf

A memory card can measure each flash cell finely, but it can't move all of those readings to its
controller. flashconf squeezes each reading into a best-guess bit and a bit or two of confidence,
packs each page into a fixed allowance of bytes, and reports how much information that loses.

## Train a coder and use it
These commands make samples, train a coder on them, try it on fresh samples, and send one stage's
readings through it:

    stet build -o flashconf
    ./flashconf simulate samples
    ./flashconf train samples --out coder.json
    ./flashconf simulate fresh --seed 2
    ./flashconf check coder.json fresh
    ./flashconf pack coder.json samples/3000.readings --wear 3000 --out packed
    ./flashconf unpack coder.json packed --out cells

- `simulate` makes samples, which are readings paired with the bits that were written, at several
  stages of wear. You can bring your own instead, as [Files](#files) describes.
- `train` makes a table for each stage, saves them as a coder, and prints a report. A table has the
  boundary that guesses best, and boundaries around it that divide the readings into levels of
  confidence. Those keep the most evidence that they can while a higher confidence has to mean fewer
  wrong guesses. You can set `--confidence-bits` (2), `--page-bytes` (4096) and `--allowance` (a
  quarter over the page's bytes, guesses included).
- `check` prints the same report for the coder's saved tables on any samples. It trains nothing and
  gives no warning, and its wrong guesses and shares go by the saved best guess.
- `pack` fits each page into the allowance. If the detail doesn't fit, the page is *cut*: whole
  groups of cells are marked as doubtful, or the higher confidences are left out.
- `unpack` turns packed pages into a byte for each cell.

### Read the report
For each stage, the report tries both sizes of confidence at several allowances. This is part of it,
for two bits at 3000 cycles. The coder's own allowance has a star, and the first row has room for
only the guesses.

    readings  guess  confidence  log odds
       0-114      1           3     13.09
     115-122      1           2      5.63
     123-127      1           1      2.58
     128-130      1           0      0.76
     131-134      0           0      0.85
     135-139      0           1      2.88
     140-147      0           2      5.66
     148-255      0           3     11.57

    allowance  bits lost   share  pages cut  at table's odds
         4096     4094.9  100.0%    256/256         531901.8
         4160     1522.4   37.2%    256/256          62184.9
         4224      921.2   22.5%    256/256           7195.1
         4352      373.4    9.1%    256/256           3046.7
         4608      222.0    5.4%    256/256            335.4
       * 5120      129.7    3.2%      0/256            129.7

Both losses are in bits for each million cells, against the fine readings. `bits lost` is mutual
information, which supposes a decoder that knows the true odds of whatever arrives. If yours takes
the table's log odds L as they stand, choose the allowance by `at table's odds`. That charges a cell
log2(1 + e^-L) bits for a right guess and log2(1 + e^L) for a wrong one, and can be far more than
the guesses alone lose. Here 256 more bytes win back nine tenths of the guesses' loss by the first
measure, but only a quarter by the second.

### Act on a warning or a refusal
`train` has two warnings. With either, it still saves the coder and exits with 0.

- **"The table's odds lose more than the guesses alone"** means that the starred row has a cut page,
  and its last column is greater than the first row's `bits lost`. The example gets this at wear
  10000. Try `--fit` or a larger allowance.
- **"A higher confidence is wrong more often than a lower one"** means that the saved table's levels
  are out of order. A table gets all of its levels even if the samples support fewer, so the top one
  may hold only stuck cells, with far better log odds than it deserves. `bits lost` can then be 0.0,
  so go by the last column, and try one bit of confidence or finer readings.

`train` refuses a stage whose best guess is wrong more than nine tenths as often as always guessing
the commoner bit, as when each byte's bits are in the wrong order. It then prints no report and
saves nothing, though `check` still reports on such samples.

## Fit the boundaries to the allowance
The *plain* table, which `train` makes by default, doesn't depend on the allowance. If its starred
row has cut pages, `--fit` searches for boundaries around the same best guess that lose less
`at table's odds`:

    ./flashconf train samples --fit --out fitted.json

At wear 10000 that lowers the loss from 97490.1 to 16127.4. The plain table stays if it cuts no
page, or if the search finds none better. A replacement is headed `fitted to 5120 bytes` in
`train`'s report, and all of its rows are measured with it. `check` doesn't say whether a table was
fitted.

## Unpack to log odds
With both `--wear` and `--odds-step`, `unpack` writes each cell as a signed byte of log odds:

    ./flashconf unpack coder.json packed --wear 3000 --odds-step 50 --out odds

`--wear` should be the stage that `pack` was given. `--odds-step` is what one count is worth, from 1
to 1000 hundredths of log odds. Positive favors 0 and negative favors 1, so the eight bands above
give -26, -11, -5, -2, 2, 6, 11 and 23. Sizes stop at 127, and are never 0, which would lose the
guess.

Use your decoder's own unit as the step, if it has one. Otherwise divide the largest log odds of the
stages that you use, in hundredths, by the largest size that your decoder takes, and round up. A
smaller step understates the surest cells, and with a larger one neighboring confidences may share a
byte. Keep it under twice the smallest log odds if you can, since log odds of half a step or less
are overstated by up to a step.

## Files
- **Samples** are a folder with two files for each stage, named by its cycles of wear.
  `3000.readings` has a byte for each cell, and `3000.bits` has the written bits, lowest bit first.
- **The coder** is JSON, with the sizes and each stage's table. A boundary is the first reading of a
  band. A band's certainty is the natural log of the odds that its guess is right, in hundredths.
- **A packed page** is exactly the allowance. Its format is at the top of src/pages.stet.
- **An unpacked cell** is a byte with the guess plus twice the confidence, of which 0 is the most
  doubtful. With `--odds-step`, it's the log odds in two's complement.

`--out` can't be one of the inputs. A pipe hides its source, so pages that come from anything but a
regular file can't replace a file that holds bytes. Name a new file, remove the old one first, or
read the pages from a regular file. Empty files, devices, pipes and standard output are allowed.

A regular file is written all or nothing. A pipe or a terminal is sent every finished page before
`pack` or `unpack` waits for more input, so a test bench can send a page and wait for it.

| Exit code | Meaning |
|-|-|
| 1 | What's in a file is wrong, as when a stage is refused or has no cells. |
| 2 | The command line or `--out` is wrong, the coder lacks the stage, or a file can't be read or written. |
| 101 | The program crashed, or text such as `--help`'s couldn't be written. |
| 102 | Memory ran out, and the system didn't kill the program first. |
| 141 | The reader of standard output went away. |

## Limits
### Training
- A reading is one byte, and a cell stores one bit. The coder is a file that `pack` and `unpack`
  run, and isn't source code for a controller.
- The best-guess boundary is the one with the fewest wrong guesses. Choosing it for evidence along
  with the others could keep a little more.
- A few stray readings can cost most of what the confidence is worth, since an outer band isn't
  allowed to be more doubtful. With 1% of the readings at wear 3000 random, `share` goes from 3% to
  over 70%.
- Samples with few wrong guesses give too good a report, which `check` on fresh samples shows.
- `check` doesn't warn of stuck cells.
- The samples are taken to have the real data's mix of zeros and ones. Another mix shifts the
  best-guess boundary and the odds.
- `train` can't always tell whether the bits match the readings. Small or partly mismatched samples
  can pass, and proper but very lopsided ones can be refused.
- Both losses count each cell as its band's mix of zeros and ones. A real decoder can lose more if
  the wrong guesses gather on pages that aren't cut.

### Fitting
- `--fit` may miss the best table, since moving several boundaries at once could save more.
- A fitted table suits one allowance and page size. With more room it can lose far more than the
  plain one. It also tends to fill the room, so other samples may have more pages cut.
- It may leave levels all but unused, at the ends of the scale. Its surest cells then arrive with a
  low confidence, so go by the log odds.
- Its top level can be overstated with no warning, if the levels are still in order.
- `--fit` never warns that a table loses more than the guesses alone, so compare its rows yourself.

### Packing and unpacking
- A page doesn't record its coder or stage, so `unpack` can't tell that it has the wrong one, such
  as a coder that's been trained again. Cells can then get much higher log odds than they should.
- Pages have no checksum. `unpack` only notices damage that breaks the format, so other damage can
  flip a guess or raise a confidence.
- A cut page has no odds of its own, since a doubtful cell would then look more certain, and
  `unpack` doesn't say which pages were cut. The report's last column includes what their lowered
  odds cost, but not what `--odds-step`'s rounding does.
- The packer takes a code's width from the mean gap. That's nearly always the best, but now and then
  it cuts a page that another width would just have fitted.
- `--out` can replace a coder that was piped in, if the pages come from a regular file.
- An interrupted run of any command that saves can leave a hidden, half-written file beside its
  output.

### Memory and time
`simulate`, `train` and `check` need 1.125 bytes for each cell of the largest stage. That's 36 GB
for `--bytes 4000000000`, and no size is refused in advance. `train` and `check` also work on up to
16 pages at once, at about 2 more bytes for each of their cells. Allow twice as much under
`ulimit -v`.

On one core, `pack` takes about 2 billion worn cells a second, `unpack` 4 billion, and `train` 80
million. `--odds-step` adds about a quarter to `unpack`'s time, or over half on the largest pages.

`--fit` packs the samples hundreds of times. On four cores it has taken 7 to 17 seconds on the
default samples, and 89 for a stage of 134 million cells. One core takes about four times as long,
and pages of a few bytes take up to eight times as long.

## What's proved
The proofs assume that memory doesn't run out, and that a page arrives undamaged and is unpacked
with the table that packed it. "Certain" means by the table's log odds.

**Packing and unpacking.** These hold for every table, any one page of up to 2^30 cells, and every
allowance that has room for the guesses. The claims are in src/round_trip.stet, and are about the
code that `pack` and `unpack` really run.
- Every guess arrives exactly, and the unpacker accepts every page that the packer makes.
- Dropping detail never makes a cell look more certain. No cell arrives with a higher confidence or
  higher log odds than the table gives its reading.
- A page fits its allowance, and packing it always ends without a crash.
- A page counts as cut just when some cell arrives with a lowered confidence.
- No page is cut at an allowance of four times the page's bytes, plus five.

**Log odds.** These hold for every table and step. The claims are in src/odds.stet and
src/round_trip.stet.
- A cell's byte keeps its guess, and dropping detail never makes its size larger.
- That size is the number of steps from 1 to 127 that's nearest to the table's log odds, and the
  smaller in a tie. It depends only on the guess and confidence that arrived.

**Tables and the rest.**
- A plain table's boundaries are strictly increasing.
- In a plain or fitted table, a higher confidence never has lower log odds for the same guess.
- A plain table's best guess meets the limit of nine tenths, by the counts that it's trained on.
- A reading's guess and confidence are those of the band that it's in.
- Looking up a stage in a coder gives that stage's table.
- The unpacker ends without a crash on any bytes, and accepts just the pages that follow the format
  in src/page_format.stet.
- `check` changes no file.
- `--fit`'s search offers no replacement for a plain table whose count of cut pages is 0.

## What's only checked or tested
Some rules are checked each time that the program runs. A coder's tables and sizes are checked as
it's read, and a fitted table's boundaries as it's made. That a fitted table loses less than the
plain one is checked by packing the samples with both, and it's proved that no table gets past that
check.

Everything else is only tested, including these:
- **The packer uses the room that it has, and blurs no more than its codes need.** It's compared
  with a plain packer on pages of up to about 33,000 cells. That less room never gives a cell more
  confidence is tested at every allowance, on pages of up to 800 cells.
- **A plain table has the best guess and the best levels.** The guess is compared with generated
  rivals. The levels are compared with a search of every choice, on up to 48 generated readings and
  on simulated samples.
- **The log odds follow the samples' counts.** They're worked out again for plain tables, and fitted
  tables get theirs from the same code.
- **`--fit` keeps the best guess, and compares the report's own figure.** If it searches, it loses
  no more than the table whose other boundaries are at the ends of the scale, and no move of one
  boundary would save 0.1. Every such move is tried on samples of up to 768 cells.
- **The report is right.** A script works both losses out again from what `unpack` writes. On
  generated samples, `bits lost` is between the loss with no limit and that of the guesses alone,
  `at table's odds` is what a plain decoder loses and is never less, and `check` repeats `train`'s
  figures. Counting the samples and adding up the cut pages are only tested too.
- **`train` warns and refuses just when it should.** That's compared with a count of each cell, on
  generated samples of up to 96 cells.
- **Files and streams work as described.** Scripts try each input as `--out`, wait for each page
  through pipes, sockets and terminals, and compare `unpack`'s log odds with its plain cells.
  Cutting a stream into pages, and which message a damaged page gets, are only tested too.

## Work on it
These run the proofs, and then all of the tests:

    stet prove --thorough
    stet test --thorough --scripts

Plain `stet test` is quicker, and leaves out the scripts in test/. The scripts need `--thorough`,
since without it they get a slow draft build and test/fit_targets.py times out.

The commands are in src/main.stet, and each module's first comment says what it does. A module's
tests are beside it, each command's are in src/command_tests/, and what they share is in
src/fixtures/. NOTES.md has the rules that must always hold.
