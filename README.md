# flashconf

Squeezes a flash cell's fine reading into a best-guess bit and a bit or two of confidence. From
readings paired with the bits that were written, it chooses for each stage of wear the boundary that
guesses best, and the ones around it that keep the most evidence. It packs each page into a fixed
allowance, and reports what's lost.

Build it with `stet build -o flashconf`. Then:

    ./flashconf simulate samples                 # or bring your own samples
    ./flashconf train samples --out coder.json   # prints the tables and the losses
    ./flashconf check coder.json fresh           # prints its losses on other samples
    ./flashconf pack coder.json samples/3000.readings --wear 3000 --out packed
    ./flashconf unpack coder.json packed --out cells
    ./flashconf unpack coder.json packed --wear 3000 --odds-step 50 --out odds

`train` takes `--confidence-bits` (2), `--page-bytes` (4096), `--allowance` (a quarter over the
page's bytes, guesses included) and `--fit`. Part of its report, for two bits at 3000 cycles:

    readings  guess  confidence  log odds
       0-114      1           3     13.09
     115-122      1           2      5.63
     123-127      1           1      2.58
     128-130      1           0      0.76
     131-134      0           0      0.85
     135-139      0           1      2.88
     140-147      0           2      5.66
     148-255      0           3     11.57

    allowance  bits lost   share  pages cut  at table's odds
         4096     4094.9  100.0%    256/256         531901.8
         4160     1522.4   37.2%    256/256          62184.9
         4224      921.2   22.5%    256/256           7195.1
         4352      373.4    9.1%    256/256           3046.7
         4608      222.0    5.4%    256/256            335.4
       * 5120      129.7    3.2%      0/256            129.7

When the detail doesn't fit, the packer marks whole groups of cells as doubtful, or leaves out the
higher confidences, so confidence only ever goes down.

Both losses are in bits for each million cells. `bits lost` is mutual information, which supposes a
decoder that knows the true odds of whatever arrives. If yours takes the table's log odds L as they
stand, choose the allowance by `at table's odds`. That charges a cell log2(1 + e^-L) bits if its guess
is right and log2(1 + e^L) if it's wrong, and takes away what the fine readings leave unknown. It's
never less than `bits lost`, and can be far more than the guesses alone lose.

Here the guesses alone lose 4,095 bits. With 256 more bytes for each page, `bits lost` wins back nine
tenths of that, but a decoder at the table's odds wins back only a quarter of it. With 512 more, both
win back over nine tenths.

Without `--fit`, `train` warns on standard error if the coder's own table has a cut page in its
starred row, and that row's last column is greater than the first row's `bits lost`. It still saves
the coder and exits with 0. With the default samples and options, that's so at one stage:

    flashconf: at wear 10000, the table's odds lose more than the guesses alone; try --fit or a larger --allowance

A table always gets all of its levels, even if the samples support fewer. With very coarse readings,
the top level may hold only stuck cells, and have log odds far better than it deserves. `train` still
saves such a table and exits with 0, but warns of each such stage on standard error:

    flashconf: at wear 7, a higher confidence is wrong more often than a lower one

`bits lost` can then be 0.0, so go by the last column, and try one bit of confidence or finer readings.

`train` refuses a stage whose best guess is wrong more than nine tenths as often as always guessing the
commoner bit would be, as when each byte's bits are in the wrong order. It exits with 1, prints no
report and leaves `--out` as it was. `check` still reports on such samples.

    flashconf: at wear 3000, the bits may not match the readings: ...

## Fitting the boundaries to the allowance
The plain table keeps the most evidence, whether or not its detail fits. Use `--fit` when the
starred row has cut pages and your decoder takes the table's odds. It searches for boundaries that
lose less `at table's odds` at the coder's allowance, around the same best guess:

    ./flashconf train samples --fit --out coder.json

| Wear | Allowance | Plain table's loss | Fitted table's loss |
|-|-|-|-|
| 3000 | 4352 | 3046.7 | 236.3 |
| 6000 | 5120 | 9511.4 | 1824.7 |
| 10000 | 5120 | 97490.1 | 16127.4 |
| 10000 | 4608 | 196529.6 | 33557.0 |

The plain table stays if it cuts no page, or if the search finds none that loses less. One that
replaces it is headed like `Two bits of confidence, fitted to 5120 bytes`, and every row under it is
measured with that table. The warning about levels out of order is about the table that's saved.
`--fit` never warns that a table loses more than the guesses alone, so compare its rows yourself.

## Trying a coder on fresh samples
`check` prints the same report for any folder of samples, with the coder's saved sizes, boundaries
and log odds. It trains nothing, writes no file and gives no warning.

    ./flashconf simulate fresh --seed 2
    ./flashconf check coder.json fresh

It shows only the coder's own table for each stage in the folder, and doesn't say if that was
fitted. Wrong guesses and shares go by the saved best guess. It exits with 2 for a stage that the
coder lacks and with 1 for a stage that has no cells, and then prints no report.

## Unpacking to log odds
With `--wear` and `--odds-step`, `unpack` writes each cell as a signed byte of log odds:

    ./flashconf unpack coder.json packed --wear 3000 --odds-step 50

`--wear` names the table, and should be the stage that `pack` was given. `--odds-step` is what one
count is worth, from 1 to 1000 hundredths of log odds. Either without the other exits with 2, as do a
step out of range and a stage that the coder lacks.

Positive favors 0 and negative favors 1. The size is the table's log odds for the guess and
confidence that arrived, to the nearest step, and a tie goes to the smaller size. With a step of 50,
the eight bands at 3000 cycles above give -26, -11, -5, -2, 2, 6, 11 and 23.

Sizes stop at 127, and **are never 0**, since 0 has no sign and would lose the guess. Log odds of half
a step or less give 1 or -1, which overstates them by up to a step.

**To choose a step,** use your decoder's own unit, if it has one. Otherwise take the table's largest
log odds, in hundredths, divide by the largest size that your decoder takes, and round up. For 13.09
that's 11 if it takes up to 127, and 43 if it takes up to 31. For one step that suits every stage, go
by the largest log odds of them all. A smaller step understates the surest cells once they reach 127.
A larger one rounds more coarsely, so neighboring confidences may share a byte. Keep it under twice
the table's smallest log odds if you can, so that every size is within half a step.

## Limits
- **A reading is one byte, and a cell stores one bit.** The page coder is a JSON file that `pack` and
  `unpack` run, and isn't source code for a controller. A size is both the bits of confidence and the
  allowance, so the report varies both.
- **The best-guess boundary is the one with the fewest wrong guesses.** Only the others are chosen for
  evidence, though choosing them all together could keep a little more.
- **Without `--fit`, the allowance doesn't move the boundaries.**
- **`--fit` may miss the best table.** It doesn't search at all if the plain table cuts no page.
  Otherwise its choice loses no more than the widest table, whose other boundaries are at the ends
  of the scale. Moving any one of its own wouldn't save 0.1, but moving several at once could.
- **A fitted table is for one allowance and page size.** It keeps less evidence, so with more room
  it can lose far more than the plain one. It also tends to fill the room, so other samples may have
  more pages cut. Try it with `check`.
- **A fitted table may leave levels all but unused,** at the ends of the scale. Its surest cells
  then arrive with a low confidence, so go by the log odds.
- **A cut page has no odds of its own,** since a doubtful cell would then look more certain. `unpack`
  doesn't say which pages were cut, and the last column includes what their lowered odds cost.
- **`unpack` can't tell if `--wear` is the wrong stage,** since a page doesn't record one. And the
  report's losses are at the table's own log odds, before `--odds-step` rounds them.
- **The samples are taken to have the real data's mix of zeros and ones.** Another mix shifts the
  best-guess boundary and the odds.
- **`train` can't always tell if the bits match the readings.** Small samples can pass by chance, and
  so can partly mismatched ones. Proper but very lopsided ones can be refused, since always guessing
  the commoner bit is then hard to beat.
- **Pages have no checksum.** That's the link's job. `unpack` only notices damage that breaks the
  format, so it never notices a flipped guess.

## Files
- **Samples** are a folder with two files for each stage, named by its cycles of wear.
  `3000.readings` has a byte for each cell, and `3000.bits` has the written bits, lowest bit first.
- **The coder** is JSON: the sizes, and each stage's table. A boundary is the first reading of a
  band. A band's certainty is the natural log of the odds that its guess is right, in hundredths.
- **A packed page** is exactly the allowance. Its format is at the top of src/pages.stet.
- **An unpacked cell** is a byte: the guess, plus twice the confidence. Confidence 0 is the most
  doubtful. With `--odds-step`, the byte is its log odds in steps, in two's complement.

`--out` can't be one of the inputs. A pipe hides its source, so when `pack` or `unpack` reads its
pages from anything but a regular file, `--out` can't be any regular file that already holds bytes.
That exits with 2 before a page is read. Name a new file, remove the old one first, or read the pages
from a regular file, named or redirected. Empty files, devices, pipes and standard output are allowed.

A regular file as `--out` is written all or nothing. A pipe or a terminal, like standard output, is
sent every finished page before `pack` or `unpack` waits for more input, so a test bench can send a
page and wait for it.

It exits with 1 if what's in a file is wrong, and with 2 for a wrong command line or a file that
can't be read or written. It exits with 102 if memory runs out, unless the system kills it first,
and with 141 if the reader of standard output goes away. 101 means a crash, or that text such as
`--help`'s couldn't be written.

**`simulate` and `train` need 1.125 bytes of memory for each cell** of the largest stage, since they
hold one stage at a time. So does `check`. That's 9 bytes for each of `--bytes`, or 36 GB for
`--bytes 4000000000`, and no size is refused in advance. `train` and `check` also work on up to 16
pages at once, at about 2 more bytes for each of their cells, which only matters for very large pages.
`ulimit -v` counts addresses, so allow twice as much there.

On one core, `pack` takes about 2 billion worn cells a second and `unpack` 4 billion, and both
stream. `train` takes about 80 million cells a second for each core.
`--fit` packs a stage's samples hundreds of times for each table that it fits. On the default
samples that takes up to about 8 seconds on four cores, or 30 on one. It grows with the samples, to
a minute on four cores for a stage of 134 million cells, and pages of a few bytes take up to eight
times as long. `--odds-step` adds about a quarter to `unpack`'s time, or over half on the largest
pages.

## What's proved
**Packing and unpacking.** These hold for every table, fitted or not, every page of up to 2^30 cells,
and every allowance that has room for the guesses. The claims are in src/round_trip.stet, and are
about the code that `pack` and `unpack` really run.
- **Every guess arrives exactly.** The unpacker accepts every page that the packer makes.
- **Dropping detail never makes a cell look more certain.** No cell arrives with a higher confidence,
  or higher log odds, than the table gives its reading.
- **A page fits its allowance,** and packing it always ends without a crash.
- **A page counts as cut just when some cell arrives with a lowered confidence.** Adding those pages
  up, for `pack`'s message and the report, is only tested.
- **No page is cut at an allowance of four times the page's bytes, plus five.** At any smaller one,
  such as the default, it's only tested that the room is used to send detail.

**Unpacking to log odds.** These hold for every table and step. The claims are in src/odds.stet and
src/round_trip.stet.
- **A cell's byte keeps its guess.** It's positive for a guess of 0 and negative for a 1.
- **Its size is the number of steps from 1 to 127 that's nearest to the table's log odds,** and the
  smaller in a tie. It depends only on the guess and confidence that arrived.
- **Dropping detail never makes its size larger.**

**Tables and the rest.**
- A table's boundaries are strictly increasing. That's proved of plain tables. A fitted table is
  checked each time that one is made, and a table in a file is checked as it's read.
- A higher confidence never has lower log odds for the same guess. That's proved of plain and fitted
  tables, and a table in a file is checked as it's read.
- A plain table's best guess is wrong at most nine tenths as often as always guessing the commoner
  bit, by the counts that it's trained on. Counting the samples, that a fitted table keeps that guess,
  and that `train` refuses no more than it should are only tested.
- A reading's guess and confidence are those of the band that it's in.
- Looking up a stage in a coder gives that stage's table.
- The unpacker ends without a crash on any bytes, and accepts just the pages that follow the format
  in src/page_format.stet.
- `check` changes no file.
- `--fit` keeps the plain table if its count of cut pages is 0.

**Where the proofs stop.** They cover one page in memory, and assume that memory doesn't run out.
- The page has to arrive undamaged. Damage that still follows the format can change a guess or raise
  a confidence.
- `unpack` has to get the same coder and stage as `pack` did, and it can't check that. With another,
  such as a coder that's been trained again, cells can get much higher log odds than they should.
- "Certain" means by the table's log odds. That those match the samples is only tested.

## What's only tested or checked at run time
- **The packer blurs no more than it has to, for its codes.** It takes a code's width from the mean
  gap, which is nearly always the best, so now and then it cuts a page that another width would just
  have fitted. It's compared with a plain packer on pages of up to about 33,000 cells, with bursts of
  doubtful cells, and on single layers of every width and scale. That less room never gives a cell
  more confidence than more room does is tested at every allowance, on pages of up to 800 cells.
- **A plain table's levels are the best ones around the best guess, and have fewer wrong guesses as
  confidence rises.** They're compared with a search of every choice, on generated sides of up to 48
  readings and on simulated samples over the whole scale. They can only be out of order if the
  samples support too few levels. The best-guess boundary is tested against generated rivals.
- **A fitted table loses less than the plain one.** That's checked on every call, by packing the
  samples with both, and it's proved that no table gets past that check. That the figure compared is
  the report's is only tested.
- **If `--fit` searches, it loses no more than the widest table, and no move of one boundary would
  save 0.1.** Every such move is tried on generated samples of up to 768 cells. A script checks the
  losses and the time on the default samples, and that one core gives the same coder as several.
- **On the training samples, `check` gives `train`'s figures.** The two reports are compared on
  generated samples, with and without `--fit`.
- **`train` warns of just the stages whose levels are out of order, or whose cut pages lose more than
  the guesses alone.** Its warnings are compared with a count of each cell by the saved tables, and
  with the printed rows, on generated samples of up to 96 cells.
- **The log odds follow the samples' counts.** For plain tables, they're worked out again for both
  kinds of sample. Fitted tables get theirs from the same code. A level that's out of order shares
  its neighbors' odds, which can be far better than its own.
- **The reported losses are real.** A separate script works both out again from what `unpack` writes.
  On generated samples, `bits lost` is always between the loss with no limit and that of the guesses
  alone. In every row, `at table's odds` is what a plain decoder loses on the unpacked cells, and is
  never less than `bits lost`. Both count each cell as its band's mix of zeros and ones, so a real
  decoder can lose more if the wrong guesses gather on pages that aren't cut.
- **`unpack` converts every page, with the stage and step that it's given.** A script compares its
  log odds with its plain cells, on whole and cut pages of plain and fitted tables. Its refusals are
  tested too.
- **`--out` never replaces the file that the pages came from.** A script tries each input by each of
  its names, read directly, redirected and through each kind of pipe.
- **A pipe gets every finished page before a wait for input.** A script sends pages in random pieces
  and waits for each, through named pipes, descriptors, sockets and terminals.
- Reading and writing files, cutting a stream into pages, and which message a damaged page gets are
  only tested. The sizes in a coder are checked as it's read, and again for each page.
