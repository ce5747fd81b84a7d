# flashconf

Squeezes a flash cell's fine reading into a best-guess bit and a bit or two of confidence. From
readings paired with the bits that were written, it chooses the boundaries that keep the most
evidence at each stage of wear, packs each page into a fixed allowance, and reports what's lost.

Build it with `stet build -o flashconf`. Then:

    ./flashconf simulate samples                 # or bring your own samples
    ./flashconf train samples --out coder.json   # prints the tables and the losses
    ./flashconf pack coder.json samples/3000.readings --wear 3000 --out packed
    ./flashconf unpack coder.json packed --out cells

`train` takes `--confidence-bits` (2), `--page-bytes` (4096) and `--allowance` (a quarter over the
page's bytes, guesses included). Part of its report, for two bits at 3000 cycles:

    readings  guess  confidence  log odds
       0-114      1           3     13.09
     115-122      1           2      5.63
     123-127      1           1      2.58
     128-130      1           0      0.76
     131-134      0           0      0.85
     135-139      0           1      2.88
     140-147      0           2      5.66
     148-255      0           3     11.57

    allowance  bits lost   share  pages cut
         4096     4094.9  100.0%    256/256
         4160     1516.0   37.0%    256/256
         4224      924.6   22.6%    256/256
         4352      375.5    9.2%    256/256
         4608      222.8    5.4%    256/256
       * 5120      129.7    3.2%      0/256

The guesses alone lose 4,095 bits of mutual information in a million cells, and 256 more bytes for
each page win back nine tenths of that. When the detail doesn't fit, the packer marks whole groups of
cells as doubtful, or leaves out the higher confidences, so confidence only ever goes down.

## Files
- **Samples** are a folder with two files for each stage, named by its cycles of wear.
  `3000.readings` has a byte for each cell, and `3000.bits` has the written bits, lowest bit first.
- **The coder** is JSON: the sizes, and each stage's table. A boundary is the first reading of a
  band. A band's certainty is the natural log of the odds that its guess is right, in hundredths.
- **A packed page** is exactly the allowance. Its format is at the top of src/pages.stet.
- **An unpacked cell** is a byte: the guess, plus twice the confidence. Confidence 0 is the most
  doubtful.

It exits with 1 if what's in a file is wrong, and with 2 for a wrong command line or a file that
can't be read or written.

On one core, `pack` takes about 2 billion worn cells a second and `unpack` 4 billion, and both
stream. `train` holds one stage in memory, and takes about 140 million cells a second for each core.

## What's proved
- Packing writes each cell's best guess exactly, at any allowance, and unpacking returns those bits
  for any page that it accepts. That it accepts every page that was packed is only tested.
- Every trained table has strictly increasing boundaries, and never gives a lower confidence a
  higher certainty for the same guess. A table in a file is checked for both as it's read.

## What's only tested or checked at run time
- **Dropping detail never raises a cell's confidence.** This is tested on generated pages at every
  allowance, and against plain versions of the packer and the unpacker.
- **A page fits its allowance.** The packer fills a buffer of just that size, and its bounds are
  checked on every call. That the check never fails is tested.
- **The boundaries are the best ones.** The dynamic program is tested against a search of every
  choice on small inputs, and the best-guess boundary against generated rivals.
- **The reported loss is real.** A separate script works it out again from what `unpack` writes.
- Reading files, and cutting a stream into pages, are only tested.
