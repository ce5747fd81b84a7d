# Notes

## Open questions about the spec
- **How fine is a reading?** The spec doesn't say. Here it's one byte, and a cell stores one bit.
- **What is the "page coder" that's output?** Here it's a file of tables and sizes, which the `pack`
  and `unpack` commands run. No source code for a controller is generated.
- **What is a "size"?** It could be the bits of confidence or the allowance, so the report varies both.
- **Should the allowance move the boundaries?** The spec chooses boundaries and then packs, so here
  it doesn't. Under a tight allowance, boundaries chosen for that allowance could lose less.

## Rules that must always hold
1. Every cell's best-guess bit arrives exactly, however small the allowance.
2. Dropping detail never makes a cell look more certain than it is with all of its detail.
3. A table's boundaries are strictly increasing.
4. A packed page never takes more than its allowance.
5. No other boundaries around the best guess would keep more evidence about the written bits, as
   long as a higher confidence has to mean fewer wrong guesses.
6. The loss that's reported is the loss of pages that were really packed and unpacked.
