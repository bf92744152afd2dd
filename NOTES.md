# Notes

## Open questions
- **What does a ruler of years do with a log shorter than a year?** Every ruler has a peg on the first
  and the last day, so it measures there and back. Two rulers with the same pegs give the same length.
- **Which memory does the yearly ruler name,** with no ruler before it? It names the first one. If a
  ruler stepped over no memory at all, the next one says so, and names none.

## Rules that must always hold
1. Every memory that I wrote has its own place on the coast, in the order of the dates.
2. The shore never crosses or touches itself.
3. Each printed length is what I'd get by measuring the drawn outline against the scale bar.
4. A finer ruler never gives less than a coarser one.
5. A memory that's said to have been stepped over really was.
6. The same log and seed always give the same poster, and any seed alone gives one.
7. Nothing that I write can break the picture, and the poster never overwrites my log.
