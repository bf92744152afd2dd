# Notes

## Open questions
1. Should "Moss's" count as the subject Moss? They're two subjects, so an island can have both Moss Sands
   and Moss's Strand. Joining them would change some posters in which no first choice is repeated.
2. Should a word between "the" and a proper name count as a thing? It does, so "the old Mill" offers Mill
   and then Old. Leaving it out would also lose River from "the river Tay".

## Rules that must always hold
1. Every memory that I wrote has its own place on the coast, in the order of the dates.
2. The shore never crosses or touches itself, on the front or in any outline of three or more pegs on
   the back.
3. Every peg is on the shore that the front shows, in the order of the dates.
4. Each printed length is what I'd get by measuring the drawn outline against the scale bar.
5. A finer ruler never gives less than a coarser one.
6. A memory that's said to have been stepped over really was.
7. The same log and seed always give the same poster, and any seed alone gives one.
8. Nothing that I write can break the picture, and `--out` never overwrites a log of mine.
9. Every place's name comes from the words of its own memory, or for a beach the memory before it, and
   no subject names two places.
10. Naming never changes the shore, a yield or a quotation.
11. Of the memories that the coarser ruler skipped, the monthly and daily rows each quote the one that
    their own ruler does most to get nearer to. A row only repeats the row above's if there's no other.

## Other rules
- Every island is drawn at about the same size and to the same scale, so miles tell how eventful a
  time was, and not how many days it had.
- The shore isn't shared out evenly by day: a day with memories gets more of it than a silent one.
- Three memories within seven days make a busy week. Up to nine of the busiest become deep fjords.
- Any other busy week is a fjord about as deep as it's wide, where there's room. One that comes out
  less than a fifth as deep as its mouth is wide is cut again.
- If one of the nine fjords is under 5 miles deep when it's first cut, or a memory has no room to show,
  another island is tried. In the end one is accepted as it is, so no log is refused.
- If the pegs are too close together for any lobed island, as when a week's log has millions of entries
  on its last day, the island starts as a circle, with the first day due west and the last due east.
- A cove or a headland is made shallower if it would make the shore or an outline cross. A fjord whose
  peg would make the yearly or monthly outline cross is made narrower, and leaves that peg at its mouth.
- An entry with a `!` raises a headland, unless the shore there is too bent or cramped. Of the rest,
  about two in three cut coves. A longer entry reaches further.
- Memories of one day keep the order of the log, and the day's peg is at the first of them. So a log of
  a single day yields 0 miles.
- A ruler with only two pegs measures there and back, which isn't a crossing. Two rulers with the same
  pegs give the same length.
- The yearly row names the first memory. If a ruler stepped over no memory at all, the next one says
  so, and names none.
- How near a ruler gets to a memory is the distance from its dot to the step that passes its date, or
  that starts on it. If a finer ruler gains as much on two memories, its row quotes the earlier.
- Up to 26 places are named, as the sea has room: fjords first, then long beaches, then the deepest
  coves and headlands. A memory names one place at most.
- A memory offers its proper names, and then its things, such as "the heron", each in the order written.
  The first that doesn't already name a place is used. If none is free, the place stays unnamed. Only a
  memory with no name or thing offers another word, its longest, and a verb only if it has no other.
- A thing is the word or two after one such as "the", "a", "my" or "both". A verb after "both" or "one",
  as in "We both walked Moss", is never fallen back on.
- Names are picked by rules for English. In other languages, a capitalized or a long word is used.
- The full stop in a title such as St. or Dr. doesn't end a name.
- A quotation has up to three lines. Words that don't fit are cut short with "…".
- A memory's dot always has its whole text. Crowded dots are tiny, and need zooming in.
- A line ends at LF, CR LF or a lone CR. Any other break, such as a word processor's soft one, is read
  as a space.
- A mark after the date is dropped, unless it touches only the words, as in `2020-01-01 -5 outside`.
- A title loses the `#`s that open its line, and any that stand apart at either end.
- A log with no title is called "A Time That Was".
- The seed is 0 if there's a log and none is given. With neither, it's random. The bottom flap shows it.
