# Notes

## Open questions
None.

## Rules that must always hold
1. Every memory that I wrote has its own place on the coast, in the order of the dates.
2. The shore never crosses or touches itself, on the front or in any outline of three or more pegs on
   the back.
3. Every peg is on the shore that the front shows, in the order of the dates.
4. Each printed length is what I'd get by measuring the drawn outline against the scale bar.
5. A finer ruler never gives less than a coarser one.
6. A memory that's said to have been stepped over really was, and a ruler that skipped one never says
   that it skipped none.
7. The same log and seed always give the same poster, and any seed alone gives one.
8. Nothing that I write can break the picture, and `--out` never overwrites a log of mine.
9. Every name that I didn't choose comes from the words of its own memory, or for a beach the memory
   before it. Its subject names no other place, and doesn't stand in a name that I chose.
10. Neither notes nor naming ever change the shore, the yields or the inks, and naming never changes a
    quotation.
11. Unless I chose its quotation, the middle or daily row takes the memory that its own ruler does most
    to get nearer to, of those that the coarser ruler skipped. It only repeats another row's if the rest
    are quiet or there's no other, and only takes a quiet one if they all are.
12. Every note that I write is obeyed, or the log is refused.
13. No word of a quiet memory gets into the poster from it.
14. What `--print-log` prints gives the same poster as the log did.

## Other rules

### Reading a log
- A line ends at LF, CR LF, a lone CR, U+000B, U+000C, U+0085, U+2028 or U+2029, and each counts in line
  numbers.
- A mark after the date is dropped, unless it touches only the words, as in `2020-01-01 -5 outside`. A
  memory that's one mark is empty even after another, as in `2020-01-01: -`. Two, as in `--`, are words.
- On a note's own line, the words `name:`, `quote` and `quiet` are only known in lower case. The space
  after `name:` is optional.
- In a memory or a name, `> name :` and a note with invisible characters after its `>` are refused too.
  The word `quiet` or `quote` ends at anything but a letter. A title or a comment may have a note in it.
- Two chosen names are also alike if they differ only in how an accented letter was typed.
- With too many names or quotations, the line that's named is the first one, from the top, that doesn't
  fit. Quotations are counted once the rest of the log has been read without a mistake, and the message
  gives the rule for the log at hand, by weeks or by months.
- A title loses the `#`s that open its line, and any that stand apart at either end. A log with no title
  is called "A Time That Was".
- The seed is 0 if there's a log and none is given. With neither, it's random. The bottom flap shows it.
- `--out` also spares a file whose only entries are refused, such as `2020-01-01-05 Crete` or
  `2020-01-01 -`. It knows UTF-8, UTF-16 and UTF-32, with or without a byte-order mark.

### The island
- Every island is drawn at about the same size and to the same scale, so miles tell how eventful a
  time was, and not how many days it had.
- The shore isn't shared out evenly by day: a day with memories gets more of it than a silent one.
- Three memories within seven days make a busy week. Up to nine of the busiest become deep fjords. Any
  other is a fjord about as deep as it's wide, where there's room. One that comes out less than a fifth
  as deep as its mouth is wide is cut again.
- If one of the nine fjords is under 5 miles deep when it's first cut, or a memory has no room to show,
  another island is tried. In the end one is accepted as it is, so no log is refused.
- The island starts as a circle if the pegs are too close together for lobes, as when a week's log has
  millions of entries on its last day. The first day is then due west, and the last due east.
- A cove or a headland gives way to a crossing by becoming shallower. A fjord whose peg would make the
  yearly or middle outline cross becomes narrower, and leaves that peg at its mouth.
- An entry with a `!` raises a headland, unless the shore there is too bent or cramped. Of the rest,
  about two in three cut coves. A longer entry reaches further.
- The dot of a memory that isn't quiet has its whole text. Crowded dots are tiny, and need zooming in.

### Labels in the sea
- After the chosen names, places are named as the sea has room: fjords, then long beaches, then the
  deepest coves and headlands. A memory names one place at most.
- A deep fjord is named by its middle memory, so it has no bold name if that one is quiet or has a
  chosen name.
- Dates are placed before names, and never move for one. A name's middle is within 120 pixels of its
  point, or 170 if a date points to the same spot, or 230 for a deep fjord. In those two cases its line
  may cross land. That's for names that the program picks, whose lines never cross a label.
- A chosen name may be broken into lines at its spaces, but is never set smaller. If there's no room
  beside its dot, it goes in the nearest open water. Its line may then cross land and other lines. It
  only passes behind a label if the name would otherwise be refused.

### Picking a subject
- A memory offers its proper names, and then its things, such as "the heron", each in the order written.
  The first that doesn't already name a place is used. If none is free, the place stays unnamed. Only a
  memory with no name or thing offers another word, its longest, and a verb only if it has no other.
- A thing is the word or two after one such as "the", "a", "my" or "both". A word between "the" and a
  proper name is one too, so "the old Mill" offers Mill and then Old. A verb after "both" or "one", as
  in "We both walked Moss", may be a memory's first choice, but is never fallen back on.
- Names are picked by rules for English. In other languages, a capitalized or a long word is used.
- `—`, `–`, `…` and `...` part words as if a space followed, and a hyphen doesn't. Punctuation or an
  emoji around a word is no part of it. Both hold in a chosen name too.
- "Moss's" and "Moss" are two subjects, so an island can have both, and Moss's Leap leaves Moss free. In
  looking for a subject in a chosen name, ’ counts as '.
- A sentence ends at `…`, and at `.`, `!`, `?` or `:` before a space. Quotation marks, dashes or emoji
  may come between a `.`, `!` or `?` and that space, but a bracket or a comma may not. The full stop in
  a title such as St. or Dr. ends neither a sentence nor a name.

### The back, and lettering
- The word "month" isn't on a short log's poster, unless the log has it. The strip of months is still there.
- A ruler with only two pegs measures there and back, which isn't a crossing. Two rulers with the same
  pegs give the same length.
- If a ruler stepped over no memory at all, the next row says so, and names none.
- If neither the middle nor the daily row has a chosen quotation, the middle row picks first.
- Of two chosen quotations on one day, the later in the log counts as the latest.
- How near a ruler gets to a memory is the distance from its dot to the step that passes its date, or
  that starts on it. If a finer ruler gains as much on two memories, its row quotes the earlier.
- A row that gives just a date ends it with a full stop, and still stars the memory.
- A quotation has up to three lines. Words that don't fit are cut short with "…".
- Any character that can be an emoji, even © or ™, is given an emoji's width in a quotation, a title or
  a name.
