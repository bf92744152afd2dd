# Reviews

## 7 January 2027, at b7b40b8
Two bugs, both in the names of places. None was found in the shore, the pegs, the yields or the quotations.

### What was tried
- test/measure.py's checks on 2,000 more random logs, of one day to 55 years, with memories heaped on
  one day, on the ends, on weekly pegs and around New Year. Also 400 logs of 2 to 92 days with random
  notes. All passed.
- 271 logs of over 90 days against the build from before the weekly ruler, and 200 seeds through
  `--print-log`. All matched byte for byte. None of 200 logs with 26 chosen names was refused.
- 50,000 memories on one day, a line of 3 MB, and ten years of entries with one year mistyped as 9019.
  Nothing panicked. The last was the slowest, at 24 seconds.
- The years 0000 and 9999, the extreme seeds, odd marks and line breaks, markup and other scripts, the
  same log twice, a poster given as a log, a full disk, and `--out` on logs that can't be read.
- Four posters, looked at in a browser.

### Bugs
**1. A short trip's places go unnamed, though the sea is empty.** With no `--seed`:

    # Three days in Paris
    2023-06-09 Took the train
    2023-06-10 Saw the Louvre
    2023-06-11 Lost my hat

- Right: places named for Train, Louvre and Hat. SPEC.md has the "bays named from your entries", and
  NOTES.md names up to 26 "as the sea has room". There is room: given as `> name:` notes, Train Bay,
  Louvre Bay and Hat Bay all fit on an island from these same three entries.
- Seen: no place is named at all. The only labels in the sea are three dates. Of seeds 0 to 49, five
  name nothing and only two name all three.
- It isn't only the tiniest logs. Fourteen days in a row, each with a thing of its own ("Saw the ferry",
  "Saw the harbour", …), get 5 to 10 names on seeds 0 to 29. The first Crete log in the weekly ticket
  has its one fjord named on 4 of those 30 seeds.

**2. One subject names two places, if it's typed in two ways or cut short.** With no `--seed`:

    2019-01-05 Brought Moss home
    2019-03-03 Found MOSS in the bath!
    2019-05-05 Tea with Mrs O'Neil
    2019-09-07 Said goodbye to Mrs O’Neil

- Right: one place for Moss and one for Mrs O'Neil, with the second memory falling back on Bath.
  README.md says that "no subject is used twice", and so does rule 9 in NOTES.md. Against a chosen name,
  case and the kind of apostrophe are already ignored.
- Seen: Moss Ness and MOSS Point, and Mrs O'Neil Sands and Mrs O’Neil Head. "Went to Café" also names
  two places if its é is typed once as one character and once as two.
- Two long subjects can also be printed as the same one. With `--seed 1`, this log has
  "Great-Grandmother… Sands" and "Great-Grandmother… Point":

      2019-01-05 Lunch with Great-Grandmother Margaret
      2019-03-03 Tea with Great-Grandmother Mabel
      2019-09-07 Left

Mending either may change the names on some logs of over 90 days, which rule 16 holds byte for byte.

### For the owner to decide
Each was seen. Most follow from a line in README.md or NOTES.md, but could hurt a user.
1. **A `> quiet` after a soft line break is ignored, and the private words are printed.** A word
   processor shows `2019-05-11 Mum's funeral`, Shift+Enter (U+000B or U+2028), `> quiet` as two lines.
   The break is read as a space, so the run succeeds, the back quotes the funeral with "> quiet" after
   it, and the front has Funeral Strand. Memories that are parted by such breaks merge into one. Should
   such a log be refused, as rule 12 suggests?
2. **`--out` replaces a log that's saved as UTF-16.** The program won't read one, so it doesn't count it
   as a log. `iconv -f utf-16 log.txt | how-long - --out log.txt` exits with 0 and leaves a poster in
   its place. A Latin-1 log is kept safe. The shell's `how-long log.txt > log.txt` empties any log, as
   README.md warns.
3. **Commenting out a memory doesn't always take it off the poster.** Its notes pass to the memory
   above, so a funeral's chosen name ends up on "Got the cat". And if it's the top line of a log with no
   title, `# 2019-02-02 Secret thing` becomes the title on the ribbon.
4. **A week's holiday still has two rows alike,** which is what the weekly ticket set out to mend for a
   fortnight. Any log of 8 days or fewer has no weekly peg between its ends: 5 to 12 June yields 88, 88
   and 171 miles. SPEC.md has "each outline finer and longer".
5. **The weekly ruler has a peg on 1 January** that the ticket doesn't give it. 20 December to 5 January
   has five weekly pegs, and not four. This is the open question in NOTES.md.
6. **A quotation in Hebrew is set as a left-to-right line,** so its closing "!" stands at the wrong end.
