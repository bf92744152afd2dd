# Reviews

## 7 January 2027, at b7b40b8
Two bugs, both in the names of places. None was found in the shore, the pegs, the yields or the quotations.

### What was tried
- test/measure.py's checks on 2,000 more random logs, of one day to 55 years, with memories heaped on
  one day, on the ends, on weekly pegs and around New Year. Also 400 logs of 2 to 92 days with random
  notes. All passed.
- 271 logs of over 90 days against the build from before the weekly ruler, and 200 seeds through
  `--print-log`. All matched byte for byte. None of 200 logs with 26 chosen names was refused.
- 50,000 memories on one day, a line of 3 MB, and ten years of entries with one year mistyped as 9019.
  Nothing panicked. The last was the slowest, at 24 seconds.
- The years 0000 and 9999, the extreme seeds, odd marks and line breaks, markup and other scripts, the
  same log twice, a poster given as a log, a full disk, and `--out` on logs that can't be read.
- Four posters, looked at in a browser.

### Bugs
**1. A short trip's places go unnamed, though the sea is empty.** With no `--seed`:

    # Three days in Paris
    2023-06-09 Took the train
    2023-06-10 Saw the Louvre
    2023-06-11 Lost my hat

- Right: places named for Train, Louvre and Hat. SPEC.md has the "bays named from your entries", and
  NOTES.md names up to 26 "as the sea has room". There is room: given as `> name:` notes, Train Bay,
  Louvre Bay and Hat Bay all fit on an island from these same three entries.
- Seen: no place is named at all. The only labels in the sea are three dates. Of seeds 0 to 49, five
  name nothing and only two name all three.
- It isn't only the tiniest logs. Fourteen days in a row, each with a thing of its own ("Saw the ferry",
  "Saw the harbour", …), get 5 to 10 names on seeds 0 to 29. The first Crete log in the weekly ticket
  has its one fjord named on 4 of those 30 seeds.

**2. One subject names two places, if it's typed in two ways or cut short.** With no `--seed`:

    2019-01-05 Brought Moss home
    2019-03-03 Found MOSS in the bath!
    2019-05-05 Tea with Mrs O'Neil
    2019-09-07 Said goodbye to Mrs O’Neil

- Right: one place for Moss and one for Mrs O'Neil, with the second memory falling back on Bath.
  README.md says that "no subject is used twice", and so does rule 9 in NOTES.md. Against a chosen name,
  case and the kind of apostrophe are already ignored.
- Seen: Moss Ness and MOSS Point, and Mrs O'Neil Sands and Mrs O’Neil Head. "Went to Café" also names
  two places if its é is typed once as one character and once as two.
- Two long subjects can also be printed as the same one. With `--seed 1`, this log has
  "Great-Grandmother… Sands" and "Great-Grandmother… Point":

      2019-01-05 Lunch with Great-Grandmother Margaret
      2019-03-03 Tea with Great-Grandmother Mabel
      2019-09-07 Left

Mending either may change the names on some logs of over 90 days, which rule 16 holds byte for byte.

### For the owner to decide
Each was seen. Most follow from a line in README.md or NOTES.md, but could hurt a user.
1. **A `> quiet` after a soft line break is ignored, and the private words are printed.** A word
   processor shows `2019-05-11 Mum's funeral`, Shift+Enter (U+000B or U+2028), `> quiet` as two lines.
   The break is read as a space, so the run succeeds, the back quotes the funeral with "> quiet" after
   it, and the front has Funeral Strand. Memories that are parted by such breaks merge into one. Should
   such a log be refused, as rule 12 suggests?
2. **`--out` replaces a log that's saved as UTF-16.** The program won't read one, so it doesn't count it
   as a log. `iconv -f utf-16 log.txt | how-long - --out log.txt` exits with 0 and leaves a poster in
   its place. A Latin-1 log is kept safe. The shell's `how-long log.txt > log.txt` empties any log, as
   README.md warns.
3. **Commenting out a memory doesn't always take it off the poster.** Its notes pass to the memory
   above, so a funeral's chosen name ends up on "Got the cat". And if it's the top line of a log with no
   title, `# 2019-02-02 Secret thing` becomes the title on the ribbon.
4. **A week's holiday still has two rows alike,** which is what the weekly ticket set out to mend for a
   fortnight. Any log of 8 days or fewer has no weekly peg between its ends: 5 to 12 June yields 88, 88
   and 171 miles. SPEC.md has "each outline finer and longer".
5. **The weekly ruler has a peg on 1 January** that the ticket doesn't give it. 20 December to 5 January
   has five weekly pegs, and not four. This is the open question in NOTES.md.
6. **A quotation in Hebrew is set as a left-to-right line,** so its closing "!" stands at the wrong end.

## 7 January 2027, again, at 3c045cc
Four more bugs: one in `--out`, two in the names of places and one in the lettering. This review looked
where the one above didn't, and the code hasn't changed since.

### What was tried
- About 50 everyday ways to write an entry, to see which subject each gives.
- 25 posters measured in Chromium, for labels that overlap, words that leave their frame and dots that
  a pointer can reach. They had capitals, Cyrillic, Greek, Arabic and emoji. Only bug 4 broke a frame.
- 700 random logs of 2 days to 55 years. Each ran clockwise, kept clear of the rosette and the sea's
  edge, and had its first and last dates written. Of the coves and headlands that were named for an
  entry with a `!`, 97% were headlands.
- 2,000 logs made of marks, controls, invisible characters and emoji. Each was refused by its line, or
  gave well-formed XML and the same poster after `--print-log`.
- 26 chosen names on neighboring memories, in logs of up to 30,000 entries. The slowest took 9 seconds.
  26 names of eight words or more were refused for lack of room, as README.md allows.
- Odd paths and options, a dangling link, a private file as `--out`, and a log that's written during a run.

### Bugs
**1. `--out` overwrites a log that's saved while the program is waiting for its input.** With no log.txt
beforehand:

    (sleep 1; printf '2020-01-01 Moved in\n2021-03-04 Left\n') | tee log.txt | how-long - --out log.txt

- Right: exit 2, with log.txt left alone. It holds both memories before the program has finished
  reading. README.md says that `--out` "never replaces a file with a memory on any line", as does rule 8.
- Seen: exit 0, and log.txt is a poster. It was the same on five runs of five with `cat` feeding `tee`
  and no pause. It takes a slip in the command, but a log that was typed or pasted in has no other copy.

**2. A time, a bullet or an emoji before an entry's words makes its first word a proper name.** With no
`--seed`:

    2019-01-05 09:15 Found the blue ball
    2019-03-03 14:30 Bought a kite
    2019-05-05 18:00 Walked along the canal
    2019-09-07 11:45 Drove to Whitby

- Right: the subjects are Blue Ball, Kite, Canal and Whitby. NOTES.md has a memory offer its proper
  names, then its things, and "a verb only if it has no other". Without the times, this log has Blue
  Ball Cove, Kite Point and Canal Sands.
- Seen: Found Head, Bought Ness, Walked Sands and Drove Point. `* `, `🎾 ` or `Day 3 - ` in place of the
  time does the same. A log that's written this way is affected throughout: with a time on each line,
  seed 2's log gets Hit Fjord, Crossed Sound, Ran Bay, Saw Head and many more.
- So is a sentence after `…` or a closing quotation mark. `Rain… Walked the dog` gives Walked Head, and
  `She said "yes!" Bought the ring` gives Bought Sands.

**3. Words on either side of a dash or `...` are run together in a name, and get past a chosen one.**
With no `--seed`:

    2019-01-05 Met Sam on the stairs
    > name: Where Sam Waited
    2019-03-03 Saw Sam—finally
    2019-05-05 Swam in the sea—it was freezing
    2019-09-07 Lost the ball...again

- Right: places for Sea and Ball, and no other for Sam, which is what the log gives with spaces around
  the dashes and after the dots. README.md says "Once you've chosen Where Sam Waited, the program names
  no other place for Sam", and a dash with no spaces is ordinary English punctuation.
- Seen: "Sam—finally Point", "Sea—it Sands" and "Ball...again Ness".

**4. A quotation with a row of hearts runs off the back of the packet.** Each ❤️ is U+2764 U+FE0F, as a
phone types it. With no `--seed`:

    2019-01-05 Moved in
    2019-05-11 She said yes ❤️❤️❤️❤️❤️❤️❤️❤️❤️❤️ and we danced on the sand until the tide came in
    2019-09-07 Left

- Right: the line wraps inside the frame, as it does with ten of 😊. Rule 8 says that nothing that I
  write can break the picture.
- Seen, in Chromium: in two rows it crosses the frame and the fold, and runs into the lettering on the
  side flap. Seven hearts are enough to reach the frame.

Mending 2, 3 or 4 would change some posters of over 90 days, which rule 16 holds byte for byte.

### For the owner to decide
Each was seen.
1. **A `> quiet` that isn't on a line of its own is taken as words, and the private ones are printed.**
   `2019-05-11 Mum's funeral > quiet` succeeds, is quoted on the back and names Funeral Strand. With
   `> name: Margaret's Rest > quiet` under it, all of that is the name, and the funeral is still quoted.
   Should a line that ends in a note be refused, as rule 12 suggests?
2. **Some proper names are cut to the wrong word.** "New York at last" gives York Sands, "Tea with Mr.
   and Mrs. Smith" gives Mr Bay, and "Met J. K. Rowling" gives J Sands.
3. **One person can still have several places.** Beside a chosen Where Sam Waited, the program names Sam
   Smith Sands and Uncle Sam Point. That fits rule 9, but README.md promises "no other place for Sam".
4. **A log of one day yields 0 miles in all three rows,** however full a wedding day was. NOTES.md says
   so, but README.md says that the shore "comes out longer each time".
5. **A few memories over many years can have two rows with the same yield.** Memories on 1961-06-03,
   1987-09-12 and 2021-02-08 gave 176, 177 and 177 miles. Of 30 logs with three memories in 50 years, 23
   had two yields alike. None did with five memories.
6. **Any change to the title draws another island.** Adding a full stop to "Walks with Moss" took the
   yields from 54, 165 and 183 to 62, 171 and 183. Someone who likes their island can't mend its title
   and keep it, and README.md doesn't warn of that.
