# How Long It Really Was

Turns a log of dated memories into an island on an opened seed packet, as one SVG poster.

On the front, the dates run clockwise around the shore of a prize cabbage. Each memory cuts a cove or
raises a headland, busy weeks become fjords, and silences become beaches. On the back, the same shore
is measured by years, by months and by days, and comes out longer each time. A short log, of 90 days or
fewer, is measured by weeks in place of months.

## Running it
Build it with `stet build -o tmp/how-long`. Then:

    tmp/how-long --seed 12 > invented.svg            # with no log, a seed invents one
    tmp/how-long --seed 12 --print-log > boat.txt    # the log that it invented
    tmp/how-long boat.txt --out boat.svg             # a poster from a log, or - for standard input
    tmp/how-long boat.txt --seed 3 --out boat.svg    # the same log, with another island and inks

Open the poster in a browser, and rest the pointer on a dot on the shore to read its memory. Places
are named from your words, and no subject is used twice: once Moss has a bay, "Took Moss to see the
heron" names one for the heron. Capitals count here, so Moss and MOSS are two subjects, and can each
have a place.

A capitalized word is taken for a proper name, unless it's the first of its sentence. A time, a bullet,
an emoji or anything else with no letters may come before that first word. A prefix with letters may
not: `Day 3 - Found the ball` names its place for Found.

A log has one memory on each line, in any order. Lines that begin with `#` are comments, and one at
the top is the title. A colon, a comma, a dash or a bar may follow the date, but one of those alone is
no memory. A dash can't join the date to a digit, as in `2020-01-01-05 Crete`. A word processor's
Shift+Enter ends a line as Enter does.

    # Walks with Moss
    2016-03-09 Brought Moss home in a laundry basket
    2017-07-14 Swam, by accident!
    2019-04-27 Found the blue ball under the brambles
    2021-10-02 Hung the lead on its hook

Take care when you edit a log whose poster you like:
- Any change to the title draws another island, as a change to a memory does.
- Commenting out a memory passes its notes to the memory above, so comment them out too. And if it's the
  first line of a log with no title, it becomes the title, and is printed. Delete it to be safe.

### Choosing names and quotations
A line that begins with `>` is a note on the nearest memory above it. Notes never change the shore, the
yields or the inks, so you can add them to an island that you already like.

    2019-05-11 Mum's funeral
    > name: Margaret's Rest
    > quiet
    2021-09-04 The wedding, everyone back to ours after
    > quote

- **`> name: …`** gives the memory's place that name, whole and as written, in place of any other. Up
  to 26 places are named, and yours go first. Once you've chosen Where Sam Waited, the program names no
  other place for Sam.
- **`> quote`** puts the memory on the back. The yearly row takes one from 1 January or the log's first
  or last day. The daily row takes the latest that the middle ruler stepped over, and the middle row
  one more that the yearly ruler stepped over. So only one of those two can be from the first of a
  month, or in a short log, from the same day of the week as the log's first. A row with none picks
  its own.
- **`> quiet`** keeps the memory's words out of the poster's file. It keeps its place and is counted, but
  its dot shows only the date, and it has no name unless you choose one. A row passes over it, or gives
  just the date if it has no other. So does the yearly row, for a quiet first memory.

A note that can't be obeyed is a mistake in the log: an unknown note, a name with nothing visible, a note
before any memory, the same kind twice on one memory, quiet with quote, two names that differ at most in
case, more than 26 names, more quotations than the rows can take, or a name that the sea has no room for.
`--print-log` refuses all but the last, and prints each memory's notes under it.

A note needs its own line. So a memory or a chosen name is refused if it has a `>` and then `name:` or
the word `quiet` or `quote`, with or without spaces or capitals. `Tea > coffee` is fine.

### Exit codes
It exits with 1 for a mistake in the log, and names the line. It exits with 2 for a wrong option, a
file that can't be read or written, or an `--out` that's a log. `--out` never replaces a file with a
memory on any line, even for `--print-log`, and even in UTF-16, though only UTF-8 can be read as a log.
It looks when it starts, and again just before it saves. Your shell's `>` and `>>` aren't checked.

## How it measures
The daily ruler has a peg on the shore for each day. The yearly ruler keeps the pegs for 1 January and
the log's first and last days. The middle ruler keeps those too, and more:
- If the log covers 90 days or fewer, counting its first and last, it's weekly, and keeps every seventh
  day after the first. A 1 January between two of those still has its peg, or the weekly ruler could
  give less than the yearly one.
- In a longer log it's monthly, and keeps the first of each month.

A yield is the way around a ruler's pegs in straight steps, to the nearest mile on the scale bar.

## What you can rely on
The proofs start once the log's lines have been read as memories. They stop where points, numbers and
words are written into the SVG, so what the poster finally shows is only tested.

**Proved:**
- No memory is lost. Each has its own stretch of the shore, in the order of the dates, and those of one
  day keep the log's order.
- Every day from the first to the last has one peg on the shore, further along than the day before's.
  A day with memories has its peg on the first of them.
- Each row's outline joins its own ruler's pegs in order, as "How it measures" gives them, and has no
  other corner. In a short log, the weekly ruler never goes seven days without a peg.
- Each yield is the length of its outline, to the nearest mile. Each step is first rounded up to a
  millionth of a pixel.
- A finer ruler never yields less. It may yield the same, as the first two do for most logs of 8 days
  or fewer.
- A memory that's said to be stepped over really was: the coarser ruler skips its date, and has no peg
  on it. A row goes without a memory only if the coarser ruler stopped on every day that has one.
- The yearly row takes the first memory, unless you chose another. Either way, the yearly ruler has a
  peg on that day.
- Each quotation that you chose gets the row that "Choosing names and quotations" gives it. Every run
  checks that they all fit. Refusing just the logs with too many is only tested.
- Drawing never loops forever. That doesn't say how long it takes, or that it can't stop with a panic.

**Partly proved:**
- A middle or daily row with no chosen quotation takes the skipped memory that its own ruler does most
  to get nearer to. It avoids quiet memories first, and then the other row's. It's proved that the
  search takes the best score, with those exceptions. That it's given the right scores, and the other
  row's memory, is only tested.
- Every log gets a shore. If no lobed island passes the check below, carving starts from a plain circle,
  with room for about 70 million entries. It's proved that the circle and its outlines never cross
  themselves. That the program falls back on it is only tested.
- `--out` never overwrites a log. It's proved that the program only saves after a look that found no
  log, made once the reading and drawing were over, and that it changes no file in any other way. That it
  looks at the right file, and knows a log when it sees one, is only tested. A log that another program
  saves there while the poster itself is being written can still be lost.

**Checked on every run:** the shore never crosses or touches itself, and nor does any outline of three
or more pegs. A cove or a fjord that would make one do so is made smaller until the check passes. It's
proved that the shore and each measured outline meet this rule, and that it's the whole rule: no two
edges share any point, except the corner where one ends and the next begins.

**Only tested:**
- That the poster shows the shore, pegs, yields and memories that were worked out. test/measure.py
  measures finished posters against their scale bars, looks for crossings on the front and the back,
  and finds each memory and each peg on the shore.
- That the poster calls the middle ruler weekly in a short log, and monthly in any other.
- Which memory each row ends up quoting. test/measure.py works this out again from finished posters.
- That notes change nothing but words, leader lines and stars, that no word of a quiet memory is in the
  file, that each chosen name is there and points to its dot, and that `--print-log` gives the same
  poster. test/measure.py checks these on logs with notes written at random.
- That the sea nearly always has room for 26 chosen names of a few words each. Where they're crowded,
  their lines cross the island, and as a last resort pass behind other labels.
- That a short trip has nearly all of its places named, near their dots, and that no date moves for them.
- That emoji stay inside their frames. Widths are estimated, and those of emoji go by Noto Color Emoji.
- That no log is refused by a panic, as from an index or a floating-point position that's out of range.
- That every memory makes a cove or a headland, that the busiest weeks are deep and winding fjords,
  that other busy weeks aren't flat and most of them are deep, and that beaches are smooth. In logs of
  many years, about one small fjord in 5,000 is still nearly flat or bulges out to sea. Far more
  rarely, one of the busiest weeks is shallow.
- Reading the log and its notes, inventing a log, naming the bays, placing the labels, escaping your
  words, giving the same poster twice, and refusing to overwrite a log, even through a link or a pipe.

The poster has a point for every day. Ten years of daily entries take half a second and 2 MB. 200,000
entries take about a minute and 70 MB, and a span of 10,000 years takes from six seconds to half a
minute, and 170 MB.
