# How Long It Really Was

This program makes a keepsake of something that has ended, such as years in one flat or walks with an
old dog. You give it a log of dated memories, and it draws that time as an island on an opened seed
packet, in one SVG poster.

## Make a poster
Run these commands in this folder, and then open tmp/moss.svg in a browser.

```sh
stet build -o tmp/how-long
cat > tmp/moss.txt <<'END'
# Walks with Moss
2016-03-09 Brought Moss home in a laundry basket
2017-07-14 Swam, by accident!
2019-04-27 Found the blue ball under the brambles
2021-10-02 Hung the lead on its hook
END
tmp/how-long tmp/moss.txt --out tmp/moss.svg
```

On the front, the dates run clockwise around the shore of a prize cabbage. Each memory cuts a cove or
raises a headland, busy weeks become fjords, and silences become beaches. Places are named from your
words, so this island has a Blue Ball Sands. Rest the pointer on a dot on the shore to read its memory.

On the back, three rows measure the same shore by years, by months and by days, and quote your
memories. A finer ruler never gives less, and it usually gives more. Moss's island yields 173, 186 and
189 miles.

## Write your own log
A log is a text file in UTF-8. Each line has a date and then a memory, and the lines can be in any
order. A line that begins with `#` is a comment, and a comment at the top is the title.

```sh
tmp/how-long tmp/moss.txt --seed 3 --out tmp/moss.svg  # Draw the same log with another island and inks.
tmp/how-long - < tmp/moss.txt > tmp/moss.svg           # Read standard input, and print the poster.
tmp/how-long --seed 12 --out tmp/invented.svg          # With no log, a seed invents one.
tmp/how-long --seed 12 --print-log                     # Print the log that it invented.
```

### Choose names and quotations
A line that begins with `>` is a note on the nearest memory above it. Notes never change the shore, the
yields or the inks, so you can add them to an island that you already like.

    2019-05-11 Mum's funeral
    > name: Margaret's Rest
    > quiet
    2021-09-04 The wedding, everyone back to ours after
    > quote

- **`> name: …`** gives the memory's place that name, whole and as written, in place of any other. Up
  to 26 places are named, and yours go first.
- **`> quote`** puts the memory on the back. Each of the three rows can take one, depending on its date,
  as "Which row takes a quotation" explains. A row with none picks its own.
- **`> quiet`** keeps the memory's words out of the poster's file. The memory keeps its place and is
  counted, but its dot shows only the date, and it has no name unless you choose one.

### Take care when you edit a log
- Any change to the title draws another island, as a change to a memory does.
- Commenting out a memory passes its notes to the memory above, so comment them out too. And if it's the
  first line of a log with no title, it becomes the title, and is printed. Delete it to be safe.
- `--out` refuses to replace a log, but your shell's `>` and `>>` aren't checked, and can destroy one.

## How it measures
Each ruler steps from peg to peg along the shore. Its yield is the way around its pegs in straight
steps, to the nearest mile on the scale bar.

The daily ruler has a peg for each day. The yearly ruler keeps the pegs for 1 January and the log's
first and last days. The middle ruler keeps those too, and more:
- In a short log, which covers 90 days or fewer counting its first and last, it's weekly, and keeps
  every seventh day after the first. A 1 January between two of those still has its peg, or the weekly
  ruler could give less than the yearly one.
- In a longer log it's monthly, and keeps the first of each month.

Two rulers can tie. The first two do for most logs of 8 days or fewer, and two often do if a few
memories are spread over many years. A log of one day has just one peg, so it yields 0 miles in every
row.

## What is proved, and what is only tested
A proof covers every log, while a test covers just the logs that it tries.

The proofs start once the log's lines have been read as memories. They stop where points, numbers and
words are written into the SVG, so what the poster finally shows is only tested.

### Proved
- No memory is lost. Each has its own stretch of the shore, in the order of the dates, and those of one
  day keep the log's order.
- Every day from the first to the last has one peg on the shore, further along than the day before's.
  A day with memories has its peg on the first of them.
- Each row's outline joins its own ruler's pegs in order, as "How it measures" gives them, and has no
  other corner. In a short log, the weekly ruler never goes seven days without a peg.
- Each yield is the length of its outline, to the nearest mile. Each step is first rounded up to a
  millionth of a pixel.
- A finer ruler never yields less. It may yield the same.
- A memory that's said to be stepped over really was: the coarser ruler skips its date, and has no peg
  on it. A row goes without a memory only if the coarser ruler stopped on every day that has one.
- The yearly row takes the first memory, unless you chose another. Either way, the yearly ruler has a
  peg on that day.
- Each quotation that you chose gets the row that "Which row takes a quotation" gives it. Every run
  checks that they all fit. Refusing just the logs with too many is only tested.
- Drawing never loops forever. That doesn't say how long it takes, or that it can't stop with a panic.

### Partly proved
- A middle or daily row with no chosen quotation takes the skipped memory that its own ruler does most
  to get nearer to. It avoids quiet memories first, and then the other row's. It's proved that the
  search takes the best score, with those exceptions. That it's given the right scores, and the other
  row's memory, is only tested.
- Every log gets a shore. If no lobed island passes the check below, carving starts from a plain circle,
  with room for about 70 million entries. It's proved that the circle and its outlines never cross
  themselves. That the program falls back on it is only tested.
- `--out` never overwrites a log. It's proved that the program only saves after a look that found no
  log, made once the reading and drawing were over, and that it changes no file in any other way. That it
  looks at the right file, and knows a log when it sees one, is only tested. A log that another program
  saves there while the poster itself is being written can still be lost.

### Checked on every run
The shore never crosses or touches itself, and nor does any outline of three
or more pegs. A cove or a fjord that would make one do so is made smaller until the check passes. It's
proved that the shore and each measured outline meet this rule, and that it's the whole rule: no two
edges share any point, except the corner where one ends and the next begins.

### Only tested
- The poster shows the shore, pegs, yields and memories that were worked out. test/measure.py measures
  finished posters against their scale bars, looks for crossings on the front and the back, and finds
  each memory and each peg on the shore.
- The poster calls the middle ruler weekly in a short log, and monthly in any other.
- Each row ends up quoting the right memory. test/measure.py works this out again from finished posters.
- Notes change nothing but words, leader lines and stars. No word of a quiet memory is in the file, each
  chosen name is there and points to its dot, and `--print-log` gives the same poster. test/measure.py
  checks these on logs with notes written at random.
- The sea nearly always has room for 26 chosen names of a few words each. Where they're crowded, their
  lines cross the island, and as a last resort pass behind other labels.
- A short trip has nearly all of its places named, near their dots, and no date moves for them.
- Emoji stay inside their frames. Widths are estimated, and those of emoji go by Noto Color Emoji.
- No log is refused by a panic, as from an index or a floating-point position that's out of range.
- Every memory makes a cove or a headland, and beaches are smooth. The busiest weeks are deep and
  winding fjords, other busy weeks aren't flat, and most of them are deep. In logs of many years, about
  one small fjord in 5,000 is still nearly flat or bulges out to sea. Far more rarely, one of the
  busiest weeks is shallow.
- Tests alone cover reading the log and its notes, inventing a log, naming the bays, placing the labels,
  escaping your words, giving the same poster twice, and refusing to overwrite a log, even through a
  link or a pipe.

## Details and limits

### Names and dates in the sea
The program uses no subject twice. Once Moss has a bay, "Took Moss to see the heron" names one for the
heron. It also avoids a subject whose words stand together in a name that you chose. So beside Where Sam
Waited it won't use Sam, though Sam Smith can still have a place.

It picks subjects by simple rules, which can surprise you. A `> name:` note overrides them.
- Subjects are compared as they were typed, so Moss and MOSS are two subjects, and can each have a
  place. Two kinds of apostrophe also make two subjects, as in O'Neil and O’Neil, and so do two ways of
  typing an accented letter.
- A capitalized word is taken for a proper name, unless it's the first of its sentence. So "New York at
  last" gives York.
- A time, a bullet, an emoji or anything else with no letters may come before that first word. A prefix
  with letters may not, so `Day 3 - Found the ball` names its place for Found.
- A name can be cut at the wrong word. "Tea with Mr. and Mrs. Smith" gives Mr, and "Met J. K. Rowling"
  gives J.
- A long subject is cut short with "…", so two that begin alike can look the same.

A date that the sea has no room for is left off the shore.

### Which row takes a quotation
The yearly row takes a chosen quotation from 1 January or the log's first or last day. The daily row
takes the latest that the middle ruler stepped over, and the middle row takes one more that the yearly
ruler stepped over. So only one of those two can be from the first of a month, or in a short log, from
the same day of the week as the log's first.

A row that picks its own passes over a quiet memory, and gives just the date if it has no other. The
yearly row gives just the date of a quiet first memory.

A quotation in a right-to-left script, such as Hebrew, is set as a left-to-right line, so its closing
punctuation stands at the wrong end.

### Mistakes in a log
A colon, a comma, a dash or a bar may follow the date, but one of those alone is no memory. A dash can't
join the date to a digit, as in `2020-01-01-05 Crete`. A word processor's Shift+Enter ends a line as
Enter does.

A note needs its own line. So a memory or a chosen name is refused if it has a `>` and then `name:` or
the word `quiet` or `quote`, with or without spaces or capitals. `Tea > coffee` is fine.

A note that can't be obeyed is also a mistake. The program refuses:
- an unknown note, or a note before any memory
- the same kind of note twice on one memory, or `quiet` with `quote`
- a name with nothing visible, two names that differ at most in case, or more than 26 names
- more quotations than the rows can take
- a name that the sea has no room for

`--print-log` refuses all but the last, and prints each memory's notes under it.

### Exit codes and `--out`
The program exits with 1 for a mistake in the log, and names the line. It exits with 2 for a wrong
option, a file that can't be read or written, or an `--out` that's a log.

`--out` never replaces a file with a memory on any line, even for `--print-log`, and even in UTF-16,
though only UTF-8 can be read as a log. It looks when it starts, and again just before it saves.

### Time and size
The poster has a point for every day. Ten years of daily entries take half a second and 2 MB. 200,000
entries take about a minute and 70 MB, and a span of 10,000 years takes from six seconds to half a
minute, and 170 MB.

## Working on the program
`stet prove --thorough` checks the proofs, and `stet test --thorough --scripts` runs the tests. NOTES.md
has the rules that must always hold. Each module in src/ begins by saying what it's for, and a log goes
through them in this order:
1. log_format reads it into a diary. The looser search that protects `--out` is in log_search.
2. timeline shares out the shore, and shaping carves the island.
3. survey measures the island, and quotes chooses a memory for each row.
4. front and back draw the poster, and chart places the names and dates in the sea.
