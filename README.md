# How Long It Really Was

Turns a log of dated memories into an island on an opened seed packet, as one SVG poster.

On the front, the dates run clockwise around the shore of a prize cabbage. Each memory cuts a cove or
raises a headland, busy weeks become fjords, and silences become beaches. On the back, the same shore
is measured by years, by months and by days, and comes out longer each time.

## Running it
Build it with `stet build -o tmp/how-long`. Then:

    tmp/how-long --seed 12 > invented.svg            # with no log, a seed invents one
    tmp/how-long --seed 12 --print-log > boat.txt    # the log that it invented
    tmp/how-long boat.txt --out boat.svg             # a poster from a log, or - for standard input
    tmp/how-long boat.txt --seed 3 --out boat.svg    # the same log, with another island and inks

Open the poster in a browser, and rest the pointer on a dot on the shore to read its memory.

A log has one memory on each line, in any order. Lines that begin with `#` are comments, and one at
the top is the title. A colon, a comma, a dash or a bar may follow the date.

    # Walks with Moss
    2016-03-09 Brought Moss home in a laundry basket
    2017-07-14 Swam, by accident!
    2019-04-27 Found the blue ball under the brambles
    2021-10-02 Hung the lead on its hook

It exits with 1 for a mistake in the log, and names the line. It exits with 2 for a wrong option, a
file that can't be read or written, or an `--out` that is the log itself.

## How it measures
The daily ruler has a peg on the shore for each day. The monthly ruler keeps the pegs for the first of
each month, the yearly one those for 1 January, and both keep the log's first and last days. A yield
is the way around a ruler's pegs in straight steps, to the nearest mile on the scale bar.

## What you can rely on
**Proved,** for every log:
- The yearly length is at most the monthly one, and that is at most the daily one.
- Each length is the perimeter of its outline, to the nearest mile, with each step rounded up to a
  millionth of a pixel.
- Every peg is one of the shore's points. That they're in the order of the dates is only tested.
- Sorting the log by date loses no memory. Each memory then gets its own run of the shore's points,
  after the run of the memory before it.
- A memory that's chosen as stepped over is on a date that the coarser ruler doesn't stop on, and one
  is chosen whenever there is any. That the outlines stop on just those dates is only tested.

**Checked on every run:** the shore never crosses or touches itself, and nor does any outline of three
or more pegs. A cove or a fjord that would make one do so is made smaller until the check passes. It's
proved that each outline that's measured has passed it, and that it misses no flat triangle and no
contact between two edges that aren't neighbors.

**Only tested:**
- That the poster shows those points and numbers. test/measure.py measures finished posters against
  their scale bars, looks for crossings on the front and the back, and finds each memory on the shore.
- That every memory makes a cove or a headland, that the busiest weeks are deep and winding fjords,
  and that beaches are smooth.
- Reading the log, inventing one, naming the bays, placing the labels, escaping your words, giving the
  same poster twice, and refusing to overwrite the log.

The poster has a point for every day. Ten years of daily entries take half a second and 2 MB. 200,000
entries take about a minute and 70 MB, and a span of 10,000 years takes from six seconds to half a
minute, and 170 MB.
