#!/usr/bin/env python3
"""Measures the posters that $PROGRAM prints, as a reader with dividers would.

It goes by the SVG and the log alone, and shares no code with the program.
"""
import bisect
import datetime
import itertools
import math
import os
import random
import re
import subprocess
from collections import defaultdict
from xml.etree import ElementTree


def run(*arguments, log=""):
    command = [os.environ["PROGRAM"], *arguments]
    return subprocess.run(command, input=log.encode(), stdout=subprocess.PIPE, check=True).stdout


def millionths(number):
    return round(float(number) * 1e6)


def points_of(path):
    pairs = re.findall(r"([-\d.]+),([-\d.]+)", path.get("d"))
    return [(millionths(x), millionths(y)) for x, y in pairs]


def edges_of(points):
    return list(zip(points, points[1:] + points[:1]))


def meet(a, b, c, d):
    """Solves a + s(b - a) = c + t(d - c) exactly."""
    ab, cd, ac = [(q[0] - p[0], q[1] - p[1]) for p, q in [(a, b), (c, d), (a, c)]]
    whole, s, t = [u[0] * v[1] - u[1] * v[0] for u, v in [(ab, cd), (ac, cd), (ac, ab)]]
    if whole == 0:
        return t == 0 and max(min(a, b), min(c, d)) <= min(max(a, b), max(c, d))
    return 0 <= s * whole <= whole * whole and 0 <= t * whole <= whole * whole


def check_no_crossing(line):
    if len(line) < 3:
        return  # There and back isn't a crossing.
    edges, cells = edges_of(line), defaultdict(list)
    for (a, b), (_, c) in edges_of(edges):
        assert not meet(a, b, c, c) and not meet(b, c, a, a), f"it doubles back at {b}"
    width = math.ceil(math.sqrt(sum(math.dist(*edge) ** 2 for edge in edges) / len(edges)))
    for number, (a, b) in enumerate(edges):
        spans = [range(min(p, q) // width, max(p, q) // width + 1) for p, q in zip(a, b)]
        for cell in itertools.product(*spans):
            cells[cell].append(number)
    for numbers in cells.values():
        for i, j in itertools.combinations(numbers, 2):
            assert j - i in (1, len(edges) - 1) or not meet(*edges[i], *edges[j]), f"edges {i} and {j} meet"


def misses_of(outline, stops, dates, places):
    """How far each memory is from the step of an outline that passes its date."""
    steps, misses = edges_of([complex(*peg) for peg in outline]), []
    for date, place in zip(dates, places):
        start, end = steps[bisect.bisect_right(stops, date) - 1]
        offset, step = complex(*place) - start, end - start
        along = min(max((offset / step).real, 0), 1) if step else 0
        misses.append(abs(offset - along * step))
    return misses


def memories_of(log):
    """Each memory's line with its notes, in the order of the dates."""
    memories = []
    for line in log.splitlines():
        if line[0] == ">":
            memories[-1][1].append(line[2:])
        elif line[0] != "#":
            memories.append((line, []))
    return sorted(memories, key=lambda memory: memory[0][:10])


def rulers_for(dates):
    """Each row's ruler, with the days that it has pegs for."""
    days = [dates[0] + datetime.timedelta(n) for n in range((dates[-1] - dates[0]).days + 1)]
    yearly = {days[0], days[-1], *(day for day in days if str(day).endswith("-01-01"))}
    if len(days) <= 90:
        return {"yearly": yearly, "weekly": yearly | set(days[::7]), "daily": set(days)}
    return {"yearly": yearly, "monthly": yearly | {day for day in days if day.day == 1}, "daily": set(days)}


def chosen_rows(dates, quoted):
    """The memory that each row has to take, of those that the writer chose to quote."""
    rulers = rulers_for(dates)
    _, middle, _ = rulers
    yearly = [at for at in quoted if dates[at] in rulers["yearly"]]
    daily = [at for at in quoted if dates[at] not in rulers[middle]][-1:]
    return {"yearly": yearly, middle: [at for at in quoted if at not in yearly + daily], "daily": daily}


def shore_of(poster):
    return points_of(poster.find(".//*[@id='shore']"))


def dots_of(poster):
    return poster.findall(".//*[@class='memory']")


def places_of(poster):
    """Where each memory's dot is."""
    return [(millionths(dot.get("cx")), millionths(dot.get("cy"))) for dot in dots_of(poster)]


def positions_on(shore):
    """How far along the shore each of its points is."""
    return {point: number for number, point in enumerate(shore)}


def follows_the_shore(points, shore):
    position = positions_on(shore)
    return all(position[a] < position[b] for a, b in zip(points, points[1:]))


class Diary:
    """What a log asks for, with its memories in the order of the dates."""

    def __init__(self, log):
        memories = memories_of(log)
        self.entries = [line[:10] if "quiet" in notes else line for line, notes in memories]
        self.dates = [datetime.date.fromisoformat(entry[:10]) for entry in self.entries]
        self.quiet = {at for at, (_, notes) in enumerate(memories) if "quiet" in notes}
        self.chosen = chosen_rows(self.dates, [at for at, (_, notes) in enumerate(memories) if "quote" in notes])


class Row:
    """What a row on the back shows, and the `stops` that its ruler should have."""

    def __init__(self, poster, ruler, stops):
        found = f".//*[@class='{ruler}']"
        self.ruler, self.stops = ruler, stops
        self.outline = points_of(poster.find(found))
        self.element = poster.find(found + "/../..")
        self.words = " ".join(" ".join(self.element.itertext()).split())
        self.x, self.y, self.scale = map(float, re.findall(r"[\d.]+", poster.find(found + "/..").get("transform")))

        # The row's lead, its memory's date and the quotation, or None if it has no memory.
        self.said = re.search(r"(peg at|stepped over) (\d+ \w+ \d+)(?:\.|: “(.*)”)", self.words)


def check_shore(poster, diary):
    """The shore is whole and in the sea, and every memory is on it, in order."""
    shore, dots = shore_of(poster), dots_of(poster)
    check_no_crossing(shore)
    assert max(max(map(abs, point)) for point in shore) < 425e6, "the island overflows the sea"
    assert [dot[0].text for dot in dots] == diary.entries
    assert all(float(dot.get("r")) > 0 for dot in dots), "a dot has no size"
    assert follows_the_shore(places_of(poster), shore)


def check_pegs(poster, diary, rows):
    """Each outline follows the same shore, with a peg for each step of the calendar."""
    shore, coarser_pegs = shore_of(poster), set()
    first_places = dict(zip(reversed(diary.dates), reversed(places_of(poster))))
    for row in rows:
        assert follows_the_shore(row.outline, shore)
        assert coarser_pegs <= set(row.outline)
        check_no_crossing(row.outline)
        assert len(row.outline) == len(row.stops)

        # Each of those steps that has memories has its peg on the first of them.
        assert all(peg == first_places.get(day, peg) for day, peg in zip(sorted(row.stops), row.outline))
        coarser_pegs = set(row.outline)


def check_yields(poster, rows):
    """Each printed length is the drawn one, by either scale bar, and none is less than the last."""
    bars = poster.findall(".//*[@class='scale']/..")
    front_mile, back_mile = [float(bar[0].get("width")) / int(bar[1].text.split()[0]) for bar in bars]
    yields = []
    for row in rows:
        printed = int(re.search(rf"Sown {row.ruler}, yields ([\d,]+) miles?\.", row.words)[1].replace(",", ""))
        drawn = sum(math.dist(*edge) for edge in edges_of(row.outline)) / 1e6 * row.scale / back_mile
        assert abs(printed - drawn) < 0.505 and math.isclose(front_mile * row.scale, back_mile)
        yields.append(printed)

    assert yields == sorted(yields)
    return yields


def check_star(row, diary, places):
    """The memory that a row names is starred, and is the chosen one if there is one. Returns it."""
    named = f"{datetime.datetime.strptime(row.said[2], '%d %B %Y').date()} {row.said[3] or ''}".strip()
    star = [sum(axis) / len(axis) for axis in zip(*points_of(row.element.find("*[@class='star']")))]
    miss, quoted = min(  # A log may have the same line more than once.
        (math.dist(star, (row.x * 1e6 + place[0] * row.scale, row.y * 1e6 + place[1] * row.scale)), at)
        for at, (entry, place) in enumerate(zip(diary.entries, places))
        if entry == named
    )
    assert miss < 1e5
    assert diary.chosen[row.ruler] in ([], [quoted]), f"the {row.ruler} row doesn't quote what was chosen"
    return quoted


def check_yearly_quotation(row, diary, places):
    dates, quoted = diary.dates, check_star(row, diary, places)
    assert row.said[1] == "peg at" and dates[quoted] in row.stops and (diary.chosen["yearly"] or quoted == 0)
    assert ("Set the first peg at" if dates[quoted] == dates[0] else "Set a peg at") in row.words


def check_finer_quotations(rows, diary, places):
    """Each row after the first quotes the best memory that the ruler before didn't touch."""
    misses = {row.ruler: misses_of(row.outline, sorted(row.stops), diary.dates, places) for row in rows}
    quoted_elsewhere = set(diary.chosen["daily"])
    for coarser, row in zip(rows, rows[1:]):
        skipped = {at for at, day in enumerate(diary.dates) if day not in coarser.stops}
        if not row.said:
            assert not skipped
            continue

        quoted = check_star(row, diary, places)
        assert f"The {coarser.ruler} ruler stepped over {row.said[2]}" in row.words
        assert quoted in skipped and places[quoted] not in coarser.outline

        # This ruler does no more for any other that it could take, apart from another row's.
        allowed = set(diary.chosen[row.ruler]) or skipped - diary.quiet or skipped
        gains = {at: misses[coarser.ruler][at] - misses[row.ruler][at] for at in allowed - quoted_elsewhere or allowed}
        assert quoted in gains, f"the {row.ruler} row repeats a memory, or takes a quiet one"
        assert gains[quoted] > max(gains.values()) - 1, f"the {row.ruler} row has a better memory to quote"
        quoted_elsewhere = {quoted}


def check(name, log, seed=0):
    """Draws a log, checks its poster, and returns the three yields."""
    poster, diary = ElementTree.fromstring(run("-", "--seed", str(seed), log=log)), Diary(log)
    rows = [Row(poster, ruler, stops) for ruler, stops in rulers_for(diary.dates).items()]
    places = places_of(poster)
    check_shore(poster, diary)
    check_pegs(poster, diary, rows)
    check_yearly_quotation(rows[0], diary, places)
    check_finer_quotations(rows, diary, places)
    yields = check_yields(poster, rows)
    print(name, yields)
    return yields


def check_weeks(name, log):
    """In a log with one memory on every day, each seven in turn are a busy week."""
    poster = ElementTree.fromstring(run("-", log=log))
    shore = shore_of(poster)
    position = positions_on(shore)
    tips = [position[place] for place in places_of(poster)]

    weeks = []
    for first in range(0, len(tips) - 6, 7):
        half = (tips[first + 1] - tips[first]) // 2
        walls = shore[tips[first] - half : tips[first + 6] + half + 1]
        (ax, ay), (bx, by) = walls[0], walls[-1]
        mouth = math.dist(walls[0], walls[-1])
        depth = max((bx - ax) * (y - ay) - (by - ay) * (x - ax) for x, y in walls) / mouth
        weeks.append((depth / 1e6, depth / mouth))

    pixels, shapes = map(sorted, zip(*weeks))
    assert pixels[-9] > 25, "the nine busiest weeks aren't deep"
    assert shapes[0] > 0.15, "a busy week is flat"
    assert shapes[len(shapes) // 2] > 0.6, "most busy weeks are shallow"
    print(name, len(weeks), "fjords")


def labels_of(poster):
    """The words of each label in the sea, with the two ends of its line."""
    return {
        " ".join(text.text for text in halo): points_of(line)
        for parent in poster.iterfind(".//*[@aria-hidden]/..")
        for line, halo in zip(parent, parent[1:])
        if halo.get("aria-hidden")
    }


def drawing_of(poster):
    """All that's drawn, apart from words, their leader lines and the stars."""
    return [
        (element.tag, element.attrib)
        for element in poster.iter()
        if not element.tag.endswith("}text")
        and not element.get("aria-hidden")
        and element.get("class") != "star"
        and not (element.get("stroke-width") == ".8" and element.get("d", "").endswith("Z"))
    ]


def check_notes(seed, days):
    """Writes notes at random on a shuffled log, in which no two memories share their telling word."""
    rng = random.Random(seed)
    lines = [f"{rng.choice(days)} Met Zq{n}x" for n in range(rng.choice([2, 5, 12]))]
    names = {line: f"Rest & Be Thankful {n}" for n, line in enumerate(lines) if rng.random() < 0.3}
    voices = dict(zip(lines, rng.choices(["", "quiet"], [1, rng.choice([0.5, 5])], k=len(lines))))
    voices.update((line, "quote") for line in rng.sample(lines, rng.randint(0, min(3, len(lines)))))
    log = "\n".join(
        line + (f"\n> {voices[line]}" if voices[line] else "") + (f"\n> name: {names[line]}" if line in names else "")
        for line in lines
    )

    in_order = [line for line, _ in memories_of(log)]
    dates = [datetime.date.fromisoformat(line[:10]) for line in in_order]
    rows = chosen_rows(dates, [at for at, line in enumerate(in_order) if voices[line] == "quote"])
    if any(len(row) > 1 for row in rows.values()):
        refusal = subprocess.run([os.environ["PROGRAM"], "-"], input=log.encode(), capture_output=True)
        assert (refusal.returncode, refusal.stdout) == (1, b"") and b"no row is left" in refusal.stderr
        return

    plain_log = "\n".join(lines)
    assert check(f"notes {seed}", log, seed) == check("and without", plain_log, seed)
    file = run("-", "--seed", str(seed), log=log)
    assert run("-", "--seed", str(seed), log=run("-", "--print-log", log=log).decode()) == file
    for line in lines:
        assert (line.split()[-1].lower() in file.decode().lower()) == (voices[line] != "quiet")

    poster = ElementTree.fromstring(file)
    plain = ElementTree.fromstring(run("-", "--seed", str(seed), log=plain_log))
    assert drawing_of(poster) == drawing_of(plain), "a note has changed the drawing"

    labels = labels_of(poster)
    assert all(labels[words] == ends for words, ends in labels_of(plain).items() if "Zq" not in words)
    for line, place in zip(in_order, places_of(poster)):
        if line in names:
            assert math.dist(labels[names[line]][0], place) < 1e5
            assert not any(line.split()[-1] in words for words in labels), "a memory names two places"


def check_trip(log, subjects, fewest):
    """A trip with a memory on each day has a date at every dot, and nearly every dot has its name too."""
    for seed in range(50):
        poster = ElementTree.fromstring(run("-", "--seed", str(seed), log=log))
        places = places_of(poster)
        labels = labels_of(poster)
        names = {words.split()[0]: ends for words, ends in labels.items() if not words[0].isdigit()}
        assert len(names) >= fewest, f"seed {seed} names only {list(names)}"
        assert len(labels) - len(names) == len(places), "a date is missing"
        for subject, (start, end) in names.items():
            assert math.dist(start, places[subjects.index(subject)]) < 1e5
            assert math.dist(start, end) < 230e6, "a name is far from its dot"


def log_with(gaps):
    days = itertools.accumulate([0, *gaps])
    start = datetime.date(1931, 3, 9)
    return "\n".join(f"{start + datetime.timedelta(day)} Walk <{n}> & back" for n, day in enumerate(days))


def walks_on(dates):
    return "\n".join(f"{date} Walk" for date in dates)


def check_hostile_words():
    """Every character up to U+2FFF but the line breaks, and the oddest of the rest, as a title and as memories."""
    codes = [*range(0x3000), 0xD7FF, 0xE000, 0xFDD0, 0xFEFF, 0xFFFD, 0xFFFE, 0xFFFF, 0x1FFFE, 0x10FFFF]
    letters = "".join(chr(code) for code in codes if chr(code) not in "\n\r\v\f\x85\u2028\u2029")
    lines = [letters[at : at + 200] for at in range(0, len(letters), 200)]
    lines += ["]]>", "<!--", "--><?x", "&#0;&lt", "\"'/><script>", "\u200b", "\u0301" * 500, "W" * 5000]

    def tags(title, texts):
        log = f"# {title}\n" + "\n".join(f"{1900 + n}-02-03 {text}" for n, text in enumerate(texts))
        poster = ElementTree.fromstring(run("-", log=log))
        assert len(dots_of(poster)) == len(texts)
        return {element.tag for element in poster.iter()}

    plain = tags("Plain", ["Walk"] * len(lines))
    assert tags(letters, lines) == plain
    for line in [lines[0], *lines[-9:]]:
        assert tags(line, [line] * 3) <= plain  # With so few, each is quoted and names a bay.


check_hostile_words()
for seed in range(8):
    invented = run("--seed", str(seed), "--print-log").decode()
    yearly, monthly, daily = check(f"seed {seed}", invented, seed)
    assert yearly < monthly < daily

paris = "# Three days in Paris\n2023-06-09 Took the train\n2023-06-10 Saw the Louvre\n2023-06-11 Lost my hat"
check_trip(paris, ["Train", "Louvre", "Hat"], 3)
sights = "Ferry Harbour Castle Market Lighthouse Museum Beach Cathedral Bridge Garden Tower Lake Village Zoo".split()
check_trip("\n".join(f"2023-06-{10 + n} Saw the {sight.lower()}" for n, sight in enumerate(sights)), sights, 12)

two_years = [f"{year}-{month}-{day}" for year in (2018, 2019) for month in ("01", "02", "07") for day in ("01", "09")]
for seed in range(40):
    check_notes(seed, two_years)

# Most of these are Fridays, so that they fall on weekly pegs. The firsts of the months aren't.
one_winter = "2023-12-15 2023-12-22 2023-12-25 2023-12-29 2024-01-01 2024-01-12 2024-02-01 2024-02-09".split()
for seed in range(40, 56):
    check_notes(seed, one_winter)

random.seed(1)
check("one memory", log_with([]))
check("one crowded day", log_with([0] * 300))
check("a very crowded day, and then a week", log_with([0] * 25000 + [1] * 6))
check("two days", log_with([1]))
check("nothing stepped over", walks_on(["2018-12-31", "2019-01-01", "2019-01-02"]))
check("one memory stepped over", walks_on(["2019-01-10", "2019-05-20", "2019-10-05"]))
check("two stepped over", walks_on(["2019-01-10", "2019-05-20", "2019-08-02", "2019-10-05"]))
check("a holiday", log_with(random.choices([0, 0, 1], k=25)))
for days in (7, 8, 9, 89, 90, 91):
    check(f"{days} days", log_with([1] * (days - 1)))
check("out of order", "\n".join(reversed(log_with([40, 0, 300, 1, 1, 90]).splitlines())))
check("a walk every day", log_with([1] * 4000))
check_weeks("a year of walks", log_with([1] * 363))
check_weeks("ten years of walks", log_with([1] * 3653))
check("a long life", log_with(random.choices([0, 1, 2, 30, 200], k=700)))

new_years = "2018-12-29 2019-01-03 2019-01-04 2019-12-31 2020-01-03 2020-01-03"
august = "2020-07-30 2020-08-04 2020-08-04 2020-08-04 2020-08-30 2020-08-31 2020-09-03"
check("two new years", walks_on(new_years.split()))
check("a week over New Year", walks_on(["2023-12-29", "2024-01-01", "2024-01-04"]))
check("around August", walks_on(august.split()))
check("seed 95", run("--seed", "95", "--print-log").decode(), 95)
check("three full years", walks_on(datetime.date(2020, 1, 1) + datetime.timedelta(n) for n in range(1096)))
yearly, monthly, daily = check("two pegs", walks_on(["2023-06-05", "2023-06-06"]))
assert yearly == monthly == daily > 0
assert check("one peg", walks_on(["2023-06-05"] * 3)) == [0, 0, 0]
