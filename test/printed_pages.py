#!/usr/bin/env python3
"""Reads $PROGRAM's pages back, and checks the rules in NOTES.md against the stock file.

It tries people who are on, just under and just over every number in the file and on the pages.
"""
import csv
import math
import random
import re
from decimal import Decimal
from fractions import Fraction
from pathlib import Path

from pages import FAR, FIXED, MARKS, SYSTEMS, TITLES, UNITS, Chart, Span
from pages import body_rows, closed, read_chart, read_stock, run, sections, text, wall_sections
from pages import name_key, written_range


def check_bands(bands, scale, limit, split=None):
    """`split` is where the next sheet begins."""
    assert len(bands) <= limit
    assert not any(band.low_slack or band.high_slack for band in bands), "a rounded heading"
    assert all(band.low % scale.step == 0 for band in bands), "a line that's not on a step"
    if bands and bands[-1].high + 1 != split:
        assert bands[-1].high % scale.step == 0, "the last band leaves out its end"
    for before, after in zip(bands, bands[1:]):
        assert before.high + 1 == after.low, "a gap or an overlap"


def holds_a_step(span, scale):
    return span.high // scale.step * scale.step - scale.step >= span.low


def off_center(fit, band, scale):
    """How far the middle of a heading's numbers is from the middle of a range, as a share of it."""
    end = band.high + -band.high % scale.step
    return Fraction(abs(band.low + end - fit.low - fit.high), 2 * (fit.high - fit.low))


def check_order(names, ranks):
    """`ranks` has each suitable size's count and how far off center it is, in the file's order."""
    for name in names:
        owned, off = ranks[name]
        assert name == next(other for other in ranks if ranks[other] == ranks[name]), "a tie"
        best = min(other_off for other_owned, other_off in ranks.values() if other_owned == owned)
        assert off - best < Fraction(21, 10000), "each measurement may be rounded by a thousandth"
        del ranks[name]


def check_sheet(gear, system, chart, row_limit, column_limit, split):
    row_scale, column_scale = gear.row.scale(system), gear.column.scale(system)
    check_bands(chart.rows, row_scale, row_limit, split)
    check_bands(chart.columns, column_scale, column_limit)
    assert any(chart.cells.values()) == any(
        holds_a_step(item.row, row_scale) and holds_a_step(item.column, column_scale)
        for item in gear.in_stock()
    )
    for row in chart.rows[:1] + chart.rows[-1:]:
        assert any(chart.cells[row, column] for column in chart.columns), "an edge row of Ask"
    for (row, column), names in chart.cells.items():
        suitable = {
            item.name: (
                item.owned,
                off_center(item.row, row, row_scale) + off_center(item.column, column, column_scale),
            )
            for item in gear.in_stock()
            if item.row.covers(row) and item.column.covers(column)
        }
        assert len(set(names)) == len(names) and set(names) <= set(suitable), names
        most_owned = sorted(owned for owned, _ in suitable.values())[::-1][:2]
        assert [suitable[name][0] for name in names] == most_owned, names
        check_order(names, suitable)


def check_titles(gear, system, walls, grids):
    """Returns whom each sheet says that it's for, or [None] if the chart takes one."""
    name = f"{gear.name} {TITLES[system]}"
    titles = [text(re.search("<h1>.*</h1>", wall)[0]) for wall in walls]
    if len(walls) == 1:
        assert titles == [name] and "Sheet" not in walls[0]
        return [None]
    whom = [title.partition(": ")[2] for title in titles]
    assert titles == [f"{name}Sheet {n} of {len(walls)}: {words}" for n, words in enumerate(whom, 1)]
    splits = [0] + [grid.rows[0].low for grid in grids[1:]] + [FAR + 1]
    for at, (wall, grid, words) in enumerate(zip(walls, grids, whom)):
        assert words.startswith(gear.row.name + " ")
        share = gear.row.read(system, words.removeprefix(gear.row.name + " "))
        assert share == Span(splits[at], splits[at + 1] - 1), words
        assert all(share.covers(row) for row in grid.rows), "a row for another sheet's people"
        others = [f"Sheet {n}: {other}" for n, other in enumerate(whom, 1) if n != at + 1]
        assert text(re.search("</h1>\n(.*)", wall)[1]) == " · ".join(others)
    return whom


def check_colors(walls):
    colors = {}
    for color, model in re.findall("class='(tint.)'><div class='first'>(.*?) <b>", "".join(walls)):
        assert colors.setdefault(name_key(text(model)), color) == color, model


def check_none_stranded(gear, system, grids):
    """With a sheet to spare, a size that's clear of every sheet's rows must be unable to use it."""
    down, across = gear.row.scale(system), gear.column.scale(system)

    def inward(span, scale):
        return Span(span.low + -span.low % scale.step, span.high - span.high % scale.step)

    insides = [Span(grid.rows[0].low + 1, grid.rows[-1].high - 1) for grid in grids if grid.rows]
    for item in gear.in_stock():
        if holds_a_step(item.row, down) and holds_a_step(item.column, across):
            row, column = inward(item.row, down), inward(item.column, across)
            rivals = [
                other
                for other in gear.in_stock()
                if other != item and other.owned >= item.owned
                if other.row.covers(row) and other.column.covers(column)
            ]
            assert len(rivals) >= 2 or any(item.row.overlaps(rows) for rows in insides), item.name


def samples(spans):
    """Returns measurements to try, each with how many it stands for: all those up to the next."""
    ends = {end for span in spans for end in (span.low, span.high)} | {0}
    ends |= {end for s in spans for end in (s.low + s.low_slack, s.high - s.high_slack)}
    tried = sorted({end + nudge for end in ends for nudge in (-1, 0, 1)} - {-1})
    return [(x, after - x) for x, after in zip(tried, tried[1:])]


def people(*lists):
    """Yields each person to try, how many they stand for, and where they are in each list.

    A list has regions. Where they are is the positions that may have them, and that surely do.
    """
    def along(side):
        for x, count in samples([region[side] for regions in lists for region in regions]):
            yield x, count, [
                {at for at, region in enumerate(regions) if test(region[side], x)}
                for regions in lists
                for test in (Span.has, Span.surely_has)
            ]

    across = list(along(1))
    for x, down_count, down in along(0):
        for y, across_count, sets in across:
            yield (x, y), down_count * across_count, [a & b for a, b in zip(down, sets)]


def check_nothing_fits(gear, system, section):
    listing, not_owned = section.split("<h2>")
    at = 2 * SYSTEMS.index(system)
    lines = [
        (gear.row.read(system, line[at]), gear.column.read(system, line[at + 1]))
        for line in body_rows(listing)
    ]
    fits = [(item.row, item.column) for item in gear.in_stock()]
    for person, _, (fitting, _, listed, surely_listed) in people(fits, lines):
        assert not surely_listed if fitting else listed and len(surely_listed) <= 1, person
    check_sizes(not_owned, [item for item in gear.items if item.owned == 0])


def check_sizes(listing, items):
    printed = [(text(name), int(owned)) for name, owned in body_rows(listing)]
    assert printed == [(item.name, item.owned) for item in items], printed


def read_lines(gear, system, listing):
    return [
        (gear.row.read(system, row), gear.column.read(system, column), text(names))
        for row, column, names in body_rows(listing)
    ]


def check_lost_people(gear, chart, lines):
    """Returns the percentage that the chart covers, or None if nothing is in stock."""
    items = gear.in_stock()
    fits = [(item.row, item.column) for item in items]
    filled = [box for box, names in chart.cells.items() if names]
    on_chart = fitted = 0
    for person, count, (fitting, _, offered, _, listed, surely_listed) in people(fits, filled, lines):
        if fitting and not offered:
            first = items[min(fitting)].name
            assert any(lines[at][2] == first for at in listed), person
            assert [lines[at][2] for at in surely_listed] in ([], [first]), person
        else:
            assert not surely_listed, person
        on_chart += count * bool(offered)
        fitted += count * bool(fitting)
    return 100 * on_chart // fitted if items else None


def check_lost_fallbacks(gear, chart, lines):
    expected = []
    for (row, column), names in chart.cells.items():
        others = [
            item.name
            for item in gear.in_stock()
            if item.name not in names and item.row.overlaps(row) and item.column.overlaps(column)
        ]
        if len(names) == 1 and others:
            expected.append((row, column, "; ".join(others)))
    assert lines == expected, lines


def check_lost_coverage(gear, system, grids, whom, section):
    """Returns the lines that the run should have printed for this chart."""
    chart = Chart(None, None, {box: names for grid in grids for box, names in grid.cells.items()})
    sizes = [f"{counted(grid.rows, 'row')} by {counted(grid.columns, 'column')}" for grid in grids]
    overview, lost, fallbacks, left_off = section.split("<h2>")
    percent = check_lost_people(gear, chart, read_lines(gear, system, lost))
    check_lost_fallbacks(gear, chart, read_lines(gear, system, fallbacks))
    named = {name for names in chart.cells.values() for name in names}
    unnamed = [item for item in gear.in_stock() if item.name not in named]
    check_sizes(left_off, unnamed)

    if percent is None:
        assert "<p>Nothing is in stock.</p>" in overview
        words = "none in stock"
    else:
        assert f"<p>The chart covers {percent}% of " in overview, percent
        assert (percent == 100) == (not body_rows(lost))
        size = sizes[0] if len(grids) == 1 else counted(grids, "sheet")
        words = f"{size}, covering {percent}% of what the stock fits"
        if unnamed:
            words += f", leaving off {counted(unnamed, 'size')}"
        if not chart.cells:
            words = "every size's range is too narrow to chart"
    per_sheet = [f"  Sheet {at + 1}, {whom[at]}: {size}" for at, size in enumerate(sizes) if whom[at]]
    return [f"{gear.name}, {system}: {words}", *per_sheet]


def counted(things, noun):
    return f"{len(things)} {noun}" + "s" * (len(things) != 1)


def check_tags(gear, section):
    edition = re.search("<footer>(Edition [0-9a-f]{6})</footer>", section)[1]
    for tag, item in zip(section.split('<div class="tag">')[1:], gear.in_stock(), strict=True):
        assert text(tag).split("\n")[1] == item.name
        assert f"{gear.name} · {item.owned} owned" in text(tag)
        assert f'<p class="edition">{edition}</p>\n</div>' in tag
        lines = re.findall("<tr><th>(.*?)</th><td>(.*?)</td><td>(.*?)</td></tr>", tag)
        measured = [(gear.row, item.row), (gear.column, item.column)]
        for (name, *ranges), (measurement, fit) in zip(lines, measured, strict=True):
            assert text(name) == measurement.name
            for system, words in zip(SYSTEMS, ranges):
                tenth = measurement.scale(system).tenth
                low, high = fit.low + -fit.low % tenth, fit.high - fit.high % tenth
                printed = None if words == "Ask" else measurement.read(system, words)
                assert printed == (Span(low, high) if low <= high else None), words


def titled(name, titles):
    """Returns a page's sections, which have to have these titles."""
    found = sections(name)
    assert [text(re.search("<h1>.*</h1>", section)[0]) for section in found] == titles
    return found


def check(path, row_limit=8, column_limit=7, min_gain=2, close_gaps=False, most_sheets=1):
    summary = run(path, row_limit, column_limit, min_gain, close_gaps, most_sheets)
    written = read_stock(path)
    stock = [closed(gear) if close_gaps else gear for gear in written]
    pairs = [(gear, system) for system in SYSTEMS for gear in stock]
    tags = titled("rack-tags", [f"{gear.name} Rack tags" for gear in stock])
    unfitted = titled("nothing-fits", [f"{gear.name} People nothing fits" for gear in stock])
    lost = titled("lost-coverage", [f"{g.name} Lost coverage, {TITLES[s]} chart" for g, s in pairs])
    footer = re.search("<footer>.*</footer>", tags[0])[0]
    for system in SYSTEMS:
        walls = sections("charts-" + system)
        assert walls == [wall for gear in stock for wall in wall_sections(gear, system)]
        assert all(footer in wall for wall in walls)
    for gear, section in zip(written, tags):
        check_tags(gear, section)
    lines = []
    for at, (gear, system) in enumerate(pairs):
        walls = wall_sections(gear, system)
        assert 1 <= len(walls) <= most_sheets
        grids = [read_chart(gear, system, wall) for wall in walls]
        splits = [grid.rows[0].low for grid in grids[1:]] + [None]
        for wall, grid, split in zip(walls, grids, splits):
            assert not grid.cells or f"{gear.column.name} →{gear.row.name} ↓" in text(wall)
            check_sheet(gear, system, grid, row_limit, column_limit, split)
        whom = check_titles(gear, system, walls, grids)
        check_colors(walls)
        if len(walls) < most_sheets:
            check_none_stranded(gear, system, grids)
        lines += check_lost_coverage(gear, system, grids, whom, lost[at])
        check_nothing_fits(gear, system, unfitted[at % len(stock)])
    lines += [
        f"{gear.name}: {item.name} is on {item.purchase_count:,} rows, {item.owned:,} owned in all"
        for gear in written
        for item in gear.items
        if item.purchase_count > 1
    ]
    assert summary[:-1] == lines + [
        f"{gear.name}: some sizes leave gaps between whole numbers; see --close-gaps"
        for gear in written
        if not close_gaps and closed(gear).in_stock() != gear.in_stock()
    ], summary


def random_range(rng, choices):
    unit, least, most = rng.choice(choices)
    low = rng.randint(least, most) + rng.choice([0, 0, 0.5, 0.125])
    return f"{low}-{low + rng.randint(3, most // 4)} {unit}"


def write_random_stock(path, rng):
    lines = [",".join(FIXED + [rng.choice(["height", "chest"]), "weight"])]
    for size in range(rng.randint(1, 8)):
        length = random_range(rng, [("cm", 150, 180), ("in", 59, 71)])
        weight = random_range(rng, [("kg", 50, 80), ("lb", 110, 180), ("lb", 0, 180)])
        lines.append(f"Suits,A&B,<Wave>,{size},{rng.randint(0, 4)},{length},{weight}")
    Path(path).write_text("\n".join(lines))


# Where a range may begin, in each unit that a maker may use.
LENGTHS = [
    ("mm", 1400, 1900),
    ("cm", 140, 190),
    ("m", "1.4", "1.9"),
    ("in", 55, 75),
    ("ft", "4.5", "6.5"),
    ("feet and inches", 55, 75),
]
WEIGHTS = [("kg", 40, 90), ("lb", 90, 200)]
MEASUREMENTS = {
    "Height": LENGTHS,
    "Weight": WEIGHTS,
    "Chest": LENGTHS,
    "Load & <pack>": WEIGHTS,
    "Seated height": LENGTHS,
}


def mixed_range(rng, units, is_sliver):
    """Most ends are on a coarse grid, so that sizes often touch. The rest have three decimals."""
    unit, least, most = rng.choice(units)
    grain = (Decimal(most) - Decimal(least)) / 10
    low = Decimal(least) + grain * rng.randint(0, 10)
    if rng.random() < 0.3:
        low += grain * rng.randint(0, 999) / 1000
    low = round(low, 3)
    high = low + (Decimal(rng.randint(1, 9)) / 1000 if is_sliver else grain * rng.randint(1, 4))
    if not is_sliver and rng.random() < 0.05:
        low = Decimal(0)
    if unit == "ft":  # Feet have to be whole.
        low, high = math.floor(low), math.ceil(high)
    if unit == "feet and inches":
        form = rng.choice(["{}'{}\"-{}'{}\"", "{} ft {} in to {} ft {} in"])
        return form.format(*divmod(low, 12), *divmod(high, 12))
    return rng.choice([f"{low}-{high} {unit}", f"{low} {unit} to {high} {unit}"])


def write_mixed_stock(path, rng):
    """Several kinds of gear with their rows shuffled. Some have nothing owned, or only slivers."""
    lines = []
    for gear in ["Suits", "Packs & <Bags>", "Snowshoes"][: rng.randint(2, 3)]:
        measured = rng.sample(list(MEASUREMENTS), 2)
        most_owned, sliver_share = rng.choice([(0, 0), (3, 1)] + 3 * [(3, 0.1), (12, 0)])
        for size in range(rng.choice([1, 3, 10, 30])):
            line = dict(gear=gear, maker=f"Maker {size % 5}", model="Wave, II", size=size)
            line["owned"] = rng.randint(0, most_owned)
            for name in measured:
                line[name] = mixed_range(rng, MEASUREMENTS[name], rng.random() < sliver_share)
            lines.append(line)
    rng.shuffle(lines)
    write_lines(path, rng.sample(list(MEASUREMENTS), len(MEASUREMENTS)), lines)


def write_lines(path, measured, lines):
    with open(path, "w", newline="", encoding="utf-8") as file:
        writer = csv.DictWriter(file, FIXED + measured)
        writer.writeheader()
        writer.writerows(lines)


def typed(span, units):
    """Writes each end in the first of the units that gives it exactly. Feet have to be whole."""
    def end(amount):
        unit = next(u for u in units if amount * (1 if u == "ft" else 1000) % UNITS[u] == 0)
        return f"{Decimal(amount) / UNITS[unit]} {unit}"

    return f"{end(span.low)}-{end(span.high)}"


def near_whole_range(rng, unit, least):
    """Most begin one unit after another could end. The rest miss that, by a hair or by a unit."""
    def nudge():
        return rng.choice([0] * 30 + [-1000, -500, -1, 1, 500, 1000]) * UNITS[unit] // 1000

    low = least + 4 * rng.randint(0, 4)
    high = low + rng.choice([3, 3, 3, 7])
    span = Span(low * UNITS[unit] + nudge(), high * UNITS[unit] + nudge())
    same_kind = [unit] if unit in ("kg", "lb") else ["mm", "cm", "m", "in", "ft"]
    return typed(span, rng.sample(same_kind, len(same_kind)))


def write_whole_number_stock(path, rng):
    """The kinds of gear share their models' names. One end is 127 cm, which is also 50 in."""
    lines = []
    for gear in ["Suits", "Packs", "Vests"]:
        systems = rng.choice([[0], [1], [0, 1]])
        for size in range(rng.choice([2, 5, 12])):
            maker, model = rng.choice([("A", "B C"), ("a", "b c"), ("A B", "C"), ("D", "C")])
            line = dict(gear=gear, maker=maker, model=model, size=size, owned=rng.randint(0, 2))
            line["Height"] = near_whole_range(rng, *[("cm", 120), ("in", 43)][rng.choice(systems)])
            line["Weight"] = near_whole_range(rng, *[("kg", 20), ("lb", 50)][rng.choice(systems)])
            lines.append(line)
    rng.shuffle(lines)
    write_lines(path, ["Height", "Weight"], lines)


def write_tied_stock(path, rng):
    """The sizes are equally well stocked, and their ends are on a small grid, so many are tied."""
    def on_grid(unit, least):
        low = least + 2 * rng.randint(0, 3)
        return f"{low}-{low + 2 * rng.randint(1, 6)} {unit}"

    height, weight = rng.choice([(("cm", 160), ("kg", 60)), (("in", 60), ("lb", 130))])
    size = dict(gear="Suits", maker="A", model="B", owned=2)
    lines = [size | dict(size=n, Height=on_grid(*height), Weight=on_grid(*weight)) for n in range(12)]
    write_lines(path, ["Height", "Weight"], lines)


def write_closed_copy(path, copy):
    lines = list(csv.DictReader(Path(path).read_text().splitlines()))
    sizes = {gear.name: iter(closed(gear).items) for gear in read_stock(path)}
    for line in lines:
        item = next(sizes[line["gear"]])
        line.update(Height=typed(item.row, ["cm", "in"]), Weight=typed(item.column, ["kg", "lb"]))
    write_lines(copy, ["Height", "Weight"], lines)


def check_as_if_typed(path, most_sheets=1):
    """Apart from the tags and the edition, the option is the same as typing the closed ranges."""
    def outcome(stock_path, close_gaps):
        summary = run(stock_path, 8, 7, 2, close_gaps, most_sheets)
        names = ["charts-metric", "charts-customary", "nothing-fits", "lost-coverage"]
        return summary, [section.split("<footer>")[0] for name in names for section in sections(name)]

    write_closed_copy(path, "closed.csv")
    assert outcome(path, True) == outcome("closed.csv", False)


def check_only_charts_change(path):
    def outcome(most_sheets):
        run(path, 2, 2, 2, most_sheets=most_sheets)
        found = sections("rack-tags") + sections("nothing-fits")
        return [re.sub("Edition [0-9a-f]{6}", "", section) for section in found]

    assert outcome(1) == outcome(4)


def retyped(line, rng):
    """Returns the same size, with its names and ranges written another way."""
    other = dict(line)
    for name, cell in line.items():
        if name in FIXED[:4]:
            other[name] = rng.choice([cell, cell.upper(), cell.lower(), f" {cell}".replace(" ", "  ")])
        elif cell and name not in FIXED and not cell.endswith(("kg", "lb")):
            other[name] = rng.choice([cell, typed(written_range(cell), ["mm", "in", "ft"])])
    return other


def with_other_marks(name, rng):
    return "".join(rng.choice(next((group for group in MARKS if c in group), c)) for c in name)


def write_marked_copy(path, copy, rng):
    """Gives every name one mark from each group, which each row types in its own way."""
    reader = csv.DictReader(Path(path).read_text().splitlines())
    lines = [
        line | {name: with_other_marks(line[name].strip() + "'s-\"X", rng) for name in FIXED[:4]}
        for line in reader
    ]
    write_lines(copy, reader.fieldnames[len(FIXED) :], lines)


def write_purchases(path, copy, rng):
    """Shares each size's count out over up to four rows. The further ones go anywhere below."""
    reader = csv.DictReader(Path(path).read_text().splitlines())
    lines = list(reader)
    for at in reversed(range(len(lines))):
        for _ in range(rng.randint(0, 3)):
            bought = rng.randint(0, int(lines[at]["owned"]))
            lines[at]["owned"] = int(lines[at]["owned"]) - bought
            lines.insert(rng.randint(at + 1, len(lines)), retyped(lines[at], rng) | {"owned": bought})
    write_lines(copy, reader.fieldnames[len(FIXED) :], lines)


def check_as_if_totaled(purchases, totals, *options):
    """Apart from its own lines and the edition, adding up is the same as typing the totals."""
    def outcome(path):
        summary = [line for line in run(path, *options) if not line.endswith(" owned in all")]
        pages = {page.name: page.read_text(encoding="utf-8") for page in Path("out").iterdir()}
        return summary, {name: re.sub("Edition [0-9a-f]{6}", "", pages[name]) for name in pages}

    assert outcome(purchases) == outcome(totals)


EXAMPLE = Path(__file__).resolve().parent.parent / "example" / "stock.csv"
check(EXAMPLE)
check(EXAMPLE, most_sheets=3)
check_only_charts_change(EXAMPLE)
for write_stock in (write_random_stock, write_mixed_stock):
    for seed in range(40):
        print(write_stock.__name__, "seed", seed)
        rng = random.Random(seed)
        write_stock("stock.csv", rng)
        check("stock.csv", rng.randint(1, 9), rng.randint(1, 9), rng.choice([0, 2, 20]))
        limits = rng.randint(1, 5), rng.randint(1, 5), rng.choice([0, 2, 20, 100])
        check("stock.csv", *limits, most_sheets=rng.choice([2, 3, 99]))

for seed in range(40):
    print("write_whole_number_stock seed", seed)
    write_whole_number_stock("stock.csv", random.Random(seed))
    check("stock.csv")
    check("stock.csv", close_gaps=True)
    check_as_if_typed("stock.csv")
    if seed < 10:
        check("stock.csv", close_gaps=True, most_sheets=3)
        check_as_if_typed("stock.csv", most_sheets=3)

for write_stock in (write_random_stock, write_mixed_stock, write_whole_number_stock):
    for seed in range(12):
        print(write_stock.__name__, "as purchases, seed", seed)
        rng = random.Random(seed)
        write_stock("totals.csv", rng)
        write_purchases("totals.csv", "stock.csv", rng)
        options = rng.randint(1, 8), rng.randint(1, 7), 2, rng.random() < 0.5, rng.choice([1, 3])
        check("stock.csv", *options)
        check_as_if_totaled("stock.csv", "totals.csv", *options)

for seed in range(12):
    print("marked names, seed", seed)
    rng = random.Random(seed)
    write_whole_number_stock("totals.csv", rng)
    write_purchases("totals.csv", "purchases.csv", rng)
    write_marked_copy("purchases.csv", "stock.csv", rng)
    check("stock.csv", close_gaps=seed % 2 == 0)

for seed in range(30):
    print("write_tied_stock seed", seed)
    write_tied_stock("stock.csv", random.Random(seed))
    check("stock.csv", 9, 9, 0, most_sheets=1 + seed % 2)
