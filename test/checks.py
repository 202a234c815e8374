"""Checks a run's pages and summary against its stock file, by the rules in NOTES.md and README.md.

It tries people who are on, just under and just over every number in the file and on the pages.
"""
import re
from fractions import Fraction

from pages import FAR, SYSTEMS, TITLES, Chart, Span
from pages import body_rows, closed, name_key, read_chart, read_stock, run, sections, text, wall_sections


def check_bands(bands, scale, limit, split=None):
    """`split` is where the next sheet begins."""
    assert len(bands) <= limit
    assert not any(band.low_slack or band.high_slack for band in bands), "a rounded heading"
    assert all(band.low % scale.step == 0 for band in bands), "a line that's not on a step"
    if bands and bands[-1].high + 1 != split:
        assert bands[-1].high % scale.step == 0, "the last band leaves out its end"
    for before, after in zip(bands, bands[1:]):
        assert before.high + 1 == after.low, "a gap or an overlap"


def holds_a_step(span, scale):
    return span.high // scale.step * scale.step - scale.step >= span.low


def off_center(fit, band, scale):
    """How far the middle of a heading's numbers is from the middle of a range, as a share of it."""
    end = band.high + -band.high % scale.step
    return Fraction(abs(band.low + end - fit.low - fit.high), 2 * (fit.high - fit.low))


def check_order(names, ranks):
    """`ranks` has each suitable size's count and how far off center it is, in the file's order."""
    for name in names:
        owned, off = ranks[name]
        assert name == next(other for other in ranks if ranks[other] == ranks[name]), "a tie"
        best = min(other_off for other_owned, other_off in ranks.values() if other_owned == owned)
        assert off - best < Fraction(21, 10000), "each measurement may be rounded by a thousandth"
        del ranks[name]


def check_sheet(gear, system, chart, row_limit, column_limit, split):
    row_scale, column_scale = gear.row.scale(system), gear.column.scale(system)
    check_bands(chart.rows, row_scale, row_limit, split)
    check_bands(chart.columns, column_scale, column_limit)
    assert any(chart.cells.values()) == any(
        holds_a_step(item.row, row_scale) and holds_a_step(item.column, column_scale)
        for item in gear.in_stock()
    )
    for row in chart.rows[:1] + chart.rows[-1:]:
        assert any(chart.cells[row, column] for column in chart.columns), "an edge row of Ask"
    for (row, column), names in chart.cells.items():
        suitable = {
            item.name: (
                item.owned,
                off_center(item.row, row, row_scale) + off_center(item.column, column, column_scale),
            )
            for item in gear.in_stock()
            if item.row.covers(row) and item.column.covers(column)
        }
        assert len(set(names)) == len(names) and set(names) <= set(suitable), names
        most_owned = sorted(owned for owned, _ in suitable.values())[::-1][:2]
        assert [suitable[name][0] for name in names] == most_owned, names
        check_order(names, suitable)


def check_titles(gear, system, walls, grids):
    """Returns whom each sheet says that it's for, or [None] if the chart takes one."""
    name = f"{gear.name} {TITLES[system]}"
    titles = [text(re.search("<h1>.*</h1>", wall)[0]) for wall in walls]
    if len(walls) == 1:
        assert titles == [name] and "Sheet" not in walls[0]
        return [None]
    whom = [title.partition(": ")[2] for title in titles]
    assert titles == [f"{name}Sheet {n} of {len(walls)}: {words}" for n, words in enumerate(whom, 1)]
    splits = [0] + [grid.rows[0].low for grid in grids[1:]] + [FAR + 1]
    for at, (wall, grid, words) in enumerate(zip(walls, grids, whom)):
        assert words.startswith(gear.row.name + " ")
        share = gear.row.read(system, words.removeprefix(gear.row.name + " "))
        assert share == Span(splits[at], splits[at + 1] - 1), words
        assert all(share.covers(row) for row in grid.rows), "a row for another sheet's people"
        others = [f"Sheet {n}: {other}" for n, other in enumerate(whom, 1) if n != at + 1]
        assert text(re.search("</h1>\n(.*)", wall)[1]) == " · ".join(others)
    return whom


def check_colors(walls):
    colors = {}
    for color, model in re.findall("class='(tint.)'><div class='first'>(.*?) <b>", "".join(walls)):
        assert colors.setdefault(name_key(text(model)), color) == color, model


def check_none_stranded(gear, system, grids):
    """With a sheet to spare, a size that's clear of every sheet's rows must be unable to use it."""
    down, across = gear.row.scale(system), gear.column.scale(system)

    def inward(span, scale):
        return Span(span.low + -span.low % scale.step, span.high - span.high % scale.step)

    insides = [Span(grid.rows[0].low + 1, grid.rows[-1].high - 1) for grid in grids if grid.rows]
    for item in gear.in_stock():
        if holds_a_step(item.row, down) and holds_a_step(item.column, across):
            row, column = inward(item.row, down), inward(item.column, across)
            rivals = [
                other
                for other in gear.in_stock()
                if other != item and other.owned >= item.owned
                if other.row.covers(row) and other.column.covers(column)
            ]
            assert len(rivals) >= 2 or any(item.row.overlaps(rows) for rows in insides), item.name


def samples(spans):
    """Returns measurements to try, each with how many it stands for: all those up to the next."""
    ends = {end for span in spans for end in (span.low, span.high)} | {0}
    ends |= {end for s in spans for end in (s.low + s.low_slack, s.high - s.high_slack)}
    tried = sorted({end + nudge for end in ends for nudge in (-1, 0, 1)} - {-1})
    return [(x, after - x) for x, after in zip(tried, tried[1:])]


def people(*lists):
    """Yields each person to try, how many they stand for, and where they are in each list.

    A list has regions. Where they are is the positions that may have them, and that surely do.
    """
    def along(side):
        for x, count in samples([region[side] for regions in lists for region in regions]):
            yield x, count, [
                {at for at, region in enumerate(regions) if test(region[side], x)}
                for regions in lists
                for test in (Span.has, Span.surely_has)
            ]

    across = list(along(1))
    for x, down_count, down in along(0):
        for y, across_count, sets in across:
            yield (x, y), down_count * across_count, [a & b for a, b in zip(down, sets)]


def check_nothing_fits(gear, system, section):
    listing, not_owned = section.split("<h2>")
    at = 2 * SYSTEMS.index(system)
    lines = [
        (gear.row.read(system, line[at]), gear.column.read(system, line[at + 1]))
        for line in body_rows(listing)
    ]
    fits = [(item.row, item.column) for item in gear.in_stock()]
    for person, _, (fitting, _, listed, surely_listed) in people(fits, lines):
        assert not surely_listed if fitting else listed and len(surely_listed) <= 1, person
    check_sizes(not_owned, [item for item in gear.items if item.owned == 0])


def check_sizes(listing, items):
    printed = [(text(name), int(owned)) for name, owned in body_rows(listing)]
    assert printed == [(item.name, item.owned) for item in items], printed


def read_lines(gear, system, listing):
    return [
        (gear.row.read(system, row), gear.column.read(system, column), text(names))
        for row, column, names in body_rows(listing)
    ]


def check_lost_people(gear, chart, lines):
    """Returns the percentage that the chart covers, or None if nothing is in stock."""
    items = gear.in_stock()
    fits = [(item.row, item.column) for item in items]
    filled = [box for box, names in chart.cells.items() if names]
    on_chart = fitted = 0
    for person, count, (fitting, _, offered, _, listed, surely_listed) in people(fits, filled, lines):
        if fitting and not offered:
            first = items[min(fitting)].name
            assert any(lines[at][2] == first for at in listed), person
            assert [lines[at][2] for at in surely_listed] in ([], [first]), person
        else:
            assert not surely_listed, person
        on_chart += count * bool(offered)
        fitted += count * bool(fitting)
    return 100 * on_chart // fitted if items else None


def check_lost_fallbacks(gear, chart, lines):
    expected = []
    for (row, column), names in chart.cells.items():
        others = [
            item.name
            for item in gear.in_stock()
            if item.name not in names and item.row.overlaps(row) and item.column.overlaps(column)
        ]
        if len(names) == 1 and others:
            expected.append((row, column, "; ".join(others)))
    assert lines == expected, lines


def check_lost_coverage(gear, system, grids, whom, section):
    """Returns the lines that the run should have printed for this chart."""
    chart = Chart(None, None, {box: names for grid in grids for box, names in grid.cells.items()})
    sizes = [f"{counted(grid.rows, 'row')} by {counted(grid.columns, 'column')}" for grid in grids]
    overview, lost, fallbacks, left_off = section.split("<h2>")
    percent = check_lost_people(gear, chart, read_lines(gear, system, lost))
    check_lost_fallbacks(gear, chart, read_lines(gear, system, fallbacks))
    named = {name for names in chart.cells.values() for name in names}
    unnamed = [item for item in gear.in_stock() if item.name not in named]
    check_sizes(left_off, unnamed)

    if percent is None:
        assert "<p>Nothing is in stock.</p>" in overview
        words = "none in stock"
    else:
        assert f"<p>The chart covers {percent}% of " in overview, percent
        assert (percent == 100) == (not body_rows(lost))
        size = sizes[0] if len(grids) == 1 else counted(grids, "sheet")
        words = f"{size}, covering {percent}% of what the stock fits"
        if unnamed:
            words += f", leaving off {counted(unnamed, 'size')}"
        if not chart.cells:
            words = "every size's range is too narrow to chart"
    per_sheet = [f"  Sheet {at + 1}, {whom[at]}: {size}" for at, size in enumerate(sizes) if whom[at]]
    return [f"{gear.name}, {system}: {words}", *per_sheet]


def counted(things, noun):
    return f"{len(things)} {noun}" + "s" * (len(things) != 1)


def check_tags(gear, section):
    edition = re.search("<footer>(Edition [0-9a-f]{6})</footer>", section)[1]
    for tag, item in zip(section.split('<div class="tag">')[1:], gear.in_stock(), strict=True):
        assert text(tag).split("\n")[1] == item.name
        assert f"{gear.name} · {item.owned} owned" in text(tag)
        assert f'<p class="edition">{edition}</p>\n</div>' in tag
        lines = re.findall("<tr><th>(.*?)</th><td>(.*?)</td><td>(.*?)</td></tr>", tag)
        measured = [(gear.row, item.row), (gear.column, item.column)]
        for (name, *ranges), (measurement, fit) in zip(lines, measured, strict=True):
            assert text(name) == measurement.name
            for system, words in zip(SYSTEMS, ranges):
                tenth = measurement.scale(system).tenth
                low, high = fit.low + -fit.low % tenth, fit.high - fit.high % tenth
                printed = None if words == "Ask" else measurement.read(system, words)
                assert printed == (Span(low, high) if low <= high else None), words


def titled(name, titles):
    """Returns a page's sections, which have to have these titles."""
    found = sections(name)
    assert [text(re.search("<h1>.*</h1>", section)[0]) for section in found] == titles
    return found


def check(path, row_limit=8, column_limit=7, min_gain=2, close_gaps=False, most_sheets=1):
    summary = run(path, row_limit, column_limit, min_gain, close_gaps, most_sheets)
    written = read_stock(path)
    stock = [closed(gear) if close_gaps else gear for gear in written]
    pairs = [(gear, system) for system in SYSTEMS for gear in stock]
    tags = titled("rack-tags", [f"{gear.name} Rack tags" for gear in stock])
    unfitted = titled("nothing-fits", [f"{gear.name} People nothing fits" for gear in stock])
    lost = titled("lost-coverage", [f"{g.name} Lost coverage, {TITLES[s]} chart" for g, s in pairs])
    footer = re.search("<footer>.*</footer>", tags[0])[0]
    for system in SYSTEMS:
        walls = sections("charts-" + system)
        assert walls == [wall for gear in stock for wall in wall_sections(gear, system)]
        assert all(footer in wall for wall in walls)
    for gear, section in zip(written, tags):
        check_tags(gear, section)
    lines = []
    for at, (gear, system) in enumerate(pairs):
        walls = wall_sections(gear, system)
        assert 1 <= len(walls) <= most_sheets
        grids = [read_chart(gear, system, wall) for wall in walls]
        splits = [grid.rows[0].low for grid in grids[1:]] + [None]
        for wall, grid, split in zip(walls, grids, splits):
            assert not grid.cells or f"{gear.column.name} →{gear.row.name} ↓" in text(wall)
            check_sheet(gear, system, grid, row_limit, column_limit, split)
        whom = check_titles(gear, system, walls, grids)
        check_colors(walls)
        if len(walls) < most_sheets:
            check_none_stranded(gear, system, grids)
        lines += check_lost_coverage(gear, system, grids, whom, lost[at])
        check_nothing_fits(gear, system, unfitted[at % len(stock)])
    lines += [
        f"{gear.name}: {item.name} is on {item.purchase_count:,} rows, {item.owned:,} owned in all"
        for gear in written
        for item in gear.items
        if item.purchase_count > 1
    ]
    assert summary[:-1] == lines + [
        f"{gear.name}: some sizes leave gaps between whole numbers; see --close-gaps"
        for gear in written
        if not close_gaps and closed(gear).in_stock() != gear.in_stock()
    ], summary
