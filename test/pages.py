"""Runs $PROGRAM, and reads a stock file and the printed pages as a person would.

This shares nothing with the program. It converts with exact fractions, to nanometers and nanograms.
"""
import csv
import html
import os
import re
import subprocess
from collections import namedtuple
from fractions import Fraction
from pathlib import Path

CM, KG = 10**7, 10**12
INCH, POUND = int(Fraction("2.54") * CM), int(Fraction("0.45359237") * KG)
UNITS = {"mm": CM // 10, "cm": CM, "m": 100 * CM, "in": INCH, "ft": 12 * INCH, "kg": KG, "lb": POUND}
FAR = 10**17
FIXED = ["gear", "maker", "model", "size", "owned"]
MARKS = ["'‘’", '"“”', "-\u2010\u2011\u2012\u2013\u2014"]  # Each group counts as one in a name.
SYSTEMS = ["metric", "customary"]
TITLES = {"metric": "Metric", "customary": "US customary"}

# `tenth` is the finest that's printed, and a chart's lines fall on multiples of `step`.
Scale = namedtuple("Scale", "tenth step")
SCALES = {
    "cm": Scale(CM // 10, CM),
    "kg": Scale(KG // 10, KG),
    "in": Scale(INCH // 10, INCH // 2),
    "'": Scale(INCH // 10, INCH // 2),
    "lb": Scale(POUND // 10, POUND),
}

Item = namedtuple("Item", "name model owned row column purchase_count")
Chart = namedtuple("Chart", "rows columns cells")


class Span(namedtuple("Span", "low high low_slack high_slack", defaults=(0, 0))):
    """Both ends are included. A slack is how far an end that's marked ≈ may have been rounded."""

    def has(self, x):
        return self.low <= x <= self.high

    def surely_has(self, x):
        return self.low + self.low_slack <= x <= self.high - self.high_slack

    def covers(self, other):
        return self.low <= other.low and other.high <= self.high

    def overlaps(self, other):
        return self.low <= other.high and other.low <= self.high


class Measurement(namedtuple("Measurement", "name is_weight")):
    def unit(self, system):
        if system == "metric":
            return "kg" if self.is_weight else "cm"
        return "lb" if self.is_weight else "'" if "height" in self.name.lower() else "in"

    def scale(self, system):
        return SCALES[self.unit(system)]

    def read(self, system, markup):
        """Reads words such as "170 to under 175 cm", which have to be in this system's unit."""
        unit, words = self.unit(system), text(markup)
        number = r"≈?\d+'\d+(?:\.\d)?\"" if unit == "'" else r"≈?\d+(?:\.\d)?"
        suffix = "" if unit == "'" else " " + unit
        shape = re.sub(number, "N", words)
        if shape == "any":
            return Span(0, FAR)
        assert "N" + suffix in shape, words
        ends = []
        for end in re.findall(number, words):
            feet, _, rest = end.strip('≈"').rpartition("'")
            tenths = (int(feet or 0) * 12 + Fraction(rest)) * 10
            ends.append((int(tenths) * SCALES[unit].tenth, SCALES[unit].tenth * ("≈" in end)))
        (first, low_slack), (last, high_slack) = ends[0], ends[-1]
        return {
            "exactly N": Span(first, last, low_slack, high_slack),
            "N to N": Span(first, last, low_slack, high_slack),
            "over N to N": Span(first + 1, last, low_slack, high_slack),
            "N to under N": Span(first, last - 1, low_slack, high_slack),
            "over N to under N": Span(first + 1, last - 1, low_slack, high_slack),
            "N or more": Span(first, FAR, low_slack, 0),
            "over N": Span(first + 1, FAR, low_slack, 0),
            "up to N": Span(0, last, 0, high_slack),
            "under N": Span(0, last - 1, 0, high_slack),
        }[shape.replace("N" + suffix, "N", 1)]


class Gear(namedtuple("Gear", "name row column items")):
    def in_stock(self):
        return [item for item in self.items if item.owned > 0]


def written_range(cell):
    """Reads a maker's range, such as 1.7-1.78 m or 5'7"-6'."""
    low, high = [
        re.findall(r"([\d.]+) *([a-z]*)", end)
        for end in re.split("-| to ", cell.replace("'", "ft ").replace('"', "in"))
    ]
    ends = [sum(Fraction(n) * UNITS[unit or high[0][1]] for n, unit in end) for end in (low, high)]
    assert all(end.denominator == 1 for end in ends)
    return Span(*map(int, ends))


def name_key(name):
    for group in MARKS:
        name = re.sub(f"[{group}]", group[0], name)
    return " ".join(name.lower().split())


def names_of(line):
    return tuple(name_key(line[column]) for column in FIXED[:4])


def read_stock(path):
    """Rows with the same four names are one size, which has its first row's spelling and place."""
    sizes, stock = {}, {}
    for line in csv.DictReader(Path(path).read_text(encoding="utf-8").splitlines()):
        sizes.setdefault(names_of(line), []).append(line)
    for names, lines in sizes.items():
        line, owned = lines[0], sum(int(each["owned"]) for each in lines)
        ranges = {name: cell for name, cell in line.items() if cell and name not in FIXED}
        measured = [Measurement(name, cell.endswith(("kg", "lb"))) for name, cell in ranges.items()]
        gear = stock.setdefault(names[0], Gear(line["gear"], *measured, []))
        name = "{maker} {model} {size}".format(**line)
        fit = map(written_range, ranges.values())
        gear.items.append(Item(name, names[1:3], owned, *fit, len(lines)))
    return list(stock.values())


def closed_range(span, measurement, model):
    """`model` has this measurement's range for each of the model's sizes."""
    def is_gap(end, start):
        between = Span(end + 1, start - 1)
        return (
            any(other.high == end for other in model)
            and any(other.low == start for other in model)
            and not any(other.overlaps(between) for other in model)
        )

    low, high = span.low, span.high
    for unit in (KG, POUND) if measurement.is_weight else (CM, INCH):
        if span.high % unit == 0 and is_gap(span.high, span.high + unit):
            high += INCH // 2 if unit == INCH else unit
        if span.low % unit == 0 and is_gap(span.low - unit, span.low) and unit == INCH:
            low -= INCH // 2
    return Span(low, high)


def closed(gear):
    """Returns the gear as --close-gaps takes it."""
    items = []
    for item in gear.items:
        model = [other for other in gear.items if other.model == item.model]
        row = closed_range(item.row, gear.row, [other.row for other in model])
        column = closed_range(item.column, gear.column, [other.column for other in model])
        items.append(item._replace(row=row, column=column))
    return gear._replace(items=items)


def run(path, rows, columns, min_gain, close_gaps=False, most_sheets=1):
    """Saves the pages in out/, and returns the lines that the program printed."""
    options = [f"--rows={rows}", f"--columns={columns}", f"--min-gain={min_gain}"]
    options += ["--close-gaps"] * close_gaps + [f"--sheets={most_sheets}"] * (most_sheets > 1)
    command = [os.environ["PROGRAM"], path, "out", *options]
    return subprocess.run(command, check=True, stdout=subprocess.PIPE, text=True).stdout.splitlines()


def text(markup):
    return html.unescape(re.sub("<.*?>", "", markup))


def without_edition(markup):
    return re.sub("Edition [0-9a-f]{6}", "", markup)


def sections(name):
    return Path("out", name + ".html").read_text(encoding="utf-8").split("<section>")[1:]


def wall_sections(gear, system):
    start = f"{gear.name} {TITLES[system]}"
    return [wall for wall in sections("charts-" + system) if text(wall).lstrip().startswith(start)]


def body_rows(markup):
    rows = re.findall("^<tr>(.*)</tr>", markup, re.M)
    return [re.findall("<t[hd].*?>(.*?)</t[hd]>", row) for row in rows]


def read_chart(gear, system, section):
    """`cells` has the names in each box, by its row and column, with the first choice first."""
    headings = re.findall("<th scope='col'>(.*?)</th>", section)
    chart = Chart([], [gear.column.read(system, heading) for heading in headings], {})
    for heading, *boxes in body_rows(section):
        chart.rows.append(gear.row.read(system, heading))
        for column, box in zip(chart.columns, boxes, strict=True):
            found = re.fullmatch(
                "Ask|<div class='first'>(.*?)</div>(?:<div class='fallback'>or (.*?)</div>)?", box
            )
            chart.cells[chart.rows[-1], column] = [text(name) for name in found.groups() if name]
    return chart
