#!/usr/bin/env python3
"""Runs $PROGRAM, reads its pages back as a person would, and checks the rules in NOTES.md.

This shares nothing with the program. It converts units with exact fractions, and tries people who
are on, just under and just over every number in the stock file and on the chart.
"""
import csv
import html
import os
import random
import re
import subprocess
from collections import namedtuple
from fractions import Fraction
from pathlib import Path

INCH, POUND = Fraction("2.54"), Fraction("0.45359237")
UNITS = {"cm": 1, "kg": 1, "in": INCH, "lb": POUND}
HAIR = Fraction(1, 10**6)
FAR = 10**5
FIXED = ["gear", "maker", "model", "size", "owned"]

Item = namedtuple("Item", "owned row column")


class Span:
    """A range in words, such as "170 to under 175 cm". `slack` is how far a ≈ may be rounded."""

    def __init__(self, words):
        self.low, self.high, self.has_low, self.has_high = 0, FAR, True, True
        self.low_slack = self.high_slack = 0
        if words == "any":
            return
        unit = INCH if "'" in words else UNITS[re.search("cm|kg|in|lb", words)[0]]
        ends = re.findall(r"(over|under|up to|exactly)? ?(≈?)(?:(\d+)')?([\d.]+)", words)
        for at, (word, rounded, feet, number) in enumerate(ends):
            value = (int(feet or 0) * 12 + Fraction(number)) * unit
            slack = Fraction(unit, 10) if rounded else 0
            if at == 1 or word in ("under", "up to", "exactly"):
                self.high, self.has_high, self.high_slack = value, word != "under", slack
            if at == 0 and word not in ("under", "up to"):
                self.low, self.has_low, self.low_slack = value, word != "over", slack

    def has(self, x):
        is_on_an_end = x == self.low and self.has_low or x == self.high and self.has_high
        return self.low < x < self.high or is_on_an_end

    def surely_has(self, x):
        return self.has(x) and self.low + self.low_slack <= x <= self.high - self.high_slack

    def covers(self, other):
        return self.low <= other.low and other.high <= self.high


def text(markup):
    return html.unescape(re.sub("<.*?>", "", markup))


def sheets(name):
    return Path("out", name + ".html").read_text(encoding="utf-8").split("<section>")[1:]


def body_rows(markup):
    rows = re.findall("^<tr>(.*)</tr>", markup, re.M)
    return [re.findall("<t[hd].*?>(.*?)</t[hd]>", row) for row in rows]


def read_stock(path):
    stock = {}
    for line in csv.DictReader(Path(path).read_text().splitlines()):
        row, column = [Span(cell) for name, cell in line.items() if cell and name not in FIXED]
        items = stock.setdefault(line["gear"], {})
        if int(line["owned"]) > 0:
            items["{maker} {model} {size}".format(**line)] = Item(int(line["owned"]), row, column)
    return stock


def read_chart(sheet):
    columns = [Span(text(words)) for words in re.findall("<th scope='col'>(.*?)</th>", sheet)]
    rows, cells = [], {}
    for heading, *boxes in body_rows(sheet):
        rows.append(Span(text(heading)))
        for column, box in zip(columns, boxes, strict=True):
            names = re.findall("<div.*?>(?:or )?(.*?)</div>", box)
            cells[rows[-1], column] = [text(name) for name in names]
    return rows, columns, cells


def check_bands(bands, limit):
    assert len(bands) <= limit
    assert not any(band.low_slack or band.high_slack for band in bands), "a rounded heading"
    for before, after in zip(bands, bands[1:]):
        assert before.high == after.low and before.has_high != after.has_low, "a gap or an overlap"


def check_cells(items, cells):
    for (row, column), names in cells.items():
        suitable = [n for n, item in items.items() if item.row.covers(row) and item.column.covers(column)]
        assert len(set(names)) == len(names) and set(names) <= set(suitable), names
        most_owned = sorted((items[name].owned for name in suitable), reverse=True)[:2]
        assert [items[name].owned for name in names] == most_owned, names


def samples(spans):
    ends = {end for span in spans for end in (span.low, span.high)} | {100}
    return {end + nudge for end in ends for nudge in (-HAIR, 0, HAIR) if end + nudge >= 0}


def check_people(items, rows, columns, cells, lost, unfitted):
    ys = samples(columns + [item.column for item in items.values()])
    for x in samples(rows + [item.row for item in items.values()]):
        sizes = {name: item.column for name, item in items.items() if item.row.has(x)}
        filled = [column for (row, column), names in cells.items() if names and row.has(x)]
        lost_here = [line for line in lost if line[0].has(x)]
        unfitted_here = [line for line in unfitted if line[0].has(x)]
        for y in ys:
            fitting = [name for name, column in sizes.items() if column.has(y)]
            is_lost = fitting and not any(column.has(y) for column in filled)
            if is_lost:
                assert any(column.has(y) and name in fitting for _, column, name in lost_here), (x, y)
            for row, column, name in lost_here:
                if row.surely_has(x) and column.surely_has(y):
                    assert is_lost and name in fitting, (x, y)
            if fitting:
                assert not any(r.surely_has(x) and c.surely_has(y) for r, c in unfitted_here), (x, y)
            else:
                assert any(column.has(y) for _, column in unfitted_here), (x, y)


def check_tags(items, sheet):
    tags = sheet.split('<div class="tag">')[1:]
    for tag, (name, item) in zip(tags, items.items(), strict=True):
        assert text(tag).split("\n")[1] == name and f" {item.owned} owned" in tag
        printed = [Span(text(words)) for words in re.findall("<td>(.*?)</td>", tag)]
        for span, fit in zip(printed, [item.row, item.row, item.column, item.column], strict=True):
            assert fit.covers(span) and span.low - fit.low < 0.254 and fit.high - span.high < 0.254


def check(path, row_limit=8, column_limit=7, min_gain=2):
    options = [f"--rows={row_limit}", f"--columns={column_limit}", f"--min-gain={min_gain}"]
    subprocess.run([os.environ["PROGRAM"], path, "out", *options], check=True, stdout=subprocess.PIPE)
    stock = read_stock(path)
    for at, items in enumerate(stock.values()):
        check_tags(items, sheets("rack-tags")[at])
        for half, system in enumerate(["metric", "customary"]):
            rows, columns, cells = read_chart(sheets("charts-" + system)[at])
            assert bool(cells) == bool(items)
            check_bands(rows, row_limit)
            check_bands(columns, column_limit)
            check_cells(items, cells)
            report = sheets("lost-coverage")[half * len(stock) + at].split("<h2>")[1]
            lost = [(Span(text(r)), Span(text(c)), text(name)) for r, c, name in body_rows(report)]
            unfitted = [
                [Span(text(words)) for words in line[2 * half : 2 * half + 2]]
                for line in body_rows(sheets("nothing-fits")[at].split("<h2>")[0])
            ]
            check_people(items, rows, columns, cells, lost, unfitted)


def random_range(rng, choices):
    unit, least, most = rng.choice(choices)
    low = rng.randint(least, most) + rng.choice([0, 0, 0.5, 0.125])
    return f"{low}-{low + rng.randint(3, most // 4)} {unit}"


def write_random_stock(path, rng):
    lines = [",".join(FIXED + [rng.choice(["height", "chest"]), "weight"])]
    for size in range(rng.randint(1, 8)):
        length = random_range(rng, [("cm", 150, 180), ("in", 59, 71)])
        weight = random_range(rng, [("kg", 50, 80), ("lb", 110, 180), ("lb", 0, 180)])
        lines.append(f"Suits,A&B,<Wave>,{size},{rng.randint(0, 4)},{length},{weight}")
    Path(path).write_text("\n".join(lines))


check(Path(__file__).resolve().parent.parent / "example" / "stock.csv")
for seed in range(40):
    print("seed", seed)
    rng = random.Random(seed)
    write_random_stock("stock.csv", rng)
    check("stock.csv", rng.randint(1, 9), rng.randint(1, 9), rng.choice([0, 2, 20]))
