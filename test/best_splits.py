#!/usr/bin/env python3
"""Compares the sheets that $PROGRAM chooses for small stocks with trying every split and layout."""
import random
from functools import cache
from itertools import combinations, pairwise
from pathlib import Path

from pages import CM, FIXED, read_chart, read_stock, run, wall_sections
from shops import measure

MOST_SHEETS = 4


def write_stock(path, rng):
    """Each kind of gear is a case. Its ranges end on just a few numbers, unevenly spaced."""
    lines = [",".join(FIXED + ["Height", "Weight"])]
    for case in range(12):
        heights, weights = rng.sample(range(100, 200), 7), rng.sample(range(20, 100), 5)
        for size in range(rng.randint(2, 6)):
            top = rng.randrange(6)
            low, high = sorted(heights)[top], sorted(heights)[min(top + rng.randint(1, 3), 6)]
            left, right = sorted(rng.sample(weights, 2))
            lines.append(f"Case {case},A,B,{size},{rng.randint(1, 5)},{low}-{high} cm,{left}-{right} kg")
    Path(path).write_text("\n".join(lines))


def best_scores(blocks, rows, columns, min_gain):
    """Returns the best score for each number of sheets that the stock can fill."""
    down = sorted({end for block in blocks for end in (block.top, block.bottom)})
    across = sorted({end for block in blocks for end in (block.left, block.right)})

    @cache
    def cell(top, bottom, left, right):
        depths = sorted(
            block.depth
            for block in blocks
            if block.top <= top and bottom <= block.bottom
            if block.left <= left and right <= block.right
        )
        return (bottom - top) * (right - left) * (200 + sum(depths[-2:])) if depths else 0

    def all_bands(ends, limit):
        return [list(pairwise(lines)) for n in range(limit) for lines in combinations(ends, n + 2)]

    @cache
    def sheet(top, bottom):
        layouts = [
            (sum(cell(*row, *column) for row in these for column in those), len(these + those))
            for these in all_bands([end for end in down if top <= end <= bottom], rows)
            for those in all_bands(across, columns)
        ]
        cost = max(layouts)[0] * min_gain // 100
        return max((score - cost * bands, -bands, score) for score, bands in layouts)[2]

    best = {}
    for count in range(1, MOST_SHEETS + 1):
        for splits in combinations(down[1:-1], count - 1):
            scores = [sheet(*part) for part in pairwise([down[0], *splits, down[-1]])]
            if all(scores):
                best[count] = max(best.get(count, 0), sum(scores))
    return best


def gainful_count(best, most_sheets, min_gain):
    count = 1
    while True:
        for more in (1, 2):
            score = best.get(count + more, 0) if count + more <= most_sheets else 0
            if score * 100**more > best[count] * (100 + min_gain) ** more:
                count += more
                break
        else:
            return count


def stranded(gear, grids):
    edges = [(grid.rows[0].low, (grid.rows[-1].high + 1) // CM * CM) for grid in grids]
    return {
        item.name
        for item in gear.items
        if all(item.row.high <= top or bottom <= item.row.low for top, bottom in edges)
    }


def check(rows, columns, min_gain):
    stock, made = read_stock("stock.csv"), {}
    for most_sheets in range(1, MOST_SHEETS + 1):
        run("stock.csv", rows, columns, min_gain, most_sheets=most_sheets)
        for gear in stock:
            walls = wall_sections(gear, "metric")
            made[gear.name, most_sheets] = [read_chart(gear, "metric", wall) for wall in walls]

    for gear in stock:
        blocks = measure(gear, "metric", made[gear.name, 1][0]).blocks
        best = best_scores(blocks, rows, columns, min_gain)
        for most_sheets in range(1, MOST_SHEETS + 1):
            grids = made[gear.name, most_sheets]
            score = sum(measure(gear, "metric", grid).score for grid in grids)
            count = gainful_count(best, most_sheets, min_gain)
            case = gear.name, most_sheets, len(grids), score, best
            if len(grids) <= count:
                assert (len(grids), score) == (count, best[count]), case
            else:
                # Each further sheet has to put a size on the chart that was stranded without them.
                named = {name for grid in grids for names in grid.cells.values() for name in names}
                assert len(named & stranded(gear, made[gear.name, count])) >= len(grids) - count, case
                assert score > best[count], case


# With seeds 553 and 554, a search with too few starts underrates the best split.
for seed in [*range(40), 553, 554]:
    print("seed", seed)
    rng = random.Random(seed)
    write_stock("stock.csv", rng)
    check(rng.randint(1, 3), rng.randint(1, 3), rng.choice([0, 2, 10, 30]))
