"""Stocks like a real shop's, and the score that NOTES.md gives their charts."""
import random
from collections import namedtuple
from pathlib import Path

from pages import FIXED, SYSTEMS, read_chart, read_stock, run, sections

SHOP_COUNT = 30
ROWS, COLUMNS, MIN_GAIN = 8, 7, 2  # These are the program's defaults.
BEST_SCORES = Path(__file__).resolve().parent / "best_scores.json"

# A maker's table for one measurement: where it begins, how far apart its sizes begin, and the most
# that each overlaps the next.
Table = namedtuple("Table", "unit start apart overlap")
METRIC = Table("cm", (150, 160), (5, 9), 5), Table("kg", (44, 55), (7, 12), 6)
CUSTOMARY = Table("in", (59, 63), (2, 3), 2), Table("lb", (95, 120), (15, 25), 14)
USUALLY_OWNED = {"XS": 2, "S": 5, "M": 8, "L": 6, "XL": 3}

# Whom a size fits, in whole steps, and how well it's stocked.
Block = namedtuple("Block", "top bottom left right depth")

# A chart that the program made. `score` leaves out the cost of its `bands`.
Made = namedtuple("Made", "blocks score bands")


def write_stock(path):
    """Each shop is a kind of gear, with five narrow, overlapping sizes from each of five makers."""
    rng = random.Random(1)

    def between(low, high):
        return low + int(rng.random() * (high - low + 1))  # Python keeps only random() repeatable.

    def ranges(table):
        low = between(*table.start)
        for _ in USUALLY_OWNED:
            next_low = low + between(*table.apart)
            yield f"{low}-{next_low + between(0, table.overlap)} {table.unit}"
            low = next_low

    lines = [",".join(FIXED + ["Height", "Weight"])]
    for shop in range(SHOP_COUNT):
        for maker, tables in enumerate(3 * [METRIC] + 2 * [CUSTOMARY]):
            for (size, usual), height, weight in zip(USUALLY_OWNED.items(), *map(ranges, tables)):
                owned = usual + between(-2, 4)
                lines.append(f"Shop {shop},Maker {maker},Suit,{size},{owned},{height},{weight}")
    Path(path).write_text("\n".join(lines))


def measure(gear, system, chart):
    down, across = gear.row.scale(system).step, gear.column.scale(system).step
    most_owned = max(item.owned for item in gear.items)
    blocks = {
        item.name: Block(
            -(-item.row.low // down),
            item.row.high // down,
            -(-item.column.low // across),
            item.column.high // across,
            -(-100 * item.owned // most_owned),
        )
        for item in gear.in_stock()
    }
    score = 0
    for (row, column), names in chart.cells.items():
        area = ((row.high + 1 - row.low) // down) * ((column.high + 1 - column.low) // across)
        score += area * (200 + sum(blocks[name].depth for name in names)) if names else 0
    return Made(list(blocks.values()), score, len(chart.rows) + len(chart.columns))


def make_charts(min_gain):
    """Runs the program, and returns each shop's chart in each system, by a name for the two."""
    write_stock("shops.csv")
    run("shops.csv", ROWS, COLUMNS, min_gain)
    return {
        f"{gear.name}, {system}": measure(gear, system, read_chart(gear, system, section))
        for system in SYSTEMS
        for gear, section in zip(read_stock("shops.csv"), sections("charts-" + system), strict=True)
    }


def band_cost(fullest_score):
    return fullest_score * MIN_GAIN // 100
