"""Writes random stock files, and copies of them that say the same thing in another way."""
import csv
import math
import random
from decimal import Decimal
from pathlib import Path

from pages import FIXED, MARKS, UNITS, Span, closed, read_stock, written_range


def seeded(write_stock, path, count):
    """Writes each seed's stock in turn, and yields the seed and its generator.

    It prints which one it's at, so that a failure can be repeated.
    """
    for seed in range(count):
        print(write_stock.__name__, "seed", seed)
        rng = random.Random(seed)
        write_stock(path, rng)
        yield seed, rng


def random_range(rng, choices):
    unit, least, most = rng.choice(choices)
    low = rng.randint(least, most) + rng.choice([0, 0, 0.5, 0.125])
    return f"{low}-{low + rng.randint(3, most // 4)} {unit}"


def write_random_stock(path, rng):
    lines = [",".join(FIXED + [rng.choice(["height", "chest"]), "weight"])]
    for size in range(rng.randint(1, 8)):
        length = random_range(rng, [("cm", 150, 180), ("in", 59, 71)])
        weight = random_range(rng, [("kg", 50, 80), ("lb", 110, 180), ("lb", 0, 180)])
        lines.append(f"Suits,A&B,<Wave>,{size},{rng.randint(0, 4)},{length},{weight}")
    Path(path).write_text("\n".join(lines))


# Where a range may begin, in each unit that a maker may use.
LENGTHS = [
    ("mm", 1400, 1900),
    ("cm", 140, 190),
    ("m", "1.4", "1.9"),
    ("in", 55, 75),
    ("ft", "4.5", "6.5"),
    ("feet and inches", 55, 75),
]
WEIGHTS = [("kg", 40, 90), ("lb", 90, 200)]
MEASUREMENTS = {
    "Height": LENGTHS,
    "Weight": WEIGHTS,
    "Chest": LENGTHS,
    "Load & <pack>": WEIGHTS,
    "Seated height": LENGTHS,
}


def mixed_range(rng, units, is_sliver):
    """Most ends are on a coarse grid, so that sizes often touch. The rest have three decimals."""
    unit, least, most = rng.choice(units)
    grain = (Decimal(most) - Decimal(least)) / 10
    low = Decimal(least) + grain * rng.randint(0, 10)
    if rng.random() < 0.3:
        low += grain * rng.randint(0, 999) / 1000
    low = round(low, 3)
    high = low + (Decimal(rng.randint(1, 9)) / 1000 if is_sliver else grain * rng.randint(1, 4))
    if not is_sliver and rng.random() < 0.05:
        low = Decimal(0)
    if unit == "ft":  # Feet have to be whole.
        low, high = math.floor(low), math.ceil(high)
    if unit == "feet and inches":
        form = rng.choice(["{}'{}\"-{}'{}\"", "{} ft {} in to {} ft {} in"])
        return form.format(*divmod(low, 12), *divmod(high, 12))
    return rng.choice([f"{low}-{high} {unit}", f"{low} {unit} to {high} {unit}"])


def write_mixed_stock(path, rng):
    """Several kinds of gear with their rows shuffled. Some have nothing owned, or only slivers."""
    lines = []
    for gear in ["Suits", "Packs & <Bags>", "Snowshoes"][: rng.randint(2, 3)]:
        measured = rng.sample(list(MEASUREMENTS), 2)
        most_owned, sliver_share = rng.choice([(0, 0), (3, 1)] + 3 * [(3, 0.1), (12, 0)])
        for size in range(rng.choice([1, 3, 10, 30])):
            line = dict(gear=gear, maker=f"Maker {size % 5}", model="Wave, II", size=size)
            line["owned"] = rng.randint(0, most_owned)
            for name in measured:
                line[name] = mixed_range(rng, MEASUREMENTS[name], rng.random() < sliver_share)
            lines.append(line)
    rng.shuffle(lines)
    write_lines(path, rng.sample(list(MEASUREMENTS), len(MEASUREMENTS)), lines)


def write_lines(path, measured, lines):
    with open(path, "w", newline="", encoding="utf-8") as file:
        writer = csv.DictWriter(file, FIXED + measured)
        writer.writeheader()
        writer.writerows(lines)


def typed(span, units):
    """Writes each end in the first of the units that gives it exactly. Feet have to be whole."""
    def end(amount):
        unit = next(u for u in units if amount * (1 if u == "ft" else 1000) % UNITS[u] == 0)
        return f"{Decimal(amount) / UNITS[unit]} {unit}"

    return f"{end(span.low)}-{end(span.high)}"


def near_whole_range(rng, unit, least):
    """Most begin one unit after another could end. The rest miss that, by a hair or by a unit."""
    def nudge():
        return rng.choice([0] * 30 + [-1000, -500, -1, 1, 500, 1000]) * UNITS[unit] // 1000

    low = least + 4 * rng.randint(0, 4)
    high = low + rng.choice([3, 3, 3, 7])
    span = Span(low * UNITS[unit] + nudge(), high * UNITS[unit] + nudge())
    same_kind = [unit] if unit in ("kg", "lb") else ["mm", "cm", "m", "in", "ft"]
    return typed(span, rng.sample(same_kind, len(same_kind)))


def write_whole_number_stock(path, rng):
    """The kinds of gear share their models' names. One end is 127 cm, which is also 50 in."""
    lines = []
    for gear in ["Suits", "Packs", "Vests"]:
        systems = rng.choice([[0], [1], [0, 1]])
        for size in range(rng.choice([2, 5, 12])):
            maker, model = rng.choice([("A", "B C"), ("a", "b c"), ("A B", "C"), ("D", "C")])
            line = dict(gear=gear, maker=maker, model=model, size=size, owned=rng.randint(0, 2))
            line["Height"] = near_whole_range(rng, *[("cm", 120), ("in", 43)][rng.choice(systems)])
            line["Weight"] = near_whole_range(rng, *[("kg", 20), ("lb", 50)][rng.choice(systems)])
            lines.append(line)
    rng.shuffle(lines)
    write_lines(path, ["Height", "Weight"], lines)


def write_tied_stock(path, rng):
    """The sizes are equally well stocked, and their ends are on a small grid, so many are tied."""
    def on_grid(unit, least):
        low = least + 2 * rng.randint(0, 3)
        return f"{low}-{low + 2 * rng.randint(1, 6)} {unit}"

    height, weight = rng.choice([(("cm", 160), ("kg", 60)), (("in", 60), ("lb", 130))])
    size = dict(gear="Suits", maker="A", model="B", owned=2)
    lines = [size | dict(size=n, Height=on_grid(*height), Weight=on_grid(*weight)) for n in range(12)]
    write_lines(path, ["Height", "Weight"], lines)


def write_closed_copy(path, copy):
    lines = list(csv.DictReader(Path(path).read_text().splitlines()))
    sizes = {gear.name: iter(closed(gear).items) for gear in read_stock(path)}
    for line in lines:
        item = next(sizes[line["gear"]])
        line.update(Height=typed(item.row, ["cm", "in"]), Weight=typed(item.column, ["kg", "lb"]))
    write_lines(copy, ["Height", "Weight"], lines)


def retyped(line, rng):
    """Returns the same size, with its names and ranges written another way."""
    other = dict(line)
    for name, cell in line.items():
        if name in FIXED[:4]:
            other[name] = rng.choice([cell, cell.upper(), cell.lower(), f" {cell}".replace(" ", "  ")])
        elif cell and name not in FIXED and not cell.endswith(("kg", "lb")):
            other[name] = rng.choice([cell, typed(written_range(cell), ["mm", "in", "ft"])])
    return other


def with_other_marks(name, rng):
    return "".join(rng.choice(next((group for group in MARKS if c in group), c)) for c in name)


def write_marked_copy(path, copy, rng):
    """Gives every name one mark from each group, which each row types in its own way."""
    reader = csv.DictReader(Path(path).read_text().splitlines())
    lines = [
        line | {name: with_other_marks(line[name].strip() + "'s-\"X", rng) for name in FIXED[:4]}
        for line in reader
    ]
    write_lines(copy, reader.fieldnames[len(FIXED) :], lines)


def write_purchases(path, copy, rng):
    """Shares each size's count out over up to four rows. The further ones go anywhere below."""
    reader = csv.DictReader(Path(path).read_text().splitlines())
    lines = list(reader)
    for at in reversed(range(len(lines))):
        for _ in range(rng.randint(0, 3)):
            bought = rng.randint(0, int(lines[at]["owned"]))
            lines[at]["owned"] = int(lines[at]["owned"]) - bought
            lines.insert(rng.randint(at + 1, len(lines)), retyped(lines[at], rng) | {"owned": bought})
    write_lines(copy, reader.fieldnames[len(FIXED) :], lines)
