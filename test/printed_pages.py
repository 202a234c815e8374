#!/usr/bin/env python3
"""Reads back $PROGRAM's pages for the example and for random stocks, and checks them."""
from pathlib import Path

from checks import check
from pages import run, sections, without_edition
from stocks import seeded, write_mixed_stock, write_random_stock, write_tied_stock

EXAMPLE = Path(__file__).resolve().parent.parent / "example" / "stock.csv"


def test_the_example():
    check(EXAMPLE)
    check(EXAMPLE, most_sheets=3)


def test_sheets_change_only_the_charts():
    def outcome(most_sheets):
        run(EXAMPLE, 2, 2, 2, most_sheets=most_sheets)
        return [without_edition(section) for section in sections("rack-tags") + sections("nothing-fits")]

    assert outcome(1) == outcome(4)


def test_random_stocks_and_options():
    for write_stock in (write_random_stock, write_mixed_stock):
        for _, rng in seeded(write_stock, "stock.csv", 40):
            check("stock.csv", rng.randint(1, 9), rng.randint(1, 9), rng.choice([0, 2, 20]))
            limits = rng.randint(1, 5), rng.randint(1, 5), rng.choice([0, 2, 20, 100])
            check("stock.csv", *limits, most_sheets=rng.choice([2, 3, 99]))


def test_ties():
    for seed, _ in seeded(write_tied_stock, "stock.csv", 30):
        check("stock.csv", 9, 9, 0, most_sheets=1 + seed % 2)


test_the_example()
test_sheets_change_only_the_charts()
test_random_stocks_and_options()
test_ties()
