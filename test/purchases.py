#!/usr/bin/env python3
"""Checks $PROGRAM's pages for stocks whose sizes are shared out over several rows."""
from pathlib import Path

from checks import check
from pages import run, without_edition
from stocks import seeded, write_marked_copy, write_purchases
from stocks import write_mixed_stock, write_random_stock, write_whole_number_stock


def check_as_if_totaled(purchases, totals, *options):
    """Apart from its own lines and the edition, adding up is the same as typing the totals."""
    def outcome(path):
        summary = [line for line in run(path, *options) if not line.endswith(" owned in all")]
        pages = {page.name: page.read_text(encoding="utf-8") for page in Path("out").iterdir()}
        return summary, {name: without_edition(pages[name]) for name in pages}

    assert outcome(purchases) == outcome(totals)


def test_purchases_are_added_up():
    for write_stock in (write_random_stock, write_mixed_stock, write_whole_number_stock):
        for _, rng in seeded(write_stock, "totals.csv", 12):
            write_purchases("totals.csv", "stock.csv", rng)
            options = rng.randint(1, 8), rng.randint(1, 7), 2, rng.random() < 0.5, rng.choice([1, 3])
            check("stock.csv", *options)
            check_as_if_totaled("stock.csv", "totals.csv", *options)


def test_names_match_whatever_their_marks():
    for seed, rng in seeded(write_whole_number_stock, "totals.csv", 12):
        write_purchases("totals.csv", "purchases.csv", rng)
        write_marked_copy("purchases.csv", "stock.csv", rng)
        check("stock.csv", close_gaps=seed % 2 == 0)


test_purchases_are_added_up()
test_names_match_whatever_their_marks()
