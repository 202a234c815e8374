#!/usr/bin/env python3
"""Checks $PROGRAM's pages with and without --close-gaps, for stocks whose sizes nearly meet."""
from checks import check
from pages import run, sections
from stocks import seeded, write_closed_copy, write_whole_number_stock


def check_as_if_typed(path, most_sheets=1):
    """Apart from the tags and the edition, the option is the same as typing the closed ranges."""
    def outcome(stock_path, close_gaps):
        summary = run(stock_path, 8, 7, 2, close_gaps, most_sheets)
        names = ["charts-metric", "charts-customary", "nothing-fits", "lost-coverage"]
        return summary, [section.split("<footer>")[0] for name in names for section in sections(name)]

    write_closed_copy(path, "closed.csv")
    assert outcome(path, True) == outcome("closed.csv", False)


for seed, _ in seeded(write_whole_number_stock, "stock.csv", 40):
    check("stock.csv")
    check("stock.csv", close_gaps=True)
    check_as_if_typed("stock.csv")
    if seed < 10:
        check("stock.csv", close_gaps=True, most_sheets=3)
        check_as_if_typed("stock.csv", most_sheets=3)
