#!/usr/bin/env python3
"""Compares the charts that $PROGRAM makes for stocks like a real shop's with the best there are.

best_scores.json has each chart's best score with no minimum gain, and with the default one.
slow/best_scores.py works those out exactly.
"""
import json

import shops

best_scores = json.loads(shops.BEST_SCORES.read_text())
fullest, trimmed = shops.make_charts(0), shops.make_charts(shops.MIN_GAIN)
assert list(best_scores) == list(fullest)

misses = []
for name, (best_fullest, best_trimmed) in best_scores.items():
    for made, band_cost, best in [
        (fullest[name], 0, best_fullest),
        (trimmed[name], shops.band_cost(best_fullest), best_trimmed),
    ]:
        score = made.score - band_cost * made.bands
        assert score <= best, f"{name}: best_scores.json is out of date"
        if score < best:
            misses.append(f"{name}: {score} of {best}, at {band_cost} a band")

assert not misses, "\n".join(["the search missed the best layout", *misses])
