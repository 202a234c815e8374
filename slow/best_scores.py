#!/usr/bin/env python3
"""Works out test/best_scores.json again, which takes a minute or so. `git diff` shows any change.

Run it after changing the shops in test/shops.py, or how a chart is scored.
"""
import json
import os
import subprocess
import sys
import tempfile
from concurrent.futures import ThreadPoolExecutor
from pathlib import Path

PROJECT = Path(__file__).resolve().parent.parent
sys.path.insert(0, str(PROJECT / "test"))
import shops


def best_score(made, band_cost):
    # The program's chart only saves time, by showing that there's a score above this floor.
    floor = made.score - band_cost * made.bands - 1
    blocks = [block._asdict() for block in made.blocks]
    question = dict(blocks=blocks, rows=shops.ROWS, columns=shops.COLUMNS, band_cost=band_cost, floor=floor)
    best = int(subprocess.check_output("./solver", input=json.dumps(question), text=True))
    assert best > floor, "the solver missed the program's own layout"
    return best


def best_scores(fullest, trimmed):
    best = best_score(fullest, 0)
    return [best, best_score(trimmed, shops.band_cost(best))]


with tempfile.TemporaryDirectory() as folder:
    for source, name in [("src/main.stet", "program"), ("slow/best_score.stet", "solver")]:
        subprocess.run(["stet", "build", source, "-o", f"{folder}/{name}"], check=True, cwd=PROJECT)
    os.chdir(folder)
    os.environ["PROGRAM"] = "./program"
    fullest, trimmed = shops.make_charts(0), shops.make_charts(shops.MIN_GAIN)
    with ThreadPoolExecutor(os.cpu_count()) as pool:
        scores = pool.map(best_scores, fullest.values(), trimmed.values())
        lines = [f'  "{name}": {pair}' for name, pair in zip(fullest, scores)]

shops.BEST_SCORES.write_text("{\n" + ",\n".join(lines) + "\n}\n")
