#!/usr/bin/env python3
"""Times $PROGRAM on drawn fleets with long queues of schedules."""
import itertools
import random

from large import make_scenario, stamp
from speed import check_speed, hourly, overlapping, without_faults


def untidy(scenario, rng):
    """Adds a satellite that's never in view and some spare schedules, and shuffles the uploads."""
    unseen = {"name": "unseen", "covered_until": stamp(0)}
    ends = {each["name"]: each["covered_until"] for each in rng.sample(scenario["satellites"], 5)}
    uploads = scenario["uploads"] + [
        {"name": "extra", "satellite": name, "instructions": "x", "start": stamp(0), "end": end}
        for name, end in {**ends, "unseen": scenario["end"]}.items()
    ]
    rng.shuffle(uploads)
    return {**scenario, "satellites": [*scenario["satellites"], unseen], "uploads": uploads}


def check_drawn_fleets():
    """With time to spare, thousands of dropped blocks and overlaps don't each cost a whole plan."""
    rng = random.Random(3)
    for margin, cut in itertools.product((0, 1800), (hourly, dict)):
        satellites = rng.randrange(20, 100)
        days = rng.randrange(6000, 12000) // satellites // (24 if cut is hourly else 1)
        fleet = cut(make_scenario(satellites, satellites // 10, days))
        name = f"{len(fleet['uploads'])} uploads in {days} days, overlapping by {margin} s"
        check_speed(name, untidy(overlapping(fleet, margin), rng), without_faults(fleet), 60)


check_drawn_fleets()
