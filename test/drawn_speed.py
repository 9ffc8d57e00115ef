#!/usr/bin/env python3
"""Times $PROGRAM on drawn fleets with long queues of schedules.

It's apart from speed.py so that each takes under a minute.
"""
import itertools
import random

from fleets import hourly, make_scenario, overlapping, untidy, without_faults
from program import LOSS_FACTOR, check_speed


def check_drawn_fleets():
    """With time to spare, thousands of dropped blocks and overlaps don't each cost a whole plan."""
    rng = random.Random(3)
    for margin, is_hourly in itertools.product((0, 1800), (True, False)):
        satellites = rng.randrange(20, 100)
        days = rng.randrange(6000, 12000) // satellites // (24 if is_hourly else 1)
        fleet = make_scenario(satellites, satellites // 10, days)
        if is_hourly:
            fleet = hourly(fleet)
        name = f"{len(fleet['uploads'])} uploads in {days} days, overlapping by {margin} s"
        scenario = untidy(overlapping(fleet, margin), rng)
        check_speed(name, scenario, without_faults(fleet), LOSS_FACTOR)


check_drawn_fleets()
