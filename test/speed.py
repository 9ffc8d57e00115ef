#!/usr/bin/env python3
"""Checks that a small change to a scenario doesn't make $PROGRAM take minutes over it."""
import itertools

from fleets import DAY, fast_link, hourly, make_scenario, never_lost, overlapping, without_faults
from program import (
    LOSS_FACTOR, OUTAGE_FACTOR, OVERLAP_FACTOR, PROBE_FACTOR, check_speed, run_program,
)


def check_outage():
    scenario = fast_link(["wren"], 15, [2 * DAY])
    lost = [["a", "wren", each["start"], "to", each["end"], "600s"] for each in scenario["passes"]]
    done = "2027-01-08T23:45:00.65Z"
    contacts = [*lost[:15], ["a", "wren", "2027-01-08T23:45:00Z", "to", done, "650ms"]]
    report = [contacts, [["wren", "v1", "activated", "at", done]], []]
    outcome = check_speed("an outage on a fast link", scenario, never_lost(scenario), OUTAGE_FACTOR)
    assert outcome == (0, report)


def check_probes():
    """A probe costs about what any exchange does, however many came before and whoever waits."""
    for satellites, days in itertools.product((["wren"], ["wren", "lark"]), (1, 50)):
        scenario = fast_link(satellites, 2, [(2 + day) * DAY for day in reversed(range(days))])
        scenario["antennas"][0]["turn_seconds"] = 0
        name = f"probes for {days} days of {satellites}"
        check_speed(name, scenario, never_lost(scenario), PROBE_FACTOR)


def check_long_queues():
    week, year = hourly(make_scenario(200, 8, 7)), make_scenario(10, 2, 365)
    for name, scenario in (("a week of hourly schedules", week), ("a year", year)):
        exit_code, _ = check_speed(name, scenario, without_faults(scenario), LOSS_FACTOR)
        assert exit_code == 0, "every schedule is sent in time"


def check_overlaps():
    week = without_faults(make_scenario(2000, 80, 7))
    outcome = check_speed("overlaps of a minute", overlapping(week, 60), week, OVERLAP_FACTOR)
    assert outcome == run_program(week)


check_outage()
check_probes()
check_long_queues()
check_overlaps()
