#!/usr/bin/env python3
"""Runs a large, lossy constellation through $PROGRAM, and checks its report against the input.

The arguments, which are optional, are the numbers of satellites, antennas and days.
"""
import sys
import time
from collections import defaultdict

from fleets import TURN, make_scenario, seconds, stamp, with_arrivals, with_patches
from program import run_program


def check_contacts(scenario, rows):
    passes = defaultdict(list)
    for each in scenario["passes"]:
        passes[each["antenna"], each["satellite"]].append(each)
    ready_at = defaultdict(int)
    for antenna, satellite, start, _, end, _ in rows:
        assert any(p["start"] <= start and end <= p["end"] for p in passes[antenna, satellite])
        assert seconds(start) >= ready_at[antenna], f"{antenna} is still turning at {start}"
        ready_at[antenna] = seconds(end) + TURN


def activations(scenario, schedule_rows):
    """Returns when each upload was activated, or the scenario's end if it wasn't."""
    assert len(schedule_rows) == len(scenario["uploads"])
    return [seconds(row[4] if row[2] == "activated" else scenario["end"]) for row in schedule_rows]


def check_gaps(scenario, schedule_rows, gap_rows):
    """A satellite's schedules follow one another, so it's uncovered while one of them is late."""
    end = seconds(scenario["end"])
    versions = defaultdict(list)
    for upload, since in zip(scenario["uploads"], activations(scenario, schedule_rows)):
        versions[upload["satellite"], upload["start"], upload["end"]].append(since)
    expected, reported = defaultdict(int), defaultdict(int)
    for (satellite, start, own_end), since in versions.items():
        late = min(*since, seconds(own_end), end) - seconds(start)
        if late > 0:
            expected[satellite] += late
    for satellite, start, _, end, _ in gap_rows:
        reported[satellite] += seconds(end) - seconds(start)
    assert reported == expected


def withdrawals(scenario):
    """Returns when each withdrawn upload was withdrawn, by position. Its revision is listed next."""
    return {
        at - 1: max(seconds(upload["ready"]), 0)
        for at, upload in enumerate(scenario["uploads"])
        if "replaces" in upload and upload["ready"] < scenario["end"]
    }


def check_outdated(scenario, schedule_rows, outdated_rows):
    since = activations(scenario, schedule_rows)
    expected = []
    for at, withdrawn in withdrawals(scenario).items():
        upload = scenario["uploads"][at]
        start = max(seconds(upload["start"]), since[at], withdrawn)
        end = min(seconds(upload["end"]), since[at + 1])
        if start < end:
            names = [upload["satellite"], upload["name"]]
            expected.append([*names, stamp(start), "to", stamp(end), f"{end - start}s"])
    assert outdated_rows == expected


def check_run(scenario):
    """Returns the share of the schedules that were activated, leaving out the withdrawn ones."""
    exit_code, (contacts, schedules, gaps, *outdated) = run_program(scenario)
    check_contacts(scenario, contacts)
    check_gaps(scenario, schedules, gaps)
    assert len(outdated) == any("replaces" in upload for upload in scenario["uploads"])
    for rows in outdated:
        check_outdated(scenario, schedules, rows)
    withdrawn = withdrawals(scenario)
    wanted = [row for at, row in enumerate(schedules) if at not in withdrawn]
    activated = sum(row[2] == "activated" for row in wanted)
    assert exit_code == (0 if activated == len(wanted) and not gaps else 1)
    print(f"{len(scenario['passes'])} passes, {activated} of {len(wanted)} activated")
    print(f"{len(contacts)} contacts, {len(gaps)} gaps")
    return activated / len(wanted)


def check_usual_fleets():
    assert check_run(make_scenario(200, 8, 2)) == 1, "there's antenna time for every upload"
    assert 0.8 < check_run(make_scenario(450, 1, 2)) < 1, "there's time for about nine in ten"
    week = with_arrivals(make_scenario(500, 20, 7))
    for scenario in (week, with_patches(week)):
        started = time.monotonic()
        assert check_run(scenario) > 0.99, "few arrive too late to send"
        assert time.monotonic() - started < 60, "a week of arrivals should run within a minute"


if sys.argv[1:]:
    check_run(make_scenario(*map(int, sys.argv[1:])))
else:
    check_usual_fleets()
