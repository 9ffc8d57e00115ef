#!/usr/bin/env python3
"""Checks that a small change to a scenario doesn't make $PROGRAM take minutes over it."""
import itertools
import os

from large import DAY, ORBIT, make_scenario, run_program, seconds, stamp, times


def timed(scenario):
    """Returns the seconds of processor time that a run takes, and its outcome."""
    before = os.times().children_user
    outcome = run_program(scenario, timeout=60)
    return os.times().children_user - before, outcome


def check_speed(name, scenario, plain, factor):
    """Compares the run with a plain one, so that the limit suits any machine."""
    usual, _ = timed(plain)
    taken, outcome = timed(scenario)
    print(f"{name}: {taken:.1f} s, against {usual:.1f} s")
    assert taken < factor * usual + 1, f"{name} is too slow"
    return outcome


def fast_link(satellites, lost_passes, schedule_starts):
    """Each satellite loses some passes to an outage, and then has a good one."""
    return {
        **times(0, 2 * DAY),
        "link": {"block_bytes": 1, "exchange_seconds": 0.01},
        "antennas": [{"name": "a", "turn_seconds": 20}],
        "satellites": [{"name": name, "covered_until": stamp(2 * DAY)} for name in satellites],
        "passes": [
            {"satellite": name, "antenna": "a", **times(orbit * ORBIT, 600)}
            for name in satellites
            for orbit in range(lost_passes + 1)
        ],
        "uploads": [
            {"name": f"v{n}", "satellite": name, "instructions": "x" * 64, **times(start, DAY)}
            for name in satellites
            for n, start in enumerate(schedule_starts, 1)
        ],
        "faults": {"outages": [times(0, lost_passes * ORBIT)]},
    }


def never_lost(scenario):
    """Fills the same passes with ordinary exchanges, in place of tries on a lost pass."""
    upload = {**scenario["uploads"][0], "instructions": "x" * 59_000}
    return {**scenario, "link": {**scenario["link"], "tries": 1_000_000}, "uploads": [upload]}


def check_outage():
    scenario = fast_link(["wren"], 15, [2 * DAY])
    lost = [["a", "wren", each["start"], "to", each["end"], "600s"] for each in scenario["passes"]]
    done = "2027-01-08T23:45:00.65Z"
    contacts = [*lost[:15], ["a", "wren", "2027-01-08T23:45:00Z", "to", done, "650ms"]]
    report = [contacts, [["wren", "v1", "activated", "at", done]], []]
    assert check_speed("an outage on a fast link", scenario, never_lost(scenario), 4) == (0, report)


def check_tries():
    """A try costs about what any exchange does, however many came before it and whoever waits."""
    for satellites, days in itertools.product((["wren"], ["wren", "lark"]), (1, 50)):
        scenario = fast_link(satellites, 2, [(2 + day) * DAY for day in reversed(range(days))])
        scenario["antennas"][0]["turn_seconds"] = 0
        check_speed(f"tries for {days} days of {satellites}", scenario, never_lost(scenario), 10)


def without_faults(scenario):
    return {**scenario, "faults": {}}


def hourly(scenario):
    """Cuts each day's schedule into 24."""
    uploads = [
        {
            **upload,
            **times(seconds(upload["start"]) + 3600 * hour, 3600),
            "name": f"{upload['name']}-{hour}",
            "instructions": "x" * (len(upload["instructions"]) // 24),
        }
        for upload in scenario["uploads"]
        for hour in range(24)
    ]
    return {**scenario, "uploads": uploads}


def overlapping(scenario, margin):
    uploads = [
        {**each, "end": stamp(seconds(each["end"]) + margin)} for each in scenario["uploads"]
    ]
    return {**scenario, "uploads": uploads}


def check_long_queues():
    week, year = hourly(make_scenario(200, 8, 7)), make_scenario(10, 2, 365)
    for name, scenario in (("a week of hourly schedules", week), ("a year", year)):
        exit_code, _ = check_speed(name, scenario, without_faults(scenario), 60)
        assert exit_code == 0, "every schedule is sent in time"


def check_overlaps():
    week = without_faults(make_scenario(2000, 80, 7))
    assert check_speed("overlaps of a minute", overlapping(week, 60), week, 5) == run_program(week)


if __name__ == "__main__":
    check_outage()
    check_tries()
    check_long_queues()
    check_overlaps()
