"""Builds the scenarios that the scripts run. Times are in seconds from START."""
import random
from datetime import datetime, timedelta

START = datetime(2027, 1, 8)
TIME_FORMAT = "%Y-%m-%dT%H:%M:%SZ"
DAY, ORBIT, TURN = 86400, 5700, 45


def stamp(second):
    return (START + timedelta(seconds=second)).strftime(TIME_FORMAT)


def seconds(text):
    return int((datetime.strptime(text, TIME_FORMAT) - START).total_seconds())


def times(start, length):
    return {"start": stamp(start), "end": stamp(start + length)}


def make_scenario(satellite_count, antenna_count, days):
    """Daily schedules, a pass on each orbit, 3% loss, and an outage on each antenna."""
    end = days * DAY
    rng = random.Random(1)
    antennas = [f"a{n}" for n in range(antenna_count)]
    satellites, passes, uploads = [], [], []
    for name in (f"s{n}" for n in range(satellite_count)):
        runs_out = rng.randrange(ORBIT, DAY)
        satellites.append({"name": name, "covered_until": stamp(runs_out)})
        for start in range(rng.randrange(ORBIT), end, ORBIT):
            window = times(start, rng.randrange(120, 600))
            passes.append({"satellite": name, "antenna": rng.choice(antennas), **window})
        for day in range(days):
            covers = times(runs_out + day * DAY, DAY)
            text = "x" * rng.randrange(1000, 4000)
            uploads.append({"name": f"day{day}", "satellite": name, "instructions": text, **covers})
    outages = [{"antenna": name, **times(rng.randrange(end), 7200)} for name in antennas]
    return {
        **times(0, end),
        "link": {"block_bytes": 64, "exchange_seconds": 3},
        "antennas": [{"name": name, "turn_seconds": TURN} for name in antennas],
        "satellites": satellites,
        "passes": passes,
        "uploads": uploads,
        "faults": {"loss_percent": 3, "outages": outages},
    }


def with_arrivals(scenario):
    """Has each schedule arrive in the day before it starts, and revises one in four."""
    rng = random.Random(2)
    uploads = []
    for upload in scenario["uploads"]:
        ready = seconds(upload["start"]) - rng.randrange(ORBIT, DAY)
        uploads.append({**upload, "ready": stamp(ready)})
        if rng.randrange(4) == 0:
            revision = {"name": upload["name"] + "b", "replaces": upload["name"]}
            uploads.append({**upload, **revision, "ready": stamp(ready + rng.randrange(DAY))})
    return {**scenario, "uploads": uploads}


def with_patches(scenario):
    """Makes each revision a patch that changes the end of its schedule."""
    uploads = [
        {**upload, "patch": True, "instructions": upload["instructions"][:-200] + "y" * 100}
        if "replaces" in upload
        else upload
        for upload in scenario["uploads"]
    ]
    return {**scenario, "uploads": uploads}


def without_faults(scenario):
    return {**scenario, "faults": {}}


def hourly(scenario):
    """Cuts each day's schedule into 24."""
    uploads = [
        {
            **upload,
            **times(seconds(upload["start"]) + 3600 * hour, 3600),
            "name": f"{upload['name']}-{hour}",
            "instructions": "x" * (len(upload["instructions"]) // 24),
        }
        for upload in scenario["uploads"]
        for hour in range(24)
    ]
    return {**scenario, "uploads": uploads}


def overlapping(scenario, margin):
    uploads = [
        {**each, "end": stamp(seconds(each["end"]) + margin)} for each in scenario["uploads"]
    ]
    return {**scenario, "uploads": uploads}


def untidy(scenario, rng):
    """Adds a satellite that's never in view and some spare schedules, and shuffles the uploads."""
    unseen = {"name": "unseen", "covered_until": stamp(0)}
    ends = {each["name"]: each["covered_until"] for each in rng.sample(scenario["satellites"], 5)}
    uploads = scenario["uploads"] + [
        {"name": "extra", "satellite": name, "instructions": "x", "start": stamp(0), "end": end}
        for name, end in {**ends, "unseen": scenario["end"]}.items()
    ]
    rng.shuffle(uploads)
    return {**scenario, "satellites": [*scenario["satellites"], unseen], "uploads": uploads}


def fast_link(satellites, lost_passes, schedule_starts):
    """Each satellite loses some passes to an outage, and then has a good one."""
    return {
        **times(0, 2 * DAY),
        "link": {"block_bytes": 1, "exchange_seconds": 0.01},
        "antennas": [{"name": "a", "turn_seconds": 20}],
        "satellites": [{"name": name, "covered_until": stamp(2 * DAY)} for name in satellites],
        "passes": [
            {"satellite": name, "antenna": "a", **times(orbit * ORBIT, 600)}
            for name in satellites
            for orbit in range(lost_passes + 1)
        ],
        "uploads": [
            {"name": f"v{n}", "satellite": name, "instructions": "x" * 64, **times(start, DAY)}
            for name in satellites
            for n, start in enumerate(schedule_starts, 1)
        ],
        "faults": {"outages": [times(0, lost_passes * ORBIT)]},
    }


def never_lost(scenario):
    """Fills the same passes with ordinary exchanges, in place of probes of a lost pass."""
    upload = {**scenario["uploads"][0], "instructions": "x" * 59_000}
    return {**scenario, "link": {**scenario["link"], "tries": 1_000_000}, "uploads": [upload]}
