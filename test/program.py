"""Runs and times $PROGRAM for the scripts."""
import json
import os
import subprocess

# Each factor is how many times as long as its plain run a run may take. It's two or three times
# what was measured, since the plain runs are short and noisy. The bugs that these guard against
# made runs from 50 to over 1,000 times as long.

# Measured at 2. Each probe of a lost pass is booked by itself, which an ordinary exchange isn't.
OUTAGE_FACTOR = 4
# Measured at up to 3, in runs of a fraction of a second.
PROBE_FACTOR = 10
# Measured at 1.5. Each activation that overlaps another schedule brings a partial plan.
OVERLAP_FACTOR = 5
# Measured at up to 23. Each pass that's lost or regained still brings a whole plan.
LOSS_FACTOR = 60


def run_program(scenario, timeout=None):
    """Returns the exit code, and the rows of each of the report's sections."""
    command = [os.environ["PROGRAM"], "--quiet", "-"]
    text = json.dumps(scenario)
    run = subprocess.run(command, input=text, capture_output=True, text=True, timeout=timeout)
    assert run.stderr == "", run.stderr
    return run.returncode, [
        [line.split() for line in section.splitlines()[1:]] for section in run.stdout.split("\n\n")
    ]


def timed(scenario):
    """Returns the seconds of processor time that a run takes, and its outcome."""
    before = os.times().children_user
    outcome = run_program(scenario, timeout=60)
    return os.times().children_user - before, outcome


def check_speed(name, scenario, plain, factor):
    """Compares the run with a plain one, so that the limit suits any machine."""
    usual, _ = timed(plain)
    taken, outcome = timed(scenario)
    print(f"{name}: {taken:.1f} s, against {usual:.1f} s")
    assert taken < factor * usual + 1, f"{name} is too slow"
    return outcome
