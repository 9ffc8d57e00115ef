# Constellation schedule upload

`uplink` loads new schedules onto simulated satellites during their passes over ground antennas. It
books the antennas, works them all at once, and reassigns later contacts when a pass is lost. Then it
reports which schedules were activated and which periods were left uncovered.

## Running it

    stet build                                     # writes tmp/main
    tmp/main examples/lost-pass.json               # runs as fast as it can
    tmp/main --speed 1000 examples/lost-pass.json  # runs at 1,000 times real time

In that example wren loses its first pass. That leaves it one chance, so it takes the next pass from
lark, which has two. Kite can't be finished before it runs out. The report lists the contacts, and
then:

    Schedules activated: 3 of 3
    wren  day-8  activated at 2027-01-08T01:47:00Z
    lark  day-8  activated at 2027-01-08T02:36:30Z
    kite  day-8  activated at 2027-01-08T01:47:00Z

    Uncovered periods: 1
    kite  2027-01-08T01:00:00Z to 2027-01-08T01:47:00Z  2820s

A log goes to standard error, unless you pass `--quiet`. Ctrl-C prints the report so far. The exit
code is 0 if every schedule was activated and nothing is uncovered, 1 if not, 2 for bad input, and 3
if the report couldn't be written.

## The scenario

It's a JSON file, or `-` for standard input. Times are in RFC 3339, and each name is one word.

| Field | What it holds |
|-|-|
| `start`, `end` | The period to run and to report on |
| `link` | `block_bytes`; `exchange_seconds`, the time for one request and its reply; and `tries` (3 if left out), how many unanswered exchanges in a row lose a pass |
| `antennas` | For each, `name` and `turn_seconds` |
| `satellites` | For each, `name` and `covered_until`, the end of its current schedule |
| `passes` | For each, `satellite`, `antenna`, `start` and `end` |
| `uploads` | For each, `name`, `satellite`, the `start` and `end` of the time that it covers, and the text of its `instructions`. A satellite may have several |
| `faults` | Optional, and hidden from the planner. `loss_percent` of requests and of replies are dropped, as chosen by `seed`. Each of the `outages` has a `start` and an `end`, may name an `antenna` or a `satellite`, and `loses` either `"requests"` (if left out) or `"replies"` |

An upload takes one exchange for each block, and one more to activate it.

## What's proved

- An exchange begins only if it fits in what remains of its pass, and the antenna is free and has had
  its turning time (src/dish.stet). That the planner books only such time isn't proved. It's tested,
  and checked on every exchange: a bad booking would stop the program before anything was sent.
- Activation is asked for only once the satellite has confirmed every block, and a schedule counts as
  active only once the satellite has said so (src/transfer.stet). Cutting a schedule into blocks is
  only tested.
- Uploads are ranked by who runs out first, or by who has the fewest chances (src/priority.stet).
  Working out those times and counts, choosing between the two orders and booking by rank are only
  tested.
- A satellite's uncovered periods are exactly the times in the period when neither its current
  schedule nor one that it has confirmed as active applies (src/report.stet). Printing them is only
  tested.

## What's only tested

Generated fleets are run with noise and outages, and their radio traffic is audited against the
spec's rules (src/audit.tests). The antennas' tasks are run in many orders, and with lost and late
calls. Reading the scenario, the simulated satellites and the command line have example tests.

The planner is greedy, so it may leave a gap that a perfect plan would avoid. test/large.py tries
large fleets. A week of 500 satellites and 53,000 passes takes about 10 seconds, and two days of
2,000 satellites overloading five antennas take about 25.
