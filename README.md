# Constellation schedule upload

Each satellite in a fleet needs its next schedule of instructions before its current one ends. But
it can be reached only during short passes over ground antennas, and an antenna serves one satellite
at a time.

`uplink` tries out a fleet's uploads on simulated satellites. You give it the passes and the new
schedules. It books the antennas, works them all at once, and reassigns later contacts when a pass
is lost. Then it reports which schedules were activated, and when any satellite was left without
instructions.

This page has [an example](#running-it), [the input](#the-scenario) and [the report](#the-report).
It then says [what's proved](#whats-proved), [what's only tested](#whats-only-tested), and where the
planner has [limits](#limits). NOTES.md has the finer rules.

## Running it

Save this scenario as fleet.json. Two satellites share one antenna, and the link is down for the
first half hour.

```json
{
  "start": "2027-01-08T00:00:00Z",
  "end": "2027-01-08T06:00:00Z",
  "link": { "block_bytes": 16, "exchange_seconds": 30 },
  "antennas": [{ "name": "troll", "turn_seconds": 90 }],
  "satellites": [
    { "name": "wren", "covered_until": "2027-01-08T04:00:00Z" },
    { "name": "lark", "covered_until": "2027-01-08T03:00:00Z" }
  ],
  "passes": [
    { "satellite": "wren", "antenna": "troll",
      "start": "2027-01-08T00:10:00Z", "end": "2027-01-08T00:12:00Z" },
    { "satellite": "wren", "antenna": "troll",
      "start": "2027-01-08T01:45:00Z", "end": "2027-01-08T01:47:00Z" },
    { "satellite": "lark", "antenna": "troll",
      "start": "2027-01-08T01:45:00Z", "end": "2027-01-08T01:47:00Z" },
    { "satellite": "lark", "antenna": "troll",
      "start": "2027-01-08T02:35:00Z", "end": "2027-01-08T02:37:00Z" }
  ],
  "uploads": [
    { "name": "day-8", "satellite": "wren", "instructions": "04:20 image Oslo",
      "start": "2027-01-08T04:00:00Z", "end": "2027-01-08T12:00:00Z" },
    { "name": "day-8", "satellite": "lark", "instructions": "05:00 calibrate; 07:40 charge",
      "start": "2027-01-08T03:00:00Z", "end": "2027-01-08T12:00:00Z" }
  ],
  "faults": {
    "outages": [{ "start": "2027-01-08T00:00:00Z", "end": "2027-01-08T00:30:00Z" }]
  }
}
```

Build the program, which writes it to tmp/main, and run it:

```sh
stet build
tmp/main --quiet fleet.json
```

It prints this report:

```text
Contacts: 3
troll  wren  2027-01-08T00:10:00Z to 2027-01-08T00:12:00Z  120s
troll  wren  2027-01-08T01:45:00Z to 2027-01-08T01:46:00Z  60s
troll  lark  2027-01-08T02:35:00Z to 2027-01-08T02:36:30Z  90s

Schedules activated: 2 of 2
wren  day-8  activated at 2027-01-08T01:46:00Z
lark  day-8  activated at 2027-01-08T02:36:30Z

Uncovered periods: 0
```

Wren loses its first pass to the outage, which leaves it just one more. So it gets the antenna at
01:45, though lark runs out sooner, and lark uses its own second pass. Both are activated in time.

Without `--quiet`, a log of the run goes to standard error. A run goes as fast as it can, unless you
set its pace: `--speed 1000` is 1,000 times real time. There are two more scenarios to try.
examples/lost-pass.json leaves a satellite uncovered, and examples/revisions.json replaces a
schedule during the run.

## The scenario

A scenario is a JSON file, or `-` for standard input. Times are in RFC 3339, and each name is one
word.

| Field | What it holds |
|-|-|
| `start`, `end` | The period to run and to report on |
| `link` | `block_bytes`; `exchange_seconds`, the time for one request and its reply; and `tries` (3 if left out), how many unanswered exchanges in a row lose a pass. One that ends in silence, with no room for another exchange, is lost too |
| `antennas` | For each, `name` and `turn_seconds` |
| `satellites` | For each, `name` and `covered_until`, the end of its current schedule |
| `passes` | For each, `satellite`, `antenna`, `start` and `end` |
| `uploads` | For each, `name`, `satellite`, the `start` and `end` of the time that it covers, and the text of its `instructions`. A satellite may have several. `ready`, `replaces` and `patch` are optional |
| `faults` | Optional, and hidden from the planner. `loss_percent` of requests and of replies are dropped, as chosen by `seed`. Each of the `outages` has a `start` and an `end`, may name an `antenna` or a `satellite`, and `loses` either `"requests"` (if left out) or `"replies"` |

An upload takes one exchange for each block, and one more to activate it.

`ready` is when an upload arrives, which brings a new plan. If that's left out or before the
scenario's start, it's that start. At or after the scenario's end, the upload never arrives, and is
reported as not activated.

`replaces` makes an upload a revision. It names another upload of the same satellite, listed
anywhere, which is withdrawn when the revision arrives. A withdrawn upload is reported as
`withdrawn at TIME`, unless it's active or unconfirmed. Revisions may form a chain, but not a
circle, and no two may replace the same upload. A revision can't be ready earlier, start later or
end sooner than the upload that it names.

`patch` is `true` or `false`, and `false` if it's left out or null. Only a revision can be a patch.
It shares its leading blocks with the upload that it names, up to the first that differs in its
bytes or its length. That upload needn't be active, and may be a patch itself. The satellite reuses
the shared blocks that it has confirmed, so the patch takes one exchange for each of the rest, and
one to activate. The report counts the reused blocks as confirmed from the patch's arrival.

## The report

The report has up to four sections.

- **Contacts** lists each stretch of time that an antenna spent on a pass.
- **Schedules activated** gives each upload's outcome. It's *activated*, *not activated*,
  *withdrawn* or *unconfirmed*. The last means that its activation was never answered, so its time
  counts as uncovered, though the satellite may be running it.
- **Uncovered periods** lists the times when a satellite had no confirmed instructions.
- **Outdated periods** is there only if some upload is a revision, and lists the times when a
  satellite followed a withdrawn schedule. A withdrawn upload that's confirmed active is outdated
  from the latest of its start, activation and withdrawal. That lasts until the earliest of its end,
  the scenario's end, and the reported activation of any later version.

The exit code is 0 if nothing is uncovered and every schedule that wasn't withdrawn is active, and 1
if not. Outdated periods don't affect it. It's 2 for bad input, and 3 if the report couldn't be
written.

Ctrl-C prints the report so far, in which a revision that hasn't yet arrived has withdrawn nothing.

## Terms

- An *exchange* is one request to a satellite, and the wait for its reply.
- A *booking* is part of a pass that's set aside for one upload.
- A *plan* makes the bookings for the rest of the run, and is made again when something changes. A
  *whole* plan books every upload afresh. In a fleet with more than 500 uploads on time, a dropped
  block or an overlap may bring only a *partial* plan, in which most of them keep their bookings.
- An upload is *due* when its satellite would run out without it, counting every schedule that's
  confirmed as active. It's *late* if the plan doesn't have it active by then.
- An upload is *spare* if all of its remaining time is already covered, so that it's never due.
- A *chance* is a pass, not lost or over, with room for an exchange before the upload is due.
- A *planned gap* runs from when an upload is due to its planned activation, or to its own end if it
  isn't booked. It counts just the time in the scenario's period that neither the satellite's
  current schedule nor a confirmed active one covers.
- A *probe* is one exchange on a lost pass, to see whether its link has come back.

## What's proved

The proofs cover what the ground decides, and the periods in its report. `stet prove` checks them.
The steps around them are [only tested](#whats-only-tested).

**Antennas and passes** (src/dish.stet, src/timetable.stet, src/mission.stet)

- An exchange begins only if it fits in what remains of its pass, and the antenna is free and has
  had its turning time.
- No two bookings hold an antenna or a satellite at once, or cut into a turn.
- A booking that's still in the plan when its time comes is started, and the antenna never refuses
  one of its exchanges.

**Activation** (src/transfer.stet, src/mission.stet)

- An upload's blocks are its whole schedule, in order. The block that's sent is always the first
  that isn't confirmed, and it goes on a pass of that upload's satellite.
- Activation is asked for only once the satellite has confirmed every block.
- A block that was sent and confirmed stays confirmed, unless the satellite refuses the activation.
- A schedule counts as active just when the satellite answers that it is, and then for good.

**Arrivals and revisions** (src/scenario.stet, src/mission.stet)

- No exchange begins for an upload before it arrives or once it's withdrawn, not even a probe.
- No arrival is skipped.
- Once a version has arrived, no exchange begins for an older one. This relies on the scenario's
  being refused if a revision is ready earlier than the upload that it replaces.

**Patches** (src/transfer.stet, src/mission.stet, src/fleet.stet)

- A patch reuses a block only if the satellite has confirmed the same bytes in the same place, for
  the upload that they're copied from.
- Reuse stops only at a block that differs or isn't confirmed.
- On a simulated satellite, sending or activating one upload changes no other, so a patch leaves the
  running schedule intact.

**Who gets a scarce antenna** (src/scenario.stet, src/priority.stet, src/choice.stet,
src/planner.stet, src/timetable.stet, src/mission_plan.stet)

These rules are about the uploads that a plan takes in.

- In each plan, an upload chooses its time before any less urgent one is booked. The most urgent is
  the one that's due first. Once any pass has been lost, it's the one with the fewest chances.
- A spare upload chooses last, and changes no booking of one that's due.
- An upload that's on time is never made late by a later choice in the same plan.
- A late upload is made later, or loses its bookings, only if another's planned gap shrinks by more
  than its own grows.
- When a late upload looks up who holds the antenna during one of its passes, the list leaves out no
  upload that's booked within a turn of that time.
- An upload is booked for all the exchanges that it asks for, or none.
- A search for free time finds the earliest. An upload's choice never leaves it unbooked, or later
  past its due time, where one free stretch of a pass would do better.
- Nor does a finished plan leave an upload that's due late or unbooked, if one free stretch of a
  pass would finish it sooner. To that end the late and unbooked ones choose again, which makes no
  upload later.

These rules don't promise that a booking adds any cover. See [Limits](#limits).

**The report** (src/report.stet)

- A satellite's uncovered periods are exactly the times in the scenario's period when neither its
  current schedule nor one that it has confirmed as active applies.
- An upload's outdated period is exactly the part of its time, inside the scenario's period, when
  it's withdrawn and confirmed as active, and no later version is confirmed as active.
- A run counts as a success only if every schedule is active or withdrawn, and no satellite runs
  out.

## What's only tested

`stet test --scripts` runs the tests. They cover these jobs, which no proof does.

- **Input and output.** Reading the scenario, refusing a bad one, printing the report and choosing
  the exit code are only tested. So is finding an upload's later versions, for its outdated period.
- **The run.** Only tests show that a run keeps going to its end, that each reply gets from the
  radio to its upload, and that the finished plan is the one that's carried out.
- **The simulated satellites.** They and their checksum are only tested, but for the one rule about
  them under Patches above.
- **Patches.** Only tests show that an activated patch gives the satellite exactly the revision's
  instructions, and that plans book just the blocks that aren't reused, and the activation. They
  also show that a patch is told of each block that's confirmed for the upload that it names, and of
  no other upload's, and loses them only to a refusal.
- **Planning again.** Deciding that a pass is lost, when to plan again, and the probes are only
  tested. So are which uploads a plan takes in, and how many exchanges each asks for, between what
  times. That includes the rules that a partial plan takes in every late, unbooked or spare upload,
  and gives way to a whole plan if it would make one more overdue.
- **Choosing time.** Only tests show that each upload does take the earliest free time, or one
  stretch if it's late and that's sooner. The same goes for which others are asked to move aside,
  that they do move when they should, and that uploads choose again in the order of their first
  choices.

A few more facts are tested, and also checked as the program runs. No request is made for a schedule
that's already active. No reply for an older version comes after a patch has had one of its own.
Only a booking that's in the timetable is removed from it. Passes are numbered in order, and each id
is in range. If one of these checks failed, the program would stop with no report.

### How it's tested

Generated fleets of 1 to 60 satellites are run with varied links, noise and outages
(src/worlds.tests). The largest reach both limits on asking others to move. Their times are whole
seconds.

- Their radio traffic is audited against the spec's rules (src/audit.tests).
- At every second, each antenna has to serve the upload that a slow model chooses
  (src/mission_model.tests, src/planner_model.tests). That includes partial plans, with the
  thresholds for them lowered (src/replanning.tests).
- Less urgent satellites may cost another cover only if it's late anyway and less time goes
  uncovered in all, in the first plan, after a dropped block or after a lost pass. That leaves out
  cover that it would have won only by choosing again. It must not help a satellite to have its
  passes listed first (src/priority.tests).
- Taking away the spare uploads must not change how a plan books the others (src/planner.tests).
  The probes come afterward, in the time that's left.
- Two satellites have to share whole passes with the least uncovered time that the rules allow
  (src/priority.tests).
- With arrivals, revisions and patches added, all that's sent before an arrival has to be the same
  without it (src/arrivals.tests), and no satellite may activate an older version after a newer one
  (src/revisions.tests).
- After every exchange, each schedule that the satellite has activated must have exactly its own
  instructions (src/rehearsal.tests), even when chains of patches arrive during exchanges
  (src/patches.tests).
- A satellite that the printed report calls covered must really have instructions
  (src/report.tests).

The antennas' tasks are run in many orders, and with lost and late calls. Reading the scenario, the
simulated satellites and the command line have example tests, and src/cases.tests has the owner's
scenarios with their whole reports.

## Limits

The planner is greedy, so it may leave a gap that a perfect plan would avoid. The limits in the
first five groups can each cost a satellite its cover. Those on patches cost antenna time, which
matters if a pass is short, and the last affects only the report.

### Finding time for an upload

- An upload tries just two ways to fit: the earliest free time, and one unbroken stretch of a single
  pass. If it would have to skip a scrap of free time and then use several passes, it may be late or
  go unsent.
- No part of an upload is booked unless the plan can finish it before its own end. So an antenna may
  stand idle, and time that's freed later may then be too little.

### Who goes first

- An upload that's due, but can't be sent until its satellite is covered again, still chooses in its
  turn. It gives way only as any late upload does: if it's asked, and the asker's planned gap
  shrinks. So it can keep the only pass of a schedule that starts after the period's end.
- Two schedules for the same time, neither replacing the other, both keep their planned gaps. So the
  second can take a late satellite's only pass, though its own satellite is already planned to be
  covered. If one is a revision of the other, say so with `replaces`.
- Chances take no account of size. After a lost pass, a satellite that needs both of its passes can
  give way to one with a single pass and more time.
- A pass that's listed twice counts as two chances, with no warning.

### Moving aside

- An urgent upload can be moved to its last pass for a less urgent one, and that pass may be lost.
- Nobody moves aside if two would have to.
- A plan stops asking uploads to move after 200 refusals. A crowd on one antenna can use those up,
  and then nobody moves on any other.
- An upload that chooses again asks nobody to move. So it doesn't get back a freed pass that a less
  urgent one has taken by then.
- A satellite that runs out at the period's end has no planned gap, so a late one is never made
  later for it.
- A late upload asks others to move on all its passes that start before its planned activation. That
  can cost a badly overloaded, lossy fleet more than it saves.

### Lost passes and dropped blocks

- A booking that can no longer finish, after a dropped exchange, still runs to its end, even through
  another's only pass.
- A probe gets only the time that's left once the uploads are booked. So a spare upload can take the
  rest of a lost pass, whose link may come back.
- Lost passes take turns at probes, so those for a spare upload can cost an urgent one its pass.
- A partial plan moves no other upload that's on time. So the exchanges that make up for a dropped
  block may wait for a later pass, and have fewer to fall back on.

### Arrivals and revisions

- An upload is withdrawn when its revision arrives, even if the revision can't be sent. So a
  revision can leave a satellite uncovered that the older version would have covered.
- An arrival doesn't cut short another upload's booking that's under way, however urgent the arrival
  is, and even if that booking is for a spare upload.
- A whole plan isn't compared with the last one. So an unrelated arrival can replace a plan that
  covers everyone with one that doesn't.

### Patches

- A patch has to send any shared blocks that the satellite hasn't confirmed for the upload that it
  names. So a patch of a whole revision that was never sent saves nothing.
- A patch doesn't look past an unsent revision, even to an active version with the very same bytes.
  It can reuse only the blocks that the revision reused, which is none unless that was a patch too.

### The report

- A withdrawn upload that's unconfirmed isn't asked about again. It gives no cover in the report and
  is never outdated, though the satellite may be running it.

## Speed

test/large.py checks the reports of large fleets. test/speed.py and test/drawn_speed.py check that
faults and overlaps don't make runs take minutes. These times were measured by hand. Unless a row
says otherwise, schedules are daily, 3% of requests and of replies are lost, and each antenna is out
for two hours.

| Run | Seconds |
|-|-:|
| A week of 500 satellites on 20 antennas, with 53,000 passes | 7 |
| The same, with each schedule arriving in the day before it starts | 2 |
| The same arrivals, overloading one antenna | 30 |
| That one antenna, with all of the week's schedules arriving on its first day | 110 |
| Two days of 2,000 satellites, overloading five antennas | 40 |
| A week of hourly schedules for 200 satellites on eight antennas | 9 |
| The same, with each schedule arriving in the day before it starts | 105 |
| A year of ten satellites on two antennas | 4 |
| A faultless week of 2,000 satellites whose schedules overlap | 2 |
| One satellite that loses 15 passes, with exchanges of 0.01 s | 2 |

Each arrival, and each pass that's lost or regained, brings a whole plan. So very bad links are
slow. The first row takes two minutes with 30% loss, or with 10% and `tries` at 1, and five if every
link is dead all week. A fleet in which many uploads are late gains little from partial plans.
