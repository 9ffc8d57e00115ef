# Constellation schedule upload

`uplink` loads new schedules onto simulated satellites during their passes over ground antennas. It
books the antennas, works them all at once, and reassigns later contacts when a pass is lost. Then
it reports which schedules were activated and which periods were left uncovered.

## Running it

    stet build                                     # writes tmp/main
    tmp/main examples/lost-pass.json               # runs as fast as it can
    tmp/main --speed 1000 examples/lost-pass.json  # runs at 1,000 times real time

In that example wren loses its first pass. That leaves it one chance, so it takes the next pass from
lark, which has two. Kite can't be finished before it runs out. The report lists the contacts, and
then:

    Schedules activated: 3 of 3
    wren  day-8  activated at 2027-01-08T01:47:00Z
    lark  day-8  activated at 2027-01-08T02:36:30Z
    kite  day-8  activated at 2027-01-08T01:47:00Z

    Uncovered periods: 1
    kite  2027-01-08T01:00:00Z to 2027-01-08T01:47:00Z  2820s

If any upload is a revision, a last section gives the time that satellites spent on withdrawn
schedules. For examples/revisions.json, that's:

    Outdated periods: 1
    wren  v1  2027-01-08T00:03:20Z to 2027-01-08T00:10:30Z  430s

A withdrawn upload that's confirmed active is outdated from the latest of its start, activation and
withdrawal. That lasts until the earliest of its end, the scenario's end, and the reported
activation of any later version. Outdated periods don't affect the exit code.

A log goes to standard error, unless you pass `--quiet`. Ctrl-C prints the report so far, in which
a revision that hasn't yet arrived has withdrawn nothing. The exit code is 0 if nothing is uncovered
and every schedule that wasn't withdrawn is active, 1 if not, 2 for bad input, and 3 if the report
couldn't be written.

## The scenario

It's a JSON file, or `-` for standard input. Times are in RFC 3339, and each name is one word.

| Field | What it holds |
|-|-|
| `start`, `end` | The period to run and to report on |
| `link` | `block_bytes`; `exchange_seconds`, the time for one request and its reply; and `tries` (3 if left out), how many unanswered exchanges in a row lose a pass. One that ends in silence is lost too |
| `antennas` | For each, `name` and `turn_seconds` |
| `satellites` | For each, `name` and `covered_until`, the end of its current schedule |
| `passes` | For each, `satellite`, `antenna`, `start` and `end` |
| `uploads` | For each, `name`, `satellite`, the `start` and `end` of the time that it covers, and the text of its `instructions`. A satellite may have several. `ready`, `replaces` and `patch` are optional |
| `faults` | Optional, and hidden from the planner. `loss_percent` of requests and of replies are dropped, as chosen by `seed`. Each of the `outages` has a `start` and an `end`, may name an `antenna` or a `satellite`, and `loses` either `"requests"` (if left out) or `"replies"` |

An upload takes one exchange for each block, and one more to activate it.

`ready` is when an upload arrives, which brings a new plan. If that's left out or before the
scenario's start, it's that start. At or after the scenario's end, the upload never arrives, and is
reported as not activated.

`replaces` makes an upload a revision. It names another upload of the same satellite, listed
anywhere, which is withdrawn when the revision arrives. A withdrawn upload is reported as
`withdrawn at TIME`, unless it's active or unconfirmed. Revisions may form a chain, but not a
circle, and no two may replace the same upload. A revision can't be ready earlier, start later or
end sooner than the upload that it names.

`patch` is `true` or `false`, and `false` if it's left out or null. Only a revision can be a patch.
It shares its leading blocks with the upload that it names, up to the first that differs in its
bytes or its length. That upload needn't be active, and may be a patch itself. The satellite reuses
the shared blocks that it has confirmed, so the patch takes one exchange for each of the rest, and
one to activate. The report counts the reused blocks as confirmed from the patch's arrival.

## What's proved

The proofs start from the scenario once it's read. They end at the exchanges that the ground asks
for, and at the uncovered and outdated periods. One claim is about the simulated satellites.

- **Antennas and passes** (src/dish.stet, src/mission.stet). An exchange begins only if it fits in
  what remains of its pass, and that pass's own antenna is free and has had its own turning time.
- **Bookings** (src/timetable.stet, src/mission.stet). No two bookings hold an antenna or a
  satellite at once, or cut into a turn. Every booking that's still in the plan when its time comes
  is taken up, and an antenna never refuses an exchange that's booked. That the worker goes on to
  each next moment until there's none is only tested.
- **Activation** (src/transfer.stet, src/mission.stet). An upload's blocks are its whole schedule,
  in order. A request to store carries the first block that isn't confirmed, on a pass of that
  upload's satellite. Activation is asked for only once the satellite has confirmed every block, and
  a schedule counts as active just when the satellite answers that it is, and then for good. Only a
  refusal undoes a confirmation. Bringing each reply from the radio to its upload is only tested,
  and so is the checksum.
- **Arrivals and revisions** (src/scenario.stet, src/mission.stet). No exchange begins for an upload
  before it arrives or once it's withdrawn, not even a try on a lost pass. The next moment of a run
  is never past an arrival, and there is one while any is still to come. Once a version has arrived,
  no exchange begins for an older one, provided that no revision is ready earlier than the upload
  that it replaces. Refusing those that are, and other bad revisions, is only tested.
- **Patches** (src/transfer.stet, src/mission.stet, src/fleet.stet). Each block that a patch reuses
  is, byte for byte, the block of the upload that its activation names as the source, and the
  satellite's confirmation of that block has been heard. Reuse stops only at a block that differs or
  isn't confirmed. On a simulated satellite, a request for one upload changes no other schedule's
  blocks or activation, so the one that's running stays intact. These parts are only tested:
  - that each confirmation reaches the right patches, and that only a refusal takes it from them
  - that plans book just the blocks that aren't reused, and the activation
  - that the satellite puts the blocks together into exactly the revision's instructions
- **Who gets a scarce antenna** (src/scenario.stet, src/priority.stet, src/planner.stet,
  src/mission.stet). Plans go by who runs out first until a pass is lost, and from then on they go
  by who has the fewest chances. Those times count every schedule that's confirmed as active, and
  those chances leave out the passes that are lost or over. Either way, a schedule whose time is
  already covered goes last, and changes no booking that the plan has made for one that adds cover.

  Each upload in a plan chooses before any less urgent one is booked, and if it's on time, nothing
  later in that plan makes it late. A late one is made later only if another's planned gap shrinks
  by more than its own grows. Each gets all the exchanges that it asks for or none, and a search for
  free time finds the earliest. No choice of time leaves an upload unbooked, or more overdue, where
  one free stretch of a pass would do better. These parts are only tested:
  - deciding that a pass is lost, and when to plan again
  - which uploads a plan takes in, and how many exchanges each asks for, between what times
  - that an upload takes all the free time that's found until it fits, unless it's late and one
    stretch is sooner, and that the finished plan is the one that's carried out
  - which others are asked to move aside, and that they do move when they should
  - the tries on a lost pass
- **The report** (src/report.stet). A satellite's uncovered periods are exactly the times in the
  period when neither its current schedule nor one that it has confirmed as active applies. An
  upload's outdated period is exactly the part of its time in the period when it's confirmed as
  active and withdrawn, and no later version is confirmed as active. A run counts as a success only
  if every schedule is active or withdrawn, and no satellite runs out. Finding the later versions,
  printing the report, and the exit code are only tested.

## What's checked at run time

No request is made for a schedule that's already active, no reply for an older version comes after a
patch has had one of its own, only a booking that's in the timetable is removed from it, and each id
is in range. These are tested but not proved. If one failed, the program would stop with no report.

## What's only tested

Generated fleets of 1 to 60 satellites are run with varied links, noise and outages
(src/worlds.tests). The largest reach both limits on asking others to move. Their times are whole
seconds.

- Their radio traffic is audited against the spec's rules (src/audit.tests).
- At every second, each antenna has to serve the upload that a slow model chooses
  (src/mission_model.tests, src/planner_model.tests).
- Less urgent satellites may cost another cover only if it's late anyway and less time goes
  uncovered in all, in the first plan, after a dropped block or after a lost pass. It must not help
  a satellite to have its passes listed first (src/priority.tests).
- Taking away the schedules that add no cover must not change how a plan books the others
  (src/planner.tests). The tries on a lost pass come afterward, in the time that's left.
- Two satellites have to share whole passes with the least uncovered time that the rules allow
  (src/priority.tests).
- With arrivals, revisions and patches added, all that's sent before an arrival has to be the same
  without it (src/arrivals.tests), and no satellite may activate an older version after a newer one
  (src/revisions.tests).
- After every exchange, each schedule that the satellite has activated must have exactly its own
  instructions (src/rehearsal.tests), even when chains of patches arrive during exchanges
  (src/patches.tests).
- A satellite that the printed report calls covered must really have instructions
  (src/report.tests).

The antennas' tasks are run in many orders, and with lost and late calls. Reading the scenario, the
simulated satellites and the command line have example tests.

test/large.py tries large fleets. A week of 500 satellites and 53,000 passes takes about 10 seconds,
and two days of 2,000 satellites overloading five antennas take about 25. With each schedule
arriving in the day before it starts, the week takes about 4 seconds, or 15 if it overloads one
antenna, with patches or without. If the whole week's schedules arrive on its first day, that one
antenna takes about 75.

## Limits

The planner is greedy, so it may leave a gap that a perfect plan would avoid.

- An upload tries just two ways to fit: the earliest free time, and one unbroken stretch of a single
  pass. If it would have to skip a scrap and then use several passes, it may be late or go unsent.
- No part of an upload is booked unless the plan can finish it. So an antenna may stand idle, and
  time that's freed later may then be too little.
- A try on a lost pass isn't a booking, and gets only the time that's left. So a schedule that adds
  no cover can take the rest of a lost pass, whose link may come back.
- Two schedules for the same time, neither replacing the other, both keep their planned gaps. So the
  second can take a late satellite's only pass, though its own satellite is already planned to be
  covered. If one is a revision of the other, say so with `replaces`.
- An upload is withdrawn when its revision arrives, even if the revision can't be sent. So a
  revision can leave a satellite uncovered that the older version would have covered.
- A patch has to send any shared blocks that the satellite hasn't confirmed for the upload that it
  names. So a patch of a whole revision that was never sent saves nothing.
- An arrival doesn't cut short another upload's booking that's under way, however urgent it is,
  and even if that booking adds no cover.
- A late upload asks others to move on all its passes that start before its planned activation. That
  can cost a badly overloaded, lossy fleet more than it saves.
- A withdrawn upload that's unconfirmed isn't asked about again. It gives no cover in the report and
  is never outdated, though the satellite may be running it.
