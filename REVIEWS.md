# Reviews

## 2027-01-08, of commit 704940a

I found three bugs: one plan that leaves a satellite uncovered for no gain in cover, and two kinds
of ordinary input that take minutes in place of a second.

### What I tried

- 60,000 random fleets through the built program, with chains of patches, fractional times, noise
  and outages. A separate script checked turns, passes, arrivals, withdrawals, the uncovered and
  outdated periods, and the exit code. It also reran fleets without a late arrival, and at another
  `--speed`. Nothing failed or panicked.
- Each kind of bad `patch`, extreme numbers and dates, odd names and text, and a file that's cut
  short, doubled, linked, or the program's own report.
- Ctrl-C, suspending the process, a stalled log, and a full output.
- Fleets of up to 2,000 satellites for a week, fast links, and the limits in README.md and NOTES.md.
  I didn't measure the limit on badly overloaded, lossy fleets.

Below, times are seconds from the start. Unless it says otherwise, the period is a day, schedules
end with it, there's one antenna with a turn of 20 s, and an exchange takes 10 s and carries one
byte.

### Bugs, worst first

**1. A revision that can't add any cover takes another satellite's only pass.** Wren runs out at
400, and v1 starts at 500 and is active from 30. At 200 a patch arrives that moves the start back to
400. Wren's next pass is at 600, too late to close that gap, and it's lark's only pass.

    {"start": "2027-01-08T00:00:00Z", "end": "2027-01-09T00:00:00Z",
     "link": {"block_bytes": 1, "exchange_seconds": 10},
     "antennas": [{"name": "a", "turn_seconds": 20}],
     "satellites": [
      {"name": "wren", "covered_until": "2027-01-08T00:06:40Z"},
      {"name": "lark", "covered_until": "2027-01-08T00:16:40Z"}],
     "passes": [
      {"satellite": "wren", "antenna": "a", "start": "2027-01-08T00:00:00Z", "end": "2027-01-08T00:00:30Z"},
      {"satellite": "wren", "antenna": "a", "start": "2027-01-08T00:10:00Z", "end": "2027-01-08T00:10:30Z"},
      {"satellite": "lark", "antenna": "a", "start": "2027-01-08T00:10:00Z", "end": "2027-01-08T00:10:30Z"}],
     "uploads": [
      {"name": "v1", "satellite": "wren", "start": "2027-01-08T00:08:20Z", "end": "2027-01-09T00:00:00Z",
       "instructions": "aa"},
      {"name": "v2", "satellite": "wren", "start": "2027-01-08T00:06:40Z", "end": "2027-01-09T00:00:00Z",
       "instructions": "aa", "ready": "2027-01-08T00:03:20Z", "replaces": "v1", "patch": true},
      {"name": "v1", "satellite": "lark", "start": "2027-01-08T00:16:40Z", "end": "2027-01-09T00:00:00Z",
       "instructions": "aa"}]}

- The right answer: lark is activated at 630, and only wren's 100 s are uncovered. Wren is confirmed
  as covered from 500 on, so v2 adds no cover at any time when it could be sent. Rule 6 in NOTES.md
  says that such a schedule never changes the bookings of one that does add cover.
- What it did: v2 is activated at 610, wren still has its 100 s gap, and **lark is uncovered for
  85,400 s**. A whole revision does the same. If v2 arrives at 550, lark gets the pass.
- The program does follow NOTES.md's wording of "due" and "planned gap", so mending this changes one
  of them. It isn't README.md's limit on two schedules for the same time: here the cover is already
  confirmed, and the revision uses `replaces`, as that limit advises.

**2. Schedules that overlap by a minute make a large run take minutes.** Take
`make_scenario(2000, 80, 7)` from test/large.py, remove its `faults`, and add 60 s to each upload's
`end`, as an operator would for a margin at each handover.

- The right answer: about the 1 s that it takes without the overlap, since the report is the same
  byte for byte.
- What it did: **250 s**. With 1,000 satellites on 40 antennas it's 68 s, and with 500 on 20 it's
  19 s. Both take under a second without the overlap.

**3. An outage on a fast link takes minutes, for one satellite.** `exchange_seconds` is 0.01, and
the period is two days. There are 16 passes of 600 s, one every 5,700 s from 0, and an outage from 0
to 85,500. The one upload has 64 blocks, and covers the third day.

- The right answer: about a second. With `tries` at 1,000,000 and 59,000 blocks, the same passes
  carry more exchanges in 0.6 s.
- What it did: **85 s**. One lost pass takes 1 s at 0.02 s an exchange, 6 s at 0.01, and 23 s at
  0.005.

### For the owner to decide

I saw each of these, and each can leave a satellite without instructions.

1. **A pass that's listed twice counts as two chances,** with no warning. Wren runs out at 200 and
   lark at 5,000, and both have only 100-130. After a third satellite loses a pass, wren gets it.
   List wren's pass twice, as merging two files might, and lark gets it. Should that be refused?
2. **A patch sends the shared blocks that were never confirmed** (the open question in NOTES.md). A
   patch that changes only the times of an unsent upload of four blocks misses a pass of 20 s. I
   agree with this reading, since the satellite has no copies to reuse.
3. **A patch doesn't look past an unsent revision.** v1 is active and ends at 600, v2 is never sent,
   and v3 is a patch of v2 with v1's very bytes and a later end. It needs all four blocks again,
   misses a pass of 20 s, and 85,800 s go uncovered. That happens if v2 is whole, or is a patch of
   the first block that v3 undoes.

You've made the rest rules or limits already. Each cost a satellite nearly all of its day. The last
two follow from NOTES.md, but aren't among README.md's limits.

- An arrival waits for a booking that's under way and adds no cover.
- A schedule that adds no cover takes the rest of a lost pass, whose link comes back.
- A revision that can't be sent withdraws a version that was one exchange from being active.
- A withdrawn upload whose activation went unanswered isn't asked about on a later, idle pass. Here
  the satellite has instructions, though the report says that it has none.
- The antenna idles through a pass because the plan can't finish the upload, and the time that's
  freed later is too little.
- Nothing is sent of an upload that would fit by skipping a scrap and using two passes.
- A second schedule for the same time keeps a late satellite from its passes.
- A satellite that needs both of its passes gives way to one with a single pass and more time.
- An urgent satellite is moved to its last pass for a less urgent one, and that pass is lost.

## 2027-01-08, second review, of commit 3d80bbc

I found two more bugs: a satellite that goes unserved while the antenna idles through its pass, and
another ordinary input that takes minutes. The code is as it was, so bugs 1 to 3 still stand. The
examples use the first review's times and defaults.

### What I tried

The first review checked that runs keep the rules. I looked mostly at whether they waste cover.

- 40,000 small fleets with no faults, searched for an unsent upload that fits in idle time. I reran
  them without each unsent upload, and without the uploads that are less urgent than it.
- Those and 150,000 more, to see whether an arrival that can't be sent changes the others' cover.
- 20,000 fleets with patches and faults, rerun in mixed time zones, on a time scale up to 1,000
  times finer, in the 1820s, and across the start of 1970 and of a leap day. Every answer matched.
- Hourly schedules, a year's run, 10,000 satellites, 53,000 outages, a patch of a 4 MB schedule, a
  chain of 3,000 patches, and links that are very noisy or dead.
- A hangup with and without `nohup`, closed outputs, and odd values of `--speed`. All were handled.

Nothing panicked.

### Bugs, worst first

**4. A satellite gives up its only pass, and then nobody uses it.** All three have run out. Wren has
60-90 and kite has 10-30, and each needs 20 s. Lark has 10-80 and needs 60 s, which clashes with
both.

    {"start": "2027-01-08T00:00:00Z", "end": "2027-01-09T00:00:00Z",
     "link": {"block_bytes": 1, "exchange_seconds": 10},
     "antennas": [{"name": "a", "turn_seconds": 20}],
     "satellites": [
      {"name": "wren", "covered_until": "2027-01-08T00:00:00Z"},
      {"name": "lark", "covered_until": "2027-01-08T00:00:00Z"},
      {"name": "kite", "covered_until": "2027-01-08T00:00:00Z"}],
     "passes": [
      {"satellite": "wren", "antenna": "a", "start": "2027-01-08T00:01:00Z", "end": "2027-01-08T00:01:30Z"},
      {"satellite": "lark", "antenna": "a", "start": "2027-01-08T00:00:10Z", "end": "2027-01-08T00:01:20Z"},
      {"satellite": "kite", "antenna": "a", "start": "2027-01-08T00:00:10Z", "end": "2027-01-08T00:00:30Z"}],
     "uploads": [
      {"name": "v1", "satellite": "wren", "start": "2027-01-08T00:00:00Z", "end": "2027-01-09T00:00:00Z",
       "instructions": "a"},
      {"name": "v1", "satellite": "lark", "start": "2027-01-08T00:00:00Z", "end": "2027-01-09T00:00:00Z",
       "instructions": "aaaaa"},
      {"name": "v1", "satellite": "kite", "start": "2027-01-08T00:00:00Z", "end": "2027-01-09T00:00:00Z",
       "instructions": "a"}]}

- The right answer: kite is activated at 30, and wren at 80, which costs nobody anything. Rule 4
  leaves a late upload unbooked only to save another more, and lark is saved nothing. The program
  gives this answer if lark's upload is left out, or if an unrelated upload arrives at 40.
- What it did: the run's only contact is kite's, at 10-30. The antenna is idle and has turned for
  all of wren's pass, and **wren is uncovered for 86,400 s**, as is lark.
- It isn't one of README.md's listed limits, since one free stretch of a single pass holds all of
  wren's upload.
- It also hits a satellite that could be on time. Lark has run out, and needs all of 0-100 for a
  schedule that ends at 43,200. Wren runs out at 1,000, and needs all of 0-30 for one that ends at
  21,600. Kite runs out at 2,000, and needs all of 70-100. Only kite is served.
- It's rare: one of the 40,000 small fleets had it, and none of five crowded fleets of 400 to 2,000.

**5. Hourly schedules on a slightly noisy link take minutes.** Take `make_scenario(200, 8, 7)` from
test/large.py, with its `faults`. Cut each daily upload into 24 of an hour each, with a 24th of the
instructions. None overlaps another and exchanges take 3 s, so this isn't bug 2 or 3.

- The right answer: a few seconds. The same instructions as daily schedules take 0.6 s, and the
  hourly ones with no faults take 0.3 s. The fleet isn't overloaded: nothing goes uncovered.
- What it did: **168 s**. With 50 satellites on two antennas it's 10 s.
- A long run does the same. `make_scenario(10, 2, 365)`, just ten satellites, takes 93 s, and 0.2 s
  with no faults.

### For the owner to decide

I saw each of these. They follow NOTES.md, but README.md's limits don't spell them out. An upload
takes three exchanges unless it says otherwise.

1. **A booking that can no longer finish keeps the antenna.** Wren runs out at 1,000, and needs all
   60 exchanges of its only pass, 0-600. The first is dropped, so from 10 it can't be activated. It
   still holds the antenna until 600, through lark's only pass, 100-500. Lark runs out at 2,000, and
   both lose the day. Should such a booking give way?
2. **Nobody moves if two would have to.** Wren has 0-30 and 1,000-1,030, and kite has 50-80 and
   2,000-2,030. Lark needs 60 s, and has only 0-80. They run out at 5,000, 6,000 and 7,000. All three
   could be on time, but lark is uncovered for 79,400 s.
3. **An unrelated arrival can replace a plan that covers everyone with one that doesn't.** Lark runs
   out at 230, needs 40 s, and has 50-130 and 220-280. Wren runs out at 1,100, needs 20 s, and has
   30-60 and 70-130. Kite runs out at 4,700, and has 10-40. That exits with 0. Now let a spare
   schedule arrive at 45 for a fourth satellite, which has no passes: wren is uncovered for 85,300 s.
   Should a new plan be dropped if the old one still works and is better?
4. **A crowd on one antenna stops moves on every other.** Wren runs out at 1,000, and has 0-30 and
   100-130. Lark runs out at 2,000, and has only 0-30. Put 200 more urgent satellites on a second
   antenna, all with just 0-30, and wren still moves for lark. With 201 the plan's refusals are used
   up, and lark is uncovered for 84,400 s.
5. **Tries for a spare schedule can cost an urgent one its pass.** Wren runs out at 1,000, and has
   0-230. The antenna is out until 170, and wren alone is activated at 200. Add a spare schedule for
   lark, which is covered all day and silent through its pass, 0-300. Their tries take turns, wren
   isn't heard until 230, and it's uncovered for 85,400 s.
6. **A satellite that runs out at the period's end can't make a late one move.** Wren has run out,
   and has 0-30 and 100-130. Lark has only 0-30, for all of tomorrow's schedule. Wren saves itself
   100 s, and lark's schedule goes unsent. With a period of two days, both are sent.

Bad links are slower than README.md's timings suggest, too. `make_scenario(500, 20, 7)` takes 3.5 s
here. It takes about a minute with 30% loss, or with 10% and `tries` at 1, and nearly two if every
link is dead all week.
