# Reviews

## 2027-01-08, of commit 704940a

I found three bugs: one plan that leaves a satellite uncovered for no gain in cover, and two kinds
of ordinary input that take minutes in place of a second.

### What I tried

- 60,000 random fleets through the built program, with chains of patches, fractional times, noise
  and outages. A separate script checked turns, passes, arrivals, withdrawals, the uncovered and
  outdated periods, and the exit code. It also reran fleets without a late arrival, and at another
  `--speed`. Nothing failed or panicked.
- Each kind of bad `patch`, extreme numbers and dates, odd names and text, and a file that's cut
  short, doubled, linked, or the program's own report.
- Ctrl-C, suspending the process, a stalled log, and a full output.
- Fleets of up to 2,000 satellites for a week, fast links, and the limits in README.md and NOTES.md.
  I didn't measure the limit on badly overloaded, lossy fleets.

Below, times are seconds from the start. Unless it says otherwise, the period is a day, schedules
end with it, there's one antenna with a turn of 20 s, and an exchange takes 10 s and carries one
byte.

### Bugs, worst first

**1. A revision that can't add any cover takes another satellite's only pass.** Wren runs out at
400, and v1 starts at 500 and is active from 30. At 200 a patch arrives that moves the start back to
400. Wren's next pass is at 600, too late to close that gap, and it's lark's only pass.

    {"start": "2027-01-08T00:00:00Z", "end": "2027-01-09T00:00:00Z",
     "link": {"block_bytes": 1, "exchange_seconds": 10},
     "antennas": [{"name": "a", "turn_seconds": 20}],
     "satellites": [
      {"name": "wren", "covered_until": "2027-01-08T00:06:40Z"},
      {"name": "lark", "covered_until": "2027-01-08T00:16:40Z"}],
     "passes": [
      {"satellite": "wren", "antenna": "a", "start": "2027-01-08T00:00:00Z", "end": "2027-01-08T00:00:30Z"},
      {"satellite": "wren", "antenna": "a", "start": "2027-01-08T00:10:00Z", "end": "2027-01-08T00:10:30Z"},
      {"satellite": "lark", "antenna": "a", "start": "2027-01-08T00:10:00Z", "end": "2027-01-08T00:10:30Z"}],
     "uploads": [
      {"name": "v1", "satellite": "wren", "start": "2027-01-08T00:08:20Z", "end": "2027-01-09T00:00:00Z",
       "instructions": "aa"},
      {"name": "v2", "satellite": "wren", "start": "2027-01-08T00:06:40Z", "end": "2027-01-09T00:00:00Z",
       "instructions": "aa", "ready": "2027-01-08T00:03:20Z", "replaces": "v1", "patch": true},
      {"name": "v1", "satellite": "lark", "start": "2027-01-08T00:16:40Z", "end": "2027-01-09T00:00:00Z",
       "instructions": "aa"}]}

- The right answer: lark is activated at 630, and only wren's 100 s are uncovered. Wren is confirmed
  as covered from 500 on, so v2 adds no cover at any time when it could be sent. Rule 6 in NOTES.md
  says that such a schedule never changes the bookings of one that does add cover.
- What it did: v2 is activated at 610, wren still has its 100 s gap, and **lark is uncovered for
  85,400 s**. A whole revision does the same. If v2 arrives at 550, lark gets the pass.
- The program does follow NOTES.md's wording of "due" and "planned gap", so mending this changes one
  of them. It isn't README.md's limit on two schedules for the same time: here the cover is already
  confirmed, and the revision uses `replaces`, as that limit advises.

**2. Schedules that overlap by a minute make a large run take minutes.** Take
`make_scenario(2000, 80, 7)` from test/large.py, remove its `faults`, and add 60 s to each upload's
`end`, as an operator would for a margin at each handover.

- The right answer: about the 1 s that it takes without the overlap, since the report is the same
  byte for byte.
- What it did: **250 s**. With 1,000 satellites on 40 antennas it's 68 s, and with 500 on 20 it's
  19 s. Both take under a second without the overlap.

**3. An outage on a fast link takes minutes, for one satellite.** `exchange_seconds` is 0.01, and
the period is two days. There are 16 passes of 600 s, one every 5,700 s from 0, and an outage from 0
to 85,500. The one upload has 64 blocks, and covers the third day.

- The right answer: about a second. With `tries` at 1,000,000 and 59,000 blocks, the same passes
  carry more exchanges in 0.6 s.
- What it did: **85 s**. One lost pass takes 1 s at 0.02 s an exchange, 6 s at 0.01, and 23 s at
  0.005.

### For the owner to decide

I saw each of these, and each can leave a satellite without instructions.

1. **A pass that's listed twice counts as two chances,** with no warning. Wren runs out at 200 and
   lark at 5,000, and both have only 100-130. After a third satellite loses a pass, wren gets it.
   List wren's pass twice, as merging two files might, and lark gets it. Should that be refused?
2. **A patch sends the shared blocks that were never confirmed** (the open question in NOTES.md). A
   patch that changes only the times of an unsent upload of four blocks misses a pass of 20 s. I
   agree with this reading, since the satellite has no copies to reuse.
3. **A patch doesn't look past an unsent revision.** v1 is active and ends at 600, v2 is never sent,
   and v3 is a patch of v2 with v1's very bytes and a later end. It needs all four blocks again,
   misses a pass of 20 s, and 85,800 s go uncovered. That happens if v2 is whole, or is a patch of
   the first block that v3 undoes.

You've made the rest rules or limits already. Each cost a satellite nearly all of its day. The last
two follow from NOTES.md, but aren't among README.md's limits.

- An arrival waits for a booking that's under way and adds no cover.
- A schedule that adds no cover takes the rest of a lost pass, whose link comes back.
- A revision that can't be sent withdraws a version that was one exchange from being active.
- A withdrawn upload whose activation went unanswered isn't asked about on a later, idle pass. Here
  the satellite has instructions, though the report says that it has none.
- The antenna idles through a pass because the plan can't finish the upload, and the time that's
  freed later is too little.
- Nothing is sent of an upload that would fit by skipping a scrap and using two passes.
- A second schedule for the same time keeps a late satellite from its passes.
- A satellite that needs both of its passes gives way to one with a single pass and more time.
- An urgent satellite is moved to its last pass for a less urgent one, and that pass is lost.
