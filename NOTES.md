# Notes

README.md explains the terms, and gives the rules for scenarios and reports and the planner's
limits. Comments in the code cite the rules below by their numbers.

## Rules that must always hold
1. An antenna serves one satellite at a time, and always gets its turning time between contacts.
2. A schedule is activated only after the satellite has confirmed every block. For a block that a
   patch reuses, that's the confirmation of the copy that the satellite already has.
3. No exchange begins unless it fits in what remains of the pass.
4. A scarce antenna goes to the satellite nearest to running out, and after a lost pass to the one
   with the fewest chances left. There's one deliberate exception, before and after a lost pass. An
   upload that's already planned to be late is made later, or left unbooked, if one that asks it to
   move has its planned gap shrink by more than the late one's grows, and for no other reason.
   Moving aside never makes an upload late that was planned to be on time.
5. The report never calls a satellite covered at a moment when it has no instructions.
6. Within a plan, a spare upload never changes the bookings of one that's due. It chooses last,
   however few chances it has, and asks only other spare uploads to move.
7. No exchange begins for an upload before it arrives or once it's withdrawn, not even a probe.
8. A satellite never activates an older version after a newer one.
9. Until an upload arrives, everything is sent just as it would be without it.
10. An activated patch gives the satellite exactly that revision's instructions.
11. Until a patch is activated, the schedule that the satellite is running stays intact.
12. A planned gap never counts time that the satellite is confirmed to have covered.
13. No plan leaves an upload that's due late or unbooked when one free stretch of a pass would
    finish it sooner. So once all that are due have chosen, the late and unbooked ones choose again,
    in the same order, from the free time and their own. Each takes its new choice only if that
    finishes it strictly sooner, so no upload is made later. This repeats until none gains, and only
    then do the spare uploads choose.

## Other rules

### A run
- A scenario gives the same report on every run, at any speed.
- A run goes on until its last arrival, even after its last contact.
- At one moment, replies are heard first, then uploads arrive, then comes the plan, and then
  exchanges begin.
- Only the part of a pass that's inside the scenario's period is used.
- An antenna turns between any two passes, even of one satellite. It needs no turn before its first
  contact, or while it stays on a pass.
- A satellite talks to one antenna at a time, and keeps its blocks from one pass to the next.
- A reported contact runs on through any pause that's no longer than its antenna's turn. The
  satellite may use another antenna in that pause, so two of its contacts can overlap in the report.

### Choosing time
- An upload is due at the first moment of its time that neither the satellite's current schedule nor
  an activated one covers. A gap that's over when the plan is made doesn't count.
- Each of rule 4's two orders breaks its ties by the other, and a full tie goes to the upload that's
  listed first.
- Each upload takes the earliest free time, over several passes if need be. If that leaves it late
  or unbooked, it takes instead the earliest unbroken free stretch of one pass that holds all that's
  left to book and finishes it strictly sooner. It chooses in the same way when it moves aside. A
  tie goes to the pass that starts first, and then to the one that's listed first.
- An upload that will be late is still sent, and covers only the time from its activation.
- A late upload asks those on its passes that start before its planned activation to move, and an
  unbooked one asks on all its passes. Whom to ask is settled before anyone moves. One moves if that
  helps the asker, and either leaves it no more overdue or meets rule 4's exception. One that has
  moved asks nobody in its turn.
- An upload asks at most eight others to move, and those that are due don't count among a spare
  one's eight. After 200 refusals, no more uploads ask in that plan.

### Planning again
- Each arrival, and each pass that's lost or regained, brings a whole plan. A contact that falls
  short, and an activation that overlaps a waiting schedule of its satellite, bring one too, except
  in a fleet with a backlog:
  - There, the activation brings a partial plan for the schedules that it overlaps.
  - If the backlog is more than eight uploads a satellite, on average, the contact brings a partial
    plan for its satellite's uploads.
- A fleet's backlog is the uploads that its latest whole plan had due and on time. It has one only
  if they're more than 500, and more than ten for each due upload that's now late or unbooked.
- A new plan lets the bookings that are under way run to their end, unless their pass is lost. A
  whole plan books the rest afresh, so an upload that's partly sent has no claim to its later
  passes.
- A partial plan also takes in each upload that the last plan left late, unbooked, spare or with its
  satellite on a lost pass. The others keep their bookings, and aren't asked to move. If it would
  leave an upload that's due more overdue than the last plan did, a whole plan is made instead.
- A lost pass is probed while its antenna and satellite have nothing else booked, until its uploads
  are planned to be finished. If the satellite answers, the pass is regained. Lost passes take turns
  at probes, and each plan starts with the most urgent upload's. Rule 6 doesn't cover probes.

### Revisions and patches
- A revision's `ready` is compared with that of the upload that it names after any that's before the
  scenario's start has been moved to that start.
- A withdrawn upload's exchange that's under way finishes, and its booking ends there. Its reply
  counts, even for an activation, and so does a silence.
- A withdrawn upload that's active still gives cover, in plans and in the report.
- The blocks that a patch reuses count as confirmed for it, so its own patch can reuse them too.
- A shared block that's on its way when a patch arrives is reused if its reply confirms it. Plans
  count on that reply, unless the pass is lost. The report waits for the reply.
- If the satellite refuses to activate an upload, that upload is sent again whole, even if it's a
  patch. Its own patches reuse only what's confirmed after that.
