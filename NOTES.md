# Notes

## Open questions
- **Should time that's freed go back at once to the upload that gave it up?** It doesn't. Uploads
  choose again only after all that are due have chosen, and ask nobody to move. So a less urgent one
  can take the freed pass first, and keep it, though the urgent one goes unsent. That's read as
  within rule 4, since the move was allowed and the pass was free.

## Rules that must always hold
1. An antenna serves one satellite at a time, and always gets its turning time between contacts.
2. A schedule is activated only after the satellite has confirmed every block. For a block that a
   patch reuses, that's the confirmation of the copy that the satellite already has.
3. No exchange begins unless it fits in what remains of the pass.
4. A scarce antenna goes to the satellite nearest to running out, and after a lost pass to the one
   with the fewest chances left. There's one deliberate exception, before and after a lost pass. An
   upload that's already planned to be late is made later, or left unbooked, if one that asks it to
   move has its planned gap shrink by more than the late one's grows, and for no other reason.
   Moving aside never makes an upload late that was planned to be on time.
5. The report never calls a satellite covered at a moment when it has no instructions.
6. Within a plan, a schedule that adds no cover never changes the bookings of one that does.
7. No exchange begins for an upload before it arrives or once it's withdrawn, not even a try on a
   lost pass.
8. A satellite never activates an older version after a newer one.
9. Until an upload arrives, everything is sent just as it would be without it.
10. An activated patch gives the satellite exactly that revision's instructions.
11. Until then, the schedule that the satellite is running stays intact.
12. A planned gap never counts time that the satellite is confirmed to have covered.
13. No plan leaves an upload that's due late or unbooked when one free stretch of a pass would
    finish it sooner.
14. Choosing again makes no upload later.

## Other rules
- Each arrival brings a new plan, and doesn't change the order. At one moment, replies are heard
  first, then uploads arrive, then comes the plan, and then exchanges begin.
- An arrival doesn't cut short another upload's booking that's under way, even one that adds no
  cover.
- A run goes on until its last arrival, even after its last contact.
- A revision's `ready` is compared with that of the upload that it names after any that's before the
  scenario's start has been moved to that start.
- A withdrawn upload's exchange that's under way finishes, and its reply counts, even for an
  activation. Its booking ends there. A silence counts too, so it can lose the pass or bring a new
  plan.
- A withdrawn upload that's active still gives cover. Its revision is sent whole unless it's a
  patch. Either way it's due like any other upload, so one that adds no cover goes last.
- A withdrawn upload that's unconfirmed isn't asked about again. It gives no cover in the report,
  and is never outdated.
- A patch reuses just those shared blocks that are confirmed for the upload that it names, counting
  those that that one reused. It doesn't look past a revision that isn't a patch.
- A patch sends the shared blocks that the satellite never confirmed, since rule 2 comes first. So
  one that changes only a schedule's times can take as long as a whole revision.
- A shared block that's on its way when a patch arrives is reused if its reply confirms it. Plans
  count on that reply, unless the pass is lost. The report waits for the reply.
- If the satellite refuses to activate an upload, that upload is sent again whole, even if it's a
  patch. Its own patches reuse only what's confirmed after that.
- A satellite talks to one antenna at a time, and keeps its blocks from one pass to the next.
- An upload is due at the first moment of its time that neither the satellite's current schedule nor
  an activated one covers. A gap that's over when the plan is made doesn't count, and an upload with
  no such moment is never due. It chooses last, however few chances it has.
- Plans go by who runs out first until a pass is lost, and by the fewest chances from then on. Each
  order breaks its ties by the other, and a full tie goes to the upload that's listed first.
- A pass is lost after `tries` unanswered exchanges in a row, or if it ends in silence, with no room
  for another try. A contact that only falls short brings a new plan, and doesn't change the order.
- A chance is one pass that isn't lost and has room for an exchange before the upload is due,
  however many passes the upload needs. A pass that's listed twice is two chances.
- An upload's planned gap runs from when it's due until its planned activation, or until its own end
  if it isn't booked. Only time inside the scenario's period counts, and none that the satellite's
  current schedule or a confirmed active one covers, even a withdrawn one. Two waiting schedules for
  the same time, neither replacing the other, both have a planned gap.
- Each upload takes the earliest free time, over several passes if need be. If that leaves it late
  or unbooked, it takes instead the earliest unbroken free stretch of one pass that holds all that's
  left to book and finishes it strictly sooner. It chooses in the same way when it moves aside. A
  tie goes to the pass that starts first, and then to the one that's listed first.
- A late upload asks those on its passes that start before its planned activation to move, and an
  unbooked one asks on all its passes. Whom to ask is settled before anyone moves. One moves if that
  helps the asker, and either leaves it no more overdue or meets rule 4's exception. One that has
  moved asks nobody in its turn.
- A late upload asks at most eight others to move, and after 200 refusals no more uploads ask in
  that plan.
- Once all the uploads that are due have chosen, each of them that's late or unbooked chooses again,
  in the same order, from the free time and its own. It asks nobody to move, and takes the new
  choice only if that finishes it strictly sooner. This repeats until none gains. Only then do those
  that are never due choose.
- An upload that's never due takes free time, and asks only others that are never due to move. Those
  that are due don't count among its eight. An upload that adds cover may cost a more urgent one its
  fallback.
- An upload that will be late is still sent, and covers only the time from its activation.
- No part of an upload is booked unless the plan can finish it before its own end.
- An antenna turns between any two passes, even of one satellite. It needs no turn before its first
  contact, or while it stays on a pass.
- A reported contact runs on through any pause that's no longer than its antenna's turn. The
  satellite may use another antenna in that pause, so two of its contacts can overlap in the report.
- A new plan lets the bookings that are under way run to their end, unless their pass is lost. A
  whole plan books the rest afresh, so an upload that's partly sent has no claim to its later
  passes.
- A fleet's backlog is the uploads that its latest whole plan had due and on time. It has one only
  if they're more than 500, and more than ten for each due upload that's now late or unbooked. Plans
  are whole, but for these two cases:
  - An activation brings a new plan if it overlaps a waiting schedule of its satellite. With a
    backlog, that's a partial plan for the schedules that it overlaps.
  - With a backlog of more than eight uploads a satellite, on average, a contact that falls short
    brings a partial plan for that satellite's uploads.
- A partial plan also takes in each upload that the last plan left late, unbooked, never due or with
  its satellite on a lost pass. The others keep their bookings, and aren't asked to move. If it
  would leave an upload that's due more overdue than the last plan did, a whole plan is made
  instead.
- A lost pass is still tried while its antenna and satellite have nothing else booked, until its
  uploads are planned to be finished. If the satellite answers, the rest of the pass is booked
  again. Lost passes take turns at these tries, and each plan starts with the most urgent upload's.
  A try isn't a booking, for rule 6, and gets only the time that's left.
- A schedule whose activation was never answered is reported as unconfirmed, and its time as
  uncovered, though the satellite may be running it.
- Only the part of a pass that's inside the scenario's period is used.
- A scenario gives the same report on every run, at any speed.
