// Books antennas. Each upload in turn, most urgent first, takes the earliest time that's still
// free, which leaves it the most passes to fall back on. If that makes it late, a more urgent
// one may move aside. That costs it no cover, unless it's late too and the move saves more. Moves
// can free time, so those that end up late then choose again.
part planner_terms

import ./choice { Search, are_in_order, can_add, exchanges_in, is_opening, lateness_of }
import ./priority { Need, Policy, Standing, rank, standings_of }
import ./scenario { ExchangeTime, Pass, UploadId, never_due }
import ./spans { Span, elapsed, elapsed_grows, end_of_time, time_before }
import ./timetable { Booking, Timetable, bookings_never_clash }

// In an overloaded fleet nearly every upload is late and nearly none can move, so the search is cut
// short. These limit how many others one upload asks to move, and how many refusals a plan takes.
const max_rivals = 8
const max_refusals = 200

// The planned activation of an upload that's unbooked.
const never_activated = end_of_time

type Planner {
  timetable: Timetable,
  fixed: ProofOnly<Timetable>,
  exchange_time: ExchangeTime,
  needs: [Need],
  positions: Map<UploadId, Size>,  // Where each upload is in `needs`.
  booked: Map<UploadId, List<Booking>> = Map(),
  refusals: Size = 0,
}
  claim @timetable.given == @fixed.given and @exchange_time == @fixed.given.link.exchange_time
  claim every need in @needs { need.is_possible(@fixed.given) }
  claim are_distinct(@needs)
  claim every _, bookings in @booked { bookings.size > 0 }
  claim every upload, at in @positions { @needs.get(at)?.upload == upload }
  // The timetable has the fixed bookings and those in `booked`, and no others.
  claim every booking: Booking {
    @timetable.has(booking) == (@fixed.has(booking) or @bookings(booking.upload).has(booking))
  }
  claim every upload: UploadId {
    every booking in @bookings(upload) { booking.upload == upload and not @fixed.has(booking) }
  }
  claim every upload: UploadId { are_in_order(@bookings(upload)) }
  // An upload has just the exchanges that it needs, or none.
  claim every need in @needs {
    @bookings(need.upload).size == 0
      or exchanges_in(@bookings(need.upload), @exchange_time) == need.exchanges
  }

fn Planner.new(take fixed: Timetable, needs: [Need], exchange_time: ExchangeTime) -> Planner {
  proved require exchange_time == fixed.given.link.exchange_time
  proved require are_distinct(needs) and every need in needs { need.is_possible(fixed.given) }
  claim identical(result.fixed, proof_only(old fixed)) and result.needs == needs
  claim result.exchange_time == exchange_time
  claim every upload: UploadId { result.bookings(upload).size == 0 }

  var positions = Map<UploadId, Size>()
  positions.reserve(needs.size)
  for at, need in needs { positions[need.upload] = at }

  Planner { fixed: proof_only(fixed), timetable: fixed, exchange_time, needs, positions }
}

// Searches the free time, and that of the `ignored` bookings, and returns what the need would
// choose. It books nothing. It edits the timetable only to note which passes are full, so that this
// search and later ones can skip them.
fn Planner.run_search(edit self, need: Need, ignored: [Booking]) -> List<Booking> {
  proved require @needs.has(need)
  claim identical(self, Planner { ..old self, timetable: @timetable })
  claim can_add(result, @timetable, need, ignored)
  claim result.size == 0 or exchanges_in(result, @exchange_time) == need.exchanges
  claim every stretch: Booking {
    if is_opening(
      stretch,
      old @timetable,
      need,
      need.window.start,
      @exchange_time * need.exchanges,
      ignored,
    ) {
      result.size > 0 and lateness_of(result, need) <= max(stretch.span.end - need.due, 0s)
    }
  }

  @timetable.note_full_passes(need.passes, need.window.start, @activation(need))
  search = Search { timetable: @timetable, need, ignored, exchange_time: @exchange_time }
  search.choose(search.earliest_opening(need.window.start, @exchange_time) else return [])
}

fn Planner.book(edit self, need: Need) {
  proved require @needs.has(need) and @bookings(need.upload).size == 0
  claim @differs_only_in(old self, need.upload)
  claim @missed_no_stretch(need, old @timetable)

  @assign(need, @run_search(need, []))
}

fn Planner.assign(edit self, need: Need, take bookings: List<Booking>) {
  proved require @needs.has(need) and @bookings(need.upload).size == 0
  proved require can_add(bookings, @timetable, need, [])
  proved require bookings.size == 0 or exchanges_in(bookings, @exchange_time) == need.exchanges
  claim @differs_only_in(old self, need.upload) and @bookings(need.upload) == old bookings

  prove every booking in bookings { not @timetable.has(booking) }
  for at, booking in bookings {
    invariant @timetable.given == @fixed.given
    invariant every other: Booking {
      @timetable.has(other) == ((old @timetable).has(other) or bookings[..at].has(other))
    }

    @timetable.add(booking)
  }

  if not bookings.is_empty() { @booked[need.upload] = bookings }
}

fn Planner.release(edit self, need: Need) -> List<Booking> {
  claim @differs_only_in(old self, need.upload)
  claim result == (old self).bookings(need.upload) and @bookings(need.upload).size == 0

  bookings = @booked.swap_remove(need.upload) else []
  @timetable.remove_all(bookings)
  bookings
}

// Puts back what `release` took from the planner as it `was`.
fn Planner.restore(edit self, need: Need, take bookings: List<Booking>, was: ProofOnly<Planner>) {
  proved require @has_same_job(was)
    and @needs.has(need)
    and bookings == was.bookings(need.upload)
    and @bookings(need.upload).size == 0
  proved require every booking: Booking {
    if @timetable.has(booking) { was.timetable.has(booking) }
  }

  claim @differs_only_in(old self, need.upload)
  claim @bookings(need.upload) == was.bookings(need.upload)

  proof bookings_never_clash(was.timetable)
  @assign(need, bookings)
}

fn Planner.lateness(self, need: Need) -> Duration {
  claim if @bookings(need.upload).last() is some(final) {
    result == max(final.span.end - need.due, 0s)
  }

  // Having no booking is worse than finishing at the last moment.
  claim if @needs.has(need) and @bookings(need.upload).size == 0 {
    result > max(need.window.end - need.due, 0s)
  }

  lateness_of(@booked.get(need.upload) else [], need)
}

// When the plan has the upload active.
fn Planner.activation(self, need: Need) -> Moment {
  claim result == (@bookings(need.upload).last()?.span.end else never_activated)

  @booked.get(need.upload)?.last()?.span.end else never_activated
}

// How much of the need's time at risk goes by before its planned activation.
fn Planner.gap(self, need: Need) -> Duration {
  claim result == elapsed(need.at_risk, @activation(need))

  time_before(need.at_risk, @activation(need))
}

// Returns the first few uploads that this plan has put on the need's passes, up to its planned
// activation if it has one. One that's never due leaves out those that are due, since a move could
// cost them a fallback.
fn Planner.rivals(self, need: Need) -> List<UploadId> {
  claim every rival in result { rival != need.upload and @booked.has(rival) }
  claim every later in 0..result.size { not result[..later].has(result[later]) }
  claim every other in @needs {
    if need.due == never_due and result.has(other.upload) { other.due == never_due }
  }

  activation = @activation(need)
  var rivals = List<UploadId>()
  for pass in need.passes {
    if pass.span.start >= activation { break }
    window = pass.span.overlap(need.window) else continue
    for upload in @timetable.uploads_near(pass.antenna, window) {
      if upload == need.upload or not @booked.has(upload) { continue }
      if need.due == never_due and @needs[@positions[upload]].due != never_due { continue }
      rivals.push_unique(upload)
      if rivals.size == max_rivals { return rivals }
    }
  }

  rivals
}

// Lets `need` choose before `rival`, if that helps it and makes the rival no later. A rival that's
// late already also gives way if that shortens their two gaps, added together.
fn Planner.try_going_first(edit self, need: Need, rival: Need) {
  proved require @needs.has(need) and @needs.has(rival) and need.upload != rival.upload
  claim @has_same_job(old self)
  claim @lateness(need) <= (old self).lateness(need) and @is_fair_to(rival, need, old self)
  claim @gap(need) <= (old self).gap(need)

  claim every upload: UploadId {
    upload == need.upload
      or upload == rival.upload
      or @bookings(upload) == (old self).bookings(upload)
  }

  (lateness, rival_lateness) = (@lateness(need), @lateness(rival))
  (gap, rival_gap) = (@gap(need), @gap(rival))
  both = (@booked.get(need.upload) else []) + (@booked.get(rival.upload) else [])
  sooner = @run_search(need, both)
  if lateness_of(sooner, need) >= lateness {
    @refusals += 1
    return
  }

  bookings = @release(need)
  rival_bookings = @release(rival)
  @assign(need, sooner)
  @book(rival)
  if @lateness(rival) <= rival_lateness { return }
  if rival_lateness > 0s and @gap(rival) - rival_gap < gap - @gap(need) { return }
  _ = @release(rival)
  _ = @release(need)
  @restore(need, bookings, proof_only(old self))
  @restore(rival, rival_bookings, proof_only(old self))
  @refusals += 1
}

fn Planner.place(edit self, need: Need) {
  proved require @needs.has(need) and @bookings(need.upload).size == 0
  claim @has_same_job(old self)

  // An upload that's on time stays so. A late one is made later only to save more than it loses.
  claim every other in @needs {
    if (old self).lateness(other) == 0s { @lateness(other) == 0s }
  }

  claim every other in @needs { @is_fair_to(other, need, old self) }

  // A schedule that adds no cover never changes the bookings of one that does.
  claim every other in @needs {
    if need.due == never_due and other.due != never_due {
      @bookings(other.upload) == (old self).bookings(other.upload)
    }
  }

  // No other upload is booked.
  claim every upload: UploadId {
    if upload != need.upload and (old self).bookings(upload).size == 0 {
      @bookings(upload).size == 0
    }
  }

  @book(need)
  proof elapsed_grows(need.at_risk, @activation(need), never_activated)
  if @lateness(need) == 0s or @refusals >= max_refusals { return }
  rivals = @rivals(need)
  for at, rival in rivals {
    invariant every other in @needs { @is_fair_to(other, need, old self) }
    invariant @gap(need) <= (old self).gap(need)
    invariant every later in at..rivals.size {
      @bookings(rivals[later]) == (old self).bookings(rivals[later])
    }

    @try_going_first(need, @needs[@positions[rival]])
    if @lateness(need) == 0s { return }
  }
}

// Lets the need choose from the free time and its own. Returns whether that finished it sooner.
fn Planner.choose_again(edit self, need: Need) -> Bool {
  proved require @needs.has(need)
  claim @differs_only_in(old self, need.upload)
  claim @activation(need) <= (old self).activation(need)
  claim result or (identical(@booked, old @booked) and @missed_no_stretch(need, old @timetable))

  lateness = @lateness(need)
  if lateness == 0s { return false }
  bookings = @run_search(need, @booked.get(need.upload) else [])
  if lateness_of(bookings, need) >= lateness { return false }
  _ = @release(need)
  @assign(need, bookings)
  true
}

// Has each of these needs choose again, and returns whether any gained.
fn Planner.all_choose_again(edit self, ranked: [Standing]) -> Bool {
  proved require every standing in ranked { standing.need < @needs.size }
  claim @has_same_job(old self)
  claim every need in @needs { @activation(need) <= (old self).activation(need) }
  claim result or every standing in ranked { @missed_no_stretch(@needs[standing.need], @timetable) }

  claim every upload: UploadId {
    @bookings(upload) == (old self).bookings(upload)
      or any standing in ranked { @needs[standing.need].upload == upload }
  }

  var has_gained = false
  for at, standing in ranked {
    invariant @has_same_job(old self)
    invariant has_gained or identical(@booked, old @booked)
    invariant has_gained
      or every done in ranked[..at] { @missed_no_stretch(@needs[done.need], old @timetable) }

    proof more_room_loses_no_opening(old @timetable, @timetable)
    if @choose_again(@needs[standing.need]) { has_gained = true }
  }

  proof more_room_loses_no_opening(@timetable, old @timetable)
  has_gained
}

// Has the needs from `start` to `end` of the ranking choose their time, one after another.
fn Planner.place_in_turn(edit self, ranked: [Standing], start: Size, end: Size) {
  proved require start <= end <= ranked.size and are_ranked_once(ranked, @needs)
  proved require @has_booked_only(ranked[..start])
  claim @has_same_job(old self) and @has_booked_only(ranked[..end])
  claim every at in start..end {
    any Planner.place(_, placed) returned _ { placed == @needs[ranked[at].need] }
  }

  claim if every at in start..end { @needs[ranked[at].need].due == never_due } {
    @has_same_due_bookings(old self)
  }

  for at in start..end {
    invariant @has_same_job(old self) and @has_booked_only(ranked[..at])
    invariant every done in start..at {
      any Planner.place(_, placed) returned _ { placed == @needs[ranked[done].need] }
    }

    invariant if every done in start..at { @needs[ranked[done].need].due == never_due } {
      @has_same_due_bookings(old self)
    }

    @place(@needs[ranked[at].need])
  }
}

// Has these needs choose again and again, until none gains.
fn Planner.settle(edit self, ranked: [Standing]) {
  proved require every standing in ranked { standing.need < @needs.size }
  proved require @has_booked_only(ranked)
  claim @has_same_job(old self) and @has_booked_only(ranked)
  claim every standing in ranked { @missed_no_stretch(@needs[standing.need], @timetable) }

  while @all_choose_again(ranked) {}
}

// Returns the lateness of each upload that's due, and is late or unbooked.
fn Planner.lateness_by_upload(self) -> Map<UploadId, Duration> {
  var late = Map<UploadId, Duration>()
  for need in @needs {
    if need.due != never_due and @lateness(need) > 0s { late[need.upload] = @lateness(need) }
  }

  late
}

// `lateness` has each upload that's due, and is late or unbooked.
pub data Plan { timetable: Timetable, lateness: Map<UploadId, Duration> }

// Adds bookings for the needs around those that are `fixed`, in three steps. The uploads that are
// due choose in turn, then those of them that are late choose again, and then the spare ones
// choose.
pub fn plan(
  take fixed: Timetable,
  needs: [Need],
  policy: Policy,
  exchange_time: ExchangeTime,
) -> Plan {
  proved require exchange_time == fixed.given.link.exchange_time
  proved require every need in needs { need.is_possible(fixed.given) }
  proved require are_distinct(needs)
  claim result.timetable.given == (old fixed).given
  claim every booking: Booking {
    if (old fixed).has(booking) { result.timetable.has(booking) }
  }

  claim every booking: Booking {
    if result.timetable.has(booking) {
      (old fixed).has(booking) or any need in needs { need.upload == booking.upload }
    }
  }

  // No upload that's due is left late or unbooked if one free stretch would finish it sooner.
  claim every need in needs {
    need.due == never_due or has_no_better_stretch(result.timetable, old fixed, need)
  }

  // When an upload chooses its time, none that's less urgent has been given any.
  claim before Planner.place(so_far, need) {
    every other in needs {
      if need.is_more_urgent(other, policy, exchange_time) {
        so_far.bookings(other.upload).size == 0
      }
    }
  }

  // Whatever the policy, no time goes to a spare schedule until each that adds cover has chosen.
  claim before Planner.place(so_far, need) {
    every spare in needs {
      if spare.due == never_due and need.due != never_due {
        so_far.bookings(spare.upload).size == 0
      }
    }
  }

  // Every upload gets its turn.
  claim every need in needs {
    any Planner.place(_, placed) returned _ { placed == need }
  }

  // An upload's time is taken back only when it chooses again, or in a move.
  claim never uses Timetable.remove except [Planner.try_going_first, Planner.choose_again]

  // Every move is made by `place`, so its claims about fairness cover them all.
  claim never uses Planner.try_going_first except [Planner.place]

  ranked = rank(standings_of(needs, exchange_time), policy)
  due_count = ranked.partition_point(standing => standing.due != never_due)
  var planner = Planner(fixed, needs, exchange_time)
  planner.place_in_turn(ranked, 0, due_count)
  planner.settle(ranked[..due_count])
  spec settled = planner
  planner.place_in_turn(ranked, due_count, ranked.size)
  proof spares_spoil_nothing(settled, planner)
  proof bookings_give_lateness(planner)
  Plan { lateness: planner.lateness_by_upload(), timetable: planner.timetable }
}
