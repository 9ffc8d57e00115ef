// All that the ground knows and decides during a run. It uses no port and no clock. Its caller
// carries out the exchanges that it asks for, and moves it from one moment to the next.
part mission_plan, mission_terms

import ./dish { Contact, Dish, Slot }
import ./planner
import ./priority { Need, Policy, rank, standings_of }
import ./replanning { Outcome, Replanning, Thresholds }
import ./scenario {
  AntennaId, Count, ExchangeTime, Pass, SatelliteId, Scenario, UploadId, never_due, start_in_order,
}
import ./spans { Span, have_same_moments, is_in_any, merged }
import ./timetable { Booking, Timetable, bookings_never_clash }
import ./track { Track }
import ./transfer { Reply, Request, Transfer, upload_of }

pub data Exchange { slot: Slot, request: Request }

pub type Event =
  | arrived(UploadId)
  | withdrawn(UploadId)
  | began(Booking)
  | activated(UploadId)
  | lost(Pass)
  | regained(Pass)
  | fell_short(Booking)

type Station {
  dish: Dish,
  booking: Booking? = none,    // The one that's under way, or else the latest.
  busy_until: Moment? = none,  // The end of the exchange that's under way.
  is_behind: Bool = false,     // An exchange that the plan counts on has achieved nothing.
}

pub type Mission {
  pub readonly given: Scenario,
  pub readonly now: Moment,
  pub readonly transfers: List<Transfer>,
  stations: List<Station>,
  timetable: Timetable,
  tracks: List<Track>,  // One for each satellite.
  uploads_by_satellite: List<List<UploadId>>,
  next_arrival: Moment?,
  policy: Policy = :nearest_to_running_out,
  replanning: Replanning,
  events: List<Event> = [],
}
  // Each upload has one transfer, whose blocks are its whole schedule.
  claim @transfers.size == @given.uploads.size
  claim every id, transfer in @transfers { transfer.carries(id, @given.uploads[id].contents) }
  // A patch reuses no block that differs from its own.
  claim every transfer in @transfers { transfer.matches_sources(@transfers) }
  // Each antenna has one dish, which has that antenna's turning time.
  claim @stations.size == @given.antennas.size
  claim every antenna, station in @stations {
    station.dish.antenna == antenna and station.dish.turn_time == @given.antennas[antenna].turn_time
  }
  // The timetable is for this scenario, and agrees with what each dish has done.
  claim @timetable.given == @given
  claim every station in @stations { station.is_in_step(@timetable, @now) }
  // No arrival is passed over. Once those at `now` are taken in, all that's still to begin is for
  // uploads that have arrived and aren't withdrawn.
  claim @given.period.start <= @now <= (@next_arrival else @now)
  claim @given.is_quiet_until(@now, @next_arrival)
  claim every station in @stations {
    if station.booking is some(booking) { @next_arrival != booking.span.start }
  }
  claim @next_arrival == @now or every station in @stations { station.may_go_on(@given, @now) }
  claim @next_arrival == @now or @replanning.needs_whole_plan() or @may_send_all_that_is_booked()
  // Each satellite's lists have all of its own passes and uploads, and no others.
  claim every satellite, track in @tracks { track.all == @given.passes_of(satellite) }
  claim every satellite, ids in @uploads_by_satellite { ids == @given.uploads_of(satellite) }
  claim every track in @tracks { track.now <= @now and track.link == @given.link }
  // A pass's id is its position, so no two have the same one.
  claim every id, pass in @given.passes { pass.id == id }
  // Once a pass is lost, every plan goes by the fewest chances.
  claim @policy is :fewest_chances or not @has_a_lost_pass()
  claim every method {
    old @policy is :nearest_to_running_out or @policy is :fewest_chances
  }
  // Nothing but a lost pass ends the priority of those nearest to running out. `advance` is
  // covered by each of its steps.
  claim every method except [advance] { @policy == old @policy or @has_a_lost_pass() }
  // The scenario never changes, and a dish changes only when an exchange begins.
  claim every method { @given == old @given }
  claim every method except [begin_exchanges] {
    every antenna, station in old @stations { @stations.get(antenna)?.dish == station.dish }
  }

pub fn Mission.new(take given: Scenario, thresholds: Thresholds = Thresholds {}) -> Mission {
  require every id in 0..given.passes.size { given.passes[id].id == id }
  claim result.given == old given and result.policy is :nearest_to_running_out
  claim result.has_heard_all()

  var passes_by_satellite = List.filled(given.satellites.size, List<Pass>())
  in_order = given.passes_in_order()
  for at, pass in in_order {
    invariant every satellite, passes in passes_by_satellite {
      passes == in_order[..at].filter(done => done.satellite == satellite)
    }

    passes_by_satellite[pass.satellite].push(pass)
  }

  var uploads_by_satellite = List.filled(given.satellites.size, List<UploadId>())
  for id, upload in given.uploads { uploads_by_satellite[upload.satellite].push(id) }

  var mission = Mission {
    now: given.period.start,
    transfers: List.filled_by(given.uploads.size, upload => {
      Transfer(upload, given.uploads[upload].contents, given.link.block_bytes)
    }),
    stations: List.filled_by(given.antennas.size, antenna => {
      Station { dish: Dish(antenna, given.antennas[antenna].turn_time) }
    }),
    timetable: Timetable(given),
    tracks: passes_by_satellite.map(passes => Track(passes, given.period.start, given.link)),
    uploads_by_satellite,
    next_arrival: given.arrival_after(given.period.start),
    replanning: Replanning(thresholds, given.satellites.size),
    given,
  }

  mission.make_whole_plan()
  mission
}

fn Mission.booking_under_way(self, antenna: AntennaId) -> Booking? {
  latest = try @stations[antenna].booking
  if @now < latest.span.end { latest } else { none }
}

// Returns the booking that the antenna should be working on now, and takes it up if it's new.
fn Mission.current_booking(edit self, antenna: AntennaId) -> Booking? {
  proved require @stations.get(antenna) is some(station) and station.busy_until is none
  proved require @next_arrival != @now and not @replanning.needs_whole_plan()
  claim @next_arrival == old @next_arrival and not @replanning.needs_whole_plan()
  claim @now == old @now and @transfers == old @transfers and identical(@timetable, old @timetable)
  claim every other, station in old @stations { other == antenna or @stations[other] == station }
  claim @stations[antenna].busy_until is none
  claim (result is not none) == @stations[antenna].is_waiting_to_begin(@now)
  claim result is none or result == @stations[antenna].booking
  claim every booking: Booking {
    if (old self).starts_now(booking) and booking.pass.antenna == antenna { result == booking }
  }

  // The station's latest booking is still in the timetable, so the next one starts only when that's
  // over and the dish has had time to turn.
  proof bookings_never_clash(@timetable)
  if @booking_under_way(antenna) is some(booking) { return booking }
  next = try @timetable.next_booking(antenna, @now)
  if next.span.start != @now { return none }
  @stations[antenna].booking = next
  if not @is_lost(next.pass) { @events.push(:began(next)) }
  next
}

// Returns the exchanges that begin now, at most one for each antenna.
pub fn Mission.begin_exchanges(edit self) -> List<Exchange> {
  proved require @has_heard_all()

  // Each begins when its own antenna is free and has turned, and is recorded with that antenna's
  // earlier contacts.
  claim every exchange in result {
    (old self).may_begin(exchange.slot) and @has_recorded(exchange.slot.pass, exchange.slot.span)
  }

  claim every station in old @stations {
    every contact in station.dish.contacts { @has_recorded(contact.pass, contact.span) }
  }

  claim every later in 0..result.size {
    every earlier in 0..later {
      result[earlier].slot.pass.antenna < result[later].slot.pass.antenna
    }
  }

  // Each carries the request that an upload calls for, on a pass of that upload's own satellite.
  claim every exchange in result { @calls_for(exchange) }

  // None is for an upload that hasn't arrived or has been withdrawn.
  claim every exchange in result { @given.may_send(upload_of(exchange.request), @now) }

  // No time is held in vain: every booking that starts now is taken up.
  claim every booking: Booking {
    if (old self).starts_now(booking) { @has_taken_up(booking) }
  }

  // No dish refuses what's booked, so every booking that's under way gets its exchange.
  claim Dish.begin never returned none
  claim @has_begun_all()
  claim result.size == Dish.begin.calls.size

  proof bookings_never_clash(@timetable)
  var exchanges = List<Exchange>()
  for antenna in 0..@stations.size {
    invariant every other in antenna..@stations.size {
      @stations[other].dish == (old @stations)[other].dish
    }

    invariant every exchange in exchanges {
      exchange.slot.pass.antenna < antenna
        and (old self).may_begin(exchange.slot)
        and @has_recorded(exchange.slot.pass, exchange.slot.span)
    }

    invariant every exchange in exchanges { @given.may_send(upload_of(exchange.request), @now) }
    invariant every booking: Booking {
      if @starts_now(booking) and booking.pass.antenna < antenna { @has_taken_up(booking) }
    }

    if @stations[antenna].busy_until is not none { continue }
    booking = @current_booking(antenna) else continue
    proof one_exchange_less(booking.span.end - @now, @given.link.exchange_time)
    edit station = @stations[antenna]
    slot = station.dish.begin(booking.pass, @now, @given.link.exchange_time)
      else panic("the planner books only time that the antenna can give")
    station.busy_until = slot.span.end
    prove station.is_in_step(@timetable, @now)
    exchanges.push(Exchange { slot, request: @transfers[booking.upload].next_request() })
  }

  exchanges
}

// Returns when an exchange next ends, a booking starts or an upload arrives, or none if the run is
// over.
pub fn Mission.next_moment(self) -> Moment? {
  claim if result is some(moment) { @may_advance_to(moment) }

  // The run neither ends before a booking nor skips its start.
  claim every booking: Booking {
    if @timetable.has(booking) and @now < booking.span.start {
      result is some(moment) and moment <= booking.span.start
    }
  }

  // Nor does it end before an arrival, or skip one.
  claim @given.is_quiet_until(@now, result)

  var next = @next_arrival
  for antenna, station in @stations {
    invariant if @next_arrival is some(arrival) { next is some(earliest) and earliest <= arrival }
    invariant every done in @stations[..antenna] {
      if done.busy_until is some(end) { next is some(earliest) and earliest <= end }
    }

    invariant every booking: Booking {
      if @timetable.has(booking) and @now < booking.span.start and booking.pass.antenna < antenna {
        next is some(earliest) and earliest <= booking.span.start
      }
    }

    moment =
      station.busy_until else @timetable.next_booking(antenna, @now)?.span.start else continue
    next = min(moment, next else moment)
  }

  next
}

// Moves on to the next moment, and asks `reply_at` for the result of each exchange that ends then.
pub fn Mission.advance<E>(edit self, moment: Moment, reply_at: fn(AntennaId) -> Reply? fails E) {
  proved require @has_begun_all() and @may_advance_to(moment)
  claim if succeeds { @has_heard_all() }

  @now = moment
  for antenna in 0..@stations.size {
    invariant @now == moment and every done in 0..antenna { @stations[done].busy_until != moment }

    if @stations[antenna].busy_until == moment { @end_exchange(antenna, reply_at(antenna)) }
  }

  if @next_arrival == moment { @note_arrivals() }

  // A partial plan may call for a whole one.
  if @replanning.uploads_for_partial_plan() is some(uploads) { @make_partial_plan(uploads) }
  if @replanning.needs_whole_plan() { @make_whole_plan() }
}

fn Mission.note_arrivals(edit self) {
  proved require @next_arrival == @now
  claim @now == old @now and @next_arrival != @now
  claim every antenna, station in @stations {
    station.busy_until == (old @stations)[antenna].busy_until
  }

  for id in 0..@given.uploads.size {
    if @given.arrival(id) == @now { @events.push(:arrived(id)) }
  }

  for id in 0..@given.uploads.size {
    if @given.withdrawal(id, @now) == @now { @events.push(:withdrawn(id)) }
  }

  for antenna in 0..@stations.size { @end_booking_if_withdrawn(antenna) }

  @next_arrival = @given.arrival_after(@now)
  @replanning.note(:arrival)
}

// A withdrawn upload's exchange that's under way finishes, and its booking ends there.
fn Mission.end_booking_if_withdrawn(edit self, antenna: AntennaId) {
  proved require @next_arrival == @now and antenna < @stations.size
  claim identical(self, Mission { ..old self, stations: @stations, timetable: @timetable })
  claim every other, station in old @stations { other == antenna or @stations[other] == station }
  claim @stations[antenna].busy_until == (old @stations)[antenna].busy_until
  claim @stations[antenna].may_go_on(@given, @now)

  booking = @booking_under_way(antenna) else return
  if @given.is_current(booking.upload, @now) { return }
  end = @stations[antenna].busy_until else @now
  @stations[antenna].booking = @timetable.cut_short(booking, end)
}

fn Mission.end_exchange(edit self, antenna: AntennaId, reply: Reply?) {
  proved require @stations.get(antenna)?.busy_until == @now
  claim @now == old @now

  booking = @stations[antenna].booking else panic("an exchange is part of a booking")
  left_before = @transfers[booking.upload].exchanges_left()
  if reply is some(heard) { @note_reply(booking, heard) } else { @note_silence(booking) }

  is_lost = @is_lost(booking.pass)
  edit station = @stations[antenna]
  station.busy_until = none
  if is_lost { return }
  if @transfers[booking.upload].exchanges_left() >= left_before { station.is_behind = true }
  if station.is_behind and booking.span.end == @now {
    @events.push(:fell_short(booking))
    @replanning.note(:shortfall(@uploads_by_satellite[booking.pass.satellite]))
  }
}

fn Mission.note_reply(edit self, booking: Booking, reply: Reply) {
  proved require @given.passes.has(booking.pass)

  if @tracks[booking.pass.satellite].note_reply(booking.pass, @now) {
    @events.push(:regained(booking.pass))
    @replanning.note(:pass_regained)
  }

  @transfers[booking.upload].hear(reply)
  @update_patches(booking.upload)
  if @is_active(booking.upload) { @note_activation(booking.upload) }
}

// Passes what's confirmed of an upload down its chain of patches. Those that are still to arrive
// are kept up to date too, though no plan or report sees that until they do.
fn Mission.update_patches(edit self, upload: UploadId) {
  var base = upload
  while @given.patch_of(base) is some(patch) {
    confirmed_before = @transfers[patch].confirmed
    @transfers.edit_two(patch, base, (newer, older) => newer.reuse(older))
    if @transfers[patch].confirmed == confirmed_before { break }
    base = patch
  }
}

fn Mission.note_activation(edit self, id: UploadId) {
  @events.push(:activated(id))

  upload = @given.uploads[id]
  for other in @uploads_by_satellite[upload.satellite] {
    overlaps = @given.uploads[other].covers.overlap(upload.covers) is not none
    if overlaps and @is_waiting(other) { @replanning.note(:overlap(other)) }
  }
}

// If the pass is now lost, its booking ends at once, which frees the antenna for others.
fn Mission.note_silence(edit self, booking: Booking) {
  proved require @stations.get(booking.pass.antenna) is some(station)
    and station.booking == booking
    and station.busy_until == @now
  claim @now == old @now and @stations[booking.pass.antenna].busy_until == @now

  if @is_lost(booking.pass) { return @book_probe(booking.pass) }
  if @tracks[booking.pass.satellite].note_silence(booking.pass, @now) {
    @policy = :fewest_chances
    @stations[booking.pass.antenna].booking = @timetable.cut_short(booking, @now)
    @events.push(:lost(booking.pass))
    @replanning.note(:pass_lost)
  }
}

// Returns what has happened since the last call.
pub fn Mission.take_events(edit self) -> List<Event> { replace(edit @events, []) }

// Returns the contacts so far, in order of their starts.
pub fn Mission.contacts(self) -> List<Contact> {
  @stations.flat_map(station => station.dish.contacts).sorted_by(contact => contact.span.start)
}
