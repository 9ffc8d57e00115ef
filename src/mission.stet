// All that the ground knows and decides during a run. It uses no port and no clock. Its caller
// carries out the exchanges that it asks for, and moves it from one moment to the next.
import ./dish { Contact, Dish, Slot }
import ./planner
import ./priority { Need, Policy }
import ./scenario { AntennaId, Count, Pass, Scenario, UploadId }
import ./spans { Span }
import ./timetable { Booking, Timetable }
import ./transfer { Reply, Request, Transfer }

pub data Exchange { slot: Slot, request: Request }

pub type Event = began(Booking) | activated(UploadId)

type Station {
  dish: Dish,
  booking: Booking? = none,    // The one that's under way, or else the latest.
  busy_until: Moment? = none,  // The end of the exchange that's under way.
}

pub type Mission {
  pub readonly given: Scenario,
  pub readonly now: Moment,
  pub readonly transfers: List<Transfer>,
  stations: List<Station>,
  timetable: Timetable,
  passes_by_satellite: List<List<Pass>>,  // Each list is in order of the passes' starts.
  events: List<Event> = [],
}

pub fn Mission.new(take given: Scenario) -> Mission {
  var passes_by_satellite = List.filled(given.satellites.size, List<Pass>())
  for pass in given.passes.sorted_by(pass => pass.span.start) {
    passes_by_satellite[pass.satellite].push(pass)
  }

  var mission = Mission {
    now: given.period.start,
    transfers: List.filled_by(given.uploads.size, upload => {
      Transfer(upload, given.uploads[upload].contents, given.link.block_bytes)
    }),
    stations: given.antennas.map(antenna => Station { dish: Dish(antenna.turn_time) }),
    timetable: Timetable(given),
    passes_by_satellite,
    given,
  }

  mission.plan(:nearest_to_running_out)
  mission
}

// The time from `start` in which the upload is worth working on. A schedule that's activated at
// its very end would cover nothing.
fn Mission.window(self, upload: UploadId, start: Moment) -> Span? {
  Span.between(start, @given.uploads[upload].covers.end - 1us)
}

fn Mission.plan(edit self, policy: Policy) {
  var needs = List<Need>()
  for upload, transfer in @transfers {
    needs.push(Need {
      upload,
      exchanges: Count.of(transfer.exchanges_left()) else continue,
      passes: @passes_by_satellite[@given.uploads[upload].satellite],
      window: @window(upload, @now) else continue,
      due: @given.due(upload),
    })
  }

  @timetable = planner.plan(Timetable(@given), needs, policy, @given.link.exchange_time)
}

// Returns the booking that the antenna should be working on now, and takes it up if it's new.
fn Mission.current_booking(edit self, antenna: AntennaId) -> Booking? {
  if @stations[antenna].booking is some(latest) and @now < latest.span.end { return latest }
  next = try @timetable.next_booking(antenna, @now)
  if next.span.start != @now { return none }
  @stations[antenna].booking = next
  @events.push(:began(next))
  next
}

// Returns the exchanges that begin now, at most one for each antenna.
pub fn Mission.begin_exchanges(edit self) -> List<Exchange> {
  var exchanges = List<Exchange>()
  for antenna in 0..@stations.size {
    if @stations[antenna].busy_until is not none { continue }
    booking = @current_booking(antenna) else continue
    edit station = @stations[antenna]
    slot = station.dish.begin(booking.pass, @now, @given.link.exchange_time)
      else panic("the planner books only time that the antenna can give")
    station.busy_until = slot.span.end
    exchanges.push(Exchange { slot, request: @transfers[booking.upload].next_request() })
  }

  exchanges
}

// Returns when an exchange next ends or a booking next starts, or none if the run is over.
pub fn Mission.next_moment(self) -> Moment? {
  var next: Moment? = none
  for antenna, station in @stations {
    moment =
      station.busy_until else @timetable.next_booking(antenna, @now)?.span.start else continue
    next = min(moment, next else moment)
  }

  next
}

// Moves on to the next moment, and asks `reply_at` for the result of each exchange that ends then.
pub fn Mission.advance<E>(edit self, moment: Moment, reply_at: fn(AntennaId) -> Reply? fails E) {
  @now = moment
  for antenna in 0..@stations.size {
    if @stations[antenna].busy_until == moment { @end_exchange(antenna, reply_at(antenna)) }
  }
}

fn Mission.end_exchange(edit self, antenna: AntennaId, reply: Reply?) {
  edit station = @stations[antenna]
  booking = station.booking else panic("an exchange is part of a booking")
  station.busy_until = none

  edit transfer = @transfers[booking.upload]
  if reply is some(heard) { transfer.hear(heard) }
  if transfer.stage is :active(_) { @events.push(:activated(booking.upload)) }
}

// Returns what has happened since the last call.
pub fn Mission.take_events(edit self) -> List<Event> { replace(edit @events, []) }

// Returns the contacts so far, in order of their starts.
pub fn Mission.contacts(self) -> List<Contact> {
  @stations.flat_map(station => station.dish.contacts).sorted_by(contact => contact.span.start)
}
