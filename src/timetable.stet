// Who is booked on each antenna, and where there's still room.
import ./scenario { AntennaId, ExchangeTime, Pass, Scenario, TurnTime, UploadId }
import ./spans { Span }

// Part of a pass, set aside for a whole number of one upload's exchanges.
pub data Booking { pass: Pass, span: Span, upload: UploadId }

// The bookings of one antenna or one satellite, in order. A satellite needs no time to turn.
type Lane { turn_time: TurnTime, bookings: List<Booking> = [] }

// The time that has to be left between `booking` and a booking on `pass`.
fn Lane.margin(self, booking: Booking, pass: Pass) -> Duration {
  if booking.pass.id == pass.id { 0s } else { @turn_time }
}

// The position of the first booking that starts at `moment` or later.
fn Lane.position(self, moment: Moment) -> Size {
  @bookings.partition_point(booking => booking.span.start < moment)
}

// The bookings that come within a turn of `window`.
fn Lane.near(self, window: Span) -> [Booking] {
  first = @bookings.partition_point(booking => booking.span.end + @turn_time <= window.start)
  @bookings[first..@position(window.end + @turn_time)]
}

fn Lane.first_opening(self, pass: Pass, window: Span, length: ExchangeTime) -> Span? {
  var start = window.start
  for booking in @near(window) {
    margin = @margin(booking, pass)
    end = min(window.end, booking.span.start - margin)
    if end - start >= length { return Span { start, end } }
    start = max(start, booking.span.end + margin)
  }

  if window.end - start >= length { Span { start, end: window.end } } else { none }
}

fn Lane.add(edit self, booking: Booking) {
  @bookings.insert(@position(booking.span.start), booking)
}

fn Lane.remove(edit self, booking: Booking) {
  removed = @bookings.remove(@position(booking.span.start))
  if removed != booking { panic("only a booking that was added is removed") }
}

pub type Timetable { antennas: List<Lane>, satellites: List<Lane> }

pub fn Timetable.new(given: Scenario) -> Timetable {
  Timetable {
    antennas: given.antennas.map(antenna => Lane { turn_time: antenna.turn_time }),
    satellites: given.satellites.map(_ => Lane { turn_time: 0s }),
  }
}

// Returns the first stretch of the pass, inside `window` and at least `length` long, in which both
// the antenna and the satellite are free. It runs on for as long as they are.
pub fn Timetable.first_opening(self, pass: Pass, window: Span, length: ExchangeTime) -> Span? {
  var rest = try pass.span.overlap(window)
  loop {
    antenna_free = try @antennas[pass.antenna].first_opening(pass, rest, length)
    both_free = @satellites[pass.satellite].first_opening(pass, antenna_free, length)
    if both_free is not none { return both_free }
    rest = try Span.between(antenna_free.end, rest.end)
  }
}

// The booking has to be inside an opening.
pub fn Timetable.add(edit self, booking: Booking) {
  @antennas[booking.pass.antenna].add(booking)
  @satellites[booking.pass.satellite].add(booking)
}

pub fn Timetable.remove(edit self, booking: Booking) {
  @antennas[booking.pass.antenna].remove(booking)
  @satellites[booking.pass.satellite].remove(booking)
}

// Returns the uploads that hold the antenna in `window`, or within a turn of it.
pub fn Timetable.uploads_near(self, antenna: AntennaId, window: Span) -> List<UploadId> {
  @antennas[antenna].near(window).map(booking => booking.upload)
}

// Returns the antenna's first booking that starts at `moment` or later.
pub fn Timetable.next_booking(self, antenna: AntennaId, moment: Moment) -> Booking? {
  lane = @antennas[antenna]
  lane.bookings.get(lane.position(moment))
}
