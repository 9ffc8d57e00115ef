// Who is booked on each antenna, and where there's still room.
import ./pass_set { PassSet }
import ./scenario { AntennaId, ExchangeTime, Pass, SatelliteId, Scenario, TurnTime, UploadId }
import ./spans { Span }

// Part of a pass, set aside for a whole number of one upload's exchanges.
pub data Booking { pass: Pass, span: Span, upload: UploadId }

// Whether the booking is a whole number of exchanges, inside a pass of its upload's satellite.
pub spec fn Booking.is_possible(self, given: Scenario) -> Bool {
  given.can_send(@upload, @pass)
    and @pass.span.contains(@span)
    and @span.length() % given.link.exchange_time == 0s
}

// Whether `span` misses the booking, and leaves a turn between them if it's on another pass.
pub spec fn Booking.is_clear_of(self, pass: Pass, span: Span, turn_time: TurnTime) -> Bool {
  margin = if @pass == pass { 0s } else { turn_time }
  span.start - @span.end >= margin or @span.start - span.end >= margin
}

// Whether the booking leaves both the antenna and the satellite free for `span` of this pass.
pub spec fn Booking.leaves_room(self, pass: Pass, span: Span, given: Scenario) -> Bool {
  antenna = given.antennas.get(pass.antenna) else return false
  (@pass.antenna != pass.antenna or @is_clear_of(pass, span, antenna.turn_time))
    and (@pass.satellite != pass.satellite or @is_clear_of(pass, span, 0s))
}

// Entries are kept small, since adding one to a lane may move thousands of others.
type Entry { start: Moment, booking: Frozen<Booking> }

// Goes through some of a lane's bookings in order, without making a list of them.
pub type Bookings { rest: [Entry] }

pub Bookings is Iterator {
  fn next(edit self) -> Booking? {
    entry = try @rest.first()
    @rest = @rest[1..]
    entry.booking.value
  }
}

// The bookings of one antenna or one satellite, in order. A satellite needs no time to turn.
type Lane {
  turn_time: TurnTime,
  entries: List<Entry> = [],
  bookings: ProofOnly<List<Booking>> = proof_only([]),
}
  claim @entries.size == @bookings.size
  claim every at, booking in @bookings {
    @entries[at].booking.value == booking and @entries[at].start == booking.span.start
  }
  claim every later in 0..@bookings.size {
    every earlier in 0..later {
      @bookings[earlier].span.end <= @bookings[later].span.start
        and @bookings[earlier].is_clear_of(@bookings[later].pass, @bookings[later].span, @turn_time)
    }
  }

spec fn Lane.is_free(self, pass: Pass, span: Span, ignored: [Booking]) -> Bool {
  every booking in @bookings {
    ignored.has(booking) or booking.is_clear_of(pass, span, @turn_time)
  }
}

spec fn Lane.is_full(self, pass: Pass, exchange_time: ExchangeTime) -> Bool {
  every span: Span {
    if pass.span.contains(span) and span.length() >= exchange_time { not @is_free(pass, span, []) }
  }
}

// The time that has to be left between `booking` and a booking on `pass`.
fn Lane.margin(self, booking: Booking, pass: Pass) -> Duration {
  if booking.pass == pass { 0s } else { @turn_time }
}

// The position of the first booking that starts at `moment` or later.
fn Lane.position(self, moment: Moment) -> Size {
  claim result <= @bookings.size
  claim every at, booking in @bookings { (at < result) == (booking.span.start < moment) }

  @entries.partition_point(entry => entry.start < moment)
}

fn Lane.ending_after(self, moment: Moment) -> [Entry] {
  @entries[@entries.partition_point(entry => entry.booking.span.end <= moment)..]
}

// The bookings that come within a turn of `window`.
fn Lane.near(self, window: Span) -> [Entry] {
  // It misses none of them.
  claim every booking in @bookings {
    booking.span.distance(window) >= @turn_time
      or any entry in result { entry.booking.value == booking }
  }

  ahead = @ending_after(window.start - @turn_time)
  ahead[..ahead.partition_point(entry => entry.start < window.end + @turn_time)]
}

// The position of the last booking before `moment` that isn't ignored. Whatever is clear of that
// one is clear of the earlier ones too, though a single turn may span thousands of them.
fn Lane.last_before(self, moment: Moment, ignored: [Booking]) -> Size {
  claim result == 0
    or (@bookings.get(result) is some(booking)
      and booking.span.start < moment
      and not ignored.has(booking))

  @entries[..@position(moment)].find_last_where(entry => not ignored.has(entry.booking.value))
    else 0
}

fn Lane.first_opening(
  self,
  pass: Pass,
  window: Span,
  length: ExchangeTime,
  ignored: [Booking],
) -> Span? {
  claim if result is some(span) {
    window.contains(span) and span.length() >= length and @is_free(pass, span, ignored)
  }

  // It passes over no time that's free, and runs on for as long as it can.
  claim every wanted: Span {
    if window.contains(wanted) and wanted.length() >= length and @is_free(pass, wanted, ignored) {
      result is some(span) and (span.contains(wanted) or span.end <= wanted.start)
    }
  }

  first = @last_before(window.start, ignored)
  var start = window.start
  for at in first..@entries.size {
    invariant every passed in @bookings[first..at] {
      ignored.has(passed) or passed.span.end + @margin(passed, pass) <= start
    }

    invariant every wanted: Span {
      if window.contains(wanted) and wanted.length() >= length and @is_free(pass, wanted, ignored) {
        start <= wanted.start
      }
    }

    if @entries[at].start - window.end >= @turn_time { break }
    booking = @entries[at].booking.value
    if ignored.has(booking) { continue }
    margin = @margin(booking, pass)
    end = min(window.end, booking.span.start - margin)
    if end - start >= length { return Span { start, end } }
    start = max(start, booking.span.end + margin)
  }

  if window.end - start >= length { Span { start, end: window.end } } else { none }
}

fn Lane.add(edit self, booking: Booking) {
  proved require @is_free(booking.pass, booking.span, [])
  claim every other: Booking {
    @bookings.has(other) == ((old @bookings).has(other) or other == booking)
  }

  at = @position(booking.span.start)
  @entries.insert(at, Entry { start: booking.span.start, booking: Frozen.of(booking) })
  @bookings = proof_only(@bookings[..at] + [booking] + @bookings[at..])
}

fn Lane.remove(edit self, booking: Booking) {
  claim (old @bookings).has(booking)
  claim every other: Booking {
    @bookings.has(other) == ((old @bookings).has(other) and other != booking)
  }

  at = @position(booking.span.start)
  removed = @entries.remove(at)
  @bookings = proof_only(@bookings.without(at))
  if removed.booking.value != booking { panic("only a booking that was added is removed") }
}

pub type Timetable {
  pub readonly given: ProofOnly<Scenario>,
  antennas: List<Lane>,
  satellites: List<Lane>,
  exchange_time: ExchangeTime,
  full: PassSet,  // Those that have been found to have no room. Searches skip them.
}
  claim @exchange_time == @given.link.exchange_time and @full.given == @given
  claim every pass in @given.passes {
    if @full.has(pass) {
      @antennas.get(pass.antenna) is some(lane) and lane.is_full(pass, @exchange_time)
    }
  }
  claim @antennas.size == @given.antennas.size
  claim every id, lane in @antennas { lane.turn_time == @given.antennas[id].turn_time }
  claim every lane in @satellites { lane.turn_time == 0s }
  // Each booking is in the lanes of its own antenna and its own satellite, and in no other.
  claim every id, lane in @antennas {
    every booking in lane.bookings {
      booking.pass.antenna == id
        and booking.is_possible(@given)
        and @satellites.get(booking.pass.satellite) is some(other)
        and other.bookings.has(booking)
    }
  }
  claim every id, lane in @satellites {
    every booking in lane.bookings { booking.pass.satellite == id and @has(booking) }
  }

pub spec fn Timetable.has(self, booking: Booking) -> Bool {
  @antennas.get(booking.pass.antenna) is some(lane) and lane.bookings.has(booking)
}

pub spec fn Timetable.is_free(self, pass: Pass, span: Span, ignored: [Booking]) -> Bool {
  every booking: Booking {
    if @has(booking) and not ignored.has(booking) { booking.leaves_room(pass, span, @given) }
  }
}

// Whether `span` is free, inside both the pass and the window, and at least `length` long.
pub spec fn Timetable.has_room(
  self,
  pass: Pass,
  span: Span,
  window: Span,
  length: ExchangeTime,
  ignored: [Booking],
) -> Bool {
  pass.span.contains(span)
    and window.contains(span)
    and span.length() >= length
    and @is_free(pass, span, ignored)
}

// No two bookings share an antenna or a satellite, or cut into an antenna's turn.
pub proof fn bookings_never_clash(timetable: Timetable) {
  claim every a: Booking {
    if timetable.has(a) { a.is_possible(timetable.given) }
  }

  claim every a: Booking {
    every b: Booking {
      if timetable.has(a) and timetable.has(b) and a != b {
        a.leaves_room(b.pass, b.span, timetable.given)
      }
    }
  }
}

pub fn Timetable.new(given: Scenario) -> Timetable {
  claim result.given == given and every booking: Booking { not result.has(booking) }

  Timetable {
    given: proof_only(given),
    antennas: given.antennas.map(antenna => Lane { turn_time: antenna.turn_time }),
    satellites: given.satellites.map(_ => Lane { turn_time: 0s }),
    exchange_time: given.link.exchange_time,
    full: PassSet(given),
  }
}

// Returns a timetable with no bookings. That's much quicker than making one from the scenario.
pub fn Timetable.emptied(self) -> Timetable {
  claim result.given == @given and every booking: Booking { not result.has(booking) }

  Timetable {
    ..self,
    antennas: @antennas.map(lane => Lane { turn_time: lane.turn_time }),
    satellites: @satellites.map(_ => Lane { turn_time: 0s }),
    full: @full.emptied(),
  }
}

// Notes which of the passes that start from `start` to `end` are full, as far as the first that
// isn't. In a crowded fleet, this saves each search from going through the same ones again.
pub fn Timetable.note_full_passes(edit self, passes: [Pass], start: Moment, end: Moment) {
  proved require every pass in passes { @given.passes.has(pass) }
  claim @given == old @given and every booking: Booking { @has(booking) == (old self).has(booking) }

  for pass in passes {
    if pass.span.start >= end { break }
    if pass.span.start < start or @full.has(pass) { continue }
    if @antennas[pass.antenna].first_opening(pass, pass.span, @exchange_time, []) is not none {
      break
    }

    @full.add(pass)
  }
}

// Whether the pass has been found to be full, and none of the `ignored` bookings is in its way.
pub fn Timetable.is_known_full(self, pass: Pass, ignored: [Booking]) -> Bool {
  proved require @given.passes.has(pass)
  claim every span: Span {
    if result and pass.span.contains(span) and span.length() >= @given.link.exchange_time {
      not @is_free(pass, span, ignored)
    }
  }

  @full.has(pass) and ignored.all(booking => {
    booking.span.distance(pass.span) >= @antennas[pass.antenna].turn_time
  })
}

// Returns the first stretch of the pass, inside `window` and at least `length` long, in which both
// the antenna and the satellite are free. It runs on for as long as they are. The time of the
// `ignored` bookings counts as free.
pub fn Timetable.first_opening(
  self,
  pass: Pass,
  window: Span,
  length: ExchangeTime,
  ignored: [Booking] = [],
) -> Span? {
  claim if result is some(span) { @has_room(pass, span, window, length, ignored) }

  // It passes over no time that's free.
  claim every wanted: Span {
    if @has_room(pass, wanted, window, length, ignored) {
      result is some(span) and span.start <= wanted.start
    }
  }

  var rest = try pass.span.overlap(window)
  loop {
    invariant pass.span.contains(rest) and window.contains(rest)
    invariant every wanted: Span {
      if @has_room(pass, wanted, window, length, ignored) { rest.contains(wanted) }
    }

    antenna_free = try @antennas[pass.antenna].first_opening(pass, rest, length, ignored)
    both_free = @satellites[pass.satellite].first_opening(pass, antenna_free, length, ignored)
    if both_free is not none { return both_free }
    rest = try Span.between(antenna_free.end, rest.end)
  }
}

// Returns when the antenna could start on `pass`, at `from` or later, if it had these bookings
// first.
pub fn Timetable.ready_for(self, pass: Pass, from: Moment, earlier: [Booking]) -> Moment {
  proved require every booking in earlier { booking.span.end <= from }
  claim from <= result
  claim every span: Span {
    if from <= span.start {
      (result <= span.start) == every booking in earlier { booking.leaves_room(pass, span, @given) }
    }
  }

  lane = @antennas[pass.antenna]
  var ready = from
  for booking in earlier {
    if booking.pass.antenna == pass.antenna {
      ready = max(ready, booking.span.end + lane.margin(booking, pass))
    }
  }

  ready
}

pub fn Timetable.add(edit self, booking: Booking) {
  proved require booking.is_possible(@given)
  proved require @is_free(booking.pass, booking.span, [])
  claim @given == old @given
  claim every other: Booking { @has(other) == ((old self).has(other) or other == booking) }

  @antennas[booking.pass.antenna].add(booking)
  @satellites[booking.pass.satellite].add(booking)
}

pub fn Timetable.remove(edit self, booking: Booking) {
  claim @given == old @given
  claim every other: Booking { @has(other) == ((old self).has(other) and other != booking) }

  antenna = booking.pass.antenna
  @full.remove_near(antenna, booking.span, @antennas[antenna].turn_time)
  @antennas[antenna].remove(booking)
  @satellites[booking.pass.satellite].remove(booking)
}

pub fn Timetable.remove_all(edit self, bookings: [Booking]) {
  claim @given == old @given
  claim every other: Booking {
    @has(other) == ((old self).has(other) and not bookings.has(other))
  }

  for booking in bookings { @remove(booking) }
}

// Ends a booking after one of its exchanges, and returns what's left of it.
pub fn Timetable.cut_short(edit self, booking: Booking, end: Moment) -> Booking {
  proved require @has(booking) and booking.span.start < end <= booking.span.end
  proved require (booking.span.end - end) % @given.link.exchange_time == 0s
  claim result == Booking { ..booking, span: Span { ..booking.span, end } }
  claim @given == old @given
  claim every other: Booking {
    @has(other) == (other == result or ((old self).has(other) and other != booking))
  }

  proof bookings_never_clash(self)
  shorter = Booking { ..booking, span: Span { ..booking.span, end } }
  @remove(booking)
  @add(shorter)
  shorter
}

// Returns the satellite's bookings that aren't over at `now`, in order. Those that are over can be
// very many, since each probe of a lost pass leaves one.
pub fn Timetable.bookings_ahead(self, satellite: SatelliteId, now: Moment) -> Bookings {
  Bookings { rest: @satellites[satellite].ending_after(now) }
}

// Returns the uploads that hold the antenna in `window`, or within a turn of it.
pub fn Timetable.uploads_near(self, antenna: AntennaId, window: Span) -> List<UploadId> {
  claim every booking: Booking {
    if @has(booking)
        and booking.pass.antenna == antenna
        and booking.span.distance(window) < @given.antennas[antenna].turn_time {
      result.has(booking.upload)
    }
  }

  @antennas[antenna].near(window).map(entry => entry.booking.upload)
}

// Returns the antenna's first booking that starts at `moment` or later.
pub fn Timetable.next_booking(self, antenna: AntennaId, moment: Moment) -> Booking? {
  claim if result is some(next) {
    @has(next) and next.pass.antenna == antenna and moment <= next.span.start
  }

  claim every other: Booking {
    if @has(other) and other.pass.antenna == antenna and moment <= other.span.start {
      result is some(next) and next.span.start <= other.span.start
    }
  }

  lane = @antennas[antenna]
  lane.entries.get(lane.position(moment))?.booking.value
}
