// Books antennas. Each upload in turn, most urgent first, takes the earliest time that's still
// free, which leaves it the most passes to fall back on. If that makes it late, a more urgent
// one may move aside, but only at no cost to its own cover.
import ./priority { Need, Policy, Standing, rank }
import ./scenario { ExchangeTime, UploadId }
import ./spans { Span, eternity }
import ./timetable { Booking, Timetable }

// In an overloaded fleet nearly every upload is late and nearly none can move, so the search is cut
// short. These limit how many others one upload asks to move, and how many refusals a plan takes.
const max_rivals = 8
const max_refusals = 200

type Planner {
  timetable: Timetable,
  exchange_time: ExchangeTime,
  needs: [Need],
  positions: Map<UploadId, Size>,  // Where each upload is in `needs`.
  booked: Map<UploadId, List<Booking>> = Map(),
  refusals: Size = 0,
}

// Returns the opening that starts first, on any of the need's passes, at `from` or later.
fn Planner.earliest_opening(self, need: Need, from: Moment) -> Booking? {
  window = try Span.between(from, need.window.end)
  var earliest: Booking? = none
  for pass in need.passes {
    to_beat = earliest?.span.start else window.end
    if pass.span.start >= to_beat { break }
    if @timetable.first_opening(pass, window, @exchange_time) is some(span)
        and span.start < to_beat {
      earliest = Booking { pass, span, upload: need.upload }
    }
  }

  earliest
}

// Books the earliest openings until the upload fits. It books none if the upload can't be finished,
// since part of a schedule is no use and the time may save another satellite.
fn Planner.book(edit self, need: Need) {
  var bookings = List<Booking>(), left: Int = need.exchanges, from = need.window.start
  while left > 0 {
    opening = @earliest_opening(need, from) else {
      for booking in bookings { @timetable.remove(booking) }
      return
    }

    exchanges = min(left, opening.span.length() / @exchange_time)
    left -= exchanges
    from = opening.span.start + @exchange_time * exchanges
    booking = Booking { ..opening, span: Span { ..opening.span, end: from } }
    @timetable.add(booking)
    bookings.push(booking)
  }

  @booked[need.upload] = bookings
}

fn Planner.release(edit self, need: Need) -> List<Booking> {
  bookings = @booked.swap_remove(need.upload) else []
  for booking in bookings { @timetable.remove(booking) }
  bookings
}

fn Planner.restore(edit self, bookings: [Booking]) {
  for booking in bookings {
    @timetable.add(booking)
    @booked.get_or_insert(booking.upload, []).push(booking)
  }
}

fn Planner.lateness(self, need: Need) -> Duration {
  final = @booked.get(need.upload)?.last() else return eternity
  max(final.span.end - need.due, 0s)
}

// Returns the first few uploads that this plan has put on the need's passes before it's due.
fn Planner.rivals(self, need: Need) -> List<UploadId> {
  var rivals = List<UploadId>()
  for pass in need.passes {
    if pass.span.start >= need.due { break }
    window = pass.span.overlap(need.window) else continue
    for upload in @timetable.uploads_near(pass.antenna, window) {
      if upload != need.upload and @booked.has(upload) { rivals.push_unique(upload) }
      if rivals.size == max_rivals { return rivals }
    }
  }

  rivals
}

// Lets `need` choose before `rival`, if that helps it and makes the rival no later.
fn Planner.try_going_first(edit self, need: Need, rival: Need) {
  (lateness, rival_lateness) = (@lateness(need), @lateness(rival))
  before = @release(need) + @release(rival)
  @book(need)
  if @lateness(need) < lateness {
    @book(rival)
    if @lateness(rival) <= rival_lateness { return }
    _ = @release(rival)
  }

  _ = @release(need)
  @restore(before)
  @refusals += 1
}

fn Planner.place(edit self, need: Need) {
  @book(need)
  if @lateness(need) == 0s or @refusals >= max_refusals { return }
  for rival in @rivals(need) {
    @try_going_first(need, @needs[@positions[rival]])
    if @lateness(need) == 0s { return }
  }
}

// Adds bookings for the needs around those that are `fixed`.
pub fn plan(
  take fixed: Timetable,
  needs: [Need],
  policy: Policy,
  exchange_time: ExchangeTime,
) -> Timetable {
  standings = List.filled_by(needs.size, at => {
    Standing { need: at, due: needs[at].due, chances: needs[at].chances(exchange_time) }
  })

  positions = Map.of(standings, standing => (needs[standing.need].upload, standing.need))
  var planner = Planner { timetable: fixed, exchange_time, needs, positions }
  for standing in rank(standings, policy) { planner.place(needs[standing.need]) }
  planner.timetable
}
