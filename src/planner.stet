// Books antennas. Each upload in turn, most urgent first, takes the earliest time that's still
// free, which leaves it the most passes to fall back on.
import ./priority { Need, Policy, Standing, rank }
import ./scenario { ExchangeTime }
import ./spans { Span }
import ./timetable { Booking, Timetable }

type Planner { timetable: Timetable, exchange_time: ExchangeTime }

// Returns the opening that starts first, on any of the need's passes, at `from` or later.
fn Planner.earliest_opening(self, need: Need, from: Moment) -> Booking? {
  window = try Span.between(from, need.window.end)
  var earliest: Booking? = none
  for pass in need.passes {
    to_beat = earliest?.span.start else window.end
    if pass.span.start >= to_beat { break }
    if @timetable.first_opening(pass, window, @exchange_time) is some(span)
        and span.start < to_beat {
      earliest = Booking { pass, span, upload: need.upload }
    }
  }

  earliest
}

// Books the earliest openings until the upload fits. It books none if the upload can't be finished,
// since part of a schedule is no use and the time may save another satellite.
fn Planner.book(edit self, need: Need) {
  var bookings = List<Booking>(), left: Int = need.exchanges, from = need.window.start
  while left > 0 {
    opening = @earliest_opening(need, from) else {
      for booking in bookings { @timetable.remove(booking) }
      return
    }

    exchanges = min(left, opening.span.length() / @exchange_time)
    left -= exchanges
    from = opening.span.start + @exchange_time * exchanges
    booking = Booking { ..opening, span: Span { ..opening.span, end: from } }
    @timetable.add(booking)
    bookings.push(booking)
  }
}

// Adds bookings for the needs around those that are `fixed`.
pub fn plan(
  take fixed: Timetable,
  needs: [Need],
  policy: Policy,
  exchange_time: ExchangeTime,
) -> Timetable {
  standings = List.filled_by(needs.size, at => {
    Standing { need: at, due: needs[at].due, chances: needs[at].chances(exchange_time) }
  })

  var planner = Planner { timetable: fixed, exchange_time }
  for standing in rank(standings, policy) { planner.book(needs[standing.need]) }
  planner.timetable
}
