// How one upload chooses its time. A search only reads the timetable, since in a crowded fleet most
// choices are turned down, and adding and removing their bookings would cost more than the search.
import ./priority { Need }
import ./scenario { ExchangeTime }
import ./spans { Span, eternity }
import ./timetable { Booking, Timetable }

// A search for the need's time. The time of the `ignored` bookings counts as free.
pub data Search {
  timetable: read Timetable,
  need: read Need,
  ignored: [Booking],
  exchange_time: ExchangeTime,
}

pub spec fn Search.is_possible(self) -> Bool {
  @need.is_possible(@timetable.given) and @exchange_time == @timetable.given.link.exchange_time
}

pub spec fn exchanges_in(bookings: [Booking], exchange_time: ExchangeTime) -> Int {
  bookings.sum(booking => booking.span.length() / exchange_time)
}

pub spec fn are_in_order(bookings: [Booking]) -> Bool {
  every later in 0..bookings.size {
    every earlier in 0..later { bookings[earlier].span.end <= bookings[later].span.start }
  }
}

// Whether these bookings for the need could all be added, once `ignored` are removed.
pub spec fn can_add(
  bookings: [Booking],
  timetable: Timetable,
  need: Need,
  ignored: [Booking],
) -> Bool {
  are_free = every booking in bookings {
    booking.upload == need.upload
      and booking.is_possible(timetable.given)
      and timetable.is_free(booking.pass, booking.span, ignored)
  }

  are_free and are_in_order(bookings) and every later in 0..bookings.size {
    every earlier in 0..later {
      bookings[earlier].leaves_room(bookings[later].pass, bookings[later].span, timetable.given)
    }
  }
}

// Whether the booking is at least `length` of time that the need could take, at `from` or later.
pub spec fn is_opening(
  booking: Booking,
  timetable: Timetable,
  need: Need,
  from: Moment,
  length: ExchangeTime,
  ignored: [Booking],
) -> Bool {
  window = Span.between(from, need.window.end) else return false
  booking.upload == need.upload
    and need.passes.has(booking.pass)
    and timetable.has_room(booking.pass, booking.span, window, length, ignored)
}

pub spec fn Search.may_take(self, booking: Booking, from: Moment, length: ExchangeTime) -> Bool {
  is_opening(booking, @timetable, @need, from, length, @ignored)
}

spec fn Search.leaves_room(self, chosen: [Booking], next: Booking) -> Bool {
  every booking in chosen { booking.leaves_room(next.pass, next.span, @timetable.given) }
}

// How long after it's due these bookings finish the need. Having none is worse than any delay.
pub fn lateness_of(bookings: [Booking], need: Need) -> Duration {
  final = bookings.last() else return eternity
  max(final.span.end - need.due, 0s)
}

// Returns the opening that starts first, on any of the need's passes, at `from` or later and before
// `too_late` if there is one. It leaves each antenna time to turn from what's been `chosen` so far.
pub fn Search.earliest_opening(
  self,
  from: Moment,
  length: ExchangeTime,
  chosen: [Booking] = [],
  too_late: Moment? = none,
) -> Booking? {
  proved require @is_possible() and every booking in chosen { booking.span.end <= from }
  proved require length >= @exchange_time
  claim if result is some(opening) {
    @may_take(opening, from, length) and @leaves_room(chosen, opening)
  }

  claim every other: Booking {
    if @leaves_room(chosen, other) and @may_take(other, from, length) {
      (result?.span.start else too_late) is some(limit) and limit <= other.span.start
    }
  }

  var earliest: Booking? = none
  for at, pass in @need.passes {
    invariant every other: Booking {
      if @leaves_room(chosen, other)
          and @may_take(other, from, length)
          and @need.passes[..at].has(other.pass) {
        (earliest?.span.start else too_late) is some(limit) and limit <= other.span.start
      }
    }

    if pass.span.end <= from { continue }
    to_beat = earliest?.span.start else too_late else @need.window.end
    if pass.span.start >= to_beat { break }
    if @timetable.is_known_full(pass, @ignored) { continue }
    window = Span.between(@timetable.ready_for(pass, from, chosen), @need.window.end) else continue
    if @timetable.first_opening(pass, window, length, @ignored) is some(span)
        and span.start < to_beat {
      earliest = Booking { pass, span, upload: @need.upload }
    }
  }

  earliest
}

// Takes the earliest openings from `first` on, until the upload fits. It takes none if the upload
// can't be finished, since part of a schedule is no use and the time may save another satellite.
fn Search.take_earliest(self, first: Booking) -> List<Booking> {
  proved require @is_possible() and @may_take(first, @need.window.start, @exchange_time)
  claim can_add(result, @timetable, @need, @ignored)
  claim result.size == 0 or exchanges_in(result, @exchange_time) == @need.exchanges

  var chosen = List<Booking>(), left: Int = @need.exchanges, opening = first
  loop {
    invariant can_add(chosen, @timetable, @need, @ignored)
    invariant left > 0 and exchanges_in(chosen, @exchange_time) + left == @need.exchanges
    invariant @may_take(opening, opening.span.start, @exchange_time)
    invariant every booking in chosen {
      booking.span.end <= opening.span.start
        and booking.leaves_room(opening.pass, opening.span, @timetable.given)
    }

    exchanges = min(left, opening.span.length() / @exchange_time)
    booking = @start_of(opening, exchanges)
    chosen.push(booking)
    left -= exchanges
    if left == 0 { return chosen }
    opening = @earliest_opening(booking.span.end, @exchange_time, chosen) else return []
  }
}

// Returns the opening's first few exchanges.
fn Search.start_of(self, opening: Booking, exchanges: Int) -> Booking {
  proved require 1 <= exchanges <= opening.span.length() / @exchange_time
  claim result.pass == opening.pass and result.upload == opening.upload
  claim result.span.start == opening.span.start and result.span.end <= opening.span.end
  claim result.span.length() == @exchange_time * exchanges
  claim result.span.length() / @exchange_time == exchanges
  claim result.span.length() % @exchange_time == 0s

  end = opening.span.start + @exchange_time * exchanges
  Booking { ..opening, span: Span { ..opening.span, end } }
}

// Takes the earliest time, from the `first` opening on. The turn after a scrap of a pass can spoil
// the next pass, so if that leaves the upload late or unbooked, it takes one unbroken stretch that
// finishes it sooner.
pub fn Search.choose(self, first: Booking) -> List<Booking> {
  proved require @is_possible() and @may_take(first, @need.window.start, @exchange_time)
  claim can_add(result, @timetable, @need, @ignored)
  claim result.size == 0 or exchanges_in(result, @exchange_time) == @need.exchanges
  claim every stretch: Booking {
    if @may_take(stretch, first.span.start, @exchange_time * @need.exchanges) {
      result.size > 0 and lateness_of(result, @need) <= max(stretch.span.end - @need.due, 0s)
    }
  }

  earliest = @take_earliest(first)
  if lateness_of(earliest, @need) == 0s { return earliest }
  length = @exchange_time * @need.exchanges
  too_late = earliest.last().map(final => final.span.end - length)
  stretch = @earliest_opening(first.span.start, length, too_late: too_late) else return earliest
  [@start_of(stretch, @need.exchanges)]
}
