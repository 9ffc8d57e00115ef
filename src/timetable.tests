import ./helpers { SmallSpan, add_satellite, at, ground, span }

// Two satellites, each in view of both antennas.
fn crossing() -> Scenario {
  var given = ground()
  for name in ["wren", "lark"] {
    add_satellite(edit given, name, 500, [(0, 0, 300), (1, 0, 300)])
  }

  given
}

test "a booking holds its satellite, and its antenna for a turn on each side" {
  given = crossing()
  var booked = Timetable(given)
  booking = Booking { pass: given.passes[0], span: span(100, 130), upload: 0 }
  booked.add(booking)
  expect booked.first_opening(given.passes[2], span(0, 999), 10s) == span(0, 80)
  expect booked.first_opening(given.passes[2], span(71, 999), 10s) == span(150, 300)
  expect booked.first_opening(given.passes[each(0, 1)], span(91, 999), 10s) == span(130, 300)
  expect booked.first_opening(given.passes[3], span(0, 999), 10s) == span(0, 300)
  expect booked.next_booking(0, at(100)) == booking and booked.next_booking(0, at(101)) is none

  booked.remove(booking)
  expect (booked.antennas + booked.satellites).map(lane => (lane.turn_time, lane.entries.size))
    == [(20s, 0), (20s, 0), (0s, 0), (0s, 0)]
}

test "an upload is near a window only if it's booked less than a turn away" {
  given = crossing()
  var booked = Timetable(given)
  booked.add(Booking { pass: given.passes[0], span: span(100, 130), upload: 0 })
  expect booked.uploads_near(0, each(span(0, 81), span(149, 200))) == [0]
  expect booked.uploads_near(0, each(span(0, 80), span(150, 200))) == []
  expect booked.uploads_near(1, span(0, 200)) == []
}

test "the bookings ahead are the satellite's own that aren't over, in order" {
  given = crossing()
  var booked = Timetable(given)
  for (pass, start) in [(1, 200), (0, 0), (0, 100), (3, 100)] {
    upload = given.passes[pass].satellite
    booked.add(Booking { pass: given.passes[pass], span: span(start, start + 30), upload })
  }

  (now, starts) = each((29, "0 100 200"), (30, "100 200"), (230, ""))
  ahead = booked.bookings_ahead(0, at(now))
  expect ahead.map(booking => "{booking.span.start.seconds()}").join(" ") == starts
}

test "a pass is known to be full only while the bookings in its way stay" {
  var given = crossing()
  add_satellite(edit given, "kite", 500, [(0, 71, 81), (0, 149, 159), (0, 150, 160)])
  var booked = Timetable(given)
  booking = Booking { pass: given.passes[0], span: span(100, 130), upload: 0 }
  booked.add(booking)
  passes = given.passes[4..]
  booked.note_full_passes(passes, at(0), at(999))
  expect passes.map(pass => booked.is_known_full(pass, [])) == [true, true, false]
  expect not passes.any(pass => booked.is_known_full(pass, [booking]))

  booked.remove(booking)
  expect not passes.any(pass => booked.is_known_full(pass, []))
}

type AnyPass = Size where it < 4
type Short = Int where 1 <= it <= 5
data Wish { pass: AnyPass, window: SmallSpan, exchanges: Short, replaces: u8? }

fn is_free(bookings: [Booking], pass: Pass, wanted: Span, turn_time: Duration) -> Bool {
  bookings.all(other => {
    distance = max(wanted.start - other.span.end, other.span.start - wanted.end)
    if other.pass.antenna == pass.antenna and other.pass != pass { return distance >= turn_time }
    other.pass.satellite != pass.satellite or distance >= 0s
  })
}

test "openings match a search of every second" (wishes: List<Wish>, turn: Short, exchange: Short) {
  var given = crossing()
  given.link.exchange_time = 1s * exchange
  turn_time = 1s * (turn - 1)
  for edit antenna in given.antennas { antenna.turn_time = turn_time }
  var booked = Timetable(given), bookings = List<Booking>()
  for wish in wishes {
    (pass, window, length) =
      (given.passes[wish.pass], wish.window.span(), 1s * exchange * wish.exchanges)
    var ignored = List<Booking>()
    if wish.replaces is some(choice) and not bookings.is_empty() {
      ignored.push(bookings.remove(Int(choice) % bookings.size))
    }

    var expected: Span? = none
    for start in 0..90 {
      wanted = span(start, start + length.seconds())
      if window.contains(wanted) and is_free(bookings, pass, wanted, turn_time) {
        expected = Span { start: expected?.start else wanted.start, end: wanted.end }
      } else if expected is not none {
        break
      }
    }

    expect booked.first_opening(pass, window, length, ignored) == expected
    booked.remove_all(ignored)
    expect booked.first_opening(pass, window, length) == expected
    opening = expected else continue
    booking = Booking { pass, span: Span { ..opening, end: opening.start + length }, upload: 0 }
    booked.add(booking)
    bookings.push(booking)
  }
}
