import ./helpers { add_satellite, at, ground, span, timeline }
import ./scenario { Scenario, Upload, never_due }
import ./track { Track }
import ./worlds { CrowdedWorld, SmallLink, World }

// Has each need choose in its turn, and never again.
fn book_once_each(given: Scenario, needs: [Need], policy: Policy) -> Timetable {
  var planner = Planner(Timetable(given), needs, given.link.exchange_time)
  planner.place_in_turn(rank(standings_of(needs, given.link.exchange_time), policy), 0, needs.size)
  planner.timetable
}

// Plans three exchanges for each upload, and returns the bookings in order.
fn bookings_for(given: Scenario, policy: Policy, choose_again: Bool = true) -> List<Booking> {
  tracks = given.uploads.map(upload => {
    passes = given.passes_in_order().filter(pass => pass.satellite == upload.satellite)
    Track(passes, given.period.start, given.link)
  })

  var needs = List<Need>()
  for upload in 0..given.uploads.size {
    due = given.due(upload, given.period.start)
    needs.push(Need {
      upload,
      exchanges: 3,
      passes: tracks[upload].ahead.passes,
      long_passes: tracks[upload].ahead.long_passes,
      window: given.period,
      due,
      at_risk: given.time_at_risk(upload, due),
    })
  }

  booked = if choose_again {
    plan(Timetable(given), needs, policy, given.link.exchange_time).timetable
  } else {
    book_once_each(given, needs, policy)
  }

  var bookings = List<Booking>()
  for antenna in 0..given.antennas.size {
    var from = given.period.start
    while booked.next_booking(antenna, from) is some(booking) {
      bookings.push(booking)
      from = booking.span.end
    }
  }

  bookings.sorted_by(booking => booking.span.start)
}

fn planned(given: Scenario, policy: Policy = :nearest_to_running_out) -> Text {
  timeline(given, bookings_for(given, policy).map(booking => (booking.pass, booking.span)))
}

test "the satellite that runs out first goes first, and the next waits for the turn" {
  var given = ground()
  add_satellite(edit given, "wren", 900, [(0, 0, 80)])
  add_satellite(edit given, "lark", 800, [(0, 0, 80)])
  expect planned(given) == "lark 0-30, wren 50-80"
}

test "when there's time for only one, the satellite that runs out first gets it" {
  var given = ground()
  add_satellite(edit given, "wren", 900, [(0, 0, 79)])
  add_satellite(edit given, "lark", 800, [(0, 0, 79)])
  expect planned(given, each(Policy.all)) == "lark 0-30"
}

test "the policy decides between the nearest to running out and the fewest chances" {
  var given = ground()
  add_satellite(edit given, "wren", 900, [(0, 0, 80)])
  add_satellite(edit given, "lark", 800, [(0, 0, 80), (0, 300, 400)])
  expect planned(given, :nearest_to_running_out) == "lark 0-30, wren 50-80"
  expect planned(given, :fewest_chances) == "wren 0-30, lark 50-80"
}

test "an upload is spread over passes, one antenna at a time" {
  var given = ground()
  add_satellite(edit given, "wren", 900, [(0, 0, 19), (1, 5, 25), (0, 50, 59), (0, 70, 99)])
  expect planned(given) == "wren 0-10, wren 10-20, wren 70-80"
}

test "a pass that starts later is used if its antenna is free sooner" {
  var given = ground()
  add_satellite(edit given, "lark", 800, [(0, 0, 200)])
  add_satellite(edit given, "wren", 900, [(0, 0, 200), (1, 15, 200)])
  expect planned(given) == "lark 0-30, wren 15-45"
}

test "an upload that can't be finished takes no time from the others" {
  var given = ground()
  add_satellite(edit given, "lark", 800, [(0, 0, 29)])
  add_satellite(edit given, "wren", 900, [(0, 0, 30)])
  expect planned(given) == "wren 0-30"
}

test "an upload that will be late is still booked" {
  var given = ground()
  add_satellite(edit given, "lark", 50, [(0, 100, 200)])
  expect planned(given) == "lark 100-130"
}

test "an antenna turns between two passes of the same satellite too" {
  var given = ground()
  add_satellite(edit given, "lark", 800, [(0, 0, 20), (0, 20, 100)])
  expect planned(given) == "lark 0-20, lark 40-50"
}

test "a more urgent satellite gives up another's only pass, if it's still on time itself" {
  var given = ground()
  add_satellite(edit given, "lark", 330, [(0, 0, 30), (0, 300, 330)])
  add_satellite(edit given, "wren", 900, [(0, 0, 30)])
  expect planned(given) == "wren 0-30, lark 300-330"
}

test "a more urgent satellite doesn't go uncovered for a second to help another" {
  var given = ground()
  add_satellite(edit given, "lark", 329, [(0, 0, 30), (0, 300, 330)])
  add_satellite(edit given, "wren", 900, [(0, 0, 30), (0, 1000, 1030)])
  expect planned(given) == "lark 0-30, wren 1000-1030"
}

test "a satellite that ran out decades ago doesn't give up its only pass" {
  var given = ground()
  add_satellite(edit given, "lark", -1_800_000_000, [(0, 0, 30)])
  add_satellite(edit given, "wren", 900, [(0, 0, 30)])
  expect planned(given) == "lark 0-30"
}

test "a late satellite gives up its only pass, if its own schedule would cover less" {
  (end, expected) = each((1129, "wren 0-30"), (1130, "lark 0-30"))
  var given = ground()
  add_satellite(edit given, "lark", 0, [(0, 0, 30)])
  add_satellite(edit given, "wren", 900, [(0, 0, 30)])
  given.uploads[0].covers = span(0, end)
  expect planned(given, each(Policy.all)) == expected
}

test "a late upload takes an unbroken stretch only if that finishes it strictly sooner" {
  (start, expected) = each((19, "wren 19-49"), (20, "wren 0-10, wren 30-50"))
  var given = ground()
  add_satellite(edit given, "wren", 0, [(0, 0, 10), (0, start, 130)])
  expect planned(given) == expected
}

test "of two unbroken stretches that start together, the pass that's listed first is taken" {
  var given = ground()
  add_satellite(edit given, "wren", 500, [(0, 0, 10), (0, 12, 42), (0, 12, 45)])
  expect bookings_for(given, :nearest_to_running_out).map(booking => booking.pass.id) == [1]
}

test "an upload that moves aside passes over a scrap too" {
  var given = ground()
  add_satellite(edit given, "lark", 500, [(0, 0, 30), (0, 100, 110), (0, 112, 142)])
  add_satellite(edit given, "wren", 900, [(0, 0, 30)])
  expect planned(given) == "wren 0-30, lark 112-142"
}

test "a late upload asks on a pass that starts after it's due, and before its activation" {
  var given = ground()
  add_satellite(edit given, "lark", 0, [(0, 100, 130), (1, 110, 140)])
  add_satellite(edit given, "wren", 50, [(0, 100, 130), (0, 500, 530)])
  expect planned(given) == "wren 100-130, lark 110-140"
}

test "a late upload doesn't ask on a pass that starts at its planned activation" {
  (start, expected) = each((129, "lark 0-30, wren 1000-1030"), (130, "wren 0-30, lark 300-330"))
  var given = ground()
  given.antennas.push(given.antennas[0])

  // These use up 199 refusals, so the plan stops asking if owl asks kite too.
  for _ in 0..200 {
    add_satellite(edit given, "kite", 10, [(1, start, start + 30)])
  }

  add_satellite(edit given, "owl", 50, [(2, 100, 130), (1, start, start + 30)])
  add_satellite(edit given, "lark", 330, [(0, 0, 30), (0, 300, 330)])
  add_satellite(edit given, "wren", 900, [(0, 0, 30), (0, 1000, 1030)])
  expect planned(given).replace("owl 100-130, kite {start}-{start + 30}, ", "") == expected
}

test "a late upload asks eight rivals to move, and not a ninth" {
  immovable = each(7, 8)
  var given = ground()
  for place in 0..immovable {
    add_satellite(edit given, "kite", 700, [(0, 50 * place, 50 * place + 30)])
  }

  end = 50 * immovable + 30
  add_satellite(edit given, "lark", 800, [(0, end - 30, end), (1, 600, 630)])
  add_satellite(edit given, "wren", 900, [(0, 0, end)])
  expect planned(given).contains("wren") == (immovable == 7)
}

test "an upload that's never due asks another like it, past eight that are due" {
  var given = ground()
  add_satellite(edit given, "lark", 800, [(0, 400, 430), (1, 600, 630)])
  add_satellite(edit given, "wren", 900, [(0, 0, 430), (1, 700, 710)])
  for edit satellite in given.satellites { satellite.covered_until = given.period.end }
  for place in 0..8 {
    add_satellite(edit given, "kite", 700, [(0, 50 * place, 50 * place + 30)])
  }

  expect planned(given).ends_with("kite 350-380, wren 400-430, lark 600-630")
}

test "a plan stops asking after 200 refusals, and still books the time that's free" {
  refusals = each(199, 200)
  var given = ground()

  // The first of these gets the pass, and refuses each of the others.
  for _ in 0..=refusals { add_satellite(edit given, "kite", 100, [(1, 5, 35)]) }
  add_satellite(edit given, "lark", 330, [(0, 0, 30), (0, 300, 330)])
  add_satellite(edit given, "wren", 900, [(0, 0, 30), (0, 1000, 1030)])
  expected = if refusals == 199 {
    "wren 0-30, kite 5-35, lark 300-330"
  } else {
    "lark 0-30, kite 5-35, wren 1000-1030"
  }

  expect planned(given) == expected
}

// When the bookings have the upload's schedule take over.
fn takes_over(given: Scenario, bookings: [Booking], upload: UploadId) -> Moment? {
  final = try bookings.last_where(booking => booking.upload == upload)
  max(final.span.end, given.due(upload, given.period.start))
}

// The uploads' planned gaps, added together and counted a second at a time.
fn gap_seconds(given: Scenario, bookings: [Booking]) -> Int {
  var seconds = 0
  for id, upload in given.uploads {
    due = given.due(id, given.period.start)
    end = takes_over(given, bookings, id) else upload.covers.end
    for second in given.period.start.seconds()..given.period.end.seconds() {
      if due <= at(second) < min(end, upload.covers.end) { seconds += 1 }
    }
  }

  seconds
}

// It's judged by the others' first choices, since it chooses before any of them chooses again.
fn expect_least_urgent_is_fair(world: World) {
  var with_it = world.scenario(), without_it = world.scenario()
  _ = without_it.uploads.pop() else return
  due = if world is :small(_) { 61 } else { 251 }
  with_it.uploads[without_it.uploads.size].covers = span(due, due + 29)
  planned_with = bookings_for(with_it, :nearest_to_running_out)
  planned_without = bookings_for(without_it, :nearest_to_running_out, choose_again: false)
  for upload in 0..without_it.uploads.size {
    // It's less urgent still.
    if with_it.due(upload, with_it.period.start) == never_due { continue }
    alone = takes_over(without_it, planned_without, upload) else continue
    if takes_over(with_it, planned_with, upload) is some(shared) and shared <= alone { continue }
    expect alone > with_it.due(upload, with_it.period.start)
    expect gap_seconds(with_it, planned_with) < gap_seconds(with_it, planned_without)
  }
}

test "the least urgent upload costs only a late one cover, and saves more" (world: World) {
  expect_least_urgent_is_fair(world)
}

test "the least urgent upload may take free time that another would have won by choosing again" {
  link = SmallLink { block_bytes: 1, exchange_seconds: 3, tries: 1 }
  world = CrowdedWorld { link, antenna_count: 1, satellite_count: 15, seed: 8 }
  expect_least_urgent_is_fair(:crowded(world))
}

test "uploads that are due are booked just as if there were no spare ones" (
  world: World,
  policy: Policy,
) {
  given = world.scenario()
  var needed = List<Upload>(), spares = List<Upload>()
  for id, upload in given.uploads {
    if given.due(id, given.period.start) == never_due {
      spares.push(upload)
    } else {
      needed.push(upload)
    }
  }

  with_spares = bookings_for(Scenario { ..given, uploads: needed + spares }, policy)
  expect with_spares.filter(booking => booking.upload < needed.size)
    == bookings_for(Scenario { ..given, uploads: needed }, policy)
}
