import time
import ./fleet { Faults, Outage }
import ./helpers { add_satellite, at, ground, span }
import ./rehearsal
import ./worlds { World }

test "a late, an unconfirmed and an unsent schedule each leave a gap" {
  var given = ground()
  add_satellite(edit given, "wren", 60, [(0, 60, 90)])
  add_satellite(edit given, "lark", 600, [(1, 0, 30)])
  add_satellite(edit given, "osprey", 1200, [])
  faults = Faults { outages: [Outage { span: span(20, 30), loses: :replies }] }
  text = """
    Contacts: 2
    south  lark  1970-01-01T00:00:00Z to 1970-01-01T00:00:30Z  30s
    north  wren  1970-01-01T00:01:00Z to 1970-01-01T00:01:30Z  30s

    Schedules activated: 1 of 3
    wren    next  activated at 1970-01-01T00:01:30Z
    lark    next  unconfirmed: every block arrived, but the activation wasn't answered
    osprey  next  not activated: 0 of 2 blocks confirmed

    Uncovered periods: 3
    wren    1970-01-01T00:01:00Z to 1970-01-01T00:01:30Z  30s
    lark    1970-01-01T00:10:00Z to 1970-01-01T00:33:20Z  1400s
    osprey  1970-01-01T00:20:00Z to 1970-01-01T00:33:20Z  800s

    """
  expect Report(rehearsal.run(given, faults).mission) == Report { text, is_success: false }
}

test "success takes both every activation and no gap" {
  var given = ground()
  add_satellite(edit given, "wren", 30, [(0, 0, 30)])
  expect Report(rehearsal.run(given).mission).is_success

  given.satellites[0].covered_until = at(29)
  expect not Report(rehearsal.run(given).mission).is_success

  given.satellites[0].covered_until = given.period.end
  given.passes.clear()
  expect not Report(rehearsal.run(given).mission).is_success
}

fn read_time(text: Str) -> Moment { time.parse(text) else panic("a report's times are RFC 3339") }

// Reads a satellite's uncovered periods back from the text.
fn printed_gaps(text: Str, name: Str) -> List<Span> {
  var found = List<Span>()
  rows = text.cut_text("Uncovered periods").1 else panic("every report has that section")
  for line in rows.lines() {
    [satellite, start, "to", end, _] = line.words().list() else continue
    if satellite == name {
      found.push(Span { start: read_time(start), end: read_time(end) })
    }
  }

  found
}

test "a satellite that the printed report calls covered really has instructions" (world: World) {
  given = world.scenario()
  done = rehearsal.run(given, world.faults())
  text = Report(done.mission).text
  for id, satellite in given.satellites {
    var accounted_for = printed_gaps(text, satellite.name)
    for upload_id, upload in given.uploads {
      since = done.fleet.active_since(id, upload_id) else continue
      accounted_for.push(Span { ..upload.covers, start: max(since, upload.covers.start) })
    }

    for second in satellite.covered_until.seconds()..given.period.end.seconds() {
      expect accounted_for.any(known => known.start <= at(second) < known.end)
    }
  }
}
