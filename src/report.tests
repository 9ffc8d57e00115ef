import time
import ./fleet { Faults }
import ./helpers { add_satellite, at, ground, outage, span }
import ./rehearsal
import ./worlds { LiveWorld, World }

test "a late, an unconfirmed and an unsent schedule each leave a gap" {
  var given = ground()
  add_satellite(edit given, "wren", 60, [(0, 60, 90)])
  add_satellite(edit given, "lark", 600, [(1, 0, 30)])
  add_satellite(edit given, "osprey", 1200, [])
  faults = outage(20, 30, loses: :replies)
  text = """
    Contacts: 2
    south  lark  1970-01-01T00:00:00Z to 1970-01-01T00:00:30Z  30s
    north  wren  1970-01-01T00:01:00Z to 1970-01-01T00:01:30Z  30s

    Schedules activated: 1 of 3
    wren    next  activated at 1970-01-01T00:01:30Z
    lark    next  unconfirmed: every block arrived, but the activation wasn't answered
    osprey  next  not activated: 0 of 2 blocks confirmed

    Uncovered periods: 3
    wren    1970-01-01T00:01:00Z to 1970-01-01T00:01:30Z  30s
    lark    1970-01-01T00:10:00Z to 1970-01-01T00:33:20Z  1400s
    osprey  1970-01-01T00:20:00Z to 1970-01-01T00:33:20Z  800s

    """
  expect Report(rehearsal.run(given, faults).mission) == Report { text, is_success: false }
}

test "success takes both every activation and no gap" {
  var given = ground()
  add_satellite(edit given, "wren", 30, [(0, 0, 30)])
  expect Report(rehearsal.run(given).mission).is_success

  given.satellites[0].covered_until = at(29)
  expect not Report(rehearsal.run(given).mission).is_success

  given.satellites[0].covered_until = given.period.end
  given.passes.clear()
  expect not Report(rehearsal.run(given).mission).is_success
}

fn read_time(text: Str) -> Moment { time.parse(text) else panic("a report's times are RFC 3339") }

// Reads a satellite's uncovered periods back from the text.
fn printed_gaps(text: Str, name: Str) -> List<Span> {
  var found = List<Span>()
  rows = text.cut_text("Uncovered periods").1 else panic("every report has that section")
  for line in rows.cut_text("\n\n").0.lines() {
    [satellite, start, "to", end, _] = line.words().list() else continue
    if satellite == name {
      found.push(Span { start: read_time(start), end: read_time(end) })
    }
  }

  found
}

fn expect_real_cover(given: Scenario, faults: Faults) {
  done = rehearsal.run(given, faults)
  text = Report(done.mission).text
  for id, satellite in given.satellites {
    var accounted_for = printed_gaps(text, satellite.name)
    for upload_id, upload in given.uploads {
      since = done.fleet.active_since(id, upload_id) else continue
      accounted_for.push(Span { ..upload.covers, start: max(since, upload.covers.start) })
    }

    for second in satellite.covered_until.seconds()..given.period.end.seconds() {
      expect accounted_for.any(known => known.start <= at(second) < known.end)
    }
  }
}

test "a satellite that the printed report calls covered really has instructions" (world: World) {
  expect_real_cover(world.scenario(), world.faults())
}

test "with arrivals and revisions, a satellite that's reported as covered has instructions" (
  live: LiveWorld,
) {
  set_time_limit(120s)
  expect_real_cover(live.scenario(), live.world.faults())
}

test "a version is outdated while it's the newest active one, and not the newest there is" (
  live: LiveWorld,
) {
  set_time_limit(120s)
  given = live.scenario()
  ended = rehearsal.run(given, live.world.faults()).mission
  for id, upload in given.uploads {
    // A generated revision's name is that of the upload that it replaces, and an "r".
    newer = ended.transfers.filter(other => {
      given.uploads[other.upload].name.starts_with("{upload.name}r")
    })

    reported = outdated(ended, id, given.later_versions(id))
    for second in -20..given.period.end.seconds() + 20 {
      now = at(second)
      is_followed = at(0) <= now < given.period.end
        and upload.covers.start <= now < upload.covers.end
        and is_active_by(ended.transfers[id], now)
        and not newer.any(other => is_active_by(other, now))
      has_newer = newer.any(other => (given.uploads[other.upload].ready else now) <= now)
      expect (reported is some(time) and time.start <= now < time.end)
        == (is_followed and has_newer)
    }
  }
}

fn is_active_by(transfer: Transfer, moment: Moment) -> Bool {
  transfer.stage is :active(since) and since <= moment
}
