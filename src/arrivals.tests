// Whole runs in which uploads arrive after the start.
import ./helpers { add_satellite, at, ground, outage, span }
import ./rehearsal { Run, run }
import ./report { Report }
import ./scenario { Pass, Scenario, Upload }
import ./worlds { LiveWorld, with_uploads }

test "an urgent arrival waits for the booking that's under way" {
  var given = ground()
  add_satellite(edit given, "wren", 500, [(0, 0, 200)])
  add_satellite(edit given, "lark", 400, [(0, 0, 200)])
  given.uploads[1].ready = at(15)
  expect run(given).contacts() == "wren 0-30, lark 50-80"
}

test "an upload that's ready at the start or before is in the first plan" {
  var given = ground()
  add_satellite(edit given, "wren", 500, [(0, 0, 200)])
  add_satellite(edit given, "lark", 400, [(0, 0, 200)])
  given.uploads[1].ready = at(each(-100, 0))
  expect run(given).contacts() == "lark 0-30, wren 50-80"
}

test "an upload that arrives as a booking starts is planned first" {
  (ready, contacts) = each((100, "lark 100-130"), (101, "wren 100-130"))
  var given = ground()
  add_satellite(edit given, "wren", 500, [(0, 100, 130)])
  add_satellite(edit given, "lark", 400, [(0, 100, 130)])
  given.uploads[1].ready = at(ready)
  expect run(given).contacts() == contacts
}

test "an arrival doesn't change the order, before a pass is lost or after" {
  var given = ground()
  add_satellite(edit given, "wren", 900, [(0, 200, 280)])
  add_satellite(edit given, "lark", 800, [(0, 200, 280), (0, 500, 600)])
  add_satellite(edit given, "kite", 900, [(1, 0, 30)])
  given.uploads[0].ready = at(100)
  expect run(given).contacts() == "kite 0-30, lark 200-230, wren 250-280"
  expect run(given, outage(0, 30)).contacts() == "kite 0-30, wren 200-230, lark 250-280"
}

test "a lost pass is probed for an upload only once it has arrived" {
  var given = ground()
  add_satellite(edit given, "wren", 0, [(0, 0, 300)])
  given.uploads.push(Upload { ..given.uploads[0], ready: at(150) })
  given.uploads[0].covers = span(0, 45)
  expect run(given, outage(0, 100)).contacts() == "wren 0-40, wren 150-180"
}

test "an upload that's ready at the end or later never arrives" {
  var given = ground()
  add_satellite(edit given, "wren", 0, [(0, 0, 2000)])
  given.uploads.push(Upload { ..given.uploads[0], ready: at(each(2000, 2001)) })
  given.satellites[0].covered_until = at(30)
  done = run(given)
  report = Report(done.mission)
  expect done.mission.now == at(30) and not report.is_success
  expect report.text.ends_with("not activated: 0 of 2 blocks confirmed\n\nUncovered periods: 0\n")
}

// Leaves out the uploads that are ready at `moment` or later.
fn known_before(given: Scenario, moment: Moment) -> Scenario {
  ids = List.filled_by(given.uploads.size, id => id)
  with_uploads(given, ids.filter(id => (given.uploads[id].ready else given.period.start) < moment))
}

// Returns the start, the pass and the upload's name for each exchange that began before `moment`.
fn sent_before(done: Run, moment: Moment) -> List<(Moment, Pass, Text)> {
  done.traffic
    .filter(sent => sent.span.start < moment)
    .map(sent => (sent.span.start, sent.pass, done.mission.given.uploads[sent.upload()].name))
}

test "until an upload arrives, all is sent just as it would be without it" (
  live: LiveWorld,
  choice: u8,
) {
  set_time_limit(120s)
  (given, faults) = (live.scenario(), live.world.faults())
  arrivals = given.uploads.filter_map(upload => upload.ready).filter(ready => ready > at(0))
  if arrivals.is_empty() { return }
  moment = arrivals[Int(choice) % arrivals.size]
  expect sent_before(run(given, faults), moment)
    == sent_before(run(known_before(given, moment), faults), moment)
}
