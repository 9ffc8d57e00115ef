// Whole runs in which uploads are replaced.
import ./helpers { add_revision, add_satellite, at, ground, outage, span }
import ./rehearsal { Run, run }
import ./report { Report }
import ./scenario { Scenario }
import ./worlds { LiveWorld, with_uploads }

// Returns the report's sections, with their times as minutes and seconds.
fn sections(done: Run) -> List<Text> {
  text = Report(done.mission).text.replace("1970-01-01T00:", "").replace("Z", "")
  text.trim_end().split_text("\n\n").map(section => "{section}")
}

fn schedules(done: Run) -> Text { sections(done)[1] }

fn outdated(done: Run) -> Text { sections(done)[3] }

test "a withdrawn upload finishes its exchange, and its revision takes the rest of its time" {
  var given = ground()
  add_satellite(edit given, "wren", 500, [(0, 0, 300)])
  add_revision(edit given, 0, "v2", 25)
  given.uploads[0].contents = "abcdef".bytes
  done = run(given)
  expect done.contacts() == "wren 0-60" and Report(done.mission).is_success
  expect schedules(done) == """
    Schedules activated: 1 of 2
    wren  next  withdrawn at 00:25
    wren  v2    activated at 01:00
    """
}

test "a withdrawn upload's time can go to another satellite, after a whole turn" {
  var given = ground()
  add_satellite(edit given, "wren", 500, [(0, 0, 30), (1, 300, 330)])
  add_satellite(edit given, "lark", 600, [(0, 0, 60)])
  given.uploads[1].ready = at(1)
  add_revision(edit given, 0, "v2", each(2, 10))
  expect run(given).contacts() == "wren 0-10, lark 30-60, wren 300-330"
}

test "an activation counts if it began before the revision arrived" {
  (ready, outcome) = each((20, "withdrawn at 00:20"), (21, "activated at 00:30"))
  var given = ground()
  add_satellite(edit given, "wren", 500, [(0, 0, 300)])
  add_revision(edit given, 0, "v2", ready)
  done = run(given)
  expect schedules(done).contains("wren  next  {outcome}") and Report(done.mission).is_success
}

test "of versions that arrive together, only the last is sent" {
  var given = ground()
  add_satellite(edit given, "wren", 500, [(0, 0, 300)])
  add_revision(edit given, 0, "v2", -5)
  add_revision(edit given, 1, "v3", 0)
  expect schedules(run(given)) == """
    Schedules activated: 1 of 3
    wren  next  withdrawn at 00:00
    wren  v2    withdrawn at 00:00
    wren  v3    activated at 00:30
    """
}

test "a lost pass isn't probed again for a withdrawn upload, though it's unconfirmed" {
  var given = ground()
  add_satellite(edit given, "wren", 500, [(0, 0, 100)])
  add_revision(edit given, 0, "v2", 45)
  done = run(given, outage(20, 50, loses: :replies))
  expect done.contacts() == "wren 0-80" and Report(done.mission).is_success
  expect outdated(done) == "Outdated periods: 0"
  expect schedules(done) == """
    Schedules activated: 1 of 2
    wren  next  unconfirmed: every block arrived, but the activation wasn't answered
    wren  v2    activated at 01:20
    """
}

test "a revision that never arrives withdraws nothing, though an exchange ends at the end" {
  var given = ground()
  add_satellite(edit given, "wren", 500, [(0, 1970, 2000)])
  given.uploads[0].covers = span(2000, 3000)
  add_revision(edit given, 0, "v2", 2000)
  done = run(given, outage(1980, 2000))
  expect done.mission.now == at(2000)
  expect schedules(done).contains("wren  next  not activated: 1 of 2 blocks confirmed")
}

test "an activation that's under way counts, and is outdated from its schedule's start" {
  var given = ground()
  add_satellite(edit given, "wren", 500, [(0, 0, 300)])
  add_satellite(edit given, "lark", 40, [(1, 0, 300)])
  add_revision(edit given, 0, "v2", 20)
  add_revision(edit given, 1, "v2", 25)
  done = run(with_uploads(given, [0, 2, 3, 1]))
  expect done.contacts() == "wren 0-50, lark 0-60" and Report(done.mission).is_success
  expect sections(done)[1..].join("\n") == """
    Schedules activated: 3 of 4
    wren  next  withdrawn at 00:20
    wren  v2    activated at 00:50
    lark  v2    activated at 01:00
    lark  next  activated at 00:30
    Uncovered periods: 0
    Outdated periods: 1
    lark  next  00:40 to 01:00  20s
    """
}

test "a version is outdated only from its activation, and until its own end" {
  var given = ground()
  add_satellite(edit given, "wren", 0, [(0, 0, 30)])
  given.uploads[0].covers = span(0, 100)
  add_revision(edit given, 0, "v2", 25)
  expect outdated(run(given)) == "Outdated periods: 1\nwren  next  00:30 to 01:40  70s"
}

test "a revision withdraws though it can't be sent, or comes after the last contact" {
  var given = Scenario { ..ground(), period: span(0, 1000) }
  add_satellite(edit given, "wren", 500, [(0, 100, 130)])
  add_revision(edit given, 0, "v2", 50)
  given.uploads[1].contents = "abc".bytes
  add_satellite(edit given, "lark", 600, [(0, 100, 130)])
  given.uploads[2].covers = span(600, 2000)
  add_revision(edit given, 2, "v2", 800)
  add_revision(edit given, 3, "v3", 1000)
  done = run(given)
  expect done.contacts() == "lark 100-130" and not Report(done.mission).is_success
  expect sections(done)[1..].join("\n") == """
    Schedules activated: 1 of 5
    wren  next  withdrawn at 00:50
    wren  v2    not activated: 0 of 3 blocks confirmed
    lark  next  activated at 02:10
    lark  v2    not activated: 0 of 2 blocks confirmed
    lark  v3    not activated: 0 of 2 blocks confirmed
    Uncovered periods: 1
    wren  08:20 to 16:40  500s
    Outdated periods: 1
    lark  next  13:20 to 16:40  200s
    """
}

test "a satellite never activates an older version after a newer one" (live: LiveWorld) {
  set_time_limit(120s)
  given = live.scenario()
  fleet = run(given, live.world.faults()).fleet
  for id, upload in given.uploads {
    since = fleet.active_since(upload.satellite, id) else continue
    var later = upload.replaced_by
    while later is some(version) {
      if fleet.active_since(upload.satellite, version) is some(newer) { expect since < newer }
      later = given.uploads[version].replaced_by
    }
  }
}
