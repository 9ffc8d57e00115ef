import ./fleet { Faults, Outage }
import ./helpers { add_satellite, at, ground, span }
import ./rehearsal
import ./scenario { Scenario, Upload }
import ./worlds { World }

test "a pass is no chance if it's over, too short or too late" {
  var given = ground()
  add_satellite(edit given, "wren", 500, [
    (0, 0, 109),
    (1, 0, 110),
    (0, 200, 209),
    (0, 490, 600),
    (1, 491, 600),
  ])
  need = Need {
    upload: 0,
    exchanges: 3,
    passes: given.passes,
    window: span(100, 999),
    due: at(500),
  }

  expect need.chances(10s) == 2
  expect Need { ..need, due: at(50) }.chances(10s) == 0
}

test "a full tie keeps its order" {
  tied = [2, 0, 1].map(need => Standing { need, due: at(5), chances: 1 })
  expect rank(tied, each(Policy.all)) == tied
}

// The tests below ask what rule 4 is for, in whole runs, and use no model of the planner.

// Gives each satellite one upload, which takes over when it runs out.
fn with_one_upload_each(take given: Scenario) -> Scenario {
  var uploads = List<Upload>()
  for id, satellite in given.satellites {
    covers = Span { start: satellite.covered_until, end: given.period.end + 1s }
    contents = given.uploads.get(id)?.contents else "ab".bytes
    uploads.push(Upload { name: "next", satellite: id, covers, contents })
  }

  Scenario { ..given, uploads }
}

// Runs without the passes of the `absent` satellites, and returns when each satellite's gap ends.
fn covered_from(given: Scenario, faults: Faults, absent: [Size]) -> List<Moment> {
  var fewer = copy given
  fewer.passes.retain(pass => not absent.has(pass.satellite))
  for id, edit pass in fewer.passes { pass.id = id }
  fleet = rehearsal.run(fewer, faults).fleet
  given.uploads.map(upload => {
    since = fleet.active_since(upload.satellite, upload.satellite) else upload.covers.end
    max(since, upload.covers.start)
  })
}

// The first few of `in_order` have to be no better off for taking all the others out of the sky.
fn expect_no_harm(given: Scenario, faults: Faults, in_order: [Size], cut: u8) {
  count = 1 + Int(cut) % in_order.size
  with_all = covered_from(given, faults, absent: [])
  with_few = covered_from(given, faults, absent: in_order[count..])
  for satellite in in_order[..count] { expect with_all[satellite] <= with_few[satellite] }
}

// Returns each satellite, when it runs out, and how many of its passes are chances.
fn prospects(given: Scenario) -> List<Standing> {
  List.filled_by(given.satellites.size, id => {
    due = given.satellites[id].covered_until
    chances = given.passes.count(pass => {
      pass.satellite == id and pass.span.start + given.link.exchange_time <= min(pass.span.end, due)
    })

    Standing { need: id, due, chances }
  })
}

test "no satellite goes uncovered for the sake of one that runs out later" (world: World, cut: u8) {
  given = with_one_upload_each(world.scenario())
  in_order = prospects(given).sorted_by(one => (one.due, one.chances)).map(one => one.need)
  expect_no_harm(given, Faults {}, in_order, cut)
}

test "nor does one after a silence that loses no pass" (world: World, cut: u8, dropped: u8) {
  var given = with_one_upload_each(world.scenario())
  in_order = prospects(given).sorted_by(one => (one.due, one.chances)).map(one => one.need)

  // One more satellite misses an exchange, before any of the others comes into view.
  given.period.start = at(-100)
  given.link.tries += 1
  add_satellite(edit given, "unlucky", 0, [(0, -100, -50)])
  second = -100 + Int(dropped) % 6
  faults = Faults { outages: [Outage { span: span(second, second + 1) }] }
  expect_no_harm(given, faults, in_order, cut)
}

test "after a lost pass, none goes uncovered for one with more chances" (world: World, cut: u8) {
  var given = with_one_upload_each(world.scenario())
  in_order = prospects(given).sorted_by(one => (one.chances, one.due)).map(one => one.need)

  // One more satellite loses its only pass, before any of the others comes into view.
  given.period.start = at(-100)
  add_satellite(edit given, "unlucky", 0, [(0, -100, -50)])
  expect_no_harm(given, Faults { outages: [Outage { span: span(-100, -50) }] }, in_order, cut)
}

test "no satellite gains or loses by where its passes are listed" (world: World) {
  given = world.scenario()
  var relisted = copy given
  relisted.passes.sort_by(pass => -pass.satellite)
  for id, edit pass in relisted.passes { pass.id = id }

  // With this much noise, several lost passes often want one antenna.
  faults = Faults { ..world.faults(), loss_percent: 50 }
  expect rehearsal.run(relisted, faults).contacts() == rehearsal.run(given, faults).contacts()
}
