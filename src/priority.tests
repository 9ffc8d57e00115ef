import ./fleet { Faults }
import ./helpers { add_satellite, at, ground, outage, span }
import ./planner_model { Plan, Waiting }
import ./rehearsal
import ./scenario { Scenario, Upload }
import ./spans { end_of_time }
import ./worlds { CrowdedWorld, Few, SmallLink, World }

test "a pass is no chance if it's over, too short or too late" {
  var given = ground()
  add_satellite(edit given, "wren", 500, [
    (0, 0, 109),
    (1, 0, 110),
    (0, 200, 209),
    (0, 490, 600),
    (1, 491, 600),
  ])
  long_passes = given.passes.filter(pass => pass.span.length() >= 10s)
  need = Need {
    upload: 0,
    exchanges: 3,
    passes: given.passes,
    long_passes,
    window: span(100, 999),
    due: at(500),
    at_risk: [span(500, 1000)],
  }

  expect need.chances(10s) == 2
  expect Need { ..need, due: at(50) }.chances(10s) == 0
}

test "uploads that tie in due time and chances keep their order" {
  tied = [2, 0, 1].map(need => Standing { need, due: at(5), chances: 1 })
  expect rank(tied, each(Policy.all)) == tied
}

// The tests below ask what rule 4 is for, in whole runs. Those that call `expect_no_harm` take
// their baseline from the slow model, since a run doesn't show the uploads' first choices.

// Gives each satellite one upload, which takes over when it runs out.
fn with_one_upload_each(take given: Scenario) -> Scenario {
  var uploads = List<Upload>()
  for id, satellite in given.satellites {
    covers = Span { start: satellite.covered_until, end: given.period.end + 1s }
    contents = given.uploads.get(id)?.contents else "ab".bytes
    uploads.push(Upload { name: "next", satellite: id, covers, contents })
  }

  Scenario { ..given, uploads }
}

// Runs without the passes of the `absent` satellites, and returns when each satellite's gap ends.
fn covered_from(given: Scenario, faults: Faults, absent: [Size]) -> List<Moment> {
  var fewer = copy given
  fewer.passes.retain(pass => not absent.has(pass.satellite))
  for id, edit pass in fewer.passes { pass.id = id }
  fleet = rehearsal.run(fewer, faults).fleet
  given.uploads.map(upload => {
    since = fleet.active_since(upload.satellite, upload.satellite) else upload.covers.end
    max(since, upload.covers.start)
  })
}

// How long the upload's satellite goes uncovered in the period, if it's active from `since`.
fn uncovered_time(given: Scenario, upload: Upload, since: Moment) -> Duration {
  gap = Span.between(upload.covers.start, min(since, upload.covers.end)) else return 0s
  gap.overlap(given.period)?.length() else 0s
}

fn total_uncovered(given: Scenario, covered: [Moment]) -> Duration {
  var total = 0s
  for id, upload in given.uploads { total += uncovered_time(given, upload, covered[id]) }
  total
}

// Returns when the slow model ends each of these satellites' gaps, if none chooses again.
fn modeled_first_choices(given: Scenario, in_order: [Size]) -> List<Moment> {
  queue = in_order.map(id => Waiting {
    upload: id,
    exchanges: given.uploads[id].contents.size.ceil_div(given.link.block_bytes) + 1,
    passes: given.passes_in_order().filter(pass => pass.satellite == id),
    from: given.period.start,
    until: given.uploads[id].covers.end - 1us,
    due: given.uploads[id].covers.start,
    covered: [],
  })

  var plan = Plan {}, refusals = 0
  plan.book_in_turn(given, queue, edit refusals)
  queue.map(one => min(one.due + plan.lateness(one), given.uploads[one.upload].covers.end))
}

// The first few of `in_order` that are on time alone have to be so with all the others in the sky.
// The others may make a late one later, but only if less time goes uncovered in all. That's judged
// by the few's first choices, since the others choose before any of the few chooses again.
fn expect_no_harm(given: Scenario, faults: Faults, in_order: [Size], cut: u8) {
  count = 1 + Int(cut) % in_order.size
  with_all = covered_from(given, faults, absent: [])
  var with_few = covered_from(given, faults, absent: in_order[count..])
  for place, first in modeled_first_choices(given, in_order[..count]) {
    expect with_few[in_order[place]] <= first
    with_few[in_order[place]] = first
  }

  with_next = covered_from(given, faults, absent: in_order[min(count + 1, in_order.size)..])
  for with_more in [with_next, with_all] {
    for satellite in in_order[..count] {
      if with_more[satellite] <= with_few[satellite] { continue }
      expect with_few[satellite] > given.satellites[satellite].covered_until
      expect total_uncovered(given, with_more) < total_uncovered(given, with_few)
    }
  }
}

// Returns each satellite, when it runs out, and how many of its passes are chances.
fn prospects(given: Scenario) -> List<Standing> {
  List.filled_by(given.satellites.size, id => {
    due = given.satellites[id].covered_until
    chances = given.passes.count(pass => {
      pass.satellite == id and pass.span.start + given.link.exchange_time <= min(pass.span.end, due)
    })

    Standing { need: id, due, chances }
  })
}

test "no satellite gives way unfairly to one that runs out later" (world: World, cut: u8) {
  given = with_one_upload_each(world.scenario())
  in_order = prospects(given).sorted_by(one => (one.due, one.chances)).map(one => one.need)
  expect_no_harm(given, Faults {}, in_order, cut)
}

test "after a dropped block, no satellite gives way unfairly to one that runs out later" (
  world: World,
  cut: u8,
  dropped: u8,
) {
  var given = with_one_upload_each(world.scenario())
  in_order = prospects(given).sorted_by(one => (one.due, one.chances)).map(one => one.need)

  // One more satellite misses an exchange, before any of the others comes into view.
  given.period.start = at(-100)
  given.link.tries += 1
  add_satellite(edit given, "unlucky", 0, [(0, -100, -50)])
  second = -100 + Int(dropped) % 6
  faults = outage(second, second + 1)
  expect_no_harm(given, faults, in_order, cut)
}

test "a satellite isn't harmed unfairly when another takes time it would win by choosing again" {
  link = SmallLink { block_bytes: 2, exchange_seconds: 3, tries: 1 }
  world = CrowdedWorld { link, antenna_count: 1, satellite_count: 43, seed: 3 }
  given = with_one_upload_each(world.scenario())
  in_order = prospects(given).sorted_by(one => (one.due, one.chances)).map(one => one.need)
  expect_no_harm(given, Faults {}, in_order, 209)
  expect covered_from(given, Faults {}, absent: in_order[38..])[8] == at(184)
  expect covered_from(given, Faults {}, absent: [])[33] == at(184)
}

test "after a lost pass, no satellite gives way unfairly to one with more chances" (
  world: World,
  cut: u8,
) {
  var given = with_one_upload_each(world.scenario())
  in_order = prospects(given).sorted_by(one => (one.chances, one.due)).map(one => one.need)

  // One more satellite loses its only pass, before any of the others comes into view.
  given.period.start = at(-100)
  add_satellite(edit given, "unlucky", 0, [(0, -100, -50)])
  expect_no_harm(given, outage(-100, -50), in_order, cut)
}

test "no satellite gains or loses by where its passes are listed" (world: World) {
  set_time_limit(120s)
  given = world.scenario()
  var relisted = copy given
  relisted.passes.sort_by(pass => -pass.satellite)
  for id, edit pass in relisted.passes { pass.id = id }

  // With this much noise, several lost passes often want one antenna.
  faults = Faults { ..world.faults(), loss_percent: 50 }
  expect rehearsal.run(relisted, faults).contacts() == rehearsal.run(given, faults).contacts()
}

// Its times are in steps of 10 s, so that gaps often tie.
type Steps = Int where 0 <= it <= 30
data Contender { runs_out: Few, ends_early: Steps }

// Each of these passes holds one upload, and leaves time to turn before the next.
const pass_starts: List<List<Int>> = [[0], [50], [0, 50], [0, 100], [50, 100]]
const never_activated = end_of_time

test "two satellites go uncovered for the least time that rule 4 allows" (
  pair: [Contender; 2],
  overtime: Steps,
) {
  var given = Scenario { ..ground(), period: span(0, 130 + 10 * overtime) }
  var activations = List<List<Moment>>()
  for id, contender in pair {
    (due, starts) = (20 * contender.runs_out - 30, pass_starts[each(0..pass_starts.size)])
    add_satellite(edit given, "s{id}", due, starts.map(start => (0, start, start + 30)))
    given.uploads[id].covers = span(due, due + 310 - 10 * contender.ends_early)
    activations.push(starts.map(start => at(start + 30)) + [never_activated])
  }

  in_order = prospects(given).sorted_by(one => (one.due, one.chances)).map(one => one.need)
  (first, second) = (given.uploads[in_order[0]], given.uploads[in_order[1]])

  // Only a late upload gives way.
  soonest = activations[first.satellite][0]
  may_give_way = first.covers.start < soonest
  is_protected = soonest < first.covers.end and not may_give_way
  var totals = List<Duration>()
  for one in activations[first.satellite] {
    if is_protected and one > max(soonest, first.covers.start) { continue }
    for other in activations[second.satellite].filter(end => end != one or end == never_activated) {
      totals.push(uncovered_time(given, first, one) + uncovered_time(given, second, other))
    }
  }

  expect total_uncovered(given, covered_from(given, Faults {}, absent: [])) == totals.min()
}
