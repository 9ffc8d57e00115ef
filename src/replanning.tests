// Whole runs with partial plans. They lower the thresholds, so that a small fleet has a backlog.
import ./fleet { Faults }
import ./helpers { add_satellite, ground, outage, span }
import ./rehearsal { run }
import ./scenario { Upload }
import ./worlds { Few, LiveWorld, World }

const any_size = Thresholds { in_all: 0, per_late_upload: 0, per_satellite: 0 }

fn first_block_dropped() -> Faults { outage(0, 10) }

test "with long queues, a dropped block is made up without moving another satellite" {
  (in_all, per_satellite, contacts) = each(
    (1, 0, "wren 0-30, lark 50-80, wren 100-110"),
    (2, 0, "wren 0-40, lark 60-90"),
    (1, 1, "wren 0-40, lark 60-90"),
  )
  var given = ground()
  add_satellite(edit given, "wren", 500, [(0, 0, 200)])
  add_satellite(edit given, "lark", 600, [(0, 0, 200)])
  expect run(given, first_block_dropped(), Thresholds { in_all, per_satellite }).contacts()
    == contacts
}

test "a partial plan that would make an upload a second late gives way to a whole plan" {
  var given = ground()
  add_satellite(edit given, "wren", 109, [(0, 0, 200)])
  add_satellite(edit given, "lark", 600, [(0, 0, 200)])
  expect run(given, first_block_dropped(), any_size).contacts() == "wren 0-40, lark 60-90"
}

test "a spare schedule gives way in a partial plan too" {
  var given = ground()
  add_satellite(edit given, "wren", 500, [(0, 0, 200)])
  add_satellite(edit given, "lark", 600, [(0, 0, 200)])
  given.uploads[1].covers = span(0, 600)
  expect run(given, first_block_dropped(), any_size).contacts() == "wren 0-40, lark 60-90"
}

test "a schedule that an activation makes less urgent gives up another's only pass" {
  var given = ground()
  add_satellite(edit given, "wren", 100, [(0, 0, 30), (0, 500, 530)])
  add_satellite(edit given, "lark", 1030, [(0, 500, 530)])
  given.uploads.push(Upload { ..given.uploads[0], covers: span(1000, 2000) })
  given.uploads[0].covers = span(100, 1060)
  expect run(given, thresholds: any_size).contacts() == "wren 0-30, lark 500-530"
}

test "a whole plan that's called for stays called for, whatever else happens at that moment" {
  var replanning = Replanning(any_size, 1)
  replanning.note_whole_plan(Outcome { on_time: 1 })
  replanning.note(:overlap(0))
  expect replanning.uploads_for_partial_plan() == [0] and not replanning.needs_whole_plan()

  replanning.note(:pass_lost)
  replanning.note(:shortfall([0]))
  expect replanning.uploads_for_partial_plan() is none and replanning.needs_whole_plan()
}

// The audit compares each of these runs with the slow model.
test "partial plans keep the rules" (world: World, in_all: Few, factors: [Bool; 2]) {
  set_time_limit(120s)
  thresholds = Thresholds {
    in_all,
    per_late_upload: Int(factors[0]),
    per_satellite: Int(factors[1]),
  }

  _ = run(world.scenario(), world.faults(), thresholds)
}

test "partial plans keep the rules with arrivals, revisions and patches" (live: LiveWorld) {
  set_time_limit(120s)
  _ = run(live.scenario(), live.world.faults(), any_size)
}
