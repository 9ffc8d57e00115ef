import ./audit { SmallWorld }
import ./helpers { add_satellite, at, ground, span }
import ./rehearsal { run }

test "two antennas work at once, and a third satellite waits for a turn" {
  var given = ground()
  add_satellite(edit given, "wren", 500, [(0, 0, 100)])
  add_satellite(edit given, "lark", 600, [(1, 5, 100)])
  add_satellite(edit given, "kite", 700, [(0, 0, 100)])
  done = run(given)
  expect done.contacts() == "wren 0-30, lark 5-35, kite 50-80"
  for upload, second in [30, 35, 80] {
    expect done.mission.transfers[upload].stage == :active(at(second))
  }
}

test "two uploads for one satellite share a contact, the earlier first" {
  var given = ground()
  add_satellite(edit given, "wren", 500, [(0, 0, 60)])
  given.uploads.push(given.uploads[0])
  given.uploads[0].covers = span(2000, 3000)
  done = run(given)
  expect done.contacts() == "wren 0-60"
  expect done.fleet.active_since(0, 1) == at(30) and done.fleet.active_since(0, 0) == at(60)
}

test "a schedule that would be over by the time it arrives isn't sent" {
  var given = ground()
  add_satellite(edit given, "wren", 0, [(0, 100, 200)])
  given.uploads[0].covers = span(0, 130)
  expect run(given).contacts() == ""
}

test "with no faults, every upload that's begun is activated" (world: SmallWorld) {
  for transfer in run(world.scenario()).mission.transfers {
    expect transfer.confirmed == 0 or transfer.stage is :active(_)
  }
}

test "whatever is lost, the ground believes only in real activations" (world: SmallWorld) {
  given = world.scenario()
  done = run(given, world.faults())
  for id, upload in given.uploads {
    truth = done.fleet.active_since(upload.satellite, id)
    match done.mission.transfers[id].stage {
      :active(since) => expect truth == since
      :sending => expect truth is none
      :activating => {}
    }
  }
}
