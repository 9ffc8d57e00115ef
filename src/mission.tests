import ./helpers { add_satellite, at, ground, ground_for_a_day, outage, span }
import ./rehearsal { run }
import ./scenario { Upload }
import ./worlds { CrowdedWorld, SmallLink, World }

test "two antennas work at once, and a third satellite waits for a turn" {
  var given = ground()
  add_satellite(edit given, "wren", 500, [(0, 0, 100)])
  add_satellite(edit given, "lark", 600, [(1, 5, 100)])
  add_satellite(edit given, "kite", 700, [(0, 0, 100)])
  done = run(given)
  expect done.contacts() == "wren 0-30, lark 5-35, kite 50-80"
  for upload, second in [30, 35, 80] {
    expect done.mission.transfers[upload].stage == :active(at(second))
  }
}

test "two uploads for one satellite share a contact, the earlier first" {
  var given = ground()
  add_satellite(edit given, "wren", 500, [(0, 0, 60)])
  given.uploads.push(given.uploads[0])
  given.uploads[0].covers = span(2000, 3000)
  done = run(given)
  expect done.contacts() == "wren 0-60"
  expect done.fleet.active_since(0, 1) == at(30) and done.fleet.active_since(0, 0) == at(60)
}

test "a schedule that overlaps an active one is due only when that ends" {
  var given = ground()
  add_satellite(edit given, "wren", 100, [(0, 0, 30), (0, 200, 230)])
  add_satellite(edit given, "lark", 600, [(0, 200, 230)])
  given.uploads.push(Upload { ..given.uploads[0], covers: span(500, 2000) })
  given.uploads[0].covers = span(100, 1000)
  expect run(given).contacts() == "wren 0-30, lark 200-230"
}

test "a satellite that's covered past a schedule's end doesn't run out when that ends" {
  var given = ground()
  add_satellite(edit given, "wren", 100, [(0, 0, 30), (0, 200, 230)])
  add_satellite(edit given, "lark", 600, [(0, 200, 230)])
  given.uploads.push(Upload { ..given.uploads[0], covers: span(300, 400) })
  expect run(given).contacts() == "wren 0-30, lark 200-230"
}

test "a schedule that adds no cover waits for one that's due in a thousand years" {
  var given = ground()
  add_satellite(edit given, "wren", 100, [(0, 0, 30)])
  add_satellite(edit given, "lark", 100, [(0, 0, 30)])
  given.uploads[0].covers = span(0, 100)
  given.uploads[1].covers = span(32_000_000_000, 32_000_000_100)
  expect run(given).contacts() == "lark 0-30"
}

test "a spare schedule becomes less urgent as its satellite's cover grows" {
  var given = ground()
  add_satellite(edit given, "wren", 100, [(0, 0, 30), (1, 50, 80), (0, 200, 240)])
  add_satellite(edit given, "lark", 1500, [(0, 200, 230)])
  given.uploads[0].covers = span(100, 1000)
  given.uploads.push(Upload { ..given.uploads[0], covers: span(900, 2000) })
  given.uploads.push(Upload { ..given.uploads[0], covers: span(300, 400) })
  expect run(given).contacts() == "wren 0-30, wren 50-80, lark 200-230"
}

test "a gap that's over no longer makes a satellite urgent" {
  var given = ground()
  add_satellite(edit given, "wren", 0, [(0, 0, 260), (1, 50, 80)])
  add_satellite(edit given, "lark", 600, [(0, 230, 260)])
  given.uploads[0].covers = span(50, 2000)
  given.uploads.push(Upload { ..given.uploads[0], covers: span(0, 1000), contents: "abcd".bytes })

  // Wren's first pass comes back at 200, when it's covered to the end and lark isn't.
  expect run(given, outage(0, 200, antenna: 0)).fleet.active_since(1, 1) == at(260)
}

test "a schedule that would be over by the time it arrives isn't sent" {
  var given = ground()
  add_satellite(edit given, "wren", 0, [(0, 100, 200)])
  given.uploads[0].covers = span(0, 130)
  expect run(given).contacts() == ""
}

test "after a lost pass, the fewest chances go first, though another runs out sooner" {
  var given = ground()
  add_satellite(edit given, "wren", 900, [(0, 0, 30), (0, 200, 230)])
  add_satellite(edit given, "lark", 600, [(0, 200, 230), (0, 400, 430)])
  expect run(given).contacts() == "wren 0-30, lark 200-230"

  // The block that was confirmed before the outage isn't sent again.
  expect run(given, outage(10, 30, antenna: 0)).contacts()
    == "wren 0-30, wren 200-220, lark 400-430"
}

test "a schedule that adds no cover goes last after a lost pass too" {
  var given = ground()
  add_satellite(edit given, "wren", 400, [(0, 0, 30), (0, 200, 220), (0, 300, 310)])
  add_satellite(edit given, "lark", 1900, [(0, 200, 230)])
  given.uploads[1].covers = span(0, 1000)
  expect run(given, outage(0, 30, antenna: 0)).contacts() == "wren 0-30, wren 200-220, wren 300-310"
}

test "the rest of a lost pass goes to another satellite, after a whole turn" {
  var given = ground()
  add_satellite(edit given, "wren", 500, [(0, 0, 70), (1, 300, 400)])
  add_satellite(edit given, "lark", 600, [(0, 0, 80)])
  expect run(given, outage(0, 20, antenna: 0)).contacts() == "wren 0-20, lark 40-70, wren 300-330"
}

test "a pass is lost after just as many silences as the link has tries" {
  (tries, contacts) =
    each((1, "wren 0-10, lark 30-60, wren 300-330"), (3, "wren 0-30, lark 50-80, wren 300-330"))
  var given = ground()
  given.link.tries = tries
  add_satellite(edit given, "wren", 500, [(0, 0, 70), (1, 300, 400)])
  add_satellite(edit given, "lark", 600, [(0, 0, 80)])
  expect run(given, outage(0, 30, antenna: 0)).contacts() == contacts
}

test "a pass that ends in silence is lost, though it had no room for every try" {
  var given = ground()
  add_satellite(edit given, "wren", 900, [(0, 0, 39), (0, 200, 260)])
  add_satellite(edit given, "lark", 600, [(0, 200, 260), (0, 400, 430)])
  expect run(given, outage(20, 30, antenna: 0)).contacts()
    == "wren 0-30, wren 200-210, lark 230-260"

  // This one is answered at its end.
  expect run(given, outage(10, 20, antenna: 0)).contacts()
    == "wren 0-30, lark 200-230, wren 250-260"
}

test "a contact on another antenna carries on through a new plan" {
  var given = ground()
  add_satellite(edit given, "wren", 500, [(0, 0, 30), (1, 20, 200)])
  add_satellite(edit given, "lark", 600, [(1, 15, 200), (1, 300, 400)])
  expect run(given, outage(10, 30, antenna: 0)).contacts() == "wren 0-30, lark 15-45, wren 65-85"
}

test "a dropped block is made up in the same contact, and the next one moves" {
  var given = ground()
  add_satellite(edit given, "wren", 500, [(0, 0, 100)])
  add_satellite(edit given, "lark", 600, [(0, 0, 100)])
  expect run(given, outage(0, 10, antenna: 0)).contacts() == "wren 0-40, lark 60-90"
}

test "a dropped block doesn't take an antenna from the satellite that's nearest to running out" {
  var given = ground()
  add_satellite(edit given, "kite", 50, [(0, 0, 100)])
  add_satellite(edit given, "wren", 400, [(1, 200, 220), (1, 300, 310)])
  add_satellite(edit given, "lark", 1900, [(1, 200, 230)])
  expect run(given, outage(0, 10, antenna: 0)).contacts() == "kite 0-40, wren 200-220, wren 300-310"
}

test "an activation whose reply was lost is confirmed on a later pass, with its real time" {
  var given = ground()
  add_satellite(edit given, "wren", 100, [(0, 0, 39), (1, 300, 400)])
  done = run(given, outage(20, 30, loses: :replies))
  expect done.contacts() == "wren 0-30, wren 300-310"
  expect done.mission.transfers[0].stage == :active(at(30))
}

test "an idle antenna keeps probing a lost pass, and uses it if the link comes back" {
  var given = ground()
  add_satellite(edit given, "wren", 500, [(0, 0, 200)])
  expect run(given, outage(0, 100, antenna: 0)).fleet.active_since(0, 0) == at(130)
  expect run(given, outage(0, 999, antenna: 0)).contacts() == "wren 0-200"
}

test "a lost pass is probed only around the other satellites' bookings" {
  var given = ground()
  add_satellite(edit given, "wren", 500, [(0, 0, 300)])
  add_satellite(edit given, "lark", 600, [(0, 70, 100)])
  expect run(given, outage(0, 60, antenna: 0)).contacts() == "wren 0-50, lark 70-100, wren 120-150"
}

test "of two lost passes, the one whose satellite has fewer chances is probed first" {
  var given = ground()
  add_satellite(edit given, "lark", 900, [(0, 0, 130), (1, 500, 600), (1, 700, 800)])
  add_satellite(edit given, "wren", 400, [(0, 0, 110)])
  expect run(given, outage(0, 60, antenna: 0)).contacts()
    == "wren 0-20, lark 40-60, wren 80-110, lark 500-530"
}

test "a schedule whose time is over doesn't get its satellite's lost pass probed first" {
  var given = ground()
  add_satellite(edit given, "lark", 0, [(0, 0, 130), (1, 500, 600), (1, 700, 800)])
  add_satellite(edit given, "wren", 400, [(0, 0, 110)])
  given.uploads[0].covers = span(900, 2000)
  given.uploads.push(Upload { ..given.uploads[0], covers: span(0, 10) })
  expect run(given, outage(0, 60, antenna: 0)).contacts()
    == "wren 0-20, lark 40-60, wren 80-110, lark 500-530"
}

test "a plan that's made during a probe still books the whole upload" {
  var given = ground()
  add_satellite(edit given, "wren", 500, [(0, 0, 60), (1, 300, 400)])
  add_satellite(edit given, "lark", 600, [(1, 15, 45)])
  done = run(given, outage(0, 100))
  expect done.contacts() == "wren 0-60, lark 15-45, wren 300-330"
}

test "a lost pass is left alone once another antenna has finished the upload" {
  var given = ground()
  add_satellite(edit given, "wren", 500, [(0, 0, 300), (1, 50, 100)])
  expect run(given, outage(0, 999, antenna: 0)).contacts() == "wren 0-50, wren 50-80"
}

test "no time is held for a probe of an upload that will be finished by then" {
  var given = ground()
  add_satellite(edit given, "wren", 500, [(0, 0, 110), (1, 60, 90)])
  add_satellite(edit given, "lark", 600, [(0, 0, 140)])
  expect run(given, outage(0, 70, antenna: 0)).contacts() == "wren 0-20, lark 40-100, wren 60-90"
}

test "a late satellite gives up a pass that saves another its day" {
  var given = ground_for_a_day()
  add_satellite(edit given, "wren", 0, [(0, 0, 30), (0, 100, 130)])
  add_satellite(edit given, "lark", 500, [(0, 0, 30)])
  expect run(given).contacts() == "lark 0-30, wren 100-130"
}

test "a late satellite gives up a pass to save another's day, though both have run out" {
  var given = ground_for_a_day()
  add_satellite(edit given, "wren", 0, [(0, 0, 30), (0, 100, 130)])
  add_satellite(edit given, "lark", 0, [(0, 0, 30)])
  expect run(given).contacts() == "lark 0-30, wren 100-130"
}

test "a late satellite keeps its pass if it would lose just as much as the other gains" {
  var given = ground_for_a_day()
  add_satellite(edit given, "wren", 0, [(0, 0, 30), (0, 100, 130)])
  add_satellite(edit given, "lark", 500, [(0, 0, 30), (0, 570, 600)])
  expect run(given).contacts() == "wren 0-30, lark 570-600"
}

test "a gap counts only as far as the end of the period" {
  var given = ground_for_a_day()
  add_satellite(edit given, "wren", 0, [(0, 0, 30), (0, 100, 130)])
  add_satellite(edit given, "lark", 500, [(0, 0, 30)])
  given.period = span(0, 550)
  expect run(given).contacts() == "wren 0-30"
}

test "a satellite that's on time to the second isn't made late, whatever another would gain" {
  var given = ground_for_a_day()
  add_satellite(edit given, "wren", 30, [(0, 0, 30), (0, 100, 130)])
  add_satellite(edit given, "lark", 500, [(0, 0, 30), (0, 1000, 1030)])
  expect run(given).contacts() == "wren 0-30, lark 1000-1030"
}

test "after a lost pass, a late satellite moves to save one second in all" {
  var given = ground_for_a_day()
  add_satellite(edit given, "wren", 100, [(0, 0, 30), (0, 200, 230), (0, 300, 330)])
  add_satellite(edit given, "lark", 500, [(0, 200, 230), (0, 571, 601)])
  expect run(given, outage(0, 30, antenna: 0)).contacts() == "wren 0-30, lark 200-230, wren 300-330"
}

test "time that's freed by choosing again goes to one that has already chosen again" {
  var given = ground_for_a_day()
  add_satellite(edit given, "lark", 0, [(0, 0, 70)])
  add_satellite(edit given, "tern", 0, [(0, 600, 630)])
  add_satellite(edit given, "wren", 0, [(0, 60, 90), (0, 600, 630)])
  add_satellite(edit given, "kite", 0, [(0, 0, 30)])
  given.uploads[0].contents = "abcdef".bytes
  given.uploads[1].covers = span(0, 1000)

  // Tern gives way to wren, and then lark to kite.
  expect run(given).contacts() == "kite 0-30, wren 60-90, tern 600-630"
}

test "a scrap of a pass is passed over if its turn would spoil a whole one" {
  var given = ground_for_a_day()
  add_satellite(edit given, "wren", 500, [(0, 0, 10), (0, 12, 42)])
  expect run(given).contacts() == "wren 12-42"
}

test "scraps are taken if they're on time, and not if they're a second late" {
  var given = ground_for_a_day()
  add_satellite(edit given, "wren", 110, [(0, 0, 10), (0, 12, 42), (0, 100, 130)])
  add_satellite(edit given, "lark", 109, [(1, 0, 10), (1, 12, 42), (1, 100, 130)])
  expect run(given).contacts() == "wren 0-10, lark 12-42, wren 30-40, wren 100-110"
}

test "a schedule that adds no cover doesn't cost another satellite its fallback" {
  var given = ground_for_a_day()
  add_satellite(edit given, "wren", 500, [(0, 0, 30), (0, 100, 130)])
  add_satellite(edit given, "lark", 1000, [(0, 0, 30)])
  given.satellites[1].covered_until = given.period.end
  given.uploads[1].covers = span(1000, 2000)
  done = run(given, outage(100, 130, antenna: 0))
  expect done.contacts() == "wren 0-30" and done.fleet.active_since(0, 0) == at(30)
}

fn expect_begun_uploads_are_activated(world: World) {
  var given = world.scenario()
  _ = run(given)  // The audit applies with overlaps too.

  for upload in replace(edit given.uploads, []) {
    overlaps = given.uploads.any(kept => {
      kept.satellite == upload.satellite and kept.covers.overlap(upload.covers) is not none
    })

    if not overlaps { given.uploads.push(upload) }
  }

  for transfer in run(given).mission.transfers {
    expect transfer.confirmed == 0 or transfer.stage is :active(_)
  }
}

test "with no faults or overlaps, every upload that's begun is activated" (world: World) {
  expect_begun_uploads_are_activated(world)
}

test "a schedule that adds no cover doesn't upset a plan that's going well" {
  link = SmallLink { block_bytes: 2, exchange_seconds: 3, tries: 1 }
  world = CrowdedWorld { link, antenna_count: 1, satellite_count: 17, seed: 14 }
  expect_begun_uploads_are_activated(:crowded(world))
}

test "whatever is lost, the ground believes only in real activations" (world: World) {
  given = world.scenario()
  done = run(given, world.faults())
  for id, upload in given.uploads {
    truth = done.fleet.active_since(upload.satellite, id)
    match done.mission.transfers[id].stage {
      :active(since) => expect truth == since
      :sending => expect truth is none
      :activating => {}
    }
  }
}
