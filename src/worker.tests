import sim
import ./audit { Transmission, expect_rules_hold }
import ./dish { Slot }
import ./fleet { Faults, Fleet }
import ./helpers { add_patch, add_revision, add_satellite, ground }
import ./link { Link }
import ./rehearsal
import ./report { Report }
import ./scenario { Scenario }
import ./transfer { Request }

// Each exchange takes a second of real time.
shared type SlowLink { fleet: Fleet }

SlowLink is Link {
  fn exchange(edit self, slot: Slot, request: Request) -> Link.exchange {
    Sim.delay(1000)
    if @fleet.exchange(slot, request) is some(reply) { :replied(reply) } else { :silent }
  }
}

const quiet = Settings { is_quiet: true }

// Four satellites compete for both antennas, twice.
fn crowded() -> Scenario {
  var given = ground()
  for name in ["wren", "lark", "kite", "swan"] {
    add_satellite(edit given, name, 900, [(0, 0, 120), (1, 0, 120), (0, 500, 800), (1, 500, 800)])
  }

  given
}

// Two revisions arrive while both antennas are sending the versions that they replace.
fn revised() -> Scenario {
  var given = crowded()
  for older in [0, 1] { add_revision(edit given, older, "v2", 25) }
  add_revision(edit given, 4, "v3", 40)
  given
}

// Two patches, and a patch of one of them, arrive while both antennas are sending.
fn patched() -> Scenario {
  var given = crowded()
  for older in [0, 1] { add_patch(edit given, older, "v2", 15, "abc") }
  add_patch(edit given, 4, "v3", 25, "abcd")
  given
}

test "the antennas' exchanges overlap" with Link = SlowLink { fleet: Fleet(4, Faults {}) } {
  var state = Mission(crowded())
  started = Clock.monotonic()
  run(edit state, quiet)
  expect Link.exchange.calls.size == 12 and Report(state).is_success
  expect 6s <= Clock.monotonic() - started < 7s
}

test "a refused schedule is sent again" with Link = SlowLink { fleet: Fleet(1, Faults {}) } {
  var given = ground()
  add_satellite(edit given, "wren", 900, [(0, 0, 100)])
  Link.exchange.answer_next(:replied(:stored(0, 0)))
  Link.exchange.answer_next(:replied(:stored(0, 1)))
  Link.exchange.answer_next(:replied(:refused(0)))
  var state = Mission(given)
  run(edit state, quiet)
  expect Link.exchange.calls.size == 6 and Report(state).is_success
}

test "a patch reuses nothing of a copy that's refused after it arrives"
    with Link = SlowLink { fleet: Fleet(1, Faults {}) } {
  var given = ground()
  add_satellite(edit given, "wren", 900, [(0, 0, 100)])
  add_patch(edit given, 0, "v2", 25, "ab")
  Link.exchange.answer_next(:replied(:stored(0, 0)))
  Link.exchange.answer_next(:replied(:stored(0, 1)))
  var state = Mission(given)
  run(edit state, quiet)
  expect Link.exchange.calls.size == 6 and Report(state).is_success
  expect Link.fleet.instructions(0, 1) == "ab".bytes
}

const noisy = Faults { seed: 1, loss_percent: 20 }

test "the order of the tasks doesn't change the outcome"
    with Link = SlowLink { fleet: Fleet(4, noisy) } {
  given = each(crowded(), revised(), patched())
  var state = Mission(given)
  simulate(only: [], () => run(edit state, quiet))
  expect Report(state) == Report(rehearsal.run(given, noisy).mission)
}

test "the rules hold when calls are lost, late or slow"
    with Link = SlowLink { fleet: Fleet(4, Faults {}) } {
  given = each(crowded(), revised(), patched())
  var state = Mission(given)
  simulate(() => run(edit state, quiet))
  traffic = Link.exchange.calls.map(call => Transmission {
    pass: call.args.slot.pass,
    span: call.args.slot.span,
    request: call.args.request,
    reply: if call.result is some(:replied(reply)) { reply } else { none },
  })

  expect_rules_hold(given, traffic)
  for satellite in 0..given.satellites.size {
    rehearsal.expect_intact(given, Link.fleet, satellite)
  }

  for id, transfer in state.transfers {
    if transfer.stage is :active(since) {
      expect Link.fleet.active_since(given.uploads[id].satellite, id) == since
    }
  }
}

test "a canceled run says so, and keeps what was confirmed"
    with Link = SlowLink { fleet: Fleet(4, Faults {}) } {
  var state = Mission(crowded())
  expect tasks.limit_waits(1.5s, () => run(edit state, quiet)) fails Interrupted {}
  expect state.transfers.map(transfer => transfer.confirmed) == [1, 1, 0, 0]
}
