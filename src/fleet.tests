import ./dish { Dish }
import ./helpers { at, span }
import ./scenario { Pass }
import ./transfer { Block, Transfer }

// A ten-second slot between antenna 0 and satellite 0.
fn slot_at(second: Int) -> Slot {
  var antenna = Dish(0, 0s)
  pass = Pass { id: 0, satellite: 0, antenna: 0, span: span(0, 1000) }
  antenna.begin(pass, at(second), 10s) else panic("it fits")
}

fn store(index: Size, text: Str) -> Request {
  :store(Block { upload: 0, index, bytes: text.bytes })
}

fn confirmed_base() -> Transfer {
  var sent = Transfer(0, "abc", 2)
  for index in 0..2 { sent.hear(:stored(0, index)) }
  sent
}

// The request that activates the blocks "ab" and "c".
fn activate() -> Request {
  var sent = confirmed_base()
  sent.next_request()
}

// The two requests of a patch that changes "c" to "XY".
fn patch_requests() -> (Request, Request) {
  var patch = Transfer(1, "abXY", 2)
  patch.reuse(confirmed_base())
  change = patch.next_request()
  patch.hear(:stored(1, 1))
  (change, patch.next_request())
}

test "a satellite activates only a whole, undamaged copy, and remembers when" {
  var fleet = Fleet(1, Faults {})
  expect fleet.exchange(slot_at(0), store(0, "ab")) == :stored(0, 0)
  expect fleet.exchange(slot_at(10), activate()) == :refused(0)
  expect fleet.exchange(slot_at(20), store(1, "x")) == :stored(0, 1)
  expect fleet.exchange(slot_at(30), activate()) == :refused(0)
  expect fleet.exchange(slot_at(40), store(1, "c")) == :stored(0, 1)
  expect fleet.exchange(slot_at(50), activate()) == :active(0, at(60))
  expect fleet.exchange(slot_at(60), activate()) == :active(0, at(60))
}

test "a patch is put together on board, and leaves the version that it names intact" {
  (change, activate_patch) = patch_requests()
  var fleet = Fleet(1, Faults {})
  for request in [store(0, "ab"), store(1, "c"), activate(), change] {
    expect fleet.exchange(slot_at(0), request) is not none
  }

  expect fleet.instructions(0, 0) == "abc".bytes and fleet.active_since(0, 1) is none
  for second in [40, 50] {
    expect fleet.exchange(slot_at(second), activate_patch) == :active(1, at(50))
    expect fleet.instructions(0, 0) == "abc".bytes and fleet.instructions(0, 1) == "abXY".bytes
  }
}

test "a patch is refused if a block that it reuses is missing or damaged" {
  (change, activate_patch) = patch_requests()
  var fleet = Fleet(1, Faults {})
  if each(false, true) {
    expect fleet.exchange(slot_at(0), store(0, "a?")) == :stored(0, 0)
  }

  expect fleet.exchange(slot_at(10), change) == :stored(1, 1)
  expect fleet.exchange(slot_at(20), activate_patch) == :refused(1)
}

test "a request whose reply is lost still takes effect, and a lost request doesn't" {
  loses = each(Direction.all)
  var fleet = Fleet(1, Faults { outages: [Outage { span: span(20, 21), loses }] })
  expect fleet.exchange(slot_at(0), store(0, "ab")) is not none
  expect fleet.exchange(slot_at(10), store(1, "c")) is not none
  expect fleet.exchange(slot_at(20), activate()) is none
  expect (fleet.active_since(0, 0) is not none) == (loses == :replies)
}

test "an outage hits only the antenna and the satellite that it names" {
  (antenna, satellite) = (each(0, 1), each(0, 1))
  outage = Outage { span: span(0, 100), antenna, satellite }
  expect outage.hits(slot_at(0), :requests) == (antenna == 0 and satellite == 0)
}

test "noise loses its share in each direction" {
  var fleet = Fleet(1, Faults { loss_percent: 50 })
  var answered = 0
  for _ in 0..1000 {
    if fleet.exchange(slot_at(0), store(0, "ab")) is not none { answered += 1 }
  }

  expect 220 <= answered <= 280
}
