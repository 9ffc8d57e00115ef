// Runs missions for the tests, with no tasks or ports.
import ./audit { Transmission, expect_rules_hold }
import ./fleet { Faults, Fleet }
import ./helpers { timeline }
import ./mission { Exchange, Mission }
import ./replanning { Thresholds }
import ./scenario { Scenario }

pub data Run { mission: Mission, fleet: Fleet, traffic: List<Transmission> }

// Runs a whole mission in one task, and audits its traffic.
pub fn run(
  given: Scenario,
  faults: Faults = Faults {},
  thresholds: Thresholds = Thresholds {},
) -> Run {
  var mission = Mission(given, thresholds), fleet = Fleet(given.satellites.size, faults)
  var traffic = List<Transmission>()
  loop {
    for Exchange { slot, request } in mission.begin_exchanges() {
      reply = fleet.exchange(slot, request)
      traffic.push(Transmission { pass: slot.pass, span: slot.span, request, reply })
      expect_intact(given, fleet, slot.pass.satellite)
    }

    next = mission.next_moment() else break
    expect next > mission.now
    mission.advance(
      next,
      antenna => traffic.last_where(sent => sent.pass.antenna == antenna)?.reply,
    )
  }

  expect_rules_hold(given, traffic, thresholds)
  Run { mission, fleet, traffic }
}

// Rules 10 and 11: each schedule that the satellite has activated has exactly its own instructions.
pub fn expect_intact(given: Scenario, fleet: Fleet, satellite: Size) {
  for id, upload in given.uploads {
    if upload.satellite == satellite and fleet.active_since(satellite, id) is not none {
      expect fleet.instructions(satellite, id) == upload.contents
    }
  }
}

pub fn Run.contacts(self) -> Text {
  timeline(@mission.given, @mission.contacts().map(contact => (contact.pass, contact.span)))
}
