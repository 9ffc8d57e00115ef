// What the tests share. They give times as seconds after midnight on 1970-01-01.
import ./fleet { Direction, Faults, Outage }
import ./scenario { Antenna, LinkSettings, Pass, Satellite, Scenario, Upload }
import ./spans { Span }

pub fn at(second: Int) -> Moment { Moment.from_seconds(second) }

pub fn span(start: Int, end: Int) -> Span { Span { start: at(start), end: at(end) } }

// Generated times are close together, so that they often tie, touch and overlap.
pub type Second = Int where 0 <= it <= 60
pub type Length = Int where 1 <= it <= 30
pub data SmallSpan { start: Second, length: Length }

pub fn SmallSpan.span(self) -> Span { span(@start, @start + @length) }

// Two antennas that take 20 s to turn, and no satellites yet. An exchange takes 10 s.
pub fn ground() -> Scenario {
  Scenario {
    period: span(0, 2000),
    link: LinkSettings { block_bytes: 1, exchange_time: 10s, tries: 2 },
    antennas: ["north", "south"].map(name => Antenna { name, turn_time: 20s }),
    satellites: [],
    passes: [],
    uploads: [],
  }
}

pub fn ground_for_a_day() -> Scenario { Scenario { ..ground(), period: span(0, 86_400) } }

// Adds a satellite that runs out at `due`, and an upload of two blocks for the rest of the period.
// Each pass is an antenna, a start and an end.
pub fn add_satellite(edit given: Scenario, name: Str, due: Int, passes: [(Size, Int, Int)]) {
  satellite = given.satellites.size
  given.satellites.push(Satellite { name, covered_until: at(due) })
  given.uploads.push(Upload {
    name: "next",
    satellite,
    covers: Span { ..given.period, start: at(due) },
    contents: "ab".bytes,
  })

  for (antenna, start, end) in passes {
    given.passes.push(Pass { id: given.passes.size, satellite, antenna, span: span(start, end) })
  }
}

// Adds a revision that's ready at that second, with the same time and contents as the older upload.
pub fn add_revision(edit given: Scenario, older: Size, name: Str, ready: Int) {
  given.uploads.push(Upload { ..given.uploads[older], name, ready: at(ready) })
  given.uploads[older].replaced_by = given.uploads.size - 1
}

pub fn add_patch(edit given: Scenario, older: Size, name: Str, ready: Int, instructions: Str) {
  add_revision(edit given, older, name, ready)
  edit patch = given.uploads[given.uploads.size - 1]
  patch.contents = instructions.bytes
  patch.is_patch = true
}

// Faults that are just one outage. It's on every antenna, unless it names one.
pub fn outage(start: Int, end: Int, antenna: Size? = none, loses: Direction = :requests) -> Faults {
  Faults { outages: [Outage { span: span(start, end), antenna, loses }] }
}

// Says who has each stretch of a pass, and when, as in "wren 0-30, lark 50-80".
pub fn timeline(given: Scenario, stretches: [(Pass, Span)]) -> Text {
  parts = stretches.map(((pass, time)) => {
    "{given.satellites[pass.satellite].name} {time.start.seconds()}-{time.end.seconds()}"
  })

  parts.join(", ")
}
