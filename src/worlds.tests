// Generated fleets. Their times are close together, so that they often tie, touch and overlap.
import random
import ./fleet { Direction, Faults, Outage }
import ./helpers { Second, SmallSpan, at, span }
import ./scenario { Antenna, LinkSettings, Pass, Satellite, Scenario, Upload }
import ./spans { Span }

pub type OneToThree = Int where 1 <= it <= 3
pub type OneToSix = Int where 1 <= it <= 6
pub type Few = Size where it <= 6

pub data SmallLink { block_bytes: OneToThree, exchange_seconds: OneToThree, tries: OneToThree }

fn SmallLink.settings(self) -> LinkSettings {
  LinkSettings { block_bytes: @block_bytes, exchange_time: 1s * @exchange_seconds, tries: @tries }
}

// These ids wrap around, so that they suit a fleet of any size.
pub data SmallPass { satellite: Few, antenna: Few, time: SmallSpan }
pub data SmallUpload { satellite: Few, start: Second, length: Second, extra_bytes: Few }
pub data SmallOutage { antenna: Few?, satellite: Few?, time: SmallSpan, loses: Direction }

// Up to six satellites, eight uploads and three antennas, over a minute and a half.
pub data SmallWorld {
  link: SmallLink,
  antenna_count: OneToThree,
  satellite_count: OneToSix,
  turn_seconds: [Few; 3],
  covered_until: [Second; 6],
  passes: [SmallPass?; 16],
  uploads: [SmallUpload?; 8],
  outages: List<SmallOutage>,
  loss_percent: Second,
  seed: u8,
}

pub fn SmallWorld.scenario(self) -> Scenario {
  passes = @passes.filter_map(pass => pass)
  uploads = @uploads.filter_map(upload => upload)
  Scenario {
    period: span(0, 90),
    link: @link.settings(),
    antennas: List.filled_by(@antenna_count, id => {
      Antenna { name: "a{id}", turn_time: 1s * @turn_seconds[id] }
    }),
    satellites: List.filled_by(@satellite_count, id => {
      Satellite { name: "s{id}", covered_until: at(@covered_until[id]) }
    }),
    passes: List.filled_by(passes.size, id => Pass {
      id,
      satellite: passes[id].satellite % @satellite_count,
      antenna: passes[id].antenna % @antenna_count,
      span: passes[id].time.span(),
    }),
    uploads: List.filled_by(uploads.size, id => {
      upload = uploads[id]
      Upload {
        name: "u{id}",
        satellite: upload.satellite % @satellite_count,
        covers: span(upload.start, upload.start + 20 + upload.length),
        contents: "{id}abcdef".bytes[..1 + upload.extra_bytes],
      }
    }),
  }
}

pub fn SmallWorld.faults(self) -> Faults {
  outages = @outages.map(outage => Outage {
    span: outage.time.span(),
    antenna: outage.antenna.map(id => id % @antenna_count),
    satellite: outage.satellite.map(id => id % @satellite_count),
    loses: outage.loses,
  })

  Faults { seed: @seed, loss_percent: @loss_percent, outages }
}

pub type Crowd = Int where 2 <= it <= 60

// A fleet that's drawn from a seed, with two uploads and three passes for each satellite in five
// minutes. A large one overloads its antennas, enough to reach both of the planner's limits.
pub data CrowdedWorld {
  link: SmallLink,
  antenna_count: OneToThree,
  satellite_count: Crowd,
  seed: u32,
}

pub fn CrowdedWorld.scenario(self) -> Scenario {
  var rng = random.new(@seed)
  Scenario {
    period: span(0, 300),
    link: @link.settings(),
    antennas: List.filled_by(@antenna_count, id => {
      Antenna { name: "a{id}", turn_time: 1s * rng.below(4) }
    }),
    satellites: List.filled_by(@satellite_count, id => {
      Satellite { name: "s{id}", covered_until: at(rng.below(150)) }
    }),
    passes: List.filled_by(3 * @satellite_count, id => {
      start = rng.below(200)
      Pass {
        id,
        satellite: id % @satellite_count,
        antenna: rng.below(@antenna_count),
        span: span(start, start + rng.between(1, if id % 2 == 0 { 100 } else { 20 })),
      }
    }),
    uploads: List.filled_by(2 * @satellite_count, id => {
      start = rng.below(250)
      Upload {
        name: "u{id}",
        satellite: id % @satellite_count,
        covers: span(start, start + rng.between(20, 200)),
        contents: rng.bytes(rng.between(1, 5)),
      }
    }),
  }
}

pub fn CrowdedWorld.faults(self) -> Faults {
  var rng = random.stream(@seed, 1)
  start = rng.below(100)
  outage = Outage { span: span(start, start + 15), antenna: 0 }
  Faults { seed: @seed, loss_percent: rng.below(5), outages: [outage] }
}

pub type World = small(SmallWorld) | crowded(CrowdedWorld)

pub fn World.scenario(self) -> Scenario {
  match self {
    :small(world) => world.scenario()
    :crowded(world) => world.scenario()
  }
}

pub fn World.faults(self) -> Faults {
  match self {
    :small(world) => world.faults()
    :crowded(world) => world.faults()
  }
}

// A world in which most of the uploads have a time when they're ready. Some of those are before its
// start, or after its end. Many are revised, some more than once, and they're listed in no order.
pub data LiveWorld { world: World, seed: u32 }

pub fn LiveWorld.scenario(self) -> Scenario {
  var given = @world.scenario(), rng = random.new(@seed)
  length = given.period.length().seconds()
  for edit upload in given.uploads {
    upload.ready = match rng.below(8) {
      0 | 1 => none
      2 => at(length + rng.between(-1, 1))
      else => at(rng.between(-2, length / 2))
    }
  }

  for _ in 0..given.uploads.size { revise_one(edit given, edit rng) }
  var order = List.filled_by(given.uploads.size, id => id)
  rng.shuffle(edit order)
  with_uploads(given, order)
}

// Half of the revisions come soon after the upload that they replace, when it may be under way.
// Half are patches.
fn revise_one(edit given: Scenario, edit rng: random.Rng) {
  id = rng.below(given.uploads.size)
  older = given.uploads[id]
  if older.replaced_by is not none { return }
  delay = 1s * rng.below(if rng.below(2) == 0 { 12 } else { 80 })
  given.uploads[id].replaced_by = given.uploads.size
  given.uploads.push(Upload {
    name: "{older.name}r",
    satellite: older.satellite,
    covers: Span {
      start: older.covers.start - 10s * rng.below(2),
      end: older.covers.end + 10s * rng.below(2),
    },
    contents: rewritten(older.contents, edit rng),
    ready: (older.ready else given.period.start) + delay,
    is_patch: rng.below(2) == 0,
  })
}

// Returns contents that are all new, or the same, or have one byte changed, or end differently.
pub fn rewritten(contents: [u8], edit rng: random.Rng) -> List<u8> {
  cut = rng.below(contents.size)
  match rng.below(4) {
    0 => rng.bytes(rng.between(1, 5))
    1 => contents
    2 => concat([contents[..cut], rng.bytes(1), contents[cut + 1..]])
    else => concat([contents[..cut + 1], rng.bytes(rng.below(4))])
  }
}

// Keeps just these uploads, in this order.
pub fn with_uploads(given: Scenario, ids: [Int]) -> Scenario {
  uploads = ids.map(id => {
    replaced_by = if given.uploads[id].replaced_by is some(revision) {
      ids.find(revision)
    } else {
      none
    }

    Upload { ..given.uploads[id], replaced_by }
  })

  Scenario { ..given, uploads }
}
