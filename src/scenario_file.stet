// Reads a scenario from JSON, checks it, and turns its names into ids.
import json { Json }
import time
import ./fleet { Direction, Faults, Outage, Percent }
import ./scenario { Antenna, Count, LinkSettings, Pass, Satellite, Scenario, Upload, UploadId }
import ./spans { Span }

pub data Invalid { message: Text }

type Name = Text where is_word(it), "must be one word"
type Instructions = Text where not it.is_empty(), "can't be empty"
type TurnSeconds = time.Seconds where it >= 0s, "can't be negative"
type ExchangeSeconds = time.Seconds where it > 0s, "must be more than 0"

data File is Json {
  start: Moment,
  end: Moment,
  link: LinkEntry,
  antennas: List<AntennaEntry>,
  satellites: List<SatelliteEntry>,
  passes: List<PassEntry>,
  uploads: List<UploadEntry>,
  faults: FaultsEntry = FaultsEntry {},
}

data LinkEntry { block_bytes: Count, exchange_seconds: ExchangeSeconds, tries: Count = 3 }
data AntennaEntry { name: Name, turn_seconds: TurnSeconds }
data SatelliteEntry { name: Name, covered_until: Moment }
data PassEntry { satellite: Name, antenna: Name, start: Moment, end: Moment }

data UploadEntry {
  name: Name,
  satellite: Name,
  start: Moment,
  end: Moment,
  instructions: Instructions,
  ready: Moment?,
  replaces: Name?,
  patch: Bool?,
}

data FaultsEntry { seed: Int = 0, loss_percent: Percent = 0, outages: List<OutageEntry> = [] }

data OutageEntry {
  start: Moment,
  end: Moment,
  antenna: Name?,
  satellite: Name?,
  loses: Direction = :requests,
}

fn is_word(text: Str) -> Bool {
  not text.is_empty() and text.chars.all(c => not c.is_space() and not c.is_unsafe_to_print())
}

// The ids of the antennas, or of the satellites, by name.
type Directory { kind: Text, ids: Map<Text, Size> }

fn Directory.new(kind: Str, names: [Name]) -> Directory {
  var ids = Map<Text, Size>()
  for id, name in names {
    if ids.has(name) { fail Invalid { message: "two {kind}s are named {name}" } }
    ids[name] = id
  }

  Directory { kind, ids }
}

// `place` says where in the file the name is used.
fn Directory.id(self, name: Str, place: Str) -> Size {
  @ids.get(name) else fail Invalid { message: "{place}: there's no {@kind} named {name}" }
}

fn read_span(start: Moment, end: Moment, place: Str) -> Span {
  Span.between(start, end) else fail Invalid { message: "{place}: the end must be after the start" }
}

// Only the part of a pass that's inside the period is kept.
fn read_passes(
  entries: [PassEntry],
  period: Span,
  satellites: Directory,
  antennas: Directory,
) -> List<Pass> {
  var passes = List<Pass>()
  for index, entry in entries {
    place = "passes[{index}]"
    satellite = satellites.id(entry.satellite, place)
    antenna = antennas.id(entry.antenna, place)
    if read_span(entry.start, entry.end, place).overlap(period) is some(span) {
      passes.push(Pass { id: passes.size, satellite, antenna, span })
    }
  }

  passes
}

fn read_uploads(entries: [UploadEntry], period: Span, satellites: Directory) -> List<Upload> {
  var uploads = List<Upload>(), ids = Map<(Name, Name), UploadId>()
  for index, entry in entries {
    place = "uploads[{index}]"
    satellite = satellites.id(entry.satellite, place)
    if ids.has((entry.satellite, entry.name)) {
      fail Invalid { message: "two uploads for {entry.satellite} are named {entry.name}" }
    }

    ids[(entry.satellite, entry.name)] = index
    uploads.push(Upload {
      name: entry.name,
      satellite,
      covers: read_span(entry.start, entry.end, place),
      contents: entry.instructions.bytes,
      ready: entry.ready,
      is_patch: entry.patch == true,
    })
  }

  for index, entry in entries {
    if entry.patch == true and entry.replaces is none {
      fail bad_revision(index, "a patch has to name the upload that it replaces")
    }

    name = entry.replaces else continue
    older = ids.get((entry.satellite, name))
      else fail bad_revision(index, "{entry.satellite} has no upload named {name}")
    check_revision(uploads, index, older, period)
    uploads[older].replaced_by = index
  }

  check_for_circles(uploads)
  uploads
}

fn bad_revision(id: UploadId, reason: Str) -> Invalid {
  Invalid { message: "uploads[{id}]: {reason}" }
}

fn check_revision(uploads: [Upload], id: UploadId, older_id: UploadId, period: Span) {
  (revision, older) = (uploads[id], uploads[older_id])
  if id == older_id { fail bad_revision(id, "it can't replace itself") }
  if older.replaced_by is some(other) {
    fail bad_revision(id, "{older.name} is already replaced by {uploads[other].name}")
  }

  if revision.ready_in(period) < older.ready_in(period) {
    fail bad_revision(id, "it's ready earlier than {older.name}, which it replaces")
  }

  if not revision.covers.contains(older.covers) {
    fail bad_revision(id, "it starts later or ends sooner than {older.name}, which it replaces")
  }
}

// Chains don't fork or join, so a walk that starts on a circle comes back to its start.
fn check_for_circles(uploads: [Upload]) {
  var walked = Set<UploadId>()
  for start in 0..uploads.size {
    var id = start
    while walked.add(id) {
      id = uploads[id].replaced_by else break
      if id == start {
        fail bad_revision(start, "its chain of revisions is a circle")
      }
    }
  }
}

fn read_faults(faults: FaultsEntry, satellites: Directory, antennas: Directory) -> Faults {
  var outages = List<Outage>()
  for index, entry in faults.outages {
    place = "faults.outages[{index}]"
    var outage = Outage { span: read_span(entry.start, entry.end, place), loses: entry.loses }
    if entry.antenna is some(name) { outage.antenna = antennas.id(name, place) }
    if entry.satellite is some(name) { outage.satellite = satellites.id(name, place) }
    outages.push(outage)
  }

  Faults { seed: faults.seed, loss_percent: faults.loss_percent, outages }
}

// The faults are kept apart from the Scenario, so that the planner can't see them coming.
pub fn parse(source: [u8]) -> (Scenario, Faults) {
  file = json.decode_strict<File>(source) catch e { fail Invalid { message: "{e}" } }
  period = read_span(file.start, file.end, "the scenario")
  antennas = Directory("antenna", file.antennas.map(entry => entry.name))
  satellites = Directory("satellite", file.satellites.map(entry => entry.name))
  given = Scenario {
    period,
    link: LinkSettings {
      block_bytes: file.link.block_bytes,
      exchange_time: file.link.exchange_seconds,
      tries: file.link.tries,
    },
    antennas: file.antennas.map(entry => Antenna {
      name: entry.name,
      turn_time: entry.turn_seconds,
    }),
    satellites: file.satellites.map(entry => Satellite {
      name: entry.name,
      covered_until: entry.covered_until,
    }),
    passes: read_passes(file.passes, period, satellites, antennas),
    uploads: read_uploads(file.uploads, period, satellites),
  }

  (given, read_faults(file.faults, satellites, antennas))
}
