import ./helpers { at, span }

const sample: Str = embed "../test/one-pass.json"

// Returns what's said of the sample once `before` is replaced with `after`.
fn complaint(before: Str, after: Str) -> Text {
  _ = parse(sample.replace(before, after)) catch e { return e.message }
  "accepted"
}

test "names become ids, and seconds become durations" {
  (parsed, _) = parse(sample)
  expect parsed.passes == [Pass { id: 0, satellite: 1, antenna: 0, span: span(600, 900) }]
  expect parsed.antennas[0].turn_time == 30s and parsed.link.exchange_time == 10s
  expect parsed.uploads[0].contents == "image Oslo".bytes
  expect parsed.due(0, at(0)) == at(1800)
}

test "only the part of a pass inside the period is kept" {
  expect parse(sample.replace("T00:00:00Z", "T00:12:00Z")).0.passes[0].span == span(720, 900)
  expect parse(sample.replace("T00:00:00Z", "T00:15:00Z")).0.passes.is_empty()
}

test "faults are optional" {
  expect parse(sample).1 == Faults {}

  times = `"start": "1970-01-01T00:00:01Z", "end": "1970-01-01T00:00:02Z"`
  entry = `{"satellite": "wren", "loses": "replies", ` + times + "}"
  faults = `"faults": {"seed": 3, "loss_percent": 5, "outages": [` + entry + `]}, "link"`
  outage = Outage { span: span(1, 2), satellite: 1, loses: :replies }
  expect parse(sample.replace(`"link"`, faults)).1
    == Faults { seed: 3, loss_percent: 5, outages: [outage] }
  expect complaint(`"link"`, faults.replace("satellite", "antenna"))
    == "faults.outages[0]: there's no antenna named wren"
}

test "a mistake is refused, with its place" {
  expect complaint(`"antenna": "north"`, `"antenna": "south"`)
    == "passes[0]: there's no antenna named south"
  expect complaint(`"name": "lark"`, `"name": "wren"`) == "two satellites are named wren"
  expect complaint("00:15:00", "00:10:00") == "passes[0]: the end must be after the start"
  expect complaint(`"lark"`, `"a\nb"`) == `"satellites[0].name": must be one word`
  expect complaint(": 30", ": -1") == `"antennas[0].turn_seconds": can't be negative`
  expect complaint(": 10", ": 0") == `"link.exchange_seconds": must be more than 0`
  expect complaint("image Oslo", "") == `"uploads[0].instructions": can't be empty`
  expect complaint(": 4", ": 0").contains("link.block_bytes")
  expect complaint(`"link"`, `"note": 1, "link"`)
    == "line 4: the name at column 3 isn't allowed here"
}

test "a satellite can't have two uploads of one name" {
  upload =
    sample.lines().first_where(line => line.contains("instructions")) else panic("it has one")
  expect complaint(upload, "{upload}, {upload}") == "two uploads for wren are named next"
}

// An upload's entry, in seconds. It's wren's, and covers 100 to 200, unless it says otherwise.
data Version {
  name: Text,
  replaces: Text? = none,
  patch: Bool? = none,
  ready: Int? = none,
  satellite: Text = "wren",
  start: Int = 100,
  end: Int = 200,
}

// Reads the sample with these in place of its upload.
fn read_versions(versions: [Version]) -> List<Upload> {
  var file = json.decode_strict<File>(sample) catch _ { panic("the sample is valid") }
  file.uploads = versions.map(version => UploadEntry {
    name: version.name,
    satellite: version.satellite,
    start: at(version.start),
    end: at(version.end),
    instructions: "x",
    ready: version.ready.map(second => at(second)),
    replaces: version.replaces,
    patch: version.patch,
  })

  parse(json.encode(file)).0.uploads
}

fn refusal(versions: [Version]) -> Text {
  _ = read_versions(versions) catch e { return e.message }
  "accepted"
}

const v1 = Version { name: "v1" }
const v2 = Version { name: "v2", replaces: "v1" }
const v3 = Version { name: "v3", replaces: "v2" }

test "a revision names an upload of its own satellite, listed anywhere" {
  uploads = read_versions([v3, Version { ..v1, satellite: "lark" }, v1, v2])
  expect uploads.map(upload => upload.replaced_by) == [none, none, 3, 0]
  expect refusal([Version { ..v1, satellite: "lark" }, v2])
    == "uploads[1]: wren has no upload named v1"
  expect refusal([v1, Version { ..v2, replaces: "v2" }]) == "uploads[1]: it can't replace itself"
}

test "revisions neither fork nor form a circle" {
  expect refusal([v1, v2, Version { ..v3, replaces: "v1" }])
    == "uploads[2]: v1 is already replaced by v2"
  expect refusal([Version { name: "v0" }, v2, Version { ..v1, replaces: "v3" }, v3])
    == "uploads[1]: its chain of revisions is a circle"
}

test "a revision covers all the time of the upload that it replaces" {
  expect refusal([v1, Version { ..v2, start: 99, end: 201 }]) == "accepted"
  expect refusal([v1, each(Version { ..v2, start: 101 }, Version { ..v2, end: 199 })])
    == "uploads[1]: it starts later or ends sooner than v1, which it replaces"
}

test "a revision isn't ready earlier, counting from the scenario's start" {
  (older, newer) = each((1, 0), (9001, 9000))
  too_early = "uploads[0]: it's ready earlier than v1, which it replaces"
  expect refusal([Version { ..v2, ready: newer }, Version { ..v1, ready: older }]) == too_early
  expect refusal([v2, Version { ..v1, ready: older }]) == too_early
  expect refusal([Version { ..v2, ready: older }, Version { ..v1, ready: older }]) == "accepted"
  expect refusal([Version { ..v2, ready: -20 }, Version { ..v1, ready: -10 }]) == "accepted"
}

test "a revision is a patch only if it says so" {
  patch: Bool? = each(none, false, true)
  expect read_versions([v1, Version { ..v2, patch }]).map(upload => upload.is_patch)
    == [false, patch == true]
}

fn complaint_of_patch(value: Str) -> Text {
  complaint(`"instructions"`, "\"patch\": {value}, \"instructions\"")
}

test "an upload that replaces nothing can't be a patch" {
  expect complaint_of_patch(each("false", "null")) == "accepted"
  expect complaint_of_patch("true") == "uploads[0]: a patch has to name the upload that it replaces"
}

test "any other value for patch is refused, with its place" {
  expect complaint_of_patch(each("0", "1", "1.5", `"true"`, `""`, "[]", "[true]", `{}`))
    .contains("uploads[0].patch")
}

type OneOfFive = Size where it < 5

test "just those revisions are accepted that form chains" (replaces: [OneOfFive?; 5]) {
  versions = List.filled_by(5, id => {
    Version { name: "v{id}", replaces: replaces[id].map(older => "v{older}") }
  })

  // An upload offends if it shares what it replaces, or going back from it leads to itself.
  var offenders = List<Size>()
  for id, older in replaces {
    if older is not none and replaces.count(other => other == older) > 1 { offenders.push(id) }
    var earlier = older
    for _ in 0..5 {
      if earlier == id { offenders.push(id) }
      earlier = replaces[earlier else break]
    }
  }

  said = refusal(versions)
  expect (said == "accepted") == offenders.is_empty()
  expect said == "accepted" or offenders.any(id => said.starts_with("uploads[{id}]: "))
}

test "damaged input is read or refused, without a panic" (position: u16, new_byte: u8?) {
  var source = copy sample.bytes
  index = Int(position) % source.size
  if new_byte is some(byte) { source[index] = byte } else { source.truncate(index) }
  _ = parse(source) catch e { expect not e.message.is_empty() }
}
