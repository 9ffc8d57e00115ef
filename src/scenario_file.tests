import ./helpers { at, span }

const sample: Str = embed "../test/one-pass.json"

// Returns what's said of the sample once `before` is replaced with `after`.
fn complaint(before: Str, after: Str) -> Text {
  _ = parse(sample.replace(before, after)) catch e { return e.message }
  "accepted"
}

test "names become ids, and seconds become durations" {
  (parsed, _) = parse(sample)
  expect parsed.passes == [Pass { id: 0, satellite: 1, antenna: 0, span: span(600, 900) }]
  expect parsed.antennas[0].turn_time == 30s and parsed.link.exchange_time == 10s
  expect parsed.uploads[0].contents == "image Oslo".bytes
  expect parsed.due(0, at(0)) == at(1800)
}

test "only the part of a pass inside the period is kept" {
  expect parse(sample.replace("T00:00:00Z", "T00:12:00Z")).0.passes[0].span == span(720, 900)
  expect parse(sample.replace("T00:00:00Z", "T00:15:00Z")).0.passes.is_empty()
}

test "faults are optional" {
  expect parse(sample).1 == Faults {}

  times = `"start": "1970-01-01T00:00:01Z", "end": "1970-01-01T00:00:02Z"`
  entry = `{"satellite": "wren", "loses": "replies", ` + times + "}"
  faults = `"faults": {"seed": 3, "loss_percent": 5, "outages": [` + entry + `]}, "link"`
  outage = Outage { span: span(1, 2), satellite: 1, loses: :replies }
  expect parse(sample.replace(`"link"`, faults)).1
    == Faults { seed: 3, loss_percent: 5, outages: [outage] }
  expect complaint(`"link"`, faults.replace("satellite", "antenna"))
    == "faults.outages[0]: there's no antenna named wren"
}

test "a mistake is refused, with its place" {
  expect complaint(`"antenna": "north"`, `"antenna": "south"`)
    == "passes[0]: there's no antenna named south"
  expect complaint(`"name": "lark"`, `"name": "wren"`) == "two satellites are named wren"
  expect complaint("00:15:00", "00:10:00") == "passes[0]: the end must be after the start"
  expect complaint(`"lark"`, `"a\nb"`) == `"satellites[0].name": must be one word`
  expect complaint(": 30", ": -1") == `"antennas[0].turn_seconds": can't be negative`
  expect complaint(": 10", ": 0") == `"link.exchange_seconds": must be more than 0`
  expect complaint("image Oslo", "") == `"uploads[0].instructions": can't be empty`
  expect complaint(": 4", ": 0").contains("link.block_bytes")
  expect complaint(`"link"`, `"note": 1, "link"`)
    == "line 4: the name at column 3 isn't allowed here"
}

test "a satellite can't have two uploads of one name" {
  upload =
    sample.lines().first_where(line => line.contains("instructions")) else panic("it has one")
  expect complaint(upload, "{upload}, {upload}") == "two uploads for wren are named next"
}

test "damaged input is read or refused, without a panic" (position: u16, new_byte: u8?) {
  var source = copy sample.bytes
  index = Int(position) % source.size
  if new_byte is some(byte) { source[index] = byte } else { source.truncate(index) }
  _ = parse(source) catch e { expect not e.message.is_empty() }
}
