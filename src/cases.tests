// The owner's cases, each a scenario and its whole report. They run the real main.
import server/scenarios { CommandResult, run_command }
import ./main { with_tool }

// A time with no date is minutes and seconds into this hour.
const hour = "2027-01-08T00:"

// Each line of `rows` is an entry, with a word for each of its first few fields. A - leaves one
// out.
fn entries(fields: Str, rows: Str) -> Text {
  names = fields.words().list()
  objects = rows.lines().map(row => {
    var members = List<Text>()
    for at, word in row.words().list() {
      if word != "-" { members.push("\"{names[at]}\": {json_value(word)}") }
    }

    "\{" + members.join(", ") + "}"
  })

  "[" + objects.join(", ") + "]"
}

fn json_value(word: Str) -> Text {
  if word is "true" | "false" { return word }
  if word.starts_with("2027-") { return "\"{word}Z\"" }
  if word.contains(":") { "\"{hour}{word}Z\"" } else { "\"{word}\"" }
}

// The period and the link. Each antenna takes 20 s to turn, and an exchange takes 10 s.
data Ground { end: Text, block_bytes: Int = 1, tries: Int? = 2, antennas: Text = "a" }

const patch_ground = Ground { end: "16:40", block_bytes: 2 }
const short_ground = Ground { end: "33:20" }
const day_ground = Ground { end: "2027-01-09T00:00:00", tries: none }

fn Ground.json(self, satellites: Str, passes: Str, uploads: Str, outages: Str = "") -> Text {
  tries = if @tries is some(count) { ", \"tries\": {count}" } else { "" }
  antennas = @antennas.words().map(name => "\{\"name\": \"{name}\", \"turn_seconds\": 20}")
  """
    \{"start": "{hour}00:00Z", "end": {json_value(@end)},
    "link": \{"block_bytes": {@block_bytes}, "exchange_seconds": 10{tries}},
    "antennas": [{antennas.join(", ")}],
    "satellites": {entries("name covered_until", satellites)},
    "passes": {entries("satellite antenna start end", passes)},
    "uploads": {entries("satellite name start end instructions ready replaces patch", uploads)},
    "faults": \{"outages": {entries("start end antenna satellite loses", outages)}}}
    """
}

fn expect_report(input: Str, exit_code: u8, short_report: Str) {
  with_tool(() => {
    ended = run_command("-q -", input: input)
    expect ended.stdout.replace(hour, "").replace("Z", "") == "{short_report}\n"
    expect ended.exit_code == exit_code and ended.stderr == ""
  })
}

test "a patch fits a short pass that a whole revision misses" with scenarios {
  satellites = "wren 05:00\nlark 05:00"
  passes = """
    wren a 00:00 00:50
    lark a 01:40 02:30
    wren a 08:20 08:50
    lark a 10:00 10:30
    """
  uploads = """
    wren v1 05:00 16:40 aabbccdd
    wren v2 05:00 16:40 aabbccXX 06:40 v1 true
    lark v1 05:00 16:40 aabbccdd
    lark v2 05:00 16:40 aabbccXX 06:40 v1 false
    """
  expected = """
    Contacts: 3
    a  wren  00:00 to 00:50  50s
    a  lark  01:40 to 02:30  50s
    a  wren  08:20 to 08:40  20s

    Schedules activated: 3 of 4
    wren  v1  activated at 00:50
    wren  v2  activated at 08:40
    lark  v1  activated at 02:30
    lark  v2  not activated: 0 of 4 blocks confirmed

    Uncovered periods: 0

    Outdated periods: 2
    wren  v1  06:40 to 08:40  120s
    lark  v1  06:40 to 16:40  600s
    """
  expect_report(patch_ground.json(satellites, passes, uploads), 1, expected)
}

test "blocks after a difference aren't shared, even if they match" with scenarios {
  satellites = "wren 05:00\nlark 05:00"
  passes = """
    wren a 00:00 00:50
    lark a 01:40 02:30
    wren a 08:20 09:40
    lark a 10:00 11:20
    """
  uploads = """
    wren v1 05:00 16:40 aabbccdd
    wren v2 05:00 16:40 aabXccdd 06:40 v1 true
    lark v1 05:00 16:40 aabbccdd
    lark v2 05:00 16:40 Xabbccdd 06:40 v1 true
    """
  expected = """
    Contacts: 4
    a  wren  00:00 to 00:50  50s
    a  lark  01:40 to 02:30  50s
    a  wren  08:20 to 09:00  40s
    a  lark  10:00 to 10:50  50s

    Schedules activated: 4 of 4
    wren  v1  activated at 00:50
    wren  v2  activated at 09:00
    lark  v1  activated at 02:30
    lark  v2  activated at 10:50

    Uncovered periods: 0

    Outdated periods: 2
    wren  v1  06:40 to 09:00  140s
    lark  v1  06:40 to 10:50  250s
    """
  expect_report(patch_ground.json(satellites, passes, uploads), 0, expected)
}

test "a short last block differs from a longer one" with scenarios {
  satellites = "wren 05:00\nlark 05:00\nkite 05:00"
  passes = """
    wren a 00:00 00:50
    lark a 01:40 02:30
    kite a 03:20 04:10
    wren a 08:20 09:40
    lark a 10:00 11:20
    kite a 11:40 13:00
    """
  uploads = """
    wren v1 05:00 16:40 aabbc
    wren v2 05:00 16:40 aabbccdd 06:40 v1 true
    lark v1 05:00 16:40 aabbccdd
    lark v2 05:00 16:40 aabbc 06:40 v1 true
    kite v1 05:00 16:40 aabbccdd
    kite v2 05:00 16:40 aabb 06:40 v1 true
    """
  expected = """
    Contacts: 6
    a  wren  00:00 to 00:40  40s
    a  lark  01:40 to 02:30  50s
    a  kite  03:20 to 04:10  50s
    a  wren  08:20 to 08:50  30s
    a  lark  10:00 to 10:20  20s
    a  kite  11:40 to 11:50  10s

    Schedules activated: 6 of 6
    wren  v1  activated at 00:40
    wren  v2  activated at 08:50
    lark  v1  activated at 02:30
    lark  v2  activated at 10:20
    kite  v1  activated at 04:10
    kite  v2  activated at 11:50

    Uncovered periods: 0

    Outdated periods: 3
    wren  v1  06:40 to 08:50  130s
    lark  v1  06:40 to 10:20  220s
    kite  v1  06:40 to 11:50  310s
    """
  expect_report(patch_ground.json(satellites, passes, uploads), 0, expected)
}

test "a patch that changes only the times takes one exchange, and leaves the rest to another"
    with scenarios {
  satellites = "wren 05:00\nlark 11:40"
  passes = """
    wren a 00:00 00:50
    wren a 08:20 09:20
    lark a 08:20 09:20
    """
  uploads = """
    wren v1 05:00 10:00 aabbccdd
    wren v2 05:00 16:40 aabbccdd 06:40 v1 true
    lark v1 11:40 16:40 aabb
    """
  expected = """
    Contacts: 3
    a  wren  00:00 to 00:50  50s
    a  wren  08:20 to 08:30  10s
    a  lark  08:50 to 09:20  30s

    Schedules activated: 3 of 3
    wren  v1  activated at 00:50
    wren  v2  activated at 08:30
    lark  v1  activated at 09:20

    Uncovered periods: 0

    Outdated periods: 1
    wren  v1  06:40 to 08:30  110s
    """
  expect_report(patch_ground.json(satellites, passes, uploads), 0, expected)
}

test "a patch can name a patch, listed anywhere, and a dropped block is made up" with scenarios {
  satellites = "wren 05:00"
  passes = """
    wren a 00:00 00:50
    wren a 08:20 09:40
    wren a 11:40 13:00
    """
  uploads = """
    wren v3 05:00 16:40 aabbXXYY 10:00 v2 true
    wren v1 05:00 16:40 aabbccdd
    wren v2 05:00 16:40 aabbXXdd 06:40 v1 true
    """
  expected = """
    Contacts: 3
    a  wren  00:00 to 00:50  50s
    a  wren  08:20 to 08:50  30s
    a  wren  11:40 to 12:10  30s

    Schedules activated: 3 of 3
    wren  v3  activated at 12:10
    wren  v1  activated at 00:50
    wren  v2  activated at 08:50

    Uncovered periods: 0

    Outdated periods: 2
    wren  v1  06:40 to 08:50  130s
    wren  v2  10:00 to 12:10  130s
    """
  expect_report(patch_ground.json(satellites, passes, uploads, outages: "11:40 11:45"), 0, expected)
}

test "the upload that a patch names needn't be active" with scenarios {
  satellites = "wren 10:00"
  passes = """
    wren a 00:00 00:30
    wren a 08:20 08:50
    """
  uploads = """
    wren v1 10:00 16:40 aabbccdd
    wren v2 10:00 16:40 aabbXXdd 06:40 v1 true
    """
  expected = """
    Contacts: 2
    a  wren  00:00 to 00:30  30s
    a  wren  08:20 to 08:50  30s

    Schedules activated: 1 of 2
    wren  v1  withdrawn at 06:40
    wren  v2  activated at 08:50

    Uncovered periods: 0

    Outdated periods: 0
    """
  expect_report(patch_ground.json(satellites, passes, uploads), 0, expected)
}

test "reused blocks count as confirmed from the patch's arrival" with scenarios {
  satellites = "wren 05:00\nlark 05:00"
  passes = """
    wren a 00:00 00:50
    lark a 01:40 02:30
    wren a 08:20 08:39
    """
  uploads = """
    wren v1 05:00 16:40 aabbccdd
    wren v2 05:00 16:40 aabbccXX 06:40 v1 true
    lark v1 05:00 16:40 aabbccdd
    lark v2 05:00 16:40 aabbccXX 16:40 v1 true
    """
  expected = """
    Contacts: 2
    a  wren  00:00 to 00:50  50s
    a  lark  01:40 to 02:30  50s

    Schedules activated: 2 of 4
    wren  v1  activated at 00:50
    wren  v2  not activated: 3 of 4 blocks confirmed
    lark  v1  activated at 02:30
    lark  v2  not activated: 0 of 4 blocks confirmed

    Uncovered periods: 0

    Outdated periods: 1
    wren  v1  06:40 to 16:40  600s
    """
  expect_report(patch_ground.json(satellites, passes, uploads), 1, expected)
}

test "a patch that replaces nothing is refused" with scenarios {
  satellites = "wren 05:00"
  passes = "wren a 00:00 00:50"
  uploads = """
    wren v1 05:00 16:40 aabbccdd
    wren v2 05:00 16:40 aabbccXX 06:40 v1 true
    """
  input = patch_ground.json(satellites, passes, uploads).replace(`"replaces": "v1", `, "")
  stderr = "uplink: uploads[1]: a patch has to name the upload that it replaces\n"
  with_tool(() => {
    expect run_command("-q -", input: input) == CommandResult { exit_code: 2, stderr }
  })
}

test "a revision that can't add cover gives up another's only pass" with scenarios {
  satellites = """
    wren 06:40
    lark 16:40
    """
  passes = """
    wren a 00:00 00:30
    wren a 10:00 10:30
    lark a 10:00 10:30
    """
  uploads = """
    wren v1 08:20 2027-01-09T00:00:00 aa
    wren v2 06:40 2027-01-09T00:00:00 aa 03:20 v1 true
    lark v1 16:40 2027-01-09T00:00:00 xx
    """
  expected = """
    Contacts: 2
    a  wren  00:00 to 00:30  30s
    a  lark  10:00 to 10:30  30s

    Schedules activated: 2 of 3
    wren  v1  activated at 00:30
    wren  v2  not activated: 2 of 2 blocks confirmed
    lark  v1  activated at 10:30

    Uncovered periods: 1
    wren  06:40 to 08:20  100s

    Outdated periods: 1
    wren  v1  08:20 to 2027-01-09T00:00:00  85900s
    """
  expect_report(day_ground.json(satellites, passes, uploads), 1, expected)
}

test "a late revision keeps a pass if it would add just as much cover as its rival" with scenarios {
  satellites = """
    wren 06:40
    lark 16:40
    """
  passes = """
    wren a 00:00 00:30
    wren a 10:00 10:30
    lark a 10:00 10:30
    """
  uploads = """
    wren v1 08:20 16:40 aa
    wren v2 06:40 2027-01-09T00:00:00 ab 03:20 v1
    lark v1 16:40 2027-01-09T00:00:00 xx
    """
  expected = """
    Contacts: 2
    a  wren  00:00 to 00:30  30s
    a  wren  10:00 to 10:30  30s

    Schedules activated: 2 of 3
    wren  v1  activated at 00:30
    wren  v2  activated at 10:30
    lark  v1  not activated: 0 of 2 blocks confirmed

    Uncovered periods: 2
    wren  06:40 to 08:20  100s
    lark  16:40 to 2027-01-09T00:00:00  85400s

    Outdated periods: 1
    wren  v1  08:20 to 10:30  130s
    """
  expect_report(day_ground.json(satellites, passes, uploads), 1, expected)
}

test "a late revision gives up a pass if it would add a second less than its rival" with scenarios {
  satellites = """
    wren 06:40
    lark 16:40
    """
  passes = """
    wren a 00:00 00:30
    wren a 10:00 10:30
    lark a 10:00 10:30
    """
  uploads = """
    wren v1 08:20 16:41 aa
    wren v2 06:40 2027-01-09T00:00:00 ab 03:20 v1
    lark v1 16:40 2027-01-09T00:00:00 xx
    """
  expected = """
    Contacts: 2
    a  wren  00:00 to 00:30  30s
    a  lark  10:00 to 10:30  30s

    Schedules activated: 2 of 3
    wren  v1  activated at 00:30
    wren  v2  not activated: 0 of 2 blocks confirmed
    lark  v1  activated at 10:30

    Uncovered periods: 2
    wren  06:40 to 08:20  100s
    wren  16:41 to 2027-01-09T00:00:00  85399s

    Outdated periods: 1
    wren  v1  08:20 to 16:41  501s
    """
  expect_report(day_ground.json(satellites, passes, uploads), 1, expected)
}

test "a satellite takes back the pass that it gave up, if nobody uses it" with scenarios {
  satellites = """
    wren 00:00
    lark 00:00
    kite 00:00
    """
  passes = """
    wren a 01:00 01:30
    lark a 00:10 01:20
    kite a 00:10 00:30
    """
  uploads = """
    wren v1 00:00 2027-01-09T00:00:00 x
    lark v1 00:00 2027-01-09T00:00:00 xxxxx
    kite v1 00:00 2027-01-09T00:00:00 x
    """
  expected = """
    Contacts: 2
    a  kite  00:10 to 00:30  20s
    a  wren  01:00 to 01:20  20s

    Schedules activated: 2 of 3
    wren  v1  activated at 01:20
    lark  v1  not activated: 0 of 5 blocks confirmed
    kite  v1  activated at 00:30

    Uncovered periods: 3
    wren  00:00 to 01:20  80s
    lark  00:00 to 2027-01-09T00:00:00  86400s
    kite  00:00 to 00:30  30s
    """
  expect_report(day_ground.json(satellites, passes, uploads), 1, expected)
}

test "an upload that can be on time takes a freed pass before a spare one does" with scenarios {
  satellites = """
    lark 00:00
    wren 16:40
    kite 33:20
    tern 2027-01-09T00:00:00
    """
  passes = """
    tern a 00:00 00:30
    lark a 00:00 01:40
    wren a 00:00 00:30
    kite a 01:10 01:40
    """
  uploads = """
    tern spare 00:00 2027-01-09T00:00:00 xx
    lark v1 00:00 2027-01-08T12:00:00 xxxxxxxxx
    wren v1 16:40 2027-01-08T06:00:00 xx
    kite v1 33:20 2027-01-09T00:00:00 xx
    """
  expected = """
    Contacts: 2
    a  wren  00:00 to 00:30  30s
    a  kite  01:10 to 01:40  30s

    Schedules activated: 2 of 4
    tern  spare  not activated: 0 of 2 blocks confirmed
    lark  v1     not activated: 0 of 9 blocks confirmed
    wren  v1     activated at 00:30
    kite  v1     activated at 01:40

    Uncovered periods: 2
    lark  00:00 to 2027-01-09T00:00:00  86400s
    wren  2027-01-08T06:00:00 to 2027-01-09T00:00:00  64800s
    """
  expect_report(day_ground.json(satellites, passes, uploads), 1, expected)
}

test "an upload that moved to a later pass comes back if the earlier is freed" with scenarios {
  satellites = """
    wren 00:00
    lark 00:00
    kite 00:00
    """
  passes = """
    wren a 01:00 01:30
    wren a 2027-01-08T01:40:00 2027-01-08T01:40:30
    lark a 00:10 01:20
    kite a 00:10 00:30
    """
  uploads = """
    wren v1 00:00 2027-01-09T00:00:00 x
    lark v1 00:00 2027-01-09T00:00:00 xxxxx
    kite v1 00:00 2027-01-09T00:00:00 x
    """
  expected = """
    Contacts: 2
    a  kite  00:10 to 00:30  20s
    a  wren  01:00 to 01:20  20s

    Schedules activated: 2 of 3
    wren  v1  activated at 01:20
    lark  v1  not activated: 0 of 5 blocks confirmed
    kite  v1  activated at 00:30

    Uncovered periods: 3
    wren  00:00 to 01:20  80s
    lark  00:00 to 2027-01-09T00:00:00  86400s
    kite  00:00 to 00:30  30s
    """
  expect_report(day_ground.json(satellites, passes, uploads), 1, expected)
}

test "a less urgent upload that takes a freed pass first keeps it" with scenarios {
  satellites = """
    wren 00:00
    lark 00:00
    kite 00:00
    tern 16:40
    """
  passes = """
    wren a 01:00 01:30
    lark a 00:10 01:20
    kite a 00:10 00:30
    tern a 01:00 01:30
    """
  uploads = """
    wren v1 00:00 2027-01-09T00:00:00 x
    lark v1 00:00 2027-01-09T00:00:00 xxxxx
    kite v1 00:00 2027-01-09T00:00:00 x
    tern v1 16:40 2027-01-09T00:00:00 xx
    """
  expected = """
    Contacts: 2
    a  kite  00:10 to 00:30  20s
    a  tern  01:00 to 01:30  30s

    Schedules activated: 2 of 4
    wren  v1  not activated: 0 of 1 blocks confirmed
    lark  v1  not activated: 0 of 5 blocks confirmed
    kite  v1  activated at 00:30
    tern  v1  activated at 01:30

    Uncovered periods: 3
    wren  00:00 to 2027-01-09T00:00:00  86400s
    lark  00:00 to 2027-01-09T00:00:00  86400s
    kite  00:00 to 00:30  30s
    """
  expect_report(Ground { ..day_ground, tries: 2 }.json(satellites, passes, uploads), 1, expected)
}

test "after a lost pass, the satellite with the fewest chances goes first" with scenarios {
  satellites = "wren 15:00\nlark 10:00"
  passes = """
    wren a 00:00 00:30
    wren a 03:20 03:50
    lark a 03:20 03:50
    lark a 06:40 07:10
    """
  uploads = """
    wren v1 15:00 33:20 xx
    lark v1 10:00 33:20 xx
    """
  expected = """
    Contacts: 3
    a  wren  00:00 to 00:30  30s
    a  wren  03:20 to 03:40  20s
    a  lark  06:40 to 07:10  30s

    Schedules activated: 2 of 2
    wren  v1  activated at 03:40
    lark  v1  activated at 07:10

    Uncovered periods: 0
    """
  expect_report(short_ground.json(satellites, passes, uploads, "00:10 00:30"), 0, expected)
}

test "an unanswered activation is confirmed later, with its real time" with scenarios {
  passes = "wren a 00:00 00:39\nwren b 05:00 06:40"
  uploads = "wren v1 01:40 33:20 xx"
  expected = """
    Contacts: 2
    a  wren  00:00 to 00:30  30s
    b  wren  05:00 to 05:10  10s

    Schedules activated: 1 of 1
    wren  v1  activated at 00:30

    Uncovered periods: 0
    """
  ground = Ground { ..short_ground, antennas: "a b" }
  expect_report(ground.json("wren 01:40", passes, uploads, "00:20 00:30 - - replies"), 0, expected)
}

test "a lost pass is probed around another's booking, and regained" with scenarios {
  satellites = "wren 08:20\nlark 10:00"
  passes = "wren a 00:00 05:00\nlark a 01:10 01:40"
  uploads = "wren v1 08:20 33:20 xx\nlark v1 10:00 33:20 xx"
  expected = """
    Contacts: 3
    a  wren  00:00 to 00:50  50s
    a  lark  01:10 to 01:40  30s
    a  wren  02:00 to 02:30  30s

    Schedules activated: 2 of 2
    wren  v1  activated at 02:30
    lark  v1  activated at 01:40

    Uncovered periods: 0
    """
  expect_report(short_ground.json(satellites, passes, uploads, "00:00 01:00 a"), 0, expected)
}

test "tries is 3 if it's left out, and an outage can name a satellite" with scenarios {
  satellites = "wren 08:20\nlark 10:00"
  passes = "wren a 00:00 01:10\nlark a 00:00 01:20"
  uploads = "wren v1 08:20 33:20 xx\nlark v1 10:00 33:20 xx"
  expected = """
    Contacts: 2
    a  wren  00:00 to 00:30  30s
    a  lark  00:50 to 01:20  30s

    Schedules activated: 1 of 2
    wren  v1  not activated: 0 of 2 blocks confirmed
    lark  v1  activated at 01:20

    Uncovered periods: 1
    wren  08:20 to 33:20  1500s
    """
  ground = Ground { ..short_ground, tries: none }
  expect_report(ground.json(satellites, passes, uploads, "00:00 01:40 - wren"), 1, expected)
}

test "passes are cut to the period, and blocks count bytes" with scenarios {
  satellites = "wren 16:35\nlark 16:40"
  passes = """
    wren a 2027-01-07T23:59:45 00:20
    wren b 16:20 18:20
    lark a 16:15 18:20
    """
  uploads = "wren v1 16:35 33:20 éé\nlark v1 16:40 33:20 abcd"
  expected = """
    Contacts: 2
    a  wren  00:00 to 00:20  20s
    b  wren  16:20 to 16:30  10s

    Schedules activated: 1 of 2
    wren  v1  activated at 16:30
    lark  v1  not activated: 0 of 2 blocks confirmed

    Uncovered periods: 0
    """
  ground = Ground { end: "16:40", block_bytes: 2, antennas: "a b" }
  expect_report(ground.json(satellites, passes, uploads), 1, expected)
}

// Writes a second of the cases' day as their rows and reports do.
fn clock(second: Int) -> Text {
  minutes = "{(second / 60 % 60).zero_pad(2)}:{(second % 60).zero_pad(2)}"
  if second < 3600 { minutes } else { "2027-01-08T{(second / 3600).zero_pad(2)}:{minutes}" }
}

// Wren and lark share an antenna, and wren's first block is dropped. The other uploads are kite's,
// and are all on time. `report_top` is the report as far as kite's first schedule.
fn expect_dropped_block(upload_count: Int, report_top: Str) {
  end = clock(20_000)
  satellites = "wren 08:20\nlark 10:00\nkite {end}"
  passes = "wren a 00:00 03:20\nlark a 00:00 03:20\nkite b 00:00 {clock(10_000)}"
  var uploads = "wren v1 08:20 {end} xx\nlark v1 10:00 {end} xx", expected = "{report_top}\n"
  for n in 0..upload_count - 2 {
    (name, start) = ("k{n}", 20_000 + 60 * n)
    uploads.add("\nkite {name} {clock(start)} {clock(start + 60)} x")
    expected.add("kite  {name.pad_end(4)}  activated at {clock(20 * (n + 1))}\n")
  }

  input = Ground { end, antennas: "a b" }.json(satellites, passes, uploads, "00:00 00:10 a")
  expect_report(input, 0, "{expected}\nUncovered periods: 0")
}

test "with 500 uploads on time, a dropped block brings a whole plan" with scenarios {
  report_top = """
    Contacts: 3
    a  wren  00:00 to 00:40  40s
    b  kite  00:00 to 2027-01-08T02:46:00  9960s
    a  lark  01:00 to 01:30  30s

    Schedules activated: 500 of 500
    wren  v1    activated at 00:40
    lark  v1    activated at 01:30
    """
  expect_dropped_block(500, report_top)
}

test "with 501 uploads on time, a dropped block brings a partial plan" with scenarios {
  report_top = """
    Contacts: 4
    a  wren  00:00 to 00:30  30s
    b  kite  00:00 to 2027-01-08T02:46:20  9980s
    a  lark  00:50 to 01:20  30s
    a  wren  01:40 to 01:50  10s

    Schedules activated: 501 of 501
    wren  v1    activated at 01:50
    lark  v1    activated at 01:20
    """
  expect_dropped_block(501, report_top)
}
