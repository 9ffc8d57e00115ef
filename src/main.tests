// These tests run the real main on a simulated machine.
import server/scenarios { CommandResult, run_command, start_command, wait, write_file }

const sample: Str = embed "../test/one-pass.json"
const lost_pass: Str = embed "../examples/lost-pass.json"
const revisions: Str = embed "../examples/revisions.json"

const sample_report = """
  Contacts: 1
  north  wren  1970-01-01T00:10:00Z to 1970-01-01T00:10:40Z  40s

  Schedules activated: 1 of 1
  wren  next  activated at 1970-01-01T00:10:40Z

  Uncovered periods: 0

  """

fn with_tool(scene: fn()) {
  scenarios.run(main, autostart: false, files: [("in.json", sample)], scene)
}

test "a run logs its work and prints a report" with scenarios {
  log = """
    1970-01-01T00:10:00Z wren over north: sending next
    1970-01-01T00:10:40Z wren confirms that next is active

    """
  with_tool(() => {
    expect run_command("in.json") == CommandResult { stdout: sample_report, stderr: log }
    expect run_command("-q -", input: sample) == CommandResult { stdout: sample_report }
  })
}

test "an arrival is logged if it comes after the start" with scenarios {
  later = sample.replace(`"instructions"`, `"ready": "1970-01-01T00:11:00Z", "instructions"`)
  log = """
    1970-01-01T00:11:00Z next for wren has arrived, reassigning later contacts
    1970-01-01T00:11:00Z wren over north: sending next
    1970-01-01T00:11:40Z wren confirms that next is active

    """
  with_tool(() => {
    expect run_command("-", input: later).stderr == log
    expect run_command("-", input: later.replace("11:00Z", "00:00Z")) == run_command("in.json")
  })
}

test "--speed sets how long a run takes, and doesn't change its report" with scenarios {
  with_tool(() => {
    started = Clock.monotonic()
    expect run_command("-q --speed 64 in.json") == CommandResult { stdout: sample_report }
    expect 10s <= Clock.monotonic() - started < 11s
    expect run_command("--speed 0 in.json").exit_code == 2
  })
}

test "a signal stops the run, which reports how far it got" with scenarios {
  with_tool(() => {
    process = start_command("--speed 1 in.json")
    wait(615s)
    process.signal(:int)
    expect process.wait_for_exit(1s) == 130
    expect process.stdout().starts_with("Interrupted at 1970-01-01T00:10:10Z.")
    expect process.stdout().contains("not activated: 1 of 3 blocks confirmed")
  })
}

test "a gap ends the run with 1" with scenarios {
  with_tool(() => {
    ended = run_command("-", input: sample.replace("00:15:00", "00:10:39"))
    expect ended.exit_code == 1
    expect ended.stdout.ends_with("wren  1970-01-01T00:30:00Z to 1970-01-01T01:00:00Z  1800s\n")
  })
}

test "the README's example" with scenarios {
  ending = """
    Schedules activated: 3 of 3
    wren  day-8  activated at 2027-01-08T01:47:00Z
    lark  day-8  activated at 2027-01-08T02:36:30Z
    kite  day-8  activated at 2027-01-08T01:47:00Z

    Uncovered periods: 1
    kite  2027-01-08T01:00:00Z to 2027-01-08T01:47:00Z  2820s

    """
  with_tool(() => {
    expect run_command("-", input: lost_pass).stdout.ends_with(ending)
  })
}

test "the README's example of revisions" with scenarios {
  stdout = """
    Contacts: 3
    a  wren  2027-01-08T00:00:00Z to 2027-01-08T00:00:30Z  30s
    a  lark  2027-01-08T00:05:00Z to 2027-01-08T00:05:30Z  30s
    a  wren  2027-01-08T00:10:00Z to 2027-01-08T00:10:30Z  30s

    Schedules activated: 3 of 4
    wren  v1  activated at 2027-01-08T00:00:30Z
    wren  v2  withdrawn at 2027-01-08T00:05:50Z
    wren  v3  activated at 2027-01-08T00:10:30Z
    lark  v1  activated at 2027-01-08T00:05:30Z

    Uncovered periods: 0

    Outdated periods: 1
    wren  v1  2027-01-08T00:03:20Z to 2027-01-08T00:10:30Z  430s

    """
  stderr = """
    2027-01-08T00:00:00Z wren over a: sending v1
    2027-01-08T00:00:30Z wren confirms that v1 is active
    2027-01-08T00:03:20Z v2 for wren has arrived, reassigning later contacts
    2027-01-08T00:03:20Z v1 for wren is withdrawn
    2027-01-08T00:05:00Z lark over a: sending v1
    2027-01-08T00:05:30Z lark confirms that v1 is active
    2027-01-08T00:05:50Z v3 for wren has arrived, reassigning later contacts
    2027-01-08T00:05:50Z v2 for wren is withdrawn
    2027-01-08T00:10:00Z wren over a: sending v3
    2027-01-08T00:10:30Z wren confirms that v3 is active

    """
  with_tool(() => {
    expect run_command("-", input: revisions) == CommandResult { stdout, stderr }
  })
}

test "an interrupted report counts only the arrivals so far" with scenarios {
  (waited, v2, outdated) = each(
    (199s, "not activated", "Outdated periods: 0\n"),
    (349s, "not activated", "00:03:20Z to 2027-01-08T00:16:40Z  800s\n"),
    (351s, "withdrawn at", "00:03:20Z to 2027-01-08T00:16:40Z  800s\n"),
  )
  with_tool(() => {
    write_file("revisions.json", revisions)
    process = start_command("--speed 1 revisions.json")
    wait(waited)
    process.signal(:int)
    expect process.wait_for_exit(1s) == 130
    expect process.stdout().contains("wren  v2  {v2}") and process.stdout().ends_with(outdated)
  })
}

test "bad input ends the run with 2" with scenarios {
  with_tool(() => {
    expect run_command("x")
      == CommandResult { exit_code: 2, stderr: "uplink: \"x\": no such file or folder\n" }
    expect run_command("-", input: sample.replace("lark", "wren"))
      == CommandResult { exit_code: 2, stderr: "uplink: two satellites are named wren\n" }

    ends_sooner = revisions.replace(
      `40Z", "instructions": "xx", "ready": "2027-01-08T00:03`,
      `39Z", "instructions": "xx", "ready": "2027-01-08T00:03`,
    )
    stderr = "uplink: uploads[1]: it starts later or ends sooner than v1, which it replaces\n"
    expect run_command("-", input: ends_sooner) == CommandResult { exit_code: 2, stderr }
  })
}

test "a lost report ends the run with 3" with scenarios {
  with_tool(() => {
    process = start_command("in.json")
    process.close_output()
    expect process.wait_for_exit(1m) == 3
  })
}

// The rest are the owner's cases. A time with no date is minutes and seconds into this hour.
const hour = "2027-01-08T00:"

// Each line of `rows` is an entry, with a word for each of its first few fields.
fn entries(fields: Str, rows: Str) -> Text {
  names = fields.words().list()
  objects = rows.lines().map(row => {
    var members = List<Text>()
    for at, word in row.words().list() { members.push("\"{names[at]}\": {json_value(word)}") }
    "\{" + members.join(", ") + "}"
  })

  "[" + objects.join(", ") + "]"
}

fn json_value(word: Str) -> Text {
  if word is "true" | "false" { return word }
  if word.starts_with("2027-") { return "\"{word}Z\"" }
  if word.contains(":") { "\"{hour}{word}Z\"" } else { "\"{word}\"" }
}

fn patch_case(satellites: Str, passes: Str, uploads: Str, outages: Str = "") -> Text {
  """
    \{"start": "{hour}00:00Z", "end": "{hour}16:40Z",
    "link": \{"block_bytes": 2, "exchange_seconds": 10, "tries": 2},
    "antennas": [\{"name": "a", "turn_seconds": 20}],
    "satellites": {entries("name covered_until", satellites)},
    "passes": {entries("satellite antenna start end", passes)},
    "uploads": {entries("satellite name start end instructions ready replaces patch", uploads)},
    "faults": \{"outages": {entries("start end", outages)}}}
    """
}

fn expect_report(input: Str, exit_code: u8, short_report: Str) {
  with_tool(() => {
    ended = run_command("-q -", input: input)
    expect ended.stdout.replace(hour, "").replace("Z", "") == "{short_report}\n"
    expect ended.exit_code == exit_code and ended.stderr == ""
  })
}

test "a patch fits a short pass that a whole revision misses" with scenarios {
  satellites = "wren 05:00\nlark 05:00"
  passes = """
    wren a 00:00 00:50
    lark a 01:40 02:30
    wren a 08:20 08:50
    lark a 10:00 10:30
    """
  uploads = """
    wren v1 05:00 16:40 aabbccdd
    wren v2 05:00 16:40 aabbccXX 06:40 v1 true
    lark v1 05:00 16:40 aabbccdd
    lark v2 05:00 16:40 aabbccXX 06:40 v1 false
    """
  expected = """
    Contacts: 3
    a  wren  00:00 to 00:50  50s
    a  lark  01:40 to 02:30  50s
    a  wren  08:20 to 08:40  20s

    Schedules activated: 3 of 4
    wren  v1  activated at 00:50
    wren  v2  activated at 08:40
    lark  v1  activated at 02:30
    lark  v2  not activated: 0 of 4 blocks confirmed

    Uncovered periods: 0

    Outdated periods: 2
    wren  v1  06:40 to 08:40  120s
    lark  v1  06:40 to 16:40  600s
    """
  expect_report(patch_case(satellites, passes, uploads), 1, expected)
}

test "blocks after a difference aren't shared, even if they match" with scenarios {
  satellites = "wren 05:00\nlark 05:00"
  passes = """
    wren a 00:00 00:50
    lark a 01:40 02:30
    wren a 08:20 09:40
    lark a 10:00 11:20
    """
  uploads = """
    wren v1 05:00 16:40 aabbccdd
    wren v2 05:00 16:40 aabXccdd 06:40 v1 true
    lark v1 05:00 16:40 aabbccdd
    lark v2 05:00 16:40 Xabbccdd 06:40 v1 true
    """
  expected = """
    Contacts: 4
    a  wren  00:00 to 00:50  50s
    a  lark  01:40 to 02:30  50s
    a  wren  08:20 to 09:00  40s
    a  lark  10:00 to 10:50  50s

    Schedules activated: 4 of 4
    wren  v1  activated at 00:50
    wren  v2  activated at 09:00
    lark  v1  activated at 02:30
    lark  v2  activated at 10:50

    Uncovered periods: 0

    Outdated periods: 2
    wren  v1  06:40 to 09:00  140s
    lark  v1  06:40 to 10:50  250s
    """
  expect_report(patch_case(satellites, passes, uploads), 0, expected)
}

test "a short last block differs from a longer one" with scenarios {
  satellites = "wren 05:00\nlark 05:00\nkite 05:00"
  passes = """
    wren a 00:00 00:50
    lark a 01:40 02:30
    kite a 03:20 04:10
    wren a 08:20 09:40
    lark a 10:00 11:20
    kite a 11:40 13:00
    """
  uploads = """
    wren v1 05:00 16:40 aabbc
    wren v2 05:00 16:40 aabbccdd 06:40 v1 true
    lark v1 05:00 16:40 aabbccdd
    lark v2 05:00 16:40 aabbc 06:40 v1 true
    kite v1 05:00 16:40 aabbccdd
    kite v2 05:00 16:40 aabb 06:40 v1 true
    """
  expected = """
    Contacts: 6
    a  wren  00:00 to 00:40  40s
    a  lark  01:40 to 02:30  50s
    a  kite  03:20 to 04:10  50s
    a  wren  08:20 to 08:50  30s
    a  lark  10:00 to 10:20  20s
    a  kite  11:40 to 11:50  10s

    Schedules activated: 6 of 6
    wren  v1  activated at 00:40
    wren  v2  activated at 08:50
    lark  v1  activated at 02:30
    lark  v2  activated at 10:20
    kite  v1  activated at 04:10
    kite  v2  activated at 11:50

    Uncovered periods: 0

    Outdated periods: 3
    wren  v1  06:40 to 08:50  130s
    lark  v1  06:40 to 10:20  220s
    kite  v1  06:40 to 11:50  310s
    """
  expect_report(patch_case(satellites, passes, uploads), 0, expected)
}

test "a patch that changes only the times takes one exchange, and leaves the rest to another"
    with scenarios {
  satellites = "wren 05:00\nlark 11:40"
  passes = """
    wren a 00:00 00:50
    wren a 08:20 09:20
    lark a 08:20 09:20
    """
  uploads = """
    wren v1 05:00 10:00 aabbccdd
    wren v2 05:00 16:40 aabbccdd 06:40 v1 true
    lark v1 11:40 16:40 aabb
    """
  expected = """
    Contacts: 3
    a  wren  00:00 to 00:50  50s
    a  wren  08:20 to 08:30  10s
    a  lark  08:50 to 09:20  30s

    Schedules activated: 3 of 3
    wren  v1  activated at 00:50
    wren  v2  activated at 08:30
    lark  v1  activated at 09:20

    Uncovered periods: 0

    Outdated periods: 1
    wren  v1  06:40 to 08:30  110s
    """
  expect_report(patch_case(satellites, passes, uploads), 0, expected)
}

test "a patch can name a patch, listed anywhere, and a dropped block is made up" with scenarios {
  satellites = "wren 05:00"
  passes = """
    wren a 00:00 00:50
    wren a 08:20 09:40
    wren a 11:40 13:00
    """
  uploads = """
    wren v3 05:00 16:40 aabbXXYY 10:00 v2 true
    wren v1 05:00 16:40 aabbccdd
    wren v2 05:00 16:40 aabbXXdd 06:40 v1 true
    """
  expected = """
    Contacts: 3
    a  wren  00:00 to 00:50  50s
    a  wren  08:20 to 08:50  30s
    a  wren  11:40 to 12:10  30s

    Schedules activated: 3 of 3
    wren  v3  activated at 12:10
    wren  v1  activated at 00:50
    wren  v2  activated at 08:50

    Uncovered periods: 0

    Outdated periods: 2
    wren  v1  06:40 to 08:50  130s
    wren  v2  10:00 to 12:10  130s
    """
  expect_report(patch_case(satellites, passes, uploads, outages: "11:40 11:45"), 0, expected)
}

test "the upload that a patch names needn't be active" with scenarios {
  satellites = "wren 10:00"
  passes = """
    wren a 00:00 00:30
    wren a 08:20 08:50
    """
  uploads = """
    wren v1 10:00 16:40 aabbccdd
    wren v2 10:00 16:40 aabbXXdd 06:40 v1 true
    """
  expected = """
    Contacts: 2
    a  wren  00:00 to 00:30  30s
    a  wren  08:20 to 08:50  30s

    Schedules activated: 1 of 2
    wren  v1  withdrawn at 06:40
    wren  v2  activated at 08:50

    Uncovered periods: 0

    Outdated periods: 0
    """
  expect_report(patch_case(satellites, passes, uploads), 0, expected)
}

test "reused blocks count as confirmed from the patch's arrival" with scenarios {
  satellites = "wren 05:00\nlark 05:00"
  passes = """
    wren a 00:00 00:50
    lark a 01:40 02:30
    wren a 08:20 08:39
    """
  uploads = """
    wren v1 05:00 16:40 aabbccdd
    wren v2 05:00 16:40 aabbccXX 06:40 v1 true
    lark v1 05:00 16:40 aabbccdd
    lark v2 05:00 16:40 aabbccXX 16:40 v1 true
    """
  expected = """
    Contacts: 2
    a  wren  00:00 to 00:50  50s
    a  lark  01:40 to 02:30  50s

    Schedules activated: 2 of 4
    wren  v1  activated at 00:50
    wren  v2  not activated: 3 of 4 blocks confirmed
    lark  v1  activated at 02:30
    lark  v2  not activated: 0 of 4 blocks confirmed

    Uncovered periods: 0

    Outdated periods: 1
    wren  v1  06:40 to 16:40  600s
    """
  expect_report(patch_case(satellites, passes, uploads), 1, expected)
}

test "a patch that replaces nothing is refused" with scenarios {
  satellites = "wren 05:00"
  passes = "wren a 00:00 00:50"
  uploads = """
    wren v1 05:00 16:40 aabbccdd
    wren v2 05:00 16:40 aabbccXX 06:40 v1 true
    """
  input = patch_case(satellites, passes, uploads).replace(`"replaces": "v1", `, "")
  stderr = "uplink: uploads[1]: a patch has to name the upload that it replaces\n"
  with_tool(() => {
    expect run_command("-q -", input: input) == CommandResult { exit_code: 2, stderr }
  })
}

fn day_case(satellites: Str, passes: Str, uploads: Str) -> Text {
  """
    \{"start": "{hour}00:00Z", "end": "2027-01-09T00:00:00Z",
    "link": \{"block_bytes": 1, "exchange_seconds": 10},
    "antennas": [\{"name": "a", "turn_seconds": 20}],
    "satellites": {entries("name covered_until", satellites)},
    "passes": {entries("satellite antenna start end", passes)},
    "uploads": {entries("satellite name start end instructions ready replaces patch", uploads)}}
    """
}

test "a revision that can't add cover gives up another's only pass" with scenarios {
  satellites = """
    wren 06:40
    lark 16:40
    """
  passes = """
    wren a 00:00 00:30
    wren a 10:00 10:30
    lark a 10:00 10:30
    """
  uploads = """
    wren v1 08:20 2027-01-09T00:00:00 aa
    wren v2 06:40 2027-01-09T00:00:00 aa 03:20 v1 true
    lark v1 16:40 2027-01-09T00:00:00 xx
    """
  expected = """
    Contacts: 2
    a  wren  00:00 to 00:30  30s
    a  lark  10:00 to 10:30  30s

    Schedules activated: 2 of 3
    wren  v1  activated at 00:30
    wren  v2  not activated: 2 of 2 blocks confirmed
    lark  v1  activated at 10:30

    Uncovered periods: 1
    wren  06:40 to 08:20  100s

    Outdated periods: 1
    wren  v1  08:20 to 2027-01-09T00:00:00  85900s
    """
  expect_report(day_case(satellites, passes, uploads), 1, expected)
}

test "it keeps the pass if it would add just as much cover as the other" with scenarios {
  satellites = """
    wren 06:40
    lark 16:40
    """
  passes = """
    wren a 00:00 00:30
    wren a 10:00 10:30
    lark a 10:00 10:30
    """
  uploads = """
    wren v1 08:20 16:40 aa
    wren v2 06:40 2027-01-09T00:00:00 ab 03:20 v1
    lark v1 16:40 2027-01-09T00:00:00 xx
    """
  expected = """
    Contacts: 2
    a  wren  00:00 to 00:30  30s
    a  wren  10:00 to 10:30  30s

    Schedules activated: 2 of 3
    wren  v1  activated at 00:30
    wren  v2  activated at 10:30
    lark  v1  not activated: 0 of 2 blocks confirmed

    Uncovered periods: 2
    wren  06:40 to 08:20  100s
    lark  16:40 to 2027-01-09T00:00:00  85400s

    Outdated periods: 1
    wren  v1  08:20 to 10:30  130s
    """
  expect_report(day_case(satellites, passes, uploads), 1, expected)
}

test "it gives up the pass if it would add a second less" with scenarios {
  satellites = """
    wren 06:40
    lark 16:40
    """
  passes = """
    wren a 00:00 00:30
    wren a 10:00 10:30
    lark a 10:00 10:30
    """
  uploads = """
    wren v1 08:20 16:41 aa
    wren v2 06:40 2027-01-09T00:00:00 ab 03:20 v1
    lark v1 16:40 2027-01-09T00:00:00 xx
    """
  expected = """
    Contacts: 2
    a  wren  00:00 to 00:30  30s
    a  lark  10:00 to 10:30  30s

    Schedules activated: 2 of 3
    wren  v1  activated at 00:30
    wren  v2  not activated: 0 of 2 blocks confirmed
    lark  v1  activated at 10:30

    Uncovered periods: 2
    wren  06:40 to 08:20  100s
    wren  16:41 to 2027-01-09T00:00:00  85399s

    Outdated periods: 1
    wren  v1  08:20 to 16:41  501s
    """
  expect_report(day_case(satellites, passes, uploads), 1, expected)
}

test "a satellite takes back the pass that it gave up, if nobody uses it" with scenarios {
  satellites = """
    wren 00:00
    lark 00:00
    kite 00:00
    """
  passes = """
    wren a 01:00 01:30
    lark a 00:10 01:20
    kite a 00:10 00:30
    """
  uploads = """
    wren v1 00:00 2027-01-09T00:00:00 x
    lark v1 00:00 2027-01-09T00:00:00 xxxxx
    kite v1 00:00 2027-01-09T00:00:00 x
    """
  expected = """
    Contacts: 2
    a  kite  00:10 to 00:30  20s
    a  wren  01:00 to 01:20  20s

    Schedules activated: 2 of 3
    wren  v1  activated at 01:20
    lark  v1  not activated: 0 of 5 blocks confirmed
    kite  v1  activated at 00:30

    Uncovered periods: 3
    wren  00:00 to 01:20  80s
    lark  00:00 to 2027-01-09T00:00:00  86400s
    kite  00:00 to 00:30  30s
    """
  expect_report(day_case(satellites, passes, uploads), 1, expected)
}

test "one that can be on time takes a freed pass before a spare schedule does" with scenarios {
  satellites = """
    lark 00:00
    wren 16:40
    kite 33:20
    tern 2027-01-09T00:00:00
    """
  passes = """
    tern a 00:00 00:30
    lark a 00:00 01:40
    wren a 00:00 00:30
    kite a 01:10 01:40
    """
  uploads = """
    tern spare 00:00 2027-01-09T00:00:00 xx
    lark v1 00:00 2027-01-08T12:00:00 xxxxxxxxx
    wren v1 16:40 2027-01-08T06:00:00 xx
    kite v1 33:20 2027-01-09T00:00:00 xx
    """
  expected = """
    Contacts: 2
    a  wren  00:00 to 00:30  30s
    a  kite  01:10 to 01:40  30s

    Schedules activated: 2 of 4
    tern  spare  not activated: 0 of 2 blocks confirmed
    lark  v1     not activated: 0 of 9 blocks confirmed
    wren  v1     activated at 00:30
    kite  v1     activated at 01:40

    Uncovered periods: 2
    lark  00:00 to 2027-01-09T00:00:00  86400s
    wren  2027-01-08T06:00:00 to 2027-01-09T00:00:00  64800s
    """
  expect_report(day_case(satellites, passes, uploads), 1, expected)
}

test "one that moved to a later pass comes back to the earlier" with scenarios {
  satellites = """
    wren 00:00
    lark 00:00
    kite 00:00
    """
  passes = """
    wren a 01:00 01:30
    wren a 2027-01-08T01:40:00 2027-01-08T01:40:30
    lark a 00:10 01:20
    kite a 00:10 00:30
    """
  uploads = """
    wren v1 00:00 2027-01-09T00:00:00 x
    lark v1 00:00 2027-01-09T00:00:00 xxxxx
    kite v1 00:00 2027-01-09T00:00:00 x
    """
  expected = """
    Contacts: 2
    a  kite  00:10 to 00:30  20s
    a  wren  01:00 to 01:20  20s

    Schedules activated: 2 of 3
    wren  v1  activated at 01:20
    lark  v1  not activated: 0 of 5 blocks confirmed
    kite  v1  activated at 00:30

    Uncovered periods: 3
    wren  00:00 to 01:20  80s
    lark  00:00 to 2027-01-09T00:00:00  86400s
    kite  00:00 to 00:30  30s
    """
  expect_report(day_case(satellites, passes, uploads), 1, expected)
}
