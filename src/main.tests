// Tests of the command line. They run the real main on a simulated machine.
import server/scenarios { CommandResult, run_command, start_command, wait, write_file }

const sample: Str = embed "../test/one-pass.json"
const readme: Str = embed "../README.md"
const lost_pass: Str = embed "../examples/lost-pass.json"
const revisions: Str = embed "../examples/revisions.json"

const sample_report = """
  Contacts: 1
  north  wren  1970-01-01T00:10:00Z to 1970-01-01T00:10:40Z  40s

  Schedules activated: 1 of 1
  wren  next  activated at 1970-01-01T00:10:40Z

  Uncovered periods: 0

  """

pub fn with_tool(scene: fn()) {
  scenarios.run(main, autostart: false, files: [("in.json", sample)], scene)
}

test "a run logs its work and prints a report" with scenarios {
  log = """
    1970-01-01T00:10:00Z wren over north: sending next
    1970-01-01T00:10:40Z wren confirms that next is active

    """
  with_tool(() => {
    expect run_command("in.json") == CommandResult { stdout: sample_report, stderr: log }
    expect run_command("-q -", input: sample) == CommandResult { stdout: sample_report }
  })
}

test "an arrival is logged if it comes after the start" with scenarios {
  later = sample.replace(`"instructions"`, `"ready": "1970-01-01T00:11:00Z", "instructions"`)
  log = """
    1970-01-01T00:11:00Z next for wren has arrived, reassigning later contacts
    1970-01-01T00:11:00Z wren over north: sending next
    1970-01-01T00:11:40Z wren confirms that next is active

    """
  with_tool(() => {
    expect run_command("-", input: later).stderr == log
    expect run_command("-", input: later.replace("11:00Z", "00:00Z")) == run_command("in.json")
  })
}

test "--speed sets how long a run takes, and doesn't change its report" with scenarios {
  with_tool(() => {
    started = Clock.monotonic()
    expect run_command("-q --speed 64 in.json") == CommandResult { stdout: sample_report }
    expect 10s <= Clock.monotonic() - started < 11s
    expect run_command("--speed 0 in.json").exit_code == 2
  })
}

test "a signal stops the run, which reports how far it got" with scenarios {
  with_tool(() => {
    process = start_command("--speed 1 in.json")
    wait(615s)
    process.signal(:int)
    expect process.wait_for_exit(1s) == 130
    expect process.stdout().starts_with("Interrupted at 1970-01-01T00:10:10Z.")
    expect process.stdout().contains("not activated: 1 of 3 blocks confirmed")
  })
}

test "a gap ends the run with 1" with scenarios {
  with_tool(() => {
    ended = run_command("-", input: sample.replace("00:15:00", "00:10:39"))
    expect ended.exit_code == 1
    expect ended.stdout.ends_with("wren  1970-01-01T00:30:00Z to 1970-01-01T01:00:00Z  1800s\n")
  })
}

// Returns what's in the README's first code block of that language.
fn readme_block(language: Str) -> Text {
  rest = readme.cut_text("```{language}\n").1 else panic("the README has such a block")
  rest.cut_text("```").0
}

test "the README's example runs as shown" with scenarios {
  with_tool(() => {
    write_file("fleet.json", readme_block("json"))
    expect readme_block("sh").ends_with("tmp/main --quiet fleet.json\n")
    expect run_command("--quiet fleet.json") == CommandResult { stdout: readme_block("text") }
  })
}

test "examples/lost-pass.json leaves one satellite uncovered" with scenarios {
  ending = """
    Schedules activated: 3 of 3
    wren  day-8  activated at 2027-01-08T01:47:00Z
    lark  day-8  activated at 2027-01-08T02:36:30Z
    kite  day-8  activated at 2027-01-08T01:47:00Z

    Uncovered periods: 1
    kite  2027-01-08T01:00:00Z to 2027-01-08T01:47:00Z  2820s

    """
  with_tool(() => {
    expect run_command("-", input: lost_pass).stdout.ends_with(ending)
  })
}

test "examples/revisions.json logs its withdrawals, and reports an outdated period" with scenarios {
  stdout = """
    Contacts: 3
    a  wren  2027-01-08T00:00:00Z to 2027-01-08T00:00:30Z  30s
    a  lark  2027-01-08T00:05:00Z to 2027-01-08T00:05:30Z  30s
    a  wren  2027-01-08T00:10:00Z to 2027-01-08T00:10:30Z  30s

    Schedules activated: 3 of 4
    wren  v1  activated at 2027-01-08T00:00:30Z
    wren  v2  withdrawn at 2027-01-08T00:05:50Z
    wren  v3  activated at 2027-01-08T00:10:30Z
    lark  v1  activated at 2027-01-08T00:05:30Z

    Uncovered periods: 0

    Outdated periods: 1
    wren  v1  2027-01-08T00:03:20Z to 2027-01-08T00:10:30Z  430s

    """
  stderr = """
    2027-01-08T00:00:00Z wren over a: sending v1
    2027-01-08T00:00:30Z wren confirms that v1 is active
    2027-01-08T00:03:20Z v2 for wren has arrived, reassigning later contacts
    2027-01-08T00:03:20Z v1 for wren is withdrawn
    2027-01-08T00:05:00Z lark over a: sending v1
    2027-01-08T00:05:30Z lark confirms that v1 is active
    2027-01-08T00:05:50Z v3 for wren has arrived, reassigning later contacts
    2027-01-08T00:05:50Z v2 for wren is withdrawn
    2027-01-08T00:10:00Z wren over a: sending v3
    2027-01-08T00:10:30Z wren confirms that v3 is active

    """
  with_tool(() => {
    expect run_command("-", input: revisions) == CommandResult { stdout, stderr }
  })
}

test "an interrupted report counts only the arrivals so far" with scenarios {
  (waited, v2, outdated) = each(
    (199s, "not activated", "Outdated periods: 0\n"),
    (349s, "not activated", "00:03:20Z to 2027-01-08T00:16:40Z  800s\n"),
    (351s, "withdrawn at", "00:03:20Z to 2027-01-08T00:16:40Z  800s\n"),
  )
  with_tool(() => {
    write_file("revisions.json", revisions)
    process = start_command("--speed 1 revisions.json")
    wait(waited)
    process.signal(:int)
    expect process.wait_for_exit(1s) == 130
    expect process.stdout().contains("wren  v2  {v2}") and process.stdout().ends_with(outdated)
  })
}

test "bad input ends the run with 2" with scenarios {
  with_tool(() => {
    expect run_command("x")
      == CommandResult { exit_code: 2, stderr: "uplink: \"x\": no such file or folder\n" }
    expect run_command("-", input: sample.replace("lark", "wren"))
      == CommandResult { exit_code: 2, stderr: "uplink: two satellites are named wren\n" }

    ends_sooner = revisions.replace(
      `40Z", "instructions": "xx", "ready": "2027-01-08T00:03`,
      `39Z", "instructions": "xx", "ready": "2027-01-08T00:03`,
    )
    stderr = "uplink: uploads[1]: it starts later or ends sooner than v1, which it replaces\n"
    expect run_command("-", input: ends_sooner) == CommandResult { exit_code: 2, stderr }
  })
}

test "a lost report ends the run with 3" with scenarios {
  with_tool(() => {
    process = start_command("in.json")
    process.close_output()
    expect process.wait_for_exit(1m) == 3
  })
}
