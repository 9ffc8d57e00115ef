// What a run achieved: its contacts, the schedules that were activated, and the time left
// uncovered or on an outdated schedule.
import time { Timestamp }
import unicode
import ./mission { Event, Mission }
import ./scenario { Pass, SatelliteId, Scenario, UploadId }
import ./spans { Span, gaps, is_in_any }
import ./transfer { Transfer }

// Whether the upload gives the satellite its instructions at `moment`.
spec fn instructs(
  given: Scenario,
  transfer: Transfer,
  satellite: SatelliteId,
  moment: Moment,
) -> Bool {
  given.uploads.get(transfer.upload) is some(upload)
    and upload.satellite == satellite
    and upload.covers.has(moment)
    and transfer.stage is :active(since)
    and since <= moment
}

// A schedule that's activated late covers only the time from then on.
fn time_covered(given: Scenario, transfer: Transfer, satellite: SatelliteId) -> Span? {
  upload = given.uploads[transfer.upload]
  if upload.satellite != satellite { return none }
  :active(since) = transfer.stage else return none
  Span.between(max(since, upload.covers.start), upload.covers.end)
}

// Returns the parts of the period in which the satellite has no instructions.
fn uncovered(given: Scenario, transfers: [Transfer], satellite: SatelliteId) -> List<Span> {
  require satellite < given.satellites.size
  claim every moment: Moment {
    is_in_any(result, moment)
      == (given.period.has(moment)
        and moment >= given.satellites[satellite].covered_until
        and not any transfer in transfers { instructs(given, transfer, satellite, moment) })
  }

  runs_out = max(given.satellites[satellite].covered_until, given.period.start)
  at_risk = Span.between(runs_out, given.period.end) else return []
  var covers = List<Span>()
  for at, transfer in transfers {
    invariant every moment: Moment {
      is_in_any(covers, moment)
        == any done in transfers[..at] { instructs(given, done, satellite, moment) }
    }

    if time_covered(given, transfer, satellite) is some(cover) { covers.push(cover) }
  }

  gaps(at_risk, covers)
}

spec fn is_active_by(run: Mission, id: UploadId, moment: Moment) -> Bool {
  run.transfers.get(id)?.stage is some(:active(since)) and since <= moment
}

// Whether the satellite follows this upload at `moment`, though it has been withdrawn. Revisions
// that the run hasn't come to don't count.
spec fn is_outdated(
  run: Mission,
  id: UploadId,
  later_versions: [UploadId],
  moment: Moment,
) -> Bool {
  run.given.period.has(moment)
    and run.given.uploads.get(id) is some(upload)
    and upload.covers.has(moment)
    and run.given.is_withdrawn(id, min(moment, run.now))
    and is_active_by(run, id, moment)
    and not any version in later_versions { is_active_by(run, version, moment) }
}

fn outdated(run: Mission, id: UploadId, later_versions: [UploadId]) -> Span? {
  claim every moment: Moment {
    (result is some(span) and span.has(moment)) == is_outdated(run, id, later_versions, moment)
  }

  withdrawal = try run.given.withdrawal(id, run.now)
  :active(since) = run.transfers[id].stage else return none
  covers = run.given.uploads[id].covers
  var end = min(covers.end, run.given.period.end)
  for version in later_versions {
    if run.transfers[version].stage is :active(takeover) { end = min(end, takeover) }
  }

  Span.between(max(covers.start, max(since, withdrawal)), end)
}

spec fn never_runs_out(run: Mission, id: SatelliteId) -> Bool {
  satellite = run.given.satellites.get(id) else return false
  every moment: Moment {
    if run.given.period.has(moment) and moment >= satellite.covered_until {
      any transfer in run.transfers { instructs(run.given, transfer, id, moment) }
    }
  }
}

fn is_settled(run: Mission, transfer: Transfer) -> Bool {
  transfer.stage is :active(_) or run.given.withdrawal(transfer.upload, run.now) is not none
}

// A run is a success if every schedule was activated or withdrawn, and nothing was left uncovered.
pub data Report { text: Text, is_success: Bool }

pub fn Report.new(run: Mission) -> Report {
  claim if result.is_success {
    every id, transfer in run.transfers {
      transfer.stage is :active(_) or run.given.is_withdrawn(id, run.now)
    }
  }

  claim if result.is_success {
    every id in 0..run.given.satellites.size { never_runs_out(run, id) }
  }

  given = run.given
  contact_rows = run.contacts().map(contact => {
    antenna = given.antennas[contact.pass.antenna]
    row_with_times([antenna.name, given.satellites[contact.pass.satellite].name], contact.span)
  })

  schedule_rows = run.transfers.map(transfer => schedule_row(run, transfer))
  var gap_rows = List<Row>()
  for id, satellite in given.satellites {
    for gap in uncovered(given, run.transfers, id) {
      gap_rows.push(row_with_times([satellite.name], gap))
    }
  }

  active = run.transfers.count(transfer => transfer.stage is :active(_))
  var sections: List<Text> = [
    section("Contacts: {contact_rows.size}", contact_rows),
    section("Schedules activated: {active} of {schedule_rows.size}", schedule_rows),
    section("Uncovered periods: {gap_rows.size}", gap_rows),
  ]
  if given.uploads.any(upload => upload.replaced_by is not none) {
    sections.push(outdated_section(run))
  }

  Report {
    text: sections.join("\n"),
    is_success: run.transfers.all(transfer => is_settled(run, transfer)) and gap_rows.is_empty(),
  }
}

pub fn Report.interrupted(run: Mission) -> Report {
  warning = "Interrupted at {Timestamp.of(run.now)}. This is the outcome if nothing more is sent."
  Report { text: "{warning}\n\n{Report(run).text}", is_success: false }
}

type Row = List<Text>

fn section(title: Str, rows: [Row]) -> Text { "{title}\n{unicode.format_table(rows, [])}" }

fn outdated_section(run: Mission) -> Text {
  var rows = List<Row>()
  for id, upload in run.given.uploads {
    span = outdated(run, id, run.given.later_versions(id)) else continue
    rows.push(row_with_times([run.given.satellites[upload.satellite].name, upload.name], span))
  }

  section("Outdated periods: {rows.size}", rows)
}

fn row_with_times(take names: Row, span: Span) -> Row {
  names + ["{Timestamp.of(span.start)} to {Timestamp.of(span.end)}", "{span.length()}"]
}

fn schedule_row(run: Mission, transfer: Transfer) -> Row {
  given = run.given
  upload = given.uploads[transfer.upload]
  outcome = match transfer.stage {
    :active(since) => "activated at {Timestamp.of(since)}"
    :activating => "unconfirmed: every block arrived, but the activation wasn't answered"
    :sending if given.withdrawal(transfer.upload, run.now) is some(moment) =>
      "withdrawn at {Timestamp.of(moment)}"
    :sending => {
      // A patch's reused blocks count only from its arrival.
      confirmed = if given.has_arrived(transfer.upload, run.now) { transfer.confirmed } else { 0 }
      "not activated: {confirmed} of {transfer.blocks.size} blocks confirmed"
    }
  }

  [given.satellites[upload.satellite].name, upload.name, outcome]
}

// Returns the log's line for something that has just happened.
pub fn log_line(run: Mission, event: Event) -> Text {
  given = run.given
  what = match event {
    :arrived(id) => "{upload_name(given, id)} has arrived, reassigning later contacts"
    :withdrawn(id) => "{upload_name(given, id)} is withdrawn"
    :began(booking) =>
      "{pass_name(given, booking.pass)}: sending {given.uploads[booking.upload].name}"
    :activated(id) => {
      upload = given.uploads[id]
      "{given.satellites[upload.satellite].name} confirms that {upload.name} is active"
    }
    :lost(pass) => "{pass_name(given, pass)}: pass lost, reassigning later contacts"
    :regained(pass) => "{pass_name(given, pass)}: pass regained, reassigning later contacts"
    :fell_short(booking) =>
      "{pass_name(given, booking.pass)}: fell short, reassigning later contacts"
  }

  "{Timestamp.of(run.now)} {what}"
}

fn pass_name(given: Scenario, pass: Pass) -> Text {
  "{given.satellites[pass.satellite].name} over {given.antennas[pass.antenna].name}"
}

fn upload_name(given: Scenario, id: UploadId) -> Text {
  upload = given.uploads[id]
  "{upload.name} for {given.satellites[upload.satellite].name}"
}
