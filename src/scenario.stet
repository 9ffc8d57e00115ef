// What a run is given: the fleet, the antennas, the passes and the schedules to upload.
import ./spans { Span, end_of_time, gaps, is_in_any }

// Each id is a position in one of the Scenario's lists.
pub type AntennaId = Size
pub type SatelliteId = Size
pub type PassId = Size
pub type UploadId = Size

pub type Count = Int where it >= 1
pub type TurnTime = Duration where it >= 0s
pub type ExchangeTime = Duration where it > 0s

pub data Scenario {
  period: Span,
  link: LinkSettings,
  antennas: List<Antenna>,
  satellites: List<Satellite>,
  passes: List<Pass>,
  uploads: List<Upload>,
}

// An exchange is one request and the wait for its reply. A pass is lost once `tries` exchanges in a
// row have gone unanswered, or one has and there's no room for another.
pub data LinkSettings { block_bytes: Count, exchange_time: ExchangeTime, tries: Count }

pub data Antenna { name: Text, turn_time: TurnTime }

// `covered_until` is when the schedule that it has now ends.
pub data Satellite { name: Text, covered_until: Moment }

pub data Pass { id: PassId, satellite: SatelliteId, antenna: AntennaId, span: Span }

pub type Contents = List<u8> where it.size > 0

pub data Upload {
  name: Text,
  satellite: SatelliteId,
  covers: Span,
  contents: Contents,
  ready: Moment? = none,
  replaced_by: UploadId? = none,
  is_patch: Bool = false,  // It shares its leading blocks with the upload that it replaces.
}

// An upload that gives no time, or one before the period, is ready at its start.
pub fn Upload.ready_in(self, period: Span) -> Moment { max(@ready else period.start, period.start) }

// Returns when the upload arrives, or none if it never does.
pub fn Scenario.arrival(self, id: UploadId) -> Moment? {
  ready = @uploads[id].ready_in(@period)
  if ready < @period.end { ready } else { none }
}

pub fn Scenario.has_arrived(self, id: UploadId, now: Moment) -> Bool {
  @arrival(id) is some(arrival) and arrival <= now
}

// Whether the upload is ready by `now`, and before the period's end.
pub spec fn Scenario.is_ready(self, id: Int, now: Moment) -> Bool {
  upload = @uploads.get(id) else return false
  ready = upload.ready else @period.start
  @period.start <= now and ready <= now and ready < @period.end
}

pub spec fn Scenario.is_withdrawn(self, id: Int, now: Moment) -> Bool {
  revision = @uploads.get(id)?.replaced_by else return false
  @is_ready(revision, now)
}

// Rule 7: whether an exchange may begin for the upload at `now`.
pub spec fn Scenario.may_send(self, id: Int, now: Moment) -> Bool {
  @is_ready(id, now) and not @is_withdrawn(id, now)
}

// Whether each of these replaces the one before it, and is ready no earlier.
pub spec fn Scenario.is_chain(self, versions: [UploadId]) -> Bool {
  every at in 1..versions.size {
    @uploads.get(versions[at - 1]) is some(older)
      and @uploads.get(versions[at]) is some(newer)
      and older.replaced_by == versions[at]
      and older.ready_in(@period) <= newer.ready_in(@period)
  }
}

// Rule 8 rests on this: by the time that a version may be sent, each older one is withdrawn for
// good.
pub proof fn no_older_version_follows(
  given: Scenario,
  versions: [UploadId],
  newer: Size,
  now: Moment,
  later: Moment,
) {
  require given.is_chain(versions) and newer < versions.size
  require given.is_ready(versions[newer], now) and now <= later
  claim every older in 0..newer { not given.may_send(versions[older], later) }

  if newer > 0 {
    no_older_version_follows(given, versions, newer - 1, now, later)
  }
}

// Returns when the upload was withdrawn, if its revision has arrived by `now`.
pub fn Scenario.withdrawal(self, id: UploadId, now: Moment) -> Moment? {
  revision = try @uploads[id].replaced_by
  if @has_arrived(revision, now) { @arrival(revision) } else { none }
}

// Whether the upload has arrived, and hasn't been withdrawn.
pub fn Scenario.is_current(self, id: UploadId, now: Moment) -> Bool {
  @has_arrived(id, now) and @withdrawal(id, now) is none
}

// Returns the upload's revision, if it has one and that's a patch.
pub fn Scenario.patch_of(self, id: UploadId) -> UploadId? {
  revision = try @uploads[id].replaced_by
  if @uploads[revision].is_patch { revision } else { none }
}

// Returns the upload's revision, that one's revision, and so on.
pub fn Scenario.later_versions(self, id: UploadId) -> List<UploadId> {
  var versions = List<UploadId>(), latest = id
  while @uploads[latest].replaced_by is some(revision) {
    versions.push(revision)
    latest = revision
  }

  versions
}

// Whether nothing arrives after `now` and before `next`, or at all if that's none.
pub spec fn Scenario.is_quiet_until(self, now: Moment, next: Moment?) -> Bool {
  every upload in @uploads {
    if now < upload.ready_in(@period) < @period.end {
      next is some(moment) and moment <= upload.ready_in(@period)
    }
  }
}

// Returns the next time after `now` at which an upload arrives.
pub fn Scenario.arrival_after(self, now: Moment) -> Moment? {
  claim @is_quiet_until(now, result)
  claim if result is some(next) { now < next }

  var next: Moment? = none
  for id in 0..@uploads.size {
    if @arrival(id) is some(arrival) and now < arrival { next = min(arrival, next else arrival) }
  }

  next
}

// Whether this is one of the scenario's passes, and belongs to the upload's satellite.
pub spec fn Scenario.can_send(self, upload: UploadId, pass: Pass) -> Bool {
  @passes.has(pass) and @uploads.get(upload)?.satellite == pass.satellite
}

pub spec fn start_in_order(passes: [Pass]) -> Bool {
  every later in 0..passes.size {
    every earlier in 0..later { passes[earlier].span.start <= passes[later].span.start }
  }
}

pub fn Scenario.passes_in_order(self) -> List<Pass> { @passes.sorted_by(pass => pass.span.start) }

pub spec fn Scenario.passes_of(self, satellite: Int) -> [Pass] {
  claim every pass in result { @passes.has(pass) and pass.satellite == satellite }
  claim start_in_order(result)

  @passes_in_order().filter(pass => pass.satellite == satellite)
}

pub spec fn Scenario.uploads_of(self, satellite: Int) -> [Int] {
  range_list(0, @uploads.size).filter(id => @uploads[id].satellite == satellite)
}

// The due time of a spare upload, which is one that would add no cover. It's after every other.
pub const never_due = end_of_time

// Whether `due` is when the satellite runs out without this upload, if it has been given others
// that cover the times in `active`. If it's uncovered at `now`, that's when the present gap began.
pub spec fn Scenario.is_due_at(
  self,
  id: UploadId,
  now: Moment,
  active: [Span],
  due: Moment,
) -> Bool {
  upload = @uploads.get(id) else return false
  satellite = @satellites.get(upload.satellite) else return false
  start = max(upload.covers.start, satellite.covered_until)
  is_covered_until_then = every moment: Moment {
    if max(start, now) <= moment < min(due, upload.covers.end) { is_in_any(active, moment) }
  }

  is_where_cover_ends = due == start or is_in_any(active, due - 1us)
  is_uncovered_from_then = every moment: Moment {
    if due <= moment <= max(due, now) { not is_in_any(active, moment) }
  }

  starts_a_gap = start <= due < upload.covers.end and is_where_cover_ends and is_uncovered_from_then
  is_covered_until_then and (starts_a_gap or due == never_due)
}

pub fn Scenario.due(self, id: UploadId, now: Moment, active: [Span] = []) -> Moment {
  claim @is_due_at(id, now, active, result)

  upload = @uploads[id]
  start = max(upload.covers.start, @satellites[upload.satellite].covered_until)
  in_order = active.sorted_by(cover => cover.start)
  var due = start
  for at, cover in in_order {
    invariant every done in in_order[..at] { done.end <= due }

    if cover.start > max(due, now) { break }
    due = max(due, cover.end)
  }

  if due < upload.covers.end { due } else { never_due }
}

// Whether the moment is in the period and the upload's own time, and neither the satellite's
// current schedule nor any of `active` covers it.
pub spec fn Scenario.is_needed_at(self, id: UploadId, active: [Span], moment: Moment) -> Bool {
  upload = @uploads.get(id) else return false
  satellite = @satellites.get(upload.satellite) else return false
  @period.has(moment)
    and upload.covers.has(moment)
    and satellite.covered_until <= moment
    and not is_in_any(active, moment)
}

// Returns the time that's left uncovered if an upload that's due then is never activated.
pub fn Scenario.time_at_risk(self, id: UploadId, due: Moment, active: [Span] = []) -> List<Span> {
  claim every moment: Moment {
    is_in_any(result, moment) == (due <= moment and @is_needed_at(id, active, moment))
  }

  // No time is counted twice.
  claim every i in 1..result.size { result[i - 1].end < result[i].start }

  upload = @uploads[id]
  start = max(due, @satellites[upload.satellite].covered_until)
  rest = Span.between(max(start, @period.start), @period.end) else return []
  gaps(rest.overlap(upload.covers) else return [], active)
}
