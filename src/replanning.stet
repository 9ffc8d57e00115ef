// When the mission plans again, and whether it makes a whole plan or a partial one. A whole plan
// books every upload afresh. That's slow if thousands are waiting, so a fleet with such a backlog
// meets a small change with a partial plan, which leaves most bookings as they are.
import ./scenario { UploadId }

// What calls for a new plan.
pub type Cause =
  | arrival
  | pass_lost
  | pass_regained
  | shortfall([UploadId])  // A contact fell short, and these are its satellite's uploads.
  | overlap(UploadId)      // An activation may have made this waiting upload less urgent.

// A fleet has a backlog if it has more uploads on time than `in_all`, and than `per_late_upload`
// for each that's late. Its queues are long if they're also more than `per_satellite` for each
// satellite.
pub data Thresholds { in_all: Size = 500, per_late_upload: Size = 10, per_satellite: Size = 8 }

// How a plan left the uploads that it took in.
pub data Outcome {
  on_time: Int = 0,                           // How many are due and on time.
  lateness: Map<UploadId, Duration> = Map(),  // Of each that's due, and is late or unbooked.
  spare: List<UploadId> = [],
  cut_off: List<UploadId> = [],  // Those whose satellite is on a lost pass.
}

type NextPlan = not_needed | partial(List<UploadId>) | whole

pub type Replanning {
  thresholds: Thresholds,
  satellite_count: Size,
  next_plan: NextPlan = :whole,
  backlog_size: Int = 0,  // How many uploads the latest whole plan had due and on time.
  latest: Outcome = Outcome {},
}

// A run begins by needing a whole plan.
pub fn Replanning.new(thresholds: Thresholds, satellite_count: Size) -> Replanning {
  Replanning { thresholds, satellite_count }
}

pub fn Replanning.note(edit self, cause: Cause) {
  claim if (old self).needs_whole_plan() or cause is :arrival | :pass_lost | :pass_regained {
    @needs_whole_plan()
  }

  match cause {
    :overlap(upload) if @has_backlog() => @ask_for_partial_plan([upload])
    // A satellite with a long queue can make up the missing exchanges out of its own later
    // bookings.
    :shortfall(uploads) if @has_long_queues() => @ask_for_partial_plan(uploads)
    else => @next_plan = :whole
  }
}

// If many uploads are late, a partial plan nearly always makes one later, so it isn't worth trying.
fn Replanning.has_backlog(self) -> Bool {
  @backlog_size > max(@thresholds.in_all, @thresholds.per_late_upload * @latest.lateness.size)
}

fn Replanning.has_long_queues(self) -> Bool {
  @has_backlog() and @backlog_size > @thresholds.per_satellite * @satellite_count
}

fn Replanning.ask_for_partial_plan(edit self, uploads: [UploadId]) {
  if @next_plan is :not_needed { @next_plan = :partial([]) }
  if edit @next_plan is :partial(asked) { asked.extend(uploads) }
}

pub fn Replanning.needs_whole_plan(self) -> Bool { @next_plan is :whole }

// Returns the uploads to take in, in order, if the next plan is a partial one.
pub fn Replanning.uploads_for_partial_plan(self) -> List<UploadId>? {
  :partial(asked) = @next_plan else return none

  // A late upload may use any time that's freed, and spare uploads and probes have to give way.
  var uploads = asked + @latest.lateness.keys() + @latest.spare + @latest.cut_off
  uploads.sort()
  uploads.dedup()
  uploads
}

// A partial plan that has left any upload more overdue calls for a whole one.
pub fn Replanning.note_partial_plan(edit self, take outcome: Outcome) {
  before = @latest.lateness
  is_worse = outcome.lateness.any((upload, lateness) => lateness > (before.get(upload) else 0s))
  @next_plan = if is_worse { :whole } else { :not_needed }
  @latest = outcome
}

pub fn Replanning.note_whole_plan(edit self, take outcome: Outcome) {
  @next_plan = :not_needed
  @backlog_size = outcome.on_time
  @latest = outcome
}
