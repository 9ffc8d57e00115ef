// How the mission makes a plan: what each upload needs, and the probes of lost passes.
// replanning.stet decides when.
part of mission

// The time from `start` in which the upload is worth working on. A schedule that's activated at
// its very end would cover nothing.
fn Mission.window(self, upload: UploadId, start: Moment) -> Span? {
  Span.between(start, @given.uploads[upload].covers.end - 1us)
}

fn Mission.is_active(self, upload: UploadId) -> Bool { @transfers[upload].stage is :active(_) }

// Whether the upload is still to be sent. Nothing may depend on one that hasn't arrived.
fn Mission.is_waiting(self, upload: UploadId) -> Bool {
  @given.is_current(upload, @now) and not @is_active(upload)
}

// These are merged, since a satellite can have hundreds of active schedules, one after another.
fn Mission.active_covers(self, satellite: SatelliteId) -> List<Span> {
  claim have_same_moments(result, @confirmed_cover(satellite))

  active = @uploads_by_satellite[satellite].filter(id => @is_active(id))
  merged(active.map(id => @given.uploads[id].covers))
}

// Returns the satellite's waiting uploads, the one that's due first at the front.
fn Mission.waiting_by_due(self, satellite: SatelliteId) -> List<UploadId> {
  claim every id in result {
    @given.may_send(id, @now) and @given.uploads[id].satellite == satellite
  }

  active = @active_covers(satellite)
  var waiting = List<(Moment, UploadId)>()
  for id in @uploads_by_satellite[satellite] {
    invariant every entry in waiting {
      @given.may_send(entry.1, @now) and @given.uploads[entry.1].satellite == satellite
    }

    if @is_waiting(id) { waiting.push((@given.due(id, @now, active), id)) }
  }

  waiting.sorted().map(entry => entry.1)
}

fn Mission.is_lost(self, pass: Pass) -> Bool { @tracks[pass.satellite].is_lost(pass) }

// How many exchanges a waiting upload needs. Plans count on the exchanges that are under way, so a
// patch needs none for a shared block that an older version is just sending. If that one achieves
// nothing, there will be a new plan.
fn Mission.exchanges_needed(self, upload: UploadId) -> Int {
  left = @transfers[upload].exchanges_left()
  if not @given.uploads[upload].is_patch { return left }
  for antenna in 0..@stations.size {
    booking = @booking_under_way(antenna) else continue
    if not @is_lost(booking.pass) and @will_reuse_next_block(upload, booking.upload) {
      return left - 1
    }
  }

  left
}

// Whether the next block of `older` is shared by each version after it, as far as `patch`.
fn Mission.will_reuse_next_block(self, patch: UploadId, older: UploadId) -> Bool {
  var version = older
  while @given.patch_of(version) is some(next) {
    if not @transfers[next].shares_next_block(@transfers[version]) { break }
    if next == patch { return true }
    version = next
  }

  false
}

fn Mission.advance_tracks(edit self) {
  claim identical(self, Mission { ..old self, tracks: @tracks })
  claim every track in @tracks { track.now == @now }

  for edit track in @tracks { track.advance(@now) }
}

// Returns what a waiting upload still needs, after a booking that's under way until `start`.
fn Mission.need(self, upload: UploadId, start: Moment, track: Track, active: [Span]) -> Need? {
  from track
  proved require @given.uploads.get(upload) is some(waiting)
    and @tracks.get(waiting.satellite) is some(own)
    and identical(own, track)
    and track.now == @now
    and have_same_moments(active, @confirmed_cover(waiting.satellite))
  claim if result is some(need) {
    need.upload == upload and need.is_possible(@given) and @is_true_need(need)
  }

  exchange_time = @given.link.exchange_time
  booked = (start - @now).round_up(exchange_time) / exchange_time
  due = @given.due(upload, @now, active)
  prove track.all == @given.passes_of(@given.uploads[upload].satellite)
  prove start_in_order(track.all)
  prove start_in_order(track.ahead.passes)
  Need {
    upload,
    exchanges: try Count.of(@exchanges_needed(upload) - booked),
    passes: track.ahead.passes,
    long_passes: track.ahead.long_passes,
    window: try @window(upload, start),
    due,
    at_risk: @given.time_at_risk(upload, due, active),
  }
}

// Returns the needs of those of the uploads that have any.
fn Mission.needs_of(self, uploads: [UploadId], tracks: [Track]) -> List<Need> {
  from tracks
  proved require identical(tracks, @tracks) and every track in tracks { track.now == @now }
  proved require are_rising(uploads)
  claim planner.are_distinct(result)
  claim every need in result {
    need.is_possible(@given) and @is_true_need(need) and @given.may_send(need.upload, @now)
  }

  var booked_until = Map<UploadId, Moment>()
  for antenna in 0..@stations.size {
    booking = @booking_under_way(antenna) else continue

    // No plan counts on a probe's being answered.
    if not @is_lost(booking.pass) { booked_until[booking.upload] = booking.span.end }
  }

  var needs = List<Need>(), covers = Map<SatelliteId, List<Span>>()
  for at, upload in uploads {
    invariant every need in needs { at > 0 and need.upload <= uploads[at - 1] }
    invariant every need in needs {
      need.is_possible(@given) and @is_true_need(need) and @given.may_send(need.upload, @now)
    }

    invariant every satellite, active in covers {
      have_same_moments(active, @confirmed_cover(satellite))
    }

    if not @is_waiting(upload) { continue }
    satellite = @given.uploads[upload].satellite
    active = covers.get_or_insert_by(satellite, () => @active_covers(satellite))
    start = booked_until.get(upload) else @now
    needs.push(@need(upload, start, tracks[satellite], active) else continue)
  }

  needs
}

// Returns a timetable with just each antenna's latest booking. One that's over is kept too, since
// the antenna may still be turning from it.
fn Mission.latest_bookings(self) -> Timetable {
  claim result.given == @given
  claim every booking: Booking { result.has(booking) == @has_taken_up(booking) }

  var latest = @timetable.emptied()
  proof bookings_never_clash(@timetable)
  for antenna, station in @stations {
    invariant every booking: Booking {
      latest.has(booking) == any done in @stations[..antenna] { done.booking == booking }
    }

    if station.booking is some(booking) { latest.add(booking) }
  }

  latest
}

// Books all the time from now on afresh. Bookings that are under way run to their end.
fn Mission.make_whole_plan(edit self) {
  claim not @replanning.needs_whole_plan() and @now == old @now
  claim @next_arrival == old @next_arrival and @has_same_exchanges(old self)

  @timetable = @latest_bookings()
  outcome = @plan(List.filled_by(@transfers.size, upload => upload))
  @replanning.note_whole_plan(outcome)
}

// Books just these uploads afresh. The rest are all due and on time, and keep their bookings.
fn Mission.make_partial_plan(edit self, uploads: [UploadId]) {
  proved require @next_arrival != @now and not @replanning.needs_whole_plan()
  proved require are_rising(uploads)
  claim @now == old @now and @next_arrival == old @next_arrival
  claim @has_same_exchanges(old self)

  @release(uploads)
  outcome = @plan(uploads)
  @replanning.note_partial_plan(outcome)
}

// Frees the uploads' bookings and probes that haven't begun.
fn Mission.release(edit self, uploads: [UploadId]) {
  claim identical(self, Mission { ..old self, timetable: @timetable })

  released = Set.of(uploads)
  for satellite in Set.of(uploads.map(upload => @given.uploads[upload].satellite)) {
    ahead = @timetable.bookings_ahead(satellite, @now).list()
    @timetable.remove_all(ahead.filter(booking => {
      released.has(booking.upload) and @stations[booking.pass.antenna].booking != booking
    }))
  }
}

// The steps that both kinds of plan take, once the uploads' time has been freed.
fn Mission.plan(edit self, uploads: [UploadId]) -> Outcome {
  proved require are_rising(uploads) and @may_send_all_that_is_booked()
  claim @may_send_all_that_is_booked()
  claim @now == old @now and @next_arrival == old @next_arrival
  claim @has_same_exchanges(old self)

  @advance_tracks()
  outcome = @book(uploads)
  @note_caught_up(uploads)
  @book_probes(outcome.cut_off)
  outcome
}

// Books the uploads around what's in the timetable.
fn Mission.book(edit self, uploads: [UploadId]) -> Outcome {
  proved require are_rising(uploads) and every track in @tracks { track.now == @now }
  claim identical(self, Mission { ..old self, timetable: @timetable })
  claim if (old self).may_send_all_that_is_booked() { @may_send_all_that_is_booked() }
  claim are_rising(result.cut_off)
  claim before planner.plan(_, needs, policy, _) {
    policy == old @policy and every need in needs { (old self).is_true_need(need) }
  }

  needs = @needs_of(uploads, @tracks)
  fixed = replace(edit @timetable, @timetable.emptied())
  planner.Plan { timetable, lateness } =
    planner.plan(fixed, needs, @policy, @given.link.exchange_time)
  @timetable = timetable

  spare = needs.filter(need => need.due == never_due).map(need => need.upload)
  cut_off = uploads.filter(upload => @is_cut_off(upload))
  Outcome { on_time: needs.size - spare.size - lateness.size, lateness, spare, cut_off }
}

// The plan has just counted what these uploads still need, so none of them is behind it.
fn Mission.note_caught_up(edit self, uploads: [UploadId]) {
  claim identical(self, Mission { ..old self, stations: @stations })
  claim every antenna, station in @stations {
    station == Station { ..(old @stations)[antenna], is_behind: station.is_behind }
  }

  for edit station in @stations {
    if station.is_behind and station.booking is some(booking) and uploads.has(booking.upload) {
      station.is_behind = false
    }
  }
}

// Whether the upload's satellite is on a lost pass.
fn Mission.is_cut_off(self, upload: UploadId) -> Bool {
  not @tracks[@given.uploads[upload].satellite].ahead.lost_passes.is_empty()
}

// Books a probe on each lost pass that could still serve one of these uploads, the most urgent
// upload's first.
fn Mission.book_probes(edit self, cut_off: [UploadId]) {
  proved require are_rising(cut_off) and every track in @tracks { track.now == @now }
  claim identical(self, Mission { ..old self, timetable: @timetable })
  claim if (old self).may_send_all_that_is_booked() { @may_send_all_that_is_booked() }

  for pass in @lost_passes_in_rank(@needs_of(cut_off, @tracks)) { @book_probe(pass) }
}

// Returns the lost passes of the needs' satellites, the most urgent need's first.
fn Mission.lost_passes_in_rank(self, needs: [Need]) -> List<Pass> {
  proved require every need in needs { need.is_possible(@given) }
  claim every pass in result { @given.passes.has(pass) }

  var in_rank = List<SatelliteId>()
  for standing in rank(standings_of(needs, @given.link.exchange_time), @policy) {
    in_rank.push_unique(@given.uploads[needs[standing.need].upload].satellite)
  }

  in_rank.flat_map(satellite => @tracks[satellite].ahead.lost_passes)
}

// Whether the plan has the upload active by `moment`. If it falls behind, there will be a new plan.
fn Mission.is_finished_by(self, upload: UploadId, moment: Moment) -> Bool {
  exchange_time = @given.link.exchange_time
  var booked = 0s
  for booking in @timetable.bookings_ahead(@given.uploads[upload].satellite, @now) {
    if booking.span.end > moment { break }
    if booking.upload == upload and not @is_lost(booking.pass) {
      booked += booking.span.end - max(booking.span.start, @now)
    }
  }

  booked.round_up(exchange_time) / exchange_time >= @exchanges_needed(upload)
}

// The link may come back, so a lost pass is still probed in time that nobody else has booked. A
// probe is a booking of one exchange, and each that goes unanswered books the next.
fn Mission.book_probe(edit self, pass: Pass) {
  proved require @given.passes.has(pass)
  claim identical(self, Mission { ..old self, timetable: @timetable })
  claim if (old self).may_send_all_that_is_booked() { @may_send_all_that_is_booked() }

  if @booking_under_way(pass.antenna)?.pass == pass { return }
  for id in @waiting_by_due(pass.satellite) {
    window = @window(id, @now) else continue
    opening = @timetable.first_opening(pass, window, @given.link.exchange_time) else continue
    if @is_finished_by(id, opening.start) { continue }
    span = Span { ..opening, end: opening.start + @given.link.exchange_time }
    return @timetable.add(Booking { pass, span, upload: id })
  }
}
