// The terms that the mission's claims are written in. None of this runs.
part of mission

// Whether the dish can give all that's left of its booking, and the timetable is holding that
// booking.
spec fn Station.is_in_step(self, timetable: Timetable, now: Moment) -> Bool {
  booking = @booking else return @dish.contacts.size == 0 and @busy_until is none
  free_at = @busy_until else min(now, booking.span.end)
  timetable.has(booking)
    and booking.pass.antenna == @dish.antenna
    and booking.span.start <= now
    and free_at <= booking.span.end
    and (@busy_until is none or (now <= free_at and booking.span.start < free_at))
    and (booking.span.end - free_at) % timetable.given.link.exchange_time == 0s
    and @dish.is_ready(booking.pass, free_at)
}

// Whether it has a booking under way, and is between two of its exchanges.
spec fn Station.is_waiting_to_begin(self, now: Moment) -> Bool {
  @busy_until is none and @booking is some(booking) and now < booking.span.end
}

// Whether its booking has no exchange left to begin, or is for an upload that may be sent.
spec fn Station.may_go_on(self, given: Scenario, now: Moment) -> Bool {
  booking = @booking else return true
  booking.span.end <= (@busy_until else now) or given.may_send(booking.upload, now)
}

// Whether each booking that's still to be taken up is for an upload that may be sent.
spec fn Mission.may_send_all_that_is_booked(self) -> Bool {
  every booking: Booking {
    if @timetable.has(booking) and @now <= booking.span.start {
      @has_taken_up(booking) or @given.may_send(booking.upload, @now)
    }
  }
}

// The times of the schedules that the satellite has confirmed as active, withdrawn or not.
spec fn Mission.confirmed_cover(self, satellite: Int) -> [Span] {
  @given.uploads_of(satellite)
    .filter(id => @transfers.get(id)?.stage is some(:active(_)))
    .map(id => @given.uploads[id].covers)
}

// Whether the satellite runs out at `due`, counting each schedule that it has confirmed as active.
spec fn Mission.is_due_at(self, id: UploadId, due: Moment) -> Bool {
  upload = @given.uploads.get(id) else return false
  @given.is_due_at(id, @now, @confirmed_cover(upload.satellite), due)
}

// Whether the need has its upload's due time and time at risk, and just those of its satellite's
// passes that aren't over or lost.
spec fn Mission.is_true_need(self, need: Need) -> Bool {
  upload = @given.uploads.get(need.upload) else return false
  track = @tracks.get(upload.satellite) else return false
  passes = @given.passes_of(upload.satellite)
    .filter(pass => { @now < pass.span.end and not track.is_lost(pass) })

  active = @confirmed_cover(upload.satellite)
  @is_due_at(need.upload, need.due) and need.passes == passes and every moment: Moment {
    is_in_any(need.at_risk, moment)
      == (need.due <= moment and @given.is_needed_at(need.upload, active, moment))
  }
}

spec fn Mission.has_a_lost_pass(self) -> Bool {
  any pass in @given.passes {
    @tracks.get(pass.satellite) is some(track) and track.is_lost(pass)
  }
}

spec fn are_rising(uploads: [UploadId]) -> Bool {
  every at in 1..uploads.size { uploads[at - 1] < uploads[at] }
}

// Whether the same exchanges are under way.
spec fn Mission.has_same_exchanges(self, other: Mission) -> Bool {
  every antenna, station in @stations {
    other.stations.get(antenna) is some(was) and was.busy_until == station.busy_until
  }
}

spec fn Mission.starts_now(self, booking: Booking) -> Bool {
  @timetable.has(booking) and booking.span.start == @now
}

spec fn Mission.has_taken_up(self, booking: Booking) -> Bool {
  @stations.get(booking.pass.antenna) is some(station) and station.booking == booking
}

// Whether all the results and arrivals at this moment have been taken in, and planned for.
pub spec fn Mission.has_heard_all(self) -> Bool {
  @next_arrival != @now
    and not @replanning.needs_whole_plan()
    and every station in @stations { station.busy_until != @now }
}

// Whether each booking that's under way has an exchange under way.
pub spec fn Mission.has_begun_all(self) -> Bool {
  every station in @stations { not station.is_waiting_to_begin(@now) }
}

// Whether `moment` isn't in the past, or after an arrival or the end of an exchange that's to come.
pub spec fn Mission.may_advance_to(self, moment: Moment) -> Bool {
  @now <= moment <= (@next_arrival else moment)
    and every station in @stations { moment <= (station.busy_until else moment) }
}

// Whether the slot is one exchange from now, and the dish of its pass's own antenna is ready for
// it.
spec fn Mission.may_begin(self, slot: Slot) -> Bool {
  slot.span.start == @now
    and slot.span.length() == @given.link.exchange_time
    and @stations.get(slot.pass.antenna) is some(station)
    and station.dish.is_ready(slot.pass, @now)
}

spec fn Mission.has_recorded(self, pass: Pass, span: Span) -> Bool {
  @stations.get(pass.antenna) is some(station) and station.dish.has_recorded(pass, span)
}

// Whether the request is the next one of its upload, and is going to that upload's satellite.
spec fn Mission.calls_for(self, exchange: Exchange) -> Bool {
  upload = upload_of(exchange.request)
  @given.can_send(upload, exchange.slot.pass)
    and @transfers.get(upload) is some(transfer)
    and transfer.calls_for(exchange.request)
}

proof fn one_exchange_less(time: Duration, exchange_time: ExchangeTime) {
  require time > 0s and time % exchange_time == 0s
  claim time >= exchange_time and (time - exchange_time) % exchange_time == 0s
}
