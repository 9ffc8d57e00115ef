// The terms that the planner's claims are written in, and its lemmas. None of this runs.
part of planner

spec fn Planner.bookings(self, upload: UploadId) -> [Booking] { @booked.get(upload) else [] }

pub spec fn are_distinct(needs: [Need]) -> Bool {
  every later in 0..needs.size {
    every earlier in 0..later { needs[earlier].upload != needs[later].upload }
  }
}

spec fn Planner.has_same_job(self, other: Planner) -> Bool {
  identical(@fixed, other.fixed) and @needs == other.needs
}

spec fn Planner.differs_only_in(self, other: Planner, changed: UploadId) -> Bool {
  @has_same_job(other) and every upload: UploadId {
    upload == changed or @bookings(upload) == other.bookings(upload)
  }
}

// Whether the need has done as well as it would in any one `free` stretch that holds all of it.
spec fn Planner.missed_no_stretch(self, need: Need, free: Timetable) -> Bool {
  every stretch: Booking {
    if is_opening(stretch, free, need, need.window.start, @exchange_time * need.exchanges, []) {
      @bookings(need.upload).size > 0 and @lateness(need) <= max(stretch.span.end - need.due, 0s)
    }
  }
}

// Rule 4's exception: whether `other` is no later than it `was`, or else was late already and has
// lost less cover than `need` has gained.
spec fn Planner.is_fair_to(self, other: Need, need: Need, was: Planner) -> Bool {
  @lateness(other) <= was.lateness(other)
    or (was.lateness(other) > 0s and @gap(other) - was.gap(other) < was.gap(need) - @gap(need))
}

// Whether the upload has been booked since the timetable was `fixed`, and is done by `deadline`.
spec fn is_done_by(
  planned: Timetable,
  fixed: Timetable,
  upload: UploadId,
  deadline: Moment,
) -> Bool {
  is_booked = any booking: Booking {
    booking.upload == upload and planned.has(booking) and not fixed.has(booking)
  }

  is_booked and every booking: Booking {
    if booking.upload == upload and planned.has(booking) and not fixed.has(booking) {
      booking.span.end <= deadline
    }
  }
}

// Whether the need is on time, or done no later than any one free stretch would finish it.
spec fn has_no_better_stretch(planned: Timetable, fixed: Timetable, need: Need) -> Bool {
  length = fixed.given.link.exchange_time * need.exchanges
  every stretch: Booking {
    if is_opening(stretch, planned, need, need.window.start, length, []) {
      is_done_by(planned, fixed, need.upload, max(stretch.span.end, need.due))
    }
  }
}

spec fn Planner.has_booked_only(self, standings: [Standing]) -> Bool {
  every upload: UploadId {
    @bookings(upload).size == 0
      or any standing in standings { @needs.get(standing.need)?.upload == upload }
  }
}

// Whether each standing is for one of the needs, and no two are for the same one.
spec fn are_ranked_once(ranked: [Standing], needs: [Need]) -> Bool {
  every later in 0..ranked.size {
    ranked[later].need < needs.size
      and every earlier in 0..later { ranked[earlier].need != ranked[later].need }
  }
}

// Whether every upload but the spare ones is booked just as it `was`.
spec fn Planner.has_same_due_bookings(self, was: Planner) -> Bool {
  every need in @needs {
    need.due == never_due or @bookings(need.upload) == was.bookings(need.upload)
  }
}

proof fn more_room_loses_no_opening(fuller: Timetable, emptier: Timetable) {
  claim if fuller.given == emptier.given
      and every booking: Booking { fuller.has(booking) or not emptier.has(booking) } {
    every pass: Pass, span: Span {
      if fuller.is_free(pass, span, []) { emptier.is_free(pass, span, []) }
    }
  }
}

proof fn bookings_give_lateness(planner: Planner) {
  claim every need in planner.needs {
    every end: Moment {
      if planner.bookings(need.upload).size > 0
          and planner.lateness(need) <= max(end - need.due, 0s) {
        is_done_by(planner.timetable, planner.fixed, need.upload, max(end, need.due))
      }
    }
  }
}

// Booking the spare uploads frees no time, so those that are due still can't do better.
proof fn spares_spoil_nothing(settled: Planner, finished: Planner) {
  require finished.has_same_job(settled) and finished.has_same_due_bookings(settled)
  require every upload: UploadId {
    settled.bookings(upload).size == 0 or finished.bookings(upload) == settled.bookings(upload)
  }

  require every need in settled.needs {
    need.due == never_due or settled.missed_no_stretch(need, settled.timetable)
  }

  claim every need in finished.needs {
    need.due == never_due or finished.missed_no_stretch(need, finished.timetable)
  }

  more_room_loses_no_opening(finished.timetable, settled.timetable)
}
