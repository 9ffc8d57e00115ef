// One antenna's record of its contacts. Every exchange needs a Slot, and only a Dish gives one out,
// so the rules here hold whatever the planner has booked.
import ./scenario { AntennaId, ExchangeTime, Pass, TurnTime }
import ./spans { Span }

// Permission for one exchange.
pub type Slot { pub readonly pass: Pass, pub readonly span: Span }
  claim @pass.span.start <= @span.start and @span.end <= @pass.span.end

// The time that the antenna stayed on a pass, from its first exchange to the end of its last.
pub data Contact { pass: Pass, span: Span }

pub type Dish {
  pub readonly antenna: AntennaId,
  pub readonly turn_time: TurnTime,
  pub readonly contacts: List<Contact>,
}
  claim every contact in @contacts { contact.pass.antenna == @antenna }
  // No two contacts overlap, and the antenna has its turning time between them.
  claim every later in 0..@contacts.size {
    every earlier in 0..later {
      @contacts[later].span.start - @contacts[earlier].span.end >= @turn_time
    }
  }

pub fn Dish.new(antenna: AntennaId, turn_time: TurnTime) -> Dish {
  Dish { antenna, turn_time, contacts: [] }
}

// Whether the antenna is free at `now`, and has had time to turn if it was on another pass.
pub spec fn Dish.is_ready(self, pass: Pass, now: Moment) -> Bool {
  every contact in @contacts {
    now >= contact.span.end and (contact.pass == pass or now - contact.span.end >= @turn_time)
  }
}

// Whether some contact on this pass includes all of `span`.
pub spec fn Dish.has_recorded(self, pass: Pass, span: Span) -> Bool {
  any contact in @contacts {
    contact.pass == pass and contact.span.start <= span.start and span.end <= contact.span.end
  }
}

// Begins an exchange. Returns none if the pass is another antenna's, the exchange doesn't fit in
// it, or the antenna isn't ready.
pub fn Dish.begin(edit self, pass: Pass, now: Moment, length: ExchangeTime) -> Slot? {
  claim (result is not none)
    == (pass.antenna == @antenna
      and pass.span.start <= now
      and length <= pass.span.end - now
      and (old self).is_ready(pass, now))
  claim if result is some(slot) {
    slot.pass == pass and slot.span.start == now and slot.span.end - now == length
  }

  claim if result is some(slot) { @is_ready(pass, slot.span.end) } else { self == old self }

  // The contacts account for every slot that has been given out.
  claim if result is some(slot) { @has_recorded(pass, slot.span) }
  claim every contact in old @contacts { @has_recorded(contact.pass, contact.span) }
  claim @antenna == old @antenna and @turn_time == old @turn_time

  if pass.antenna != @antenna { return none }
  if now < pass.span.start or pass.span.end - now < length { return none }
  span = Span { start: now, end: now + length }
  if edit @contacts.last() is some(latest) {
    pause = now - latest.span.end
    if latest.pass == pass and 0s <= pause <= @turn_time {
      // The antenna hasn't been anywhere else, so this is still the same contact.
      latest.span.end = span.end
      return Slot { pass, span }
    }

    if pause < @turn_time { return none }
  }

  @contacts.push(Contact { pass, span })
  Slot { pass, span }
}
