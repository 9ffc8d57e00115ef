// One satellite's passes, as a plan needs them. They're kept from one plan to the next, and gone
// through again only when a pass ends, or is lost or regained.
import ./scenario { ExchangeTime, Pass, PassId }

pub type Track {
  pub readonly all: List<Pass>,
  pub readonly exchange_time: ExchangeTime,
  pub readonly now: Moment,
  pub readonly lost_ids: Set<PassId>,
  pub readonly ahead: Ahead,
}
  claim @ahead.is_right(@all, @lost_ids, @now, @exchange_time)

// The passes that aren't over.
pub data Ahead {
  passes: List<Pass>,       // Those that aren't lost.
  long_passes: List<Pass>,  // Those of `passes` that are as long as an exchange.
  lost_passes: List<Pass>,  // These are in the order that they're listed.
  first_end: Moment?,       // When the first of them all ends, if any is left.
}

pub spec fn Ahead.is_right(
  self,
  all: [Pass],
  lost_ids: Set<PassId>,
  now: Moment,
  exchange_time: ExchangeTime,
) -> Bool {
  @passes == all.filter(pass => now < pass.span.end and not lost_ids.has(pass.id))
    and @long_passes == @passes.filter(pass => pass.span.length() >= exchange_time)
    and every pass in @passes { @first_end is some(end) and end <= pass.span.end }
    and every pass in @lost_passes { all.has(pass) }
}

fn Ahead.new(
  all: [Pass],
  lost_ids: Set<PassId>,
  now: Moment,
  exchange_time: ExchangeTime,
) -> Ahead {
  claim result.is_right(all, lost_ids, now, exchange_time)

  passes = all.filter(pass => now < pass.span.end and not lost_ids.has(pass.id))
  lost = all.filter(pass => pass.span.start < now < pass.span.end and lost_ids.has(pass.id))
  var first_end: Moment? = none
  for pass in all {
    if now < pass.span.end { first_end = min(pass.span.end, first_end else pass.span.end) }
  }

  Ahead {
    long_passes: passes.filter(pass => pass.span.length() >= exchange_time),
    passes,
    lost_passes: lost.sorted_by(pass => pass.id),
    first_end,
  }
}

pub fn Track.new(take all: List<Pass>, now: Moment, exchange_time: ExchangeTime) -> Track {
  lost_ids = Set<PassId>()
  Track { ahead: Ahead(all, lost_ids, now, exchange_time), all, exchange_time, now, lost_ids }
}

pub fn Track.advance(edit self, now: Moment) {
  proved require @now <= now
  claim identical(self, Track { ..old self, now, ahead: @ahead })

  @now = now
  if @ahead.first_end is some(end) and end <= now {
    @ahead = Ahead(@all, @lost_ids, @now, @exchange_time)
  }
}

pub fn Track.set_lost(edit self, pass: PassId, is_lost: Bool, now: Moment) {
  claim identical(self, Track { ..old self, now, lost_ids: @lost_ids, ahead: @ahead })
  claim every id: PassId {
    @lost_ids.has(id) == if id == pass { is_lost } else { (old @lost_ids).has(id) }
  }

  if is_lost { @lost_ids.add(pass) } else { _ = @lost_ids.swap_remove(pass) }
  @now = now
  @ahead = Ahead(@all, @lost_ids, @now, @exchange_time)
}
