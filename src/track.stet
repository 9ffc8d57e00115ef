// One satellite's passes: which of them are lost, and which are still ahead. Those are kept from
// one plan to the next, and gone through again only when a pass ends, or is lost or regained.
import ./scenario { LinkSettings, Pass, PassId }

// For each pass whose latest exchange went unanswered, how many more silences in a row would lose
// it. A pass is lost if that's 0.
type TriesLeft = Map<PassId, Int>

pub type Track {
  pub readonly all: List<Pass>,
  pub readonly link: LinkSettings,
  pub readonly now: Moment,
  pub readonly ahead: Ahead,
  tries_left: TriesLeft,
}
  claim @ahead.is_right(@all, @tries_left, @now, @link)

// The passes that aren't over.
pub data Ahead {
  passes: List<Pass>,       // Those that aren't lost.
  long_passes: List<Pass>,  // Those of `passes` that are as long as an exchange.
  lost_passes: List<Pass>,  // These are in the order that they're listed.
  first_end: Moment?,       // When the first of them all ends, if any is left.
}

spec fn Ahead.is_right(
  self,
  all: [Pass],
  tries_left: TriesLeft,
  now: Moment,
  link: LinkSettings,
) -> Bool {
  @passes == all.filter(pass => now < pass.span.end and tries_left.get(pass.id) != 0)
    and @long_passes == @passes.filter(pass => pass.span.length() >= link.exchange_time)
    and every pass in @passes { @first_end is some(end) and end <= pass.span.end }
    and every pass in @lost_passes { all.has(pass) }
}

fn Ahead.new(all: [Pass], tries_left: TriesLeft, now: Moment, link: LinkSettings) -> Ahead {
  claim result.is_right(all, tries_left, now, link)

  passes = all.filter(pass => now < pass.span.end and tries_left.get(pass.id) != 0)
  lost = all.filter(pass => pass.span.start < now < pass.span.end and tries_left.get(pass.id) == 0)
  var first_end: Moment? = none
  for at, pass in all {
    invariant every done in all[..at] {
      done.span.end <= now or (first_end is some(end) and end <= done.span.end)
    }

    if now < pass.span.end { first_end = min(pass.span.end, first_end else pass.span.end) }
  }

  Ahead {
    long_passes: passes.filter(pass => pass.span.length() >= link.exchange_time),
    passes,
    lost_passes: lost.sorted_by(pass => pass.id),
    first_end,
  }
}

pub fn Track.new(take all: List<Pass>, now: Moment, link: LinkSettings) -> Track {
  tries_left: TriesLeft = Map()
  Track { ahead: Ahead(all, tries_left, now, link), all, link, now, tries_left }
}

pub fn Track.is_lost(self, pass: Pass) -> Bool { @tries_left.get(pass.id) == 0 }

pub fn Track.advance(edit self, now: Moment) {
  proved require @now <= now
  claim identical(self, Track { ..old self, now, ahead: @ahead })

  @now = now
  if @ahead.first_end is some(end) and end <= now { @ahead = Ahead(@all, @tries_left, now, @link) }
}

// Any reply gives the pass all its tries back. Returns whether it had been lost.
pub fn Track.note_reply(edit self, pass: Pass, now: Moment) -> Bool {
  claim @all == old @all and @link == old @link and (@now == old @now or @now == now)
  claim result == (old self).is_lost(pass)
  claim every other: Pass {
    @is_lost(other) == (other.id != pass.id and (old self).is_lost(other))
  }

  if @tries_left.swap_remove(pass.id) != 0 { return false }
  @now = now
  @ahead = Ahead(@all, @tries_left, now, @link)
  true
}

// Uses up one of the pass's tries, or all if it has no room for another. Returns whether it's lost.
pub fn Track.note_silence(edit self, pass: Pass, now: Moment) -> Bool {
  proved require not @is_lost(pass)
  claim @all == old @all and @link == old @link and (@now == old @now or @now == now)
  claim every other: Pass {
    @is_lost(other) == if other.id == pass.id { result } else { (old self).is_lost(other) }
  }

  has_room = pass.span.end - now >= @link.exchange_time
  left = if has_room { (@tries_left.get(pass.id) else @link.tries) - 1 } else { 0 }
  @tries_left[pass.id] = left
  if left != 0 { return false }
  @now = now
  @ahead = Ahead(@all, @tries_left, now, @link)
  true
}
