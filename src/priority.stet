// Who gets the first choice of antenna time.
import ./scenario { Count, ExchangeTime, Pass, Scenario, UploadId, never_due, start_in_order }
import ./spans { Span }

// What one upload still needs: this many exchanges, on these passes, inside `window`. The satellite
// is left without instructions if they aren't done by `due`.
pub data Need {
  upload: UploadId,
  exchanges: Count,
  passes: [Pass],       // These are in order of their starts.
  long_passes: [Pass],  // Those of them that are as long as an exchange.
  window: Span,
  due: Moment,
  at_risk: List<Span>,  // What would go uncovered from `due` on, if it were never activated.
}

// Whether its passes are its satellite's and in order, and its window ends before its schedule
// does.
pub spec fn Need.is_possible(self, given: Scenario) -> Bool {
  upload = given.uploads.get(@upload) else return false
  @window.end < upload.covers.end
    and @has_passes_listed(given.link.exchange_time)
    and every pass in @passes { given.can_send(@upload, pass) }
}

spec fn Need.has_passes_listed(self, exchange_time: ExchangeTime) -> Bool {
  start_in_order(@passes)
    and @long_passes == @passes.filter(pass => pass.span.length() >= exchange_time)
}

pub type Policy = nearest_to_running_out | fewest_chances

// A chance is a pass with room for an exchange before the upload is due.
spec fn Need.is_chance(self, pass: Pass, exchange_time: ExchangeTime) -> Bool {
  start = max(pass.span.start, @window.start)
  pass.span.end - start >= exchange_time
    and @window.end - start >= exchange_time
    and @due - start >= exchange_time
}

// Rule 4: whether this need has a better right to a scarce antenna than the other.
pub spec fn Need.is_more_urgent(
  self,
  other: Need,
  policy: Policy,
  exchange_time: ExchangeTime,
) -> Bool {
  if (@due == never_due) != (other.due == never_due) { return other.due == never_due }
  match policy {
    :nearest_to_running_out => @due < other.due
    :fewest_chances => @passes.count(pass => @is_chance(pass, exchange_time))
      < other.passes.count(pass => other.is_chance(pass, exchange_time))
  }
}

pub fn Need.chances(self, exchange_time: ExchangeTime) -> Size {
  proved require @has_passes_listed(exchange_time)
  claim result == @passes.count(pass => @is_chance(pass, exchange_time))

  // There may be thousands, so only those that start before the window are looked at one by one.
  end = min(@due, @window.end)
  if end - @window.start < exchange_time { return 0 }
  prove start_in_order(@long_passes)
  begun = @long_passes.find_where(pass => pass.span.start >= @window.start) else @long_passes.size
  in_time = @long_passes.partition_point(pass => end - pass.span.start >= exchange_time)
  prove @passes.count(pass => @is_chance(pass, exchange_time))
    == @long_passes.count(pass => @is_chance(pass, exchange_time))
  prove @long_passes[begun..in_time].count(pass => @is_chance(pass, exchange_time))
    == in_time - begun
  prove @long_passes[in_time..].count(pass => @is_chance(pass, exchange_time)) == 0
  with_room = @long_passes[..begun].count(pass => pass.span.end - @window.start >= exchange_time)
  prove @long_passes[..begun].count(pass => @is_chance(pass, exchange_time)) == with_room
  with_room + in_time - begun
}

// `need` is a position in the list of needs.
pub data Standing { need: Size, due: Moment, chances: Size }

pub fn standings_of(needs: [Need], exchange_time: ExchangeTime) -> List<Standing> {
  proved require every need in needs { need.has_passes_listed(exchange_time) }

  List.filled_by(needs.size, at => {
    Standing { need: at, due: needs[at].due, chances: needs[at].chances(exchange_time) }
  })
}

spec fn may_precede(a: Standing, b: Standing, policy: Policy) -> Bool {
  if (a.due == never_due) != (b.due == never_due) { return b.due == never_due }
  match policy {
    :nearest_to_running_out => a.due < b.due or (a.due == b.due and a.chances <= b.chances)
    :fewest_chances => a.chances < b.chances or (a.chances == b.chances and a.due <= b.due)
  }
}

// Puts the most urgent first, and those that add no cover last. A full tie stays in the order
// given.
pub fn rank(standings: [Standing], policy: Policy) -> List<Standing> {
  claim is_permutation(result, standings)
  claim every later in 0..result.size {
    every earlier in 0..later { may_precede(result[earlier], result[later], policy) }
  }

  match policy {
    :nearest_to_running_out => standings.sorted_by(standing => (standing.due, standing.chances))
    :fewest_chances => standings.sorted_by(standing => {
      (standing.due == never_due, standing.chances, standing.due)
    })
  }
}
