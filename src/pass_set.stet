// A set of a scenario's passes, which can quickly drop those that are near a given time.
import ./scenario { AntennaId, Pass, Scenario, TurnTime }
import ./spans { Span }

pub type PassSet {
  pub readonly given: ProofOnly<Scenario>,
  in_order: Frozen<List<Pass>>,  // All of the scenario's passes, by antenna and then by start.
  longest: Duration,
  is_member: List<Bool>,
}
  claim every id, pass in @given.passes { pass.id == id }
  claim @is_member.size == @given.passes.size
  claim every later in 0..@in_order.size {
    every earlier in 0..later { place_of(@in_order[earlier]) <= place_of(@in_order[later]) }
  }
  claim every pass in @given.passes { @in_order.has(pass) }
  claim every pass in @in_order { pass.span.length() <= @longest }

fn place_of(pass: Pass) -> (AntennaId, Moment) { (pass.antenna, pass.span.start) }

pub fn PassSet.new(given: Scenario) -> PassSet {
  require every id in 0..given.passes.size { given.passes[id].id == id }
  claim result.given == given and every pass in given.passes { not result.has(pass) }

  PassSet {
    given: proof_only(given),
    in_order: Frozen.of(given.passes.sorted_by(place_of)),
    longest: given.passes.map(pass => pass.span.length()).max() else 0s,
    is_member: List.filled(given.passes.size, false),
  }
}

pub fn PassSet.has(self, pass: Pass) -> Bool { @is_member.get(pass.id) == true }

pub fn PassSet.add(edit self, pass: Pass) {
  proved require @given.passes.has(pass)
  claim @given == old @given
  claim every other in @given.passes { @has(other) == ((old self).has(other) or other == pass) }

  @is_member[pass.id] = true
}

pub fn PassSet.emptied(self) -> PassSet {
  claim result.given == @given and every pass in @given.passes { not result.has(pass) }

  PassSet { ..self, is_member: List.filled(@is_member.size, false) }
}

// Removes the antenna's passes that come within a turn of `span`.
pub fn PassSet.remove_near(edit self, antenna: AntennaId, span: Span, turn_time: TurnTime) {
  claim @given == old @given
  claim every pass in @given.passes {
    if @has(pass) {
      (old self).has(pass) and (pass.antenna != antenna or pass.span.distance(span) >= turn_time)
    }
  }

  first = @in_order.partition_point(pass => {
    pass.antenna < antenna
      or (pass.antenna == antenna and span.start - pass.span.start - @longest >= turn_time)
  })

  for at in first..@in_order.size {
    invariant every id in 0..@is_member.size { (old @is_member)[id] or not @is_member[id] }
    invariant every done in @in_order[..at] {
      done.antenna != antenna
        or done.span.distance(span) >= turn_time
        or @is_member.get(done.id) != true
    }

    pass = @in_order[at]
    if pass.antenna != antenna or pass.span.start - span.end >= turn_time { break }
    if pass.span.distance(span) < turn_time { @is_member[pass.id] = false }
  }
}
