// Says who should have had each antenna. It follows README.md and NOTES.md a second at a time, and
// knows only the scenario and the replies that were heard. It calls none of the code that it
// judges.
import ./audit { Transmission }
import ./planner_model { Plan, Waiting, after_every_date, is_covered }
import ./replanning { Thresholds }
import ./scenario { Pass, Scenario }
import ./spans { Span }
import ./timetable { Booking }

type Model {
  given: Scenario,
  now: Moment,
  past: List<Transmission> = [],       // The exchanges that have ended.
  latest: Map<Size, Booking> = Map(),  // The booking that each antenna last took up.
  behind: Set<Size> = Set(),           // The antennas that have wasted an exchange of this plan.
  on_hand: Set<Size> = Set(),          // The uploads that have arrived.
  withdrawn: Set<Size> = Set(),
  plan: Plan = Plan {},
  has_lost_a_pass: Bool = false,
  thresholds: Thresholds,
  over: List<Booking> = [],           // What has left `latest` since the last whole plan.
  on_time: Int = 0,                   // How many uploads that plan had due and on time.
  late: Map<Size, Duration> = Map(),  // By how much the last plan, whole or not, had each late.
  unsettled: Set<Size> = Set(),       // What that plan had late, never due or on a lost pass.
  to_redo: Set<Size> = Set(),         // What calls for a partial plan at this second.
}

// For a patch, returns the upload that it names and how many leading blocks they share.
pub fn sharing(given: Scenario, id: Size) -> (Size, Int)? {
  if not given.uploads[id].is_patch { return none }
  base = try given.uploads.find_where(upload => upload.replaced_by == id)
  (older, newer) = (given.uploads[base].contents, given.uploads[id].contents)
  if older == newer { return (base, newer.size.ceil_div(given.link.block_bytes)) }
  var same_bytes = 0
  while older.get(same_bytes) == newer.get(same_bytes) { same_bytes += 1 }
  (base, same_bytes / given.link.block_bytes)
}

fn Model.exchanges_if_whole(self, upload: Size) -> Int {
  @given.uploads[upload].contents.size.ceil_div(@given.link.block_bytes) + 1
}

// How many of a patch's shared blocks are confirmed, or on their way over a pass that isn't lost.
fn Model.reused(self, upload: Size) -> Int {
  if not @on_hand.has(upload) { return 0 }
  (base, count) = sharing(@given, upload) else return 0
  on_their_way = @latest.count((_, booking) => {
    booking.upload == base and @now < booking.span.end and not @is_lost(booking.pass)
  })

  min(count, @exchanges_if_whole(base) - @exchanges_left(base) + on_their_way)
}

fn Model.exchanges_left(self, upload: Size) -> Int {
  whole = @exchanges_if_whole(upload)
  var left = whole - @reused(upload)
  for sent in @past {
    if sent.upload() != upload { continue }
    match sent.reply else continue {
      :stored(_, _) | :active(_, _) => left -= 1
      :refused(_) => left = whole
    }
  }

  left
}

fn Model.is_lost(self, pass: Pass) -> Bool {
  var silences = 0
  for sent in @past {
    if sent.pass == pass {
      silences = if sent.reply is none { silences + 1 } else { 0 }
      if silences > 0 and sent.span.end + @given.link.exchange_time > pass.span.end { return true }
    }
  }

  silences >= @given.link.tries
}

fn Model.arrives_at(self, id: Size, moment: Moment) -> Bool {
  start = @given.period.start
  moment == max(start, @given.uploads[id].ready else start) and moment < @given.period.end
}

// Takes in the uploads that arrive now, and returns whether there were any.
fn Model.receive(edit self) -> Bool {
  before = @on_hand.size
  for id in 0..@given.uploads.size {
    if @arrives_at(id, @now) { @on_hand.add(id) }
  }

  for id in 0..@given.uploads.size {
    if @given.uploads[id].replaced_by is some(revision) and @on_hand.has(revision) { @withdraw(id) }
  }

  @on_hand.size > before
}

// Takes away each of the upload's booked exchanges that hasn't begun.
fn Model.withdraw(edit self, id: Size) {
  @withdrawn.add(id)
  for antenna in @latest.keys() {
    edit booking = @latest[antenna]
    while booking.upload == id and booking.span.end - @given.link.exchange_time >= @now {
      booking.span.end -= @given.link.exchange_time
    }
  }
}

fn Model.may_send(self, id: Size) -> Bool { @on_hand.has(id) and not @withdrawn.has(id) }

// Returns the satellite's uploads that are active, or those that are still to be sent.
fn Model.uploads(self, satellite: Size, are_active: Bool) -> List<Size> {
  var found = List<Size>()
  for id, upload in @given.uploads {
    if not are_active and not @may_send(id) { continue }
    if upload.satellite == satellite and (@exchanges_left(id) == 0) == are_active { found.push(id) }
  }

  found
}

fn Model.active_covers(self, satellite: Size) -> List<Span> {
  @uploads(satellite, are_active: true).map(id => @given.uploads[id].covers)
}

fn Model.due(self, id: Size) -> Moment {
  upload = @given.uploads[id]
  covers = @active_covers(upload.satellite)
  start = max(upload.covers.start, @given.satellites[upload.satellite].covered_until)
  var due = max(start, @now)
  while is_covered(covers, due) { due += 1s }
  while due > start and not is_covered(covers, due - 1s) { due -= 1s }
  if due < upload.covers.end { due } else { after_every_date }
}

// `from` is when the upload's booking that's under way ends, or else now.
fn Model.waiting(self, id: Size, from: Moment) -> Waiting {
  upload = @given.uploads[id]
  under_way = (from - @now).seconds().ceil_div(@given.link.exchange_time.seconds())
  passes = @given.passes.filter(pass => pass.satellite == upload.satellite and not @is_lost(pass))
  Waiting {
    upload: id,
    exchanges: @exchanges_left(id) - under_way,
    passes: passes.sorted_by(pass => pass.span.start),
    from,
    until: upload.covers.end - 1us,
    due: @due(id),
    covered: @active_covers(upload.satellite),
  }
}

// Returns the uploads that need booking, in the order that rule 4 gives them.
fn Model.queue(self) -> List<Waiting> {
  var queue = List<Waiting>()
  for id in 0..@given.uploads.size {
    if not @may_send(id) { continue }
    under_way = @latest.values().first_where(booking => {
      booking.upload == id and @now < booking.span.end and not @is_lost(booking.pass)
    })

    waiting = @waiting(id, under_way?.span.end else @now)
    if waiting.exchanges > 0 and waiting.from < waiting.until { queue.push(waiting) }
  }

  if @has_lost_a_pass {
    queue.sorted_by(waiting => {
      (waiting.due == after_every_date, waiting.chances(@given), waiting.due, waiting.upload)
    })
  } else {
    queue.sorted_by(waiting => (waiting.due, waiting.chances(@given), waiting.upload))
  }
}

fn Model.replan(edit self) {
  @over = []
  @book(Set.of(List.filled_by(@given.uploads.size, id => Size(id))))
  @on_time =
    @queue().count(waiting => waiting.due != after_every_date and not @late.has(waiting.upload))
}

fn Model.replan_in_part(edit self) {
  was_late = copy @late
  @book(@to_redo.union(@unsettled))
  if @late.any((id, lateness) => lateness > (was_late.get(id) else 0s)) { @replan() }
}

fn Model.book(edit self, ids: Set<Size>) {
  @behind.retain(antenna => not ids.has(@latest[antenna].upload))
  others = (@plan.kept + @plan.made).filter(
    booking => @now <= booking.span.start and not ids.has(booking.upload)
  )
  @plan = Plan { kept: @over + @latest.values() + others }
  queue = @queue().filter(waiting => ids.has(waiting.upload))
  @plan.book_all(@given, queue)
  @note_unsettled(queue)
  var unprobed = @given.passes.filter(pass => @is_lost(pass))
  for waiting in queue {
    satellite = @given.uploads[waiting.upload].satellite
    while unprobed.find_where(pass => pass.satellite == satellite) is some(at) {
      @book_probe(unprobed.remove(at))
    }
  }
}

fn Model.note_unsettled(edit self, queue: [Waiting]) {
  (@to_redo, @unsettled, @late) = (Set(), Set(), Map())
  for waiting in queue {
    (lateness, is_due) = (@plan.lateness(waiting), waiting.due != after_every_date)
    if is_due and lateness == 0s { continue }
    @unsettled.add(waiting.upload)
    if is_due { @late[waiting.upload] = lateness }
  }

  for pass in @given.passes {
    if @now < pass.span.end and @is_lost(pass) {
      @unsettled.extend(@uploads(pass.satellite, are_active: false))
    }
  }
}

// How many of the upload's exchanges are planned to end after now and by `moment`, probes aside.
fn Model.planned_by(self, upload: Size, moment: Moment) -> Int {
  var count = 0
  for booking in @plan.kept + @plan.made {
    if booking.upload != upload or @is_lost(booking.pass) { continue }
    var end = booking.span.start
    while end < booking.span.end {
      end += @given.link.exchange_time
      if @now < end <= moment { count += 1 }
    }
  }

  count
}

fn Model.book_probe(edit self, pass: Pass) {
  if @latest.get(pass.antenna) is some(latest) and latest.pass == pass and @now < latest.span.end {
    return
  }

  probes = @uploads(pass.satellite, are_active: false)
    .filter_map(id => @plan.first_room(@given, @waiting(id, @now), pass, @now))
    .filter(probe => @planned_by(probe.upload, probe.span.start) < @exchanges_left(probe.upload))
  if probes.min_by(probe => @due(probe.upload)) is some(probe) { @plan.made.push(probe) }
}

// Returns the booking on which the antenna should begin an exchange now.
fn Model.begin(edit self, antenna: Size) -> Booking? {
  for next in @plan.kept + @plan.made {
    if next.pass.antenna != antenna or next.span.start != @now { continue }
    if @latest.get(antenna) is some(previous) { @over.push(previous) }
    @latest[antenna] = next
  }

  latest = try @latest.get(antenna)
  is_between_exchanges = (@now - latest.span.start) % @given.link.exchange_time == 0s
  if @now < latest.span.end and is_between_exchanges { latest } else { none }
}

// Takes in an exchange that ends now, and returns whether it calls for a whole plan.
fn Model.hear(edit self, sent: Transmission) -> Bool {
  (id, antenna) = (sent.upload(), sent.pass.antenna)
  (was_lost, was_left) = (@is_lost(sent.pass), @exchanges_left(id))
  @past.push(sent)
  (is_lost, left) = (@is_lost(sent.pass), @exchanges_left(id))
  if was_lost and is_lost { @book_probe(sent.pass) }
  if not is_lost and left >= was_left { @behind.add(antenna) }

  edit booking = @latest[antenna]
  if is_lost {
    booking.span.end = @now
    @has_lost_a_pass = true
  }

  fell_short = @behind.has(antenna) and booking.span.end == @now
  if was_lost != is_lost { return true }

  has_backlog =
    @on_time > @thresholds.in_all and @on_time > @thresholds.per_late_upload * @late.size
  if fell_short {
    for other, upload in @given.uploads {
      if upload.satellite == sent.pass.satellite { @to_redo.add(other) }
    }

    return not has_backlog or @on_time <= @thresholds.per_satellite * @given.satellites.size
  }

  if left > 0 { return false }
  covers = @given.uploads[id].covers
  overlapping = @uploads(sent.pass.satellite, are_active: false).filter(other => {
    @given.uploads[other].covers.start < covers.end
      and covers.start < @given.uploads[other].covers.end
  })

  @to_redo.extend(overlapping)
  not has_backlog and not overlapping.is_empty()
}

// Expects each antenna to have served the right upload on the right pass at every second, and to
// have stood idle only when it should.
pub fn expect_right_choices(given: Scenario, traffic: [Transmission], thresholds: Thresholds) {
  by_start = Map.of(traffic, sent => ((sent.span.start, sent.pass.antenna), sent))
  var model = Model { given, now: given.period.start, thresholds }
  while model.now <= given.period.end {
    var needs_plan = false
    for antenna in 0..given.antennas.size {
      ended = by_start.get((model.now - given.link.exchange_time, antenna)) else continue
      if model.hear(ended) { needs_plan = true }
    }

    if model.receive() or needs_plan { model.replan() }
    if not model.to_redo.is_empty() { model.replan_in_part() }
    for antenna in 0..given.antennas.size {
      deserved = model.begin(antenna).map(booking => (model.now, booking.pass, booking.upload))
      got = by_start.get((model.now, antenna)).map(sent => (model.now, sent.pass, sent.upload()))
      expect got == deserved
    }

    model.now += 1s
  }
}
