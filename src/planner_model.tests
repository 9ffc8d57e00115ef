// A slow, plain planner that follows README.md and NOTES.md. It keeps its bookings in one list and
// tries each second in turn, so all its times have to be whole seconds. It calls none of the code
// that it judges.
import ./scenario { Pass, Scenario }
import ./spans { Span }
import ./timetable { Booking }

const longer_than_any_delay = Duration.from_seconds(1_000_000_000_000)
pub const after_every_date = Moment.from_seconds(500_000_000_000)

// An upload that's waiting for `exchanges` more exchanges, from `from` to `until`.
pub data Waiting {
  upload: Size,
  exchanges: Int,
  passes: List<Pass>,
  from: Moment,
  until: Moment,
  due: Moment,
  covered: List<Span>,  // The times of its satellite's active schedules.
}

pub fn Waiting.chances(self, given: Scenario) -> Int {
  @passes.count(pass => {
    end = max(pass.span.start, @from) + given.link.exchange_time
    end <= pass.span.end and end <= @due and end <= @until
  })
}

// How far apart two spans are, which is negative if they overlap.
fn distance(a: Span, b: Span) -> Duration { max(a.start - b.end, b.start - a.end) }

// `kept` has the bookings from before this plan, which it can't move.
pub data Plan { kept: List<Booking> = [], made: List<Booking> = [] }

fn Plan.has_room(self, given: Scenario, waiting: Waiting, pass: Pass, wanted: Span) -> Bool {
  wanted.end <= min(pass.span.end, waiting.until)
    and not @kept.any(other => clashes(given, other, pass, wanted))
    and not @made.any(other => clashes(given, other, pass, wanted))
}

fn clashes(given: Scenario, other: Booking, pass: Pass, wanted: Span) -> Bool {
  if other.pass.antenna == pass.antenna and other.pass != pass {
    return distance(other.span, wanted) < given.antennas[pass.antenna].turn_time
  }

  other.pass.satellite == pass.satellite and distance(other.span, wanted) < 0s
}

// Returns the first room for so many exchanges in a row on this pass, at `from` or later.
pub fn Plan.first_room(
  self,
  given: Scenario,
  waiting: Waiting,
  pass: Pass,
  from: Moment,
  exchanges: Int = 1,
) -> Booking? {
  var start = max(from, pass.span.start)
  while start < pass.span.end {
    span = Span { start, end: start + given.link.exchange_time * exchanges }
    if @has_room(given, waiting, pass, span) {
      return Booking { pass, span, upload: waiting.upload }
    }

    start += 1s
  }

  none
}

// Takes the earliest exchange, and stays on its pass while there's room. It books all or nothing.
fn Plan.book_earliest(edit self, given: Scenario, waiting: Waiting) {
  var tried = copy self, from = waiting.from
  for done in 0..waiting.exchanges {
    next = Span { start: from, end: from + given.link.exchange_time }
    last = tried.made.size - 1
    if done > 0 and tried.has_room(given, waiting, tried.made[last].pass, next) {
      tried.made[last].span.end = next.end
    } else {
      firsts = waiting.passes.filter_map(pass => tried.first_room(given, waiting, pass, from))
      tried.made.push(firsts.min_by(first => first.span.start) else return)
    }

    from = tried.made[tried.made.size - 1].span.end
  }

  self = tried
}

fn Plan.book(edit self, given: Scenario, waiting: Waiting) {
  var unbroken = copy self
  @book_earliest(given, waiting)
  if @lateness(waiting) == 0s { return }
  stretches = waiting.passes.filter_map(pass => {
    unbroken.first_room(given, waiting, pass, waiting.from, waiting.exchanges)
  })

  unbroken.made.push(stretches.min_by(stretch => stretch.span.start) else return)
  if unbroken.lateness(waiting) < @lateness(waiting) { self = unbroken }
}

pub fn Plan.lateness(self, waiting: Waiting) -> Duration {
  ends = @made.filter(booking => booking.upload == waiting.upload).map(booking => booking.span.end)
  if ends.max() is some(end) { max(end - waiting.due, 0s) } else { longer_than_any_delay }
}

fn Plan.gap(self, given: Scenario, waiting: Waiting) -> Duration {
  ends = @made.filter(booking => booking.upload == waiting.upload).map(booking => booking.span.end)
  end = ends.max() else given.uploads[waiting.upload].covers.end
  var gap = 0s, second = max(waiting.due, given.period.start)
  while second < min(end, given.period.end) {
    if not is_covered(waiting.covered, second) { gap += 1s }
    second += 1s
  }

  gap
}

pub fn is_covered(covers: [Span], moment: Moment) -> Bool {
  covers.any(cover => cover.start <= moment < cover.end)
}

// Returns the uploads that are in the way on the passes that start before this one's planned
// activation, or on all of them if it's unbooked. One that's in the way with a kept booking counts
// too, if it has another that can move.
fn Plan.rivals(self, given: Scenario, waiting: Waiting) -> List<Size> {
  own = @made.filter(booking => booking.upload == waiting.upload)
  var rivals = List<Size>()
  for pass in waiting.passes {
    if not own.is_empty() and own.all(booking => booking.span.end <= pass.span.start) { continue }
    (start, end) = (max(pass.span.start, waiting.from), min(pass.span.end, waiting.until))
    if start >= end { continue }
    in_the_way = (@kept + @made).filter(other => {
      other.upload != waiting.upload
        and @made.any(movable => movable.upload == other.upload)
        and other.pass.antenna == pass.antenna
        and distance(other.span, Span { start, end }) < given.antennas[pass.antenna].turn_time
    })

    for other in in_the_way.sorted_by(other => other.span.start) {
      rivals.push_unique(other.upload)
    }
  }

  rivals
}

// Books the uploads in `queue`, which has the most urgent first.
pub fn Plan.book_all(edit self, given: Scenario, queue: [Waiting]) {
  var refusals = 0
  due = queue.filter(waiting => waiting.due != after_every_date)
  @book_in_turn(given, due, edit refusals)
  while @choose_again(given, due) {}
  @book_in_turn(given, queue.filter(waiting => waiting.due == after_every_date), edit refusals)
}

// Returns whether any of the uploads gained.
fn Plan.choose_again(edit self, given: Scenario, queue: [Waiting]) -> Bool {
  var has_gained = false
  for waiting in queue {
    if @lateness(waiting) == 0s { continue }
    var again = Plan { kept: @kept, made: @made.filter(made => made.upload != waiting.upload) }
    again.book(given, waiting)
    if again.lateness(waiting) < @lateness(waiting) {
      self = again
      has_gained = true
    }
  }

  has_gained
}

// Each upload asks only others in the same queue to move.
pub fn Plan.book_in_turn(edit self, given: Scenario, queue: [Waiting], edit refusals: Int) {
  for waiting in queue {
    @book(given, waiting)
    if refusals >= 200 { continue }
    rivals =
      @rivals(given, waiting).filter_map(id => queue.first_where(other => other.upload == id))
    for rival in rivals.first_items(8) {
      if @lateness(waiting) == 0s { break }
      others = @made.filter(made => made.upload != rival.upload and made.upload != waiting.upload)
      var swapped = Plan { kept: @kept, made: others }
      swapped.book(given, waiting)
      swapped.book(given, rival)
      helps = swapped.lateness(waiting) < @lateness(waiting)
      is_free = swapped.lateness(rival) <= @lateness(rival)
      is_worth_it = @lateness(rival) > 0s
        and swapped.gap(given, waiting) + swapped.gap(given, rival)
          < @gap(given, waiting) + @gap(given, rival)
      if helps and (is_free or is_worth_it) { self = swapped } else { refusals += 1 }
    }
  }
}
