// Runs a mission, with a task for each antenna so that their exchanges go on at the same time.
//
// One more task owns the Mission. It hands out the exchanges and collects each reply when that
// exchange ends in mission time, so the outcome doesn't depend on the order that tasks run in.
import io
import queue { Queue }
import tasks
import ./link
import ./mission { Exchange, Mission }
import ./report
import ./scenario { AntennaId, Count }
import ./transfer { Reply }

shared port Mailboxes = AntennaQueues { orders, results }

type Result { reply: Reply? }

// An antenna has one exchange under way at most, so each queue needs room for only one item.
type AntennaQueues { order_queues: List<Queue<Exchange>>, result_queues: List<Queue<Result>> }

fn AntennaQueues.new(count: Size) -> AntennaQueues {
  AntennaQueues {
    order_queues: List.filled_by(count, _ => Queue<Exchange>.new(1)),
    result_queues: List.filled_by(count, _ => Queue<Result>.new(1)),
  }
}

fn AntennaQueues.orders(
  edit self,
  antenna: AntennaId,
  take request: queue.Request<Exchange>,
) -> queue.Response<Exchange> {
  @order_queues[antenna].handle(request)
}

fn AntennaQueues.results(
  edit self,
  antenna: AntennaId,
  take request: queue.Request<Result>,
) -> queue.Response<Result> {
  @result_queues[antenna].handle(request)
}

// `speed` is how many seconds of mission time pass in a real one. With none, nothing waits for it.
pub data Settings { is_quiet: Bool = false, speed: Count? = none }

// The run was canceled. The Mission has all that was confirmed until then.
pub data Interrupted {}

pub fn run(edit state: Mission, settings: Settings) {
  proved require state.has_heard_all()

  count = state.given.antennas.size
  with Mailboxes = AntennaQueues(count) {
    tasks.cancel_when(
      () => direct(edit state, settings),
      () => tasks.each_index(count, antenna => operate(antenna)),
    )
  }
}

fn direct(edit state: Mission, settings: Settings) {
  proved require state.has_heard_all()

  started = Clock.monotonic()
  loop {
    for exchange in state.begin_exchanges() {
      antenna = exchange.slot.pass.antenna
      if not queue.put(request => Mailboxes.orders(antenna, request), exchange) {
        fail Interrupted {}
      }
    }

    for event in state.take_events() {
      if not settings.is_quiet { io.print_error(report.log_line(state, event)) }
    }

    next = state.next_moment() else return
    if settings.speed is some(speed) {
      wait_until(started + (next - state.given.period.start) / speed)
    }

    state.advance(next, wait_for_reply)
  }
}

fn wait_until(time: MonotonicTime) {
  left = time - Clock.monotonic()
  if left > 0s and tasks.sleep(left) is not :woke { fail Interrupted {} }
}

fn wait_for_reply(antenna: AntennaId) -> Reply? {
  :ok(ended) = queue.pop<Result>(request => Mailboxes.results(antenna, request))
    else fail Interrupted {}
  ended.reply
}

// Carries out one antenna's exchanges, until it's canceled.
fn operate(antenna: AntennaId) {
  while queue.pop<Exchange>(request => Mailboxes.orders(antenna, request)) is :ok(exchange) {
    reply = link.exchange(exchange.slot, exchange.request)
    if not queue.put(request => Mailboxes.results(antenna, request), Result { reply }) { return }
  }
}
