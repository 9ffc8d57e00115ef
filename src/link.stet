// The radio between an antenna and a satellite.
import ./dish { Slot }
import ./transfer { Reply, Request }

pub port Link {
  exchange(slot: Slot, request: Request) within 5s -> replied(Reply) | silent
}

// Returns none if no reply came, in which case the satellite may still have acted on the request.
pub fn exchange(slot: Slot, request: Request) -> Reply? {
  match Link.exchange(slot, request) {
    :replied(reply) => reply
    :silent | :timed_out | :canceled | :malformed | :cut_short(_) => none
  }
}
