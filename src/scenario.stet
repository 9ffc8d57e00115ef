// What a run is given: the fleet, the antennas, the passes and the schedules to upload.
import ./spans { Span, is_in_any }

// Each id is a position in one of the Scenario's lists.
pub type AntennaId = Size
pub type SatelliteId = Size
pub type PassId = Size
pub type UploadId = Size

pub type Count = Int where it >= 1
pub type TurnTime = Duration where it >= 0s
pub type ExchangeTime = Duration where it > 0s

pub data Scenario {
  period: Span,
  link: LinkSettings,
  antennas: List<Antenna>,
  satellites: List<Satellite>,
  passes: List<Pass>,
  uploads: List<Upload>,
}

// An exchange is one request and the wait for its reply. A pass is lost once `tries` exchanges in a
// row have gone unanswered.
pub data LinkSettings { block_bytes: Count, exchange_time: ExchangeTime, tries: Count }

pub data Antenna { name: Text, turn_time: TurnTime }

// `covered_until` is when the schedule that it has now ends.
pub data Satellite { name: Text, covered_until: Moment }

pub data Pass { id: PassId, satellite: SatelliteId, antenna: AntennaId, span: Span }

pub data Upload { name: Text, satellite: SatelliteId, covers: Span, contents: List<u8> }

// Whether a satellite that has only the `active` schedules from `start` on next runs out at `due`.
// If it has run out by `now`, that's when its present gap began.
pub spec fn runs_out_at(due: Moment, start: Moment, active: [Span], now: Moment) -> Bool {
  (due == start or (due > start and any cover in active { cover.end == due }))
    and (every moment: Moment {
      if max(start, now) <= moment < due { is_in_any(active, moment) }
    })
    and (every moment: Moment {
      if due <= moment <= max(due, now) { not is_in_any(active, moment) }
    })
}

// Returns when the satellite would run out without this schedule, if it has been given others that
// cover the times in `active`. A gap that's over by `now`, or before the schedule starts, doesn't
// count.
pub fn Scenario.due(self, id: UploadId, now: Moment, active: [Span] = []) -> Moment {
  require id < @uploads.size and @uploads[id].satellite < @satellites.size
  claim runs_out_at(
    result,
    max(@uploads[id].covers.start, @satellites[@uploads[id].satellite].covered_until),
    active,
    now,
  )

  upload = @uploads[id]
  start = max(upload.covers.start, @satellites[upload.satellite].covered_until)
  in_order = active.sorted_by(cover => cover.start)
  var due = start
  for at, cover in in_order {
    invariant due == start or (due > start and any done in active { done.end == due })
    invariant every moment: Moment {
      if max(start, now) <= moment < due { is_in_any(active, moment) }
    }

    invariant every done in in_order[..at] { done.end <= due }

    if cover.start > max(due, now) { break }
    due = max(due, cover.end)
  }

  due
}
