// What a run is given: the fleet, the antennas, the passes and the schedules to upload.
import ./spans { Span, gaps }

// Each id is a position in one of the Scenario's lists.
pub type AntennaId = Size
pub type SatelliteId = Size
pub type PassId = Size
pub type UploadId = Size

pub type Count = Int where it >= 1
pub type TurnTime = Duration where it >= 0s
pub type ExchangeTime = Duration where it > 0s

pub data Scenario {
  period: Span,
  link: LinkSettings,
  antennas: List<Antenna>,
  satellites: List<Satellite>,
  passes: List<Pass>,
  uploads: List<Upload>,
}

// An exchange is one request and the wait for its reply. A pass is lost once `tries` exchanges in a
// row have gone unanswered.
pub data LinkSettings { block_bytes: Count, exchange_time: ExchangeTime, tries: Count }

pub data Antenna { name: Text, turn_time: TurnTime }

// `covered_until` is when the schedule that it has now ends.
pub data Satellite { name: Text, covered_until: Moment }

pub data Pass { id: PassId, satellite: SatelliteId, antenna: AntennaId, span: Span }

pub data Upload { name: Text, satellite: SatelliteId, covers: Span, contents: List<u8> }

// Returns when the satellite would run out without this schedule, if it has been given others that
// cover the times in `active`.
pub fn Scenario.due(self, id: UploadId, active: [Span] = []) -> Moment {
  upload = @uploads[id]
  start = max(upload.covers.start, @satellites[upload.satellite].covered_until)
  wanted = Span.between(start, upload.covers.end) else return start
  gaps(wanted, active).first()?.start else wanted.end
}
