// The simulated satellites, and the faults on the way to them. The ground knows nothing of these
// but what it hears over the Link.
import crc
import random
import ./dish { Slot }
import ./link { Link }
import ./scenario { AntennaId, SatelliteId, UploadId }
import ./spans { Span }
import ./transfer { Activation, Reply, Request, upload_of }

pub type Percent = Int where 0 <= it <= 100

// `loss_percent` is the chance of losing each request, and again of losing each reply.
pub data Faults { seed: Int = 0, loss_percent: Percent = 0, outages: List<Outage> = [] }

// An outage that names no antenna hits all of them, and likewise for the satellite.
pub data Outage {
  span: Span,
  antenna: AntennaId? = none,
  satellite: SatelliteId? = none,
  loses: Direction = :requests,
}

pub type Direction = requests | replies

fn Outage.hits(self, slot: Slot, direction: Direction) -> Bool {
  @loses == direction
    and (@antenna is none or @antenna == slot.pass.antenna)
    and (@satellite is none or @satellite == slot.pass.satellite)
    and @span.overlap(slot.span) is not none
}

type Spacecraft {
  // Each has its own generator, so a run doesn't depend on which antenna's task goes first.
  noise: random.Rng,
  blocks: Map<(UploadId, Size), List<u8>> = Map(),
  active_since: Map<UploadId, Moment> = Map(),
}

fn Spacecraft.has_whole_copy(self, activation: Activation) -> Bool {
  var checksum: u32 = 0
  for index in 0..activation.block_count {
    block = @blocks.get((activation.upload, index)) else return false
    checksum = crc.crc32(checksum, block)
  }

  checksum == activation.checksum
}

// A patch gets copies of its own, so that the version that's running is left as it is.
fn Spacecraft.copy_reused_blocks(edit self, activation: Activation) {
  for index, source in activation.reused {
    if @blocks.get((source, index)) is some(block) { @blocks[(activation.upload, index)] = block }
  }
}

fn Spacecraft.answer(edit self, request: Request, now: Moment) -> Reply {
  // Rule 11: a request for one upload leaves every other schedule on board as it was.
  claim every other: UploadId, index: Size {
    if other != upload_of(request) {
      @blocks.get((other, index)) == (old @blocks).get((other, index))
        and @active_since.get(other) == (old @active_since).get(other)
    }
  }

  match request {
    :store(block) => {
      @blocks[(block.upload, block.index)] = block.bytes
      :stored(block.upload, block.index)
    }
    :activate(activation) => {
      @copy_reused_blocks(activation)
      if not @has_whole_copy(activation) { return :refused(activation.upload) }
      :active(activation.upload, @active_since.get_or_insert(activation.upload, now))
    }
  }
}

pub type Fleet { faults: Faults, satellites: List<Spacecraft> }

pub fn Fleet.new(satellite_count: Size, faults: Faults) -> Fleet {
  satellites =
    List.filled_by(satellite_count, id => Spacecraft { noise: random.stream(faults.seed, id) })
  Fleet { faults, satellites }
}

pub fn Fleet.active_since(self, satellite: SatelliteId, upload: UploadId) -> Moment? {
  @satellites[satellite].active_since.get(upload)
}

// Returns the instructions that the satellite would follow for the upload.
pub fn Fleet.instructions(self, satellite: SatelliteId, upload: UploadId) -> List<u8> {
  var bytes = List<u8>(), index: Size = 0
  while @satellites[satellite].blocks.get((upload, index)) is some(block) {
    bytes.extend(block)
    index += 1
  }

  bytes
}

fn Fleet.loses(edit self, slot: Slot, direction: Direction) -> Bool {
  @faults.outages.any(outage => outage.hits(slot, direction))
    or @satellites[slot.pass.satellite].noise.below(100) < @faults.loss_percent
}

// A request takes effect at the end of its slot.
pub fn Fleet.exchange(edit self, slot: Slot, request: Request) -> Reply? {
  if @loses(slot, :requests) { return none }
  reply = @satellites[slot.pass.satellite].answer(request, slot.span.end)
  if @loses(slot, :replies) { none } else { reply }
}

pub shared type SimulatedLink { pub fleet: Fleet }

pub SimulatedLink is Link {
  fn exchange(edit self, slot: Slot, request: Request) -> Link.exchange {
    if @fleet.exchange(slot, request) is some(reply) { :replied(reply) } else { :silent }
  }
}
