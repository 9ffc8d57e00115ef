// The ground's side of one upload. It sends each block until the satellite confirms it, and then
// asks for the schedule to be activated. Every request is safe to repeat, since a silence doesn't
// say whether the request or its reply was lost.
//
// A patch starts with the blocks that it reuses already confirmed. Its activation tells the
// satellite where it has them.
import crc
import ./scenario { Contents, Count, UploadId }

pub type Request = store(Block) | activate(Activation)

pub data Block { upload: UploadId, index: Size, bytes: List<u8> }

// For each of a patch's leading blocks, the earlier version that it was sent and confirmed for.
pub type Sources = List<UploadId>

// No other module can make one of these.
pub type Activation {
  pub readonly upload: UploadId,
  pub readonly block_count: Size,
  pub readonly reused: Sources = [],
  pub readonly checksum: u32,
}

pub spec fn upload_of(request: Request) -> UploadId {
  match request {
    :store(block) => block.upload
    :activate(activation) => activation.upload
  }
}

pub type Reply =
  | stored(upload: UploadId, index: Size)
  | active(upload: UploadId, since: Moment)
  | refused(upload: UploadId)  // The satellite's copy is incomplete or damaged.

// While it's `activating`, the satellite may have activated the schedule, but hasn't said so.
pub type Stage = sending | activating | active(since: Moment)

pub type Transfer {
  pub readonly upload: UploadId,
  pub readonly blocks: List<List<u8>>,
  checksum: u32,
  pub readonly reused: Sources = [],
  pub readonly confirmed: Size = 0,
  pub readonly stage: Stage = :sending,
  pub readonly heard: ProofOnly<List<Reply>> = proof_only([]),
}
  claim @blocks.size > 0
  claim every method { @upload == old @upload and @blocks == old @blocks }
  claim @reused.size <= @confirmed <= @blocks.size
  claim every index in 0..@confirmed { @was_confirmed(index) }
  claim @stage is :sending or @confirmed == @blocks.size
  // A schedule counts as active only on the satellite's word, and then for good.
  claim if @stage is :active(since) { @heard.has(:active(@upload, since)) }
  claim every method { old @stage is not :active(_) or @stage == old @stage }

spec fn Transfer.source(self, index: Int) -> UploadId { @reused.get(index) else @upload }

pub spec fn Transfer.was_confirmed(self, index: Int) -> Bool {
  any reply in @heard {
    reply is :stored(upload, stored) and upload == @source(index) and stored == index
  }
}

// Whether its blocks, in order, are exactly this upload's contents.
pub spec fn Transfer.carries(self, upload: Int, contents: [u8]) -> Bool {
  @upload == upload and @blocks.flat_map(block => block) == contents
}

// Whether each block that it reuses is, byte for byte, the one that was sent for its source.
pub spec fn Transfer.matches_sources(self, transfers: [Transfer]) -> Bool {
  every index, source in @reused {
    transfers.get(source) is some(sent) and sent.blocks.get(index) == @blocks.get(index)
  }
}

// Whether this is the request that's called for: the first block that isn't confirmed, or else the
// activation of them all.
pub spec fn Transfer.calls_for(self, request: Request) -> Bool {
  match request {
    :store(block) => block.upload == @upload
      and block.index == @confirmed
      and @blocks.get(block.index) == block.bytes
    :activate(activation) => activation.upload == @upload
      and activation.block_count == @blocks.size
      and activation.reused == @reused
      and every index in 0..@blocks.size { @was_confirmed(index) }
  }
}

pub fn Transfer.new(upload: UploadId, contents: Contents, block_bytes: Count) -> Transfer {
  claim result.carries(upload, contents)
  claim every block in result.blocks { 1 <= block.size <= block_bytes }
  claim result.heard.size == 0 and result.reused.size == 0

  Transfer {
    upload,
    blocks: contents.chunks(block_bytes).map(block => copy block),
    checksum: crc.crc32(0, contents),
  }
}

// Brings a patch up to date with `base`, the upload that it names. It reuses the leading blocks
// that they share, but only as far as the satellite has confirmed them.
pub fn Transfer.reuse(edit self, base: Transfer) {
  require @stage is :sending and @confirmed == @reused.size

  // Each block that it takes on is the same in both, and is confirmed for the base.
  claim @confirmed == @reused.size and @confirmed <= base.confirmed
  claim every index, source in @reused {
    if index < old @confirmed {
      source == (old @reused)[index]
    } else {
      source == base.source(index) and @blocks[index] == base.blocks[index]
    }
  }

  // It stops only at one that isn't.
  claim @confirmed == base.confirmed or @blocks.get(@confirmed) != base.blocks[@confirmed]

  @heard = proof_only(@heard + base.heard)
  @reused.truncate(base.confirmed)  // The satellite may have refused its copy of the base.
  for index in @reused.size..base.confirmed {
    if @blocks.get(index) != base.blocks[index] { break }
    @reused.push(base.reused.get(index) else base.upload)
  }

  @confirmed = @reused.size
}

// Whether a patch will reuse the block that `base` is sending, once that's confirmed.
pub fn Transfer.shares_next_block(self, base: Transfer) -> Bool {
  next = base.blocks.get(base.confirmed) else return false
  @confirmed == base.confirmed and @blocks.get(@confirmed) == next
}

// How many more exchanges it takes if none is lost: one for each block, and one to activate.
pub fn Transfer.exchanges_left(self) -> Size {
  if @stage is :active(_) { 0 } else { @blocks.size - @confirmed + 1 }
}

// Returns the request to send now.
pub fn Transfer.next_request(edit self) -> Request {
  require @stage is not :active(_)
  claim (result is :activate(_)) == (@confirmed == @blocks.size)
  claim @calls_for(result)
  claim (result is :activate(_)) == (@stage is :activating)
  claim @reused == old @reused
  claim @heard == old @heard and @blocks == old @blocks and @confirmed == old @confirmed

  if @confirmed < @blocks.size {
    return :store(Block { upload: @upload, index: @confirmed, bytes: @blocks[@confirmed] })
  }

  @stage = :activating
  :activate(Activation {
    upload: @upload,
    block_count: @blocks.size,
    reused: @reused,
    checksum: @checksum,
  })
}

// Takes in a reply. One that doesn't answer the latest request changes nothing.
pub fn Transfer.hear(edit self, reply: Reply) {
  claim @heard == old @heard + [reply] and @blocks == old @blocks
  claim @reused == old @reused or @reused.size == 0

  // Each block takes a confirmation of its own, and after a refusal each takes a new one.
  claim (@confirmed > old @confirmed)
    == (reply == :stored(@upload, old @confirmed) and old @confirmed < @blocks.size)
  claim @confirmed <= old @confirmed + 1
  claim if reply == :refused(@upload) and old @stage is :activating { @confirmed == 0 }

  // Nothing else undoes a confirmation, and the satellite's word on an activation is believed.
  claim reply == :refused(@upload) or @confirmed >= old @confirmed
  claim if old @stage is :activating and reply is :active(upload, since) and upload == @upload {
    @stage == :active(since)
  }

  @heard = proof_only(@heard + [reply])
  match reply {
    :stored(upload, index) => if upload == @upload
        and index == @confirmed
        and index < @blocks.size {
      @confirmed += 1
    }
    :active(upload, since) => if upload == @upload and @stage is :activating {
      @stage = :active(since)
    }
    :refused(upload) => if upload == @upload and @stage is :activating {
      @stage = :sending
      @reused.clear()
      @confirmed = 0
    }
  }
}
