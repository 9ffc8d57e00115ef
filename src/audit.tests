// Checks the spec's rules against a recording of the radio traffic, and generates fleets to try
// them on. It's written from the spec, and calls none of the code that it judges.
import ./fleet { Direction, Faults, Outage }
import ./helpers { Second, SmallSpan, at, span }
import ./scenario { Antenna, LinkSettings, Pass, Satellite, Scenario, Upload }
import ./spans { Span }
import ./transfer { Reply, Request }

pub data Transmission { pass: Pass, span: Span, request: Request, reply: Reply? }

pub fn expect_rules_hold(given: Scenario, traffic: [Transmission]) {
  in_order = traffic.sorted_by(sent => sent.span.start)
  for position, sent in in_order {
    expect given.passes.has(sent.pass)
    expect sent.span.end - sent.span.start == given.link.exchange_time
    expect sent.pass.span.start <= sent.span.start and sent.span.end <= sent.pass.span.end
    for earlier in in_order[..position] { expect_apart(given, earlier, sent) }

    id = match sent.request {
      :store(block) => block.upload
      :activate(request) => request.upload
    }

    expect given.uploads[id].satellite == sent.pass.satellite
    expect sent.span.end < given.uploads[id].covers.end
    if sent.request is :activate(_) {
      finished = in_order.filter(earlier => earlier.span.end <= sent.span.start)
      expect confirmed_bytes(id, finished) == given.uploads[id].contents
    }
  }
}

fn expect_apart(given: Scenario, earlier: Transmission, later: Transmission) {
  pause = later.span.start - earlier.span.end
  if earlier.pass.satellite == later.pass.satellite { expect pause >= 0s }
  if earlier.pass.antenna == later.pass.antenna and earlier.pass != later.pass {
    expect pause >= given.antennas[later.pass.antenna].turn_time
  }
}

fn confirmed_bytes(upload: Size, traffic: [Transmission]) -> List<u8> {
  var blocks = Map<Size, List<u8>>()
  for sent in traffic {
    if sent.request is :store(block) and sent.reply == :stored(upload, block.index) {
      blocks[block.index] = block.bytes
    }
  }

  blocks.entry_list().sorted_by(entry => entry.key).flat_map(entry => entry.value)
}

pub type OfTwo = Size where it < 2
pub type OfThree = Size where it < 3
pub type Few = Size where it <= 6
pub data SmallPass { satellite: OfThree, antenna: OfTwo, time: SmallSpan }
pub data SmallUpload { satellite: OfThree, start: Second, length: Second, extra_bytes: Few }
pub data SmallOutage { antenna: OfTwo, time: SmallSpan, loses: Direction }

// Three satellites and two antennas, over a minute and a half.
pub data SmallWorld {
  turn_seconds: [Few; 2],
  covered_until: [Second; 3],
  passes: [SmallPass; 8],
  uploads: [SmallUpload; 4],
  outages: List<SmallOutage>,
  loss_percent: Second,
  seed: u8,
}

pub fn SmallWorld.scenario(self) -> Scenario {
  Scenario {
    period: span(0, 90),
    link: LinkSettings { block_bytes: 2, exchange_time: 2s, tries: 2 },
    antennas: List.filled_by(2, id => Antenna { name: "a{id}", turn_time: 1s * @turn_seconds[id] }),
    satellites: List.filled_by(3, id => Satellite {
      name: "s{id}",
      covered_until: at(@covered_until[id]),
    }),
    passes: List.filled_by(8, id => {
      pass = @passes[id]
      Pass { id, satellite: pass.satellite, antenna: pass.antenna, span: pass.time.span() }
    }),
    uploads: List.filled_by(4, id => {
      upload = @uploads[id]
      Upload {
        name: "u{id}",
        satellite: upload.satellite,
        covers: span(upload.start, upload.start + 20 + upload.length),
        contents: "{id}abcdef".bytes[..1 + upload.extra_bytes],
      }
    }),
  }
}

pub fn SmallWorld.faults(self) -> Faults {
  outages = @outages.map(outage => {
    Outage { span: outage.time.span(), antenna: outage.antenna, loses: outage.loses }
  })

  Faults { seed: @seed, loss_percent: @loss_percent, outages }
}
