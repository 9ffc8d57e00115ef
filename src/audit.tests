// Checks the spec's rules against a recording of the radio traffic. It's written from the spec, and
// calls none of the code that it judges.
import ./mission_model { expect_right_choices, sharing }
import ./replanning { Thresholds }
import ./scenario { Pass, Scenario }
import ./spans { Span }
import ./transfer { Reply, Request }

pub data Transmission { pass: Pass, span: Span, request: Request, reply: Reply? }

pub fn Transmission.upload(self) -> Size {
  match @request {
    :store(block) => block.upload
    :activate(request) => request.upload
  }
}

pub fn expect_rules_hold(
  given: Scenario,
  traffic: [Transmission],
  thresholds: Thresholds = Thresholds {},
) {
  in_order = traffic.sorted_by(sent => sent.span.start)
  for position, sent in in_order {
    expect given.passes.has(sent.pass)
    expect sent.span.end - sent.span.start == given.link.exchange_time
    expect sent.pass.span.start <= sent.span.start and sent.span.end <= sent.pass.span.end
    for earlier in in_order[..position] { expect_apart(given, earlier, sent) }

    id = sent.upload()
    expect given.uploads[id].satellite == sent.pass.satellite
    expect sent.span.end < given.uploads[id].covers.end
    if given.uploads[id].ready is some(ready) { expect ready <= sent.span.start }
    if given.uploads[id].replaced_by is some(revision) {
      expect sent.span.start < (given.uploads[revision].ready else given.period.start)
    }

    if sent.request is :activate(_) {
      finished = in_order.filter(earlier => earlier.span.end <= sent.span.start)
      expect confirmed_bytes(given, id, finished) == given.uploads[id].contents
    }
  }

  expect_right_choices(given, traffic, thresholds)
}

fn expect_apart(given: Scenario, earlier: Transmission, later: Transmission) {
  pause = later.span.start - earlier.span.end
  if earlier.pass.satellite == later.pass.satellite { expect pause >= 0s }
  if earlier.pass.antenna == later.pass.antenna and earlier.pass != later.pass {
    expect pause >= given.antennas[later.pass.antenna].turn_time
  }
}

fn confirmed_bytes(given: Scenario, upload: Size, traffic: [Transmission]) -> List<u8> {
  blocks = confirmed_blocks(given, upload, traffic)
  blocks.entry_list().sorted_by(entry => entry.key).flat_map(entry => entry.value)
}

fn confirmed_blocks(given: Scenario, upload: Size, traffic: [Transmission]) -> Map<Size, List<u8>> {
  var blocks = Map<Size, List<u8>>()
  if sharing(given, upload) is some((base, count)) {
    blocks = confirmed_blocks(given, base, traffic)
    blocks.retain((index, _) => index < count)
  }

  for sent in traffic {
    if sent.request is :store(block) and sent.reply == :stored(upload, block.index) {
      blocks[block.index] = block.bytes
    }
  }

  blocks
}
