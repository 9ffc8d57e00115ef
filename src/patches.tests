// Whole runs in which revisions are sent as patches.
import random
import ./fleet { Direction }
import ./helpers { add_patch, add_satellite, at, ground, outage, span }
import ./rehearsal { Run, run }
import ./report { Report }
import ./scenario { Scenario }
import ./worlds { SmallWorld, rewritten }

// Wren has these passes, and an upload whose blocks are a, b, c and d.
fn wren_with(passes: [(Size, Int, Int)]) -> Scenario {
  var given = ground()
  add_satellite(edit given, "wren", 500, passes)
  given.uploads[0].contents = "abcd".bytes
  given
}

// Returns the blocks that were sent for the upload, with a ! for each request to activate it.
fn sent_for(done: Run, upload: Size) -> Text {
  requests = done.traffic.filter(sent => sent.upload() == upload).map(sent => sent.request)
  requests
    .map(request => if request is :store(block) { block.bytes.utf8_lossy() } else { "!" })
    .join("")
}

test "a patch is sent from its first changed block" {
  (instructions, sent) = each(("abcd", "!"), ("abcX", "X!"), ("aXcd", "Xcd!"), ("abcde", "e!"))
  var given = wren_with([(0, 0, 300)])
  add_patch(edit given, 0, "v2", 100, instructions)
  done = run(given)
  expect sent_for(done, 1) == sent and Report(done.mission).is_success
  expect done.fleet.instructions(0, 1) == instructions.bytes
}

test "a patch sends the shared blocks that its satellite was never sent" {
  (ready, sent) = each((0, "abcX!"), (10, "bcX!"), (20, "cX!"), (30, "X!"))
  var given = wren_with([(0, 0, 300)])
  add_patch(edit given, 0, "v2", ready, "abcX")
  done = run(given)
  expect sent_for(done, 1) == sent and done.fleet.active_since(0, 1) == at(50)
}

test "a shared block that's on its way is reused, and the plan counts on it" {
  var given = wren_with([(0, 0, 30), (1, 30, 50)])
  add_satellite(edit given, "lark", 600, [(1, 27, 100)])
  add_patch(edit given, 0, "v2", 25, "abcX")
  done = run(given)
  expect sent_for(done, 2) == "X!" and done.contacts() == "wren 0-30, wren 30-50, lark 70-100"
}

test "a shared block on its way is sent again if unconfirmed, though the satellite may have it" {
  var given = wren_with([(0, 0, 300)])
  add_patch(edit given, 0, "v2", 25, "abcX")
  done = run(given, outage(20, 30, antenna: 0, loses: each(Direction.all)))
  expect sent_for(done, 1) == "cX!" and done.fleet.active_since(0, 1) == at(60)
}

test "a shared block on its way is passed down a chain only as far as each patch shares it" {
  (middle, sent) = each(("abcY", "X!"), ("abYY", "cX!"), ("aYcX", "bcX!"))
  var given = wren_with([(0, 0, 300)])
  add_patch(edit given, 0, "v2", each(22, 25), middle)
  add_patch(edit given, 1, "v3", 25, "abcX")
  expect sent_for(run(given), 2) == sent
}

test "a patch reuses a block that gets through on a lost pass" {
  var given = wren_with([(0, 0, 300)])
  add_patch(edit given, 0, "v2", 45, "abcX")
  expect sent_for(run(given, outage(20, 40, antenna: 0)), 1) == "X!"
  expect sent_for(run(given, outage(20, 50, antenna: 0)), 1) == "cX!"
}

test "a lost pass isn't probed for a patch that a block on its way will let finish" {
  var given = wren_with([(0, 0, 300), (1, 20, 70)])
  add_patch(edit given, 0, "v2", 45, "abcX")
  expect run(given, outage(0, 300, antenna: 0)).contacts() == "wren 0-20, wren 20-70"
}

test "a patch doesn't look past a whole revision that was never sent" {
  var given = wren_with([(0, 0, 50), (0, 200, 300)])
  add_patch(edit given, 0, "v2", 100, "abcd")
  add_patch(edit given, 1, "v3", 150, "abcX")
  expect sent_for(run(given), 2) == "X!"

  given.uploads[1].is_patch = false
  expect sent_for(run(given), 2) == "abcX!"
}

test "the report counts the blocks that a patch reuses, once it has arrived" {
  (ready, confirmed) = each((0, 0), (15, 2), (1999, 4), (2000, 0))
  var given = wren_with([(0, 0, 50)])
  add_patch(edit given, 0, "v2", ready, "abcdef")
  expect Report(run(given).mission).text.contains("not activated: {confirmed} of 6 blocks")
}

test "the rules hold when chains of patches arrive during exchanges" (
  world: SmallWorld,
  seed: u32,
) {
  set_time_limit(120s)
  var given = world.scenario(), rng = random.new(seed)
  var done = run(given, world.faults())
  for _ in 0..4 {
    unrevised = done.traffic.filter(sent => given.uploads[sent.upload()].replaced_by is none)
    under_way = rng.choice(unrevised) else break
    var base = under_way.upload(), ready = under_way.span.start.seconds()
    for _ in 0..=rng.below(3) {
      ready += rng.below(2)
      add_patch(edit given, base, "p{given.uploads.size}", ready, "?")
      patch = given.uploads.size - 1
      given.uploads[patch].contents = rewritten(given.uploads[base].contents, edit rng)
      base = patch
    }

    done = run(given, world.faults())
    expect not done.traffic.any(sent => sent.reply is some(:refused(_)))
  }
}
