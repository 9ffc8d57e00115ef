import ./helpers { at }

fn two_blocks() -> Transfer { Transfer(7, "abcde", 3) }

fn activating() -> Transfer {
  var transfer = two_blocks()
  for index in 0..2 { transfer.hear(:stored(7, index)) }
  expect transfer.next_request() is :activate(_)
  transfer
}

test "each block is sent until it's confirmed, and then the schedule is activated" {
  var transfer = two_blocks()
  for index, text in ["abc", "de"] {
    expect transfer.exchanges_left() == 3 - index
    for _ in 0..2 {
      expect transfer.next_request() == :store(Block { upload: 7, index, bytes: text.bytes })
    }

    transfer.hear(:stored(7, index))
  }

  expect transfer.next_request()
    == :activate(Activation { upload: 7, block_count: 2, checksum: 0x8587_d865 })
  transfer.hear(:active(7, at(50)))
  expect transfer.stage == :active(at(50)) and transfer.exchanges_left() == 0
}

test "a reply to something else confirms nothing" {
  var transfer = two_blocks()
  transfer.hear(each(:stored(7, 1), :stored(8, 0), :active(7, at(0))))
  expect transfer.confirmed == 0 and transfer.stage == :sending
}

test "a reply to something else neither activates nor restarts an upload" {
  var transfer = activating()
  transfer.hear(each(:stored(7, 2), :active(8, at(0)), :refused(8)))
  expect transfer.confirmed == 2 and transfer.stage == :activating
}

test "a refused activation starts the upload again" {
  var transfer = activating()
  transfer.hear(:refused(7))
  expect transfer.next_request() is :store(Block { index: 0, .. })
}

fn partly_sent(upload: UploadId, contents: Contents, confirmed: Size) -> Transfer {
  var transfer = Transfer(upload, contents, 2)
  for index in 0..confirmed { transfer.hear(:stored(upload, index)) }
  transfer
}

fn patch_of(base: Transfer, contents: Contents) -> Transfer {
  var patch = Transfer(base.upload + 1, contents, 2)
  patch.reuse(base)
  patch
}

test "a patch reuses the blocks before its first that differs, even in length" {
  (text, reused, left) = each(
    ("aabbccd", 4, 1),
    ("aabbccdd", 3, 2),
    ("aabbccdde", 3, 3),
    ("aabbc", 2, 2),
    ("aabb", 2, 1),
    ("aabXccd", 1, 4),
    ("Xabbccd", 0, 5),
  )
  patch = patch_of(partly_sent(0, "aabbccd", 4), text.bytes)
  expect patch.confirmed == reused and patch.exchanges_left() == left
}

test "a shared block that isn't confirmed is sent" {
  confirmed = each(0..3)
  var patch = patch_of(partly_sent(0, "aabbcc", confirmed), "aabbcc")
  expect patch.next_request() is :store(block) and block.upload == 1 and block.index == confirmed
}

test "a patch of a patch names the version that each block was sent for" {
  var second = patch_of(partly_sent(0, "aabbcc", 3), "aaXXcc")
  second.hear(:stored(1, 1))
  var third = patch_of(second, "aaXX")
  expect third.next_request() is :activate(activation) and activation.reused == [0, 1]
}

test "a refused patch is sent whole, and its own patch gives up what it had reused" {
  var second = patch_of(partly_sent(0, "aabb", 2), "aabb")
  var third = patch_of(second, "aabb")
  expect second.next_request() is :activate(_) and third.confirmed == 2
  second.hear(:refused(1))
  third.reuse(second)
  expect second.confirmed == 0 and third.confirmed == 0

  second.hear(:stored(1, 0))
  third.reuse(second)
  expect third.reused == [1]
}
