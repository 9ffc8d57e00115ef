import ./helpers { at }

fn two_blocks() -> Transfer { Transfer(7, "abcde", 3) }

fn activating() -> Transfer {
  var transfer = two_blocks()
  for index in 0..2 { transfer.hear(:stored(7, index)) }
  expect transfer.next_request() is :activate(_)
  transfer
}

test "each block is sent until it's confirmed, and then the schedule is activated" {
  var transfer = two_blocks()
  for index, text in ["abc", "de"] {
    expect transfer.exchanges_left() == 3 - index
    for _ in 0..2 {
      expect transfer.next_request() == :store(Block { upload: 7, index, bytes: text.bytes })
    }

    transfer.hear(:stored(7, index))
  }

  expect transfer.next_request()
    == :activate(Activation { upload: 7, block_count: 2, checksum: 0x8587_d865 })
  transfer.hear(:active(7, at(50)))
  expect transfer.stage == :active(at(50)) and transfer.exchanges_left() == 0
}

test "a reply to something else confirms nothing" {
  var transfer = two_blocks()
  transfer.hear(each(:stored(7, 1), :stored(8, 0), :active(7, at(0))))
  expect transfer.confirmed == 0 and transfer.stage == :sending
}

test "a reply to something else neither activates nor restarts an upload" {
  var transfer = activating()
  transfer.hear(each(:stored(7, 2), :active(8, at(0)), :refused(8)))
  expect transfer.confirmed == 2 and transfer.stage == :activating
}

test "a refused activation starts the upload again" {
  var transfer = activating()
  transfer.hear(:refused(7))
  expect transfer.next_request() is :store(Block { index: 0, .. })
}
