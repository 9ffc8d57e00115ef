import ./helpers { add_satellite, at, ground }

fn two_passes() -> Track {
  var given = ground()
  add_satellite(edit given, "wren", 500, [(0, 0, 100), (0, 200, 300)])
  Track(given.passes, at(0), given.link)
}

test "a pass is lost by silences in a row, and regained by one reply" {
  var track = two_passes()
  (first, second) = (track.all[0], track.all[1])
  expect not track.note_silence(first, at(10)) and not track.note_reply(first, at(20))
  expect not track.note_silence(first, at(30)) and track.note_silence(first, at(40))
  expect track.is_lost(first) and not track.is_lost(second)
  expect track.ahead.passes == [second] and track.ahead.lost_passes == [first]

  expect track.note_reply(first, at(50)) and not track.is_lost(first)
  expect track.ahead.passes == [first, second] and track.ahead.lost_passes == []
}

test "one silence loses a pass only if there's no room for another exchange" {
  (second, is_lost) = each((90, false), (91, true))
  var track = two_passes()
  expect track.note_silence(track.all[0], at(second)) == is_lost
}
