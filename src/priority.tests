import ./helpers { add_satellite, at, ground, span }

test "a pass is no chance if it's over, too short or too late" {
  var given = ground()
  add_satellite(edit given, "wren", 500, [
    (0, 0, 109),
    (1, 0, 110),
    (0, 200, 209),
    (0, 490, 600),
    (1, 491, 600),
  ])
  need = Need {
    upload: 0,
    exchanges: 3,
    passes: given.passes,
    window: span(100, 999),
    due: at(500),
  }

  expect need.chances(10s) == 2
  expect Need { ..need, due: at(50) }.chances(10s) == 0
}

test "a full tie keeps its order" {
  tied = [2, 0, 1].map(need => Standing { need, due: at(5), chances: 1 })
  expect rank(tied, each(Policy.all)) == tied
}
