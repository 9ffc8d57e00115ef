import ./helpers { at, span }

const wren = Pass { id: 0, satellite: 0, antenna: 0, span: span(100, 200) }
const lark = Pass { id: 1, satellite: 1, antenna: 0, span: span(100, 300) }

test "an exchange may end with its pass, but not after it" {
  var dish = Dish(0, 30s)
  expect dish.begin(wren, at(99), 10s) is none
  expect dish.begin(wren, at(191), 10s) is none
  expect dish.begin(wren, at(190), 10s)?.span == span(190, 200)
}

test "an antenna takes its whole turn before it serves another satellite" {
  var dish = Dish(0, 30s)
  expect dish.begin(wren, at(100), 10s) is not none
  expect dish.begin(lark, at(each(100, 110, 139)), 10s) is none
  expect dish.begin(lark, at(140), 10s) is not none
}

test "exchanges on one pass make one contact, until a pause that's longer than a turn" {
  var dish = Dish(0, 30s)
  for second in [100, 110, 125, 170] { expect dish.begin(wren, at(second), 10s) is not none }
  expect dish.begin(wren, at(179), 10s) is none
  expect dish.contacts.map(contact => contact.span) == [span(100, 135), span(170, 180)]
}

test "a pass over another antenna is refused" {
  var dish = Dish(1, 30s)
  expect dish.begin(wren, at(100), 10s) is none
}
