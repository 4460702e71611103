const meander = "m1 n2 m3 l4 j4 h4 g5 h6 i7 k7 m7 o7 q7 r8 s9 r10 p10 n10 m11 l12 m13"

fn river(names: Str) -> River { along(hex.cells(names)) else panic("that isn't a river") }

fn cell(name: Str) -> Cell { hex.cells(name)[0] }

test "a river can't start or end elsewhere, jump, revisit a cell or touch itself" {
  for (good, bad) in [
    ("m1 n2", "o1 n2"),
    ("l12 m13", "l12 k13"),
    ("k7 m7", "k7"),
    ("k7 m7", "k7 m7 k7 m7"),
    ("k7 m7", "k7 l8 m7"),
  ] {
    expect along(hex.cells(meander.replace(good, bad))) is none
  }

  expect along([]) is none
}

test "a pushed bend flows around the outside of its cell" {
  shift = river(meander).pushed(cell("g5"))
  expect shift.eroded == hex.cells("f4 e5 f6")
  expect shift.river.course == hex.cells(meander.replace("g5", "f4 e5 f6"))
  expect shift.bypassed.is_empty()
}

test "a push can clip the corner beside it" {
  shift = river(meander.replace("n2", "o1 p2 o3")).pushed(cell("o3"))
  expect shift.river.course == hex.cells(meander.replace("n2 m3", "o1 p2 q3 p4 n4"))
  expect shift.bypassed == [hex.cells("m3")]
}

test "a loop is cut off when its neck closes" {
  narrow = river(meander).pushed(cell("l4")).river
  shift = narrow.pushed(cell("m5"))
  expect shift.eroded == hex.cells("o5 n6 l6")
  expect shift.river.course == hex.cells("m1 n2 m3 n4 o5 n6 o7 q7 r8 s9 r10 p10 n10 m11 l12 m13")
  expect shift.bypassed == [hex.cells("l6 k5 j4 h4 g5 h6 i7 k7 m7")]
}

test "only a bend with room outside it can be pushed" {
  expect river(meander).pushed(cell("a7")) fails :not_river
  expect river(meander).pushed(cell("m1")) fails :fixed_end
  expect river(meander).pushed(cell("m13")) fails :fixed_end
  expect river(meander).pushed(cell("m7")) fails :straight

  along_edge = river(meander).pushed(cell("n2")).river
  expect along_edge.pushed(cell("o1")) fails :off_board
}
