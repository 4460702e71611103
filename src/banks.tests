fn cells_on(bank: Bank, course: Str) -> List<Cell> {
  water = river.along(hex.cells(course)) else panic("that isn't a river")
  hex.all_cells.filter(cell => bank_of(water, cell) == bank)
}

test "the land inside a meander belongs to the bank that it joins" {
  meander = "m1 n2 m3 l4 j4 h4 g5 h6 i7 k7 m7 o7 q7 r8 s9 r10 p10 n10 m11 l12 m13"
  (west, east) = (cells_on(:west, meander), cells_on(:east, meander))
  expect west.size == 53 and east.size == 53
  expect hex.cells("k1 a7 q9 k13").all(cell => west.has(cell))
  expect hex.cells("o1 y7 i5 o13").all(cell => east.has(cell))
}

test "a river along the rim can leave a bank in pieces, or with nothing" {
  rim = "m1 o1 q1 s1 t2 u3 v4 w5 x6 y7 x8 w9 v10 u11 t12 s13 q13 o13 m13"
  expect cells_on(:east, rim).is_empty()

  pockets = "m1 o1 q1 r2 t2 u3 v4 w5 x6 w7 x8 w9 v10 u11 t12 s13 q13 o13 m13"
  expect cells_on(:east, pockets) == hex.cells("s1 y7")
}
