test "the board is a hexagon with seven cells on each side" {
  neighbor_counts = all_cells.map(cell => all_cells.count(other => cell.touches(other)))
  expect neighbor_counts.size == 127
  expect neighbor_counts.count(n => n == 3) == 6
  expect neighbor_counts.count(n => n == 4) == 30
  expect neighbor_counts.count(n => n == 6) == 91
}

test "the middle cell touches the six around it" {
  middle = Cell { column: 12, row: 6 }
  expect "{middle}" == "m7"
  expect all_cells.filter(cell => cell.touches(middle)) == cells("l6 n6 k7 o7 l8 n8")
}

test "every cell can be named, and nothing else can" {
  for cell in all_cells { expect parse_cell("{cell}") == cell }
  for name in ["", "m", "7", "m0", "m14", "m6", "a1", "z7", "m-1", "m7x", "é7"] {
    expect parse_cell(name) is none
  }
}
