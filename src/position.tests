fn after(bends: Str) -> Position {
  var position = opening()
  for bend in hex.cells(bends) { position = position.pushed(bend).after }
  position
}

fn Position.has(self, bank: Bank, terrain: Terrain, names: Str) -> Bool {
  Set.of(@holdings(bank, terrain)) == Set.of(hex.cells(names))
}

test "the opening is the same from either side" {
  position = opening()
  for cell in hex.all_cells {
    turned = Cell { column: hex.columns - 1 - cell.column, row: hex.rows - 1 - cell.row }
    expect position.terrain_at(turned) == position.terrain_at(cell)
    expect position.bank_of(turned) == position.bank_of(cell).map(bank => bank.opposite())
  }

  expect position.score(:west) == 56 and position.score(:east) == 56
}

test "a push erodes the outer bank, and leaves silt on the inner one" {
  position = after("s9")
  expect position.has(:west, :silt, "s9") and position.has(:east, :silt, "")
  expect position.score(:west) == 57 and position.score(:east) == 53
}

test "silt becomes a farm after the next push, unless that floods it" {
  expect after("s9 g5").has(:west, :farm, "k3 p8 q9 s9")
  expect after("s9 g5").has(:east, :silt, "g5")
  expect after("s9 r8").terrain_at(hex.cells("s9")[0]) == :lake
}

test "a farm that's eroded is gone" {
  position = after("n2 m3")
  expect position.river.covers(hex.cells("k3")[0])
  expect position.has(:west, :farm, "p8 q9") and position.has(:east, :farm, "i5 j6 o11")
}

test "a loop that's cut off becomes a lake, and the farms inside it change sides" {
  before = after("l4")
  push = before.pushed(hex.cells("m5")[0])
  expect push.oxbows.size == 1
  expect push.after.has(:west, :lake, "l6 k5 j4 h4 g5 h6 i7 k7 m7")
  expect push.after.farms_won(:west, since: before) == hex.cells("i5 j6")
  expect push.after.farms_won(:east, since: before).is_empty()
  expect push.after.has(:east, :farm, "o11")
}

test "a clipped corner is silt, and not a lake" {
  position = after("n2 o3")
  expect position.has(:west, :silt, "o3 m3")
  expect position.has(:west, :lake, "") and position.has(:east, :lake, "")
}
