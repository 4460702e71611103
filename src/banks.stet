// Which side of the river each cell is on.
//
// Walk to a cell from the board's western edge, along the line between its row and the next. The
// bank changes each time you cross the river. Unlike a flood fill from the edges, this also places
// the pockets that the river closes off against the rim of the board.
import ./hex { Cell }
import ./river { River, is_unbroken }

pub table Bank | title: Str {
  west         | "West"
  east         | "East"
}

pub fn Bank.opposite(self) -> Bank {
  if self is :west { :east } else { :west }
}

pub fn bank_of(river: River, cell: Cell) -> Bank? {
  // **One bank.** Every cell that isn't river is on a bank, and the river is on neither.
  claim (result is none) == river.covers(cell)
  claim if result is some(bank) { (bank is :east) == is_east(river.course, cell) }

  if river.covers(cell) { return none }

  course = river.course
  var has_crossed = false
  for at in 1..course.size {
    invariant has_crossed == crosses_oddly(course[..at], cell)

    if crosses_walk(course[at - 1], course[at], cell) { has_crossed = not has_crossed }
  }

  // A walk along the last row also crosses the river where it runs out to sea.
  if has_crossed != is_due_west(course[course.size - 1], cell) { :east } else { :west }
}

// Whether the river's step between two cells crosses the walk to `goal`.
fn crosses_walk(from: Cell, to: Cell, goal: Cell) -> Bool {
  from.row != to.row and is_due_west(if from.row < to.row { from } else { to }, goal)
}

fn is_due_west(cell: Cell, of: Cell) -> Bool { cell.row == of.row and cell.column < of.column }

// ## Why those are the river's two sides

// **No way round.** Dry cells that touch are on the same bank.
pub proof fn only_the_river_divides(river: River, a: Cell, b: Cell) {
  require a.touches(b) and not river.covers(a) and not river.covers(b)
  claim bank_of(river, a) == bank_of(river, b)

  if a.row <= b.row {
    neighbors_agree(river.course, a, b)
  } else {
    neighbors_agree(river.course, b, a)
  }
}

// So no walk gets from one bank to the other with dry feet.
pub proof fn a_dry_walk_keeps_its_bank(river: River, walk: [Cell], at: Int) {
  require is_unbroken(walk) and 0 <= at < walk.size
  require every cell in walk { not river.covers(cell) }
  claim bank_of(river, walk[at]) == bank_of(river, walk[0])

  if at > 0 {
    a_dry_walk_keeps_its_bank(river, walk, at - 1)
    only_the_river_divides(river, walk[at - 1], walk[at])
  }
}

// **Opposite sides.** The first cell of a row is never East's, and the last is never West's.
pub proof fn each_bank_keeps_its_edge(river: River, cell: Cell) {
  claim if hex.cell_at(cell.column - 2, cell.row) is none { bank_of(river, cell) != :east }
  claim if hex.cell_at(cell.column + 2, cell.row) is none { bank_of(river, cell) != :west }

  if not river.covers(cell) { crossings_at_edges(river.course, cell) }
}

// **Own rim.** Each bank has its half of the rim, even where the river closes off a pocket.
pub proof fn each_bank_keeps_its_rim(water: River, cell: Cell) {
  require cell.is_on_rim() and not water.covers(cell)
  claim bank_of(water, cell)
    == if cell.column < river.source.column { Bank.west } else { Bank.east }

  crossings_at_edges(water.course, cell)
  crossings_at_ends(water.course, cell)
}

spec fn is_east(course: [Cell], cell: Cell) -> Bool {
  crosses_oddly(course, cell) != is_due_west(river.mouth, cell)
}

spec fn crosses_oddly(path: [Cell], goal: Cell) -> Bool {
  if path.size < 2 { return false }
  end = path.size - 1
  crosses_oddly(path[..end], goal) != crosses_walk(path[end - 1], path[end], goal)
}

spec fn passes_by(path: [Cell], cell: Cell) -> Bool {
  path.size >= 1
    and path[0] == river.source
    and not path.has(cell)
    and every i in 1..path.size { path[i - 1].touches(path[i]) }
}

// The walks to two neighbors are crossed equally often, unless the path ends between those walks.
proof fn neighbors_agree(path: [Cell], upper: Cell, lower: Cell) {
  require passes_by(path, upper) and passes_by(path, lower)
  require upper.touches(lower) and upper.row <= lower.row
  claim (crosses_oddly(path, upper) != crosses_oddly(path, lower))
    == (upper.row < lower.row and is_due_west(path[path.size - 1], lower))

  if path.size > 1 { neighbors_agree(path[..path.size - 1], upper, lower) }
}

// Nothing crosses the walk to a row's first cell, and whatever gets south crosses that to its last.
proof fn crossings_at_edges(path: [Cell], cell: Cell) {
  require passes_by(path, cell)
  claim if hex.cell_at(cell.column - 2, cell.row) is none { not crosses_oddly(path, cell) }
  claim if hex.cell_at(cell.column + 2, cell.row) is none {
    crosses_oddly(path, cell) == (path[path.size - 1].row > cell.row)
  }

  if path.size > 1 { crossings_at_edges(path[..path.size - 1], cell) }
}

// A path crosses the walk to a cell of the first row to get past it, and never one to the last row.
proof fn crossings_at_ends(path: [Cell], cell: Cell) {
  require passes_by(path, cell)
  claim if cell.row == 0 {
    crosses_oddly(path, cell)
      == (is_due_west(path[0], cell) != is_due_west(path[path.size - 1], cell))
  }

  claim if cell.row == hex.rows - 1 { not crosses_oddly(path, cell) }

  if path.size > 1 { crossings_at_ends(path[..path.size - 1], cell) }
}
