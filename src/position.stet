// Everything that's on the board, what a push does to it, and what it scores.
//
// Nothing here records an owner. Whatever stands on a cell belongs to the bank that the cell is on,
// so moving the river is all that it takes to transfer a farm or a lake.
import ./banks { Bank }
import ./hex { Cell }
import ./river { River }

// A shorter stretch than this was only a corner, and silts up when the river leaves it.
const min_oxbow_size = 3

pub table Terrain | points: u8 {
  land            | 1
  silt            | 1
  farm            | 2
  lake            | 3
}

// `features` has the cells that aren't plain land.
pub type Position { pub readonly river: River, features: Map<Cell, Terrain> }
  // Nothing is hidden, so two positions that look the same are equal.
  claim every cell, terrain in @features { terrain != :land and not @river.covers(cell) }

// It's the same for both players if you turn the board around.
pub fn opening() -> Position {
  course = hex.cells("m1 n2 m3 l4 j4 h4 g5 h6 i7 k7 m7 o7 q7 r8 s9 r10 p10 n10 m11 l12 m13")
  farms = hex.cells("k3 p8 q9 i5 j6 o11")
  Position(
    river.along(course) else panic("the opening's river is sound"),
    Map.of(farms, cell => (cell, Terrain.farm)),
  )
}

// The river washes away whatever it covers.
pub fn Position.new(take river: River, take features: Map<Cell, Terrain>) -> Position {
  features.retain((cell, terrain) => terrain != :land and not river.covers(cell))
  Position { river, features }
}

// Both of these are none for a cell of the river.
pub fn Position.bank_of(self, cell: Cell) -> Bank? { banks.bank_of(@river, cell) }

pub fn Position.terrain_at(self, cell: Cell) -> Terrain? {
  if @river.covers(cell) { none } else { @features.get(cell) else Terrain.land }
}

// ## Pushing

// A push, and the position that it leads to.
pub data Push { bend: Cell, eroded: [Cell; 3], oxbows: List<List<Cell>>, after: Position }

pub fn Position.pushed(self, bend: Cell) -> Push {
  // The river decides whether a push can be made, and where the water goes.
  claim succeeds == @river.can_push(bend)
  claim if succeeds {
    @river.pushed(bend) returns moved
      and result.bend == bend
      and result.eroded == moved.eroded
      and result.after.river == moved.river
  }

  shift = @river.pushed(bend)
  var features = copy @features
  for cell, terrain in @features {
    if terrain is :silt { features[cell] = :farm }
  }

  features[bend] = :silt
  for stretch in shift.bypassed {
    for cell in stretch {
      features[cell] = if is_oxbow(stretch) { :lake } else { :silt }
    }
  }

  Push {
    bend,
    eroded: shift.eroded,
    oxbows: shift.bypassed.filter(stretch => is_oxbow(stretch)),
    after: Position(shift.river, features),
  }
}

fn is_oxbow(stretch: [Cell]) -> Bool { stretch.size >= min_oxbow_size }

// Returns the farms that `bank` has now, on cells that were the other bank's before.
pub fn Position.farms_won(self, bank: Bank, since: Position) -> List<Cell> {
  @holdings(bank, :farm).filter(cell => since.bank_of(cell) == bank.opposite())
}

// ## Scoring

pub fn Position.holdings(self, bank: Bank, terrain: Terrain) -> List<Cell> {
  hex.all_cells.filter(cell => @terrain_at(cell) == terrain and @bank_of(cell) == bank)
}

pub fn Position.score(self, bank: Bank) -> Int {
  hex.all_cells.sum(cell => @points_for(bank, cell))
}

fn Position.points_for(self, bank: Bank, cell: Cell) -> u8 {
  if @bank_of(cell) == bank { @points_at(cell) } else { 0 }
}

fn Position.points_at(self, cell: Cell) -> u8 { @terrain_at(cell)?.points else 0 }

// **Scored once.** Between them, the players have exactly the points that are on the board.
pub proof fn no_point_is_lost_or_shared(position: Position) {
  claim position.score(:west) + position.score(:east)
    == hex.all_cells.sum(cell => position.points_at(cell))

  each_cell_scores_once(position, hex.all_cells)
}

proof fn each_cell_scores_once(position: Position, cells: [Cell]) {
  claim cells.sum(cell => position.points_for(:west, cell))
      + cells.sum(cell => position.points_for(:east, cell))
    == cells.sum(cell => position.points_at(cell))

  if not cells.is_empty() { each_cell_scores_once(position, cells[..cells.size - 1]) }
}
