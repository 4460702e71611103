// Everything that's on the board, what a push does to it, and what it scores.
//
// Nothing here records an owner. Whatever stands on a cell belongs to the bank that the cell is on,
// so moving the river is all that it takes to transfer a farm or a lake.
import ./banks { Bank }
import ./hex { Cell }
import ./river { River }

// A shorter stretch than this was only a corner, and silts up when the river leaves it.
const min_oxbow_size = 3

pub table Terrain | points: u8 {
  land            | 1
  silt            | 1
  farm            | 2
  lake            | 3
}

// `features` has the cells that aren't plain land.
pub type Position { pub readonly river: River, features: Map<Cell, Terrain> }
  // Nothing is hidden, so two positions that look the same are equal.
  claim every cell, terrain in @features { terrain != :land and not @river.covers(cell) }

// It's the same for both players if you turn the board around.
pub fn opening() -> Position {
  course = hex.cells("m1 n2 m3 l4 j4 h4 g5 h6 i7 k7 m7 o7 q7 r8 s9 r10 p10 n10 m11 l12 m13")
  farms = hex.cells("k3 p8 q9 i5 j6 o11")
  Position(
    river.along(course) else panic("the opening's river is sound"),
    Map.of(farms, cell => (cell, Terrain.farm)),
  )
}

// The river washes away whatever it covers.
pub fn Position.new(take river: River, take features: Map<Cell, Terrain>) -> Position {
  claim result.river == river
  claim every cell: Cell {
    river.covers(cell) or result.terrain_at(cell) == ((old features).get(cell) else Terrain.land)
  }

  features.retain((cell, terrain) => terrain != :land and not river.covers(cell))
  Position { river, features }
}

// Both of these are none for a cell of the river.
pub fn Position.bank_of(self, cell: Cell) -> Bank? { banks.bank_of(@river, cell) }

pub fn Position.terrain_at(self, cell: Cell) -> Terrain? {
  if @river.covers(cell) { none } else { @features.get(cell) else Terrain.land }
}

// ## Pushing

// A push, and the position that it leads to.
pub data Push { bend: Cell, eroded: [Cell; 3], oxbows: List<List<Cell>>, after: Position }

pub fn Position.pushed(self, bend: Cell) -> Push {
  // The river decides whether a push can be made, and where the water goes.
  claim succeeds == @river.can_push(bend)
  claim if succeeds {
    @river.pushed(bend) returns moved
      and result.bend == bend
      and result.eroded == moved.eroded
      and result.after.river == moved.river
      and result.oxbows == moved.bypassed.filter(stretch => stretch.size >= 3)
  }

  // **Left behind.** A cell that the water has left is lake if it's in an oxbow, and otherwise
  // silt.
  claim if succeeds {
    every cell: Cell {
      if (@river.covers(cell) or result.eroded.has(cell)) and not result.after.river.covers(cell) {
        result.after.terrain_at(cell)
          == if river.is_in_any(result.oxbows, cell) { Terrain.lake } else { Terrain.silt }
      }
    }
  }

  claim if succeeds { result.after.terrain_at(bend) == :silt }

  // **Left alone.** Any other cell keeps what it had, except that silt becomes a farm.
  claim if succeeds {
    every cell: Cell {
      if @terrain_at(cell) is some(was) and not result.eroded.has(cell) {
        result.after.terrain_at(cell) == if was is :silt { Terrain.farm } else { was }
      }
    }
  }

  shift = @river.pushed(bend)
  var features = ripened(@features)
  features[bend] = :silt
  abandon(edit features, shift.bypassed)
  Push {
    bend,
    eroded: shift.eroded,
    oxbows: shift.bypassed.filter(stretch => is_oxbow(stretch)),
    after: Position(shift.river, features),
  }
}

fn ripened(features: Map<Cell, Terrain>) -> Map<Cell, Terrain> {
  claim every cell: Cell {
    result.get(cell)
      == if features.get(cell) == :silt { some(Terrain.farm) } else { features.get(cell) }
  }

  var ripe = copy features
  for cell, terrain in features {
    invariant every other: Cell {
      ripe.get(other)
        == if features.get(other) == :silt and not _rest.has(other) {
          some(Terrain.farm)
        } else {
          features.get(other)
        }
    }

    if terrain is :silt { ripe[cell] = :farm }
  }

  ripe
}

fn abandon(edit features: Map<Cell, Terrain>, stretches: [List<Cell>]) {
  proved require river.are_separate_stretches(stretches)
  claim every stretch in stretches {
    every cell in stretch {
      features.get(cell) == if stretch.size >= 3 { Terrain.lake } else { Terrain.silt }
    }
  }

  claim every cell: Cell {
    river.is_in_any(stretches, cell) or features.get(cell) == (old features).get(cell)
  }

  for stretch in stretches {
    cover(edit features, stretch, if is_oxbow(stretch) { :lake } else { :silt })
  }
}

fn cover(edit features: Map<Cell, Terrain>, cells: [Cell], terrain: Terrain) {
  claim every cell: Cell {
    features.get(cell) == if cells.has(cell) { some(terrain) } else { (old features).get(cell) }
  }

  for cell in cells { features[cell] = terrain }
}

fn is_oxbow(stretch: [Cell]) -> Bool { stretch.size >= min_oxbow_size }

// **One owner.** All of a new oxbow is lake, and on the same bank, so the news can name its owner.
pub proof fn an_oxbow_has_one_owner(before: Position, bend: Cell, oxbow: [Cell], at: Int) {
  require before.pushed(bend) returns push and push.oxbows.has(oxbow) and 0 <= at < oxbow.size
  claim before.pushed(bend).after.terrain_at(oxbow[at]) == :lake
  claim before.pushed(bend).after.bank_of(oxbow[at]) == before.pushed(bend).after.bank_of(oxbow[0])

  spec push = before.pushed(bend)
  prove before.river.pushed(bend).bypassed.has(oxbow)
  banks.a_dry_walk_keeps_its_bank(push.after.river, oxbow, at)
}

// Returns the farms that `bank` has now, on cells that were the other bank's before.
pub fn Position.farms_won(self, bank: Bank, since: Position) -> List<Cell> {
  claim every cell: Cell {
    result.has(cell)
      == (@has_on(bank, :farm, cell) and since.bank_of(cell) is some(owner) and owner != bank)
  }

  @holdings(bank, :farm).filter(cell => since.bank_of(cell) == bank.opposite())
}

// Returns the cells of lake that the push didn't erode, and that have passed to `bank`.
pub fn Push.lakes_won(self, bank: Bank, since: Position) -> List<Cell> {
  claim every cell: Cell {
    result.has(cell)
      == (since.has_on(bank.opposite(), :lake, cell)
        and not @eroded.has(cell)
        and @after.has_on(bank, :lake, cell))
  }

  @after.holdings(bank, :lake).filter(cell => {
    since.terrain_at(cell) == :lake
      and since.bank_of(cell) == bank.opposite()
      and not @eroded.has(cell)
  })
}

// **Accounted for.** A farm or a lake is eroded, stays its owner's, or is listed as the other's.
pub proof fn no_farm_or_lake_slips_away(before: Position, bend: Cell, owner: Bank, cell: Cell) {
  require before.pushed(bend) returns push and not push.eroded.has(cell)

  spec push = before.pushed(bend)
  claim if before.has_on(owner, :farm, cell) {
    push.after.has_on(owner, :farm, cell)
      != push.after.farms_won(owner.opposite(), before).has(cell)
  }

  claim if before.has_on(owner, :lake, cell) {
    push.after.has_on(owner, :lake, cell) != push.lakes_won(owner.opposite(), before).has(cell)
  }
}

// ## Scoring

pub spec fn Position.has_on(self, bank: Bank, terrain: Terrain, cell: Cell) -> Bool {
  @terrain_at(cell) == terrain and banks.bank_of(@river, cell) == bank
}

spec fn Position.number_of(self, bank: Bank, terrain: Terrain, cells: [Cell]) -> Int {
  cells.count(cell => @has_on(bank, terrain, cell))
}

// What the rules say that a bank's share of `cells` is worth.
pub spec fn Position.worth(self, bank: Bank, cells: [Cell]) -> Int {
  @number_of(bank, :land, cells)
    + @number_of(bank, :silt, cells)
    + 2 * @number_of(bank, :farm, cells)
    + 3 * @number_of(bank, :lake, cells)
}

pub fn Position.holdings(self, bank: Bank, terrain: Terrain) -> List<Cell> {
  claim every cell: Cell { result.has(cell) == @has_on(bank, terrain, cell) }
  claim result.size == @number_of(bank, terrain, hex.all_cells)

  prove every cell: Cell { hex.all_cells.has(cell) } by { hex.each_cell_is_listed_once(cell) }
  hex.all_cells.filter(cell => @terrain_at(cell) == terrain and @bank_of(cell) == bank)
}

pub fn Position.score(self, bank: Bank) -> Int {
  // **Its own points.** A bank scores for what's on its side now, and for nothing else.
  claim result == @worth(bank, hex.all_cells)

  proof points_add_up_to_worth(self, bank, hex.all_cells)
  hex.all_cells.sum(cell => @points_for(bank, cell))
}

// How many points `bank` is ahead by. It's negative if `bank` is behind.
pub fn Position.lead(self, bank: Bank) -> Int { @score(bank) - @score(bank.opposite()) }

fn Position.points_for(self, bank: Bank, cell: Cell) -> u8 {
  if @bank_of(cell) == bank { @points_at(cell) } else { 0 }
}

fn Position.points_at(self, cell: Cell) -> u8 { @terrain_at(cell)?.points else 0 }

// **Scored once.** Between them, the players have exactly the points that are on the board.
pub proof fn no_point_is_lost_or_shared(position: Position) {
  claim position.score(:west) + position.score(:east)
    == hex.all_cells.sum(cell => position.points_at(cell))

  each_cell_scores_once(position, hex.all_cells)
}

proof fn each_cell_scores_once(position: Position, cells: [Cell]) {
  claim cells.sum(cell => position.points_for(:west, cell))
      + cells.sum(cell => position.points_for(:east, cell))
    == cells.sum(cell => position.points_at(cell))

  if not cells.is_empty() { each_cell_scores_once(position, cells[..cells.size - 1]) }
}

proof fn points_add_up_to_worth(position: Position, bank: Bank, cells: [Cell]) {
  claim cells.sum(cell => position.points_for(bank, cell)) == position.worth(bank, cells)

  if not cells.is_empty() {
    points_add_up_to_worth(position, bank, cells[..cells.size - 1])
  }
}
