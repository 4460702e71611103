// The river's course, and how pushing a bend changes it.
import ./hex { Cell }

pub const source = Cell { column: 12, row: 0 }
pub const mouth = Cell { column: 12, row: hex.rows - 1 }  // The sea is just south of it.

pub type River { pub readonly course: List<Cell> }
  // **One path.** It runs unbroken from the source to the sea, and never visits a cell twice.
  claim runs_to_sea(@course) and never_revisits(@course)
  // **No touching.** It never rests against itself.
  claim never_touches(@course)

pub spec fn runs_to_sea(path: [Cell]) -> Bool {
  path.size >= 2
    and path[0] == source
    and path[path.size - 1] == mouth
    and every i in 1..path.size { path[i - 1].touches(path[i]) }
}

spec fn never_revisits(path: [Cell]) -> Bool {
  every j in 0..path.size {
    every i in 0..j { path[i] != path[j] }
  }
}

spec fn never_touches(path: [Cell]) -> Bool {
  every j in 0..path.size {
    every i in 0..j - 1 { not path[i].touches(path[j]) }
  }
}

// Returns none if no river could run this way.
pub fn along(take course: List<Cell>) -> River? {
  if course.size < 2 or course[0] != source or course[course.size - 1] != mouth { return none }
  is_sound = every j in 0..course.size {
    every i in 0..j {
      course[i] != course[j] and course[i].touches(course[j]) == (i == j - 1)
    }
  }

  if is_sound { River { course } } else { none }
}

pub fn River.covers(self, cell: Cell) -> Bool { @course.has(cell) }

// ## Pushing a bend

pub type CannotPush = not_river | fixed_end | straight | off_board

// A cell can be pushed if the river turns there, and the board goes on beyond it.
pub spec fn River.can_push(self, cell: Cell) -> Bool {
  at = @course.find(cell) else return false
  0 < at < @course.size - 1
    and not is_straight(@course[at - 1], cell, @course[at + 1])
    and not cell.is_on_rim()
}

spec fn is_straight(before: Cell, cell: Cell, after: Cell) -> Bool {
  cell.column - before.column == after.column - cell.column
    and cell.row - before.row == after.row - cell.row
}

// Of a bend's six neighbors, two are river and one lies between those. The rest are outside it.
pub spec fn River.is_outside(self, bend: Cell, cell: Cell) -> Bool {
  at = @course.find(bend) else return false
  0 < at < @course.size - 1 and is_outside_turn(@course[at - 1], bend, @course[at + 1], cell)
}

spec fn is_outside_turn(before: Cell, bend: Cell, after: Cell, cell: Cell) -> Bool {
  cell.touches(bend)
    and cell != before
    and cell != after
    and not (cell.touches(before) and cell.touches(after))
}

// What a push did to the river.
pub data Shift {
  river: River,
  eroded: [Cell; 3],
  bypassed: List<List<Cell>>,  // the stretch that each shortcut left out
}

pub spec fn is_in_any(stretches: [List<Cell>], cell: Cell) -> Bool {
  any stretch in stretches { stretch.has(cell) }
}

// Each is an unbroken run of different cells, and no two share a cell.
pub spec fn are_separate_stretches(stretches: [List<Cell>]) -> Bool {
  every j in 0..stretches.size {
    is_unbroken(stretches[j]) and never_revisits(stretches[j]) and every i in 0..j {
      every cell in stretches[i] { not stretches[j].has(cell) }
    }
  }
}

pub spec fn is_unbroken(path: [Cell]) -> Bool {
  every i in 1..path.size { path[i - 1].touches(path[i]) }
}

// From each cell, the water goes on to the cell that's furthest downstream of those it touches.
spec fn takes_longest_cuts(path: [Cell], course: [Cell]) -> Bool {
  opaque
  every i in 1..course.size { furthest_touching(path, course[i - 1]) == course[i] }
}

spec fn furthest_touching(path: [Cell], from: Cell) -> Cell? {
  path.get(try path.find_last_where(cell => from.touches(cell)))
}

spec fn are_whole_loops(path: [Cell], course: [Cell], stretches: [List<Cell>]) -> Bool {
  opaque
  every stretch in stretches {
    any from in 0..path.size { is_loop_from(path, course, from, stretch) }
  }
}

// A loop is all that lay between two cells that touch, and that are both still river.
spec fn is_loop_from(path: [Cell], course: [Cell], from: Int, stretch: [Cell]) -> Bool {
  to = from + stretch.size + 1
  0 <= from
    and to < path.size
    and stretch == path[from + 1..to]
    and path[from].touches(path[to])
    and course.has(path[from])
    and course.has(path[to])
}

// Returns the three cells around the outside of a bend, from upstream to downstream. They begin
// opposite the cell after the bend, and end opposite the one before it.
fn arc_around(before: Cell, bend: Cell, after: Cell) -> [Cell; 3] {
  proved require before.touches(bend) and bend.touches(after)
  proved require before != after and not before.touches(after)
  claim succeeds == (not is_straight(before, bend, after) and not bend.is_on_rim())
  claim if succeeds {
    before.touches(result[0])
      and result[0].touches(result[1])
      and result[1].touches(result[2])
      and result[2].touches(after)
      and result[0] != result[2]
  }

  claim if succeeds {
    every cell in result { cell.touches(bend) and cell != before and cell != after }
  }

  claim if succeeds {
    every cell: Cell {
      result.has(cell) == is_outside_turn(before, bend, after, cell)
    }
  }

  first = hex.cell_at(2 * bend.column - after.column, 2 * bend.row - after.row)
    else fail CannotPush.off_board
  if first == before { fail CannotPush.straight }

  tip = hex.cell_at(first.column + bend.column - before.column, first.row + bend.row - before.row)
    else fail CannotPush.off_board
  last = hex.cell_at(2 * bend.column - before.column, 2 * bend.row - before.row)
    else fail CannotPush.off_board
  [first, tip, last]
}

// The river leaves the bend's cell and flows around the outside of it, and then takes every
// shortcut that this has opened.
pub fn River.pushed(self, bend: Cell) -> Shift {
  // Every bend with room outside it can be pushed, and erodes just the cells outside it.
  claim succeeds == @can_push(bend)
  claim if succeeds {
    every cell: Cell { result.eroded.has(cell) == @is_outside(bend, cell) }
  }

  // A push moves the river off the bend, and onto nothing but cells beside it that were dry.
  claim if succeeds { @covers(bend) and not result.river.covers(bend) }
  claim if succeeds {
    every cell in result.eroded { cell.touches(bend) and not @covers(cell) }
  }

  claim if succeeds {
    every cell in result.river.course { @covers(cell) or result.eroded.has(cell) }
  }

  // No stretch that it leaves out is still river.
  claim if succeeds {
    every stretch in result.bypassed {
      every cell in stretch { not result.river.covers(cell) }
    }
  }

  // Those stretches have every other cell that the water has left, and nothing else.
  claim if succeeds {
    every cell: Cell {
      is_in_any(result.bypassed, cell)
        == (cell != bend
          and (@covers(cell) or result.eroded.has(cell))
          and not result.river.covers(cell))
    }
  }

  claim if succeeds { are_separate_stretches(result.bypassed) }

  // **Whole loops.** Each shortcut skips all that it can, and what it skips is one stretch.
  claim if succeeds and @course.find(bend) is some(place) {
    flow = @course[..place] + result.eroded + @course[place + 1..]
    takes_longest_cuts(flow, result.river.course)
      and are_whole_loops(flow, result.river.course, result.bypassed)
  }

  at = @course.find(bend) else fail CannotPush.not_river
  if at == 0 or at == @course.size - 1 { fail CannotPush.fixed_end }

  eroded = arc_around(@course[at - 1], bend, @course[at + 1])

  // They're dry, or the river would already be touching itself at the bend.
  prove every cell in eroded { not @covers(cell) }

  path = detour(@course, at, eroded)
  (river, bypassed) = take_shortcuts(path)

  // The claims about what's left behind follow from these, and are slow to prove without them.
  prove every cell: Cell {
    path.has(cell) == (cell != bend and (@covers(cell) or eroded.has(cell)))
  }

  prove every cell: Cell {
    is_in_any(bypassed, cell) == (path.has(cell) and not river.covers(cell))
  }

  prove every stretch in bypassed {
    every cell in stretch { is_in_any(bypassed, cell) }
  }

  Shift { river, eroded, bypassed }
}

// Returns the course with `arc` in place of the cell at `at`. It may touch itself.
fn detour(course: [Cell], at: Int, arc: [Cell; 3]) -> List<Cell> {
  proved require runs_to_sea(course) and never_revisits(course) and 0 < at < course.size - 1
  proved require course[at - 1].touches(arc[0]) and arc[2].touches(course[at + 1])
  proved require arc[0].touches(arc[1]) and arc[1].touches(arc[2]) and arc[0] != arc[2]
  proved require every cell in arc { not course.has(cell) }
  claim runs_to_sea(result) and never_revisits(result)
  claim every cell in result { cell != course[at] and (course.has(cell) or arc.has(cell)) }
  claim every cell in course { cell == course[at] or result.has(cell) }
  claim every cell in arc { result.has(cell) }

  course[..at] + arc + course[at + 1..]
}

// Returns the river that's left of `path`, and the stretches that it leaves out.
fn take_shortcuts(path: [Cell]) -> (River, List<List<Cell>>) {
  proved require runs_to_sea(path) and never_revisits(path)
  claim every cell in result.0.course { path.has(cell) }
  claim splits_into(path, result.0.course, result.1)
  claim takes_longest_cuts(path, result.0.course)
  claim are_whole_loops(path, result.0.course, result.1)

  var course: List<Cell> = [source], bypassed = List<List<Cell>>(), at = 0
  while at < path.size - 1 {
    invariant course.size >= 1 and course[0] == source and course[course.size - 1] == path[at]

    // The course so far is a sound river.
    invariant is_unbroken(course) and never_revisits(course) and never_touches(course)

    // Every cell that the water has passed is either on that course or bypassed.
    invariant splits_into(path[..at + 1], course, bypassed)

    // Each shortcut so far has cut off one whole loop.
    invariant takes_longest_cuts(path, course) and are_whole_loops(path, course, bypassed)

    // Nothing downstream can meet the course again, except by carrying on from its end.
    invariant every i in 0..course.size - 1 {
      every j in at + 1..path.size { course[i] != path[j] and not course[i].touches(path[j]) }
    }

    next = path.find_last_where(cell => path[at].touches(cell)) else panic("the path is unbroken")
    proof one_more_step(path, at, next, course, bypassed)
    proof one_more_cut(path, course, path[next])
    proof one_more_loop(path, at, next, course, bypassed)
    if next > at + 1 { bypassed.push(copy path[at + 1..next]) }
    course.push(path[next])
    at = next
  }

  (River { course }, bypassed)
}

// ## Why no cell is lost on the way

// Each cell of `path` is either in `course` or in just one of `stretches`, and those have no
// others.
spec fn splits_into(path: [Cell], course: [Cell], stretches: [List<Cell>]) -> Bool {
  opaque
  are_separate_stretches(stretches)
    and (every cell in course { path.has(cell) })
    and every cell: Cell {
      is_in_any(stretches, cell) == (path.has(cell) and not course.has(cell))
    }
}

proof fn one_more_step(path: [Cell], at: Int, next: Int, course: [Cell], stretches: [List<Cell>]) {
  require 0 <= at < next < path.size and is_unbroken(path) and never_revisits(path)
  require splits_into(path[..at + 1], course, stretches)
  claim splits_into(
    path[..next + 1],
    course + [path[next]],
    if next > at + 1 { stretches + [path[at + 1..next]] } else { stretches },
  )

  spec done = path[..at + 1]
  spec skipped = path[at + 1..next]
  prove every cell in skipped { not done.has(cell) and cell != path[next] }
  prove every cell: Cell {
    path[..next + 1].has(cell) == (done.has(cell) or skipped.has(cell) or cell == path[next])
  }

  prove every cell in skipped { not is_in_any(stretches, cell) }
  prove is_unbroken(skipped) and never_revisits(skipped)
}

// ## Why each loop is cut off whole

proof fn one_more_cut(path: [Cell], course: [Cell], next: Cell) {
  require course.size >= 1 and furthest_touching(path, course[course.size - 1]) == next
  require takes_longest_cuts(path, course)
  claim takes_longest_cuts(path, course + [next])
}

proof fn one_more_loop(path: [Cell], at: Int, next: Int, course: [Cell], stretches: [List<Cell>]) {
  require 0 <= at < next < path.size and path[at].touches(path[next]) and course.has(path[at])
  require are_whole_loops(path, course, stretches)
  claim are_whole_loops(
    path,
    course + [path[next]],
    if next > at + 1 { stretches + [path[at + 1..next]] } else { stretches },
  )
}
