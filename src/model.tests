// A slow, plain version of the rules, written from README.md, for other tests to compare with. It
// shares no code with the game, and goes about each job another way: it turns around a bend's
// neighbors, cuts off one loop at a time, and floods each bank from the rim.

// A column and a row, counted from the middle of the board.
pub type Spot = (Int, Int)

// `marks` has "silt", "farm" and "lake".
pub data Board { river: List<Spot>, marks: Map<Spot, Text> }

// What a push did, and the board that it left.
pub data Outcome { eroded: List<Spot>, lakes: List<List<Spot>>, board: Board }

pub fn name_of(at: Spot) -> Text { "{Char(u8(Int('m') + at.0))}{at.1 + 7}" }

fn spot(name: Str) -> Spot {
  (Int(name[0]) - Int('m'), (name[1..].to_int() else panic("bad name")) - 7)
}

pub fn opening() -> Board {
  half = "m1 n2 m3 l4 j4 h4 g5 h6 i7 k7".words().map(name => spot(name))
  var river = copy half, marks = Map<Spot, Text>()
  river.push((0, 0))
  for (x, y) in half.reversed() { river.push((-x, -y)) }
  for name in "k3 i5 j6 p8 q9 o11".words() { marks[spot(name)] = "farm" }
  Board { river, marks }
}

fn is_on_board(at: Spot) -> Bool { at.1.abs() <= 6 and at.0.abs() + at.1.abs() <= 12 }

// Clockwise, and including any that are off the board.
fn around(at: Spot) -> List<Spot> {
  [(2, 0), (1, 1), (-1, 1), (-2, 0), (-1, -1), (1, -1)].map(((x, y)) => (at.0 + x, at.1 + y))
}

// Returns none if that isn't a bend with room outside it.
pub fn Board.pushed(self, bend: Spot) -> Outcome? {
  at = try @river.find(bend)
  if at == 0 or at == @river.size - 1 { return none }

  ring = around(bend)
  (entry, exit) = (try ring.find(@river[at - 1]), try ring.find(@river[at + 1]))
  step = match (exit - entry).floor_mod(6) {
    4 => 1
    2 => -1
    else => return none
  }

  outside = [1, 2, 3].map(n => ring[(entry + n * step).floor_mod(6)])
  if not outside.all(each => is_on_board(each)) { return none }

  var board = Board { river: @river[..at] + outside + @river[at + 1..], marks: Map() }
  for each, mark in @marks {
    if not outside.has(each) {
      board.marks[each] = if mark == "silt" { "farm" } else { mark }
    }
  }

  board.marks[bend] = "silt"
  var lakes = List<List<Spot>>()
  while board.first_touch() is some((from, to)) {
    if to - from > 3 { lakes.push(copy board.river[from + 1..to]) }
    for each in copy board.river[from + 1..to] {
      board.marks[each] = if to - from > 3 { "lake" } else { "silt" }
    }

    board.river.remove_range(from + 1, to)
  }

  Outcome { eroded: outside, lakes, board }
}

// `boards` is a game so far. Returns the pushes that may come next, from upstream to downstream.
pub fn allowed(boards: [Board]) -> List<(Spot, Outcome)> {
  if boards.size > 24 { return [] }
  now = boards[boards.size - 1]
  now.river.filter_map(bend => {
    outcome = try now.pushed(bend)
    if boards.has(outcome.board) { none } else { (bend, outcome) }
  })
}

fn Board.first_touch(self) -> (Int, Int)? {
  for from in 0..@river.size {
    ring = around(@river[from])
    for to in reverse from + 2..@river.size {
      if ring.has(@river[to]) { return (from, to) }
    }
  }

  none
}

pub fn Board.ground(self, at: Spot) -> Str { @marks.get(at) else "land" }

// All that can be reached on foot from one half of the rim: -1 for the west, and 1 for the east.
pub fn Board.bank(self, side: Int) -> Set<Spot> {
  var reached = Set<Spot>(), pending = List<Spot>()
  for y in -6..=6 { pending.push((side * (12 - y.abs()), y)) }
  for x in [2, 4] { pending.extend([(side * x, -6), (side * x, 6)]) }
  while pending.pop() is some(at) {
    if is_on_board(at) and not @river.has(at) and reached.add(at) { pending.append(around(at)) }
  }

  reached
}

pub fn Board.score(self, side: Int) -> Int {
  @bank(side).keys().sum(at => match @ground(at) {
    "farm" => 2
    "lake" => 3
    else => 1
  })
}

// West's lead after `depth` more pushes, if West pushes to raise it and East to lower it.
fn outlook(boards: List<Board>, depth: Int) -> Int {
  leads = if depth == 0 { [] } else { outlooks(boards, depth).map(((_, lead)) => lead) }
  now = boards[boards.size - 1]
  best_of(boards, leads) else now.score(-1) - now.score(1)
}

fn outlooks(boards: List<Board>, depth: Int) -> List<(Spot, Int)> {
  allowed(boards).map(((bend, outcome)) => (bend, outlook(boards + [outcome.board], depth - 1)))
}

fn best_of(boards: [Board], leads: [Int]) -> Int? {
  if boards.size % 2 == 1 { leads.max() } else { leads.min() }
}

// The names of the best pushes for whoever's turn it is, found by trying every line of play.
pub fn best_pushes(boards: List<Board>, depth: Int) -> List<Text> {
  options = outlooks(boards, depth)
  best = best_of(boards, options.map(((_, lead)) => lead))
  options.filter(((_, lead)) => lead == best).map(((bend, _)) => name_of(bend))
}
