import random
import ./model { Board, Spot }
import ./river
import /test/support/sample_games

fn cell(name: Str) -> Cell { hex.cells(name)[0] }

// The game after those pushes from the opening.
pub fn after(bends: Str) -> Game {
  var game = Game()
  for bend in hex.cells(bends) { _ = game.play(game.turn(), bend) }
  game
}

test "West goes first, and then they take turns" {
  var game = Game()
  expect game.play(:east, cell("s9")) fails Illegal.not_your_turn
  _ = game.play(:west, cell("s9"))
  expect game.play(:west, cell("g5")) fails Illegal.not_your_turn
  _ = game.play(:east, cell("g5"))
  expect game.turn() == :west and game.verdict() is none
}

test "a push that recreates an earlier position is refused" {
  var game = after("h4 i3 k3")
  expect game.position().pushed(cell("i3")).after == game.history[2]
  expect game.play(:east, cell("i3")) fails Illegal.repeats_position
  expect not game.legal_pushes().any(push => push.bend == cell("i3"))
}

test "after twelve pushes each, the higher score wins" {
  (bends, west, east, verdict) = each(
    (sample_games.west_wins, 131, 54, Verdict.won(:west)),
    (sample_games.east_wins, 62, 105, Verdict.won(:east)),
    (sample_games.drawn, 96, 96, Verdict.drawn),
  )
  var game = after(bends)
  expect game.position().score(:west) == west and game.position().score(:east) == east
  expect game.verdict() == verdict
  for bend in hex.all_cells { expect game.play(:west, bend) fails Illegal.game_over }
}

test "the game ends early if no bend can be pushed" {
  rim = hex.cells("m1 o1 q1 s1 t2 u3 v4 w5 x6 y7 x8 w9 v10 u11 t12 s13 q13 o13 m13")
  game = Game(Position(river.along(rim) else panic("that isn't a river"), Map()))
  expect game.verdict() == :won(:west)
}

// ## Against the model

fn spot_of(place: Cell) -> Spot { (place.column - 12, place.row - 6) }

fn expect_same_ground(actual: Position, board: Board) {
  expect actual.river.course.map(place => spot_of(place)) == board.river
  for place in hex.all_cells {
    if actual.terrain_at(place) is some(terrain) {
      expect terrain.name == board.ground(spot_of(place))
    }
  }
}

fn expect_same_banks(actual: Position, board: Board) {
  (west, east) = (board.bank(-1), board.bank(1))
  for place in hex.all_cells {
    expect (actual.bank_of(place) == :west) == west.has(spot_of(place))
    expect (actual.bank_of(place) == :east) == east.has(spot_of(place))
  }

  expect actual.score(:west) == board.score(-1) and actual.score(:east) == board.score(1)
}

test "whole games agree with the model, in what's allowed and in what it does" (seed: u64) {
  var game = Game(), boards: List<Board> = [model.opening()], rng = random.new(seed)
  for _ in 0..24 {
    (pushes, allowed) = (game.legal_pushes(), model.allowed(boards))
    expect pushes.map(push => spot_of(push.bend)) == allowed.map(((bend, _)) => bend)
    for at, push in pushes { expect_same_ground(push.after, allowed[at].1.board) }
    if pushes.is_empty() { break }

    chosen = rng.below(pushes.size)
    _ = game.play(game.turn(), pushes[chosen].bend)
    boards.push(allowed[chosen].1.board)
    expect_same_banks(game.position(), boards[boards.size - 1])
  }

  expect game.verdict() is not none
}
