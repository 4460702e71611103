// One game: whose turn it is, which pushes are allowed, and how it ends.
import ./banks { Bank }
import ./hex { Cell }
import ./position { Position, Push }

pub const max_pushes = 24

// `history` runs from the opening to the present.
pub type Game { pub readonly history: List<Position> }
  claim 1 <= @history.size <= max_pushes + 1
  // **No repeats.** No position comes up twice.
  claim every j in 0..@history.size {
    every i in 0..j { @history[i] != @history[j] }
  }

// Why the game refuses a push. The river has its own reasons, in `river.CannotPush`.
pub type Illegal = game_over | not_your_turn | repeats_position

pub type Verdict = won(Bank) | drawn

pub fn Game.new(take opening: Position = position.opening()) -> Game { Game { history: [opening] } }

pub fn Game.position(self) -> read Position { @history[@history.size - 1] }

pub fn Game.pushes_made(self) -> Int { @history.size - 1 }

pub fn Game.turn(self) -> Bank {
  if @pushes_made() % 2 == 0 { :west } else { :east }
}

// Returns what a push would do. The same pushes are open to both players.
pub fn Game.preview(self, bend: Cell) -> Push {
  if @pushes_made() == max_pushes { fail Illegal.game_over }
  push = @position().pushed(bend)
  if @history.has(push.after) { fail Illegal.repeats_position }
  push
}

pub fn Game.play(edit self, player: Bank, bend: Cell) -> Push {
  // **Turns.** Only the player whose turn it is can push, and then it's the other's turn.
  claim if succeeds { player == old @turn() and @turn() == player.opposite() }

  // A push adds one position to the history, and a refused one changes nothing.
  claim if succeeds { identical(@history, old @history + [result.after]) }
  claim if fails { identical(self, old self) }

  if player != @turn() { fail Illegal.not_your_turn }
  push = @preview(bend)
  @history.push(push.after)
  push
}

// From upstream to downstream.
pub fn Game.legal_pushes(self) -> List<Push> {
  var pushes = List<Push>()
  for cell in @position().river.course {
    pushes.push(@preview(cell) catch _ { continue })  // Every failure is a refusal.
  }

  pushes
}

// Returns none until the game is over.
pub fn Game.verdict(self) -> Verdict? {
  if not @legal_pushes().is_empty() { return none }
  (west, east) = (@position().score(:west), @position().score(:east))
  if west == east {
    :drawn
  } else {
    :won(if west > east { :west } else { :east })
  }
}
