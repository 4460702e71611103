// One game: whose turn it is, which pushes are allowed, and how it ends.
import ./banks { Bank }
import ./hex { Cell }
import ./position { Position, Push }

pub const max_pushes = 24

// `history` runs from the opening to the present.
pub type Game { pub readonly history: List<Position> }
  claim 1 <= @history.size <= max_pushes + 1
  // **No repeats.** No position comes up twice.
  claim every j in 0..@history.size {
    every i in 0..j { @history[i] != @history[j] }
  }

// Why the game refuses a push. The river has its own reasons, in `river.CannotPush`.
pub type Illegal = game_over | not_your_turn | repeats_position

pub type Verdict = won(Bank) | drawn

pub fn Game.new(take opening: Position = position.opening()) -> Game {
  // West goes first.
  claim result.history == [opening] and result.turn() == :west

  Game { history: [opening] }
}

pub fn Game.position(self) -> read Position { @history[@history.size - 1] }

pub fn Game.pushes_made(self) -> Int { @history.size - 1 }

pub fn Game.turn(self) -> Bank {
  if @pushes_made() % 2 == 0 { :west } else { :east }
}

// A push is legal if the game has pushes left, the river can make it, and it leads somewhere new.
pub spec fn Game.allows(self, bend: Cell) -> Bool {
  @history.size <= 24
    and @position().river.can_push(bend)
    and @position().pushed(bend) returns push
    and not @history.has(push.after)
}

// Returns what a push would do. The same pushes are open to both players.
pub fn Game.preview(self, bend: Cell) -> Push {
  claim succeeds == @allows(bend)
  claim if succeeds { identical(result, @position().pushed(bend)) }

  if @pushes_made() == max_pushes { fail Illegal.game_over }
  push = @position().pushed(bend)
  if @history.has(push.after) { fail Illegal.repeats_position }
  push
}

// Whether this game is `earlier` after just that push.
pub spec fn Game.follows(self, earlier: Game, bend: Cell) -> Bool {
  opaque
  earlier.position().pushed(bend) returns push
    and identical(@history, earlier.history + [push.after])
}

// Whether that push leaves no legal one.
pub spec fn Game.is_ended_by(self, bend: Cell) -> Bool {
  opaque
  every later: Game {
    if later.follows(self, bend) {
      every cell: Cell { not later.allows(cell) }
    }
  }
}

pub fn Game.play(edit self, player: Bank, bend: Cell) -> Push {
  claim never panics
  claim terminates

  // **Turns.** Only the player whose turn it is can push, and then it's the other's turn.
  claim if succeeds { player == old @turn() and @turn() == player.opposite() }

  // **Fair play.** Every legal push of theirs is accepted, and it's made just as it was asked for.
  claim succeeds == (player == old @turn() and (old self).allows(bend))
  claim if succeeds { identical(result, (old self).position().pushed(bend)) }
  claim if succeeds { @follows(old self, bend) }
  claim if succeeds and @verdict() is not none { (old self).is_ended_by(bend) }

  // A push adds one position to the history, and a refused one changes nothing.
  claim if succeeds { identical(@history, old @history + [result.after]) }
  claim if fails { identical(self, old self) }

  if player != @turn() { fail Illegal.not_your_turn }
  push = @preview(bend)
  @history.push(push.after)
  push
}

// The game as it would be after a legal push.
pub fn Game.after(self, bend: Cell) -> Game {
  proved require @allows(bend)
  claim @position().pushed(bend) returns push and identical(result.history, @history + [push.after])

  var later = copy self
  _ = later.play(@turn(), bend) catch _ { panic("the push is legal") }
  later
}

// From upstream to downstream.
pub fn Game.legal_pushes(self) -> List<Push> {
  // It lists every legal push, and no other.
  claim every push in result {
    @allows(push.bend) and identical(push, @position().pushed(push.bend))
  }

  claim every cell: Cell {
    if @allows(cell) { result.any(push => push.bend == cell) }
  }

  var pushes = List<Push>()
  for at, cell in @position().river.course {
    invariant every push in pushes {
      @allows(push.bend) and identical(push, @position().pushed(push.bend))
    }

    invariant every done in @position().river.course[..at] {
      if @allows(done) { pushes.any(push => push.bend == done) }
    }

    pushes.push(@preview(cell) catch _ { continue })  // Every failure is a refusal.
  }

  pushes
}

// Returns none until the game is over.
pub fn Game.verdict(self) -> Verdict? {
  claim never panics
  claim terminates

  // **The end.** A game goes on for just as long as there's a legal push.
  claim (result is none) == any cell: Cell { @allows(cell) }

  // **The winner.** The bank that's worth more wins, and it's a draw if neither is.
  spec lead = @position().worth(:west, hex.all_cells) - @position().worth(:east, hex.all_cells)
  claim if result is some(verdict) {
    match verdict {
      :won(:west) => lead > 0
      :won(:east) => lead < 0
      :drawn => lead == 0
    }
  }

  if not @legal_pushes().is_empty() { return none }
  (west, east) = (@position().score(:west), @position().score(:east))
  if west == east {
    :drawn
  } else {
    :won(if west > east { :west } else { :east })
  }
}
