// How the computer chooses a push.
import random
import ./game { Game }
import ./hex { Cell }
import ./position { Position, Push }

// `depth` is how many pushes it looks ahead, counting its own.
pub table Level | depth: Int {
  easy          | 1
  medium        | 2
  hard          | 4
}

// No lead is this large, even if a bank had the whole board as lake.
const unreachable_lead = 1000

// A push, with the game and the level that it was chosen for.
pub type Choice { pub readonly game: Game, pub readonly level: Level, pub readonly bend: Cell }
  // **Best push.** It's legal, and no legal push does better at that level.
  claim is_best(@game, @level, @bend)

// This can take a good part of a second. `seed` decides among pushes that are equally good.
pub fn choose(game: Game, level: Level, seed: u64) -> Choice {
  claim identical(result.game, game) and result.level == level

  var rng = random.new(seed)
  bend = rng.choice(best_bends(game, level)) else panic("the game isn't over")
  Choice { game, level, bend }
}

// The pushes that are equally the best for the bank to move. There are none if the game is over.
fn best_bends(game: Game, level: Level) -> List<Cell> {
  claim every bend: Cell { result.has(bend) == is_best(game, level, bend) }

  var bends = List<Cell>(), best = -unreachable_lead
  pushes = pushes_to_try(game, level.depth)
  for at, push in pushes {
    invariant -unreachable_lead <= best < unreachable_lead
    invariant every done in pushes[..at] {
      lead_after(game.history, done.bend, level.depth) <= best
    }

    invariant at == 0 and best == -unreachable_lead
      or any done in pushes[..at] { lead_after(game.history, done.bend, level.depth) == best }
    invariant every bend: Cell {
      bends.has(bend) == any done in pushes[..at] {
        done.bend == bend and lead_after(game.history, bend, level.depth) == best
      }
    }

    // The bound is one short of the best, to tell a push that's as good from one that's worse.
    lead = -search(game.after(push.bend), level.depth - 1, -unreachable_lead, 1 - best)
    if lead > best { (bends, best) = ([], lead) }
    if lead == best { bends.push(push.bend) }
  }

  bends
}

// The lead that the bank to move will have after `depth` pushes, if both push their best, or else
// the bound that it's beyond. This is negamax, with alpha-beta pruning.
fn search(game: Game, depth: Int, low: Int, high: Int) -> Int {
  proved require depth >= 0 and low < high
  claim result == min(max(outlook(game.history, depth), low), high)
  decreases depth

  pushes = if depth > 0 { pushes_to_try(game, depth) } else { [] }
  if depth > 0 {
    proof outlook_is_the_best_lead(game.history, depth, pushes)
  }

  if pushes.is_empty() { return game.position().lead(game.turn()).clamp(low, high) }

  var best = low
  for at, push in pushes {
    invariant low <= best < high
    invariant every done in pushes[..at] { lead_after(game.history, done.bend, depth) <= best }

    next = game.after(push.bend)
    prove lead_after(game.history, push.bend, depth) == -outlook(next.history, depth - 1)

    // allow(deep-input): it goes no deeper than a level looks ahead.
    best = -search(next, depth - 1, -high, -best)
    if best == high { break }
  }

  best
}

// The search can skip more if good pushes come first. For the last push, sorting would be all the
// work that it hopes to skip.
fn pushes_to_try(game: Game, depth: Int) -> List<Push> {
  claim every push in result { game.allows(push.bend) }
  claim every bend: Cell {
    if game.allows(bend) { result.any(push => push.bend == bend) }
  }

  claim are_the_options(game.history, result)

  var pushes = game.legal_pushes()
  if depth > 1 { pushes.sort_by_int(push => -push.after.lead(game.turn())) }
  pushes
}

// ## Terms for the claims

spec fn is_best(game: Game, level: Level, bend: Cell) -> Bool {
  depth = match level {
    :easy => 1
    :medium => 2
    :hard => 4
  }

  game.allows(bend) and every other: Cell {
    if game.allows(other) {
      lead_after(game.history, other, depth) <= lead_after(game.history, bend, depth)
    }
  }
}

// The lead that this push leaves its bank, `depth` pushes from now. `history` is a game so far.
spec fn lead_after(history: [Position], bend: Cell, depth: Int) -> Int {
  claim -unreachable_lead < result < unreachable_lead
  decreases (depth, 0, 0)

  if depth > 0 and position_after(history, bend) is some(next) {
    -outlook(history + [next], depth - 1)
  } else {
    0
  }
}

// The lead of the bank to move, after `depth` pushes or at the game's end, if both push their best.
spec fn outlook(history: [Position], depth: Int) -> Int {
  claim -unreachable_lead < result < unreachable_lead
  decreases (depth, 2, 0)

  if depth <= 0 { return lead_now(history) }
  best_lead(history, hex.all_cells, depth) else lead_now(history)
}

// The best lead that a legal push of one of `bends` can leave.
spec fn best_lead(history: [Position], bends: [Cell], depth: Int) -> Int? {
  claim if result is some(best) { -unreachable_lead < best < unreachable_lead }
  claim every bend in bends {
    if position_after(history, bend) is not none {
      result is some(best) and lead_after(history, bend, depth) <= best
    }
  }

  claim if result is some(best) {
    any bend in bends {
      position_after(history, bend) is not none and lead_after(history, bend, depth) == best
    }
  }

  decreases (depth, 1, bends.size)

  bend = try bends.last()
  others = best_lead(history, bends[..bends.size - 1], depth)
  if position_after(history, bend) is none { return others }
  lead = lead_after(history, bend, depth)
  max(lead, others else lead)
}

// This is none if the push isn't legal.
spec fn position_after(history: [Position], bend: Cell) -> Position? {
  now = try history.last()
  if history.size <= 24
      and now.river.can_push(bend)
      and now.pushed(bend) returns push
      and not history.has(push.after) {
    push.after
  } else {
    none
  }
}

spec fn lead_now(history: [Position]) -> Int {
  claim -unreachable_lead < result < unreachable_lead

  now = history.last() else return 0
  west = now.worth(:west, hex.all_cells) - now.worth(:east, hex.all_cells)
  if history.size % 2 == 1 { west } else { -west }
}

// Whether `pushes` has every legal push, and no other.
spec fn are_the_options(history: [Position], pushes: [Push]) -> Bool {
  (every push in pushes { position_after(history, push.bend) is not none }) and every bend: Cell {
    if position_after(history, bend) is not none { pushes.any(push => push.bend == bend) }
  }
}

// The order in which the pushes are tried doesn't matter.
proof fn outlook_is_the_best_lead(history: [Position], depth: Int, pushes: [Push]) {
  require depth > 0 and are_the_options(history, pushes)

  spec best = outlook(history, depth)
  claim if pushes.is_empty() { best == lead_now(history) }
  claim every push in pushes { lead_after(history, push.bend, depth) <= best }
  claim pushes.is_empty() or any push in pushes { lead_after(history, push.bend, depth) == best }

  spec found = best_lead(history, hex.all_cells, depth)
  prove best == (found else lead_now(history))
  prove every cell: Cell { hex.all_cells.has(cell) } by { hex.each_cell_is_listed_once(cell) }
  prove every bend: Cell {
    if position_after(history, bend) is not none {
      found is some(lead) and lead_after(history, bend, depth) <= lead
    }
  }
}
