// How the computer chooses a push.
import random
import ./game { Game }
import ./hex { Cell }
import ./position { Push }

// `depth` is how many pushes it looks ahead, counting its own.
pub table Level | depth: Int {
  easy          | 1
  medium        | 2
  hard          | 4
}

// No lead is this large, even if a bank had the whole board as lake.
const unreachable_lead = 1000

// A push, with the game and the level that it was chosen for.
pub type Choice { pub readonly game: Game, pub readonly level: Level, pub readonly bend: Cell }

// This can take a good part of a second. `seed` decides among pushes that are equally good.
pub fn choose(game: Game, level: Level, seed: u64) -> Choice {
  var rng = random.new(seed)
  bend = rng.choice(best_bends(game, level)) else panic("the game isn't over")
  Choice { game, level, bend }
}

// The pushes that are equally the best for the bank to move. There are none if the game is over.
fn best_bends(game: Game, level: Level) -> List<Cell> {
  var bends = List<Cell>(), best = -unreachable_lead
  for push in pushes_to_try(game, level.depth) {
    // The bound is one short of the best, to tell a push that's as good from one that's worse.
    lead = -search(game.after(push.bend), level.depth - 1, -unreachable_lead, 1 - best)
    if lead > best { (bends, best) = ([], lead) }
    if lead == best { bends.push(push.bend) }
  }

  bends
}

// The lead that the bank to move will have after `depth` pushes, if both push their best, or else
// the bound that it's beyond. This is negamax, with alpha-beta pruning.
fn search(game: Game, depth: Int, low: Int, high: Int) -> Int {
  pushes = if depth > 0 { pushes_to_try(game, depth) } else { [] }
  if pushes.is_empty() { return game.position().lead(game.turn()).clamp(low, high) }

  var best = low
  for push in pushes {
    best = -search(game.after(push.bend), depth - 1, -high, -best)
    if best == high { break }
  }

  best
}

// The search can skip more if good pushes come first. For the last push, sorting would be all the
// work that it hopes to skip.
fn pushes_to_try(game: Game, depth: Int) -> List<Push> {
  var pushes = game.legal_pushes()
  if depth > 1 { pushes.sort_by_int(push => -push.after.lead(game.turn())) }
  pushes
}
