import random
import ./game { after }
import ./model { Board, Outcome, Spot }
import /test/support/sample_games

test "a push's news has all that it did" {
  before = after("l4")
  expect news(:east, before.position(), before.preview(hex.cells("m5")[0])) == """
    East pushes m5.
    It erodes o5 n6 l6.
    It leaves West an oxbow lake of 9 cells.
    It hands West the farms at i5 j6.
    """

  other = after("n2")
  expect news(:east, other.position(), other.preview(hex.cells("m3")[0]))
    .contains("\nIt washes away the farm at k3.")
}

// This is the same loop as above, with the board turned around.
test "the news names East when the lake and the farms are East's" {
  before = after("n10")
  expect news(:east, before.position(), before.preview(hex.cells("m9")[0])) == """
    East pushes m9.
    It erodes n8 l8 k9.
    It leaves East an oxbow lake of 9 cells.
    It hands East the farms at p8 q9.
    """
}

test "a push that makes two lakes announces both" {
  before = after("l4 i7")
  expect news(:west, before.position(), before.preview(hex.cells("h6")[0])) == """
    West pushes h6.
    It erodes i5 j6 i7.
    It washes away the farms at i5 j6.
    It leaves West an oxbow lake of 4 cells.
    It leaves West an oxbow lake of 4 cells.
    """
}

test "a lake that's washed away is in the news, a preview and the list of moves" {
  (before, bend) = (after("n10 m11"), hex.cells("p10")[0])
  told = """
    It erodes q9 o9 n10.
    It washes away the farm at q9.
    It washes away the lake at o9 n10.
    """
  expect news(:west, before.position(), before.preview(bend)) == "West pushes p10.\n{told}"
  expect preview(before, bend).starts_with("Suppose that p10 is pushed.\n{told}\n\n")
  expect moves(before).ends_with(
    "\np10    -6   +3  erodes q9 o9 n10, washes away the farm at q9, washes away the lake at o9 n10"
  )
}

// The cell m9 was West's lake, and ends up in East's new one.
test "a lake is handed over with the farms, unless it was eroded on the way" {
  before = after("n10 p10 m11 i7")
  expect news(:west, before.position(), before.preview(hex.cells("l10")[0])) == """
    West pushes l10.
    It erodes m9 k9 j10.
    It washes away the lake at m9.
    It leaves East an oxbow lake of 11 cells.
    It hands East the farms at p8 q9 p10.
    It hands East the lake at o9.
    """
}

test "the list of moves has each one's points and effects" {
  lines = moves(after("l4")).lines().map(line => copy line)
  expect lines[0] == "Bend West East"
  expect lines.has("s9     +2   -3  erodes t8 u9 t10")  // The silt at l4 becomes a farm too.
  expect lines.has(
    "m5    +33   -7  erodes o5 n6 l6, leaves West an oxbow lake of 9 cells, hands West the farms at i5 j6"
  )
  expect lines.size == 1 + after("l4").legal_pushes().size
}

test "only the player whose turn it is gets the list of bends" {
  expect status(Game(), :west) == "Your move, West (push 1 of 24): n2 l4 h4 g5 i7 q7 s9 r10 n10 l12"
  expect status(Game(), :east) == "West to move (push 1 of 24)."
}

test "the result gives the winner's score first" {
  expect status(after(sample_games.east_wins), :west) == "Game over: East wins, 105 to 62."
  expect status(after(sample_games.drawn), :west) == "Game over: a draw, 96 to 96."
}

test "the board shows each kind of cell under its letter" {
  current = after("l4 m5 s9")
  expect board(current.position(), current.legal_pushes()) == """
        a b c d e f g h i j k l m n o p q r s t u v w x y
     1              .   .   .  ~~~  +   +   +               1   source at m1
     2            .   .   .   .  ~~>  +   +   +             2
     3          .   .   .   W  <~~  +   +   +   +           3
     4        .   .  (w) (w)  W  ~~~  +   +   +   +         4   West East   points
     5      .   .  (w)  W  (w)  W  ~~>  +   +   +   +       5    .    +   land 1
     6    .   .   .  (w)  W  (w) <~~  +   +   +   +   +     6    w    e   silt 1
     7  .   .   .   .  (w) (w) (w) <~~ ~~>  +   +   +   +   7    W    E   farm 2
     8    .   .   .   .   .   .   .   W  <~~ ~~>  +   +     8   (w)  (e)  lake 3
     9      .   .   .   .   .   .   .   W   w  ~~>  +       9
    10        .   .   .   .   .  <~~ ~~~ ~~~ ~~>  +        10   <~~  ~~>  bends
    11          .   .   .   .  ~~~  E   +   +   +          11
    12            .   .   .  <~~  +   +   +   +            12
    13              .   .   .  ~~~  +   +   +              13   sea below m13
        a b c d e f g h i j k l m n o p q r s t u v w x y
    West has 92 points: land 50, silt 1, farm 7, lake 9.
    East has 43 points: land 41, silt 0, farm 1, lake 0.
    """
}

// This asks what each player had and no longer has, and doesn't go by any list of effects.
test "nobody loses a farm or a lake without being told" (seed: u64) {
  var current = Game(), rng = random.new(seed)
  while rng.choice(current.legal_pushes()) is some(push) {
    before = copy current.position()
    told = news(current.turn(), before, push).lines().map(line => copy line.trim_suffix("."))
    for cell in hex.all_cells {
      terrain = before.terrain_at(cell) else continue
      owner = before.bank_of(cell) else panic("a dry cell is on a bank")
      is_kept = push.after.terrain_at(cell) == terrain and push.after.bank_of(cell) == owner
      if is_kept or terrain.points < Terrain.farm.points { continue }

      losses = ["washes away", "hands {owner.opposite().title}"]
      expect told.count(line => {
        losses.any(loss => line.starts_with("It {loss} the {terrain.name}"))
          and line.words().has("{cell}")
      }) == 1
    }

    _ = current.play(current.turn(), push.bend)
  }
}

// ## Against the model

const sides: List<(Text, Int)> = [("West", -1), ("East", 1)]

fn list_of(spots: [Spot]) -> Text { spots.map(spot => model.name_of(spot)).join(" ") }

fn the_farms(spots: [Spot]) -> Text {
  if spots.size > 1 { "the farms at {list_of(spots)}" } else { "the farm at {list_of(spots)}" }
}

// All that players should be told of a push.
fn true_effects(before: Board, outcome: Outcome) -> List<Text> {
  var phrases: List<Text> = ["erodes {list_of(outcome.eroded)}"]
  drowned = outcome.eroded.filter(spot => before.ground(spot) == "farm")
  if not drowned.is_empty() { phrases.push("washes away {the_farms(drowned)}") }
  drained = outcome.eroded.filter(spot => before.ground(spot) == "lake")
  if not drained.is_empty() { phrases.push("washes away the lake at {list_of(drained)}") }

  for lake in outcome.lakes {
    (owner, _) = sides.first_where(((_, side)) => outcome.board.bank(side).has_all(Set.of(lake)))
      else panic("a lake is all on one bank")
    phrases.push("leaves {owner} an oxbow lake of {lake.size} cells")
  }

  for (owner, side) in sides {
    taken =
      outcome.board.bank(side).intersection(before.bank(-side)).keys().sorted_by(((x, y)) => (y, x))
    farms = taken.filter(spot => outcome.board.ground(spot) == "farm")
    if not farms.is_empty() { phrases.push("hands {owner} {the_farms(farms)}") }
    lakes = taken.filter(spot => before.ground(spot) == "lake" and not outcome.eroded.has(spot))
    if not lakes.is_empty() { phrases.push("hands {owner} the lake at {list_of(lakes)}") }
  }

  phrases
}

fn true_sentences(before: Board, outcome: Outcome) -> Text {
  true_effects(before, outcome).map(phrase => "It {phrase}.\n").join("")
}

fn expect_true_moves(text: Str, before: Board, allowed: [(Spot, Outcome)]) {
  lines = text.lines()[1..]
  expect lines.size == allowed.size
  for at, (bend, outcome) in allowed {
    words = lines[at].words().list()
    expect words[0] == model.name_of(bend)
    expect words[1].to_int() == outcome.board.score(-1) - before.score(-1)
    expect words[2].to_int() == outcome.board.score(1) - before.score(1)
    for gain in words[1..3] {
      expect gain.starts_with("+") == (gain.to_int() is some(n) and n > 0)
    }

    expect words[3..].join(" ") == true_effects(before, outcome).join(", ")
  }
}

// Reads each cell off the drawing as a player would, by its row and its column's letter.
fn expect_true_board(text: Str, truth: Board, allowed: [(Spot, Outcome)]) {
  lines = text.lines()
  top = lines.find_where(line => line.starts_with("    a b c")) else panic("there's no board")
  for spot in truth.river {
    arrow = match allowed.first_where(((bend, _)) => bend == spot) {
      some((_, outcome)) if outcome.eroded[1].0 < spot.0 => "<~~"
      some(_) => "~~>"
      none => "~~~"
    }

    expect drawn_at(lines[top..], spot) == arrow
  }

  grounds = ["land", "silt", "farm", "lake"]
  symbols = [[" . ", " w ", " W ", "(w)"], [" + ", " e ", " E ", "(e)"]]
  for which, (owner, side) in sides {
    spots = truth.bank(side).keys()
    for spot in spots {
      kind = grounds.find(truth.ground(spot)) else panic("there's no such ground")
      expect drawn_at(lines[top..], spot) == symbols[which][kind]
    }

    counts = grounds.map(ground => "{ground} {spots.count(spot => truth.ground(spot) == ground)}")
    expect lines.has("{owner} has {truth.score(side)} points: {counts.join(", ")}.")
  }
}

fn drawn_at(lines: [Str], spot: Spot) -> Str {
  middle = lines[0].find(model.name_of(spot)[0]) else panic("there's no such column")
  lines[spot.1 + 7][middle - 1..middle + 2]
}

fn true_result(last: Board) -> Text {
  (west, east) = (last.score(-1), last.score(1))
  if west > east { return "Game over: West wins, {west} to {east}." }
  if east > west { return "Game over: East wins, {east} to {west}." }
  "Game over: a draw, {west} to {east}."
}

test "all that players are told in a game is true of the model" (seed: u64) {
  set_time_limit(120s)
  var current = Game(), boards: List<Board> = [model.opening()], rng = random.new(seed)
  loop {
    (before, allowed) = (copy boards[boards.size - 1], model.allowed(boards))
    (mover, _) = sides[(boards.size - 1) % 2]
    shown = screen(current, current.turn())
    expect_true_board(shown, before, allowed)
    (bend, outcome) = rng.choice(allowed) else {
      expect shown.ends_with("\n{true_result(before)}")
      break
    }

    bends = list_of(allowed.map(((spot, _)) => spot))
    expect shown.ends_with("\nYour move, {mover} (push {boards.size} of 24): {bends}")
    expect status(current, current.turn().opposite())
      == "{mover} to move (push {boards.size} of 24)."
    expect_true_moves(moves(current), before, allowed)

    (name, told) = (model.name_of(bend), true_sentences(before, outcome))
    supposed = preview(current, hex.cells(name)[0])
    expect supposed.starts_with("Suppose that {name} is pushed.\n{told}\n")
    expect_true_board(supposed, outcome.board, [])

    (player, earlier) = (current.turn(), copy current.position())
    push = current.play(player, hex.cells(name)[0])
    expect news(player, earlier, push) + "\n" == "{mover} pushes {name}.\n{told}"
    boards.push(outcome.board)
  }
}
