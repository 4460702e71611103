// What players see of a game, in plain ASCII. No text here ends with a newline.
import ./banks { Bank }
import ./game { Game }
import ./hex { Cell }
import ./position { Position, Push, Terrain }

// ## The board

// What a player is shown after each push.
pub fn screen(current: Game, viewer: Bank) -> Text {
  "\n{board(current.position(), current.legal_pushes())}\n{status(current, viewer)}"
}

// The board, with its key and the score. Each of `pushes` gets an arrow.
fn board(now: Position, pushes: [Push]) -> Text {
  letters = "    " + List.filled_by(hex.columns, column => "{hex.column_letter(column)}").join(" ")
  var lines: List<Text> = [letters]
  for row in 0..hex.rows {
    cells = hex.all_cells.filter(cell => cell.row == row)
    drawing = cells.map(cell => symbol(now, pushes, cell)).join(" ")
    indent = " ".repeat(2 * cells[0].column)
    number = "{row + 1}".pad_start(2)
    lines.push("{number} {indent}{drawing}{indent} {number}   {key_line(row)}".trim_end())
  }

  lines.push(letters)
  for bank in Bank.all { lines.push(score_line(now, bank)) }
  lines.join("\n")
}

fn symbol(now: Position, pushes: [Push], cell: Cell) -> Str {
  if now.terrain_at(cell) is some(terrain) {
    return terrain_symbol(terrain, now.bank_of(cell) else panic("a dry cell is on a bank"))
  }

  push = pushes.first_where(each => each.bend == cell) else return "~~~"
  if push.eroded[1].column < cell.column { "<~~" } else { "~~>" }
}

table terrain_symbol(terrain: Terrain, bank: Bank) -> Str {
  :land | :west => " . "
  :land | :east => " + "
  :silt | :west => " w "
  :silt | :east => " e "
  :farm | :west => " W "
  :farm | :east => " E "
  :lake | :west => "(w)"
  :lake | :east => "(e)"
}

table key_line(row: Int) -> Text {
  0    => "source at m1"
  3    => "West East   points"
  4    => terrain_key(:land)
  5    => terrain_key(:silt)
  6    => terrain_key(:farm)
  7    => terrain_key(:lake)
  9    => "<~~  ~~>  bends"
  12   => "sea below m13"
  else => ""
}

fn terrain_key(terrain: Terrain) -> Text {
  symbols = Bank.all.map(bank => terrain_symbol(terrain, bank)).join("  ")
  "{symbols}  {terrain.name} {terrain.points}"
}

fn score_line(now: Position, bank: Bank) -> Text {
  counts = Terrain.all.map(terrain => "{terrain.name} {now.holdings(bank, terrain).size}")
  "{bank.title} has {now.score(bank).with_noun("point", "points")}: {counts.join(", ")}."
}

// ## What a push does

// Each effect is a phrase that can follow "It" or a bend's name.
fn effects(before: Position, push: Push) -> List<Text> {
  var phrases: List<Text> = ["erodes {names(push.eroded)}"]
  lost_farms = push.eroded.filter(cell => before.terrain_at(cell) == :farm)
  if not lost_farms.is_empty() { phrases.push("washes away {farms_at(lost_farms)}") }
  lost_lakes = push.eroded.filter(cell => before.terrain_at(cell) == :lake)
  if not lost_lakes.is_empty() { phrases.push("washes away the lake at {names(lost_lakes)}") }

  for oxbow in push.oxbows {
    bank = push.after.bank_of(oxbow[0]) else panic("a lake is on a bank")
    phrases.push("leaves {bank.title} an oxbow lake of {oxbow.size} cells")
  }

  for bank in Bank.all {
    farms = push.after.farms_won(bank, since: before)
    if not farms.is_empty() { phrases.push("hands {bank.title} {farms_at(farms)}") }
    lakes = push.lakes_won(bank, since: before)
    if not lakes.is_empty() {
      phrases.push("hands {bank.title} the lake at {names(lakes)}")
    }
  }

  phrases
}

fn sentences(before: Position, push: Push) -> Text {
  effects(before, push).map(phrase => "It {phrase}.").join("\n")
}

pub fn news(player: Bank, before: Position, push: Push) -> Text {
  "{player.title} pushes {push.bend}.\n{sentences(before, push)}"
}

// Fails if the game would refuse the push, on either player's turn.
pub fn preview(current: Game, bend: Cell) -> Text {
  push = current.preview(bend)
  [
    "Suppose that {bend} is pushed.",
    sentences(current.position(), push),
    "",
    board(push.after, []),
    "That was only a preview.",
  ].join("\n")
}

// A line for each legal push, with the points that each bank would gain or lose.
pub fn moves(current: Game) -> Text {
  before = current.position()
  lines = current.legal_pushes().map(push => {
    gains = Bank.all.map(bank => signed(push.after.score(bank) - before.score(bank)).pad_start(4))
    "{"{push.bend}".pad_end(4)} {gains.join(" ")}  {effects(before, push).join(", ")}"
  })

  "Bend West East\n{lines.join("\n")}"
}

fn signed(number: Int) -> Text {
  if number > 0 { "+{number}" } else { "{number}" }
}

fn farms_at(cells: [Cell]) -> Text {
  "the {if cells.size == 1 { "farm" } else { "farms" }} at {names(cells)}"
}

fn names(cells: [Cell]) -> Text { cells.map(cell => "{cell}").join(" ") }

// ## What happens next

fn status(current: Game, viewer: Bank) -> Text {
  (west, east) = (current.position().score(:west), current.position().score(:east))
  count = "push {current.pushes_made() + 1} of {game.max_pushes}"
  match current.verdict() {
    some(:drawn) => "Game over: a draw, {west} to {east}."
    some(:won(bank)) => "Game over: {bank.title} wins, {max(west, east)} to {min(west, east)}."
    none if current.turn() != viewer => "{current.turn().title} to move ({count})."
    none => {
      bends = current.legal_pushes().map(push => push.bend)
      "Your move, {viewer.title} ({count}): {names(bends)}"
    }
  }
}

pub fn forfeit(loser: Bank, reason: Str) -> Text {
  "Game over: {loser.title} {reason}, so {loser.opposite().title} wins."
}
