// Parses a client's line into a command.
import unicode
import ./banks { Bank }
import ./computer { Level }
import ./hex { Cell }

// The client's own task deals with a hint, which takes thought, and with leaving.
pub type Command = in_lobby(LobbyCommand) | hint | quit

pub type LobbyCommand =
  | play(word: Text)  // The word is empty for a game with anyone.
  | practice(level: Level, bank: Bank)
  | rematch
  | in_game(GameCommand)
  | ready
  | rules
  | help

pub type GameCommand = push(Cell) | preview(Cell) | moves | board | resign

pub type ParseError = unknown_command | no_such_cell

// Case and extra spaces don't matter, since people type these lines.
pub fn parse(line: [u8]) -> Command {
  text = line.utf8() else fail ParseError.unknown_command
  key = unicode.name_key(text)
  words = unicode.words(key)
  match words {
    ["hint"] => :hint
    ["quit"] => :quit
    else => :in_lobby(parse_lobby_command(words))
  }
}

fn parse_lobby_command(words: [Str]) -> LobbyCommand {
  match words {
    ["play"] => :play("")
    ["play", word] => :play(word)
    ["practice", ..] => parse_practice(words[1..])
    ["rematch"] => :rematch
    ["push", name] => :in_game(:push(parse_cell(name)))
    ["try", name] => :in_game(:preview(parse_cell(name)))
    ["moves"] => :in_game(:moves)
    ["board"] => :in_game(:board)
    ["resign"] => :in_game(:resign)
    ["ready"] => :ready
    ["rules"] => :rules
    ["help"] => :help
    [word] if hex.parse_cell(word) is some(cell) => :in_game(:push(cell))
    else => fail ParseError.unknown_command
  }
}

// There may be a level and a bank, in either order.
fn parse_practice(choices: [Str]) -> LobbyCommand {
  var level: Level? = none, bank: Bank? = none
  for word in choices {
    if level is none and Level.from_name(word) is some(named) {
      level = named
    } else if bank is none and Bank.from_name(word) is some(named) {
      bank = named
    } else {
      fail ParseError.unknown_command
    }
  }

  :practice(level else :medium, bank else :west)
}

fn parse_cell(name: Str) -> Cell { hex.parse_cell(name) else fail ParseError.no_such_cell }

expect parse("  PLAY  Otter ") == :in_lobby(:play("otter"))
expect parse("play résumé") != parse("play resume")
expect parse("practice") == :in_lobby(:practice(:medium, :west))
expect parse("practice east") == :in_lobby(:practice(:medium, :east))
expect parse("practice easy") == :in_lobby(:practice(:easy, :west))
expect parse("PRACTICE East  hard") == :in_lobby(:practice(:hard, :east))
expect parse("practice hard east") == :in_lobby(:practice(:hard, :east))
expect parse("practice easy easy") fails :unknown_command
expect parse("practice west east") fails :unknown_command
expect parse("practice easy west now") fails :unknown_command
expect parse("G5") == parse("push g5")
expect parse("push g4") fails :no_such_cell
expect parse("play with me") fails :unknown_command
expect parse("resign or not") fails :unknown_command
expect parse("push g5 h6") fails :unknown_command
expect parse([0xff]) fails :unknown_command
