// Parses a client's line into a command.
import unicode
import ./hex { Cell }

pub type Command =
  | play(password: Text)  // The password is empty for a game with anyone.
  | in_game(GameCommand)
  | rules
  | help
  | quit

pub type GameCommand = push(Cell) | preview(Cell) | moves | board | resign

pub type ParseError = unknown_command | no_such_cell

// Case and extra spaces don't matter, since people type these lines.
pub fn parse(line: [u8]) -> Command {
  text = line.utf8() else fail ParseError.unknown_command
  match unicode.words(unicode.name_key(text)) {
    ["play"] => :play("")
    ["play", password] => :play(password)
    ["push", name] => :in_game(:push(parse_cell(name)))
    ["try", name] => :in_game(:preview(parse_cell(name)))
    ["moves"] => :in_game(:moves)
    ["board"] => :in_game(:board)
    ["resign"] => :in_game(:resign)
    ["rules"] => :rules
    ["help"] => :help
    ["quit"] => :quit
    [word] if hex.parse_cell(word) is some(cell) => :in_game(:push(cell))
    else => fail ParseError.unknown_command
  }
}

fn parse_cell(name: Str) -> Cell { hex.parse_cell(name) else fail ParseError.no_such_cell }

expect parse("  PLAY  Otter ") == :play("otter")
expect parse("play résumé") != parse("play resume")
expect parse("G5") == parse("push g5")
expect parse("push g4") fails :no_such_cell
expect parse("play with me") fails :unknown_command
expect parse("resign or not") fails :unknown_command
expect parse("push g5 h6") fails :unknown_command
expect parse([0xff]) fails :unknown_command
