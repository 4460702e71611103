// Parses a client's line into a command.

pub type Command =
  | play(password: Text)  // The password is empty for a game with anyone.
  | quit

// Case and extra spaces don't matter, since people type these lines.
pub fn parse(line: [u8]) -> Command? {
  text = (try line.utf8()).lower_ascii()
  match text.words().list() {
    ["play"] => :play("")
    ["play", password] => :play(password)
    ["quit"] => :quit
    else => none
  }
}

expect parse("  PLAY  Otter ") == :play("otter")
expect parse("play with me") is none
expect parse([0xff]) is none
