// Gathers a client's bytes into a line, however they're split up and however many there are. It
// drops telnet's commands, and carries out backspaces.
import unicode

const max_size = 256

// A telnet command is an `escape` and a `signal`, or an `escape`, a `verb` and an `option`.
type Role = text | erase | cr | line_feed | escape | signal | verb | option

table role_of(byte: u8, previous: Role) -> Role {
  _            | :verb   => :option
  0xf0..=0xf9  | :escape => :signal
  0xfb..=0xfe  | :escape => :verb
  0xff         | _       => :escape
  0x08 or 0x7f | _       => :erase
  '\r'         | _       => :cr
  '\n'         | _       => :line_feed
  _            | _       => :text
}

// A line as far as it has come. `size` counts every byte that was sent, kept or not.
pub type Line {
  kept: List<u8> = [],
  size: Int = 0,
  last: Role = :text,
  pub readonly is_finished: Bool = false,
}

pub fn new() -> Line { Line {} }

// Takes `input` as far as the end of the line, and returns how many bytes that was.
pub fn Line.add(edit self, input: [u8]) -> Size {
  for at, byte in input {
    if @is_finished { return at }
    @add_byte(byte)
  }

  input.size
}

fn Line.add_byte(edit self, byte: u8) {
  role = role_of(byte, @last)
  if role is :line_feed {
    @is_finished = true
    return
  }

  @size += 1
  @last = role
  if @is_too_long() { return }

  match role {
    :text | :cr | :escape => @kept.push(byte)
    :signal | :verb => _ = @kept.pop()  // The escape has turned out to begin a command.
    :erase => @kept.truncate(without_last_character(@kept).size)
    :option | :line_feed => {}
  }
}

// A letter goes with its accents, however they're encoded. A byte that isn't UTF-8 goes alone.
fn without_last_character(bytes: [u8]) -> [u8] {
  var start = 0
  while bytes[start..].find_invalid_utf8() is some(at) { start += at + 1 }
  text = bytes[start..].utf8() else panic("the rest is valid")
  if text.is_empty() { return bytes[..max(start - 1, 0)] }
  bytes[..start + unicode.grapheme_start(text, text.size - 1)]
}

// A last CR belongs to the line's ending, which doesn't count.
pub fn Line.is_too_long(self) -> Bool { @size - Int(@last is :cr) > max_size }

// What was typed, without its ending. No part of a line that's too long can be had.
pub fn Line.typed(self) -> List<u8>? {
  if @is_too_long() { none } else { copy @kept.strip_suffix("\r") else @kept }
}
