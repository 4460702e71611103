// Gathers a client's bytes into a line, however they're split up and however many there are.

const max_size = 256

// A line as far as it has come. `size` counts every byte that was sent, kept or not.
pub type Line {
  kept: List<u8> = [],
  size: Int = 0,
  ends_with_cr: Bool = false,
  pub readonly is_finished: Bool = false,
}

pub fn new() -> Line { Line {} }

// Takes `input` as far as the end of the line, and returns how many bytes that was.
pub fn Line.add(edit self, input: [u8]) -> Size {
  for at, byte in input {
    if @is_finished { return at }
    @add_byte(byte)
  }

  input.size
}

fn Line.add_byte(edit self, byte: u8) {
  if byte == '\n' {
    @is_finished = true
    return
  }

  @size += 1
  @ends_with_cr = byte == '\r'
  if not @is_too_long() { @kept.push(byte) }
}

// A last CR belongs to the line's ending, which doesn't count.
pub fn Line.is_too_long(self) -> Bool { @size - Int(@ends_with_cr) > max_size }

// What was typed, without its ending. No part of a line that's too long can be had.
pub fn Line.typed(self) -> List<u8>? {
  if @is_too_long() { none } else { copy @kept.strip_suffix("\r") else @kept }
}
