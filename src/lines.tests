// Returns what was typed, if `sent` is just one whole line.
fn typed(sent: [u8]) -> List<u8>? {
  var line = new()
  expect line.add(sent) == sent.size and line.is_finished
  line.typed()
}

fn expect_typed(sent: [u8], expected: [u8]) { expect typed(sent) == copy expected }

test "only telnet's commands are dropped" {
  expect_typed([0xff, 0xef, 0xff, 0xfa, 0xf4, 0xfb, '\n'], [0xff, 0xef, 0xff, 0xfa, 0xf4, 0xfb])
  expect_typed(['a', 0xff, '\n'], ['a', 0xff])
  expect_typed([0xff, 0xff, 0xf4, 0xf4, '\n'], [0xff, 0xf4])
}

test "a backspace erases one character or one stray byte, if there is one" {
  expect_typed("a\u{8}\u{7f}\u{8}b\r\n", "b")
  expect_typed(['a', each(0xfc, 0xb0, 0xc3, 0xff), 0x08, '\n'], "a")
  expect_typed(concat([[0xfc], "aü\u{8}\n"]), [0xfc, 'a'])
}

test "commands, backspaces and what they erase all count toward the 256 bytes" {
  noise: List<u8> = each([0xff, 0xf1, 0xff, 0xf1], ['x', 'x', 0x08, 0x7f], [' ', 0xff, 0xfd, '\r'])
  ending = each("\n", "\r\n")
  expect typed(concat([" ".repeat(252), noise, ending])) is not none
  expect typed(concat([" ".repeat(253), noise, ending])) is none
}

test "a telnet option doesn't end even a line that's too long" {
  expect typed(concat(["x".repeat(300), [0xff, 0xfb, '\n'], "resign\n"])) is none
}

test "any bytes at all are taken, and no more than a line's worth is kept" (sent: List<u8>) {
  var line = new()
  for _ in 0..20 { _ = line.add(sent) }
  expect line.kept.size <= 257
}
