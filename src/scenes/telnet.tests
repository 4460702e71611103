// Telnet's commands, and backspaces.
import server/scenarios { write_bytes }
import ./clients { briefly, connect, receive, send }
import ./replies { east_begins, last_line, too_long, too_long_for_newcomer, waiting, west_begins }
import /src/main { with_server }

with scenarios

const negotiation: [u8] = [0xff, 0xfb, 0x1f, 0xff, 0xfd, 0x03]

test "a telnet client that negotiates as it connects can play" {
  with_server(() => {
    connect(["ann"])
    expect send("ann", concat([negotiation, "play\r\n"])) == waiting
  })
}

test "telnet's commands get no reply, and backspaces mend a word" {
  with_server(() => {
    connect(["ann", "bob"])
    expect send("ann", concat([negotiation, "\n"])) == ""
    expect send("ann", "play ottx\u{8}er\n") == waiting
    heard = send("bob", concat([[0xff, 0xfb, 0x1f, 0x7f], "play ottü\u{7f}er\n"]))
    expect heard.starts_with(east_begins) and receive("ann").starts_with(west_begins)
    heard_push = send("ann", concat([[0xff, 0xf4, 0xff, 0xfd, 0x06], "l4\n"]))
    expect heard_push.starts_with("West pushes l4.\n")
    expect last_line(heard_push) == "East to move (push 2 of 24)."
  })
}

type Key = letter(Letter) | backspace | delete

table Letter | text: Str {
  plain      | "x"
  accented   | "ü"
  combined   | "u\u{308}"
  wide       | "川"
  emoji      | "🦦"
}

// An option can be any byte, even one that would otherwise end a line or erase.
type TelnetCommand = signal(Signal) | option(Verb, u8) | odd_option(Verb, OddOption)

type Signal = u8 where 0xf0 <= it <= 0xf9

type Verb = u8 where 0xfb <= it <= 0xfe

table OddOption | byte: u8 {
  line_feed     | 0x0a
  cr            | 0x0d
  backspace     | 0x08
  delete        | 0x7f
  escape        | 0xff
}

fn TelnetCommand.bytes(self) -> List<u8> {
  match self {
    :signal(code) => [0xff, code]
    :option(verb, option) => [0xff, verb, option]
    :odd_option(verb, option) => [0xff, verb, option.byte]
  }
}

type PieceSize = Int where 1 <= it <= 300

test "a word is what its typist sees, wherever telnet's commands come and however it's split" (
  keys: List<Key>,
  commands: List<(u8, TelnetCommand)>,
  piece_size: PieceSize,
  is_newcomer: Bool,
) {
  set_time_limit(120s)
  var seen = List<Text>(), typed: Text = "\u{8}play w"
  for key in keys {
    match key {
      :letter(letter) => {
        seen.push(letter.text)
        typed.add(letter.text)
      }
      :backspace | :delete => if seen.pop() is not none {
        typed.add(if key is :backspace { "\u{8}" } else { "\u{7f}" })
      }
    }
  }

  // A command may come even in the middle of a character.
  var sent = List<u8>()
  for at in 0..=typed.size {
    for (place, command) in commands {
      if Int(place) % (typed.size + 1) == at { sent.append(command.bytes()) }
    }

    sent.push(typed.get(at) else '\n')
  }

  with_server(() => {
    connect(["ann", "bob"])
    if not is_newcomer { _ = send("ann", "help\n") }
    _ = send("bob", "play w{seen.join("")}\n")
    var heard = Text()
    for piece in sent.chunks(piece_size) {
      expect heard == ""
      reply = write_bytes("ann", piece, briefly)
      heard = reply.bytes().utf8_lossy()
      if reply.is_closed() { break }
    }

    if sent.size - 1 <= 256 {
      expect heard.starts_with(east_begins) and last_line(heard) == "West to move (push 1 of 24)."
    } else {
      expect heard == if is_newcomer { too_long_for_newcomer } else { too_long }
    }
  })
}
