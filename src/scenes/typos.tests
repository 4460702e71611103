// Lines that aren't commands. One closes the connection only if no command has come before it.
import server/scenarios { checkpoint, write_bytes }
import ./clients { connect, send, start_game }
import ./replies {
  already_playing, connect_again, last_line, no_such_cell, not_a_command, only_waiting, too_long,
  waiting,
}
import /src/main { with_server }

with scenarios

test "a stranger's bad line closes the connection, and a player's doesn't" {
  with_server(() => {
    start_game("ann", "bob")
    connect(["stranger"])
    reply = write_bytes("stranger", "HELO mail\nplay\n", 1s)
    expect reply.bytes().starts_with(not_a_command)
    expect reply.is_closed()

    expect send("ann", "\r\npaly\r\n").starts_with(not_a_command)
    expect send("ann", "play\r\n") == already_playing
  })
}

test "a newcomer who begins with a typo is told to connect again" {
  (line, refusal) = each(("paly\n", not_a_command), ("push z9\n", no_such_cell))
  with_server(() => {
    connect(["ann"])
    reply = write_bytes("ann", line, 1s)
    expect reply.bytes().utf8_lossy() == refusal + connect_again and reply.is_closed()
  })
}

test "after any command, even a refused one, a typo is only refused" {
  command = each(
    "rules",
    "help",
    "play",
    "practice",
    "rematch",
    "hint",
    "ready",
    "board",
    "moves",
    "resign",
    "l4",
    "try l4",
  )
  with_server(() => {
    connect(["ann"])
    for _ in 0..2 {
      expect send("ann", "{command}\n") != ""
      expect send("ann", "paly\n") == not_a_command and send("ann", "push z9\n") == no_such_cell
    }

    expect send("ann", "play\n") == if command == "practice" { only_waiting } else { waiting }
  })
}

test "a blank line is ignored, and doesn't count as a command" {
  with_server(() => {
    connect(["stranger"])
    expect send("stranger", "\n  \r\n\t\n") == ""
    expect write_bytes("stranger", "HELO mail\n", 1s).is_closed()
  })
}

test "a first line that looks like a browser's gets no reply, and a later one is only refused" {
  (line, refusal) = each(("GET / HTTP/1.1\r\n", not_a_command), ("push  HTTP/\n", no_such_cell))
  with_server(() => {
    connect(["ann", "bob"])
    reply = write_bytes("ann", line, 1s)
    expect reply.is_closed() and reply.bytes().is_empty()

    expect send("bob", "play\n") == waiting
    expect send("bob", line) == refusal
  })
}

type Entry = command(Request) | push(Text) | other(Text) | too_long

type Request =
  | play
  | practice
  | rematch
  | moves
  | board
  | resign
  | hint
  | ready
  | rules
  | help
  | quit

test "whatever a newcomer types, only a browser is hung up on without a goodbye" (
  entries: List<Entry>,
) {
  with_server(() => {
    connect(["ann"])
    since = checkpoint()
    for count, entry in entries {
      line = match entry {
        :command(request) => "{request.name}"
        :push(cell) => "push {cell}"
        :other(text) => "{text}"
        :too_long => "x".repeat(300)
      }

      reply = write_bytes("ann", "{line}\n", 1s)
      if since.was_logged("a session started with HTTP, TLS or STUN") {
        expect count == 0 and reply.is_closed() and reply.bytes().is_empty()
      } else {
        expect reply.is_closed() == last_line(reply.bytes().utf8_lossy()).contains("Goodbye.")
      }

      if reply.is_closed() { break }
    }
  })
}
