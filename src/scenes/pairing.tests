// Who meets whom after `play`, and keeping a place in line.
import tasks
import server/scenarios
import ./clients { connect, receive, send, start_game, take_turns }
import ./replies { already_playing, east_begins, goodbye, waiting, west_begins }
import /src/main { with_server }

with scenarios

test "the first two clients to ask play each other, and a third waits" {
  with_server(() => {
    start_game("ann", "bob")
    connect(["cy"])
    expect send("cy", "play\n") == waiting
    expect send("ann", "play\n") == already_playing
  })
}

test "a word pairs only those who give it, and nobody plays themselves" {
  with_server(() => {
    connect(["ann", "bob", "cy"])
    expect send("ann", "play\nplay otter\nplay otter\n") == waiting.repeat(3)
    expect send("bob", "play\n") == waiting
    expect send("cy", "play Otter\n").contains(east_begins)
    expect receive("ann").contains(west_begins)
    expect receive("bob") == ""
  })
}

test "case, extra spaces and blank lines don't matter in any alphabet" {
  (word, line) = each(
    ("выдра", "Play Выдра"),
    ("éclair", "PLAY ÉCLAIR"),
    ("caf\u{e9}", "play cafe\u{301}"),
    ("otter", "play otter\u{a0}"),
    ("川", "play\u{3000}川"),
    ("川", "\u{3000}\nplay 川"),
  )
  with_server(() => {
    connect(["ann", "bob"])
    expect send("ann", "play {word}\n") == waiting
    expect send("bob", "{line}\n").starts_with(east_begins)
  })
}

test "a waiting client keeps its place while others come, push and go" {
  with_server(() => {
    connect(["cy"])
    expect send("cy", "play otter\n") == waiting
    start_game("ann", "bob")
    _ = take_turns("s9")
    expect send("ann", "quit\n") == goodbye
    expect send("bob", "play otter\n").contains(east_begins)
    expect receive("cy").starts_with(west_begins)
  })
}

test "a waiting client keeps its place while it reads, or is refused" {
  lines = each("rules\nhelp\n", "board\nmoves\ntry l4\nl4\nresign\n", "paly\n\n")
  with_server(() => {
    connect(["ann", "bob"])
    expect send("ann", "play\n{lines}").starts_with(waiting)
    expect send("bob", "play\n").starts_with(east_begins)
    expect receive("ann").starts_with(west_begins)
  })
}

test "clients that ask at once each get one seat" {
  with_server(() => {
    clients = ["ann", "bob", "cy", "di"]
    connect(clients)
    heard =
      simulate(only: [], () => tasks.map(clients, name => send(name, "play\n") + receive(name)))
    expect heard.map(text => text.count("You are West.")).sorted() == [0, 0, 1, 1]
    expect heard.all(text => text.count("The game begins.") == 1)
  })
}
