// These tests run the real main on a simulated network and clock.
import tasks
import server/scenarios { checkpoint, close, send_sigterm, wait, write_bytes }

with scenarios

const waiting = "Waiting for an opponent.\n"

fn with_server(scenario: fn()) {
  scenarios.run(main, settings: ["--listen", "127.0.0.1:8090"], scenario)
}

// Sends text on the named connection, which stays open, and returns what arrives within a second.
fn send(client: Str, text: Str) -> Text { write_bytes(client, text, 1s).bytes().utf8_lossy() }

fn receive(client: Str) -> Text { send(client, "") }

fn connect(clients: [Str]) {
  for client in clients { expect receive(client).starts_with("Welcome to Oxbow.") }
}

fn start_game(west: Str, east: Str) {
  connect([west, east])
  expect send(west, "play\n") == waiting
  expect send(east, "play\n").starts_with("The game begins. You are East.\n")
  expect receive(west).starts_with("The game begins. You are West.\n")
}

// ## Finding a game

test "the first two clients to ask play each other, and a third waits" {
  with_server(() => {
    start_game("ann", "bob")
    connect(["cy"])
    expect send("cy", "play\n") == waiting
    expect send("ann", "play\n") == "Refused: you're already in a game.\n"
  })
}

test "a password pairs only those who give it, and nobody plays themselves" {
  with_server(() => {
    connect(["ann", "bob", "cy"])
    expect send("ann", "play\nplay otter\nplay otter\n") == waiting.repeat(3)
    expect send("bob", "play\n") == waiting
    expect send("cy", "play Otter\n").contains("You are East.")
    expect receive("ann").contains("You are West.")
    expect receive("bob") == ""
  })
}

test "clients that ask at once each get one seat" {
  with_server(() => {
    clients = ["ann", "bob", "cy", "di"]
    connect(clients)
    heard =
      simulate(only: [], () => tasks.map(clients, name => send(name, "play\n") + receive(name)))
    expect heard.map(text => text.count("You are West.")).sorted() == [0, 0, 1, 1]
    expect heard.all(text => text.count("The game begins.") == 1)
  })
}

// ## Leaving

test "a client that left while waiting isn't paired" {
  with_server(() => {
    connect(["ann", "bob"])
    expect send("ann", "play\n") == waiting
    close("ann")
    wait(1s)
    expect send("bob", "play\n") == waiting
  })
}

test "however a player leaves, the other is told and can play again" {
  with_server(() => {
    start_game("ann", "bob")
    match each("close", "quit", "long line") {
      "close" => close("ann")
      "quit" => expect send("ann", "quit\n") == "Goodbye.\n"
      else => expect send("ann", "x".repeat(300)) == "That line is too long. Goodbye.\n"
    }

    expect receive("bob") == "Your opponent has left.\n"
    expect send("bob", "play\n") == waiting
  })
}

test "a stranger's bad line closes the connection, and a player's doesn't" {
  with_server(() => {
    start_game("ann", "bob")
    connect(["stranger"])
    reply = write_bytes("stranger", "HELO mail\nplay\n", 1s)
    expect reply.bytes().starts_with("Refused: that isn't a command")
    expect reply.is_closed()

    expect send("ann", "\r\npaly\r\n").starts_with("Refused: that isn't a command")
    expect send("ann", "play\r\n") == "Refused: you're already in a game.\n"
  })
}

test "only a client without a seat is dropped for silence" {
  with_server(() => {
    start_game("ann", "bob")
    connect(["cy", "di"])
    expect send("cy", "play\n") == waiting
    wait(2h, jumps: 10)
    for seated in ["ann", "bob", "cy"] { expect receive(seated) == "" }
    expect receive("di") == "You've been silent for too long. Goodbye.\n"
  })
}

test "a shutdown tells the players, and doesn't wait for them" {
  with_server(() => {
    start_game("ann", "bob")
    since = checkpoint()
    send_sigterm()
    expect since.exit_codes() == [0]
    expect checkpoint().at - since.at < 1000
    for player in ["ann", "bob"] { expect receive(player) == "The server is shutting down.\n" }
  })
}
