// Stopping the server.
import tasks
import server/scenarios { checkpoint, send_sigterm, wait, write_bytes }
import ./clients { ask_for_rematch, connect, finish_game, receive, receive_rest, send, start_game }
import ./replies { pushes_in, shutting_down }
import /src/main { with_server }

with scenarios

// ## Everyone is told, and quickly

test "a shutdown tells the players, and doesn't wait for them" {
  with_server(() => {
    start_game("ann", "bob")
    since = checkpoint()
    send_sigterm()
    expect since.exit_codes() == [0]
    expect checkpoint().at - since.at < 1000
    for player in ["ann", "bob"] { expect receive(player) == shutting_down }
  })
}

test "a shutdown tells a client that isn't playing, whatever it last did" {
  with_server(() => {
    connect(["ann"])
    _ = send("ann", each("", "help\n", "play\n", "practice\n"))
    since = checkpoint()
    send_sigterm()
    expect since.exit_codes() == [0] and checkpoint().at - since.at < 1000
    expect receive("ann") == shutting_down
  })
}

test "a shutdown tells both players when one has asked for a rematch" {
  with_server(() => {
    finish_game()
    ask_for_rematch("ann", "bob")
    since = checkpoint()
    send_sigterm()
    expect since.exit_codes() == [0] and checkpoint().at - since.at < 1000
    for player in ["ann", "bob"] { expect receive(player) == shutting_down }
  })
}

test "a client that doesn't read or doesn't finish its line holds up a shutdown for under 4 s" {
  with_server(() => {
    start_game("ann", "bob")
    _ = write_bytes("ann", each("pu", "rules\n".repeat(200)), 0s)
    wait(1s)
    since = checkpoint()
    send_sigterm()
    expect since.exit_codes() == [0]
    expect checkpoint().at - since.at < 4000
    expect receive("bob") == shutting_down
  })
}

test "a shutdown doesn't wait for the computer, and gives practice no result" {
  with_server(() => {
    connect(["ann"])

    // She doesn't read yet, so the server hasn't come to the last line when it's told to stop.
    last = each("l4", "hint")
    _ = write_bytes("ann", "practice\n{"rules\n".repeat(200)}{last}\n", 0s)
    since = checkpoint()
    (_, heard) = tasks.all(
      () => send_sigterm(),
      () => {
        wait(200ms)
        receive_rest("ann")
      },
    )

    expect since.exit_codes() == [0] and heard.ends_with(shutting_down)
    expect heard.count("West goes first.") == 200
    expect pushes_in(heard).has("West pushes l4.") == (last == "l4")
    expect not ["East pushes", "Hint", "Game over"].any(words => heard.contains(words))
  })
}

// ## Nobody wins by it

test "a shutdown gives nobody a win, even a player who is busy at the time" {
  with_server(() => {
    start_game("ann", "bob")
    (heard, _) = simulate(
      only: [],
      () => tasks.all(() => send("bob", "moves\n".repeat(3)), () => send_sigterm()),
    )
    expect not (heard + receive("bob") + receive("ann")).contains("Game over")
  })
}

test "a shutdown gives nobody a win, even if one player's commands run out before the other's" {
  with_server(() => {
    start_game("ann", "bob")

    // Neither reads yet, so the server is still answering both when it's told to stop.
    for (player, count) in [("ann", 100), ("bob", 200)] {
      _ = write_bytes(player, "rules\n".repeat(count), 0s)
    }

    (_, heard) = tasks.all(
      () => send_sigterm(),
      () => {
        wait(200ms)
        ["ann", "bob"].map(player => receive_rest(player))
      },
    )

    for text in heard {
      expect not text.contains("Game over")
      expect text.ends_with(shutting_down)
    }
  })
}

test "a resignation that comes with a shutdown is announced to both players or to neither" {
  with_server(() => {
    start_game("ann", "bob")
    (reply, _) =
      simulate(only: [], () => tasks.all(() => send("bob", "resign\n"), () => send_sigterm()))
    (ann, bob) = (receive_rest("ann"), reply + receive_rest("bob"))
    expect ann.contains("Game over") == bob.contains("Game over")
  })
}
