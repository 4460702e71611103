// What becomes of a game, a place in line and the news when a client leaves.
import tasks
import server/scenarios { close, send_sigterm, wait, write_bytes }
import ./clients { connect, receive, send, start_game }
import ./replies { goodbye, last_line, shared_news, waiting, west_has_left }
import /src/main { with_server }

with scenarios

test "a client that left while waiting isn't paired" {
  with_server(() => {
    connect(["ann", "bob"])
    expect send("ann", "play\n") == waiting
    close("ann")
    wait(1s)
    expect send("bob", "play\n") == waiting
  })
}

test "a client that leaves its practice gives up its place too" {
  with_server(() => {
    connect(["ann", "bob"])
    _ = send("ann", "play\npractice\n")
    if each(true, false) { close("ann") } else { expect send("ann", "quit\n") == goodbye }
    wait(1s)
    expect send("bob", "play\n") == waiting
  })
}

test "however a player leaves, the other is told and can play again" {
  with_server(() => {
    start_game("ann", "bob")
    if each(true, false) { close("ann") } else { expect send("ann", "quit\n") == goodbye }
    expect receive("bob") == west_has_left
    expect send("bob", "play\n") == waiting
  })
}

test "a player who stops reading for a minute forfeits, and doesn't hold up the other" {
  with_server(() => {
    start_game("ann", "bob")
    _ = write_bytes("ann", "rules\n".repeat(200), 0s)
    wait(50s)
    expect last_line(send("bob", "board\n")) == "West to move (push 1 of 24)."
    wait(20s)
    expect receive("bob") == west_has_left
  })
}

test "both players hear all that happened in a game, however and whenever a connection ends" {
  set_time_limit(120s)
  lines = each("h4\nresign\n", "resign\nplay\n", "h4\n")
  last_words = each("", "play\n", "quit\n", "x".repeat(300), "x".repeat(300) + "\nquit\n")
  is_shutdown = each(true, false)
  with_server(() => {
    start_game("ann", "bob")
    (ann, bob, _) = simulate(only: [], () => {
      tasks.all(
        () => send("ann", lines),
        () => send("bob", last_words),
        () => if is_shutdown { send_sigterm() },
      )
    })

    expect shared_news(ann + receive("ann")) == shared_news(bob + receive("bob"))
  })
}
