// Pushing, looking and resigning in a game between people.
import tasks
import server/scenarios
import ./clients { connect, receive, send, start_game, take_turns }
import ./replies { east_begins, last_line, not_playing, offer, waiting }
import /src/main { with_server }
import /test/support/sample_games

with scenarios

test "both players see a whole game, and can then play again" {
  with_server(() => {
    start_game("ann", "bob")
    (ann, bob) = take_turns(sample_games.east_wins)
    expect ann == bob and ann.ends_with("\nGame over: East wins, 105 to 62.\n{offer}")
    expect send("ann", "push n2\n") == not_playing
    expect send("bob", "play\n") == waiting
    expect send("ann", "play\n").contains(east_begins)
  })
}

test "both players are told the same news, and a preview foretells it" {
  with_server(() => {
    start_game("ann", "bob")
    _ = take_turns("l4")
    effects = """
      It erodes o5 n6 l6.
      It leaves West an oxbow lake of 9 cells.
      It hands West the farms at i5 j6.
      """
    expect send("ann", "try m5\n").starts_with("Suppose that m5 is pushed.\n{effects}\n\n")

    bob = send("bob", "m5\n")
    ann = receive("ann")
    for heard in [ann, bob] { expect heard.starts_with("East pushes m5.\n{effects}\n\n") }
    expect last_line(ann).starts_with("Your move, West (push 3 of 24): ")
    expect last_line(bob) == "West to move (push 3 of 24)."
  })
}

test "a refused push gets its reason, and changes nothing" {
  with_server(() => {
    start_game("ann", "bob")
    _ = take_turns("h4 i3 k3")
    before = send("bob", "board\n")
    expect last_line(before).starts_with("Your move, East (push 4 of 24): ")
    for (client, bend, reason) in [
      ("ann", "s9", "it isn't your turn"),
      ("bob", "i3", "that would recreate an earlier position"),
      ("bob", "a1", "there's no such cell"),
      ("bob", "y7", "the river doesn't run there"),
      ("bob", "m1", "the river's ends don't move"),
      ("bob", "m7", "the river is straight there"),
    ] {
      expect send(client, "push {bend}\n") == "Refused: {reason}.\n"
    }

    expect receive("ann") == "" and send("bob", "board\n") == before
  })
}

test "each player sees the board from their own seat" {
  with_server(() => {
    start_game("ann", "bob")
    expect last_line(send("ann", "board\n")).starts_with("Your move, West (push 1 of 24): ")
    expect last_line(send("bob", "board\n")) == "West to move (push 1 of 24)."
  })
}

test "a push off the board is refused" {
  with_server(() => {
    start_game("ann", "bob")
    _ = take_turns("n2")
    expect send("bob", "o1\n") == "Refused: that would push the river off the board.\n"
  })
}

test "either player can look ahead, and the other isn't told" {
  with_server(() => {
    start_game("ann", "bob")
    before = send("ann", "board\n")
    for (player, other) in [("ann", "bob"), ("bob", "ann")] {
      preview = send(player, "try s9\n")
      expect preview.starts_with("Suppose that s9 is pushed.\nIt erodes t8 u9 t10.\n")
      expect preview.contains("\nWest has 57 points: ")
      expect send(player, "try m7\n") == "Refused: the river is straight there.\n"
      expect send(player, "moves\n").lines().size == 11
      expect receive(other) == ""
    }

    expect send("ann", "board\n") == before
  })
}

test "a push reaches only the game that its player is in" {
  with_server(() => {
    start_game("ann", "bob")
    start_game("cy", "di")
    connect(["eve"])
    before = send("cy", "board\n")
    _ = take_turns("s9")
    expect send("eve", "g5\nresign\nboard\n") == not_playing.repeat(3)
    expect send("cy", "board\n") == before and receive("di") == ""
  })
}

test "when both push at once, turns are kept and both see the same game" {
  with_server(() => {
    start_game("ann", "bob")
    heard = simulate(only: [], () => {
      tasks.map([("ann", "s9\nn2\n"), ("bob", "g5\nl12\n")], ((name, lines)) => {
        send(name, lines) + receive(name)
      })
    })

    pushes = heard.map(text => text.lines().filter(line => line.contains(" pushes ")))
    expect pushes[0] == pushes[1]
    expect pushes[0].size + heard.sum(text => text.count("Refused: it isn't your turn.")) == 4
    for count, line in pushes[0] { expect line.starts_with(["West", "East"][count % 2]) }
  })
}

test "when both resign at once, the game ends once" {
  with_server(() => {
    start_game("ann", "bob")
    heard = simulate(only: [], () => tasks.map(["ann", "bob"], name => send(name, "resign\n")))
    result = heard[0].lines()[0]
    expect result is "Game over: West resigns, so East wins."
      | "Game over: East resigns, so West wins."
    expect heard.sorted()
      == ["{result}\n{offer}", "{result}\n{offer}Refused: you aren't in a game.\n"]
  })
}
