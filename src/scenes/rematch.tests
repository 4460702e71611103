// Asking for a rematch, and how a request is accepted, withdrawn or lapses.
import tasks
import server/scenarios { checkpoint, close, wait }
import ./clients {
  ask_for_rematch, connect, expect_news_at, finish_game, news, receive, send, start_clock,
  start_game, take_turns, wait_until,
}
import ./replies {
  already_playing, asked, east_begins, goodbye, last_line, no_rematch, not_a_command, offer,
  only_waiting, pushes_in, request_off, too_long, waiting, wants_rematch, warning, west_begins,
  west_is_late, west_resigns,
}
import /src/main { with_server }
import /test/support/sample_games

with scenarios

// ## A rematch that begins

test "a rematch begins as any game does, with the banks swapped" {
  with_server(() => {
    connect(["cy", "di"])
    _ = send("cy", "play\n")
    (east, west) = (send("di", "play\n"), receive("cy"))
    expect west.starts_with("{west_begins}You have 10 minutes for each push.\n")

    finish_game()
    ask_for_rematch("ann", "bob")
    expect send("bob", "rematch\n") == west and receive("ann") == east
    heard = send("bob", "l4\n")
    expect heard.starts_with("West pushes l4.\n")
    expect last_line(heard) == "East to move (push 2 of 24)."
  })
}

test "the banks are swapped whoever asks, and each rematch has to be asked for anew" {
  with_server(() => {
    finish_game()
    ask_for_rematch("bob", "ann")
    expect send("ann", "rematch\n").starts_with(east_begins)
    expect receive("bob").starts_with(west_begins)

    _ = (send("bob", "resign\n"), receive("ann"))
    expect send("ann", "REMATCH\n") == asked
    wait(5m)
    expect news() == ("", wants_rematch)
    expect send("bob", "rematch\n").starts_with(east_begins)
    expect receive("ann").starts_with(west_begins)
  })
}

test "a game that's played out with 24 hours for each push has the same in its rematch" {
  with_server(() => {
    start_game("ann", "bob", "play otter\n")
    (ann, bob) = take_turns("l4 k5 m7 l8 n2 k9 m11 j10 k11 j12 h12 p2 o3 n2")
    expect ann == bob and ann.ends_with("\nGame over: East wins, 109 to 60.\n{offer}")

    ask_for_rematch("ann", "bob")
    start = checkpoint()
    told = "You have 24 hours for each push.\n"
    expect send("bob", "rematch\n").starts_with(west_begins + told)
    expect receive("ann").starts_with(east_begins + told)
    expect_news_at(start, 23h + 59m, ann: "", bob: warning)
    expect_news_at(start, 24h, ann: west_is_late, bob: west_is_late)
  })
}

test "a draw can have a rematch" {
  with_server(() => {
    start_game("ann", "bob", "play otter\n")
    (ann, bob) = take_turns(sample_games.drawn)
    expect ann == bob and ann.ends_with("\nGame over: a draw, 96 to 96.\n{offer}")

    ask_for_rematch("ann", "bob")
    told = "You have 24 hours for each push.\n"
    expect send("bob", "rematch\n").starts_with(west_begins + told)
    expect receive("ann").starts_with(east_begins + told)
  })
}

test "a loss on time can have a rematch, whose clock starts when it's accepted" {
  with_server(() => {
    connect(["ann", "bob"])
    start = start_clock("play", "10 minutes")
    expect_news_at(start, 9m, ann: warning, bob: "")
    expect_news_at(start, 10m, ann: west_is_late, bob: west_is_late)
    wait_until(start, 11m)
    ask_for_rematch("ann", "bob")
    wait_until(start, 25m)
    _ = (send("bob", "rematch\n"), receive("ann"))
    expect_news_at(start, 34m, ann: "", bob: warning)
    expect_news_at(start, 35m, ann: west_is_late, bob: west_is_late)
  })
}

test "both players give up their places in line for a rematch, which keeps its own time" {
  with_server(() => {
    finish_game()
    expect send("ann", "play\n") == waiting and send("bob", "play otter\n") == waiting
    ask_for_rematch("ann", "bob")
    expect send("bob", "rematch\n").starts_with("{west_begins}You have 10 minutes for each push.\n")
    connect(["cy"])
    expect send("cy", "play\nplay otter\n") == waiting.repeat(2)
  })
}

test "when both ask at once, one rematch begins" {
  with_server(() => {
    finish_game()
    heard = simulate(only: [], () => {
      tasks.map(["ann", "bob"], name => send(name, "rematch\n") + receive(name))
    })

    before = [heard[0].cut_text(east_begins).0, heard[1].cut_text(west_begins).0]
    expect before.sorted() == [asked, wants_rematch]
    expect heard.all(text => text.count("The game begins.") == 1)
  })
}

test "a player who's accepted just as a stranger comes gets one game" {
  with_server(() => {
    finish_game()
    connect(["cy"])
    _ = send("ann", "play\n")
    ask_for_rematch("ann", "bob")
    (bob, cy) = simulate(
      only: [],
      () => tasks.all(() => send("bob", "rematch\n"), () => send("cy", "play\n")),
    )
    ann = receive("ann")
    expect ann.count("The game begins.") == 1
    if ann.starts_with(east_begins) {
      expect bob.starts_with(west_begins) and cy == waiting
    } else {
      expect bob == request_off + no_rematch and cy.starts_with(east_begins)
      expect ann.starts_with(request_off + west_begins)
    }
  })
}

// ## A request that stands

test "the opponent is told of a request once, and a stranger who's waiting hears nothing" {
  with_server(() => {
    finish_game()
    connect(["cy", "di"])
    expect send("cy", "play\n") == waiting
    expect send("ann", "rematch\n".repeat(3)) == asked.repeat(3)
    expect receive("bob") == wants_rematch
    expect send("bob", "rematch\n").starts_with(west_begins)
    expect receive("cy") == ""
    expect send("di", "play\n").starts_with(east_begins) and receive("cy").starts_with(west_begins)
  })
}

test "a request outlasts other commands, and costs nobody their place in line" {
  with_server(() => {
    finish_game()
    _ = (send("ann", "play\n"), send("bob", "play otter\n"))
    ask_for_rematch("ann", "bob")
    _ = send("ann", "help\npractice\nl4\nresign\n")
    wait(48h, jumps: 10)
    connect(["cy"])
    match each("ann", "bob", "rematch") {
      "ann" => expect send("cy", "play\n").starts_with(east_begins)
      "bob" => expect send("cy", "play otter\n").starts_with(east_begins)
      else => expect send("bob", "rematch\n").starts_with(west_begins)
    }
  })
}

test "the other player's play leaves a request standing, if it has to wait" {
  with_server(() => {
    finish_game()
    ask_for_rematch("ann", "bob")
    expect send("bob", "play other\n") == waiting and receive("ann") == ""
    expect send("bob", "rematch\n").starts_with(west_begins)
    expect receive("ann").starts_with(east_begins)
  })
}

test "a play that's refused withdraws nothing" {
  with_server(() => {
    finish_game()
    ask_for_rematch("ann", "bob")
    expect send("ann", "play my friend\n") == not_a_command
    expect send("ann", "play{" ".repeat(300)}\n") == too_long and receive("bob") == ""
    expect send("bob", "rematch\n").starts_with(west_begins)
    expect receive("ann").starts_with(east_begins)
  })
}

// ## No rematch to be had

test "there's no rematch before a game against a person, or during one" {
  with_server(() => {
    connect(["cy"])
    expect send("cy", "rematch\n") == no_rematch
    expect send("cy", "practice\nrematch\n").ends_with(no_rematch)
    expect send("cy", "resign\n") == west_resigns
    expect send("cy", "rematch\n") == no_rematch and send("cy", "rematch now\n") == not_a_command

    start_game("ann", "bob")
    expect send("ann", "rematch\n") == already_playing and receive("bob") == ""
  })
}

test "a game that the opponent left is still the last game, and has no rematch" {
  with_server(() => {
    finish_game()
    ask_for_rematch("bob", "ann")
    connect(["cy"])
    _ = (send("ann", "play\n"), send("cy", "play\nquit\n"))
    expect receive("ann").ends_with("Game over: East has left, so West wins.\n")
    expect receive("bob") == request_off
    expect send("ann", "rematch\n") == no_rematch and receive("bob") == ""
  })
}

// ## A request that's off

test "play withdraws a request, so the friend isn't left waiting alone" {
  with_server(() => {
    finish_game()
    connect(["cy"])
    expect send("ann", "rematch\nplay friend\n") == asked + request_off + waiting
    expect receive("bob") == wants_rematch + request_off
    ask_for_rematch("bob", "ann")

    expect send("cy", "play friend\n").starts_with(east_begins)
    heard = receive("ann")
    expect heard.starts_with(request_off + west_begins) and heard.count(request_off) == 1
    expect receive("bob") == request_off
  })
}

test "a player who withdraws a request goes on practicing" {
  with_server(() => {
    finish_game()
    _ = send("ann", "practice\n")
    ask_for_rematch("ann", "bob")
    expect send("ann", "play friend\n") == request_off + only_waiting
    expect receive("bob") == request_off
    expect pushes_in(send("ann", "l4\n")) == ["West pushes l4.", "East pushes j4."]
  })
}

test "a request that's accepted just as it's withdrawn either begins a game or is off" {
  with_server(() => {
    finish_game()
    ask_for_rematch("ann", "bob")
    heard = simulate(only: [], () => {
      tasks.map([("ann", "play friend\n"), ("bob", "rematch\n")], ((name, line)) => {
        send(name, line) + receive(name)
      })
    })

    if heard[1].starts_with(west_begins) {
      expect heard[0].starts_with(east_begins) and heard[0].ends_with(already_playing)
    } else {
      expect heard == [request_off + waiting + wants_rematch, request_off + asked]
    }
  })
}

test "a request lapses when either player begins a game with someone else" {
  (mover, other) = each(("ann", "bob"), ("bob", "ann"))
  with_server(() => {
    finish_game()
    ask_for_rematch("ann", "bob")
    connect(["cy"])
    _ = (send(mover, "play\n"), send("cy", "play\n"), receive(mover))
    expect send(other, "rematch\n") == request_off + no_rematch and receive(mover) == ""

    _ = (send("cy", "resign\n"), receive(mover))
    expect send(other, "rematch\n") == no_rematch
    ask_for_rematch(mover, "cy")
    expect send(other, "rematch\n") == no_rematch
    expect send("cy", "rematch\n").starts_with(west_begins)
  })
}

test "one new game can call off two requests, and each of the four is told once" {
  with_server(() => {
    finish_game()
    start_game("cy", "di")
    _ = (send("cy", "resign\n"), receive("di"))
    ask_for_rematch("bob", "ann")
    ask_for_rematch("cy", "di")
    expect send("ann", "play otter\n") == waiting
    for other in ["bob", "cy", "di"] { expect receive(other) == "" }

    (cy, ann) = (send("cy", "play otter\n"), receive("ann"))
    expect ann.starts_with(request_off + west_begins) and ann.count(request_off) == 1
    expect cy.starts_with(request_off + east_begins) and cy.count(request_off) == 1
    for other in ["bob", "di"] {
      expect receive(other) == request_off and send(other, "rematch\n") == no_rematch
    }
  })
}

test "a request doesn't outlast another game between the same two" {
  with_server(() => {
    finish_game()
    ask_for_rematch("ann", "bob")
    _ = (send("bob", "play otter\n"), send("ann", "play otter\nresign\n"), receive("bob"))
    ask_for_rematch("bob", "ann")
    expect send("ann", "rematch\n").starts_with("{west_begins}You have 24 hours for each push.\n")
  })
}

test "there's no rematch once the opponent has left, even if they had asked" {
  asker = each(none, some(("ann", "bob")), some(("bob", "ann")))
  with_server(() => {
    finish_game()
    if asker is some((first, second)) { ask_for_rematch(first, second) }
    if each(true, false) { close("ann") } else { expect send("ann", "quit\n") == goodbye }
    expect receive("bob") == if asker is none { "" } else { request_off }
    expect send("bob", "rematch\n") == no_rematch
  })
}

test "whoever stays is told that a request is off, whichever of them had asked" {
  (leaver, other) = each(("ann", "bob"), ("bob", "ann"))
  with_server(() => {
    finish_game()
    ask_for_rematch("ann", "bob")
    if each(true, false) { close(leaver) } else { expect send(leaver, "quit\n") == goodbye }
    expect receive(other) == request_off
  })
}

test "when both quit at once, neither hears of the request after their goodbye" {
  with_server(() => {
    finish_game()
    ask_for_rematch("ann", "bob")
    heard = simulate(only: [], () => tasks.map(["ann", "bob"], name => send(name, "quit\n")))
    expect heard.sorted() == [goodbye, request_off + goodbye]
  })
}
