// These tests run the real main on a simulated network and clock.
import tasks
import server/scenarios { checkpoint, close, wait }
import ./scenes/clients {
  ask_for_rematch, connect, expect_news_at, finish_game, news, receive, send, start_clock,
  start_game, take_turns, wait_until,
}
import ./scenes/replies {
  already_playing, asked, east_begins, goodbye, last_line, no_hints, no_rematch, not_a_command,
  not_playing, offer, only_waiting, practice_ends, pushes_in, request_off, type_ready, waiting,
  wants_rematch, warning, west_begins, west_is_late, west_resigns,
}

with scenarios

pub fn with_server(scenario: fn()) {
  scenarios.run(main, settings: ["--listen", "127.0.0.1:8090"], scenario)
}

// ## Practice

// Makes the first push that's listed until the game is over, and returns all that was heard.
fn play_out(client: Str, take heard: Text) -> Text {
  while last_line(heard).starts_with("Your move") {
    bend = last_line(heard).words().get(7) else panic("no push is listed")
    heard.add(send(client, "{bend}\n"))
  }

  heard
}

test "practice is heard just as a game against a person is, but for its first two lines and the offer" {
  with_server(() => {
    connect(["ann", "bob", "cy"])
    _ = (send("ann", "play\n"), send("bob", "play\n"))
    start = receive("ann").lines()[2..].join("\n")
    expect send("cy", "practice\n") == """
      Practice begins. You are West.
      The computer plays East, at medium. Take your time.
      {start}

      """

    // What's sent with a push is answered after the computer's.
    looks = "moves\ntry s9\ntry m7\nm7\nboard\npractice\nresign\nboard\n"
    pushed = send("ann", "l4\n")
    _ = send("bob", "j4\n")
    answered = receive("ann")
    expect last_line(answered).starts_with("Your move, West (push 3 of 24):")
    looked = send("ann", looks)
    expect looked.count(offer) == 1
    expect send("cy", "l4\n{looks}") == pushed + answered + looked.replace(offer, "")
  })
}

test "the computer answers at the level that was asked for" {
  (level, answer) = each(("medium", "g7"), ("hard", "j8"))
  with_server(() => {
    connect(["ann"])
    expect send("ann", "practice {level}\n").contains("The computer plays East, at {level}.")
    expect pushes_in(send("ann", "i7\n")) == ["West pushes i7.", "East pushes {answer}."]
  })
}

test "the computer pushes first if it's West" {
  with_server(() => {
    connect(["ann"])
    heard = send("ann", "practice hard east\n")
    expect heard.starts_with(
      "Practice begins. You are East.\nThe computer plays West, at hard. Take your time.\n"
    )
    expect heard.contains("\nWest to move (push 1 of 24).\nWest pushes h4.\n")
    expect last_line(heard).starts_with("Your move, East (push 2 of 24): ")
    expect send("ann", "resign\n") == "Game over: East resigns, so West wins.\n"
  })
}

test "the computer makes each of its best pushes in some games, and no other" {
  set_time_limit(120s)
  with_server(() => {
    connect(["ann"])
    var firsts = Set<Text>()
    for _ in 0..200 {
      firsts.add(pushes_in(send("ann", "PRACTICE East easy\nresign\n")).join(" "))
    }

    expect firsts == Set.of("n2 l4 q7 s9 r10".words().map(bend => "West pushes {bend}."))
  })
}

test "a practice game is played to its result, whoever has the last push" {
  bank = each("west", "east")
  with_server(() => {
    connect(["ann"])
    heard = play_out("ann", send("ann", "practice easy {bank}\n"))
    expect last_line(heard).starts_with("Game over: ") and heard.count("Game over") == 1
    expect pushes_in(heard).size == 24
    for count, line in pushes_in(heard) { expect line.starts_with(["West", "East"][count % 2]) }
    expect send("ann", "board\n") == not_playing
    expect send("ann", "practice\n").starts_with("Practice begins.")
  })
}

test "practice takes only a level and a bank, and can't begin during any game" {
  with_server(() => {
    start_game("ann", "bob")
    connect(["cy"])
    for _ in 0..2 {
      _ = send("cy", "practice\n")
      expect send("cy", "practice easy hard\npractice otter\n") == not_a_command.repeat(2)
    }

    for client in ["ann", "cy"] { expect send(client, "practice east\n") == already_playing }
  })
}

test "clients that practice at once each have a game of their own" {
  with_server(() => {
    games = [("ann", "h4", "i3"), ("bob", "i7", "g7"), ("cy", "l4", "j4")]
    connect(["ann", "bob", "cy"])
    heard = simulate(only: [], () => tasks.map(games, ((name, bend, _)) => {
      send(name, "practice\n{bend}\n") + receive(name)
    }))

    for at, (_, bend, answer) in games {
      expect pushes_in(heard[at]) == ["West pushes {bend}.", "East pushes {answer}."]
    }
  })
}

// ## Practice while waiting

test "a waiting client can practice for hours, and keeps its place" {
  with_server(() => {
    connect(["ann"])
    _ = send("ann", each("play\npractice\n", "practice\nplay\n"))
    wait(2h, jumps: 10)
    expect receive("ann") == ""
    expect pushes_in(send("ann", "l4\n")) == ["West pushes l4.", "East pushes j4."]
    connect(["bob"])
    expect send("bob", "play\n").starts_with(east_begins)
    expect receive("ann").starts_with(practice_ends + west_begins)
  })
}

test "a client that has to wait is offered practice only if it isn't practicing" {
  with_server(() => {
    connect(["ann"])
    _ = send("ann", "practice\n")
    expect send("ann", "play\n") == only_waiting
    _ = send("ann", "resign\n")
    expect send("ann", "play\n") == waiting
  })
}

test "a waiting client keeps its place however its practice games end" {
  request = each("play\n", "play otter\n")
  with_server(() => {
    connect(["ann", "bob"])
    _ = send("ann", request)
    for bank in ["west", "east"] { _ = play_out("ann", send("ann", "practice easy {bank}\n")) }
    expect send("ann", "practice\nresign\n").ends_with(west_resigns)

    expect send("bob", request).starts_with(east_begins)
    heard = receive("ann")
    expect heard.starts_with(west_begins) and last_line(heard).starts_with("Your move, West")
    _ = take_turns("n2")
  })
}

test "practice goes on after play until someone comes, and then ends for both with no result" {
  request = each("play\n", "play otter\n")
  with_server(() => {
    connect(["ann", "bob"])
    _ = (send("ann", "practice\n"), send("bob", "practice\n"))
    expect send("ann", request) == only_waiting
    expect pushes_in(send("ann", "l4\n")) == ["West pushes l4.", "East pushes j4."]

    (bob, ann) = (send("bob", request), receive("ann"))
    expect ann.starts_with(practice_ends + west_begins)
    expect bob.starts_with(practice_ends + east_begins)
    expect bob.ends_with("\nWest to move (push 1 of 24).\n{type_ready}")
    expect ann.ends_with(type_ready) and not (ann + bob).contains("Game over")

    // Neither practice comes back.
    _ = (send("bob", "ready\nresign\n"), receive("ann"))
    for client in ["ann", "bob"] { expect send(client, "board\n") == not_playing }
  })
}

test "the computer never pushes after the practice has been interrupted" {
  with_server(() => {
    connect(["ann", "bob"])
    _ = send("ann", "play\n")
    (ann, bob) = simulate(only: [], () => {
      tasks.all(() => send("ann", "practice east\n"), () => send("bob", "play\n"))
    })

    (_, since) = (ann + receive("ann")).cut_text(west_begins)
    expect since is some(heard) and pushes_in(heard).is_empty()
    expect pushes_in(bob + receive("bob")).is_empty()
    expect last_line(send("bob", "board\n")) == "West to move (push 1 of 24)."
  })
}

// ## Hints

test "a hint is hard's push, and changes nothing" {
  with_server(() => {
    connect(["ann"])
    _ = send("ann", "practice hard east\n")
    before = send("ann", "board\n")
    expect send("ann", "hint\nboard\n") == "Hint: push n10.\n{before}"
  })
}

test "a hint is hard's at any level, and leaves the computer at its own" {
  with_server(() => {
    connect(["ann"])
    _ = send("ann", "practice {each("easy", "medium")}\n")
    expect send("ann", "hint\n") == "Hint: push h4.\n"
    expect pushes_in(send("ann", "h4\n")) == ["West pushes h4.", "East pushes i3."]
  })
}

test "a hint is refused against a person, and outside a game" {
  with_server(() => {
    start_game("ann", "bob")
    for player in ["ann", "bob"] { expect send(player, "hint\n") == no_hints }
    connect(["cy"])
    expect send("cy", "hint\nplay\nhint\n") == not_playing + waiting + not_playing
  })
}

test "a hint that's asked for as an opponent comes is given before the new game, or refused" {
  set_time_limit(120s)
  with_server(() => {
    connect(["ann", "bob"])
    _ = send("ann", "play\npractice\n")
    (ann, _) =
      simulate(only: [], () => tasks.all(() => send("ann", "hint\n"), () => send("bob", "play\n")))
    heard = ann + receive("ann")
    if heard.contains("Hint") {
      expect heard.starts_with("Hint: push h4.\n{practice_ends}") and heard.ends_with(type_ready)
    } else {
      expect heard.starts_with(practice_ends) and heard.ends_with(type_ready + no_hints)
    }
  })
}

// ## Rematches

test "a rematch begins as any game does, with the banks swapped" {
  with_server(() => {
    connect(["cy", "di"])
    _ = send("cy", "play\n")
    (east, west) = (send("di", "play\n"), receive("cy"))
    expect west.starts_with("{west_begins}You have 10 minutes for each push.\n")

    finish_game()
    ask_for_rematch("ann", "bob")
    expect send("bob", "rematch\n") == west and receive("ann") == east
    heard = send("bob", "l4\n")
    expect heard.starts_with("West pushes l4.\n")
    expect last_line(heard) == "East to move (push 2 of 24)."
  })
}

test "the banks are swapped whoever asks, and each rematch has to be asked for anew" {
  with_server(() => {
    finish_game()
    ask_for_rematch("bob", "ann")
    expect send("ann", "rematch\n").starts_with(east_begins)
    expect receive("bob").starts_with(west_begins)

    _ = (send("bob", "resign\n"), receive("ann"))
    expect send("ann", "REMATCH\n") == asked
    wait(5m)
    expect news() == ("", wants_rematch)
    expect send("bob", "rematch\n").starts_with(east_begins)
    expect receive("ann").starts_with(west_begins)
  })
}

test "a game that's played out with 24 hours for each push has the same in its rematch" {
  with_server(() => {
    start_game("ann", "bob", "play otter\n")
    (ann, bob) = take_turns("l4 k5 m7 l8 n2 k9 m11 j10 k11 j12 h12 p2 o3 n2")
    expect ann == bob and ann.ends_with("\nGame over: East wins, 109 to 60.\n{offer}")

    ask_for_rematch("ann", "bob")
    start = checkpoint()
    told = "You have 24 hours for each push.\n"
    expect send("bob", "rematch\n").starts_with(west_begins + told)
    expect receive("ann").starts_with(east_begins + told)
    expect_news_at(start, 23h + 59m, ann: "", bob: warning)
    expect_news_at(start, 24h, ann: west_is_late, bob: west_is_late)
  })
}

test "a loss on time can have a rematch, whose clock starts when it's accepted" {
  with_server(() => {
    connect(["ann", "bob"])
    start = start_clock("play", "10 minutes")
    expect_news_at(start, 9m, ann: warning, bob: "")
    expect_news_at(start, 10m, ann: west_is_late, bob: west_is_late)
    wait_until(start, 11m)
    ask_for_rematch("ann", "bob")
    wait_until(start, 25m)
    _ = (send("bob", "rematch\n"), receive("ann"))
    expect_news_at(start, 34m, ann: "", bob: warning)
    expect_news_at(start, 35m, ann: west_is_late, bob: west_is_late)
  })
}

test "the opponent is told of a request once, and a stranger who's waiting hears nothing" {
  with_server(() => {
    finish_game()
    connect(["cy", "di"])
    expect send("cy", "play\n") == waiting
    expect send("ann", "rematch\n".repeat(3)) == asked.repeat(3)
    expect receive("bob") == wants_rematch
    expect send("bob", "rematch\n").starts_with(west_begins)
    expect receive("cy") == ""
    expect send("di", "play\n").starts_with(east_begins) and receive("cy").starts_with(west_begins)
  })
}

test "there's no rematch before a game against a person, or during one" {
  with_server(() => {
    connect(["cy"])
    expect send("cy", "rematch\n") == no_rematch
    expect send("cy", "practice\nrematch\n").ends_with(no_rematch)
    expect send("cy", "resign\n") == west_resigns
    expect send("cy", "rematch\n") == no_rematch and send("cy", "rematch now\n") == not_a_command

    start_game("ann", "bob")
    expect send("ann", "rematch\n") == already_playing and receive("bob") == ""
  })
}

test "there's no rematch once the opponent has left, even if they had asked" {
  asker = each(none, some(("ann", "bob")), some(("bob", "ann")))
  with_server(() => {
    finish_game()
    if asker is some((first, second)) { ask_for_rematch(first, second) }
    if each(true, false) { close("ann") } else { expect send("ann", "quit\n") == goodbye }
    expect receive("bob") == if asker is none { "" } else { request_off }
    expect send("bob", "rematch\n") == no_rematch
  })
}

test "a game that the opponent left is still the last game, and has no rematch" {
  with_server(() => {
    finish_game()
    ask_for_rematch("bob", "ann")
    connect(["cy"])
    _ = (send("ann", "play\n"), send("cy", "play\nquit\n"))
    expect receive("ann").ends_with("Game over: East has left, so West wins.\n")
    expect receive("bob") == request_off
    expect send("ann", "rematch\n") == no_rematch and receive("bob") == ""
  })
}

test "a request lapses when either player begins a game with someone else" {
  (mover, other) = each(("ann", "bob"), ("bob", "ann"))
  with_server(() => {
    finish_game()
    ask_for_rematch("ann", "bob")
    connect(["cy"])
    _ = (send(mover, "play\n"), send("cy", "play\n"), receive(mover))
    expect send(other, "rematch\n") == request_off + no_rematch and receive(mover) == ""

    _ = (send("cy", "resign\n"), receive(mover))
    expect send(other, "rematch\n") == no_rematch
    ask_for_rematch(mover, "cy")
    expect send(other, "rematch\n") == no_rematch
    expect send("cy", "rematch\n").starts_with(west_begins)
  })
}

test "a request doesn't outlast another game between the same two" {
  with_server(() => {
    finish_game()
    ask_for_rematch("ann", "bob")
    _ = (send("bob", "play otter\n"), send("ann", "play otter\nresign\n"), receive("bob"))
    ask_for_rematch("bob", "ann")
    expect send("ann", "rematch\n").starts_with("{west_begins}You have 24 hours for each push.\n")
  })
}

test "a request outlasts other commands, and costs nobody their place in line" {
  with_server(() => {
    finish_game()
    _ = (send("ann", "play\n"), send("bob", "play otter\n"))
    ask_for_rematch("ann", "bob")
    _ = send("ann", "help\npractice\nl4\nresign\n")
    wait(48h, jumps: 10)
    connect(["cy"])
    match each("ann", "bob", "rematch") {
      "ann" => expect send("cy", "play\n").starts_with(east_begins)
      "bob" => expect send("cy", "play otter\n").starts_with(east_begins)
      else => expect send("bob", "rematch\n").starts_with(west_begins)
    }
  })
}

test "both players give up their places in line for a rematch, which keeps its own time" {
  with_server(() => {
    finish_game()
    expect send("ann", "play\n") == waiting and send("bob", "play otter\n") == waiting
    ask_for_rematch("ann", "bob")
    expect send("bob", "rematch\n").starts_with("{west_begins}You have 10 minutes for each push.\n")
    connect(["cy"])
    expect send("cy", "play\nplay otter\n") == waiting.repeat(2)
  })
}

test "when both ask at once, one rematch begins" {
  with_server(() => {
    finish_game()
    heard = simulate(only: [], () => {
      tasks.map(["ann", "bob"], name => send(name, "rematch\n") + receive(name))
    })

    before = [heard[0].cut_text(east_begins).0, heard[1].cut_text(west_begins).0]
    expect before.sorted() == [asked, wants_rematch]
    expect heard.all(text => text.count("The game begins.") == 1)
  })
}

test "a player who's accepted just as a stranger comes gets one game" {
  with_server(() => {
    finish_game()
    connect(["cy"])
    _ = send("ann", "play\n")
    ask_for_rematch("ann", "bob")
    (bob, cy) = simulate(
      only: [],
      () => tasks.all(() => send("bob", "rematch\n"), () => send("cy", "play\n")),
    )
    ann = receive("ann")
    expect ann.count("The game begins.") == 1
    if ann.starts_with(east_begins) {
      expect bob.starts_with(west_begins) and cy == waiting
    } else {
      expect bob == request_off + no_rematch and cy.starts_with(east_begins)
      expect ann.starts_with(request_off + west_begins)
    }
  })
}

// ## A request that's off

test "play withdraws a request, so the friend isn't left waiting alone" {
  with_server(() => {
    finish_game()
    connect(["cy"])
    expect send("ann", "rematch\nplay friend\n") == asked + request_off + waiting
    expect receive("bob") == wants_rematch + request_off
    ask_for_rematch("bob", "ann")

    expect send("cy", "play friend\n").starts_with(east_begins)
    heard = receive("ann")
    expect heard.starts_with(request_off + west_begins) and heard.count(request_off) == 1
    expect receive("bob") == request_off
  })
}

test "whoever stays is told that a request is off, whichever of them had asked" {
  (leaver, other) = each(("ann", "bob"), ("bob", "ann"))
  with_server(() => {
    finish_game()
    ask_for_rematch("ann", "bob")
    if each(true, false) { close(leaver) } else { expect send(leaver, "quit\n") == goodbye }
    expect receive(other) == request_off
  })
}

test "the other player's play leaves a request standing, if it has to wait" {
  with_server(() => {
    finish_game()
    ask_for_rematch("ann", "bob")
    expect send("bob", "play other\n") == waiting and receive("ann") == ""
    expect send("bob", "rematch\n").starts_with(west_begins)
    expect receive("ann").starts_with(east_begins)
  })
}

test "a request that's accepted just as it's withdrawn either begins a game or is off" {
  with_server(() => {
    finish_game()
    ask_for_rematch("ann", "bob")
    heard = simulate(only: [], () => {
      tasks.map([("ann", "play friend\n"), ("bob", "rematch\n")], ((name, line)) => {
        send(name, line) + receive(name)
      })
    })

    if heard[1].starts_with(west_begins) {
      expect heard[0].starts_with(east_begins) and heard[0].ends_with(already_playing)
    } else {
      expect heard == [request_off + waiting + wants_rematch, request_off + asked]
    }
  })
}

test "when both quit at once, neither hears of the request after their goodbye" {
  with_server(() => {
    finish_game()
    ask_for_rematch("ann", "bob")
    heard = simulate(only: [], () => tasks.map(["ann", "bob"], name => send(name, "quit\n")))
    expect heard.sorted() == [goodbye, request_off + goodbye]
  })
}
