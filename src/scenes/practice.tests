// Games against the computer.
import tasks
import server/scenarios { wait }
import ./clients { connect, receive, send, start_game, take_turns }
import ./replies {
  already_playing, east_begins, last_line, not_a_command, not_playing, offer, only_waiting,
  practice_ends, pushes_in, type_ready, waiting, west_begins, west_resigns,
}
import /src/main { with_server }

with scenarios

test "practice is heard just as a game against a person is, but for its first two lines and the offer" {
  with_server(() => {
    connect(["ann", "bob", "cy"])
    _ = (send("ann", "play\n"), send("bob", "play\n"))
    start = receive("ann").lines()[2..].join("\n")
    expect send("cy", "practice\n") == """
      Practice begins. You are West.
      The computer plays East, at medium. Take your time.
      {start}

      """

    // What's sent with a push is answered after the computer's.
    looks = "moves\ntry s9\ntry m7\nm7\nboard\npractice\nresign\nboard\n"
    pushed = send("ann", "l4\n")
    _ = send("bob", "j4\n")
    answered = receive("ann")
    expect last_line(answered).starts_with("Your move, West (push 3 of 24):")
    looked = send("ann", looks)
    expect looked.count(offer) == 1
    expect send("cy", "l4\n{looks}") == pushed + answered + looked.replace(offer, "")
  })
}

test "the computer answers at the level that was asked for" {
  (level, answer) = each(("medium", "g7"), ("hard", "j8"))
  with_server(() => {
    connect(["ann"])
    expect send("ann", "practice {level}\n").contains("The computer plays East, at {level}.")
    expect pushes_in(send("ann", "i7\n")) == ["West pushes i7.", "East pushes {answer}."]
  })
}

test "the computer pushes first if it's West" {
  with_server(() => {
    connect(["ann"])
    heard = send("ann", "practice hard east\n")
    expect heard.starts_with(
      "Practice begins. You are East.\nThe computer plays West, at hard. Take your time.\n"
    )
    expect heard.contains("\nWest to move (push 1 of 24).\nWest pushes h4.\n")
    expect last_line(heard).starts_with("Your move, East (push 2 of 24): ")
    expect send("ann", "resign\n") == "Game over: East resigns, so West wins.\n"
  })
}

test "the computer makes each of its best pushes in some games, and no other" {
  set_time_limit(120s)
  with_server(() => {
    connect(["ann"])
    var firsts = Set<Text>()
    for _ in 0..200 {
      firsts.add(pushes_in(send("ann", "PRACTICE East easy\nresign\n")).join(" "))
    }

    expect firsts == Set.of("n2 l4 q7 s9 r10".words().map(bend => "West pushes {bend}."))
  })
}

// Makes the first push that's listed until the game is over, and returns all that was heard.
fn play_out(client: Str, take heard: Text) -> Text {
  while last_line(heard).starts_with("Your move") {
    bend = last_line(heard).words().get(7) else panic("no push is listed")
    heard.add(send(client, "{bend}\n"))
  }

  heard
}

test "a practice game is played to its result, whoever has the last push" {
  bank = each("west", "east")
  with_server(() => {
    connect(["ann"])
    heard = play_out("ann", send("ann", "practice easy {bank}\n"))
    expect last_line(heard).starts_with("Game over: ") and heard.count("Game over") == 1
    expect pushes_in(heard).size == 24
    for count, line in pushes_in(heard) { expect line.starts_with(["West", "East"][count % 2]) }
    expect send("ann", "board\n") == not_playing
    expect send("ann", "practice\n").starts_with("Practice begins.")
  })
}

test "practice takes only a level and a bank, and can't begin during any game" {
  with_server(() => {
    start_game("ann", "bob")
    connect(["cy"])
    for _ in 0..2 {
      _ = send("cy", "practice\n")
      expect send("cy", "practice easy hard\npractice otter\n") == not_a_command.repeat(2)
    }

    for client in ["ann", "cy"] { expect send(client, "practice east\n") == already_playing }
  })
}

test "clients that practice at once each have a game of their own" {
  with_server(() => {
    games = [("ann", "h4", "i3"), ("bob", "i7", "g7"), ("cy", "l4", "j4")]
    connect(["ann", "bob", "cy"])
    heard = simulate(only: [], () => tasks.map(games, ((name, bend, _)) => {
      send(name, "practice\n{bend}\n") + receive(name)
    }))

    for at, (_, bend, answer) in games {
      expect pushes_in(heard[at]) == ["West pushes {bend}.", "East pushes {answer}."]
    }
  })
}

// ## While waiting for a person

test "a waiting client can practice for hours, and keeps its place" {
  with_server(() => {
    connect(["ann"])
    _ = send("ann", each("play\npractice\n", "practice\nplay\n"))
    wait(2h, jumps: 10)
    expect receive("ann") == ""
    expect pushes_in(send("ann", "l4\n")) == ["West pushes l4.", "East pushes j4."]
    connect(["bob"])
    expect send("bob", "play\n").starts_with(east_begins)
    expect receive("ann").starts_with(practice_ends + west_begins)
  })
}

test "a client that has to wait is offered practice only if it isn't practicing" {
  with_server(() => {
    connect(["ann"])
    _ = send("ann", "practice\n")
    expect send("ann", "play\n") == only_waiting
    _ = send("ann", "resign\n")
    expect send("ann", "play\n") == waiting
  })
}

test "a waiting client keeps its place however its practice games end" {
  request = each("play\n", "play otter\n")
  with_server(() => {
    connect(["ann", "bob"])
    _ = send("ann", request)
    for bank in ["west", "east"] { _ = play_out("ann", send("ann", "practice easy {bank}\n")) }
    expect send("ann", "practice\nresign\n").ends_with(west_resigns)

    expect send("bob", request).starts_with(east_begins)
    heard = receive("ann")
    expect heard.starts_with(west_begins) and last_line(heard).starts_with("Your move, West")
    _ = take_turns("n2")
  })
}

test "practice goes on after play until someone comes, and then ends for both with no result" {
  request = each("play\n", "play otter\n")
  with_server(() => {
    connect(["ann", "bob"])
    _ = (send("ann", "practice\n"), send("bob", "practice\n"))
    expect send("ann", request) == only_waiting
    expect pushes_in(send("ann", "l4\n")) == ["West pushes l4.", "East pushes j4."]

    (bob, ann) = (send("bob", request), receive("ann"))
    expect ann.starts_with(practice_ends + west_begins)
    expect bob.starts_with(practice_ends + east_begins)
    expect bob.ends_with("\nWest to move (push 1 of 24).\n{type_ready}")
    expect ann.ends_with(type_ready) and not (ann + bob).contains("Game over")

    // Neither practice comes back.
    _ = (send("bob", "ready\nresign\n"), receive("ann"))
    for client in ["ann", "bob"] { expect send(client, "board\n") == not_playing }
  })
}

test "the computer never pushes after the practice has been interrupted" {
  with_server(() => {
    connect(["ann", "bob"])
    _ = send("ann", "play\n")
    (ann, bob) = simulate(only: [], () => {
      tasks.all(() => send("ann", "practice east\n"), () => send("bob", "play\n"))
    })

    (_, since) = (ann + receive("ann")).cut_text(west_begins)
    expect since is some(heard) and pushes_in(heard).is_empty()
    expect pushes_in(bob + receive("bob")).is_empty()
    expect last_line(send("bob", "board\n")) == "West to move (push 1 of 24)."
  })
}
