// Whoever goes from practice to a game against a person has to type `ready`.
import tasks
import server/scenarios { Checkpoint, checkpoint }
import ./clients {
  ask_for_rematch, connect, expect_news_at, finish_game, receive, send, take_turns, wait_until,
}
import ./replies {
  already_playing, east_begins, goodbye, last_line, no_hints, no_rematch, not_ready,
  nothing_to_be_ready_for, offer, practice_ends, pushes_in, type_ready, warning, west_has_left,
  west_is_late, west_resigns,
}
import /src/main { with_server }

with scenarios

// ## When an opponent comes

// Bob interrupts Ann's practice. Returns when their game began, and what each heard of it.
fn interrupt_practice() -> (Checkpoint, Text, Text) {
  connect(["ann", "bob"])
  expect pushes_in(send("ann", "play\npractice\nl4\n")).size == 2
  start = checkpoint()
  bob = send("bob", "play\n")
  (start, receive("ann"), bob)
}

test "a game that interrupts practice begins as usual, but for a line before and a line after" {
  with_server(() => {
    (_, ann, bob) = interrupt_practice()
    connect(["cy", "di"])
    _ = send("cy", "play\n")
    expect bob == send("di", "play\n")
    expect ann == practice_ends + receive("cy") + type_ready
  })
}

test "a player who was interrupted can look, but can't push or resign until ready" {
  with_server(() => {
    (_, start, _) = interrupt_practice()
    opening = send("ann", "board\n")
    expect start.ends_with(opening + type_ready)
    look = send("ann", "moves\ntry l4\nhelp\n")
    expect look.contains("That was only a preview.") and not look.contains("Refused")
    expect send("ann", "play\npractice\n") == already_playing.repeat(2)
    expect send("bob", "ready\nn2\n") == nothing_to_be_ready_for + "Refused: it isn't your turn.\n"
    expect send("ann", "hint\n") == no_hints
    expect send("ann", "n2\npush a7\nresign\n") == not_ready.repeat(3)

    expect send("ann", "ready\n") == opening and receive("bob") == ""
    expect send("ann", "ready\n") == nothing_to_be_ready_for
    expect last_line(take_turns("n2").0) == "East to move (push 2 of 24)."
    expect send("ann", "resign\n") == west_resigns + offer
  })
}

test "the clock runs from the game's start, whether or not the player gets ready" {
  with_server(() => {
    (start, _, _) = interrupt_practice()
    wait_until(start, 5m)
    _ = send("ann", each("", "ready\n"))
    expect_news_at(start, 9m, ann: warning, bob: "")
    expect_news_at(start, 10m, ann: west_is_late, bob: west_is_late)
  })
}

test "there's nothing to be ready for outside a game, in practice or in a later game" {
  with_server(() => {
    _ = interrupt_practice()
    expect send("bob", "resign\n") == "Game over: East resigns, so West wins.\n{offer}"
    _ = receive("ann")
    for line in ["", "practice\n", "resign\n", "play\n"] {
      expect send("ann", "{line}ready\n").ends_with(nothing_to_be_ready_for)
    }

    _ = (send("bob", "play\n"), receive("ann"))
    expect send("ann", "ready\n") == nothing_to_be_ready_for
    _ = take_turns("n2")
  })
}

test "a player who isn't ready can still quit, which forfeits" {
  with_server(() => {
    _ = interrupt_practice()
    expect send("ann", "quit\n") == goodbye and receive("bob") == west_has_left
    expect send("bob", "rematch\n") == no_rematch
  })
}

test "a player who never got ready needn't in the rematch" {
  with_server(() => {
    _ = interrupt_practice()
    _ = (send("bob", "resign\n"), receive("ann"))
    ask_for_rematch("ann", "bob")
    heard = [send("bob", "rematch\n"), receive("ann")]
    expect heard.all(text => text.starts_with("The game begins.") and not text.contains(type_ready))
    expect last_line(send("bob", "l4\n")) == "East to move (push 2 of 24)."
    expect last_line(send("ann", "m5\n")) == "West to move (push 3 of 24)."
  })
}

test "what was typed for the practice never counts in the new game, whenever it arrives" {
  line = each("n2\n", "n2\nl12\n", "resign\n")
  with_server(() => {
    connect(["ann", "bob"])
    _ = send("ann", "play\npractice\n")
    (ann, bob) =
      simulate(only: [], () => tasks.all(() => send("ann", line), () => send("bob", "play\n")))
    expect (bob + receive("bob")).ends_with("West to move (push 1 of 24).\n")

    // Each line was either in time for the practice, or refused.
    heard = ann + receive("ann")
    expect heard.count("West pushes ") + heard.count("West resigns") + heard.count(not_ready)
      == line.count("\n")
  })
}

test "a push that was half typed when the game began is refused" {
  with_server(() => {
    connect(["ann", "bob"])
    _ = send("ann", "play\npractice\nn")
    _ = send("bob", "play\n")
    expect receive("ann").ends_with(type_ready)
    expect send("ann", "2\n") == not_ready and receive("bob") == ""
  })
}

// ## When the player's own command ends the practice

test "a resignation that's sent with the play that ends a practice is refused" {
  with_server(() => {
    connect(["ann", "bob"])
    _ = (send("ann", "play\n"), send("bob", "practice\n"))
    heard = send("bob", "play\nresign\n")
    expect heard.starts_with(practice_ends + east_begins)
    expect heard.ends_with(type_ready + not_ready)
    expect not receive("ann").contains(type_ready)
    _ = take_turns("l4")
  })
}

test "a rematch ends any practice, and both have to get ready, whoever asked first" {
  (asker, other) = each(("ann", "bob"), ("bob", "ann"))
  with_server(() => {
    finish_game()
    for player in [asker, other] { _ = send(player, "practice\n") }
    ask_for_rematch(asker, other)
    expect pushes_in(send(asker, "l4\n")) == ["West pushes l4.", "East pushes j4."]

    heard = [send(other, "rematch\n"), receive(asker)]
    expect heard.all(text => text.starts_with("{practice_ends}The game begins."))
    expect heard.all(text => text.ends_with(type_ready))
    expect send(other, "ready\n").contains("(push 1 of 24)")
    expect send(other, "ready\n") == nothing_to_be_ready_for

    // Ann is now East, and Bob needn't wait for her to be ready.
    if asker == "ann" {
      expect pushes_in(send("bob", "l4\n") + receive("ann")).size == 2
    }

    expect send(asker, "n2\nresign\n") == not_ready.repeat(2)
    expect pushes_in(send(asker, "ready\nn2\n")).size == 1
  })
}

test "a push that's sent with the rematch that ends a practice is refused, and each gets ready" {
  with_server(() => {
    finish_game()
    for player in ["ann", "bob"] { _ = send(player, "practice\n") }
    ask_for_rematch("ann", "bob")
    expect send("bob", "rematch\nl4\n").ends_with(type_ready + not_ready)
    expect receive("ann").ends_with(type_ready)

    heard = send("bob", "ready\nl4\n")
    expect pushes_in(heard) == ["West pushes l4."]
    expect last_line(heard) == "East to move (push 2 of 24)."
    expect send("ann", "m5\n").ends_with(not_ready)
    expect pushes_in(send("ann", "ready\nm5\n")) == ["East pushes m5."]
  })
}
