// A client that isn't playing a person or waiting for one is dropped after 30 silent minutes.
import server/scenarios { Checkpoint, checkpoint, close, wait, write_bytes, write_bytes_until }
import ./clients {
  ask_for_rematch, briefly, connect, expect_news_at, finish_game, news, receive, send, start_game,
  take_turns, wait_until,
}
import ./replies {
  dropped, east_begins, last_line, offer, request_off, too_long, waiting, west_begins, west_resigns,
}
import /src/main { with_server }
import /test/support/sample_games

with scenarios

test "only a client that's neither playing nor waiting is dropped for silence" {
  with_server(() => {
    start_game("ann", "bob", "play otter\n")
    connect(["cy", "di"])
    expect send("cy", "play\n") == waiting
    wait(2h, jumps: 10)
    for client in ["ann", "bob", "cy"] { expect receive(client) == "" }
    expect receive("di") == dropped
  })
}

test "a browsing client is dropped 30 minutes after its last line" {
  with_server(() => {
    connect(["ann"])
    if each(none, some("help\n"), some("\n")) is some(line) {
      wait(20m, jumps: 4)
      _ = send("ann", line)
    }

    wait(29m + 50s, jumps: 10)
    expect receive("ann") == ""
    wait(15s)
    expect receive("ann") == dropped
  })
}

test "practice has no time limit, but a silent client is dropped after 30 minutes" {
  with_server(() => {
    connect(["ann"])
    start = checkpoint()
    _ = send("ann", each("practice\n", "practice east\n"))
    wait_until(start, 30m - 1s)
    expect receive("ann", briefly) == ""
    wait_until(start, 30m + 1s)
    expect receive("ann", briefly) == dropped
  })
}

// ## After a game

test "a player who waited two hours for the result then has 30 minutes" {
  with_server(() => {
    start_game("ann", "bob", "play otter\n")
    wait(2h, jumps: 10)
    result = west_resigns + offer
    end = checkpoint()
    expect send("ann", "resign\n") == result and receive("bob") == result
    wait_until(end, 29m)
    expect news() == ("", "")
    expect_news_at(end, 30m, ann: dropped, bob: dropped)
  })
}

// A line that's unfinished when the time runs out has no part in ending the game.
type Ending = last_push | resignation | out_of_time(unfinished_line: Text) | quit | hang_up | deaf

// Bob, who is to make the last push, ends the game or lets his time run out. Returns whether he's
// still connected.
fn end_game(ending: Ending) -> Bool {
  match ending {
    :last_push => _ = write_bytes("bob", "e9\n", 0s)
    :resignation => _ = write_bytes("bob", "resign\n", 0s)
    :out_of_time("") => {}
    :out_of_time(line) => _ = write_bytes("bob", line, 0s)
    :quit => _ = write_bytes("bob", "quit\n", 0s)
    :hang_up => close("bob")
    :deaf => _ = write_bytes("bob", "rules\n".repeat(200), 0s)
  }

  ending is not (:quit | :hang_up | :deaf)
}

fn ends_with_result(heard: Str, followed_by: Str) -> Bool {
  heard.strip_suffix(followed_by) is some(rest) and last_line(rest).starts_with("Game over")
}

test "however a game ends, whoever is still connected has 30 minutes from then" {
  set_time_limit(120s)
  ending = each<Ending>(
    :last_push,
    :resignation,
    :out_of_time(""),
    :out_of_time("pu"),
    :out_of_time("x".repeat(300)),
    :quit,
    :hang_up,
    :deaf,
  )
  with_server(() => {
    start_game("ann", "bob", "play otter\n")
    _ = take_turns(sample_games.east_wins.trim_suffix("e9"))
    wait(23h + 54m, jumps: 10)
    has_stayed = end_game(ending)
    reply = write_bytes_until("ann", "", 7m, heard => heard.bytes().contains("Game over"))
    end = checkpoint()
    after_result = if has_stayed { offer } else { "" }
    expect ends_with_result(reply.bytes().utf8_lossy(), after_result)
    if has_stayed { expect ends_with_result(receive("bob"), after_result) }

    players = ["ann", "bob"].first_items(if has_stayed { 2 } else { 1 })
    wait_until(end, 30m - 1s)
    for player in players { expect receive(player, briefly) == "" }
    wait_until(end, 30m)
    for player in players { expect receive(player, briefly) == dropped }
  })
}

test "a silent player isn't dropped from a rematch, and has 30 minutes after even the shortest" {
  length = each(0s, 2h)
  with_server(() => {
    finish_game("play otter\n")
    ask_for_rematch("ann", "bob")
    wait(29m, jumps: 4)
    if length > 0s {
      _ = send("bob", "rematch\n")
      wait(length, jumps: 4)
    }

    end = checkpoint()
    expect send("bob", "rematch\nresign\n").ends_with(offer) and receive("ann").ends_with(offer)
    wait_until(end, 10m)
    ask_for_rematch("bob", "ann")
    expect_news_at(end, 30m, ann: dropped, bob: request_off)
  })
}

// ## Requests for a rematch

test "asking for a rematch starts the 30 silent minutes again, and being asked doesn't" {
  with_server(() => {
    finish_game()
    start = checkpoint()
    _ = send("bob", each("\n", "practice\n"))
    wait_until(start, 20m)
    ask_for_rematch("ann", "bob")
    expect_news_at(start, 30m, ann: request_off, bob: dropped)
    wait_until(start, 50m - 1s)
    expect receive("ann", briefly) == ""
    wait_until(start, 50m)
    expect receive("ann", briefly) == dropped
  })
}

test "hearing that a request is off gives no more time" {
  with_server(() => {
    finish_game()
    start = checkpoint()
    _ = send("bob", "\n")
    ask_for_rematch("ann", "bob")
    wait_until(start, 20m)
    expect send("ann", "play\n") == request_off + waiting and receive("bob") == request_off
    expect_news_at(start, 30m, ann: "", bob: dropped)
  })
}

// ## Unfinished lines

test "a line may be finished at any time in the 30 minutes" {
  with_server(() => {
    connect(["ann"])
    _ = send("ann", each("", "help\n"))
    expect send("ann", "pl") == ""
    wait(29m + 50s, jumps: 10)
    expect send("ann", "ay\n") == waiting
  })
}

// Ann sends one more byte of a line at each whole minute before `end`, and hears nothing.
fn type_slowly(start: Checkpoint, end: Duration) {
  for minute in 1..end.seconds() / 60 {
    wait_until(start, minute * 1m)
    expect send("ann", "x", briefly) == ""
  }
}

test "a line that's never finished counts as silence" {
  with_server(() => {
    connect(["bob"])
    _ = send("bob", "play\n")
    start = checkpoint()
    _ = send("ann", each("", "\n", "help\n"))
    type_slowly(start, 30m)
    expect_news_at(start, 30m, ann: dropped, bob: "")
  })
}

test "a waiting client keeps its place while its line is unfinished" {
  with_server(() => {
    connect(["ann"])
    start = checkpoint()
    expect send("ann", "play\n") == waiting
    type_slowly(start, 45m)
    wait_until(start, 45m)
    connect(["bob"])
    expect send("bob", "play\n").starts_with(east_begins)
    expect receive("ann").starts_with(west_begins)
  })
}

test "after a game, a finished line starts the 30 minutes again, and one that's begun doesn't" {
  with_server(() => {
    start_game("ann", "bob")
    start = checkpoint()
    _ = (send("ann", "resign\n"), receive("bob"))
    wait_until(start, 29m)
    (line, reply) = each(("\n", ""), ("x".repeat(300) + "\n", too_long))
    expect send("ann", line, briefly) == reply and send("bob", "pl", briefly) == ""
    expect_news_at(start, 30m, ann: "", bob: dropped)
    wait_until(start, 59m - 300ms)
    expect receive("ann", briefly) == ""
    wait_until(start, 59m + 10ms)
    expect receive("ann", briefly) == dropped
  })
}

test "a line that's begun can be finished in the 30 minutes, if a request comes meanwhile" {
  with_server(() => {
    finish_game()
    start = checkpoint()
    expect send("bob", "\nrem", briefly) == ""
    wait_until(start, 29m)
    ask_for_rematch("ann", "bob")
    if each(true, false) {
      expect send("bob", "atch\n").starts_with(west_begins)
    } else {
      expect_news_at(start, 30m, ann: request_off, bob: dropped)
    }
  })
}
