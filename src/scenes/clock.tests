// The time for a push, its warning and the loss on time.
import tasks
import server/scenarios { checkpoint, wait, write_bytes }
import ./clients {
  briefly, connect, expect_news_at, news, receive, send, start_clock, start_game, wait_until,
}
import ./replies { east_is_late, not_playing, shared_news, warning, west_is_late }
import /src/main { with_server }
import /test/support/sample_games

with scenarios

fn look_without_pushing(client: Str) {
  heard = send(client, "board\nmoves\ntry l4\na7\n")
  expect heard.ends_with("That was only a preview.\nRefused: the river doesn't run there.\n")
}

test "a player who only looks at the board loses after 10 minutes, and both can play again" {
  with_server(() => {
    connect(["ann", "bob"])
    start = start_clock("play", "10 minutes")
    wait_until(start, 5m)
    look_without_pushing("ann")
    expect_news_at(start, 9m, ann: warning, bob: "")
    wait_until(start, 9m + 30s)
    look_without_pushing("ann")
    expect_news_at(start, 10m, ann: west_is_late, bob: west_is_late)
    expect send("ann", "l4\n") == not_playing

    restart = start_clock("play", "10 minutes")
    expect_news_at(restart, 9m, ann: warning, bob: "")
    expect_news_at(restart, 10m, ann: west_is_late, bob: west_is_late)
  })
}

test "a push stops its player's time, and starts the other's" {
  with_server(() => {
    connect(["ann", "bob"])
    start = start_clock("play", "10 minutes")
    wait_until(start, 9m + 50s)
    expect send("ann", "l4\n").starts_with("{warning}West pushes l4.\n")
    expect receive("bob").starts_with("West pushes l4.\n")
    expect_news_at(start, 18m + 50s, ann: "", bob: warning)
    expect_news_at(start, 19m + 50s, ann: east_is_late, bob: east_is_late)
  })
}

test "a game that's begun with a word has 24 hours for each push" {
  with_server(() => {
    connect(["ann", "bob"])
    start = start_clock("play otter", "24 hours")
    expect_news_at(start, 23h + 59m, ann: warning, bob: "")
    expect_news_at(start, 24h, ann: west_is_late, bob: west_is_late)
  })
}

// A line, and how much of the time that's left goes by before it's typed.
data Typing { is_west: Bool, line: Line, percent: Percent }

type Percent = Int where 0 <= it <= 100

// A `push` is the next one of `sample_games.east_wins`, which is refused if it's out of turn.
table Line | typed: Str {
  push     | ""
  bad_push | "a7"
  preview  | "try l12"
  moves    | "moves"
  board    | "board"
  play     | "play"
  rules    | "rules"
  typo     | "paly"
  blank    | " "
}

test "whatever is typed, each turn has its whole time and no more, and one warning" (
  has_word: Bool,
  typings: List<Typing>,
) {
  set_time_limit(120s)
  (request, limit) = if has_word { ("play otter\n", 24h) } else { ("play\n", 10m) }
  bends = sample_games.east_wins.words().list()
  with_server(() => {
    connect(["ann", "bob"])
    _ = send("ann", request)
    var start = checkpoint(), pushes = 0, seconds = 0, heard = [Text(), Text()]
    _ = send("bob", request, briefly)

    for typing in typings.first_items(bends.size - 1) {
      // Lines come a whole number of seconds into the turn, and then a half, so there are no ties.
      left = limit.seconds() - 1 - seconds
      if left == 0 { break }
      seconds += max(1, left * typing.percent / 100)
      wait_until(start, seconds * 1s + 500ms)
      (typist, mover) = (if typing.is_west { 0 } else { 1 }, pushes % 2)
      line = if typing.line is :push { bends[pushes] } else { typing.line.typed }
      typed_at = checkpoint()
      heard[typist].add(send(["ann", "bob"][typist], "{line}\n", briefly))
      heard[1 - typist].add(receive(["ann", "bob"][1 - typist], briefly))

      expect not heard.any(text => text.contains("Game over"))
      expect heard[mover].count(warning) == Int(seconds * 1s >= limit - 1m)
      expect heard[1 - mover].count(warning) == 0
      if typing.line is :push and typist == mover {
        expect heard.all(text => text.contains(" pushes {line}.\n"))
        (start, pushes, seconds, heard) = (typed_at, pushes + 1, 0, [Text(), Text()])
      }
    }

    wait_until(start, limit - 100ms)
    expect receive(["bob", "ann"][pushes % 2], briefly) == ""
    wait_until(start, limit + 10ms)
    (ann, bob) = news()
    for player, text in [heard[0] + ann, heard[1] + bob] {
      expect text.count("Game over") == 1
        and text.contains([west_is_late, east_is_late][pushes % 2])
      expect text.count(warning) == Int(player == pushes % 2)
    }
  })
}

test "a player can't hold up the clock by not reading, or by not finishing a line" {
  flood = "rules\n".repeat(200)
  with_server(() => {
    start = checkpoint()
    start_game("ann", "bob")
    wait_until(start, 9m + 30s)
    _ = write_bytes("ann", each(flood, "l"), 0s)
    wait_until(start, 10m + 1s)
    expect receive("bob", briefly) == west_is_late

    ann = send("ann", "4\n")
    expect ann.count(west_is_late) == 1 and not ann.contains(" pushes ")
  })
}

test "a push that waits behind unread output doesn't count after the limit, even if neither reads" {
  flood = "rules\n".repeat(200)
  with_server(() => {
    start = checkpoint()
    start_game("ann", "bob")
    wait_until(start, 9m + 30s)
    _ = write_bytes("ann", flood + "l4\n", 0s)
    _ = write_bytes("bob", flood, 0s)
    wait_until(start, 10m + 5s)
    expect receive("ann").ends_with(not_playing)
    expect receive("bob").count(west_is_late) == 1
  })
}

test "whatever comes just as the time runs out, both hear the same, and at most one result" {
  set_time_limit(120s)
  (typist, line) = each(("ann", "l4\n"), ("ann", "resign\n"), ("bob", "resign\n"))
  offset = each(-1ms, 0ms, 1ms)
  with_server(() => {
    connect(["ann", "bob"])
    _ = send("ann", "play\n")
    start = checkpoint()
    _ = (send("bob", "play\n"), receive("ann"))
    wait_until(start, 10m + offset)
    heard = simulate(only: [], () => tasks.map(["ann", "bob"], name => {
      send(name, if name == typist { line } else { "" }) + receive(name)
    }))

    expect shared_news(heard[0]) == shared_news(heard[1]) and shared_news(heard[0]).size == 1
    expect heard.any(text => text.contains("Refused: ")) == heard[0].contains(west_is_late)
    wait(2m)
    expect news() == ("", "")
  })
}
