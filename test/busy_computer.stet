// Runs the built server while many clients keep the computer thinking, and times what people see.
import net
import tasks
import ./support/built_server { ask, connect, last_listed_push, read_through }
import ./support/sample_games

const practicing_clients = 50
const goodbye = "The server is shutting down.\n"

fn expect_within(limit: Duration, start: MonotonicTime, what: Str) {
  if Clock.monotonic() - start > limit { panic("{what} took more than {limit}") }
}

fn main() {
  server = built_server.start()
  practice_alone(connect())

  _ = tasks.all(
    () => {
      _ = tasks.sleep(2s)
      play_a_person(connect(), connect())

      start = Clock.monotonic()
      built_server.stop_cleanly(server)
      expect_within(3s, start, "the shutdown")
    },
    () => tasks.each_index(practicing_clients, number => {
      client = connect()
      if number % 2 == 0 { follow_hints(client) } else { ask_for_hints(client) }
    }),
  )
}

// Makes the last push that's listed, for a whole game.
fn practice_alone(client: net.Conn) {
  var line: Text = "practice hard east"
  loop {
    start = Clock.monotonic()
    heard = ask(client, line, ["Your move", "Game over"])
    expect_within(2s, start, "the computer's push")
    if heard.contains("Game over") { return }
    line = last_listed_push(heard)
  }
}

// Plays game after game, until the server stops.
fn follow_hints(client: net.Conn) {
  var line: Text = "practice hard"
  loop {
    heard = ask(client, line, ["Your move", "Hint", "Game over", goodbye])
    if heard.contains(goodbye) { return }
    line = if heard.starts_with("Hint: ") {
      heard.trim_prefix("Hint: ").trim_suffix(".\n")
    } else if heard.contains("Game over") {
      "practice hard"
    } else {
      "hint"
    }
  }
}

// Asks for far more than the server will get to.
fn ask_for_hints(client: net.Conn) {
  _ = ask(client, "practice hard" + "\nhint".repeat(5000), [goodbye])
}

// West is still waiting for a hint when East comes.
fn play_a_person(west: net.Conn, east: net.Conn) {
  _ = ask(west, "play\npractice\nhint", ["Your move"])
  asked_at = Clock.monotonic()
  _ = ask(east, "play", ["West to move"])
  _ = read_through(west, ["Type ready"])
  expect_within(500ms, asked_at, "starting a game")

  _ = ask(west, "ready", ["Your move"])
  for made, bend in sample_games.east_wins.words().list() {
    pushed_at = Clock.monotonic()
    (if made % 2 == 0 { west } else { east }).add("{bend}\n".bytes)
    status = if made == 23 { "Game over: East wins" } else { "(push {made + 2} of 24)" }
    _ = read_through(west, [status])
    _ = read_through(east, [status])
    expect_within(500ms, pushed_at, "a person's push")
  }
}
