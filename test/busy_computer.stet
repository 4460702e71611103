// Runs the built server while many clients keep the computer thinking, and times what people see.
//
// It starts in an empty folder, with the program's path in PROGRAM and a free port in PORT.
import exec
import net
import settings
import tasks
import unix
import ./support/sample_games

const practicing_clients = 50
const goodbye = "The server is shutting down.\n"

// Reads until a line with one of `words` has arrived in full, and returns all that was read.
fn read_through(client: net.Conn, words: [Str]) -> Text {
  var heard = Text()
  while not (heard.ends_with("\n") and words.any(word => heard.contains(word))) {
    heard.add((client.next() else panic("the server hung up")).utf8_lossy())
  }

  heard
}

fn ask(client: net.Conn, line: Str, words: [Str]) -> Text {
  client.add("{line}\n".bytes)
  read_through(client, words)
}

fn expect_within(limit: Duration, start: MonotonicTime, what: Str) {
  if Clock.monotonic() - start > limit { panic("{what} took more than {limit}") }
}

fn main() {
  program = Env.get("PROGRAM") else panic("PROGRAM isn't set")
  port = settings.port("PORT") else panic("PORT isn't set")
  command = exec.any_program(program, ["--listen", "127.0.0.1:{port}"])
  :started(server) = exec.start(command, exec.Start { output: :pipe, error: :inherit })
    else panic("the server didn't start")
  if Exec.stream(server, :output)?.next() is none { panic("the server didn't start") }

  practice_alone(net.connect("127.0.0.1", port))

  _ = tasks.all(
    () => {
      _ = tasks.sleep(2s)
      play_a_person(net.connect("127.0.0.1", port), net.connect("127.0.0.1", port))

      // On Windows, :term is a kill.
      start = Clock.monotonic()
      stopped = exec.stop(server, :term, 10s)
      if stopped is not :exited(0) and Process.system() is not :windows {
        panic("the server didn't stop cleanly")
      }

      expect_within(3s, start, "the shutdown")
    },
    () => tasks.each_index(practicing_clients, number => {
      client = net.connect("127.0.0.1", port)
      if number % 2 == 0 { follow_hints(client) } else { ask_for_hints(client) }
    }),
  )
}

// Makes the last push that's listed, for a whole game.
fn practice_alone(client: net.Conn) {
  var line: Text = "practice hard east"
  loop {
    start = Clock.monotonic()
    heard = ask(client, line, ["Your move", "Game over"])
    expect_within(2s, start, "the computer's push")
    if heard.contains("Game over") { return }
    line = heard.words().last() else panic("no push is listed")
  }
}

// Plays game after game, until the server stops.
fn follow_hints(client: net.Conn) {
  var line: Text = "practice hard"
  loop {
    heard = ask(client, line, ["Your move", "Hint", "Game over", goodbye])
    if heard.contains(goodbye) { return }
    line = if heard.starts_with("Hint: ") {
      heard.trim_prefix("Hint: ").trim_suffix(".\n")
    } else if heard.contains("Game over") {
      "practice hard"
    } else {
      "hint"
    }
  }
}

// Asks for far more than the server will get to.
fn ask_for_hints(client: net.Conn) {
  _ = ask(client, "practice hard" + "\nhint".repeat(5000), [goodbye])
}

// West is still waiting for a hint when East comes.
fn play_a_person(west: net.Conn, east: net.Conn) {
  _ = ask(west, "play\npractice\nhint", ["Your move"])
  asked_at = Clock.monotonic()
  _ = ask(east, "play", ["West to move"])
  _ = read_through(west, ["Type ready"])
  expect_within(500ms, asked_at, "starting a game")

  _ = ask(west, "ready", ["Your move"])
  for made, bend in sample_games.east_wins.words().list() {
    pushed_at = Clock.monotonic()
    (if made % 2 == 0 { west } else { east }).add("{bend}\n".bytes)
    status = if made == 23 { "Game over: East wins" } else { "(push {made + 2} of 24)" }
    _ = read_through(west, [status])
    _ = read_through(east, [status])
    expect_within(500ms, pushed_at, "a person's push")
  }
}
