// Runs the built server on real sockets, with many players at once.
import net
import ./support/built_server { ask, connect, read_through }
import ./support/sample_games

const games = 200

fn main() {
  server = built_server.start()

  // This client asks for megabytes, in the longest lines allowed and the shortest, and reads none.
  deaf = connect()
  deaf.add(("rules".pad_end(256) + "\n" + "rules\n".repeat(10_000)).bytes)

  var wests = List<net.Conn>(), easts = List<net.Conn>()
  for _ in 0..games {
    wests.push(connect())
    easts.push(connect())
  }

  start_games(wests, easts)

  // This line is far more than a connection's memory could hold.
  _ = ask(wests[0], "x".repeat(32 << 20) + " resign", ["Refused: that line is too long.\n"])

  play_games(wests, easts)
  _ = read_through(deaf, ["West goes first."])

  start_rematches(wests, easts)
  play_games(wests: easts, easts: wests)

  // The shutdown comes in the middle of a third round, and mustn't hand anyone a win.
  start_games(wests, easts)
  built_server.stop_cleanly(server)
  for west in wests { expect_no_result(west) }
  for east in easts { expect_no_result(east) }
}

fn start_games(wests: [net.Conn], easts: [net.Conn]) {
  for game in 0..games {
    _ = ask(wests[game], "play {game}", ["Waiting for an opponent.\n"])
    easts[game].add("play {game}\n".bytes)
  }

  for west in wests { _ = read_through(west, ["Your move, West (push 1 of 24)"]) }
  for east in easts { _ = read_through(east, ["West to move (push 1 of 24).\n"]) }
}

// Both players of every game ask at once.
fn start_rematches(wests: [net.Conn], easts: [net.Conn]) {
  for game in 0..games {
    wests[game].add("rematch\n".bytes)
    easts[game].add("rematch\n".bytes)
  }

  for was_east in easts {
    _ = read_through(was_east, ["Your move, West (push 1 of 24)"])
  }

  for was_west in wests {
    _ = read_through(was_west, ["West to move (push 1 of 24).\n"])
  }
}

// Every game makes its first push, then every game its second, and so on.
fn play_games(wests: [net.Conn], easts: [net.Conn]) {
  for made, bend in sample_games.east_wins.words().list() {
    for mover in if made % 2 == 0 { wests } else { easts } { mover.add("push {bend}\n".bytes) }

    status = if made == 23 {
      "Game over: East wins, 105 to 62.\n"
    } else {
      "(push {made + 2} of 24)"
    }

    for west in wests { _ = read_through(west, [status]) }
    for east in easts { _ = read_through(east, [status]) }
  }
}

fn expect_no_result(client: net.Conn) {
  if read_through(client, ["The server is shutting down."]).contains("Game over") {
    panic("the shutdown counted as a forfeit")
  }
}
