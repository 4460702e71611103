// Runs the built server on real sockets, with many players at once.
//
// It starts in an empty folder, with the program's path in PROGRAM and a free port in PORT.
import exec
import net
import settings
import unix

const games = 200

// Reads until `ending` has arrived, and returns all that was read.
fn read_through(client: net.Conn, ending: Str) -> Text {
  var heard = Text()
  while not heard.contains(ending) {
    heard.add((client.next() else panic("the server hung up")).utf8_lossy())
  }

  heard
}

fn main() {
  program = Env.get("PROGRAM") else panic("PROGRAM isn't set")
  port = settings.port("PORT") else panic("PORT isn't set")
  command = exec.any_program(program, ["--listen", "127.0.0.1:{port}"])
  :started(server) = exec.start(command, exec.Start { output: :pipe, error: :inherit })
    else panic("the server didn't start")
  if Exec.stream(server, :output)?.next() is none { panic("the server didn't start") }

  var wests = List<net.Conn>(), easts = List<net.Conn>()
  for game in 0..games {
    wests.push(net.connect("127.0.0.1", port))
    wests[game].add("play {game}\n".bytes)
    _ = read_through(wests[game], "Waiting for an opponent.")
    easts.push(net.connect("127.0.0.1", port))
    easts[game].add("play {game}\n".bytes)
  }

  for west in wests { _ = read_through(west, "You are West.") }
  for east in easts { _ = read_through(east, "You are East.") }

  // On Windows, :term is a kill.
  stopped = exec.stop(server, :term, 10s)
  if stopped is not :exited(0) and Process.system() is not :windows {
    panic("the server didn't stop cleanly")
  }
}
