// How the scripts in test/ start the built server, talk to it and stop it.
//
// A script starts in an empty folder, with the program's path in PROGRAM and a free port in PORT.
import exec
import net
import settings
import unix

fn port() -> net.Port { settings.port("PORT") else panic("PORT isn't set") }

pub fn usual_command() -> exec.Command { command(["--listen", "127.0.0.1:{port()}"]) }

pub fn command(options: [Text]) -> exec.Command {
  exec.any_program(Env.get("PROGRAM") else panic("PROGRAM isn't set"), options)
}

// Returns once the server is listening. Dropping the result kills it.
pub fn start(take environment: List<exec.EnvVar> = []) -> exec.Child {
  options = exec.Start { output: :pipe, error: :inherit, settings: environment }
  :started(server) = exec.start(usual_command(), options) else panic("the server didn't start")
  if Exec.stream(server, :output)?.next() is none { panic("the server didn't start") }
  server
}

pub fn stop_cleanly(server: exec.Child) {
  // On Windows, :term is a kill.
  stopped = exec.stop(server, :term, 10s)
  if stopped is not :exited(0) and Process.system() is not :windows {
    panic("the server didn't stop cleanly")
  }
}

pub fn connect() -> net.Conn { net.connect("127.0.0.1", port()) }

// Reads until a line with one of `phrases` has arrived in full, and returns all that was read.
pub fn read_through(client: net.Conn, phrases: [Str]) -> Text {
  var heard = Text()
  while not phrases.any(phrase => heard.find_bytes(phrase) is some(at) and heard[at..].has('\n')) {
    heard.add((client.next() else panic("the server hung up")).utf8_lossy())
  }

  heard
}

pub fn ask(client: net.Conn, line: Str, phrases: [Str]) -> Text {
  client.add("{line}\n".bytes)
  read_through(client, phrases)
}

// The last of the pushes that the server has just listed.
pub fn last_listed_push(heard: Str) -> Str { heard.words().last() else panic("no push is listed") }
