// Runs the built server when its port is taken, and when it has no room for another client.
//
// It starts in an empty folder, with the program's path in PROGRAM and a free port in PORT.
import exec
import net
import settings
import tasks

// Half of the memory is for connections, at 128 KB each.
const memory = "16M"
const slots = 64

fn expect_reply(client: net.Conn, expected: Str) {
  var heard = Text()
  while not heard.contains(expected) {
    heard.add((client.next() else panic("the server hung up")).utf8_lossy())
  }
}

// Makes the last push that's listed, until the game is two thirds over.
fn practice(client: net.Conn) {
  client.add("practice easy\n".bytes)
  loop {
    var heard = Text()
    while not (heard.contains("Your move") and heard.ends_with("\n")) {
      heard.add((client.next() else panic("the server hung up")).utf8_lossy())
    }

    if heard.contains("(push 17 of 24)") { return }
    client.add("{heard.words().last() else panic("no push is listed")}\n".bytes)
  }
}

fn main() {
  program = Env.get("PROGRAM") else panic("PROGRAM isn't set")
  port = settings.port("PORT") else panic("PORT isn't set")
  command = exec.any_program(program, ["--listen", "127.0.0.1:{port}"])
  limit = exec.EnvVar { name: "STET_MEMORY", value: memory }
  :started(server) = exec.start(command, exec.Start { output: :pipe, settings: [limit] })
    else panic("the server didn't start")
  if Exec.stream(server, :output)?.next() is none { panic("the server didn't start") }

  if exec.run(command, timeout: 30s).status is not :exited(1) {
    panic("a second server on the same port didn't exit with 1")
  }

  // These have finished no line in over five seconds, so they make room for the clients below.
  var silent = List<net.Conn>()
  for _ in 0..slots { silent.push(net.connect("127.0.0.1", port)) }
  for client in silent { expect_reply(client, "Welcome to Oxbow.") }
  for number in 0..slots by 2 { silent[number].add("pl".bytes) }
  _ = tasks.sleep(6s)

  var clients = List<net.Conn>()
  for number in 0..slots {
    client = net.connect("127.0.0.1", port)
    client.add("play {number}\n".bytes)
    expect_reply(client, "Waiting for an opponent.\n")
    clients.push(client)
  }

  for client in silent {
    expect_reply(client, "The server is full. Try again later.\n")
  }

  // These have sent a command, so an unfinished line doesn't cost them their places.
  for number, client in clients { client.add(" ".repeat(1 + number * 100).bytes) }
  _ = tasks.sleep(6s)

  late = net.connect("127.0.0.1", port)
  expect_reply(late, "The server is full. Try again later.\n")
  if late.next() is not none { panic("the server kept a client that it had no room for") }

  for client in clients { client.add("\n".bytes) }

  // There isn't the memory to think about all of these at once.
  for client in clients { practice(client) }
  for client in clients { client.add("hint\n".bytes) }
  for client in clients { expect_reply(client, "Hint: push ") }

  // Nobody who was waiting has lost their place to the newcomer, or by practicing.
  for number in 0..slots by 2 { clients[number + 1].add("play {number}\n".bytes) }
  for client in clients { expect_reply(client, "The game begins.") }
  _ = take server  // This kills it.
}
