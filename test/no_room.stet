// Runs the built server when its port is taken, and when it has no room for another client.
import exec
import net
import tasks
import ./support/built_server { ask, connect, last_listed_push, read_through }

// Half of the memory is for connections, at 128 KB each.
const memory = "16M"
const slots = 64

// Makes the last push that's listed, until the game is two thirds over.
fn practice(client: net.Conn) {
  var heard = ask(client, "practice easy", ["Your move"])
  while not heard.contains("(push 17 of 24)") {
    heard = ask(client, last_listed_push(heard), ["Your move"])
  }
}

fn main() {
  server = built_server.start([exec.EnvVar { name: "STET_MEMORY", value: memory }])
  if exec.run(built_server.usual_command(), timeout: 30s).status is not :exited(1) {
    panic("a second server on the same port didn't exit with 1")
  }

  // These have finished no line in over five seconds, so they make room for the clients below.
  var silent = List<net.Conn>()
  for _ in 0..slots { silent.push(connect()) }
  for client in silent { _ = read_through(client, ["Welcome to Oxbow."]) }
  for number in 0..slots by 2 { silent[number].add("pl".bytes) }
  _ = tasks.sleep(6s)

  var clients = List<net.Conn>()
  for number in 0..slots {
    client = connect()
    _ = ask(client, "play {number}", ["Waiting for an opponent.\n"])
    clients.push(client)
  }

  for client in silent {
    _ = read_through(client, ["The server is full. Try again later.\n"])
  }

  // These have sent a command, so an unfinished line doesn't cost them their places.
  for number, client in clients { client.add(" ".repeat(1 + number * 100).bytes) }
  _ = tasks.sleep(6s)

  late = connect()
  _ = read_through(late, ["The server is full. Try again later.\n"])
  if late.next() is not none { panic("the server kept a client that it had no room for") }

  for client in clients { client.add("\n".bytes) }

  // There isn't the memory to think about all of these at once.
  for client in clients { practice(client) }
  for client in clients { client.add("hint\n".bytes) }
  for client in clients { _ = read_through(client, ["Hint: push "]) }

  // Nobody who was waiting has lost their place to the newcomer, or by practicing.
  for number in 0..slots by 2 { clients[number + 1].add("play {number}\n".bytes) }
  for client in clients { _ = read_through(client, ["The game begins."]) }
  _ = take server  // This kills it.
}
