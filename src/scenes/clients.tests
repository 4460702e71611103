// What the tests' clients do. Each is known by a name, such as "ann".
import server/scenarios { Checkpoint, checkpoint, wait, write_bytes, write_bytes_until }
import ./replies { asked, east_begins, offer, waiting, wants_rematch, west_begins, west_resigns }

// A timeout that's short enough for a test of timing.
pub const briefly = 10ms

// Sends on the named connection, which stays open, and returns what arrives within the timeout.
pub fn send(client: Str, bytes: [u8], timeout: Duration = 1s) -> Text {
  write_bytes(client, bytes, timeout).bytes().utf8_lossy()
}

pub fn receive(client: Str, timeout: Duration = 1s) -> Text { send(client, "", timeout) }

pub fn receive_rest(client: Str) -> Text {
  write_bytes_until(client, "", 5s, reply => reply.is_closed()).bytes().utf8_lossy()
}

pub fn connect(clients: [Str]) {
  for client in clients { expect receive(client).starts_with("Welcome to Oxbow.") }
}

// ## Games

pub fn start_game(west: Str, east: Str, request: Str = "play\n") {
  connect([west, east])
  expect send(west, request) == waiting
  expect send(east, request).starts_with(east_begins)
  expect receive(west).starts_with(west_begins)
}

// Ann becomes West and Bob East, and both are told `limit`. Returns when their game began.
pub fn start_clock(request: Str, limit: Str) -> Checkpoint {
  expect send("ann", "{request}\n") == waiting
  start = checkpoint()
  told = "You have {limit} for each push.\n"
  expect send("bob", "{request}\n").starts_with(east_begins + told)
  expect receive("ann").starts_with(west_begins + told)
  start
}

// Ann is West, and Bob is East. Returns what each was sent about the last push.
pub fn take_turns(bends: Str) -> (Text, Text) {
  var heard = (Text(), Text())
  for count, bend in bends.words().list() {
    if count % 2 == 0 {
      heard.0 = send("ann", "push {bend}\n")
      heard.1 = receive("bob")
    } else {
      heard.1 = send("bob", "{bend}\n")
      heard.0 = receive("ann")
    }

    expect heard.0.contains(" pushes {bend}.\n") and heard.1.contains(" pushes {bend}.\n")
  }

  heard
}

// Ann, as West, resigns a game against Bob.
pub fn finish_game(request: Str = "play\n") {
  start_game("ann", "bob", request)
  result = west_resigns + offer
  expect send("ann", "resign\n") == result and receive("bob") == result
}

pub fn ask_for_rematch(asker: Str, other: Str) {
  expect send(asker, "rematch\n") == asked and receive(other) == wants_rematch
}

// ## Time

// What Ann and Bob have been sent.
pub fn news() -> (Text, Text) { (receive("ann", briefly), receive("bob", briefly)) }

pub fn wait_until(start: Checkpoint, elapsed: Duration) {
  wait(elapsed - Duration.from_ms(checkpoint().at - start.at), jumps: 4)
}

// Ann and Bob are sent nothing until that time, and then just that.
pub fn expect_news_at(start: Checkpoint, elapsed: Duration, ann: Str, bob: Str) {
  wait_until(start, elapsed - 300ms)
  expect news() == ("", "")
  wait_until(start, elapsed + 10ms)
  expect news() == (ann, bob)
}
