// Handles one connection: it passes each line to the lobby, and sends what the lobby has to say.
import cores
import net
import semaphore
import shared_state
import tasks
import unicode
import server/listener
import ./computer { Choice, Level }
import ./game { Illegal }
import ./lines { Line }
import ./lobby { ClientId, SharedLobby }
import ./protocol { LobbyCommand }
import ./refusals { SeatError }
import ./river { CannotPush }

// How soon the computer notices a shutdown while it's thinking.
const shutdown_check_interval = 100ms

pub const options: listener.Options = listener.Options {
  // The reads below time a client's silence, in which only whole lines count.
  idle_timeout: forever,
  shutdown_timeout: 4s,
  files_per_connection: 0,
  memory_per_connection: 128 << 10,  // Most of this is a game's history.
  limits: tasks.Limits { cpu: :per_slice(10s), memory: 4 << 20 },
}

// Clients take turns at the computer. Many searches at once could use up the memory, and on one CPU
// the listener would keep newcomers waiting.
pub shared port Searches = semaphore.Semaphore

// However the connection ends, even in a panic, this is dropped and the client leaves the lobby.
unique type Presence { id: ClientId } cleanup depart(id)

fn depart(id: ClientId) -> Text {
  (now, is_shutdown) = (Clock.monotonic(), listener.is_stopping())
  shared_state.change(SharedLobby, (state, tx) => state.depart(edit tx, id, now, is_shutdown))
}

pub fn handle_connection(edit connection: listener.Connection) {
  client = Presence { id: shared_state.change(SharedLobby, (state, tx) => state.arrive(edit tx)) }
  goodbye = tasks.cancel_when(
    () => answer_lines(edit connection, client.id),
    () => watch_clock(client.id),
  ) catch reason {
    see_off(edit connection, client.id)
    fail reason
  }

  see_off(edit connection, client.id, goodbye)
}

// News can reach a client for as long as it's in the lobby, so it leaves before its last output.
fn see_off(edit connection: listener.Connection, id: ClientId, goodbye: Str = "") {
  connection.send(depart(id) + goodbye)
  connection.mark_idle()
}

// This has a task of its own, so that a client can't stop its clock by holding up its connection.
fn watch_clock(id: ClientId) {
  while not tasks.is_canceled() {
    now = Clock.monotonic()
    shared_state.change(SharedLobby, (state, tx) => state.check_clock(edit tx, id, now))
    delay = shared_state.read(SharedLobby, state => state.time_to_alarm(id, now))
    _ = lobby.turn_started(id).wait(delay)
  }
}

// Returns the last line for the client, once it's to leave.
fn answer_lines(edit connection: listener.Connection, id: ClientId) -> Text {
  var has_sent_command = false
  loop {
    send_output(edit connection, id)
    if shared_state.read(SharedLobby, state => state.is_computers_turn(id)) {
      push_for_computer(edit connection, id)
      continue
    }

    silent_since = Clock.monotonic()
    line = if has_sent_command {
      read_line(edit connection, id, silent_since)
    } else {
      read_newcomers_line(edit connection, id, silent_since)
    }

    typed = line.typed() else {
      refuse(id, "that line is too long")
      continue
    }

    if unicode.trim(typed.utf8_lossy()).is_empty() { continue }

    command = protocol.parse(typed) catch e {
      refuse(id, refusals.for_line(e))

      // A stranger may be speaking some other protocol, but a typo mustn't cost a player the game.
      if has_sent_command { continue }
      return "Goodbye. Connect again, and begin with play, rules or help.\n"
    }

    has_sent_command = true
    match command {
      :in_lobby(lobby_command) => run(id, lobby_command)
      :hint => give_hint(edit connection, id)
      :quit => return "Goodbye.\n"
    }
  }
}

fn run(id: ClientId, command: LobbyCommand) {
  now = Clock.monotonic()
  shared_state.change(SharedLobby, (state, tx) => state.run(edit tx, id, command, now)) catch e {
    refuse(id, match e {
      SeatError(error) => refusals.for_seat(error)
      Illegal(error) => refusals.for_game(error)
      CannotPush(error) => refusals.for_river(error)
    })
  }
}

fn push_for_computer(edit connection: listener.Connection, id: ClientId) {
  choice = think(edit connection, id) else return
  shared_state.change(SharedLobby, (state, tx) => state.push_for_computer(edit tx, id, choice))
}

fn give_hint(edit connection: listener.Connection, id: ClientId) {
  match think(edit connection, id, level: :hard) {
    some(choice) => tell(id, "Hint: push {choice.bend}.")
    none => {
      error = shared_state.read(SharedLobby, state => state.why_no_hint(id))
      refuse(id, refusals.for_seat(error))
    }
  }
}

// Chooses a push in the client's practice, at its level unless another is given. Other clients are
// served meanwhile, but this one's next line waits. Returns none if it isn't practicing, or no
// longer is.
fn think(edit connection: listener.Connection, id: ClientId, level: Level? = none) -> Choice? {
  connection.flush()
  if not is_practicing(id) { return none }
  if listener.is_stopping() { fail listener.EndReason.draining }

  choice = tasks.cancel_when(
    () => semaphore.with_permit(Searches, () => search(id, level)) catch tasks.CancelReason(_) {
      none
    },
    () => wait_for_interruption(id),
  )

  if not is_practicing(id) { return none }
  choice else fail listener.EndReason.draining
}

fn search(id: ClientId, level: Level?) -> Choice? {
  practice = try shared_state.read(SharedLobby, state => state.practice(id))
  seed = u64(Random.below(Int.max_value()))
  cores.compute(() => computer.choose(practice.game, level else practice.level, seed))
}

// Returns once the computer should stop thinking, because the practice or the server is ending.
fn wait_for_interruption(id: ClientId) {
  while is_practicing(id) and not listener.is_stopping() and not tasks.is_canceled() {
    _ = lobby.practice_interrupted(id).wait(shutdown_check_interval)
  }
}

fn is_practicing(id: ClientId) -> Bool {
  shared_state.read(SharedLobby, state => state.is_practicing(id))
}

fn refuse(id: ClientId, reason: Str) { tell(id, "Refused: {reason}.") }

fn tell(id: ClientId, message: Str) {
  shared_state.change(SharedLobby, (state, tx) => state.tell(edit tx, id, message))
}

fn send_output(edit connection: listener.Connection, id: ClientId) {
  connection.send(shared_state.change(SharedLobby, (state, _) => state.take_output(id)))
}

// Until its first command, a client has no news and no game to lose. Its unfinished line stays in
// the connection's buffer, so that a full listener sees it as silent, and can evict it.
fn read_newcomers_line(
  edit connection: listener.Connection,
  id: ClientId,
  silent_since: MonotonicTime,
) -> Line {
  connection.mark_idle()
  loop {
    var line = lines.new()
    size = line.add(connection.buffered())
    if line.is_too_long() { fail listener.EndReason.too_long }
    if line.is_finished {
      consume(edit connection, size)
      return line
    }

    connection.idle_timeout = time_to_wait(id, silent_since)
    connection.fill_buffer()
  }
}

// Passes on the client's news until a whole line has come. Bytes are taken as they come, so the
// listener has no unfinished request to time or evict.
fn read_line(
  edit connection: listener.Connection,
  id: ClientId,
  silent_since: MonotonicTime,
) -> Line {
  connection.idle_timeout = forever
  var line = lines.new()
  loop {
    timeout = time_to_wait(id, silent_since)
    connection.mark_idle()
    event = connection.wait_for_input_or(lobby.output_added(id), timeout, () => has_output(id))
    if event is :input { consume(edit connection, line.add(connection.buffered())) }
    if line.is_finished { return line }
    send_output(edit connection, id)
  }
}

// How long to wait for the rest of a line. Fails if the client has been silent for too long.
fn time_to_wait(id: ClientId, silent_since: MonotonicTime) -> Duration {
  now = Clock.monotonic()
  left = shared_state.read(SharedLobby, state => state.silence_left(id, silent_since, now))
  if left <= 0s { fail listener.EndReason.idle }
  left
}

// Unlike `skip`, a read lets other tasks run, so a flood can't hold up anyone's news or clock.
fn consume(edit connection: listener.Connection, size: Size) { _ = connection.read_exact(size) }

fn has_output(id: ClientId) -> Bool {
  shared_state.read(SharedLobby, state => state.has_output(id))
}

// The listener calls this whenever a connection ends, unless handle_connection returned normally.
pub fn send_goodbye(socket: net.Conn, reason: listener.EndReason) {
  message = match reason {
    :full => "The server is full. Try again later.\n"
    :draining => "The server is shutting down.\n"
    :idle => "You've been silent for too long. Goodbye.\n"
    :too_long => "That line is too long. Goodbye.\n"
    :stopped(_) | :closed | :aborted => return
  }

  _ = Net.write(socket, message)
}
