// Who is connected, who is waiting for a game, and who is playing whom. Nothing here waits or
// touches a socket: what a client is told goes into its outbox, which its own task sends.
import shared_state { SharedState, Table, Tx, Visitor }
import tasks
import ./protocol { Command }

pub shared port SharedLobby = SharedState<Lobby>

pub type ClientId = distinct Int

type Activity = browsing | waiting(password: Text) | playing(opponent: ClientId)

// An outbox needs no limit. It's emptied before each of its client's commands, and an opponent can
// only add a few messages to it before it's that client's turn.
data Client { activity: Activity = :browsing, outbox: Text = "" }

pub type Lobby {
  clients: Table<ClientId, Client> = Table(),
  waiting: Table<Text, ClientId> = Table(),  // by password
  arrivals: Int = 0,
}

fn Lobby.visit_tables(edit self, edit visitor: Visitor) {
  @clients.visit(edit visitor)
  @waiting.visit(edit visitor)
}

pub fn new() -> SharedState<Lobby> { shared_state.new(Lobby {}, Lobby.visit_tables) }

// ## Outboxes

const any_output_added = tasks.Notify.new()

pub fn output_added(id: ClientId) -> tasks.Notify { any_output_added.derive(Int(id)) }

pub fn Lobby.has_output(self, id: ClientId) -> Bool { not @clients.at(id).outbox.is_empty() }

pub fn Lobby.take_output(edit self, id: ClientId) -> Text {
  replace(edit @clients.at_to_edit(id).outbox, "")
}

fn Lobby.tell(edit self, edit tx: Tx, id: ClientId, message: Str) {
  @clients.at_to_edit(id).outbox.add("{message}\n")
  tx.wake_all(output_added(id))
}

// ## Coming and going

pub fn Lobby.arrive(edit self, edit tx: Tx) -> ClientId {
  @arrivals += 1
  id = ClientId(@arrivals)
  @clients.put(id, Client {})
  @tell(edit tx, id, "Welcome to Oxbow. Type play.")
  id
}

// This is safe to repeat, as a cleanup has to be.
pub fn Lobby.depart(edit self, edit tx: Tx, id: ClientId) {
  client = @clients.get(id) else return
  match client.activity {
    :browsing => {}
    :waiting(password) => @waiting.remove(password)
    :playing(opponent) => {
      @clients.at_to_edit(opponent).activity = :browsing
      @tell(edit tx, opponent, "Your opponent has left.")
    }
  }

  @clients.remove(id)
}

// Whether the client is in a game or waiting for one, and so has a reason to be silent.
pub fn Lobby.is_seated(self, id: ClientId) -> Bool { @clients.at(id).activity is not :browsing }

// ## Commands

pub fn Lobby.run(edit self, edit tx: Tx, id: ClientId, command: Command) {
  match command {
    :play(password) => @play(edit tx, id, password)
    :quit => @tell(edit tx, id, "Goodbye.")
  }
}

pub fn Lobby.refuse(edit self, edit tx: Tx, id: ClientId, reason: Str) {
  @tell(edit tx, id, "Refused: {reason}.")
}

fn Lobby.play(edit self, edit tx: Tx, id: ClientId, password: Str) {
  match @clients.at(id).activity {
    :browsing => {}
    :waiting(earlier) => @waiting.remove(earlier)
    :playing(_) => return @refuse(edit tx, id, "you're already in a game")
  }

  if @waiting.get(password) is some(opponent) {
    @waiting.remove(password)
    @start_game(edit tx, west: opponent, east: id)
  } else {
    @waiting.put(password, id)
    @clients.at_to_edit(id).activity = :waiting(password)
    @tell(edit tx, id, "Waiting for an opponent.")
  }
}

fn Lobby.start_game(edit self, edit tx: Tx, west: ClientId, east: ClientId) {
  @clients.at_to_edit(west).activity = :playing(east)
  @clients.at_to_edit(east).activity = :playing(west)
  @tell(edit tx, west, "The game begins. You are West.")
  @tell(edit tx, east, "The game begins. You are East.")
}
