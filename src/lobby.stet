// Who is connected, who is waiting for a game, and who is playing whom. Nothing here waits or
// touches a socket: what a client is told goes into its outbox, which its own task sends.
import shared_state { SharedState, Table, Tx, Visitor }
import tasks
import ./banks { Bank }
import ./game { Game }
import ./hex { Cell }
import ./manual
import ./protocol { Command, GameCommand }
import ./refusals { SeatError }
import ./view

pub shared port SharedLobby = SharedState<Lobby>

pub type ClientId = distinct Int
type MatchId = distinct Int

// A game in progress, and its players.
data Match { game: Game, west: ClientId, east: ClientId }

data Seat { match_id: MatchId, bank: Bank }

type Activity = browsing | waiting(password: Text) | playing(Seat)

// An outbox needs no limit. It's emptied before each of its client's commands, and an opponent can
// only add a few messages to it before it's that client's turn.
data Client { activity: Activity = :browsing, outbox: Text = "" }

pub type Lobby {
  clients: Table<ClientId, Client> = Table(),
  waiting: Table<Text, ClientId> = Table(),  // by password
  matches: Table<MatchId, Match> = Table(),
  arrivals: Int = 0,
  matches_started: Int = 0,
}

fn Lobby.visit_tables(edit self, edit visitor: Visitor) {
  @clients.visit(edit visitor)
  @waiting.visit(edit visitor)
  @matches.visit(edit visitor)
}

pub fn new() -> SharedState<Lobby> { shared_state.new(Lobby {}, Lobby.visit_tables) }

// ## Outboxes

const any_output_added = tasks.Notify.new()

pub fn output_added(id: ClientId) -> tasks.Notify { any_output_added.derive(Int(id)) }

pub fn Lobby.has_output(self, id: ClientId) -> Bool { not @clients.at(id).outbox.is_empty() }

pub fn Lobby.take_output(edit self, id: ClientId) -> Text {
  replace(edit @clients.at_to_edit(id).outbox, "")
}

pub fn Lobby.tell(edit self, edit tx: Tx, id: ClientId, message: Str) {
  @clients.at_to_edit(id).outbox.add("{message}\n")
  tx.wake_all(output_added(id))
}

// ## Coming and going

pub fn Lobby.arrive(edit self, edit tx: Tx) -> ClientId {
  @arrivals += 1
  id = ClientId(@arrivals)
  @clients.put(id, Client {})
  @tell(edit tx, id, manual.welcome)
  id
}

// This is safe to repeat, as a cleanup has to be. A shutdown ends connections one at a time, and
// the player whose connection is first hasn't lost.
pub fn Lobby.depart(edit self, edit tx: Tx, id: ClientId, is_shutdown: Bool = false) {
  client = @clients.get(id) else return
  match client.activity {
    :browsing => {}
    :waiting(password) => @waiting.remove(password)
    :playing(seat) if is_shutdown => @end_match(seat.match_id)
    :playing(seat) => @forfeit(edit tx, seat, "has left")
  }

  @clients.remove(id)
}

// Whether the client is in a game or waiting for one, and so has a reason to be silent.
pub fn Lobby.is_seated(self, id: ClientId) -> Bool { @clients.at(id).activity is not :browsing }

// ## Commands

// If this fails, the command is refused, and `shared_state.change` drops its edits.
pub fn Lobby.run(edit self, edit tx: Tx, id: ClientId, command: Command) {
  match command {
    :play(password) => @find_opponent(edit tx, id, password)
    :in_game(game_command) => @run_in_game(edit tx, id, game_command)
    :rules => @tell(edit tx, id, manual.rules)
    :help => @tell(edit tx, id, manual.help)
    :quit => @tell(edit tx, id, "Goodbye.")
  }
}

fn Lobby.find_opponent(edit self, edit tx: Tx, id: ClientId, password: Str) {
  match @clients.at(id).activity {
    :browsing => {}
    :waiting(earlier) => @waiting.remove(earlier)
    :playing(_) => fail SeatError.already_playing
  }

  if @waiting.get(password) is some(opponent) {
    @waiting.remove(password)
    @start_match(edit tx, west: opponent, east: id)
  } else {
    @waiting.put(password, id)
    @clients.at_to_edit(id).activity = :waiting(password)
    @tell(edit tx, id, "Waiting for an opponent.")
  }
}

// A command never names a game or a bank, so a client can only act from its own seat.
fn Lobby.run_in_game(edit self, edit tx: Tx, id: ClientId, command: GameCommand) {
  :playing(seat) = @clients.at(id).activity else fail SeatError.not_playing
  match command {
    :push(bend) => @push(edit tx, seat, bend)
    :preview(bend) => @tell(edit tx, id, view.preview(@matches.at(seat.match_id).game, bend))
    :moves => @tell(edit tx, id, view.moves(@matches.at(seat.match_id).game))
    :board => @show_board(edit tx, seat.match_id, seat.bank)
    :resign => @forfeit(edit tx, seat, "resigns")
  }
}

// ## Matches

fn Lobby.start_match(edit self, edit tx: Tx, west: ClientId, east: ClientId) {
  @matches_started += 1
  id = MatchId(@matches_started)
  @matches.put(id, Match { game: Game(), west, east })
  for bank in Bank.all {
    @clients.at_to_edit(@player(id, bank)).activity = :playing(Seat { match_id: id, bank })
    @tell(
      edit tx,
      @player(id, bank),
      "The game begins. You are {bank.title}.\n{manual.how_to_push}",
    )
    @show_board(edit tx, id, bank)
  }
}

fn Lobby.player(self, id: MatchId, bank: Bank) -> ClientId {
  if bank is :west { @matches.at(id).west } else { @matches.at(id).east }
}

fn Lobby.tell_both(edit self, edit tx: Tx, id: MatchId, message: Str) {
  for bank in Bank.all { @tell(edit tx, @player(id, bank), message) }
}

fn Lobby.show_board(edit self, edit tx: Tx, id: MatchId, bank: Bank) {
  @tell(edit tx, @player(id, bank), view.screen(@matches.at(id).game, bank))
}

fn Lobby.push(edit self, edit tx: Tx, seat: Seat, bend: Cell) {
  edit game = @matches.at_to_edit(seat.match_id).game
  before = copy game.position()
  push = game.play(seat.bank, bend)
  is_over = game.verdict() is not none

  @tell_both(edit tx, seat.match_id, view.news(seat.bank, before, push))
  for bank in Bank.all { @show_board(edit tx, seat.match_id, bank) }
  if is_over { @end_match(seat.match_id) }
}

fn Lobby.forfeit(edit self, edit tx: Tx, loser: Seat, reason: Str) {
  @tell_both(edit tx, loser.match_id, view.forfeit(loser.bank, reason))
  @end_match(loser.match_id)
}

fn Lobby.end_match(edit self, id: MatchId) {
  for bank in Bank.all { @clients.at_to_edit(@player(id, bank)).activity = :browsing }
  @matches.remove(id)
}
