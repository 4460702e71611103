// Who is connected, who is waiting for a game, and who is playing whom. Nothing here waits or
// touches a socket: what a client is told goes into its outbox, which its own task sends.
part lobby/commands, lobby/outbox, lobby/pairing, lobby/practice, lobby/rematch

import shared_state { SharedState, Table, Tx, Visitor }
import tasks
import ./banks { Bank }
import ./computer { Choice, Level }
import ./game { Game }
import ./hex { Cell }
import ./manual
import ./protocol { Command, GameCommand }
import ./refusals { SeatError }
import ./turn_clock { Pace, TurnClock }
import ./view

pub shared port SharedLobby = SharedState<Lobby>

pub type ClientId = distinct Int
type MatchId = distinct Int

// A game in progress, its players, and the clock of the one whose turn it is.
data Match { game: Game, west: ClientId, east: ClientId, clock: TurnClock, unready: Unready }

// Who was paired in the middle of practice, and so may still send a push that's meant for that.
data Unready { west: Bool, east: Bool }

fn Unready.has(self, bank: Bank) -> Bool {
  if bank is :west { @west } else { @east }
}

fn Match.player(self, bank: Bank) -> ClientId {
  if bank is :west { @west } else { @east }
}

data Seat { match_id: MatchId, bank: Bank }

// Practice isn't one of these, since it goes on beside browsing or waiting.
type Activity = browsing | waiting(word: Text) | playing(Seat)

// An outbox needs no limit. It's emptied before each of its client's commands, and an opponent can
// only add a few messages to it before it's that client's turn. Requests for a rematch are the
// exception, which `pass_on_request` deals with.
data Client { activity: Activity = :browsing, outbox: Text = "", games_ended: Int = 0 }

pub type Lobby {
  clients: Table<ClientId, Client> = Table(),
  waiting: Table<Text, ClientId> = Table(),  // by word
  matches: Table<MatchId, Match> = Table(),
  practices: Table<ClientId, Practice> = Table(),
  rematches: Table<ClientId, Rematch> = Table(),
  arrivals: Int = 0,
  matches_started: Int = 0,
}
  // **Nobody plays alone.** Both players of every game are connected, each in their own seat.
  claim every id: MatchId {
    if @matches.get(id) is some(held) {
      activity(@clients, held.west) == :playing(Seat { match_id: id, bank: :west })
        and activity(@clients, held.east) == :playing(Seat { match_id: id, bank: :east })
    }
  }
  // **Own seat.** A client's seat is in a game that's going on, and belongs to that client.
  claim every id: ClientId {
    if activity(@clients, id) is some(:playing(seat)) {
      @matches.get(seat.match_id) is some(held) and held.player(seat.bank) == id
    }
  }
  // **One game.** Whoever is practicing is connected, and isn't playing a person too.
  claim every id: ClientId {
    if @practices.has(id) { activity(@clients, id) is some(:browsing | :waiting(_)) }
  }
  // Those who can be paired are just those who are connected and waiting.
  claim every id: ClientId {
    if activity(@clients, id) is some(:waiting(word)) { @waiting.get(word) == id }
  }
  claim every word: Text {
    if @waiting.get(word) is some(id) { activity(@clients, id) == :waiting(word) }
  }
  // **Other bank.** A rematch is between two clients that aren't playing a person, and who agree on
  // its banks and its pace. At most one has asked, since it begins when both have.
  claim every id: ClientId {
    if @rematches.get(id) is some(own) {
      activity(@clients, id) is some(:browsing | :waiting(_))
        and @rematches.get(own.opponent) is some(theirs)
        and own.mirrors(id, theirs)
    }
  }
  // The next ids aren't in use.
  claim every id: ClientId {
    if @clients.has(id) { Int(id) <= @arrivals }
  }
  claim every id: MatchId {
    if @matches.has(id) { Int(id) <= @matches_started }
  }

fn Lobby.visit_tables(edit self, edit visitor: Visitor) {
  @clients.visit(edit visitor)
  @waiting.visit(edit visitor)
  @matches.visit(edit visitor)
  @practices.visit(edit visitor)
  @rematches.visit(edit visitor)
}

pub fn new() -> SharedState<Lobby> { shared_state.new(Lobby {}, Lobby.visit_tables) }

// ## Coming and going

pub fn Lobby.arrive(edit self, edit tx: Tx) -> ClientId {
  // A newcomer never inherits another client's seat.
  claim not (old @clients).has(result) and activity(@clients, result) == :browsing
  claim identical(@matches, old @matches) and identical(@practices, old @practices)
  claim identical(@rematches, old @rematches)

  @arrivals += 1
  id = ClientId(@arrivals)
  @clients.put(id, Client {})
  @tell(edit tx, id, manual.welcome)
  id
}

// Returns what the client had yet to be sent. This is safe to repeat, as a cleanup has to be. A
// shutdown ends connections one at a time, and the player whose connection is first hasn't lost.
pub fn Lobby.depart(edit self, edit tx: Tx, id: ClientId, is_shutdown: Bool = false) -> Text {
  claim result == ((old @clients).get(id)?.outbox else "")

  // The client is gone. So is its game, and no other.
  claim not @clients.has(id)
  claim every match_id: MatchId {
    if (old self).has_seat_in(id, match_id) {
      not @matches.has(match_id)
    } else {
      @keeps_game(match_id, old self)
    }
  }

  // Anyone else who was waiting or practicing still is.
  claim @keeps_other_practices(id, old self)
  claim every word: Text {
    (old @waiting).get(word) == id or @waiting.get(word) == (old @waiting).get(word)
  }

  // Only its own rematch lapses, and a game that it leaves has none.
  claim @has_dropped_rematches(id, id, old self)

  if not @clients.has(id) { return "" }

  unsent = @take_output(id)
  match @clients.at(id).activity {
    :browsing => {}
    :waiting(_) => @stop_waiting(id)
    :playing(seat) => {
      if not is_shutdown {
        @tell_both(edit tx, seat.match_id, view.forfeit(seat.bank, "has left"))
      }

      @end_match(seat.match_id)
    }
  }

  if not is_shutdown { @call_off_request(edit tx, id) }
  @drop_rematch(id)
  @practices.remove(id)
  @clients.remove(id)
  unsent
}

// Whether the client is playing a person or waiting for one, and so has a reason to be silent.
pub fn Lobby.is_seated(self, id: ClientId) -> Bool { @clients.at(id).activity is not :browsing }

// How many games against a person the client has been in that are now over.
pub fn Lobby.games_ended(self, id: ClientId) -> Int { @clients.at(id).games_ended }

// ## Matches

// A command never names a game or a bank, so a client can only act from its own seat.
fn Lobby.run_in_game(
  edit self,
  edit tx: Tx,
  id: ClientId,
  command: GameCommand,
  now: MonotonicTime,
) {
  spec own = (old self).seat_of(id)
  claim if command is :push(bend) {
    succeeds == (own is some(seat) and (old self).may_push(seat, bend))
  }

  claim if command is :resign and own is some(seat) and (old self).is_unready(seat) { fails }

  claim if succeeds {
    own is some(seat) and @has_carried_out(command, seat.match_id, now, old self)
  }

  claim if fails { @has_same_rows(old self) } else { @has_updated_rematches(old self) }
  claim every other: MatchId { own?.match_id == other or @keeps_game(other, old self) }

  :playing(seat) = @clients.at(id).activity else fail SeatError.not_playing
  if command is :push(_) | :resign and not @is_ready(seat) { fail SeatError.not_ready }

  match command {
    :push(bend) => @push(edit tx, seat, bend, now)
    :preview(bend) => @tell(edit tx, id, view.preview(@matches.at(seat.match_id).game, bend))
    :moves => @tell(edit tx, id, view.moves(@matches.at(seat.match_id).game))
    :board => @show_board(edit tx, seat.match_id, seat.bank)
    :resign => @forfeit(edit tx, seat, "resigns")
  }
}

fn Lobby.get_ready(edit self, edit tx: Tx, id: ClientId) {
  spec own = (old self).seat_of(id)
  claim succeeds == (own is some(seat) and (old self).is_unready(seat))
  claim if succeeds { own is some(seat) and @has_got_ready(seat, old self) }

  claim if fails { identical(self, old self) }
  claim every other: MatchId { own?.match_id == other or @keeps_game(other, old self) }

  :playing(seat) = @clients.at(id).activity else fail SeatError.nothing_to_be_ready_for
  if @is_ready(seat) { fail SeatError.nothing_to_be_ready_for }

  edit unready = @matches.at_to_edit(seat.match_id).unready
  if seat.bank is :west { unready.west = false } else { unready.east = false }
  @show_board(edit tx, seat.match_id, seat.bank)
}

fn Lobby.is_ready(self, seat: Seat) -> Bool {
  not @matches.at(seat.match_id).unready.has(seat.bank)
}

fn Lobby.player(self, id: MatchId, bank: Bank) -> ClientId { @matches.at(id).player(bank) }

fn Lobby.tell_both(edit self, edit tx: Tx, id: MatchId, message: Str) {
  claim @is_as_it_was(old self)

  for bank in Bank.all { @tell(edit tx, @player(id, bank), message) }
}

fn Lobby.show_board(edit self, edit tx: Tx, id: MatchId, bank: Bank) {
  claim @is_as_it_was(old self)

  @tell(edit tx, @player(id, bank), view.screen(@matches.at(id).game, bank))
}

fn Lobby.push(edit self, edit tx: Tx, seat: Seat, bend: Cell, now: MonotonicTime) {
  proved require not @is_unready(seat)
  claim succeeds == (old self).may_push(seat, bend)
  claim if succeeds { @has_pushed(seat.match_id, bend, now, old self) }
  claim if fails { @has_same_rows(old self) } else { @has_updated_rematches(old self) }
  claim every other: MatchId { other == seat.match_id or @keeps_game(other, old self) }

  // The game is ended only if it's over once that push has been made.
  claim before Lobby.end_match(lobby, id) {
    lobby.matches.get(id) is some(held)
      and (old @matches).get(id) is some(was)
      and held.game.follows(was.game, bend)
      and held.game.verdict() is not none
  }

  edit held = @matches.at_to_edit(seat.match_id)
  before = copy held.game.position()
  push = held.game.play(seat.bank, bend)
  is_over = held.game.verdict() is not none
  held.clock = TurnClock { pace: held.clock.pace, started: now }
  tx.wake_all(turn_started(held.player(seat.bank.opposite())))

  @tell_both(edit tx, seat.match_id, view.news(seat.bank, before, push))
  for bank in Bank.all { @show_board(edit tx, seat.match_id, bank) }
  if is_over { @finish_match(edit tx, seat.match_id) }
}

fn Lobby.forfeit(edit self, edit tx: Tx, loser: Seat, reason: Str) {
  claim @has_ended(loser.match_id, old self) and @has_updated_rematches(old self)

  @tell_both(edit tx, loser.match_id, view.forfeit(loser.bank, reason))
  @finish_match(edit tx, loser.match_id)
}

fn Lobby.end_match(edit self, id: MatchId) {
  claim @has_ended(id, old self)

  (west, east) = (@player(id, :west), @player(id, :east))
  @clients.at_to_edit(west).leave_seat()
  @clients.at_to_edit(east).leave_seat()
  @matches.remove(id)
}

fn Client.leave_seat(edit self) {
  @activity = :browsing
  @games_ended += 1
}

// ## Clocks

const any_turn_started = tasks.Notify.new()

pub fn turn_started(id: ClientId) -> tasks.Notify { any_turn_started.derive(Int(id)) }

// If it's the client's turn and its time is nearly or all gone, this warns it or ends its game.
pub fn Lobby.check_clock(edit self, edit tx: Tx, id: ClientId, now: MonotonicTime) {
  // **On time.** A game is ended just when it's this client's turn and its time is up. Any other
  // game keeps its position, its players and the time that it has left.
  claim every match_id: MatchId {
    if (old @matches).get(match_id) is some(was) {
      if was.player(was.game.turn()) == id and was.clock.is_out_of_time(now) {
        @has_ended(match_id, old self)
      } else {
        @matches.get(match_id) is some(held) and held.continues(was)
      }
    }
  }

  claim identical(@waiting, old @waiting) and identical(@practices, old @practices)
  claim @has_updated_rematches(old self)

  // It's the bank to move that loses.
  claim before Lobby.forfeit(lobby, _, loser, _) {
    lobby.matches.get(loser.match_id) is some(held) and loser.bank == held.game.turn()
  }

  seat = @seat_to_move(id) else return
  match @matches.at_to_edit(seat.match_id).clock.ring(now) {
    none => {}
    some(:warning) => @tell(edit tx, id, "One minute left for your push.")
    some(:out_of_time) => @forfeit(edit tx, seat, "has run out of time")
  }
}

// How long `check_clock` has nothing to do for this client, unless a turn of theirs starts.
pub fn Lobby.time_to_alarm(self, id: ClientId, now: MonotonicTime) -> Duration {
  seat = @seat_to_move(id) else return forever
  @matches.at(seat.match_id).clock.time_to_alarm(now)
}

// The client's seat, if it's their turn.
fn Lobby.seat_to_move(self, id: ClientId) -> Seat? {
  :playing(seat) = @clients.at(id).activity else return none
  if @matches.at(seat.match_id).game.turn() == seat.bank { seat } else { none }
}

// ## Terms for the claims

// This is none for a client that isn't connected.
spec fn activity(clients: Table<ClientId, Client>, id: ClientId) -> Activity? {
  clients.get(id)?.activity
}

spec fn Lobby.seat_of(self, id: ClientId) -> Seat? {
  if activity(@clients, id) is some(:playing(seat)) { seat } else { none }
}

spec fn Lobby.has_seat_in(self, id: ClientId, match_id: MatchId) -> Bool {
  @matches.get(match_id) is some(held) and (held.west == id or held.east == id)
}

spec fn Lobby.may_push(self, seat: Seat, bend: Cell) -> Bool {
  @matches.get(seat.match_id) is some(held)
    and held.game.turn() == seat.bank
    and held.game.allows(bend)
    and not @is_unready(seat)
}

spec fn Lobby.is_unready(self, seat: Seat) -> Bool {
  @matches.get(seat.match_id) is some(held)
    and if seat.bank is :west { held.unready.west } else { held.unready.east }
}

// Whether that seat's player is ready, and its game is otherwise as it was, the opponent included.
spec fn Lobby.has_got_ready(self, seat: Seat, was: Lobby) -> Bool {
  before = was.matches.get(seat.match_id) else return false
  unready = Unready {
    west: before.unready.west and seat.bank is :east,
    east: before.unready.east and seat.bank is :west,
  }

  identical(@matches.get(seat.match_id), some(Match { ..before, unready }))
}

spec fn Lobby.keeps_game(self, match_id: MatchId, was: Lobby) -> Bool {
  identical(@matches.get(match_id), was.matches.get(match_id))
}

// Whether all that may have changed is that a warning was given.
spec fn Match.continues(self, was: Match) -> Bool {
  identical(self, Match { ..was, clock: TurnClock { ..was.clock, has_warned: @clock.has_warned } })
}

// Whether all that has changed is what clients have been told.
spec fn Lobby.is_as_it_was(self, was: Lobby) -> Bool {
  @is_as_it_was_but_for_rematches(was) and identical(@rematches, was.rematches)
}

spec fn Lobby.is_as_it_was_but_for_rematches(self, was: Lobby) -> Bool {
  identical(@matches, was.matches)
    and identical(@waiting, was.waiting)
    and identical(@practices, was.practices)
    and every id: ClientId { activity(@clients, id) == activity(was.clients, id) }
}

spec fn Lobby.has_same_rows(self, was: Lobby) -> Bool {
  identical(@clients, was.clients)
    and identical(@rematches, was.rematches)
    and identical(@waiting, was.waiting)
    and (every id: MatchId { @keeps_game(id, was) })
    and every id: ClientId { @keeps_practice(id, was) }
}

// Whether that game is gone and its players are free, with all else as it was.
spec fn Lobby.has_ended(self, id: MatchId, was: Lobby) -> Bool {
  not @matches.has(id)
    and (every other: MatchId { other == id or @keeps_game(other, was) })
    and every client: ClientId {
      activity(@clients, client)
        == if was.has_seat_in(client, id) {
          some(Activity.browsing)
        } else {
          activity(was.clients, client)
        }
    }
}

// Whether that game has had just that push and its next turn starts now, or it has ended because
// that push was the last.
spec fn Lobby.has_pushed(self, id: MatchId, bend: Cell, now: MonotonicTime, was: Lobby) -> Bool {
  before = was.matches.get(id) else return false
  after = @matches.get(id) else return before.game.is_ended_by(bend)
  after.game.follows(before.game, bend)
    and after.game.verdict() is none
    and (after.west, after.east, after.unready) == (before.west, before.east, before.unready)
    and after.clock == TurnClock { pace: before.clock.pace, started: now, has_warned: false }
}

spec fn Lobby.has_carried_out(
  self,
  command: GameCommand,
  id: MatchId,
  now: MonotonicTime,
  was: Lobby,
) -> Bool {
  match command {
    :push(bend) => @has_pushed(id, bend, now, was)
    :resign => @has_ended(id, was)
    :preview(_) | :moves | :board => @keeps_game(id, was)
  }
}
