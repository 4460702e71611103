// Who is connected, who is waiting for a game, and who is playing whom. Nothing here waits or
// touches a socket: what a client is told goes into its outbox, which its own task sends.
part lobby/clocks
part lobby/commands
part lobby/matches
part lobby/outbox
part lobby/pairing
part lobby/practice
part lobby/rematch

import shared_state { SharedState, Table, Tx, Visitor }
import tasks
import ./banks { Bank }
import ./computer { Choice, Level }
import ./game { Game }
import ./hex { Cell }
import ./manual
import ./protocol { GameCommand, LobbyCommand }
import ./refusals { SeatError }
import ./turn_clock { Pace, TurnClock }
import ./view

pub shared port SharedLobby = SharedState<Lobby>

pub type ClientId = distinct Int
type MatchId = distinct Int

// Practice isn't one of these, since it goes on beside browsing or waiting.
type Activity = browsing | waiting(word: Text) | playing(Seat)

data Client {
  activity: Activity = :browsing,
  outbox: Text = "",
  last_game_ended: MonotonicTime? = none,
}

pub type Lobby {
  clients: Table<ClientId, Client> = Table(),
  waiting: Table<Text, ClientId> = Table(),  // by word
  matches: Table<MatchId, Match> = Table(),
  practices: Table<ClientId, Practice> = Table(),
  rematches: Table<ClientId, Rematch> = Table(),
  arrivals: Int = 0,
  matches_started: Int = 0,
}
  // **Nobody plays alone.** Both players of every game are connected, each in their own seat.
  claim every id: MatchId {
    if @matches.get(id) is some(held) {
      activity(@clients, held.west) == :playing(Seat { match_id: id, bank: :west })
        and activity(@clients, held.east) == :playing(Seat { match_id: id, bank: :east })
    }
  }
  // **Own seat.** A client's seat is in a game that's going on, and belongs to that client.
  claim every id: ClientId {
    if activity(@clients, id) is some(:playing(seat)) {
      @matches.get(seat.match_id) is some(held) and held.player(seat.bank) == id
    }
  }
  // **One game.** Whoever is practicing is connected, and isn't playing a person too.
  claim every id: ClientId {
    if @practices.has(id) { activity(@clients, id) is some(:browsing | :waiting(_)) }
  }
  // Those who can be paired are just those who are connected and waiting.
  claim every id: ClientId {
    if activity(@clients, id) is some(:waiting(word)) { @waiting.get(word) == id }
  }
  claim every word: Text {
    if @waiting.get(word) is some(id) { activity(@clients, id) == :waiting(word) }
  }
  // **Other bank.** A rematch is between two clients that aren't playing a person, and who agree on
  // its banks and its pace. At most one has asked, since it begins when both have.
  claim every id: ClientId {
    if @rematches.get(id) is some(own) {
      activity(@clients, id) is some(:browsing | :waiting(_))
        and @rematches.get(own.opponent) is some(theirs)
        and own.mirrors(id, theirs)
    }
  }
  // The next ids aren't in use.
  claim every id: ClientId {
    if @clients.has(id) { Int(id) <= @arrivals }
  }
  claim every id: MatchId {
    if @matches.has(id) { Int(id) <= @matches_started }
  }

fn Lobby.visit_tables(edit self, edit visitor: Visitor) {
  @clients.visit(edit visitor)
  @waiting.visit(edit visitor)
  @matches.visit(edit visitor)
  @practices.visit(edit visitor)
  @rematches.visit(edit visitor)
}

pub fn new() -> SharedState<Lobby> { shared_state.new(Lobby {}, Lobby.visit_tables) }

// ## Coming and going

pub fn Lobby.arrive(edit self, edit tx: Tx) -> ClientId {
  // A newcomer never inherits another client's seat.
  claim not (old @clients).has(result) and activity(@clients, result) == :browsing
  claim identical(@matches, old @matches) and identical(@practices, old @practices)
  claim identical(@rematches, old @rematches)

  @arrivals += 1
  id = ClientId(@arrivals)
  @clients.put(id, Client {})
  @tell(edit tx, id, manual.welcome)
  id
}

// Returns what the client had yet to be sent. This is safe to repeat, as a cleanup has to be. A
// shutdown ends connections one at a time, and the player whose connection is first hasn't lost.
pub fn Lobby.depart(
  edit self,
  edit tx: Tx,
  id: ClientId,
  now: MonotonicTime,
  is_shutdown: Bool = false,
) -> Text {
  claim result == ((old @clients).get(id)?.outbox else "")

  // The client is gone. So is its game, and no other.
  claim not @clients.has(id)
  claim every match_id: MatchId {
    if (old self).has_seat_in(id, match_id) {
      not @matches.has(match_id)
    } else {
      @keeps_game(match_id, old self)
    }
  }

  // Anyone else who was waiting or practicing still is.
  claim @keeps_other_practices(id, old self)
  claim every word: Text {
    (old @waiting).get(word) == id or @waiting.get(word) == (old @waiting).get(word)
  }

  // Only its own rematch lapses, and a game that it leaves has none.
  claim @has_dropped_rematches(id, id, old self)

  if not @clients.has(id) { return "" }

  unsent = @take_output(id)
  match @clients.at(id).activity {
    :browsing => {}
    :waiting(_) => @stop_waiting(id)
    :playing(seat) => {
      ending: Ending = if is_shutdown { :shutdown } else { :left(seat.bank) }
      @end_match(edit tx, seat.match_id, ending, now)
    }
  }

  @end_rematch(edit tx, id, if is_shutdown { :shutdown } else { :lapsed })
  @practices.remove(id)
  @clients.remove(id)
  unsent
}

// ## Terms for the claims

// This is none for a client that isn't connected.
spec fn activity(clients: Table<ClientId, Client>, id: ClientId) -> Activity? {
  clients.get(id)?.activity
}

// What a call may change. A client's news is what's in its outbox.
spec type Scope = news | news_and_rematches | news_and_practice(ClientId)

spec fn Lobby.has_changed_only(self, scope: Scope, was: Lobby) -> Bool {
  keeps_practices = if scope is :news_and_practice(id) {
    @keeps_other_practices(id, was)
  } else {
    identical(@practices, was.practices)
  }

  keeps_practices
    and (scope is :news_and_rematches or identical(@rematches, was.rematches))
    and identical(@matches, was.matches)
    and identical(@waiting, was.waiting)
    and every id: ClientId { activity(@clients, id) == activity(was.clients, id) }
}

// Not even the news. Games are compared one at a time, since a table isn't `identical` once a row
// has been taken to edit, as it is for a push that's then refused.
spec fn Lobby.has_changed_nothing(self, was: Lobby) -> Bool {
  identical(@clients, was.clients)
    and identical(@rematches, was.rematches)
    and identical(@waiting, was.waiting)
    and (every id: MatchId { @keeps_game(id, was) })
    and every id: ClientId { @keeps_practice(id, was) }
}
