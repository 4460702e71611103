// A game between people, from its first push to its end.
part of lobby

// A game in progress, its players, and the clock of the one whose turn it is.
data Match { game: Game, west: ClientId, east: ClientId, clock: TurnClock, unready: Unready }

// Who was paired in the middle of practice, and so may still send a push that's meant for that.
data Unready { west: Bool, east: Bool }

fn Unready.has(self, bank: Bank) -> Bool {
  if bank is :west { @west } else { @east }
}

fn Match.player(self, bank: Bank) -> ClientId {
  if bank is :west { @west } else { @east }
}

data Seat { match_id: MatchId, bank: Bank }

fn Lobby.player(self, id: MatchId, bank: Bank) -> ClientId { @matches.at(id).player(bank) }

// ## Playing

// A command never names a game or a bank, so a client can only act from its own seat.
fn Lobby.run_in_game(
  edit self,
  edit tx: Tx,
  id: ClientId,
  command: GameCommand,
  now: MonotonicTime,
) {
  spec own = (old self).seat_of(id)
  claim if command is :push(bend) {
    succeeds == (own is some(seat) and (old self).may_push(seat, bend))
  }

  claim if command is :resign and own is some(seat) and (old self).is_unready(seat) { fails }

  claim if succeeds {
    own is some(seat) and @has_carried_out(command, seat.match_id, now, old self)
  }

  claim if fails { @has_changed_nothing(old self) } else { @has_updated_rematches(old self) }
  claim every other: MatchId { own?.match_id == other or @keeps_game(other, old self) }

  :playing(seat) = @clients.at(id).activity else fail SeatError.not_playing
  if command is :push(_) | :resign and not @is_ready(seat) { fail SeatError.not_ready }

  match command {
    :push(bend) => @push(edit tx, seat, bend, now)
    :preview(bend) => @tell(edit tx, id, view.preview(@matches.at(seat.match_id).game, bend))
    :moves => @tell(edit tx, id, view.moves(@matches.at(seat.match_id).game))
    :board => @show_board(edit tx, seat.match_id, seat.bank)
    :resign => @end_match(edit tx, seat.match_id, :resigned(seat.bank), now)
  }
}

fn Lobby.get_ready(edit self, edit tx: Tx, id: ClientId) {
  spec own = (old self).seat_of(id)
  claim succeeds == (own is some(seat) and (old self).is_unready(seat))
  claim if succeeds { own is some(seat) and @has_got_ready(seat, old self) }

  claim if fails { identical(self, old self) }
  claim every other: MatchId { own?.match_id == other or @keeps_game(other, old self) }

  :playing(seat) = @clients.at(id).activity else fail SeatError.nothing_to_be_ready_for
  if @is_ready(seat) { fail SeatError.nothing_to_be_ready_for }

  edit unready = @matches.at_to_edit(seat.match_id).unready
  if seat.bank is :west { unready.west = false } else { unready.east = false }
  @show_board(edit tx, seat.match_id, seat.bank)
}

fn Lobby.is_ready(self, seat: Seat) -> Bool {
  not @matches.at(seat.match_id).unready.has(seat.bank)
}

fn Lobby.push(edit self, edit tx: Tx, seat: Seat, bend: Cell, now: MonotonicTime) {
  proved require not @is_unready(seat)
  claim succeeds == (old self).may_push(seat, bend)
  claim if succeeds { @has_pushed(seat.match_id, bend, now, old self) }
  claim if fails { @has_changed_nothing(old self) } else { @has_updated_rematches(old self) }
  claim every other: MatchId { other == seat.match_id or @keeps_game(other, old self) }

  // The game is ended only if it's over once that push has been made.
  claim before Lobby.end_match(lobby, _, id, _, _) {
    lobby.matches.get(id) is some(held)
      and (old @matches).get(id) is some(was)
      and held.game.follows(was.game, bend)
      and held.game.verdict() is not none
  }

  edit held = @matches.at_to_edit(seat.match_id)
  before = copy held.game.position()
  push = held.game.play(seat.bank, bend)
  is_over = held.game.verdict() is not none
  held.clock = TurnClock { pace: held.clock.pace, started: now }
  tx.wake_all(turn_started(held.player(seat.bank.opposite())))

  @tell_both(edit tx, seat.match_id, view.news(seat.bank, before, push))
  for bank in Bank.all { @show_board(edit tx, seat.match_id, bank) }
  if is_over { @end_match(edit tx, seat.match_id, :played_out, now) }
}

fn Lobby.tell_both(edit self, edit tx: Tx, id: MatchId, message: Str) {
  claim @has_changed_only(:news, old self)

  for bank in Bank.all { @tell(edit tx, @player(id, bank), message) }
}

fn Lobby.show_board(edit self, edit tx: Tx, id: MatchId, bank: Bank) {
  claim @has_changed_only(:news, old self)

  @tell(edit tx, @player(id, bank), view.screen(@matches.at(id).game, bank))
}

// ## The end of a game

// A bank here is the one that loses.
type Ending = played_out | resigned(Bank) | out_of_time(Bank) | left(Bank) | shutdown

// The last board gives the result of a game that's played out, and a shutdown has none.
fn Ending.announcement(self) -> Text? {
  match self {
    :resigned(loser) => view.forfeit(loser, "resigns")
    :out_of_time(loser) => view.forfeit(loser, "has run out of time")
    :left(loser) => view.forfeit(loser, "has left")
    :played_out | :shutdown => none
  }
}

// Every game ends here. Its players are told and freed, and offered a rematch if both are staying.
fn Lobby.end_match(edit self, edit tx: Tx, id: MatchId, ending: Ending, now: MonotonicTime) {
  claim @has_ended(id, old self)
  claim if ending is :left(_) | :shutdown {
    identical(@rematches, old @rematches)
  } else {
    @has_updated_rematches(old self)
  }

  if ending.announcement() is some(result_line) { @tell_both(edit tx, id, result_line) }
  (west, east, pace) = (@player(id, :west), @player(id, :east), @matches.at(id).clock.pace)
  @remove_match(id, now)
  if ending is not (:left(_) | :shutdown) { @offer_rematch(edit tx, west, east, pace) }
}

fn Lobby.remove_match(edit self, id: MatchId, now: MonotonicTime) {
  claim @has_ended(id, old self)

  (west, east) = (@player(id, :west), @player(id, :east))
  @clients.at_to_edit(west).leave_seat(now)
  @clients.at_to_edit(east).leave_seat(now)
  @matches.remove(id)
}

fn Client.leave_seat(edit self, now: MonotonicTime) {
  @activity = :browsing
  @last_game_ended = now
}

// ## Terms for the claims

spec fn Lobby.seat_of(self, id: ClientId) -> Seat? {
  if activity(@clients, id) is some(:playing(seat)) { seat } else { none }
}

spec fn Lobby.has_seat_in(self, id: ClientId, match_id: MatchId) -> Bool {
  @matches.get(match_id) is some(held) and (held.west == id or held.east == id)
}

spec fn Lobby.may_push(self, seat: Seat, bend: Cell) -> Bool {
  @matches.get(seat.match_id) is some(held)
    and held.game.turn() == seat.bank
    and held.game.allows(bend)
    and not @is_unready(seat)
}

spec fn Lobby.is_unready(self, seat: Seat) -> Bool {
  @matches.get(seat.match_id) is some(held)
    and if seat.bank is :west { held.unready.west } else { held.unready.east }
}

// Whether that seat's player is ready, and its game is otherwise as it was, the opponent included.
spec fn Lobby.has_got_ready(self, seat: Seat, was: Lobby) -> Bool {
  before = was.matches.get(seat.match_id) else return false
  unready = Unready {
    west: before.unready.west and seat.bank is :east,
    east: before.unready.east and seat.bank is :west,
  }

  identical(@matches.get(seat.match_id), some(Match { ..before, unready }))
}

spec fn Lobby.keeps_game(self, match_id: MatchId, was: Lobby) -> Bool {
  identical(@matches.get(match_id), was.matches.get(match_id))
}

// Whether that game is gone and its players are free, with all else as it was.
spec fn Lobby.has_ended(self, id: MatchId, was: Lobby) -> Bool {
  not @matches.has(id)
    and (every other: MatchId { other == id or @keeps_game(other, was) })
    and every client: ClientId {
      activity(@clients, client)
        == if was.has_seat_in(client, id) {
          some(Activity.browsing)
        } else {
          activity(was.clients, client)
        }
    }
}

// Whether that game has had just that push and its next turn starts now, or it has ended because
// that push was the last.
spec fn Lobby.has_pushed(self, id: MatchId, bend: Cell, now: MonotonicTime, was: Lobby) -> Bool {
  before = was.matches.get(id) else return false
  after = @matches.get(id) else return before.game.is_ended_by(bend)
  after.game.follows(before.game, bend)
    and after.game.verdict() is none
    and (after.west, after.east, after.unready) == (before.west, before.east, before.unready)
    and after.clock == TurnClock { pace: before.clock.pace, started: now, has_warned: false }
}

spec fn Lobby.has_carried_out(
  self,
  command: GameCommand,
  id: MatchId,
  now: MonotonicTime,
  was: Lobby,
) -> Bool {
  match command {
    :push(bend) => @has_pushed(id, bend, now, was)
    :resign => @has_ended(id, was)
    :preview(_) | :moves | :board => @keeps_game(id, was)
  }
}
