// When a client's time is up, for a push or for staying silent.
part of lobby

// ## The time for a push

const any_turn_started = tasks.Notify.new()

pub fn turn_started(id: ClientId) -> tasks.Notify { any_turn_started.derive(Int(id)) }

// If it's the client's turn and its time is nearly or all gone, this warns it or ends its game.
pub fn Lobby.check_clock(edit self, edit tx: Tx, id: ClientId, now: MonotonicTime) {
  // **On time.** A game is ended just when it's this client's turn and its time is up. Any other
  // game keeps its position, its players and the time that it has left.
  claim every match_id: MatchId {
    if (old @matches).get(match_id) is some(was) {
      if was.player(was.game.turn()) == id and was.clock.is_out_of_time(now) {
        @has_ended(match_id, old self)
      } else {
        @matches.get(match_id) is some(held) and held.continues(was)
      }
    }
  }

  claim identical(@waiting, old @waiting) and identical(@practices, old @practices)
  claim @has_updated_rematches(old self)

  // It's the bank to move that loses.
  claim before Lobby.end_match(lobby, _, ended, ending, _) {
    lobby.matches.get(ended) is some(held) and ending == :out_of_time(held.game.turn())
  }

  seat = @seat_to_move(id) else return
  match @matches.at_to_edit(seat.match_id).clock.ring(now) {
    none => {}
    some(:warning) => @tell(edit tx, id, "One minute left for your push.")
    some(:out_of_time) => @end_match(edit tx, seat.match_id, :out_of_time(seat.bank), now)
  }
}

// How long `check_clock` has nothing to do for this client, unless a turn of theirs starts.
pub fn Lobby.time_to_alarm(self, id: ClientId, now: MonotonicTime) -> Duration {
  seat = @seat_to_move(id) else return forever
  @matches.at(seat.match_id).clock.time_to_alarm(now)
}

// The client's seat, if it's their turn.
fn Lobby.seat_to_move(self, id: ClientId) -> Seat? {
  :playing(seat) = @clients.at(id).activity else return none
  if @matches.at(seat.match_id).game.turn() == seat.bank { seat } else { none }
}

// ## Silence

const max_silence = 30m

// How much longer a client may go without finishing a line, if it hasn't since `last_line`. There's
// no limit while it's playing a person or waiting for one, and TCP keepalive drops a dead one.
pub fn Lobby.silence_left(
  self,
  id: ClientId,
  last_line: MonotonicTime,
  now: MonotonicTime,
) -> Duration {
  client = @clients.at(id)
  if client.activity is not :browsing { return forever }
  max_silence - (now - max(last_line, client.last_game_ended else last_line))
}

// ## Terms for the claims

// Whether all that may have changed is that a warning was given.
spec fn Match.continues(self, was: Match) -> Bool {
  identical(self, Match { ..was, clock: TurnClock { ..was.clock, has_warned: @clock.has_warned } })
}
