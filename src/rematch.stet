// Another game between two people who have just finished one.
part of lobby

// The game that a client can ask for, in which it would have `bank`. Both players have one of these
// from the end of their game until either of them leaves or begins another.
data Rematch { opponent: ClientId, bank: Bank, pace: Pace, has_asked: Bool = false }

// Ends a game that has a result, and whose players are both staying.
fn Lobby.finish_match(edit self, edit tx: Tx, id: MatchId) {
  @tell_both(edit tx, id, "Type rematch to play again, with the banks swapped.")
  (west, east, pace) = (@player(id, :west), @player(id, :east), @matches.at(id).clock.pace)
  @end_match(id)
  @rematches.put(west, Rematch { opponent: east, bank: :east, pace })
  @rematches.put(east, Rematch { opponent: west, bank: :west, pace })
}

fn Lobby.ask_for_rematch(edit self, edit tx: Tx, id: ClientId, now: MonotonicTime) {
  if @clients.at(id).activity is :playing(_) { fail SeatError.already_playing }
  own = @rematches.get(id) else fail SeatError.no_rematch
  if @rematches.at(own.opponent).has_asked {
    return @pair(edit tx, id, own.bank, own.opponent, TurnClock { pace: own.pace, started: now })
  }

  @tell(edit tx, id, "Rematch asked for.")
  if not own.has_asked {
    @rematches.at_to_edit(id).has_asked = true
    @tell(edit tx, own.opponent, "Your last opponent wants a rematch. Type rematch to accept.")
  }
}

fn Lobby.drop_rematch(edit self, id: ClientId) {
  own = @rematches.get(id) else return
  @rematches.remove(own.opponent)
  @rematches.remove(id)
}
