// Another game between two people who have just finished one.
part of lobby

const rematch_offer = "Type rematch to play again, with the banks swapped."
const request_news = "Your last opponent wants a rematch. Type rematch to accept."
const request_off = "The request for a rematch is off."

// The game that a client can ask for, in which it would have `bank`. Both players have one of these
// from the end of their game until either of them leaves or begins another.
data Rematch { opponent: ClientId, bank: Bank, pace: Pace, has_asked: Bool = false }

// `west` and `east` are the players of a game that has just ended.
fn Lobby.offer_rematch(edit self, edit tx: Tx, west: ClientId, east: ClientId, pace: Pace) {
  proved require west != east
  proved require activity(@clients, west) == :browsing and activity(@clients, east) == :browsing
  proved require not @rematches.has(west) and not @rematches.has(east)
  claim @has_changed_only(:news_and_rematches, old self)
  claim every id: ClientId {
    id == west or id == east or @rematches.get(id) == (old @rematches).get(id)
  }

  @rematches.put(west, Rematch { opponent: east, bank: :east, pace })
  @rematches.put(east, Rematch { opponent: west, bank: :west, pace })
  @tell(edit tx, west, rematch_offer)
  @tell(edit tx, east, rematch_offer)
}

fn Lobby.ask_for_rematch(edit self, edit tx: Tx, id: ClientId, now: MonotonicTime) {
  claim succeeds == (old @rematches).has(id)
  claim if succeeds { @has_taken_request(id, now, old self) } else { identical(self, old self) }
  claim every match_id: MatchId {
    if old @matches.has(match_id) { @keeps_game(match_id, old self) }
  }

  if @clients.at(id).activity is :playing(_) { fail SeatError.already_playing }
  own = @rematches.get(id) else fail SeatError.no_rematch
  if @rematches.at(own.opponent).has_asked {
    clock = TurnClock { pace: own.pace, started: now }
    return @pair(edit tx, id, own.bank, own.opponent, clock, rematch: :accepted)
  }

  @tell(edit tx, id, "Rematch asked for.")
  if not own.has_asked {
    @rematches.at_to_edit(id).has_asked = true
    @tell_again(edit tx, own.opponent, request_news, retraction: request_off)
  }
}

fn Lobby.withdraw_request(edit self, edit tx: Tx, id: ClientId) {
  claim @has_changed_only(:news_and_rematches, old self) and @has_withdrawn(id, old self)

  own = @rematches.get(id) else return
  if not own.has_asked { return }

  @tell_request_is_off(edit tx, id, own.opponent)
  @rematches.at_to_edit(id).has_asked = false
}

// A rematch lapses when either player leaves, or begins another game against a person.
type RematchEnd = accepted | lapsed | shutdown

// Takes away any rematch that the client and its last opponent could ask for. If it has lapsed
// after one of them asked, both are told.
fn Lobby.end_rematch(edit self, edit tx: Tx, id: ClientId, reason: RematchEnd) {
  claim @has_changed_only(:news_and_rematches, old self)
    and @has_dropped_rematches(id, id, old self)

  own = @rematches.get(id) else return
  if reason is :lapsed and (own.has_asked or @rematches.at(own.opponent).has_asked) {
    @tell_request_is_off(edit tx, id, own.opponent)
  }

  @rematches.remove(own.opponent)
  @rematches.remove(id)
}

fn Lobby.tell_request_is_off(edit self, edit tx: Tx, id: ClientId, opponent: ClientId) {
  claim @has_changed_only(:news, old self)

  for player in [id, opponent] { @tell(edit tx, player, request_off) }
}

// ## Terms for the claims

// Whether this, which is `id`'s, and the opponent's are two sides of one rematch.
spec fn Rematch.mirrors(self, id: ClientId, theirs: Rematch) -> Bool {
  theirs.opponent == id
    and theirs.bank != @bank
    and theirs.pace == @pace
    and not (theirs.has_asked and @has_asked)
}

spec fn Lobby.has_asked(self, id: ClientId) -> Bool {
  @rematches.get(id) is some(own) and own.has_asked
}

spec fn Lobby.has_been_asked(self, id: ClientId) -> Bool {
  @rematches.get(id) is some(own)
    and @rematches.get(own.opponent) is some(theirs)
    and theirs.has_asked
}

// Whether the rematch has begun, if the opponent had asked, or else only the request is new.
spec fn Lobby.has_taken_request(self, id: ClientId, now: MonotonicTime, was: Lobby) -> Bool {
  own = was.rematches.get(id) else return false
  if was.has_been_asked(id) {
    @has_seated(id, own.bank, own.opponent, TurnClock { pace: own.pace, started: now }, was)
      and @has_dropped_rematches(id, own.opponent, was)
  } else {
    @has_changed_only(:news_and_rematches, was)
      and @rematches.get(id) == Rematch { ..own, has_asked: true }
      and every other: ClientId {
        other == id or @rematches.get(other) == was.rematches.get(other)
      }
  }
}

// Whether every rematch is as `rematch_since` says.
spec fn Lobby.has_updated_rematches(self, was: Lobby) -> Bool {
  every id: ClientId { @rematches.get(id) == @rematch_since(id, was) }
}

// The same, except that any request of the client's own is gone.
spec fn Lobby.has_withdrawn(self, id: ClientId, was: Lobby) -> Bool {
  every other: ClientId {
    expected = @rematch_since(other, was)
    if other == id and expected is some(own) {
      @rematches.get(other) == Rematch { ..own, has_asked: false }
    } else {
      @rematches.get(other) == expected
    }
  }
}

// Each player of a game that has just ended can ask for the other bank at the same pace, and has
// yet to. Any other rematch is as it was, unless one of its players is now in a game.
spec fn Lobby.rematch_since(self, id: ClientId, was: Lobby) -> Rematch? {
  if was.seat_of(id) is some(seat) and not @matches.has(seat.match_id) {
    ended = try was.matches.get(seat.match_id)
    (opponent, bank) = if id == ended.west {
      (ended.east, Bank.east)
    } else {
      (ended.west, Bank.west)
    }

    return Rematch { opponent, bank, pace: ended.clock.pace, has_asked: false }
  }

  own = try was.rematches.get(id)
  if @seat_of(id) is none and @seat_of(own.opponent) is none { own } else { none }
}

// Whether any rematch of those two clients is gone, and every other is as it was.
spec fn Lobby.has_dropped_rematches(self, one: ClientId, other: ClientId, was: Lobby) -> Bool {
  every id: ClientId {
    opponent = was.rematches.get(id)?.opponent
    is_theirs = id == one or id == other or opponent == one or opponent == other
    @rematches.get(id) == if is_theirs { none } else { was.rematches.get(id) }
  }
}
