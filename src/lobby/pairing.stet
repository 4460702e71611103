// Waiting for an opponent, and how a game between people begins.
part of lobby

fn Lobby.find_opponent(edit self, edit tx: Tx, id: ClientId, word: Str, now: MonotonicTime) {
  claim fails == ((old self).seat_of(id) is not none)
  claim if fails { identical(self, old self) }
  claim if succeeds {
    @has_paired(id, word, now, old self) and @has_withdrawn(id, old self)
  }

  claim every match_id: MatchId {
    if old @matches.has(match_id) { @keeps_game(match_id, old self) }
  }

  if @clients.at(id).activity is :playing(_) { fail SeatError.already_playing }
  @withdraw_request(edit tx, id)
  @stop_waiting(id)
  if @waiting.get(word) is some(opponent) {
    prove opponent != id and (old @waiting).get(word) == opponent
    clock = TurnClock { pace: turn_clock.pace_for(word), started: now }
    @pair(edit tx, id, :east, opponent, clock, rematch: :lapsed)
  } else {
    @waiting.put(word, id)
    @clients.at_to_edit(id).activity = :waiting(word)
    @tell(edit tx, id, "Waiting for an opponent.")
    if not @practices.has(id) {
      @tell(edit tx, id, "Type practice to play the computer while you wait.")
    }
  }
}

fn Lobby.stop_waiting(edit self, id: ClientId) {
  claim every word: Text {
    @waiting.get(word)
      == if (old @waiting).get(word) == id { none } else { (old @waiting).get(word) }
  }

  claim every client: ClientId {
    before = activity(old @clients, client)
    has_stopped = client == id and before is some(:waiting(_))
    activity(@clients, client) == if has_stopped { some(Activity.browsing) } else { before }
  }

  :waiting(word) = @clients.at(id).activity else return
  @waiting.remove(word)
  @clients.at_to_edit(id).activity = :browsing
}

// Takes two clients from whatever they're doing into a new game. `id` has just asked for it and
// gets `bank`, and `opponent` had asked before. `rematch` is what becomes of any that they could
// ask for.
fn Lobby.pair(
  edit self,
  edit tx: Tx,
  id: ClientId,
  bank: Bank,
  opponent: ClientId,
  clock: TurnClock,
  rematch: RematchEnd,
) {
  proved require id != opponent
  proved require activity(@clients, id) is some(:browsing | :waiting(_))
  proved require activity(@clients, opponent) is some(:browsing | :waiting(_))
  claim @has_seated(id, bank, opponent, clock, old self)
  claim @has_dropped_rematches(id, opponent, old self)
  claim every match_id: MatchId {
    if old @matches.has(match_id) { @keeps_game(match_id, old self) }
  }

  // Even the client who has just asked may not have known that a game would begin.
  (west, east) = if bank is :west { (id, opponent) } else { (opponent, id) }
  unready = Unready { west: @practices.has(west), east: @practices.has(east) }
  @clear_for_match(edit tx, opponent, rematch)
  @clear_for_match(edit tx, id, rematch)
  @start_match(edit tx, west, east, clock, unready)
}

fn Lobby.clear_for_match(edit self, edit tx: Tx, id: ClientId, rematch: RematchEnd) {
  proved require activity(@clients, id) is some(:browsing | :waiting(_))
  claim activity(@clients, id) == :browsing and not @practices.has(id)
  claim @has_dropped_rematches(id, id, old self) and @keeps_other_practices(id, old self)
  claim every other: ClientId {
    other == id or activity(@clients, other) == activity(old @clients, other)
  }

  @end_rematch(edit tx, id, rematch)
  @stop_waiting(id)
  @interrupt_practice(edit tx, id)
}

fn Lobby.start_match(
  edit self,
  edit tx: Tx,
  west: ClientId,
  east: ClientId,
  clock: TurnClock,
  unready: Unready,
) {
  proved require west != east
  proved require activity(@clients, west) == :browsing and activity(@clients, east) == :browsing
  proved require not @practices.has(west) and not @practices.has(east)
  proved require not @rematches.has(west) and not @rematches.has(east)
  claim @has_new_game(west, east, clock, unready)
  claim every other: ClientId {
    other == west or other == east or activity(@clients, other) == activity(old @clients, other)
  }

  claim every other: MatchId {
    if old @matches.has(other) { @keeps_game(other, old self) }
  }

  @matches_started += 1
  id = MatchId(@matches_started)
  @matches.put(id, Match { game: Game(), west, east, clock, unready })
  @clients.at_to_edit(west).activity = :playing(Seat { match_id: id, bank: :west })
  @clients.at_to_edit(east).activity = :playing(Seat { match_id: id, bank: :east })
  tx.wake_all(turn_started(west))
  for bank in Bank.all {
    @tell(edit tx, @player(id, bank), manual.game_begins(bank, clock.pace))
    @show_board(edit tx, id, bank)
    if unready.has(bank) {
      @tell(edit tx, @player(id, bank), "Type ready to start playing.")
    }
  }
}

// ## Terms for the claims

// Whether the client is East against whoever was waiting on that word, or else is waiting on it,
// with its practice and everyone else as they were.
spec fn Lobby.has_paired(self, id: ClientId, word: Str, now: MonotonicTime, was: Lobby) -> Bool {
  if was.waiting.get(word) is some(first) and first != id {
    clock = TurnClock { pace: if word == "" { :quick } else { :slow }, started: now }
    @has_seated(id, :east, first, clock, was)
  } else {
    @waiting.get(word) == id and @keeps_practice(id, was) and @has_moved_only(id, id, was)
  }
}

// Whether the two are in a new game, with `id` on that bank and everyone else as they were. Each
// has to get ready if they were practicing.
spec fn Lobby.has_seated(
  self,
  id: ClientId,
  bank: Bank,
  opponent: ClientId,
  clock: TurnClock,
  was: Lobby,
) -> Bool {
  (west, east) = if bank is :west { (id, opponent) } else { (opponent, id) }
  unready = Unready { west: was.practices.has(west), east: was.practices.has(east) }
  @has_new_game(west, east, clock, unready) and @has_moved_only(id, opponent, was)
}

// Whether everyone but those two is doing what they were, and has any practice as it was.
spec fn Lobby.has_moved_only(self, one: ClientId, other: ClientId, was: Lobby) -> Bool {
  every id: ClientId {
    id == one
      or id == other
      or (activity(@clients, id) == activity(was.clients, id) and @keeps_practice(id, was))
  }
}

spec fn Lobby.has_new_game(
  self,
  west: ClientId,
  east: ClientId,
  clock: TurnClock,
  unready: Unready,
) -> Bool {
  @matches.get(MatchId(@matches_started)) is some(held)
    and (held.west, held.east, held.clock, held.unready) == (west, east, clock, unready)
    and held.game.history.size == 1
}
