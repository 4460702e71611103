// Where each command goes, and the claims that say what it may change.
part of lobby

// If this fails, the command is refused, and `shared_state.change` drops its edits.
pub fn Lobby.run(edit self, edit tx: Tx, id: ClientId, command: LobbyCommand, now: MonotonicTime) {
  // **Own game.** A client can't change or end a game that it isn't playing in.
  claim every match_id: MatchId {
    if old @matches.has(match_id) and not (old self).has_seat_in(id, match_id) {
      @keeps_game(match_id, old self)
    }
  }

  // Nor anyone else's practice, unless it pairs with them.
  spec accepts = command is :rematch and (old self).has_been_asked(id)
  claim command is :play(_) or accepts or @keeps_other_practices(id, old self)

  // **Own turn.** A push is accepted just when it's legal, it's the turn of the client's bank, and
  // the client is ready.
  spec seat = (old self).seat_of(id)
  spec practice = (old @practices).get(id)
  claim if command is :in_game(:push(bend)) {
    succeeds
      == if practice is some(held) {
        held.may_push(held.bank, bend)
      } else {
        seat is some(own) and (old self).may_push(own, bend)
      }
  }

  // **Ready first.** A player who was interrupted can't push or resign, and can always get ready.
  spec is_unready = seat is some(own) and (old self).is_unready(own)
  claim if is_unready and command is :in_game(:push(_) | :resign) { fails }
  claim if command is :ready { succeeds == is_unready }

  // Whoever goes from practice to a game against a person isn't ready, whatever began that game.
  claim every client: ClientId {
    if succeeds and old @practices.has(client) and @seat_of(client) is some(taken) {
      @is_unready(taken)
    }
  }

  // Only a push or a resignation changes the client's own game, or its clock, and only `ready`
  // makes a player ready.
  claim if succeeds and seat is some(own) {
    if command is :in_game(asked) {
      @has_carried_out(asked, own.match_id, now, old self)
    } else if command is :ready {
      @has_got_ready(own, old self)
    } else {
      @keeps_game(own.match_id, old self)
    }
  }

  // Any client that isn't in a game can practice, as it asked to.
  claim if command is :practice(level, bank) {
    succeeds == (seat is none and practice is none)
      and (fails or @has_new_practice(id, level, bank))
  }

  // Only a push, a resignation or an opponent changes its practice.
  claim if succeeds and practice is some(held) {
    if command is :in_game(asked) {
      @has_practiced(id, asked, held)
    } else {
      command is :play(_) or accepts or identical(@practices.get(id), practice)
    }
  }

  // **Same word.** Any client that isn't playing a person can ask for a game, and meets no
  // stranger.
  claim if command is :play(word) {
    succeeds == (seat is none) and (fails or @has_paired(id, word, now, old self))
  }

  // **Both ask.** A rematch begins just when the opponent has already asked for it.
  claim if command is :rematch {
    succeeds == (old @rematches).has(id) and (fails or @has_taken_request(id, now, old self))
  }

  // **Withdrawn.** No rematch can claim a client that has since gone to look for another game.
  claim if succeeds and command is :play(_) { not @has_asked(id) }

  // No other command begins a game, or asks in anyone's name.
  claim command is :play(_) or accepts or every match_id: MatchId {
    if @matches.has(match_id) { old @matches.has(match_id) }
  }

  claim if succeeds and command is not :rematch {
    if command is :play(_) {
      @has_withdrawn(id, old self)
    } else {
      @has_updated_rematches(old self)
    }
  }

  // **Own place.** No other command costs anyone their place in line.
  claim command is :play(_) or accepts or identical(@waiting, old @waiting)

  // A refused command changes nothing, even before its edits are dropped.
  claim if fails { @has_changed_nothing(old self) }

  match command {
    :play(word) => @find_opponent(edit tx, id, word, now)
    :practice(level, bank) => @start_practice(edit tx, id, level, bank)
    :rematch => @ask_for_rematch(edit tx, id, now)
    :in_game(game_command) if @practices.has(id) => @run_in_practice(edit tx, id, game_command)
    :in_game(game_command) => @run_in_game(edit tx, id, game_command, now)
    :ready => @get_ready(edit tx, id)
    :rules => @tell(edit tx, id, manual.rules)
    :help => @tell(edit tx, id, manual.help)
  }
}
