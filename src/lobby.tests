// With few clients and words, random steps often meet.
type Person = ann | bob | cy | di

type Step =
  | play
  | play_friend
  | practice(Bank)
  | rematch
  | both_rematch
  | computer_pushes
  | ready
  | push
  | play_out
  | resign
  | stall
  | reconnect
  | shut_out

// A lobby, each person's client in it, and the time.
data Party { lobby: Lobby, ids: List<ClientId>, now: MonotonicTime }

fn Party.new() -> Party {
  var lobby = Lobby {}, tx = Tx.for_test()
  ids = Person.all.map(_ => lobby.arrive(edit tx))
  Party { lobby, ids, now: Clock.monotonic() }
}

fn Party.id(self, person: Person) -> ClientId { @ids[Int(person)] }

fn Party.take_step(edit self, person: Person, step: Step) {
  var tx = Tx.for_test()
  id = @id(person)
  match step {
    :play => @attempt(id, :play(""))
    :play_friend => @attempt(id, :play("otter"))
    :practice(bank) => @attempt(id, :practice(:easy, bank))
    :rematch => @attempt(id, :rematch)
    :both_rematch => if @lobby.rematches.get(id) is some(own) {
      for player in [id, own.opponent] { @attempt(player, :rematch) }
      expect @lobby.seat(id) is not none
    }
    :computer_pushes => if @lobby.practice(id) is some(held) {
      @lobby.push_for_computer(edit tx, id, computer.choose(held.game, held.level, 0))
    }
    :ready => @attempt(id, :ready)
    :push => if @lobby.seat(id) is some(seat) {
      @attempt(id, first_legal_push(@lobby.game(seat)))
    } else if @lobby.practice(id) is some(held) {
      @attempt(id, first_legal_push(held.game))
    }
    :play_out => while @lobby.seat(id) is some(seat) {
      mover = @lobby.player(seat.match_id, @lobby.game(seat).turn())
      @attempt(mover, :ready)
      @lobby.run(edit tx, mover, first_legal_push(@lobby.game(seat)), @now)
    }
    :resign => @attempt(id, :in_game(:resign))
    :stall => {
      @now += 9m
      @lobby.check_clock(edit tx, id, @now)
    }
    :reconnect | :shut_out => {
      // A cleanup may run again, and then has nothing left to hand over.
      for unsent in [copy @lobby.clients.at(id).outbox, ""] {
        expect @lobby.depart(edit tx, id, @now, is_shutdown: step is :shut_out) == unsent
      }

      @ids[Int(person)] = @lobby.arrive(edit tx)
    }
  }
}

// What each person has been told since they last looked.
fn Party.take_news(edit self) -> List<Text> { @ids.map(id => @lobby.take_output(id)) }

// A refused command's edits are dropped, as `shared_state.change` drops them.
fn Party.attempt(edit self, id: ClientId, command: LobbyCommand) {
  @lobby = @lobby_after(id, command) else return
}

// This is none if the command would be refused.
fn Party.lobby_after(self, id: ClientId, command: LobbyCommand) -> Lobby? {
  var draft = copy @lobby, tx = Tx.for_test()
  draft.run(edit tx, id, command, @now) catch _ { return none }
  draft
}

fn Lobby.seat(self, id: ClientId) -> Seat? {
  if @clients.at(id).activity is :playing(seat) { seat } else { none }
}

fn Lobby.game(self, seat: Seat) -> read Game { @matches.at(seat.match_id).game }

fn first_legal_push(game: Game) -> LobbyCommand { :in_game(:push(game.legal_pushes()[0].bend)) }

// ## What the lobby keeps

// Every seat and place in line has its client, and every client has just the one that it should.
fn Lobby.expect_consistent(self) {
  for id in @clients.keys() {
    match @clients.at(id).activity {
      :browsing => {}
      :waiting(word) => expect @waiting.get(word) == id
      :playing(seat) => {
        expect @player(seat.match_id, seat.bank) == id
        expect @matches.at(seat.match_id).game.verdict() is none
      }
    }
  }

  for id in @practices.keys() {
    expect @seat(id) is none and @practices.at(id).game.verdict() is none
  }

  for id in @rematches.keys() {
    expect @seat(id) is none and @rematches.at(@rematches.at(id).opponent).opponent == id
  }

  expect @clients.count((_, client) => client.activity is :waiting(_)) == @waiting.size()
  expect @clients.count((_, client) => client.activity is :playing(_)) == 2 * @matches.size()
}

test "nobody is left in a game alone, and nothing is kept once all have gone" (
  steps: List<(Person, Step)>,
) {
  var party = Party(), tx = Tx.for_test()
  for person in [Person.ann, :bob] { party.take_step(person, :play) }

  for (person, step) in steps {
    place = copy party.lobby.clients.at(party.id(person)).activity
    party.take_step(person, step)
    party.lobby.expect_consistent()
    if place is :waiting(_) and step is :practice(_) | :computer_pushes | :ready | :push | :resign {
      expect party.lobby.clients.at(party.id(person)).activity == place
    }
  }

  edit lobby = party.lobby
  for id in party.ids { _ = lobby.depart(edit tx, id, party.now) }
  expect lobby.clients.is_empty() and lobby.waiting.is_empty() and lobby.matches.is_empty()
  expect lobby.practices.is_empty() and lobby.rematches.is_empty()
}

test "the computer makes a choice only on its own turn, in the game that it was made for" {
  var lobby = Lobby {}, tx = Tx.for_test(), now = Clock.monotonic()
  (ann, bob) = (lobby.arrive(edit tx), lobby.arrive(edit tx))
  opening = computer.choose(Game(), :easy, 0)
  lobby.run(edit tx, ann, :practice(:easy, :west), now)
  lobby.run(edit tx, bob, :practice(:medium, :east), now)
  for id in [ann, bob] {
    lobby.push_for_computer(edit tx, id, opening)
    expect lobby.practices.at(id).game.pushes_made() == 0
  }

  lobby.run(edit tx, ann, first_legal_push(Game()), now)
  lobby.push_for_computer(edit tx, ann, opening)
  expect lobby.practices.at(ann).game.pushes_made() == 1

  // Bob's computer was still thinking when his game against Ann began.
  late = computer.choose(Game(), :medium, 0)
  for id in [bob, ann] { lobby.run(edit tx, id, :play(""), now) }
  _ = lobby.take_output(bob)
  lobby.push_for_computer(edit tx, bob, late)
  expect not lobby.has_output(bob)
}

// ## What players are told

// Each of these is one cause of news, which a player brings about.
type SingleStep = Step
  where it is not (:both_rematch | :computer_pushes | :play_out | :stall | :shut_out)

// Ann has just finished a game against Bob, and Cy against Di.
fn party_after_games() -> Party {
  var party = Party()
  for person in Person.all { party.take_step(person, :play) }
  for person in [Person.ann, :cy] { party.take_step(person, :resign) }
  expect party.take_news().all(text => text.contains("Game over"))
  party
}

// Whether one more `rematch`, from either player, would begin the game.
fn Party.is_request_standing(self, id: ClientId) -> Bool {
  own = @lobby.rematches.get(id) else return false
  [id, own.opponent].any(accepter => {
    @lobby_after(accepter, :rematch) is some(lobby) and lobby.seat(id) is not none
  })
}

test "players believe that a request stands just when it does, and hear first that it's off" (
  steps: List<(Person, SingleStep)>,
) {
  off = "The request for a rematch is off.\n"
  var party = party_after_games(), believes = [false; 4], has_asked = [false; 4]
  opening: List<(Person, SingleStep)> = [(:ann, :rematch), (:di, :rematch)]
  for (person, step) in opening + steps {
    actor = Int(person)
    is_withdrawing = has_asked[actor] and step is :play | :play_friend
    party.take_step(person, step)
    heard = party.take_news()
    if is_withdrawing { expect heard[actor].starts_with(off) }
    if step is :reconnect { (believes[actor], has_asked[actor]) = (false, false) }

    for at, text in heard {
      is_off = text.starts_with(off)
      is_accepted = step is :rematch and text.contains("The game begins.")
      expect text.count(off) == Int(is_off) and not (is_off and is_accepted)
      if is_accepted { expect at == actor or has_asked[at] }
      if is_off or is_accepted {
        expect believes[at]
        (believes[at], has_asked[at]) = (false, false)
      }

      if text.contains("Rematch asked for.") { (believes[at], has_asked[at]) = (true, true) }
      if text.contains("wants a rematch") { believes[at] = true }
      expect believes[at] == party.is_request_standing(party.ids[at])
    }
  }
}

test "asking and withdrawing without end can't fill the outbox of a player who isn't reading" {
  set_time_limit(120s)
  Party { lobby: start, ids, now } = party_after_games()
  var lobby = start, tx = Tx.for_test()
  rounds = each(600, 2000)
  for _ in 0..rounds {
    lobby.run(edit tx, ids[0], :rematch, now)
    lobby.run(edit tx, ids[0], :play("otter"), now)
    expect lobby.take_output(ids[0]).count(request_off) == 1
  }

  // Whatever was left out, he's told how things stand.
  is_standing = each(false, true)
  if is_standing { lobby.run(edit tx, ids[0], :rematch, now) }
  heard = lobby.take_output(ids[1])
  told = heard.count(request_off)
  expect heard.size < 66 << 10 and told >= 600
  expect heard
    == "{request_news}\n{request_off}\n".repeat(told) + "{request_news}\n".repeat(Int(is_standing))
}

test "a player who's told that their practice has ended can't push or resign until they're ready" (
  steps: List<(Person, SingleStep)>,
) {
  var party = party_after_games(), must_get_ready = [false; 4]
  opening: List<(Person, SingleStep)> = [
    (:ann, :practice(:west)),
    (:bob, :practice(:west)),
    (:cy, :practice(:west)),
  ]
  for (person, step) in opening + steps {
    party.take_step(person, step)
    heard = party.take_news()
    if step is :ready { must_get_ready[Int(person)] = false }

    for at, text in heard {
      if text.contains("The game begins.") {
        must_get_ready[at] = text.contains("your practice ends here")
        expect text.ends_with("Type ready to start playing.\n") == must_get_ready[at]
      }

      id = party.ids[at]
      seat = party.lobby.seat(id) else continue
      can_resign = party.lobby_after(id, :in_game(:resign)) is not none
      can_push = party.lobby_after(id, first_legal_push(party.lobby.game(seat))) is not none
      expect can_resign == not must_get_ready[at]
      expect can_push == (party.lobby.seat_to_move(id) is not none and not must_get_ready[at])
    }
  }
}
