// With few clients and passwords, random steps often meet.
type Person = ann | bob | cy | di

type Action =
  | play
  | play_friend
  | practice
  | rematch
  | both_rematch
  | computer_pushes
  | ready
  | push
  | play_out
  | resign
  | stall
  | reconnect
  | shut_out

// A refused command's edits are dropped, as `shared_state.change` drops them.
fn Lobby.attempt(edit self, id: ClientId, command: Command, now: MonotonicTime) {
  var draft = copy self, tx = Tx.for_test()
  draft.run(edit tx, id, command, now) catch _ { return }
  self = draft
}

fn Lobby.seat(self, id: ClientId) -> Seat? {
  if @clients.at(id).activity is :playing(seat) { seat } else { none }
}

fn Lobby.first_legal_push(self, seat: Seat) -> Command {
  :in_game(:push(@matches.at(seat.match_id).game.legal_pushes()[0].bend))
}

// Every seat and place in line has its client, and every client has just the one that it should.
fn Lobby.expect_consistent(self) {
  for id in @clients.keys() {
    match @clients.at(id).activity {
      :browsing => {}
      :waiting(password) => expect @waiting.get(password) == id
      :playing(seat) => {
        expect @player(seat.match_id, seat.bank) == id
        expect @matches.at(seat.match_id).game.verdict() is none
      }
    }
  }

  for id in @practices.keys() {
    expect @seat(id) is none and @practices.at(id).game.verdict() is none
  }

  for id in @rematches.keys() {
    expect @seat(id) is none and @rematches.at(@rematches.at(id).opponent).opponent == id
  }

  expect @clients.count((_, client) => client.activity is :waiting(_)) == @waiting.size()
  expect @clients.count((_, client) => client.activity is :playing(_)) == 2 * @matches.size()
}

test "nobody is left in a game alone, and nothing is kept once all have gone" (
  steps: List<(Person, Action)>,
) {
  var lobby = Lobby {}, tx = Tx.for_test(), now = Clock.monotonic()
  var ids = Person.all.map(_ => lobby.arrive(edit tx))
  for id in ids[..2] { lobby.attempt(id, :play(""), now) }

  for (person, action) in steps {
    id = ids[Int(person)]
    place = copy lobby.clients.at(id).activity
    match action {
      :play => lobby.attempt(id, :play(""), now)
      :play_friend => lobby.attempt(id, :play("otter"), now)
      :practice => lobby.attempt(id, :practice(:easy, :east), now)
      :rematch => lobby.attempt(id, :rematch, now)
      :both_rematch => if lobby.rematches.get(id) is some(own) {
        for player in [id, own.opponent] { lobby.attempt(player, :rematch, now) }
        expect lobby.seat(id) is not none
      }
      :computer_pushes => if lobby.practice(id) is some(held) {
        lobby.push_for_computer(edit tx, id, computer.choose(held.game, held.level, 0))
      }
      :ready => lobby.attempt(id, :ready, now)
      :push => if lobby.seat(id) is some(seat) {
        lobby.attempt(id, lobby.first_legal_push(seat), now)
      } else if lobby.practice(id) is some(held) {
        lobby.attempt(id, :in_game(:push(held.game.legal_pushes()[0].bend)), now)
      }
      :play_out => while lobby.seat(id) is some(seat) {
        mover = lobby.player(seat.match_id, lobby.matches.at(seat.match_id).game.turn())
        lobby.attempt(mover, :ready, now)
        lobby.run(edit tx, mover, lobby.first_legal_push(seat), now)
      }
      :resign => lobby.attempt(id, :in_game(:resign), now)
      :stall => {
        now += 9m
        lobby.check_clock(edit tx, id, now)
      }
      :reconnect | :shut_out => {
        // A cleanup may run again.
        for _ in 0..2 {
          _ = lobby.depart(edit tx, id, is_shutdown: action is :shut_out)
        }

        ids[Int(person)] = lobby.arrive(edit tx)
      }
    }

    lobby.expect_consistent()
    if place is :waiting(_) and action is :practice | :computer_pushes | :ready | :push | :resign {
      expect lobby.clients.at(id).activity == place
    }
  }

  for id in ids { _ = lobby.depart(edit tx, id) }
  expect lobby.clients.is_empty() and lobby.waiting.is_empty() and lobby.matches.is_empty()
  expect lobby.practices.is_empty() and lobby.rematches.is_empty()
}

test "the computer makes a choice only on its own turn, in the game that it was made for" {
  var lobby = Lobby {}, tx = Tx.for_test(), now = Clock.monotonic()
  (ann, bob) = (lobby.arrive(edit tx), lobby.arrive(edit tx))
  opening = computer.choose(Game(), :easy, 0)
  lobby.run(edit tx, ann, :practice(:easy, :west), now)
  lobby.run(edit tx, bob, :practice(:medium, :east), now)
  for id in [ann, bob] {
    lobby.push_for_computer(edit tx, id, opening)
    expect lobby.practices.at(id).game.pushes_made() == 0
  }

  lobby.run(edit tx, ann, :in_game(:push(Game().legal_pushes()[0].bend)), now)
  lobby.push_for_computer(edit tx, ann, opening)
  expect lobby.practices.at(ann).game.pushes_made() == 1

  // Bob's computer was still thinking when his game against Ann began.
  late = computer.choose(Game(), :medium, 0)
  for id in [bob, ann] { lobby.run(edit tx, id, :play(""), now) }
  _ = lobby.take_output(bob)
  lobby.push_for_computer(edit tx, bob, late)
  expect not lobby.has_output(bob)
}

// ## What players are told

// Each of these is one cause of news.
type Step = play | play_friend | practice | rematch | ready | push | resign | reconnect

// Ann has just finished a game against Bob, and Cy against Di.
fn lobby_after_games() -> (Lobby, List<ClientId>) {
  var lobby = Lobby {}, tx = Tx.for_test(), now = Clock.monotonic()
  ids = Person.all.map(_ => lobby.arrive(edit tx))
  for id in ids { lobby.run(edit tx, id, :play(""), now) }
  for id in [ids[0], ids[2]] { lobby.run(edit tx, id, :in_game(:resign), now) }
  for id in ids { _ = lobby.take_output(id) }
  (lobby, ids)
}

// Returns what each person is told.
fn Lobby.take_step(edit self, edit ids: List<ClientId>, person: Person, step: Step) -> List<Text> {
  var tx = Tx.for_test(), now = Clock.monotonic()
  id = ids[Int(person)]
  match step {
    :play => @attempt(id, :play(""), now)
    :play_friend => @attempt(id, :play("otter"), now)
    :practice => @attempt(id, :practice(:easy, :west), now)
    :rematch => @attempt(id, :rematch, now)
    :ready => @attempt(id, :ready, now)
    :push => if @seat(id) is some(seat) { @attempt(id, @first_legal_push(seat), now) }
    :resign => @attempt(id, :in_game(:resign), now)
    :reconnect => {
      expect @depart(edit tx, id) == ""
      ids[Int(person)] = @arrive(edit tx)
    }
  }

  ids.map(each_id => @take_output(each_id))
}

// Whether one more `rematch`, from either player, would begin the game.
fn Lobby.is_request_standing(self, id: ClientId) -> Bool {
  own = @rematches.get(id) else return false
  [id, own.opponent].any(accepter => {
    var draft = copy self
    draft.attempt(accepter, :rematch, Clock.monotonic())
    draft.seat(id) is not none
  })
}

test "players believe that a request stands just when it does, and hear first that it's off" (
  steps: List<(Person, Step)>,
) {
  off = "The request for a rematch is off.\n"
  (start, first_ids) = lobby_after_games()
  var lobby = start, ids = first_ids, believes = [false; 4], has_asked = [false; 4]
  opening: List<(Person, Step)> = [(:ann, :rematch), (:di, :rematch)]
  for (person, step) in opening + steps {
    actor = Int(person)
    is_withdrawing = has_asked[actor] and step is :play | :play_friend
    heard = lobby.take_step(edit ids, person, step)
    if is_withdrawing { expect heard[actor].starts_with(off) }
    if step is :reconnect { (believes[actor], has_asked[actor]) = (false, false) }

    for at, text in heard {
      is_off = text.starts_with(off)
      is_accepted = step is :rematch and text.contains("The game begins.")
      expect text.count(off) == Int(is_off) and not (is_off and is_accepted)
      if is_accepted { expect at == actor or has_asked[at] }
      if is_off or is_accepted {
        expect believes[at]
        (believes[at], has_asked[at]) = (false, false)
      }

      if text.contains("Rematch asked for.") { (believes[at], has_asked[at]) = (true, true) }
      if text.contains("wants a rematch") { believes[at] = true }
      expect believes[at] == lobby.is_request_standing(ids[at])
    }
  }
}

test "asking and withdrawing without end can't fill the outbox of a player who isn't reading" {
  set_time_limit(120s)
  (start, ids) = lobby_after_games()
  var lobby = start, tx = Tx.for_test(), now = Clock.monotonic()
  rounds = each(600, 2000)
  for _ in 0..rounds {
    lobby.run(edit tx, ids[0], :rematch, now)
    lobby.run(edit tx, ids[0], :play("otter"), now)
    expect lobby.take_output(ids[0]).count(request_off) == 1
  }

  // Whatever was left out, he's told how things stand.
  is_standing = each(false, true)
  if is_standing { lobby.run(edit tx, ids[0], :rematch, now) }
  heard = lobby.take_output(ids[1])
  told = heard.count(request_off)
  expect heard.size < 66 << 10 and told >= 600
  expect heard
    == "{request_news}\n{request_off}\n".repeat(told) + "{request_news}\n".repeat(Int(is_standing))
}

test "a player who's told that their practice has ended can't push or resign until they're ready" (
  steps: List<(Person, Step)>,
) {
  (start, first_ids) = lobby_after_games()
  var lobby = start, ids = first_ids, must_get_ready = [false; 4]
  opening: List<(Person, Step)> = [(:ann, :practice), (:bob, :practice), (:cy, :practice)]
  for (person, step) in opening + steps {
    heard = lobby.take_step(edit ids, person, step)
    if step is :ready { must_get_ready[Int(person)] = false }

    for at, text in heard {
      if text.contains("The game begins.") {
        must_get_ready[at] = text.contains("your practice ends here")
        expect text.ends_with("Type ready to start playing.\n") == must_get_ready[at]
      }

      seat = lobby.seat(ids[at]) else continue
      is_their_turn = lobby.seat_to_move(ids[at]) is not none
      expect lobby.would_accept(ids[at], :in_game(:resign)) == not must_get_ready[at]
      expect lobby.would_accept(ids[at], lobby.first_legal_push(seat))
        == (is_their_turn and not must_get_ready[at])
    }
  }
}

fn Lobby.would_accept(self, id: ClientId, command: Command) -> Bool {
  var draft = copy self, tx = Tx.for_test()
  draft.run(edit tx, id, command, Clock.monotonic()) catch _ { return false }
  true
}
