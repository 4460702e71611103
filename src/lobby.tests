// With few clients and passwords, random steps often meet.
type Person = ann | bob | cy | di
type Action = play | play_friend | push | play_out | resign | stall | reconnect | shut_out

// A refused command's edits are dropped, as `shared_state.change` drops them.
fn Lobby.attempt(edit self, id: ClientId, command: Command, now: MonotonicTime) {
  var draft = copy self, tx = Tx.for_test()
  draft.run(edit tx, id, command, now) catch _ { return }
  self = draft
}

fn Lobby.seat(self, id: ClientId) -> Seat? {
  if @clients.at(id).activity is :playing(seat) { seat } else { none }
}

fn Lobby.first_legal_push(self, seat: Seat) -> Command {
  :in_game(:push(@matches.at(seat.match_id).game.legal_pushes()[0].bend))
}

// Every seat and place in line has its client, and every client has just the one that it should.
fn Lobby.expect_consistent(self) {
  for id in @clients.keys() {
    match @clients.at(id).activity {
      :browsing => {}
      :waiting(password) => expect @waiting.get(password) == id
      :playing(seat) => {
        expect @player(seat.match_id, seat.bank) == id
        expect @matches.at(seat.match_id).game.verdict() is none
      }
    }
  }

  expect @clients.count((_, client) => client.activity is :waiting(_)) == @waiting.size()
  expect @clients.count((_, client) => client.activity is :playing(_)) == 2 * @matches.size()
}

test "nobody is left in a game alone, and nothing is kept once all have gone" (
  steps: List<(Person, Action)>,
) {
  var lobby = Lobby {}, tx = Tx.for_test(), now = Clock.monotonic()
  var ids = Person.all.map(_ => lobby.arrive(edit tx))
  for id in ids[..2] { lobby.attempt(id, :play(""), now) }

  for (person, action) in steps {
    id = ids[Int(person)]
    match action {
      :play => lobby.attempt(id, :play(""), now)
      :play_friend => lobby.attempt(id, :play("otter"), now)
      :push => if lobby.seat(id) is some(seat) {
        lobby.attempt(id, lobby.first_legal_push(seat), now)
      }
      :play_out => while lobby.seat(id) is some(seat) {
        mover = lobby.player(seat.match_id, lobby.matches.at(seat.match_id).game.turn())
        lobby.run(edit tx, mover, lobby.first_legal_push(seat), now)
      }
      :resign => lobby.attempt(id, :in_game(:resign), now)
      :stall => {
        now += 9m
        lobby.check_clock(edit tx, id, now)
      }
      :reconnect | :shut_out => {
        // A cleanup may run again.
        for _ in 0..2 {
          _ = lobby.depart(edit tx, id, is_shutdown: action is :shut_out)
        }

        ids[Int(person)] = lobby.arrive(edit tx)
      }
    }

    lobby.expect_consistent()
  }

  for id in ids { _ = lobby.depart(edit tx, id) }
  expect lobby.clients.is_empty() and lobby.waiting.is_empty() and lobby.matches.is_empty()
}
