// Games against the computer. A change to the lobby holds up everyone, so the computer thinks
// outside it, in the client's own task, which then brings its choice here.
part of lobby

// `bank` is the client's, and the computer has the other.
pub data Practice { game: Game, level: Level, bank: Bank }

const any_practice_interrupted = tasks.Notify.new()

pub fn practice_interrupted(id: ClientId) -> tasks.Notify {
  any_practice_interrupted.derive(Int(id))
}

pub fn Lobby.practice(self, id: ClientId) -> Practice? { @practices.get(id) }

pub fn Lobby.is_practicing(self, id: ClientId) -> Bool { @practices.has(id) }

pub fn Lobby.is_computers_turn(self, id: ClientId) -> Bool {
  @practices.get(id) is some(held) and held.game.turn() != held.bank
}

fn Lobby.start_practice(edit self, edit tx: Tx, id: ClientId, level: Level, bank: Bank) {
  if @clients.at(id).activity is :playing(_) or @practices.has(id) {
    fail SeatError.already_playing
  }

  @practices.put(id, Practice { game: Game(), level, bank })
  @tell(edit tx, id, manual.practice_begins(bank, level))
  @show_practice(edit tx, id)
}

fn Lobby.run_in_practice(edit self, edit tx: Tx, id: ClientId, command: GameCommand) {
  bank = @practices.at(id).bank
  match command {
    :push(bend) => @push_in_practice(edit tx, id, bank, bend)
    :preview(bend) => @tell(edit tx, id, view.preview(@practices.at(id).game, bend))
    :moves => @tell(edit tx, id, view.moves(@practices.at(id).game))
    :board => @show_practice(edit tx, id)
    :resign => @end_practice(edit tx, id, view.forfeit(bank, "resigns"))
  }
}

// The lobby only refuses hints. The client's task thinks of one, and gives it.
fn Lobby.allow_hint(self, id: ClientId) {
  if @clients.at(id).activity is :playing(_) { fail SeatError.not_practice }
  if not @practices.has(id) { fail SeatError.not_playing }
}

// Does nothing unless the choice is for the client's practice as it is now, and so the computer's
// to make. The practice may have been interrupted since it began to think.
pub fn Lobby.push_for_computer(edit self, edit tx: Tx, id: ClientId, choice: Choice) {
  held = @practices.get(id) else return
  bank = held.bank.opposite()
  if choice.game != held.game or choice.level != held.level or held.game.turn() != bank { return }

  @push_in_practice(edit tx, id, bank, choice.bend) catch _ { panic("a choice is legal") }
}

fn Lobby.push_in_practice(edit self, edit tx: Tx, id: ClientId, bank: Bank, bend: Cell) {
  edit held = @practices.at_to_edit(id)
  before = copy held.game.position()
  push = held.game.play(bank, bend)
  is_over = held.game.verdict() is not none

  @tell(edit tx, id, view.news(bank, before, push))
  @show_practice(edit tx, id)
  if is_over { @practices.remove(id) }
}

fn Lobby.show_practice(edit self, edit tx: Tx, id: ClientId) {
  held = @practices.at(id)
  @tell(edit tx, id, view.screen(held.game, held.bank))
}

fn Lobby.interrupt_practice(edit self, edit tx: Tx, id: ClientId) {
  if not @practices.has(id) { return }

  @end_practice(edit tx, id, "You have an opponent, so your practice ends here.")
  tx.wake_all(practice_interrupted(id))
}

fn Lobby.end_practice(edit self, edit tx: Tx, id: ClientId, message: Str) {
  @practices.remove(id)
  @tell(edit tx, id, message)
}
