// Games against the computer. A change to the lobby holds up everyone, so the computer thinks
// outside it, in the client's own task, which then brings its choice here.
part of lobby

// `bank` is the client's, and the computer has the other.
pub data Practice { game: Game, level: Level, bank: Bank }

const any_practice_interrupted = tasks.Notify.new()

pub fn practice_interrupted(id: ClientId) -> tasks.Notify {
  any_practice_interrupted.derive(Int(id))
}

pub fn Lobby.practice(self, id: ClientId) -> Practice? { @practices.get(id) }

pub fn Lobby.is_practicing(self, id: ClientId) -> Bool { @practices.has(id) }

pub fn Lobby.is_computers_turn(self, id: ClientId) -> Bool {
  @practices.get(id) is some(held) and held.game.turn() != held.bank
}

// Why a client that isn't practicing can't have a hint.
pub fn Lobby.why_no_hint(self, id: ClientId) -> SeatError {
  if @clients.at(id).activity is :playing(_) { :not_practice } else { :not_playing }
}

fn Lobby.start_practice(edit self, edit tx: Tx, id: ClientId, level: Level, bank: Bank) {
  claim succeeds == ((old self).seat_of(id) is none and not (old @practices).has(id))
  claim if succeeds { @has_new_practice(id, level, bank) } else { identical(self, old self) }
  claim @has_changed_only(:news_and_practice(id), old self)

  if @clients.at(id).activity is :playing(_) or @practices.has(id) {
    fail SeatError.already_playing
  }

  @practices.put(id, Practice { game: Game(), level, bank })
  @tell(edit tx, id, manual.practice_begins(bank, level))
  @show_practice(edit tx, id)
}

fn Lobby.run_in_practice(edit self, edit tx: Tx, id: ClientId, command: GameCommand) {
  proved require @practices.has(id)
  claim (old @practices).get(id) is some(held)
    and if command is :push(bend) { succeeds == held.may_push(held.bank, bend) }
  claim if succeeds {
    (old @practices).get(id) is some(held) and @has_practiced(id, command, held)
  }

  claim if fails { @has_changed_nothing(old self) }
  claim @has_changed_only(:news_and_practice(id), old self)

  bank = @practices.at(id).bank
  match command {
    :push(bend) => @push_in_practice(edit tx, id, bank, bend)
    :preview(bend) => @tell(edit tx, id, view.preview(@practices.at(id).game, bend))
    :moves => @tell(edit tx, id, view.moves(@practices.at(id).game))
    :board => @show_practice(edit tx, id)
    :resign => @end_practice(edit tx, id, view.forfeit(bank, "resigns"))
  }
}

// Does nothing unless the choice is for the client's practice as it is now, and so the computer's
// to make. The practice may have been interrupted since it began to think.
pub fn Lobby.push_for_computer(edit self, edit tx: Tx, id: ClientId, choice: Choice) {
  // **Own turn, own game.** It makes the push that it chose, just when that's due.
  claim if (old @practices).get(id) is some(held) and held.awaits(choice) {
    @has_pushed_in_practice(id, choice.bend, held)
  } else {
    identical(self, old self)
  }

  claim @has_changed_only(:news_and_practice(id), old self)

  held = @practices.get(id) else return
  bank = held.bank.opposite()
  if choice.game != held.game or choice.level != held.level or held.game.turn() != bank { return }

  @push_in_practice(edit tx, id, bank, choice.bend) catch _ { panic("a choice is legal") }
}

fn Lobby.push_in_practice(edit self, edit tx: Tx, id: ClientId, bank: Bank, bend: Cell) {
  proved require @practices.has(id)
  claim (old @practices).get(id) is some(was) and succeeds == was.may_push(bank, bend)
  claim if succeeds {
    (old @practices).get(id) is some(was) and @has_pushed_in_practice(id, bend, was)
  }

  claim if fails { @has_changed_nothing(old self) }
  claim @has_changed_only(:news_and_practice(id), old self)

  edit held = @practices.at_to_edit(id)
  before = copy held.game.position()
  push = held.game.play(bank, bend)
  is_over = held.game.verdict() is not none

  @tell(edit tx, id, view.news(bank, before, push))
  @show_practice(edit tx, id)
  if is_over { @practices.remove(id) }
}

fn Lobby.show_practice(edit self, edit tx: Tx, id: ClientId) {
  claim @has_changed_only(:news, old self)

  held = @practices.at(id)
  @tell(edit tx, id, view.screen(held.game, held.bank))
}

fn Lobby.interrupt_practice(edit self, edit tx: Tx, id: ClientId) {
  claim not @practices.has(id) and @has_changed_only(:news_and_practice(id), old self)

  if not @practices.has(id) { return }

  @end_practice(edit tx, id, "You have an opponent, so your practice ends here.")
  tx.wake_all(practice_interrupted(id))
}

fn Lobby.end_practice(edit self, edit tx: Tx, id: ClientId, message: Str) {
  claim not @practices.has(id) and @has_changed_only(:news_and_practice(id), old self)

  @practices.remove(id)
  @tell(edit tx, id, message)
}

// ## Terms for the claims

spec fn Practice.may_push(self, bank: Bank, bend: Cell) -> Bool {
  @game.turn() == bank and @game.allows(bend)
}

// Whether it's the computer's turn, and the choice was made for this game and level.
spec fn Practice.awaits(self, choice: Choice) -> Bool {
  @game.turn() != @bank and choice.game == @game and choice.level == @level
}

spec fn Lobby.keeps_practice(self, id: ClientId, was: Lobby) -> Bool {
  identical(@practices.get(id), was.practices.get(id))
}

spec fn Lobby.keeps_other_practices(self, id: ClientId, was: Lobby) -> Bool {
  every other: ClientId { other == id or @keeps_practice(other, was) }
}

spec fn Lobby.has_new_practice(self, id: ClientId, level: Level, bank: Bank) -> Bool {
  @practices.get(id) is some(held)
    and (held.level, held.bank) == (level, bank)
    and held.game.history.size == 1
}

// Whether the practice has had just that push, or has ended because that push was the last.
spec fn Lobby.has_pushed_in_practice(self, id: ClientId, bend: Cell, before: Practice) -> Bool {
  after = @practices.get(id) else return before.game.is_ended_by(bend)
  after.game.follows(before.game, bend)
    and after.game.verdict() is none
    and (after.level, after.bank) == (before.level, before.bank)
}

spec fn Lobby.has_practiced(self, id: ClientId, command: GameCommand, before: Practice) -> Bool {
  match command {
    :push(bend) => @has_pushed_in_practice(id, bend, before)
    :resign => not @practices.has(id)
    :preview(_) | :moves | :board => identical(@practices.get(id), some(before))
  }
}
