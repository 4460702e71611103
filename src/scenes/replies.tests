// What the server says, for the tests that expect it. It's spelled out again here, so that they
// don't share a slip with the code.

// ## Games

pub const waiting = "Waiting for an opponent.\nType practice to play the computer while you wait.\n"
pub const only_waiting = "Waiting for an opponent.\n"
pub const west_begins = "The game begins. You are West.\n"
pub const east_begins = "The game begins. You are East.\n"
pub const practice_ends = "You have an opponent, so your practice ends here.\n"
pub const type_ready = "Type ready to start playing.\n"
pub const warning = "One minute left for your push.\n"
pub const west_resigns = "Game over: West resigns, so East wins.\n"
pub const west_has_left = "Game over: West has left, so East wins.\n"
pub const west_is_late = "Game over: West has run out of time, so East wins.\n{offer}"
pub const east_is_late = "Game over: East has run out of time, so West wins.\n{offer}"

// ## Rematches

pub const offer = "Type rematch to play again, with the banks swapped.\n"
pub const asked = "Rematch asked for.\n"
pub const wants_rematch = "Your last opponent wants a rematch. Type rematch to accept.\n"
pub const request_off = "The request for a rematch is off.\n"

// ## Refusals

pub const not_a_command = "Refused: that isn't a command (help lists them).\n"
pub const no_such_cell = "Refused: there's no such cell.\n"
pub const too_long = "Refused: that line is too long.\n"
pub const not_playing = "Refused: you aren't in a game.\n"
pub const already_playing = "Refused: you're already in a game.\n"
pub const not_ready = "Refused: your game against a person has begun (type ready).\n"
pub const nothing_to_be_ready_for = "Refused: there's nothing to be ready for.\n"
pub const no_hints = "Refused: hints are only for practice.\n"
pub const no_rematch = "Refused: there's no rematch to be had.\n"

// ## Goodbyes

pub const goodbye = "Goodbye.\n"
pub const connect_again = "Goodbye. Connect again, and begin with play, rules or help.\n"
pub const too_long_for_newcomer = "That line is too long. Goodbye.\n"
pub const dropped = "You've been silent for too long. Goodbye.\n"
pub const shutting_down = "The server is shutting down.\n"

// ## Parts of what was heard

pub fn last_line(text: Str) -> Str { text.lines().last() else "" }

pub fn pushes_in(heard: Str) -> List<Str> {
  heard.lines().filter(line => line.contains(" pushes "))
}

// The lines that both players get. Only the one who stays is told that the other has left.
pub fn shared_news(heard: Str) -> List<Text> {
  news = heard.lines().filter(line => {
    ["The game begins", " pushes ", "Game over"].any(words => line.contains(words))
      and not line.contains("has left")
  })

  news.map(line => copy line.cut('.').0)
}
