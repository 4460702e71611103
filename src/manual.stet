// What the server says about itself, so that a player needs nothing but a connection.
import ./banks { Bank }
import ./computer { Level }
import ./game
import ./position { Terrain }
import ./turn_clock { Pace }

pub const welcome: Str =
  "Welcome to Oxbow. Type play to find a game, or practice, or rules, or help."

const how_to_push: Str =
  "On your turn, type the name of a bend to push it. Type moves to compare them."

pub fn game_begins(bank: Bank, pace: Pace) -> Text {
  """
    The game begins. You are {bank.title}.
    You have {pace.words} for each push.
    {how_to_push}
    """
}

pub fn practice_begins(bank: Bank, level: Level) -> Text {
  """
    Practice begins. You are {bank.title}.
    The computer plays {bank.opposite().title}, at {level.name}. Take your time.
    {how_to_push}
    """
}

pub const help: Str = """
  play        Play the next person who asks.
  play WORD   Play the next person who gives the same word.
  practice    Play the computer. Add easy, medium or hard, and west or east.
  rematch     Ask your last opponent to play again, with the banks swapped.
  push CELL   Push a bend, as in push g5, or just g5.
  try CELL    See what a push would do, without making it.
  moves       List every legal push, and what it would score.
  hint        In practice, see a push that the computer would make at hard.
  board       Show the board again.
  resign      Give up the game.
  ready       Start playing, once an opponent has interrupted your practice.
  rules       Explain the game.
  help        Show this list.
  quit        Leave. If you're in a game, you lose it.
  """

pub const rules: Text = """
  A river runs from its source at the top of the board to the sea at the bottom.
  West owns all that's on one side of it, and East all that's on the other.

  West goes first. On your turn, push any bend outward, toward either bank. The
  river erodes the three cells around the outside of the bend, and washes away
  whatever was there. The cell that it leaves is silt, which becomes a farm if
  the next push leaves it dry.

       .   .  ~~~  +            .  ~~~ ~~~  +
         .  <~~  +     becomes   ~~~  e   +
       .   .  ~~~  +            .  ~~~ ~~~  +

  When the river touches itself, it takes the shortcut. A loop of three cells or
  more becomes an oxbow lake, and a shorter one silts up. The lake, and the land
  and farms inside it, go to the bank that the loop was bulging into. So a bend
  that eats into your land is also your chance of a lake.

  You can't push the river off the board, or recreate an earlier position.

  You have {Pace.quick.words} for each push, or {Pace.slow.words} in a game begun with a word. If
  your time runs out, you lose. Practice has no time limit.
  Stay connected: if your machine sleeps or goes offline, you lose in minutes.

  The game ends after {game.max_pushes} pushes, or when no bend can be pushed. The higher score
  wins. Each cell of land scores {Terrain.land.points}, silt {Terrain.silt.points}, a farm {Terrain.farm.points} and a lake {Terrain.lake.points}.
  """
