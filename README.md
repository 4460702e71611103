# Oxbow

A board game for two, about pushing a river's bends outward until they pinch off into lakes. This is its server.

    stet build
    tmp/main --listen 127.0.0.1:9000

Each player connects with a line-by-line client, such as nc or telnet, and types `play`. The first to ask is West. If West types `l4`, East `m5` and West `s9`, East has cut off the wrong loop:

        a b c d e f g h i j k l m n o p q r s t u v w x y
     1              .   .   .  ~~~  +   +   +               1   source at m1
     2            .   .   .   .  ~~>  +   +   +             2
     3          .   .   .   W  <~~  +   +   +   +           3
     4        .   .  (w) (w)  W  ~~~  +   +   +   +         4   West East   points
     5      .   .  (w)  W  (w)  W  ~~>  +   +   +   +       5    .    +   land 1
     6    .   .   .  (w)  W  (w) <~~  +   +   +   +   +     6    w    e   silt 1
     7  .   .   .   .  (w) (w) (w) <~~ ~~>  +   +   +   +   7    W    E   farm 2
     8    .   .   .   .   .   .   .   W  <~~ ~~>  +   +     8   (w)  (e)  lake 3
     9      .   .   .   .   .   .   .   W   w  ~~>  +       9
    10        .   .   .   .   .  <~~ ~~~ ~~~ ~~>  +        10   <~~  ~~>  bends
    11          .   .   .   .  ~~~  E   +   +   +          11
    12            .   .   .  <~~  +   +   +   +            12
    13              .   .   .  ~~~  +   +   +              13   sea below m13
        a b c d e f g h i j k l m n o p q r s t u v w x y
    West has 92 points: land 50, silt 1, farm 7, lake 9.
    East has 43 points: land 41, silt 0, farm 1, lake 0.

## The rules
- The river runs from m1 to the sea below m13. West owns all that's on one side, and East all that's on the other.
- West goes first. On your turn, push any bend outward, toward either bank. The river leaves the bend's cell and erodes the three around the outside of it, washing away any silt, farm or lake there.
- The cell that it left is silt. Silt becomes a farm if the next push leaves it dry.
- When the river touches itself, it takes the shortcut. An abandoned loop of three cells or more becomes an oxbow lake, and a shorter one becomes silt. Whatever is now on the other side of the river changes hands.
- You can't move the river's ends, push it off the board or recreate an earlier position.
- The game ends after 24 pushes, or when no bend can be pushed. Each cell of land or silt scores 1, a farm 2 and a lake 3. The higher score wins, and equal scores are a draw.

Pushing into your opponent's land wins a little at once. But a loop that's cut off goes to the bank that it was bulging into, with the farms inside it.

## Commands
| Type | To |
|-|-|
| `play` | play the next person who asks |
| `play otter` | play the next person who gives the same word |
| `push g5`, or `g5` | push a bend |
| `try g5` | see what that push would do |
| `moves` | list every legal push, and what it would score |
| `board` | see the board again |
| `resign` | give up the game |
| `rules`, `help`, `quit` | read the rules, list the commands, or leave |

A command that isn't allowed gets one line that begins with `Refused:`. Leaving or losing your connection forfeits the game. Games are kept in memory, and end if the server stops.

## What's proved
- The river is always one unbroken path from the source to the sea, and never visits a cell twice or rests against itself.
- A push moves the river off the bend, and onto no new cell except those that touch the bend.
- Every cell that isn't river is on exactly one bank. Two such cells that touch are on the same bank. The first cell of a row is never East's, and the last is never West's.
- No position comes up twice in a game, and no game has more than 24 pushes.
- The banks take turns, and a refused push leaves the game as it was.
- The two scores add up to the points that are on the board.

## What's only tested
- Which pushes are allowed, where silt, farms and lakes appear, and each bank's own score. Random games are compared with a separate, plain version of the rules.
- The board's shape and which cells touch, which the proofs build on.
- Who wins, and all the text that players see.
- Pairing, forfeits, and that a client can act only from its own seat. Those tests run the server on a simulated network, with clients that act at once.
- The built server plays 200 games at once, beside a client that never reads, and then shuts down cleanly.

That the opening's river is a sound one is checked at run time.
