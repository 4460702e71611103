# Oxbow

Oxbow is a board game for two, in which you push a river's bends outward until they pinch off and leave lakes on your land. This is its server. Players reach it with any line-by-line client, such as nc or telnet, and play each other or the computer.

## A first game
Build the server and start it. It runs until you stop it.

    stet build
    tmp/main --listen 127.0.0.1:9000

Each of the two players then connects from another terminal, and types `play`.

    nc 127.0.0.1 9000
    play

The first to ask is West, and the second is East. To play alone, type `practice` instead.

On your turn, the server shows the board and lists the bends that you can push. Type a bend's name, which is its column and its row. If West types `l4`, East `m5` and West `s9`, both players see the board below. East has cut off the wrong loop, and given West a lake.

        a b c d e f g h i j k l m n o p q r s t u v w x y
     1              .   .   .  ~~~  +   +   +               1   source at m1
     2            .   .   .   .  ~~>  +   +   +             2
     3          .   .   .   W  <~~  +   +   +   +           3
     4        .   .  (w) (w)  W  ~~~  +   +   +   +         4   West East   points
     5      .   .  (w)  W  (w)  W  ~~>  +   +   +   +       5    .    +   land 1
     6    .   .   .  (w)  W  (w) <~~  +   +   +   +   +     6    w    e   silt 1
     7  .   .   .   .  (w) (w) (w) <~~ ~~>  +   +   +   +   7    W    E   farm 2
     8    .   .   .   .   .   .   .   W  <~~ ~~>  +   +     8   (w)  (e)  lake 3
     9      .   .   .   .   .   .   .   W   w  ~~>  +       9
    10        .   .   .   .   .  <~~ ~~~ ~~~ ~~>  +        10   <~~  ~~>  bends
    11          .   .   .   .  ~~~  E   +   +   +          11
    12            .   .   .  <~~  +   +   +   +            12
    13              .   .   .  ~~~  +   +   +              13   sea below m13
        a b c d e f g h i j k l m n o p q r s t u v w x y
    West has 92 points: land 50, silt 1, farm 7, lake 9.
    East has 43 points: land 41, silt 0, farm 1, lake 0.

## The rules
- The river runs from m1 to the sea below m13. West owns all that's on one side, and East all that's on the other.
- West goes first. On your turn, push any bend outward, toward either bank. The river leaves the bend's cell and erodes the three around the outside of it, washing away any silt, farm or lake there.
- The cell that it left is silt. Silt becomes a farm if the next push leaves it dry.
- When the river touches itself, it takes the shortcut. An abandoned loop of three cells or more becomes an oxbow lake, and a shorter one becomes silt. Whatever is now on the other side of the river changes hands.
- You can't move the river's ends, push it off the board or recreate an earlier position.
- You have 10 minutes for each push, or 24 hours in a game begun with a word. The time starts when your turn does, only an accepted push stops it, and none is carried over. You're warned with a minute left, and you lose if it runs out.
- Stay connected, even with 24 hours for a push. If your machine sleeps or goes offline, you forfeit after about three minutes. It can take longer, 15 minutes or so, if the server sends you something meanwhile.
- The game ends after 24 pushes, or when no bend can be pushed. Each cell of land or silt scores 1, a farm 2 and a lake 3. The higher score wins, and equal scores are a draw.

Pushing into your opponent's land wins a little at once. But a loop that's cut off goes to the bank that it was bulging into, with the farms inside it.

## Commands
| Type | To |
|-|-|
| `play` | play the next person who asks |
| `play otter` | play the next person who gives the same word, with 24 hours for each push |
| `practice`, or `practice hard east` | play the computer, even while you wait for a person |
| `rematch` | ask your last opponent to play again, with the banks swapped, or accept their request |
| `push g5`, or `g5` | push a bend |
| `try g5` | see what that push would do |
| `moves` | list every legal push, and what it would score |
| `hint` | in practice, see a push that the computer would make at hard |
| `board` | see the board again |
| `resign` | give up the game |
| `ready` | start playing, once a game against a person has ended your practice |
| `rules`, `help`, `quit` | read the rules, list the commands, or leave |

A command that isn't allowed gets one line that begins with `Refused:`. So does a line of more than 256 bytes, though before your first command it closes the connection. You can take your time over a line, but it counts as silence until it's finished. Backspace works, and telnet's own commands are ignored.

Unless you're playing a person or waiting for one, you're disconnected after 30 silent minutes, even if you're practicing or have asked for a rematch. Leaving or losing your connection forfeits the game. Games are kept in memory, and end if the server stops.

## Rematches
After a game against a person, you can each type `play` to find another opponent. Or either of you can type `rematch`, and the other is told. Once you both have, a new game begins from the usual opening. Each of you has the other bank, and the same time for each push as before.

A request has no time limit, and you can practice meanwhile. Typing `play` withdraws your request, and either of you can then ask anew. To wait for someone else as well, type `play` first and then `rematch`.

There's no rematch to be had once either of you has left, or has begun another game against a person. When a request is withdrawn or lapses, you're both told that it's off.

## Practice
`practice` can be followed by a level (`easy`, `medium` or `hard`) and a bank (`west` or `east`), in either order. The defaults are medium and West. There's no time limit for a push.

The computer looks ahead one push at easy, two at medium and four at hard, counting its own, or to the game's end if that's sooner. It makes the push that leaves it the best lead in points there, assuming that both sides push for their own best lead. It chooses among equal pushes at random. What you type while it's thinking is answered afterward.

You can type `play` before or during practice, and you keep your place in line through any number of practice games. When you're paired, your practice ends with no result. Even if it was your own `play` or `rematch` that ended it, you can't push or resign until you type `ready`, so that a push meant for the old board doesn't land on the new one. Your clock is already running. You only have to do that in the game that ended your practice.

## What's proved, and what's only tested
Three things are proved: the game's rules, the computer's choice of push, and the *lobby*, which is the server's record of who is connected, waiting, practicing and playing. The connections are only tested, and so is all the text that a player sees, including the line that names the winner. The rules are also proved to make a push and decide the result without a crash or a hang, but the other proofs don't rule those out.

`stet prove` checks the proofs, and `stet test --scripts` runs the tests.

### Proved of the game
- The river is always one unbroken path from the source to the sea, and never visits a cell twice or rests against itself. Every other cell is on exactly one bank, and no dry walk leads from one bank to the other. The dry cells on the western half of the rim are West's, and those on the eastern half East's.
- West goes first, and the banks take turns. A push is accepted just when it's made in turn, at a bend that isn't on the rim, with fewer than 24 pushes made, and leads to a new position. A refused one changes nothing.
- A push moves the river off the bend, and onto no new cell except the three outside it. The water then takes every shortcut, and the cells that it leaves become silt or lake as the rules say. A new lake is all on one bank, and other dry cells keep what they had, except that silt becomes a farm.
- The game is over just when no push is legal. Each cell then scores once, for the bank that it's on, and the higher score wins. Equal scores are a draw.
- The computer chooses among just the pushes that trying every line of play, as deep as its level, would find best. Its choice is made just when it's the computer's turn in the game, and at the level, that it was chosen for, and changes no other game or place in line.

### Proved of the lobby
- Nobody is in two games at once, counting practice, or is left in a game whose other player has gone. When you leave, your game or practice ends, and no other does.
- You can push only for your own bank. Apart from leaving and the clock, only a push or a resignation by one of its players changes a game's board or ends it, and a practice also ends when you're paired. A refused command changes nothing.
- Unless you're playing a person, `play` makes you East against whoever was waiting on the same word, or else has you wait on it. You keep your place until you leave, type `play` again or begin a game against a person. If you aren't in any game, you can practice, at the level and on the bank that you ask for.
- You have to type `ready` just when your game against a person ended your practice. Until then you can't push or resign, and your opponent's `ready` doesn't count for you.
- You can ask for a rematch just when your last game against a person ended by a last push, a resignation or the clock, and neither of you has left or begun another. It begins just when you've both asked since then, and neither has withdrawn by typing `play`. You each have the other bank, and the same time for each push. Nobody can ask in another's name, and neither a request nor a rematch moves anyone else.
- Each turn against a person has the whole of its 10 minutes or 24 hours, and no command but a push changes the time that's left. When the server checks your clock, your game ends just when it's your turn and that time has gone by. Until that check, even a late push counts.

### Only tested
- **The board.** The proofs build on the board's shape, which cells touch and the opening position. Random games are compared with a separate, plain version of the rules.
- **What players are told.** The news, previews, lists of moves, boards, scores and results of those games are compared with the plain version too. Finding the farms and lakes that a push hands over is proved, but putting them and the eroded cells into the news is only tested. Random commands test that players are told just when a request is off, and when to type `ready`. The rest has examples, such as the reason for a refusal, and who wins when a player resigns, leaves or runs out of time.
- **Lines.** Tests check that a line is read as the right command and run for the client that sent it, which spellings are the same word, and what follows a typo. Random ones check backspaces and telnet's commands, and that a long or unfinished line costs nobody a game, a place in line or any news, and stops no clock.
- **Connections and time.** Clients that act at once, on a simulated network, test shutdowns and the limit on silence, and that the warning and the loss come on time even if a player stops reading. They also test that a new connection disturbs nobody's place in line, and that a client whose connection ends leaves the lobby and is sent the rest of its news.
- **Asking the computer.** Tests check that it's asked on each of its turns, and varies among equal pushes. The lobby's proofs don't cover `hint`, so it's only tested that a hint is hard's push, changes nothing and never comes after the practice has ended.
- **The built server.** It plays 200 games at once and then their rematches, beside a client that never reads, and only refuses a line of 32 MB. Alone, hard pushes within two seconds, and while 50 clients keep it thinking, people's pushes are answered within half a second. It shuts down cleanly under both loads. When it's full, it drops a client that has never finished a line or else turns the newcomer away, and still has the memory to give everyone a hint. It exits with 2 if `--listen` is missing or isn't an address, and with 1 if its port is taken.

### Checked as it runs
The server checks that the opening's river is sound, that the computer has a push to choose and the game accepts it, and, when a backspace comes, that what follows the line's last stray byte is valid UTF-8. It also checks that a client, a game or a rematch that the lobby looks up is there. If it weren't, that change would be dropped, and the connection that asked for it would end.
