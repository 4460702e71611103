# Oxbow

A board game for two, about pushing a river's bends outward until they pinch off into lakes. This is its server.

    stet build
    tmp/main --listen 127.0.0.1:9000

Each player connects with a line-by-line client, such as nc or telnet, and types `play`. The first to ask is West. If West types `l4`, East `m5` and West `s9`, East has cut off the wrong loop:

        a b c d e f g h i j k l m n o p q r s t u v w x y
     1              .   .   .  ~~~  +   +   +               1   source at m1
     2            .   .   .   .  ~~>  +   +   +             2
     3          .   .   .   W  <~~  +   +   +   +           3
     4        .   .  (w) (w)  W  ~~~  +   +   +   +         4   West East   points
     5      .   .  (w)  W  (w)  W  ~~>  +   +   +   +       5    .    +   land 1
     6    .   .   .  (w)  W  (w) <~~  +   +   +   +   +     6    w    e   silt 1
     7  .   .   .   .  (w) (w) (w) <~~ ~~>  +   +   +   +   7    W    E   farm 2
     8    .   .   .   .   .   .   .   W  <~~ ~~>  +   +     8   (w)  (e)  lake 3
     9      .   .   .   .   .   .   .   W   w  ~~>  +       9
    10        .   .   .   .   .  <~~ ~~~ ~~~ ~~>  +        10   <~~  ~~>  bends
    11          .   .   .   .  ~~~  E   +   +   +          11
    12            .   .   .  <~~  +   +   +   +            12
    13              .   .   .  ~~~  +   +   +              13   sea below m13
        a b c d e f g h i j k l m n o p q r s t u v w x y
    West has 92 points: land 50, silt 1, farm 7, lake 9.
    East has 43 points: land 41, silt 0, farm 1, lake 0.

## The rules
- The river runs from m1 to the sea below m13. West owns all that's on one side, and East all that's on the other.
- West goes first. On your turn, push any bend outward, toward either bank. The river leaves the bend's cell and erodes the three around the outside of it, washing away any silt, farm or lake there.
- The cell that it left is silt. Silt becomes a farm if the next push leaves it dry.
- When the river touches itself, it takes the shortcut. An abandoned loop of three cells or more becomes an oxbow lake, and a shorter one becomes silt. Whatever is now on the other side of the river changes hands.
- You can't move the river's ends, push it off the board or recreate an earlier position.
- You have 10 minutes for each push, or 24 hours in a game begun with a word. The time starts when your turn does, only an accepted push stops it, and none is carried over. You're warned with a minute left, and you lose if it runs out.
- Stay connected, even with 24 hours for a push. If your machine sleeps or goes offline, you forfeit after about three minutes. It can take longer, 15 minutes or so, if the server sends you something meanwhile.
- The game ends after 24 pushes, or when no bend can be pushed. Each cell of land or silt scores 1, a farm 2 and a lake 3. The higher score wins, and equal scores are a draw.

Pushing into your opponent's land wins a little at once. But a loop that's cut off goes to the bank that it was bulging into, with the farms inside it.

## Commands
| Type | To |
|-|-|
| `play` | play the next person who asks |
| `play otter` | play the next person who gives the same word, with 24 hours for each push |
| `practice`, or `practice hard east` | play the computer, even while you wait for a person |
| `rematch` | ask your last opponent to play again, with the banks swapped, or accept their request |
| `push g5`, or `g5` | push a bend |
| `try g5` | see what that push would do |
| `moves` | list every legal push, and what it would score |
| `hint` | in practice, see a push that the computer would make at hard |
| `board` | see the board again |
| `resign` | give up the game |
| `ready` | start playing, once a game against a person has ended your practice |
| `rules`, `help`, `quit` | read the rules, list the commands, or leave |

A command that isn't allowed gets one line that begins with `Refused:`. So does a line of more than 256 bytes, though before your first command it closes the connection. You can take your time over a line, but it counts as silence until it's finished. Backspace works, and telnet's own commands are ignored.

Unless you're playing a person or waiting for one, you're disconnected after 30 silent minutes. Leaving or losing your connection forfeits the game. Games are kept in memory, and end if the server stops.

## Rematches
After a game against a person, either of you can type `rematch`, and the other is told. Once you both have, a new game begins from the usual opening. Each of you has the other bank, and the same time for each push as before.

A request has no time limit, and you can practice meanwhile. It isn't a place in line, so it doesn't stop you from being disconnected after 30 silent minutes. Typing `play` withdraws your request, and either of you can then ask anew. To wait for someone else as well, type `play` first and then `rematch`.

There's no rematch to be had once either of you has left, or has begun another game against a person. When a request is withdrawn or lapses, you're both told that it's off.

## Practice
`practice` can be followed by a level (`easy`, `medium` or `hard`) and a bank (`west` or `east`), in either order. The defaults are medium and West. There's no time limit, but unless you're waiting for a person too, you're disconnected after 30 silent minutes.

The computer looks ahead one push at easy, two at medium and four at hard, counting its own, or to the game's end if that's sooner. It makes the push that leaves it the best lead in points there, assuming that both sides push for their own best lead. It chooses among equal pushes at random. What you type while it's thinking is answered afterward.

You can type `play` before or during practice, and you keep your place in line through any number of practice games. When you're paired, your practice ends with no result. Even if it was your own `play` or `rematch` that ended it, you can't push or resign until you type `ready`, so that a push meant for the old board doesn't land on the new one. Your clock is already running.

## What's proved
The proofs cover the game's rules, the computer's choice and the *lobby*, which is the server's record of who is connected, waiting, practicing and playing. They don't cover the connections, or any text that a player sees, including the line that names the winner.

The game's rules are proved to make a push and decide the result without a crash or a hang. The other proofs don't rule those out.

**The river**
- It's always one unbroken path from the source to the sea, and never visits a cell twice or rests against itself.
- Every cell that isn't river is on exactly one bank, and no dry walk leads from one bank to the other. Every dry cell on the western half of the rim is West's, and on the eastern half East's.

**A push**
- It's legal just when the river turns at that cell, the cell isn't on the board's rim, fewer than 24 pushes have been made, and the position that it leads to is new.
- It moves the river off the bend, and onto no new cell except the three outside the bend.
- From each cell, the water then goes on to the furthest cell downstream that it touches. All that a shortcut skips is abandoned as one stretch.
- The bend becomes silt. Every other cell that the water leaves is in just one abandoned stretch, which becomes lake if it has three cells or more, and otherwise silt. A new lake is all on one bank.
- Any other dry cell keeps what it had, except that silt becomes a farm.
- A farm or a lake that isn't eroded either stays its owner's, or is in the list of those handed to the other bank. Putting those lists and the eroded cells into the news is only tested.

**A game**
- West goes first, and the banks take turns. Every legal push that's made in turn is accepted, and done as it was asked for. Any other is refused, and leaves the game as it was.
- No position comes up twice, and the game is over just when no push is legal.
- Each bank's score is 1 for each cell of land or silt on its side now, 2 for each farm and 3 for each lake. Every cell counts once. The higher score wins, and equal scores are a draw.

**The computer**
- It chooses among just the best legal pushes for its level: those that trying every line of play, one, two or four pushes deep, would find.
- A push that it offers is made just when it's the computer's turn, and the push was chosen for that practice's level and for the game as it stands. That changes no other game, and nobody's place in line.

**The lobby**
- Nobody is in two games at once, counting practice, and nobody is left in a game whose other player has gone.
- When you leave, your game or practice ends, and no other does. The lobby hands over any news that it still holds for you. Sending it is only tested.
- If you aren't in a game, you can practice, at the level and on the bank that you ask for.
- If you aren't playing a person, you can type `play`. You become East against whoever was waiting on the same word. If nobody was, you wait on that word, and keep any practice. Nobody else is moved.
- You keep your place in line until you leave, type `play` again or begin a game against a person. That a new connection can't disturb it is only tested.
- No command changes or ends someone else's game, except that `play` or `rematch` ends the practice of whoever it pairs you with.
- You can push only for your own bank. No command changes your board or ends your game but a push, a resignation or one that pairs you. A push ends the game just when no legal push is left.
- A refused command changes nothing.
- You have to type `ready` just when your game against a person ended your practice, whoever's command began it. Until then, you can't push or resign, and your opponent's `ready` doesn't count for you. At any other time, `ready` is refused.

**A rematch**
- Both players can ask for one after a last push, a resignation or a loss on time, until either leaves or begins another game against a person. At any other time, `rematch` is refused.
- It begins just when both players have asked since their game ended, and neither request has been withdrawn. Nobody can ask in another's name, and no command but `play` or `rematch` begins a game between people.
- An accepted `play` withdraws your own request, and leaves the other's unless it begins a game. Telling you both that a request is off is only tested.
- Each player has the other bank, and the same time for each push.
- A request that has to wait changes no game, no practice and nobody's place in line. A rematch that begins moves nobody but its two players.

**The clock**
- In a game between people, each turn has the whole limit: 10 minutes, or 24 hours if the game was begun with a word. A rematch has its last game's limit.
- The first turn starts when the game does, and each later one at the push before it. No other command changes the time that's left.
- When the server checks your clock, your game ends just when it's your turn and the whole limit has gone by. Until that check, even a late push counts. That the check comes on time, and that you're named as the loser, is only tested.

## What's only tested
- The board's shape and which cells touch, which the proofs build on, and the position that a game starts from. Random games are compared with a separate, plain version of the rules.
- The text that players see. The news of a push, previews, the list of moves, the drawing, the scores and the result are compared with that plain version in random games, and every farm or lake that a player loses is looked for in the news. The rest, such as the reason for a refusal, has examples.
- That a line is read as the right command and run for the client that sent it, and that when a connection ends, its client leaves the lobby and is sent the rest of its news.
- That a long or unfinished line costs nobody a game, a place in line or any news, and stops no clock. Random games with such lines are compared with the same games without them. Random words with backspaces and telnet's commands have to meet the word that was meant.
- That players are told just when a request for a rematch is off, and when to type `ready`. In random sequences of commands, what each is told is compared with what the lobby would then accept.
- That the computer is asked for its push on each of its turns, that it varies among equal pushes, and that a hint is hard's push and never comes after the practice has ended.
- That the warning and the loss come on time, with one result for both players, whatever they type and even if they stop reading.
- Which spellings count as the same word, who is told what, who wins when a player resigns, leaves or runs out of time, what follows a typo, the limits on silence and on a line, and shutdowns. Those tests run the server on a simulated network, with clients that act at once.
- The built server plays 200 games at once and then their rematches, beside a client that never reads, and then shuts down cleanly. A line of 32 MB is only refused. When it's full, it drops a client that has never finished a line, or else turns the newcomer away. It exits with 1 if its port is taken.
- Alone with the built server, hard pushes within two seconds for a whole game. While 50 clients keep it thinking, two people's pushes are each answered within half a second, and a shutdown is quick and clean. A full server can give every client a hint without running out of memory.

## What's checked at run time
- That the opening's river is a sound one.
- That what follows a line's last stray byte is valid UTF-8, when a backspace comes.
- That the computer has a push to choose from, and that the game accepts the one that it chose.
- That a client, a game or a rematch that the lobby looks up is there. If it weren't, that change would be dropped, and the connection that asked for it would end.
