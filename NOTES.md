# Notes

## What must always hold
1. The river is one unbroken path from the source to the sea. It never visits a cell twice or rests against itself: where it touches, it takes the shortcut.
2. Every cell that isn't river belongs to exactly one bank, and scores once, for the bank that it's on now. Nobody can walk from one bank to the other without crossing the river.
3. No position comes up twice in a game.
4. Nobody pushes out of turn, in someone else's game or after the end, not even the computer. A refused push changes nothing.
5. Nobody is in two games at once, or is left in a game whose other player has gone.
6. A player who is still reading hears of every push and result from before they left, even if their connection is about to end. The news of a push names every farm or lake that it washes away or hands over.
7. Nobody can keep an opponent waiting for a push beyond the limit, whatever they type. Nobody loses on time before the limit or on the other's turn, and a game has only one result.
8. The computer always makes one of the best legal pushes for its level, and games between people stay quick while it thinks.
9. Practice never costs anyone their place in line, and nobody pushes or resigns in the game that ended their practice until they've typed `ready`.
10. A rematch begins only when both players have asked for it since their game ended, and neither has withdrawn. Each then has the other bank, and the same time for each push. Nobody is left waiting on a request that's off.
11. A line's being long or unfinished never costs a player their game, their place in line or any news, and never stops their clock.

## Other rules that a player would notice

### The game
- Each bank starts with three farms.
- A position is all that's on the board: the river, silt, farms and lakes. Whose turn it is doesn't count.
- `try` and `moves` work on either player's turn, and the opponent isn't told.
- The news, `try` and `moves` give a push's effects in this order: the cells eroded, the farms and then the lake washed away, each new oxbow, and the farms and then the lake handed to West, and then to East. Cells that are washed away are in the order eroded, and those handed over in reading order. An eroded cell of lake is washed away, and never handed over, even if it ends up in a new oxbow.
- A push that comes just as the time runs out either counts or is refused, and both players hear the same. A late push still counts if the server itself was held up past the limit, since it may have been sent in time. If the server is held up for the whole of the last minute, the result comes with no warning.

### Waiting and rematches
- `play` while waiting replaces the earlier place in line. Both players give up any place in line when their rematch begins.
- When a request for a rematch is off, each player is told once, before any other line from the same cause. One who is leaving isn't told, and nobody is when a shutdown ends it.
- A client that's over 64 KB behind in its news may hear of several requests in a row as one. The last that it's told is always how the request stands.

### Practice
- `practice` takes at most one level and one bank, so `practice easy easy` isn't a command.
- A hint is chosen at random among hard's best pushes, so asking again may name another.
- Being paired doesn't wait for the computer: its push is never made, and a hint is refused, as in any game against a person. Leaving does wait, so a client that quits or hangs up while the computer is thinking may be paired first, and then forfeits that game.
- A player who has typed `ready` can push without waiting for the other to.

### Lines
- Case, extra spaces and blank lines don't matter, in any alphabet, though the capital of i is always I. Accents do matter, but not how they're encoded.
- A line that isn't a command, or whose cell doesn't exist, closes the connection if no command has come before it. The refusal is then followed by a goodbye that says how to begin. Once any command has come, even one that was refused, such a line is only refused.
- A line's 256 bytes are counted as they were sent, without its ending. A longer one is refused once it's finished, and no part of it is carried out. Where it closes the connection, it does so as soon as it's that long.
- A telnet command gets no reply, and may come anywhere in a line. It's `ff` and a byte from `f0` to `f9`, or `ff`, a byte from `fb` to `fe` and any one byte more, even one that would otherwise end the line.
- With those gone, `08` or `7f` erases the character before it in the line, if there is one. A letter goes with its accents, and a byte that isn't UTF-8 counts as a character.

### Connections
- A connection that begins as a web browser's does, with HTTP, TLS or STUN, is closed with no reply.
- The 30 silent minutes run from a client's last finished line, even a blank or refused one, or from the end of its last game, whichever is later. Hearing of a request for a rematch, or that it's off, doesn't add to them.
- A client that leaves the server's output stuck for a minute, by not reading it, is dropped, and forfeits any game.
- On a full server, a client that hasn't finished a line since it connected, five seconds or more ago, is dropped to make room for a newcomer.
- At a shutdown, clients are told so, and unfinished games have no result, unless a player's time runs out before either connection has ended. Commands that have already arrived are still answered, as far as a limit of four seconds allows, but a game ends as soon as either player's connection does. The computer stops thinking, so a client that's waiting for its push or a hint is only told of the shutdown, and its later lines aren't answered.
