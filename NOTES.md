# Notes

## What must always hold
1. The river is one unbroken path from the source to the sea, and never visits a cell twice.
2. The river never rests against itself. Where it touches, it takes the shortcut.
3. Every cell that isn't river belongs to exactly one bank, and nobody can walk from one bank to the other without crossing the river.
4. No position comes up twice in a game.
5. Each piece of land, farm and lake scores once, for the bank that it's on now.
6. Nobody pushes out of turn, in someone else's game or after the end, and a refused push changes nothing.
7. Nobody is left in a game whose other player has gone.
8. A player who is still reading hears of every push and result from before they left, even if their connection is about to end.
9. Nobody can keep an opponent waiting for a push beyond the limit, whatever they type.
10. Nobody loses on time before the limit, or on the other's turn, and a game has only one result.
11. Every farm or lake that a push washes away or hands over is named in its news.
12. The computer pushes only on its own turn in its own game, and always makes one of the best legal pushes for its level.
13. Nobody is in two games at once, and practice never costs anyone their place in line.
14. Nobody pushes or resigns in the game that ended their practice until they've typed `ready`.
15. Games between people stay quick while the computer thinks.
16. A rematch begins only when both players of a game have asked for it since that game ended.
17. In a rematch, each player has the other bank, and the same time for each push.
18. A line's being long or unfinished never costs a player their game, their place in line or any news, and never stops their clock.
19. Nobody is put in a rematch by a request that they've withdrawn, or left waiting on one that's off.

## Other rules that a player would notice
- Each bank starts with three farms.
- A position is all that's on the board: the river, silt, farms and lakes. Whose turn it is doesn't count.
- Case, extra spaces and blank lines don't matter, in any alphabet, though the capital of i is always I. Accents do matter, but not how they're encoded.
- A line that isn't a command, or whose cell doesn't exist, closes the connection if no command has come before it. The refusal is then followed by a goodbye that says how to begin. Once any command has come, even one that was refused, such a line is only refused.
- A connection that begins as a web browser's does, with HTTP, TLS or STUN, is closed with no reply.
- Telnet's commands are ignored anywhere in a line, and get no reply. One is `ff` and a byte from `f0` to `f9`, or `ff`, a byte from `fb` to `fe` and any one byte more, even one that would otherwise end the line.
- With those gone, `08` or `7f` erases the character before it in the line, if there is one. A letter goes with its accents, and a byte that isn't UTF-8 counts as a character.
- A line of more than 256 bytes as it was sent, not counting its ending, is refused once it's finished, and no part of it is carried out. If no command has come before it, it closes the connection as soon as it's that long.
- A client that leaves the server's output stuck for a minute, by not reading it, is dropped, and forfeits any game.
- A push that comes just as the time runs out either counts or is refused, and both players hear the same. A late push still counts if the server itself was held up past the limit, since it may have been sent in time. If the server is held up for the whole of the last minute, the result comes with no warning.
- A client that's playing a person or waiting for one is never dropped for silence, so a waiting one can keep its place for any length of time. Any other, even in practice, is dropped 30 minutes after its last finished line, even a blank or refused one, or the end of its last game, whichever is later. An unfinished line doesn't add to that, and nor does hearing of a request for a rematch, or that it's off.
- On a full server, a client that hasn't finished a line since it connected, five seconds or more ago, is dropped to make room for a newcomer.
- `play` while waiting replaces the earlier request. After a game, both players can type `play` again.
- `practice` takes at most one level and one bank, so `practice easy easy` isn't a command.
- Lines typed while the computer thinks, about a push or a hint, are answered afterward, in order. Being paired doesn't wait for it: the push is never made, and the hint is refused, as in any game against a person.
- A client that quits or hangs up while the computer is thinking gives up its place once that thinking is done. If it's paired before then, it forfeits that game.
- A hint is chosen at random among hard's best pushes, so asking again may name another.
- Anyone whose practice is ended by a game against a person has to type `ready`, even if their own command began it. If that's both players, each does so for themselves, and neither waits for the other. It's only needed in that game. Once that's over, there's nothing to be ready for.
- A rematch can be had until either player leaves or begins another game against a person, even against the same one. Any request lapses then.
- `rematch` works while waiting or practicing, and asking disturbs neither. When the rematch begins, both players give up any place in line, and any practice ends.
- An accepted `play` withdraws that client's own request, and no other command does. Either player can then ask anew. A request that's made while already waiting stands, until the next `play`.
- When a request is withdrawn or lapses, both players are told once that it's off, before any other line from the same cause. One who is leaving isn't told, and nobody is when a shutdown ends it.
- A client that's over 64 KB behind in its news may hear of several requests in a row as one. The last that it's told is always how the request stands.
- The news, `try` and `moves` give a push's effects in this order: the cells eroded, the farms and then the lake washed away, each new oxbow, and the farms and then the lake handed to West, and then to East. Cells that are washed away are in the order eroded, and those handed over in reading order. An eroded cell of lake is washed away, and never handed over, even if it ends up in a new oxbow.
- `try` and `moves` work on either player's turn, and the opponent isn't told.
- At a shutdown, clients are told so, and unfinished games have no result, unless a player's time runs out before either connection has ended. Commands that have already arrived are still answered, as far as a limit of four seconds allows, but a game ends as soon as either player's connection does. The computer stops thinking, so a client that's waiting for its push or a hint is only told of the shutdown, and its later lines aren't answered.
