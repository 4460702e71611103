# Reviews

## 2027-01-07, at ca3ccdb: no bug found

### What I tried, on the built server
- 136 whole games, each but the first a rematch, against a model of my own that was written from README.md's rules. Boards, scores, news, `moves` and which pushes are refused all agreed. So did 707 of the computer's pushes, across the three levels.
- 235,000 random commands and departures among four clients, with 5,187 rematches, against a model of who should be told what.
- 40 minutes on the real clock: warnings, losses on time, the 30 silent minutes and unfinished lines, with rematches asked for and accepted near those limits. I didn't wait out the 24 hours.
- Odd first lines, lines of 256 and 257 bytes, half-closed connections, and 5,161 pairs of spellings that differ in case or encoding. Only `ı` and `I` didn't meet, as NOTES.md says.
- Floods of commands, and clients that don't read, on a full server with 32 MB. 6,000 rematches that each interrupted a practice at hard, and then a shutdown with 12,000 clients.

### For the owner to decide
I saw each of these. None is clearly a bug, but each could hurt a player.

1. **A late push counts if the server was held up.** I paused the server from 8:50 to 11:01 of West's turn in 50 games. The 25 Wests who sent `l4` at 11:00, a minute late, all played on. The other 25 lost on time when it resumed. That's fair to someone who pushed in time during the pause, but NOTES.md allows it only for a push that comes "just as the time runs out".
2. **A request for a rematch can't be withdrawn.** A asks, gives up on it and types `play friend`. B then accepts, so A is put in that game, and isn't told that the place in line is gone. The friend types `play friend` and waits alone. A also isn't told when a request lapses, which is the open question in NOTES.md.
3. **Accepting a rematch in practice needs no `ready`, even as West.** B, in practice, sends `rematch` and `l4` together, before reading that A has just asked. `l4` is then push 1 of the real game. Had A asked a moment later, it would have been a practice push.
4. **Silent clients can fill the server.** With 40 slots, 40 clients that each typed `play` with a different word kept newcomers out. A waiting client is never dropped.
5. **A slip forfeits a game, even one with 24 hours for each push.** A pasted line of 300 bytes does, as does a stray space that's left unfinished for five minutes, or a minute of stuck output. There's no way back into the game.
6. **A busy computer is slow at every level.** With 200 clients asking for hints, a push at easy took 8 s. A waiting client that hung up in that time was still paired a second later, and its friend got a game that was forfeited at once.
