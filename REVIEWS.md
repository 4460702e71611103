# Reviews

## 2027-01-07, at ca3ccdb: no bug found

### What I tried, on the built server
- 136 whole games, each but the first a rematch, against a model of my own that was written from README.md's rules. Boards, scores, news, `moves` and which pushes are refused all agreed. So did 707 of the computer's pushes, across the three levels.
- 235,000 random commands and departures among four clients, with 5,187 rematches, against a model of who should be told what.
- 40 minutes on the real clock: warnings, losses on time, the 30 silent minutes and unfinished lines, with rematches asked for and accepted near those limits. I didn't wait out the 24 hours.
- Odd first lines, lines of 256 and 257 bytes, half-closed connections, and 5,161 pairs of spellings that differ in case or encoding. Only `ı` and `I` didn't meet, as NOTES.md says.
- Floods of commands, and clients that don't read, on a full server with 32 MB. 6,000 rematches that each interrupted a practice at hard, and then a shutdown with 12,000 clients.

### For the owner to decide
I saw each of these. None is clearly a bug, but each could hurt a player.

1. **A late push counts if the server was held up.** I paused the server from 8:50 to 11:01 of West's turn in 50 games. The 25 Wests who sent `l4` at 11:00, a minute late, all played on. The other 25 lost on time when it resumed. That's fair to someone who pushed in time during the pause, but NOTES.md allows it only for a push that comes "just as the time runs out".
2. **A request for a rematch can't be withdrawn.** A asks, gives up on it and types `play friend`. B then accepts, so A is put in that game, and isn't told that the place in line is gone. The friend types `play friend` and waits alone. A also isn't told when a request lapses, which is the open question in NOTES.md.
3. **Accepting a rematch in practice needs no `ready`, even as West.** B, in practice, sends `rematch` and `l4` together, before reading that A has just asked. `l4` is then push 1 of the real game. Had A asked a moment later, it would have been a practice push.
4. **Silent clients can fill the server.** With 40 slots, 40 clients that each typed `play` with a different word kept newcomers out. A waiting client is never dropped.
5. **A slip forfeits a game, even one with 24 hours for each push.** A pasted line of 300 bytes does, as does a stray space that's left unfinished for five minutes, or a minute of stuck output. There's no way back into the game.
6. **A busy computer is slow at every level.** With 200 clients asking for hints, a push at easy took 8 s. A waiting client that hung up in that time was still paired a second later, and its friend got a game that was forfeited at once.

## 2027-01-07, at 5208735: no bug found

### What I tried, on the built server
- 41 extreme games, found by searching a model of my own: a river of 67 cells, 43 bends at once, an oxbow of 37 cells, two oxbows from one push, a river along the rim, 202 to 1, draws, games that run out of bends, and repeated positions. Every score, preview score and result agreed, and the repeats were refused.
- 803 practice games in which I pushed for as many bends as I could. The slowest answer took 0.3 s. I got no more than 20 bends that way, so I didn't time the computer on the boards with 40.
- 1,500 games whose turns began while the computer was busy, each left to run out on the real clock. Every warning and loss came within 0.1 s of its time, and named the right loser. Clients that always had part of their next line typed weren't dropped. I didn't wait out the 24 hours either.
- A long life: 30,000 rematches between one pair, 160,000 practices on one connection, and 64,000 clients that reset their connections while playing, waiting or practicing. Memory stayed at about 4 MB or less, and no socket was left open.
- Clients that stop answering without hanging up, telnet's control bytes, backspaces, a byte at a time, and words that look like HTTP. Six signals during a game, a restart on the same port, IPv6 and bad addresses.

### For the owner to decide
These are in addition to the six above. I saw each, and neither is clearly a bug.

1. **A sleeping laptop forfeits a 24-hour game in about three minutes.** Two clients typed `play a`, and West's socket then dropped all that it was sent. After 193 s, East got `Game over: West has left, so East wins.` A gap of 60 s did no harm. README.md says that a lost connection forfeits, but not that the 24 hours need a machine that stays awake. A waiting client that had vanished a minute earlier was still paired, and its friend waited over 15 minutes for the forfeit.
2. **A telnet client that negotiates as it connects can't get in.** README.md offers telnet. I had no such client, so I sent the bytes by hand. `ff fb 1f ff fd 03` before the first line, even a blank one, gets a refusal and `Goodbye. Connect again, and begin with play, rules or help.`, and connecting again would send the same bytes. Later, telnet's Ctrl-C gets the next command refused. A backspace that's sent as a byte stays in the word, so `play ottx`, backspace, `er` waits without ever meeting `play otter`.
