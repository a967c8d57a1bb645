# Reviews

## 2027-01-08, at 603ec04
**No bug found.** I tried these on the built server, over real sockets:
- 200 random weeks, with three to seven people and bots, changed votes, illegal moves, leaving, drops, rejoins, and names such as `a`, `h1` and `votes`. A model written for this review agreed with each day's board, power and count, the totals and winners, 1,066 bot moves and 6,666 replies to `votes`.
- Odd lines: upper case, tabs, CRLF, emoji, control characters, bad UTF-8, huge and negative head and fork numbers, 1,024 and 1,025 bytes, a vote cut short by a drop, and an HTTP request.
- Timing: a turn that runs out, a cut of one player and of all, ten rejoins at once, `quit` just before a close, a vote just after the count, a reader who stalls, five minutes' silence, and a restart.
- Load: `look` took at most 15 ms among 100 tables of six bots. Six rivals who talked and rejoined sent a player 63 KB a second. 5,000 games were open at once.

### Known gaps that could hurt a player, for the owner to decide
Each is documented, and follows an earlier ticket.
1. **One stranger can take away everyone's protection from a shared cut.** From one address, I started 1,000 games with two bots each, and dropped each connection. That took under a second, and holds the places for one turn time. Three friends at another table then dropped together. Their game closed at once, and half a second later a token got `! No seat at that table is kept for that token.` Rule 10 in NOTES.md doesn't mention this exception.
2. **A player who's cut off at the end never reads the bill.** cy voted on Sunday and dropped, and the others voted. cy's immediate `rejoin` got the same refusal and was hung up on, with no word that the game had ended, or who won.
3. **Leaving gives away much of your tastes.** After a bot had stood in for bob for six lunches, `votes bob` narrowed his 720 possible rankings to between 17 and 73, in 11 games. He may still rejoin that game.
4. **A restart ends every game.** Players read `! The server is shutting down.`, and their tokens are then refused.

### What's called proved
README.md said more than its claims in three places:
- The claims on votes and moves are about the game, and none says that the table passes a command on to it. In a scratch copy, I had the table ignore changed votes and refuse every typed graft, and all 143 claims were still proved. That job is only tested.
- It said that `votes` and the news of a lunch read the same whatever the others' tastes are. That's only proved for the same votes at the count, and a bot's vote follows its seat's tastes (gap 3).
- It said that a cut doesn't change the game. That claim leaves out the closing of the table (gap 1).

## 2027-01-08, at 68da9ed
**Two small bugs found,** on the built server over real sockets, with `--turn-time 10s` unless it says otherwise.

### 1. A vote and a `quit` that wait behind slowed lines are lost when the client closes
- **Input:** On Monday, ann sends six lines of `say` with 1,000 letters each, then `vote b` and `quit`, all at once, and closes her socket. bob votes b, and cy votes a.
- **Right answer:** The table reads six messages, `ann has voted.` and `ann leaves.`, and b wins by 2 to 1. NOTES.md says of slowed talk that "Nothing is lost, and a vote or a move only waits for its connection's earlier lines." It only has a rejoin drop the lines that are waiting.
- **What it did:** The table read five messages and `ann is cut off.`, and waited out the clock. Then **a won by 2 to 1**, and `votes ann` gave `Monday: no vote.`

With five messages, the vote counts. It also counts after eight, if she stays connected or only closes her sending side. Short lines show the bug too: she sent 60, then the vote and `quit`, and closed a second later. 42 arrived, and the vote didn't.

### 2. Alone with bots, a late vote decides the next lunch and can't be changed
- **Input:** With `--turn-time 2s`, ann plays with the bots rex and tib. Her time runs out on Monday, and a wins. She sends `vote b` just after the count, reads that it's for Tuesday, and sends `vote a` to change it.
- **Right answer:** Her vote for Tuesday becomes a. README.md says of a vote that just misses a count that "The reply tells you, and you can still change it".
- **What it did:** `Your vote is b: gingerbread hero, on Tuesday.` came together with Tuesday's count. Her correction got `Your vote is a: swamp soup, on Wednesday.`, and was counted at once too, though that dish was worth 4 to her and the other 9.

It's the same when her two friends have left, including when a stand-in had a move between the days. The tickets ask for no pause between days, and for a count as soon as the last person votes. So the owner may prefer to withdraw README.md's promise.

### More gaps that could hurt a player, for the owner to decide
1. **A full server keeps no room for a player who's cut off.** One address took all but three of the 14,936 connections, and sat each at a table, where silence has no limit. cy dropped, that address took the place, and cy's `rejoin` from another address got `! The server is full.` The listener's manual allows this from a private network, and holds an Internet address to half. Rule 10 in NOTES.md doesn't mention it.
2. **A player who's cut off during a count isn't told what was eaten.** cy voted and dropped, and the others voted. On rejoining, cy read a new score and Tuesday's menu, but neither Monday's count nor its dish. No command shows that count, and the dish only comes with the bill.

### What else I tried, and found right
- Long sessions: 4,030 messages of 1 KB all reached seven players, and one connection played 144 weeks with six bots. Memory stayed at 3.3 MB for those 400 seconds.
- The largest sizes: 14,933 games at once (221 MB), after which just 1,000 of the first 3,000 to drop were kept; a hydra of 34 heads, and one 18 forks deep, with 16-letter names.
- 5,000 tables of six bots and a silent person all reached the bill by the clock. No turn of 5 seconds took under 5.0 or over 5.8.
- 6,000 deals had all 720 rankings, and about even shares of seats, favorite flavors and first dishes.
- Odd clients: one that closes its sending side after a whole week of commands, a byte at a time among others' talk, half a line for five minutes among talk, a split line after five minutes' silence, telnet's greeting, a byte-order mark, right-to-left text, and first lines that look like HTTP.
- An old token after a newcomer took the name, odd values of `--turn-time`, votes sent while the server was paused for three turn times, and a shutdown with lines waiting.
