# Reviews

## 2027-01-08, at 603ec04
**No bug found.** I tried these on the built server, over real sockets:
- 200 random weeks, with three to seven people and bots, changed votes, illegal moves, leaving, drops, rejoins, and names such as `a`, `h1` and `votes`. A model written for this review agreed with each day's board, power and count, the totals and winners, 1,066 bot moves and 6,666 replies to `votes`.
- Odd lines: upper case, tabs, CRLF, emoji, control characters, bad UTF-8, huge and negative head and fork numbers, 1,024 and 1,025 bytes, a vote cut short by a drop, and an HTTP request.
- Timing: a turn that runs out, a cut of one player and of all, ten rejoins at once, `quit` just before a close, a vote just after the count, a reader who stalls, five minutes' silence, and a restart.
- Load: `look` took at most 15 ms among 100 tables of six bots. Six rivals who talked and rejoined sent a player 63 KB a second. 5,000 games were open at once.

### Known gaps that could hurt a player, for the owner to decide
Each is documented, and follows an earlier ticket.
1. **One stranger can take away everyone's protection from a shared cut.** From one address, I started 1,000 games with two bots each, and dropped each connection. That took under a second, and holds the places for one turn time. Three friends at another table then dropped together. Their game closed at once, and half a second later a token got `! No seat at that table is kept for that token.` Rule 10 in NOTES.md doesn't mention this exception.
2. **A player who's cut off at the end never reads the bill.** cy voted on Sunday and dropped, and the others voted. cy's immediate `rejoin` got the same refusal and was hung up on, with no word that the game had ended, or who won.
3. **Leaving gives away much of your tastes.** After a bot had stood in for bob for six lunches, `votes bob` narrowed his 720 possible rankings to between 17 and 73, in 11 games. He may still rejoin that game.
4. **A restart ends every game.** Players read `! The server is shutting down.`, and their tokens are then refused.

### What's called proved
README.md said more than its claims in three places:
- The claims on votes and moves are about the game, and none says that the table passes a command on to it. In a scratch copy, I had the table ignore changed votes and refuse every typed graft, and all 143 claims were still proved. That job is only tested.
- It said that `votes` and the news of a lunch read the same whatever the others' tastes are. That's only proved for the same votes at the count, and a bot's vote follows its seat's tastes (gap 3).
- It said that a cut doesn't change the game. That claim leaves out the closing of the table (gap 1).
