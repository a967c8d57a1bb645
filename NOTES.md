# Notes

## Rules that must always hold
1. Each fork casts exactly one vote: that of most of its direct branches, or in a tie, that of the oldest.
2. Voting for a dish never makes it lose, and a dish that everyone votes for is served.
3. My power is exactly the number of voting combinations in which I'd change the result.
4. No graft or sprout detaches a head, takes one from its owner or forms a loop.
5. After every lunch but the last, exactly the players whose heads lost get a move, one each, whether or not they voted. Only they change the hydra: in their turn, with a head of their own. A legal move is always accepted, and puts the head where it was asked to go.
6. My score is what the dishes that were served are worth to my tastes, and the top score wins.
7. Nobody else is shown my tastes before the game ends, or my vote before the count, even by `votes`. A bot that stands in for me votes by my tastes, so the count then shows which of the two dishes they favor, and no more.
8. Nobody takes my seat without my token, which can't be guessed and is shown only to me.
9. Whatever my rivals do, their talk, their comings and goings and those of their bots send me at most 32 KB at once, and then 64 KB a second.
10. If I'm cut off, and rejoin my table before that turn's clock runs out, I've lost no vote and no move. That's the turn in which I was cut off: a later one only waits for me until I've left. There are two exceptions: my table closes at once if nobody is connected to it and 1,000 such tables are already kept, and a full server refuses my connection, and so my `rejoin`.
11. No coming or going makes a turn last longer than its clock allows.
12. A bot never cheats: its vote and its move are the same whatever the other players' tastes are, and whatever they've voted for in a vote that's still open.
13. A bot's move is always legal, and no legal move would give it more power.
14. No bot votes or moves for me unless I've left, and none changes a vote that I cast.
15. Bots never keep a table open or play on alone, and nobody can take a bot's seat.
16. Bots don't hold up the server. While 100 tables, each of one person and six bots, play a lunch a second each, another table's `look` is answered within a tenth of a second.
17. A line of `votes` never gets a player's choice wrong, or gives them a vote that neither they nor a bot cast. Only I read the reply to my `votes`, and asking changes neither the game nor its clock.
18. Closing my connection never loses a vote or a move that had reached the server, within the limits that README.md gives.
19. `rejoin` only shows a bill to someone with a token of that game, and only once it's over.

## Other rules that players would notice
Neither SPEC.md nor README.md gives these.

### The game
- Names of players and tables are 1 to 16 ASCII letters or digits. Everything that I type is read as lower case, except for a message.
- A head keeps its age when it's grafted, and the number of a fork that has straightened isn't used again.
- Power counts all 2^n ways that n players can vote. One player may hold all of it, until the losers graft it away.
- Scores are only made public when the game ends.

### The clock
- The clock starts afresh for each day's vote and each loser's move, and for nothing else. It runs even with nobody connected. It and the wait for a cut-off player may each end up to a second late, and end in the order in which they ran out.
- My time runs out for a count if it has no vote from me or a bot, even if I'm cut off. The three seconds in which a vote is too late start at the latest such count, and outlast a rejoin or a new game at that table. The refusal names the day of that count, and the day that's open. A pass that I type is a move that I've made, but the clock's pass and a bot's move aren't.

### Leaving and rejoining
- If I leave a game, everyone including me reads that I leave, and then that a bot plays for me, which starts with any move that's due. My heads stay on and still score, and power counts me as if I could vote either way. I'm not waited for, or marked as a bot. If I'm the last person to leave, no bot is announced, and the game has no bill, though it's still the latest game of its players' tokens.
- When a game ends, those who have left or are cut off give up their seats, and nothing is announced.
- A `Waiting for` sentence only names people who are connected or cut off. With nobody to name, it's left out.
- Rejoining closes any other connection that has the seat, which isn't a cut. `rejoin` is refused if I'm seated, even for a game that's over.

### Bots
- Only `At the table:` marks a bot. A bot's vote isn't announced, and is cast even at a count that the clock brings on.
- Of grafts that raise its power equally, a bot moves its oldest head, then prefers a fork to a head as the place, and then the lowest number.

### Refusals
- A refused command gets a line that begins with `!`, and the connection stays open unless it gave a wrong token.
- A table refuses `join` first if a game is on, then if the name is taken, and then if it has seven players.
- `bot` and `dismiss` are refused first for how they're typed, then if I'm not seated, and then if a game is on. `dismiss` takes any one word as a name.
- `votes NAME` is refused first if it hasn't exactly one word for a name, then if I'm not seated, then if no game is on, and then if that word names nobody at my table.

### Connections
- Five minutes' silence ends a connection that's unseated, or in the middle of a line.
- After a burst of 30 lines, a connection is slowed to ten a second.
- After a burst of 4 KB, a seat's talk is slowed to 10 KB a second, whichever connection it comes from. Joining, rejoining, and seating or dismissing a bot each count as 256 bytes of it. Nothing is lost, and a vote or a move only waits for its connection's earlier lines.
