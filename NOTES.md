# Notes

## Rules that must always hold
1. Each fork casts exactly one vote: that of most of its direct branches, or in a tie, that of the oldest.
2. Voting for a dish never makes it lose, and a dish that everyone votes for is served.
3. My power is exactly the number of voting combinations in which I'd change the result.
4. No graft or sprout detaches a head, takes one from its owner or forms a loop.
5. After every lunch but the last, exactly the players whose heads lost get a move, one each, whether or not they voted. Only they change the hydra: in their turn, with a head of their own. A legal move is always accepted, and puts the head where it was asked to go.
6. My score is what the dishes that were served are worth to my tastes, and the top score wins.
7. Nobody is shown my tastes before the game ends, or my vote before the count. A bot that stands in for me votes by my tastes, so the count then shows which of the two dishes they favor, and no more.
8. Nobody takes my seat without my token, which can't be guessed and is shown only to me.
9. Whatever my rivals do, their talk, their comings and goings and those of their bots send me at most 32 KB at once, and then 64 KB a second.
10. If I'm cut off, and rejoin my table before that turn's clock runs out, I've lost no vote and no move. That's the turn in which I was cut off: a later one only waits for me until I've left. There are two exceptions: my table closes at once if nobody is connected to it and 1,000 such tables are already kept, and a full server refuses my connection, and so my `rejoin`.
11. No coming or going makes a turn last longer than its clock allows.
12. A bot never cheats: its vote and its move are the same whatever the other players' tastes are, and whatever they've voted for in a vote that's still open.
13. A bot's move is always legal, and no legal move would give it more power.
14. No bot votes or moves for me unless I've left, and none changes a vote that I cast.
15. Bots never keep a table open or play on alone, and nobody can take a bot's seat.
16. Bots don't hold up the server. While 100 tables, each of one person and six bots, play a lunch a second each, another table's `look` is answered within a tenth of a second.
17. A line of `votes` never gets a player's choice wrong, or gives them a vote that neither they nor a bot cast.
18. Only I read the reply to my `votes`, and asking changes neither the game nor its clock.
19. Closing my connection never loses a vote or a move that had reached the server, within the limits that README.md gives.
20. `rejoin` only shows a bill to someone with a token of that game, and only once it's over.
21. Until the count, today's line of `votes` is shown only to the voter.

## Other rules that players would notice
- Names of players and tables are 1 to 16 ASCII letters or digits, and are put in lower case.
- Anyone at a table may start its game. Seats, and so the heads' ages, are then drawn at random.
- The hydra starts as one fork with a head for each player. No dish is offered twice in a game.
- A branch is as old as the oldest head on it, and a head keeps its age when it's grafted. So in a fork of two, the older branch always decides.
- A player votes once, and all their heads follow.
- Power counts all 2^n ways that n players can vote. That includes a player who has left, as if they could vote either way.
- One player may hold all the power, until the losers graft it away.
- The halves of a split head go on a new fork, where the head was.
- A head can't be grafted onto itself or onto the fork that it's already on. A fork that's left with one branch straightens, and its number isn't used again.
- Losers with equal power move in the order of their oldest heads. They can see the next day's dishes, and nobody moves after the last lunch.
- Scores are only made public when the game ends. Players with the same top score share the win.
- A game doesn't wait for a player who has left. Their heads stay on and still score, a vote that they had cast still counts, a bot plays for them, starting with any move that's due, and their seat is given up when the game ends. They aren't marked as a bot.
- Whoever reads `bob leaves.` during a game, including bob, then reads `A bot plays for bob.` The last person to leave doesn't, since the table closes.
- Only `At the table:` marks a bot. A bot's vote is cast at the count, even one that the clock brings on, and isn't announced.
- Of grafts that raise its power equally, a bot moves its oldest head, then prefers a fork to a head as the place, and then the lowest number.
- `bot` and `dismiss` are refused first for how they're typed, then if I'm not seated, and then if a game is on. `dismiss` takes any one word as a name.
- `votes NAME` is refused first if it hasn't exactly one word for a name, then if I'm not seated, then if no game is on, and then if that word names nobody at my table.
- No `Waiting for` sentence names a bot or a player who has left, but one who's cut off is named. With nobody to name, it's left out.
- When a game ends, the seats of those who are cut off are given up too, and nothing is announced.
- My time runs out for a count if it has no vote from me or a bot, even if I'm cut off. The three seconds in which a vote is too late start at the latest such count, and outlast a rejoin or a new game at that table. The refusal names the day of that count, and the day that's open. A pass that I type is a move that I've made, but the clock's pass and a bot's move aren't.
- The clock starts afresh for each day's vote and each loser's move, and for nothing else. It runs even with nobody connected. It and the wait for a cut-off player may each end up to a second late, and end in the order in which they ran out.
- A game that all its people have left has no bill, and is still their tokens' latest game. `rejoin` is refused if I'm seated, even for a game that's over.
- Rejoining closes any other connection that has the seat, and drops its waiting lines. That isn't a cut. A wrong token ends the connection.
- Any other refused command gets a line that begins with `!`, and the connection stays open. A line of over 1,024 bytes ends it, and so do 64 KB of unsent output, a minute in which the client takes none of its output, and five minutes' silence when unseated or in the middle of a line.
- After a burst of 30 lines, a connection is slowed to ten a second.
- After a burst of 4 KB, a seat's talk is slowed to 10 KB a second, whichever connection it comes from. Joining, rejoining, and seating or dismissing a bot each count as 256 bytes of it. Nothing is lost, and a vote or a move only waits for its connection's earlier lines.
