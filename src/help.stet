// The fixed texts that teach the game.
pub const welcome = """
  THE HYDRA ORDERS LUNCH
  Type join NAME to sit down, rules to learn the game, or help for the commands.
  """

pub const commands = """
  join NAME [TABLE]   sit down at a table, which is "lunch" unless you name another
  bot NAME            seat a computer player at your table, before a game
  dismiss NAME        remove a computer player, before a game
  start               begin a game, with three to seven players
  vote a, vote b      choose a dish (you can change your mind until the count)
  sprout h2           after losing: split your head h2 in two
  graft h2 h5         after losing: move your head h2 onto the neck of h5
  graft h2 f3         after losing: move your head h2 to the fork f3
  pass                after losing: leave the hydra as it is
  try MOVE            see in private what a move would do to everyone's power
  look                see the hydra, everyone's power, and your tastes and score
  votes NAME          see how a player has voted in this game
  say MESSAGE         talk to the table
  rules               learn the game
  leave               get up from the table
  rejoin TABLE TOKEN  take your seat back, during a game
  quit                disconnect
  """

pub const rules = """
  You're the heads of one hydra, which eats seven lunches. Each dish that it eats
  scores the sum of your secret tastes for its two flavors. The best fed wins.

  VOTING  Everyone secretly picks one of two dishes, and all your heads vote your
  way. Each fork passes one vote down the neck: that of most of its direct
  branches. A tie goes to the branch with the oldest head, which is drawn on top.
  h1 is the oldest of all.

  MOVING  If your dish loses, you get one move, and the most powerful loser goes
  first. Sprout, and your head's neck forks to hold a young twin, which you can
  graft on a later day. Graft, and your head joins another fork, or shares another
  head's neck. In a fork of two, only the older branch is heard.

  POWER  Of all the ways that the table could vote, it's the number in which
  switching your vote would change the lunch.

  BOTS  Type bot NAME to add a computer player, and dismiss NAME to remove it. A
  bot votes for the dish that its own tastes favor, and sees nobody's secrets. If
  it loses, it makes the graft that raises its power most, or sprouts if none
  would. A bot also plays for anyone who leaves a game, until they rejoin.
  """
