// The steps that scenes on several subjects share.
import server/scenarios { write_bytes, write_bytes_until }
import ../replies { rejoin_in, token_of }

// Sends a line on the named connection, which stays open, and returns what arrives.
pub fn send(connection: Str, line: Str) -> Text {
  write_bytes(connection, "{line}\n", 1s).bytes().utf8_lossy()
}

pub fn receive(connection: Str) -> Text { write_bytes(connection, "", 200ms).bytes().utf8_lossy() }

// Reads without a pause until `time` is up, or the connection is closed.
pub fn send_and_listen(connection: Str, lines: Str, time: Duration) -> Text {
  write_bytes_until(connection, lines, time, _ => false).bytes().utf8_lossy()
}

pub fn speeches(count: Size, size: Size = 1000) -> Text { "say {"x".repeat(size)}\n".repeat(count) }

// Seats a player on a connection of the same name, and returns their command to rejoin.
pub fn sit_down(name: Str, table_name: Str = "lunch") -> Text {
  reply = send(name, "join {name} {table_name}")
  expect reply.contains("{name} sits down.")
  rejoin_in(reply)
}

// Seats each player, and reads all that they've been sent.
pub fn seat(names: [Str], table_name: Str = "lunch") {
  for name in names { _ = sit_down(name, table_name) }
  for name in names { _ = receive(name) }
}

pub const six_bots = ["rex", "tib", "una", "vic", "wes", "yul"]

pub fn seat_bots(names: [Str]) {
  for name in names {
    expect send("ann", "bot {name}").contains("{name} sits down.")
  }
}

pub const trio = ["ann", "bob", "cy"]

// Each player's command to rejoin.
pub data Rejoins { ann: Text, bob: Text, cy: Text }

// Starts a game of the trio, and reads all that they've been sent. The deal is random, unless the
// test has just rigged it.
pub fn start_game(table_name: Str = "lunch") -> Rejoins {
  rejoins = trio.map(name => sit_down(name, table_name))
  opening = send("ann", "start")
  expect opening.contains("== Monday, lunch 1 of 7 ==")
  news = opening + trio.map(name => receive(name)).join("")
  for rejoin in rejoins { expect not news.contains(token_of(rejoin)) }
  Rejoins { ann: rejoins[0], bob: rejoins[1], cy: rejoins[2] }
}

// Returns the label of the player's oldest head.
pub fn head_of(name: Str) -> Text {
  board = send(name, "look")
  ["h1", "h2", "h3"].first_where(head => board.contains("{head} {name}")) else panic("no head")
}

// Has ann lose the vote, and returns the label of her head.
pub fn outvote_ann() -> Text {
  head = head_of("ann")
  _ = send("bob", "vote a")
  _ = send("cy", "vote a")
  reply = send("ann", "vote b")
  expect reply.contains("(2 for a, 1 for b)") and reply.contains("Your move:")
  expect reply.contains("{head} ann")
  head
}
