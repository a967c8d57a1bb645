import ./clients { connect, disconnect, keep_time, overdue_tables, receive, send }
import ./replies { rejoin_in }

with SharedHall = new(2m)

fn start_game(table_name: Str) -> List<ClientId> {
  clients = List.filled_by(3, _ => connect())
  for number, client in clients { send(client, "join p{number} {table_name}") }
  send(clients[0], "start")
  clients
}

test "a table that moves on just after it's found overdue keeps its new turn" {
  clients = start_game("lunch")
  _ = tasks.sleep(2m)
  expect overdue_tables() == ["lunch"]

  for client in clients { send(client, "vote a") }
  _ = receive(clients[0])
  keep_time("lunch")
  expect receive(clients[0]) == ""
}

test "nothing is kept of a connection or a table that has closed" {
  for client in start_game("cave") + [connect()] {
    for _ in 0..2 { disconnect(client) }
  }

  _ = tasks.sleep(2m)
  keep_time("cave")
  expect shared_state.read(SharedHall, hall => hall.clients.size() + hall.parties.size()) == 0
  expect shared_state.read(SharedHall, hall => hall.unattended.is_empty())
}

test "a client may fall 64 KB behind, and no further" {
  client = connect()
  send(client, "join ann")
  _ = receive(client)
  speech = "x".repeat(1024 - "<ann> \n".size)
  for _ in 0..66 { send(client, "say {speech}") }
  expect receive(client) == "{"<ann> {speech}\n".repeat(64)}! You fell too far behind.\n"
}

// Starts a game and cuts off all its players, except that the last one may leave or quit instead.
// Returns a command that rejoins it.
fn abandon(table_name: Str, last_line: Str = "") -> Text {
  clients = start_game(table_name)
  rejoin = rejoin_in(receive(clients[0]))
  for client in clients[..2] { disconnect(client) }
  send(clients[2], last_line)
  disconnect(clients[2])
  rejoin
}

// Cuts off the only person in a game with bots.
fn abandon_to_bots(table_name: Str) {
  client = connect()
  for line in ["join ann {table_name}", "bot rex", "bot tib", "start"] { send(client, line) }
  disconnect(client)
}

fn is_open(table_name: Str) -> Bool {
  shared_state.read(SharedHall, hall => hall.parties.has(table_name))
}

test "a thousand tables are kept with nobody connected, and one more closes at once" {
  set_time_limit(120s)
  rejoins = List.filled_by(1000, number => abandon("t{number}"))
  for last_line in ["", "leave", "quit"] {
    expect send(connect(), abandon("extra", last_line)) fails :bad_token
  }

  abandon_to_bots("extra")
  expect not is_open("extra")

  // A table with someone connected doesn't count, so a rejoin makes room.
  visitor = connect()
  send(visitor, rejoins[0])
  _ = tasks.sleep(1s)
  _ = abandon("late", "leave")
  disconnect(visitor)
  expect is_open("late") and not is_open("t0")

  // A table that's kept isn't counted again as its clock runs, and makes room when it closes.
  _ = tasks.sleep(2m - 1s)
  for table_name in ["late", "t1"] { keep_time(table_name) }

  for table_name in ["next", "extra"] { _ = abandon(table_name) }
  expect is_open("late") and not is_open("t1") and is_open("next") and not is_open("extra")
  for number in 2..1000 { expect is_open("t{number}") }
}

// Plays a week to its bill, and has everyone go. Returns a command that rejoins it.
fn dine(table_name: Str) -> Text {
  clients = start_game(table_name)
  rejoin = rejoin_in(receive(clients[0]))
  play_week(clients)
  for client in clients { disconnect(client) }
  rejoin
}

fn play_week(clients: [ClientId]) {
  for _ in 0..7 {
    for client in clients { send(client, "vote a") }
  }
}

fn shows_bill(rejoin: Str) -> Bool {
  client = connect()
  send(client, rejoin) catch :bad_token { return false }
  receive(client).contains("That game is over.\n== The bill ==")
}

test "the bills of the last thousand games are kept" {
  set_time_limit(120s)
  missed = dine("lunch")

  // These players' first bill is dropped along the way, but not their second.
  regulars = start_game("cave")
  regular = rejoin_in(receive(regulars[0]))
  play_week(regulars)
  send(regulars[0], "start")
  play_week(regulars)

  _ = abandon("unfinished", "leave")
  for _ in 0..997 { _ = dine("lunch") }
  expect shows_bill(missed)
  _ = dine("lunch")
  expect not shows_bill(missed)
  _ = dine("lunch")
  expect shows_bill(regular)

  // A seat outlasts its bill.
  _ = dine("lunch")
  expect not shows_bill(regular)
  expect receive(regulars[1]).ends_with("p0 is back.\np0 is back.\n")
}
