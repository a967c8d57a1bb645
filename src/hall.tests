import ./command { parse }

with SharedHall = new(2m)

fn connect() -> ClientId {
  shared_state.change(SharedHall, (hall, tx) => hall.connect(edit tx))
}

fn send(client: ClientId, line: Str) {
  shared_state.change(SharedHall, (hall, tx) => hall.run(edit tx, client, parse(line)))
}

fn receive(client: ClientId) -> Text {
  shared_state.change(SharedHall, (hall, _) => hall.take_outbox(client)).text
}

fn start_game(table_name: Str) -> List<ClientId> {
  clients = List.filled_by(3, _ => connect())
  for number, client in clients { send(client, "join p{number} {table_name}") }
  send(clients[0], "start")
  clients
}

test "a table that moves on just after it's found overdue keeps its new turn" {
  clients = start_game("lunch")
  _ = tasks.sleep(2m)
  now = Clock.monotonic()
  expect shared_state.read(SharedHall, hall => hall.overdue_tables(now)) == ["lunch"]

  for client in clients { send(client, "vote a") }
  _ = receive(clients[0])
  shared_state.change(SharedHall, (hall, tx) => hall.call_time(edit tx, "lunch"))
  expect receive(clients[0]) == ""
}

test "nothing is kept of a connection or a table that has closed" {
  for client in start_game("cave") + [connect()] {
    for _ in 0..2 {
      shared_state.change(SharedHall, (hall, tx) => hall.disconnect(edit tx, client))
    }
  }

  _ = tasks.sleep(2m)
  shared_state.change(SharedHall, (hall, tx) => hall.call_time(edit tx, "cave"))
  expect shared_state.read(SharedHall, hall => hall.clients.size() + hall.parties.size()) == 0
}

test "a client may fall 64 KB behind, and no further" {
  client = connect()
  send(client, "join ann")
  _ = receive(client)
  speech = "x".repeat(1024 - "<ann> \n".size)
  for _ in 0..66 { send(client, "say {speech}") }
  expect receive(client) == "{"<ann> {speech}\n".repeat(64)}! You fell too far behind.\n"
}
