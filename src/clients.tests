// Stands in for the connections and the timekeeper, in tests that use the hall with no network.
import shared_state
import ./command { parse }
import ./hall { SharedHall }
import ./party { ClientId }
import ./referee { lines_of }

// The new client has already read its welcome.
pub fn connect() -> ClientId {
  client = shared_state.change(SharedHall, (hall, tx) => hall.connect(edit tx))
  _ = receive(client)
  client
}

pub fn disconnect(client: ClientId) {
  shared_state.change(SharedHall, (hall, tx) => hall.disconnect(edit tx, client))
}

// This uses no airtime, and fails with the Refusal if there is one.
pub fn send(client: ClientId, line: Str) {
  shared_state.change(SharedHall, (hall, tx) => hall.run(edit tx, client, parse(line)))
}

pub fn receive(client: ClientId) -> Text {
  shared_state.change(SharedHall, (hall, _) => hall.take_outbox(client)).text
}

pub fn receive_lines(client: ClientId) -> List<Text> { lines_of(receive(client)) }

pub fn overdue_tables() -> List<Text> {
  now = Clock.monotonic()
  shared_state.read(SharedHall, hall => hall.overdue_tables(now))
}

pub fn keep_time(table_name: Str) {
  shared_state.change(SharedHall, (hall, tx) => hall.keep_time(edit tx, table_name))
}
