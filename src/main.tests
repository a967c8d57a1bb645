// These tests run the real main on a simulated network and clock.
import tasks
import server/scenarios { checkpoint, close, send_sigterm, wait, write_bytes }

fn with_server(scenario: fn()) {
  scenarios.run(main, settings: ["--listen", "127.0.0.1:8090"], scenario)
}

// Sends a line on the named connection, which stays open, and returns what arrives.
fn send(connection: Str, line: Str) -> Text {
  write_bytes(connection, "{line}\n", 1s).bytes().utf8_lossy()
}

fn receive(connection: Str) -> Text { write_bytes(connection, "", 200ms).bytes().utf8_lossy() }

// Seats each player on a connection of the same name, and reads all that they've been sent.
fn seat(names: [Str], table_name: Str = "lunch") {
  for name in names {
    expect send(name, "join {name} {table_name}").contains("{name} sits down.")
  }

  for name in names { _ = receive(name) }
}

test "players hear their own table and no other" with scenarios {
  with_server(() => {
    seat(["ann", "bob"])
    seat(["cy"], "cave")
    expect send("ann", "say Soup?\r") == "<ann> Soup?\n"
    expect receive("bob") == "<ann> Soup?\n"
    expect send("cy", "look") == "At the table: cy.\n"
  })
}

test "a mistake is explained, and the connection stays open" with scenarios {
  with_server(() => {
    expect receive("ann").starts_with("THE HYDRA ORDERS LUNCH\n")
    expect send("ann", "look") == "! Sit down first: join NAME.\n"
    expect send("ann", "jion ann") == "! That isn't a command. Type help for the list.\n"
    expect send("ann", "help").starts_with("join NAME")
    seat(["ann"])
    expect send("ann", "join ann cave") == "! You're already at a table.\n"
  })
}

test "leaving, quitting and hanging up each free the name" with scenarios {
  way = each("leave", "quit", "hang up")
  with_server(() => {
    seat(["ann", "bob"])
    if way == "hang up" { close("ann") } else { _ = send("ann", way) }
    expect receive("bob") == "ann leaves.\n"
    expect send("other", "join ann").contains("At the table: bob, ann.")
  })
}

test "of players who ask for a name at once, one gets it" with scenarios {
  with_server(() => {
    replies = simulate(only: [], () => tasks.map_index(3, i => send("client{i}", "join ann")))
    expect replies.count(reply => reply.contains("ann sits down.")) == 1
    expect replies.count(reply => reply.contains("has that name")) == 2
  })
}

test "of players who ask for the seventh seat at once, one gets it" with scenarios {
  with_server(() => {
    seat(["a", "b", "c", "d", "e", "f"])
    replies = simulate(only: [], () => tasks.map_index(2, i => send("late{i}", "join late{i}")))
    expect replies.count(reply => reply.contains("sits down.")) == 1
    expect replies.count(reply => reply.contains("has seven players")) == 1
  })
}

test "a line that's too long ends the connection" with scenarios {
  with_server(() => {
    seat(["ann"])
    expect send("ann", "say {"x".repeat(1020)}") == "<ann> {"x".repeat(1020)}\n"
    reply = write_bytes("ann", "say {"x".repeat(1021)}\n", 1s)
    expect reply.bytes() == "! That line is too long.\n" and reply.is_closed()
  })
}

test "only a seated player may stay silent" with scenarios {
  with_server(() => {
    seat(["ann"])
    _ = send("lurker", "help")
    wait(301s)
    expect receive("lurker") == "! You were silent for too long.\n"
    expect send("ann", "look") == "At the table: ann.\n"
  })
}

test "a shutdown tells the players, and doesn't wait for them" with scenarios {
  with_server(() => {
    seat(["ann"])
    since = checkpoint()
    send_sigterm()
    expect since.exit_codes() == [0]
    expect checkpoint().at - since.at < 1000
    expect receive("ann") == "! The server is shutting down.\n"
  })
}
