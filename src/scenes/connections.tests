// What a connection may send, and what ends it.
import server/scenarios { close, wait, write_bytes }
import ../main { with_server }
import ./helpers { receive, seat, send }

test "a mistake is explained, and the connection stays open" with scenarios {
  with_server(() => {
    expect receive("ann").starts_with("THE HYDRA ORDERS LUNCH\n")
    expect send("ann", "look") == "! Sit down first: join NAME.\n"
    expect send("ann", "jion ann") == "! That isn't a command. Type help for the list.\n"
    expect send("ann", "help").starts_with("join NAME")
    seat(["ann"])
    expect send("ann", "join ann cave") == "! You're already at a table.\n"
  })
}

test "anyone can read the rules and quit, seated or not" with scenarios {
  is_seated = each(false, true)
  with_server(() => {
    if is_seated { seat(["ann"]) }
    expect send("ann", "rules").contains("VOTING  Everyone secretly picks")
    reply = write_bytes("ann", "quit\n", 1s)
    expect reply.bytes() == "Goodbye.\n" and reply.is_closed()
  })
}

test "a line that's too long ends the connection" with scenarios {
  with_server(() => {
    seat(["ann"])
    expect send("ann", "say {"x".repeat(1020)}") == "<ann> {"x".repeat(1020)}\n"
    reply = write_bytes("ann", "say {"x".repeat(1021)}\n", 1s)
    expect reply.bytes() == "! That line is too long.\n" and reply.is_closed()
  })
}

test "a web page's request isn't carried out, even if it closes at once" with scenarios {
  with_server(() => {
    seat(["bob"])
    _ = write_bytes("page", "POST / HTTP/1.1\r\nHost: x\r\n\r\njoin page\n", 0s)
    close("page")
    expect receive("bob") == ""
  })
}

test "only a seated player may stay silent" with scenarios {
  with_server(() => {
    seat(["ann"])
    _ = send("lurker", "help")
    wait(298s)
    expect receive("lurker") == ""
    wait(3s)
    expect receive("lurker") == "! You were silent for too long.\n"
    expect send("ann", "look") == "At the table: ann.\n"
  })
}

test "even a seated player has only five minutes to finish a line" with scenarios {
  with_server(() => {
    seat(["ann", "bob"])
    _ = write_bytes("ann", "say I was about to", 200ms)
    wait(298s)
    expect receive("bob") == ""
    wait(3s)
    expect receive("bob") == "ann leaves.\n"
  })
}

test "the others' talk buys a player no more time to finish a line" with scenarios {
  with_server(() => {
    seat(["ann", "bob"])
    _ = write_bytes("ann", "say I was about to", 200ms)
    for _ in 0..4 {
      wait(1m)
      expect send("bob", "say Yes?") == "<bob> Yes?\n"
    }

    wait(1m)
    expect receive("bob") == "ann leaves.\n"
  })
}
