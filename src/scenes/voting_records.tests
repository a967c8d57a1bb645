// Looking up how a player has voted, with `votes`.
import tasks
import server/scenarios { checkpoint, wait, write_bytes }
import ../main { with_server, with_ten_second_turns }
import ../rigged { likes_a, likes_b }
import ./helpers { receive, seat, seat_bots, send, sit_down, start_game, trio }

const for_snails =
  "Monday: snails in the shell (crunchy, slimy) over gingerbread hero (spicy, sweet).\n"

pub const for_hero =
  "Monday: gingerbread hero (spicy, sweet) over snails in the shell (crunchy, slimy).\n"

const for_pomegranates =
  "Tuesday: pomegranates (sour, sweet) over knight in armor (crunchy, smoky).\n"

test "a player's votes are listed a day at a time, for the asker alone" with scenarios {
  with_server(() => {
    rigged.deal_alike(3)
    _ = start_game()
    expect send("ann", "votes bob") == "No votes to show for bob.\n"
    for name in trio { expect receive(name) == "" }

    for line in ["vote a", "vote b"] {
      for name in trio { _ = send(name, line) }
    }

    for name in trio { _ = receive(name) }
    expect send("ann", "votes BOB") == "bob's votes:\n{for_snails}{for_pomegranates}"
    for name in trio { expect receive(name) == "" }
  })
}

test "a player's latest choice is listed, even while their move is due" with scenarios {
  with_server(() => {
    rigged.deal_alike(3)
    _ = start_game()
    for line in ["vote a", "vote b"] { _ = send("bob", line) }
    for name in ["ann", "cy"] { _ = send(name, "vote a") }
    for name in trio { _ = receive(name) }
    for name in ["ann", "bob"] { expect send(name, "votes bob") == "bob's votes:\n{for_hero}" }
    expect receive("ann") == ""
    expect send("bob", "pass").starts_with("bob passes.\n")
  })
}

test "a vote that's still open is only listed for its voter" with scenarios {
  with_server(() => {
    rigged.deal_alike(3)
    _ = start_game()
    _ = send("bob", "vote b")
    _ = receive("ann")
    expect send("ann", "votes bob") == "No votes to show for bob.\n"
    expect send("bob", "votes bob") == "bob's votes:\n{for_hero}"
  })
}

test "a player who asks as the last votes arrive only reads one after the count" with scenarios {
  lines = [("bob", "vote b"), ("ann", "votes bob"), ("cy", "vote a")]
  with_server(() => {
    rigged.deal_alike(3)
    _ = start_game()
    _ = send("ann", "vote a")
    replies =
      simulate(only: [], () => tasks.map(lines, ((name, line)) => send(name, line) + receive(name)))
    (earlier, some(later)) = replies[1].cut_text("-- The count --") else panic("there was no count")
    expect not earlier.contains("bob's votes:")
    expect earlier.contains("No votes to show for bob.")
      != later.contains("bob's votes:\n{for_hero}")
  })
}

test "a player whose time ran out has no vote listed, and asking buys no time" with scenarios {
  with_ten_second_turns(() => {
    seat(trio)
    start = checkpoint()
    _ = send("ann", "start")
    for name in ["ann", "bob"] { _ = send(name, "vote a") }
    _ = receive("cy")
    wait(6s - 1ms * (checkpoint().at - start.at))
    expect send("cy", "votes cy") == "No votes to show for cy.\n"

    // A read returns 100 ms after its text has arrived.
    count = write_bytes("cy", "", 10s).bytes()
    expect count.contains("(3 for a, 0 for b)") and count.contains("== Tuesday")
    expect 10_000 <= checkpoint().at - start.at - 100 <= 11_000
    expect send("cy", "votes cy") == "cy's votes:\nMonday: no vote.\n"
  })
}

test "a bot's vote is listed like anyone's, in its own seat or standing in" with scenarios {
  with_server(() => {
    seat(["ann"])
    rejoin = sit_down("bob")
    seat_bots(["rex"])
    rigged.deal([likes_a, likes_b, likes_b])
    _ = send("ann", "start")
    _ = send("bob", "leave")
    expect send("ann", "vote b").contains("== Tuesday")
    for name in ["bob", "rex"] {
      expect send("ann", "votes {name}") == "{name}'s votes:\n{for_hero}"
    }

    _ = send("bob", rejoin)
    expect send("bob", "votes bob") == "bob's votes:\n{for_hero}"
  })
}

test "each game starts with no votes to show" with scenarios {
  with_server(() => {
    _ = start_game()
    for _ in 0..7 {
      for name in trio { _ = send(name, "vote b") }
    }

    expect receive("ann").contains("== The bill ==")
    expect send("ann", "votes bob") == "! The game hasn't started.\n"
    _ = send("ann", "start")
    expect send("ann", "votes bob") == "No votes to show for bob.\n"
  })
}

test "votes needs one name, a seat, a game and a player at that table, in that order"
    with scenarios {
  with_server(() => {
    seat(["zed", "dee", "eve"], "cave")
    _ = send("zed", "start")
    expect send("ann", "help").contains("\nvotes NAME ")
    for line in ["votes", "votes bob cy"] { expect send("ann", line) == "! Type votes NAME.\n" }
    expect send("ann", "votes bob") == "! Sit down first: join NAME.\n"
    seat(trio)
    expect send("ann", "votes zed") == "! The game hasn't started.\n"
    _ = send("ann", "start")
    for name in ["zed", "bo", "(bot)", "seventeenletters0"] {
      expect send("ann", "votes {name}") == "! Nobody at this table has that name.\n"
    }
  })
}
