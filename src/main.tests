// These tests run the real main on a simulated network and clock.
import tasks
import server/scenarios { checkpoint, close, send_sigterm, wait, write_bytes }
import ./rigged { likes_a, likes_b }
import ./scenes/helpers {
  receive, seat, seat_bots, send, send_and_listen, sit_down, speeches, start_game, trio,
}

pub fn with_server(scenario: fn()) {
  scenarios.run(main, settings: ["--listen", "127.0.0.1:8090"], scenario)
}

pub fn with_turn_time(time: Str, scenario: fn()) {
  scenarios.run(main, settings: ["--listen", "127.0.0.1:8090", "--turn-time", time], scenario)
}

pub fn with_ten_second_turns(scenario: fn()) { with_turn_time("10s", scenario) }

test "a shutdown tells the players, and doesn't wait for them" with scenarios {
  with_server(() => {
    seat(["ann"])
    since = checkpoint()
    send_sigterm()
    expect since.exit_codes() == [0]
    expect checkpoint().at - since.at < 1000
    expect receive("ann") == "! The server is shutting down.\n"
  })
}

test "a turn time of under a second is refused" with scenarios {
  scenarios.run(main, autostart: false, () => {
    outcome = scenarios.run_command("--listen 127.0.0.1:8090 --turn-time 999ms")
    expect outcome.exit_code == 2 and outcome.stderr.contains("has to be at least 1s")
  })
}

const for_snails =
  "Monday: snails in the shell (crunchy, slimy) over gingerbread hero (spicy, sweet).\n"

const for_hero =
  "Monday: gingerbread hero (spicy, sweet) over snails in the shell (crunchy, slimy).\n"

const for_pomegranates =
  "Tuesday: pomegranates (sour, sweet) over knight in armor (crunchy, smoky).\n"

test "a player's votes are listed a day at a time, for the asker alone" with scenarios {
  with_server(() => {
    rigged.deal_alike(3)
    _ = start_game()
    expect send("ann", "votes bob") == "No votes to show for bob.\n"
    for name in trio { expect receive(name) == "" }

    for line in ["vote a", "vote b"] {
      for name in trio { _ = send(name, line) }
    }

    for name in trio { _ = receive(name) }
    expect send("ann", "votes BOB") == "bob's votes:\n{for_snails}{for_pomegranates}"
    for name in trio { expect receive(name) == "" }
  })
}

test "a player's latest choice is listed, even while their move is due" with scenarios {
  with_server(() => {
    rigged.deal_alike(3)
    _ = start_game()
    for line in ["vote a", "vote b"] { _ = send("bob", line) }
    for name in ["ann", "cy"] { _ = send(name, "vote a") }
    for name in trio { _ = receive(name) }
    for name in ["ann", "bob"] { expect send(name, "votes bob") == "bob's votes:\n{for_hero}" }
    expect receive("ann") == ""
    expect send("bob", "pass").starts_with("bob passes.\n")
  })
}

test "a vote that's still open is only listed for its voter" with scenarios {
  with_server(() => {
    rigged.deal_alike(3)
    _ = start_game()
    _ = send("bob", "vote b")
    _ = receive("ann")
    expect send("ann", "votes bob") == "No votes to show for bob.\n"
    expect send("bob", "votes bob") == "bob's votes:\n{for_hero}"
  })
}

test "a player whose time ran out has no vote listed, and asking buys no time" with scenarios {
  with_ten_second_turns(() => {
    seat(trio)
    start = checkpoint()
    _ = send("ann", "start")
    for name in ["ann", "bob"] { _ = send(name, "vote a") }
    _ = receive("cy")
    wait(6s - 1ms * (checkpoint().at - start.at))
    expect send("cy", "votes cy") == "No votes to show for cy.\n"

    // A read returns 100 ms after its text has arrived.
    count = write_bytes("cy", "", 10s).bytes()
    expect count.contains("(3 for a, 0 for b)") and count.contains("== Tuesday")
    expect 10_000 <= checkpoint().at - start.at - 100 <= 11_000
    expect send("cy", "votes cy") == "cy's votes:\nMonday: no vote.\n"
  })
}

test "a bot's vote is listed like anyone's, in its own seat or standing in" with scenarios {
  with_server(() => {
    seat(["ann"])
    rejoin = sit_down("bob")
    seat_bots(["rex"])
    rigged.deal([likes_a, likes_b, likes_b])
    _ = send("ann", "start")
    _ = send("bob", "leave")
    expect send("ann", "vote b").contains("== Tuesday")
    for name in ["bob", "rex"] {
      expect send("ann", "votes {name}") == "{name}'s votes:\n{for_hero}"
    }

    _ = send("bob", rejoin)
    expect send("bob", "votes bob") == "bob's votes:\n{for_hero}"
  })
}

test "votes needs one name, a seat, a game and a player at that table, in that order"
    with scenarios {
  with_server(() => {
    seat(["zed", "dee", "eve"], "cave")
    _ = send("zed", "start")
    expect send("ann", "help").contains("\nvotes NAME ")
    for line in ["votes", "votes bob cy"] { expect send("ann", line) == "! Type votes NAME.\n" }
    expect send("ann", "votes bob") == "! Sit down first: join NAME.\n"
    seat(trio)
    expect send("ann", "votes zed") == "! The game hasn't started.\n"
    _ = send("ann", "start")
    for name in ["zed", "bo", "(bot)", "seventeenletters0"] {
      expect send("ann", "votes {name}") == "! Nobody at this table has that name.\n"
    }
  })
}

test "each game starts with no votes to show" with scenarios {
  with_server(() => {
    _ = start_game()
    for _ in 0..7 {
      for name in trio { _ = send(name, "vote b") }
    }

    expect receive("ann").contains("== The bill ==")
    expect send("ann", "votes bob") == "! The game hasn't started.\n"
    _ = send("ann", "start")
    expect send("ann", "votes bob") == "No votes to show for bob.\n"
  })
}

test "a player who asks as the last votes arrive only reads one after the count" with scenarios {
  lines = [("bob", "vote b"), ("ann", "votes bob"), ("cy", "vote a")]
  with_server(() => {
    rigged.deal_alike(3)
    _ = start_game()
    _ = send("ann", "vote a")
    replies =
      simulate(only: [], () => tasks.map(lines, ((name, line)) => send(name, line) + receive(name)))
    (earlier, some(later)) = replies[1].cut_text("-- The count --") else panic("there was no count")
    expect not earlier.contains("bob's votes:")
    expect earlier.contains("No votes to show for bob.")
      != later.contains("bob's votes:\n{for_hero}")
  })
}

// Sends the lines all at once, and closes the connection after `delay` without reading.
fn send_and_close(connection: Str, lines: Str, delay: Duration = 0s) {
  _ = send_and_listen(connection, lines, 0s)
  wait(delay)
  close(connection)
}

test "a vote and a quit that wait behind slowed talk outlast a close" with scenarios {
  (count, size, delay) = each((6, 1000, 0s), (60, 2, 1s))
  with_ten_second_turns(() => {
    rigged.deal_alike(3)
    _ = start_game()
    _ = send("bob", "vote b")
    _ = send("cy", "vote a")
    _ = receive("bob")
    send_and_close("ann", "{speeches(count, size)}vote b\nquit\n", delay)
    wait(4s)
    for name in ["bob", "cy"] {
      news = receive(name)
      expect news.starts_with("{"<ann> {"x".repeat(size)}\n".repeat(count)}ann has voted.\n")
      expect news.cut_text("(1 for a, 2 for b)").1?.contains("\nann leaves.\n") == true
      expect not news.contains("cut off")
    }

    expect send("bob", "votes ann") == "ann's votes:\n{for_hero}"
  })
}

test "a player is only cut off after their last whole line" with scenarios {
  with_ten_second_turns(() => {
    rigged.deal_alike(3)
    rejoin = start_game().ann
    send_and_close("ann", "{speeches(6)}vote b\nvote a")
    wait(2s)
    talk = "<ann> {"x".repeat(1000)}\n".repeat(6)
    for name in ["bob", "cy"] {
      expect receive(name) == "{talk}ann has voted. Waiting for bob, cy to vote.\nann is cut off.\n"
    }

    expect send("ann", rejoin).contains("You've voted b.")
  })
}

// Some lines to send. Long talk runs out of airtime, and many short lines outrun the pace.
type Burst = rant(u8) | chatter(u8) | blanks(u8) | vote_a | vote_b | pass | rules | leave | quit
type Backlog = List<Burst> where it.size <= 6

fn Burst.lines(self) -> Text {
  match self {
    :rant(count) => speeches(count % 9)
    :chatter(count) => speeches(count % 40, 2)
    :blanks(count) => "\n".repeat(count % 40)
    :vote_a => "vote a\n"
    :vote_b => "vote b\n"
    :pass => "pass\n"
    :rules => "rules\n"
    :leave => "leave\n"
    :quit => "quit\n"
  }
}

test "whenever a player closes, the table reads what it would have if they'd waited for the replies" (
  backlog: Backlog,
  delay: u8,
  is_rejoining: Bool,
  has_half_line: Bool,
) with scenarios {
  lines = backlog.map(burst => burst.lines()).join("")
  with_server(() => {
    news = ["patient", "hasty"].map(table_name => {
      rigged.deal([likes_a, likes_b, likes_b])
      rejoin = start_game(table_name).ann
      for name in ["bob", "cy"] { _ = send(name, "vote b") }
      (connection, opening) = if is_rejoining { ("phone", "{rejoin}\n") } else { ("ann", "") }

      if table_name == "patient" {
        _ = send_and_listen(connection, opening + lines, 30s)
        close(connection)
      } else {
        ending = if has_half_line { "vote a" } else { "" }
        send_and_close(connection, opening + lines + ending, 10ms * delay)
        wait(30s)
      }

      heard = send_and_listen("bob", "", 1s)

      // The next table's players need new connections of the same names.
      for name in trio.filter(name => name != connection) { close(name) }
      heard
    })

    expect news[1] == news[0]
  })
}

test "a closed connection's lines keep the usual pace, until a rejoin drops them" with scenarios {
  with_server(() => {
    rejoin = start_game().ann
    since = checkpoint()
    send_and_close("ann", "{speeches(80, 2)}vote b\n")
    heard = send_and_listen("bob", "", 2s).count("<ann> xx\n")
    due = 30 + (checkpoint().at - since.at) / 100
    expect due - 1 <= heard <= due
    _ = send("phone", rejoin)
    wait(5s)
    expect receive("bob").ends_with("ann is back.\n")
    expect send("phone", "look").ends_with("Type vote a or vote b.\n")
  })
}

test "64 KB of lines outlast a close, even if they arrive while an earlier line is being slowed"
    with scenarios {
  with_server(() => {
    _ = start_game()
    _ = send_and_listen("ann", speeches(8), 0s)
    send_and_close("ann", "{speeches(56)}vote b\n")
    news = send_and_listen("bob", "", 10s)
    expect news.count("x\n") == 64 and news.contains("ann has voted.")
  })
}
