// These tests run the real main on a simulated network and clock.
import tasks
import server/scenarios { checkpoint, close, send_sigterm, wait, write_bytes, write_bytes_until }
import ./rigged { likes_a, likes_b }
import ./scenes/helpers {
  receive, seat, seat_bots, send, send_and_listen, sit_down, six_bots, speeches, start_game, trio,
}

pub fn with_server(scenario: fn()) {
  scenarios.run(main, settings: ["--listen", "127.0.0.1:8090"], scenario)
}

pub fn with_turn_time(time: Str, scenario: fn()) {
  scenarios.run(main, settings: ["--listen", "127.0.0.1:8090", "--turn-time", time], scenario)
}

pub fn with_ten_second_turns(scenario: fn()) { with_turn_time("10s", scenario) }

test "a shutdown tells the players, and doesn't wait for them" with scenarios {
  with_server(() => {
    seat(["ann"])
    since = checkpoint()
    send_sigterm()
    expect since.exit_codes() == [0]
    expect checkpoint().at - since.at < 1000
    expect receive("ann") == "! The server is shutting down.\n"
  })
}

test "a turn time of under a second is refused" with scenarios {
  scenarios.run(main, autostart: false, () => {
    outcome = scenarios.run_command("--listen 127.0.0.1:8090 --turn-time 999ms")
    expect outcome.exit_code == 2 and outcome.stderr.contains("has to be at least 1s")
  })
}

test "a flood of talk is slowed, and none of it is lost" with scenarios {
  with_server(() => {
    seat(["ann", "bob"])
    since = checkpoint()
    echo = write_bytes_until(
      "ann",
      "say hi\n".repeat(80),
      10s,
      reply => reply.bytes() == "<ann> hi\n".repeat(80),
    )
    expect not echo.is_closed() and 4900 <= checkpoint().at - since.at < 6000
    expect receive("bob") == "<ann> hi\n".repeat(80)
  })
}

test "a player who stops reading is dropped, and delays nobody" with scenarios {
  with_server(() => {
    seat(["ann", "bob"])
    speech = "x".repeat(1000)
    for _ in 0..200 { expect send("ann", "say {speech}") == "<ann> {speech}\n" }
    expect receive("bob").ends_with("! You fell too far behind.\n")
    expect receive("ann") == "bob leaves.\n"
  })
}

test "a player can't flood a rival off the table by rejoining for new bursts" with scenarios {
  with_server(() => {
    rejoin = start_game().ann
    _ = tasks.map_index(6, i => {
      wait(50ms * i)
      send_and_listen("phone{i}", "{rejoin}\n{speeches(29)}", 200ms)
    })

    heard = send("bob", "vote a")
    expect not heard.last_bytes(40).contains("too far behind") and heard.contains("Your vote is a:")
  })
}

test "a player who's being slowed isn't dropped when three rivals talk at once" with scenarios {
  names = ["ann", "bob", "cy", "dee"]
  with_server(() => {
    seat(names)
    heard = tasks.map(names, name => {
      if name != "ann" { wait(150ms) }
      send_and_listen(name, if name == "ann" { "look\n".repeat(40) } else { speeches(29) }, 5s)
    })

    for text in heard { expect text.count("x\n") == 3 * 29 }
  })
}

// A rival talks on the connection that they have, on a new one, or as a newcomer who then leaves.
// Or they have a bot come and go.
type Entrance = stay | rejoin | drop_in | bot
type Rival = Int where 0 <= it < 6
type Rant { rival: Rival, entrance: Entrance, start_ms: u8, is_terse: Bool }
type Uproar = List<Rant> where it.size <= 16

fn Rant.deliver(self, number: Int, rejoins: [Text]) {
  rival = @rival % rejoins.size
  words = speeches(28, if @is_terse { 1 } else { 1020 })
  wait(1ms * @start_ms)
  _ = match @entrance {
    :stay => send_and_listen("rival{rival}", words, 0s)
    :rejoin => send_and_listen("new{number}", "{rejoins[rival]}\n{words}", 0s)
    :drop_in => send_and_listen("new{number}", "join new{number}\n{words}leave\n", 0s)
    :bot => {
      name = "{number}".pad_end(16, 'x')
      send_and_listen("rival{rival}", "bot {name}\ndismiss {name}\n".repeat(14), 0s)
    }
  }
}

test "whatever rivals do, a player is sent at most 32 KB at once, and then 64 KB a second" (
  last_rival: Rival,
  is_playing: Bool,
  uproar: Uproar,
  ticks: u8,
) with scenarios {
  with_server(() => {
    rejoins = List.filled_by(last_rival + 1, rival => sit_down("rival{rival}"))
    seat(["ann"])
    if is_playing { _ = send("ann", "start") }

    time = 4ms * ticks
    (heard, _) = tasks.all(
      () => send_and_listen("ann", "", time),
      () => tasks.map_index(uproar.size, at => uproar[at].deliver(at, rejoins)),
    )
    expect heard.size <= (32 << 10) + 64 * time.ms()
    expect send("ann", "say Still here.").contains("<ann> Still here.\n")
  })
}

test "a bot sits down with no token, and anyone at its table may dismiss it" with scenarios {
  hint = "Type bot NAME to add a computer player.\n"
  with_server(() => {
    expect send("ann", "join ann").ends_with("\nA game needs 2 more players. {hint}")
    expect send("ann", "bot Rex")
      == "rex sits down. At the table: ann, rex (bot).\nA game needs 1 more player. {hint}"
    seat(["bob"])
    _ = receive("ann")
    expect send("bob", "dismiss rex") == "rex leaves.\n" and receive("ann") == "rex leaves.\n"
    expect send("ann", "look") == "At the table: ann, bob.\n"
  })
}

test "bots are refused as people are, and only a bot can be dismissed" with scenarios {
  with_server(() => {
    for line in ["bot rex", "dismiss rex"] {
      expect send("ann", line).ends_with("! Sit down first: join NAME.\n")
    }

    seat(["ann"])
    seat_bots(six_bots[..1])
    _ = receive("dee")
    for reply in [send("ann", "bot ann"), send("ann", "bot rex"), send("dee", "join rex")] {
      expect reply == "! Someone at that table has that name.\n"
    }

    for name in ["ann", "zed", "(bot)"] {
      expect send("ann", "dismiss {name}") == "! No bot at this table has that name.\n"
    }

    for word in ["bot", "dismiss"] { expect send("ann", word) == "! Type {word} NAME.\n" }
    seat_bots(six_bots[1..])
    for reply in [send("ann", "bot zed"), send("dee", "join dee")] {
      expect reply == "! That table has seven players. Try another: join NAME TABLE.\n"
    }

    _ = send("ann", "start")
    for line in ["bot zed", "dismiss rex", "dismiss zed"] {
      expect send("ann", line) == "! The game has already started.\n"
    }
  })
}

test "of bots and a person who ask for the seventh seat at once, one gets it" with scenarios {
  requests = [("ann", "bot zed"), ("bob", "bot zoe"), ("dee", "join dee")]
  with_server(() => {
    seat(["ann", "bob"])
    seat_bots(six_bots[..4])
    replies = simulate(only: [], () => tasks.map(requests, ((name, line)) => send(name, line)))
    expect replies.count(reply => reply.contains("has seven players")) == 2
  })
}

test "bots don't keep a table open before a game" with scenarios {
  way = each("leave", "quit", "hang up")
  with_server(() => {
    rejoin = sit_down("ann")
    seat_bots(six_bots)
    if way != "hang up" { _ = send("ann", way) }
    close("ann")
    expect send("dee", "join dee").contains("dee sits down. At the table: dee.\n")
    expect send("ann", rejoin).ends_with("is kept for that token.\n")
  })
}

test "six bots play a week and stay for another, but not once their person has left"
    with scenarios {
  with_server(() => {
    rejoin = sit_down("ann")
    seat_bots(six_bots)
    var week = send("ann", "start")
    for _ in 0..7 {
      week.add(send("ann", "vote a"))
      if week.ends_with("or pass.\n") { week.add(send("ann", "pass")) }
    }

    totals = week.cut_text("\nTotal").1 else panic("there was no bill")
    expect totals.lines()[0].words().count() == 7
    expect not week.contains("Waiting for") and not week.contains("(bot)")
    expect send("ann", "look").count(" (bot)") == 6

    monday = send("ann", "start")
    expect monday.contains(" ann\n") and six_bots.all(name => monday.contains(" {name}\n"))
    close("ann")
    wait(2s)
    reply = send("ann", rejoin)
    expect reply.contains("Monday's menu:") and reply.ends_with("Type vote a or vote b.\n")

    expect send("ann", "leave") == "ann leaves.\n"
    expect send("ann", rejoin).ends_with("is kept for that token.\n")
    expect send("dee", "join dee").contains("dee sits down. At the table: dee.\n")
  })
}

test "bots vote by their tastes at the count, and are never waited for" with scenarios {
  with_server(() => {
    seat(["host"])
    _ = send("host", "bot rex")
    seat(["ann"])
    _ = send("host", "leave")
    seat_bots(["tib"])

    // Monday's dishes are worth 3 and 6 to rex, and 5 and 5 to tib.
    rigged.deal([
      [:crunchy, :spicy, :smoky, :slimy, :sour, :sweet],
      likes_b,
      [:crunchy, :spicy, :smoky, :sour, :sweet, :slimy],
    ])
    monday = send("ann", "start")
    reply = send("ann", "vote a")
    expect reply.starts_with("ann has voted.\n") and reply.contains("(2 for a, 1 for b)")
    expect reply.contains("Losers to move: rex.\nrex grafts h1 onto the neck of h2.\n\n== Tuesday")
    expect reply.contains("Power, out of 8 combinations: rex 8, ann 0, tib 0.")
    for words in ["Waiting for", "rex has voted."] { expect not (monday + reply).contains(words) }
  })
}

test "bots that lose move one after the other, each on the hydra that it finds" with scenarios {
  with_server(() => {
    seat(["ann"])
    seat_bots(["rex", "tib"])
    seat(["bob"])
    rigged.deal([likes_a, likes_b, likes_b, likes_a])
    for line in ["start", "vote a"] { _ = send("ann", line) }
    var unread = send("bob", "vote a")
    news = [
      "a  (2 for a, 2 for b, tie goes to h1)",
      "Losers to move: rex, tib.\nrex grafts h2 onto the neck of h3.\n",
      "ann 8, rex 8, tib 0, bob 8.\ntib grafts h3 onto the neck of h4.\n\n== Tuesday",
      "Power, out of 16 combinations: ann 8, rex 8, tib 8, bob 0.",
    ]
    for item in news {
      unread = unread.cut_text(item).1 else panic("some news is missing")
    }
  })
}

test "a bot sprouts when no graft would raise its power" with scenarios {
  with_server(() => {
    seat(["ann"])
    seat_bots(["rex", "tib"])
    rigged.deal([likes_a, likes_a, likes_b])
    _ = send("ann", "start")
    for day in ["Tuesday", "Wednesday"] {
      expect send("ann", "vote a").contains("move: tib.\ntib splits h3 in two.\n\n== {day}")
    }
  })
}

const for_snails =
  "Monday: snails in the shell (crunchy, slimy) over gingerbread hero (spicy, sweet).\n"

const for_hero =
  "Monday: gingerbread hero (spicy, sweet) over snails in the shell (crunchy, slimy).\n"

const for_pomegranates =
  "Tuesday: pomegranates (sour, sweet) over knight in armor (crunchy, smoky).\n"

test "a player's votes are listed a day at a time, for the asker alone" with scenarios {
  with_server(() => {
    rigged.deal_alike(3)
    _ = start_game()
    expect send("ann", "votes bob") == "No votes to show for bob.\n"
    for name in trio { expect receive(name) == "" }

    for line in ["vote a", "vote b"] {
      for name in trio { _ = send(name, line) }
    }

    for name in trio { _ = receive(name) }
    expect send("ann", "votes BOB") == "bob's votes:\n{for_snails}{for_pomegranates}"
    for name in trio { expect receive(name) == "" }
  })
}

test "a player's latest choice is listed, even while their move is due" with scenarios {
  with_server(() => {
    rigged.deal_alike(3)
    _ = start_game()
    for line in ["vote a", "vote b"] { _ = send("bob", line) }
    for name in ["ann", "cy"] { _ = send(name, "vote a") }
    for name in trio { _ = receive(name) }
    for name in ["ann", "bob"] { expect send(name, "votes bob") == "bob's votes:\n{for_hero}" }
    expect receive("ann") == ""
    expect send("bob", "pass").starts_with("bob passes.\n")
  })
}

test "a vote that's still open is only listed for its voter" with scenarios {
  with_server(() => {
    rigged.deal_alike(3)
    _ = start_game()
    _ = send("bob", "vote b")
    _ = receive("ann")
    expect send("ann", "votes bob") == "No votes to show for bob.\n"
    expect send("bob", "votes bob") == "bob's votes:\n{for_hero}"
  })
}

test "a player whose time ran out has no vote listed, and asking buys no time" with scenarios {
  with_ten_second_turns(() => {
    seat(trio)
    start = checkpoint()
    _ = send("ann", "start")
    for name in ["ann", "bob"] { _ = send(name, "vote a") }
    _ = receive("cy")
    wait(6s - 1ms * (checkpoint().at - start.at))
    expect send("cy", "votes cy") == "No votes to show for cy.\n"

    // A read returns 100 ms after its text has arrived.
    count = write_bytes("cy", "", 10s).bytes()
    expect count.contains("(3 for a, 0 for b)") and count.contains("== Tuesday")
    expect 10_000 <= checkpoint().at - start.at - 100 <= 11_000
    expect send("cy", "votes cy") == "cy's votes:\nMonday: no vote.\n"
  })
}

test "a bot's vote is listed like anyone's, in its own seat or standing in" with scenarios {
  with_server(() => {
    seat(["ann"])
    rejoin = sit_down("bob")
    seat_bots(["rex"])
    rigged.deal([likes_a, likes_b, likes_b])
    _ = send("ann", "start")
    _ = send("bob", "leave")
    expect send("ann", "vote b").contains("== Tuesday")
    for name in ["bob", "rex"] {
      expect send("ann", "votes {name}") == "{name}'s votes:\n{for_hero}"
    }

    _ = send("bob", rejoin)
    expect send("bob", "votes bob") == "bob's votes:\n{for_hero}"
  })
}

test "votes needs one name, a seat, a game and a player at that table, in that order"
    with scenarios {
  with_server(() => {
    seat(["zed", "dee", "eve"], "cave")
    _ = send("zed", "start")
    expect send("ann", "help").contains("\nvotes NAME ")
    for line in ["votes", "votes bob cy"] { expect send("ann", line) == "! Type votes NAME.\n" }
    expect send("ann", "votes bob") == "! Sit down first: join NAME.\n"
    seat(trio)
    expect send("ann", "votes zed") == "! The game hasn't started.\n"
    _ = send("ann", "start")
    for name in ["zed", "bo", "(bot)", "seventeenletters0"] {
      expect send("ann", "votes {name}") == "! Nobody at this table has that name.\n"
    }
  })
}

test "each game starts with no votes to show" with scenarios {
  with_server(() => {
    _ = start_game()
    for _ in 0..7 {
      for name in trio { _ = send(name, "vote b") }
    }

    expect receive("ann").contains("== The bill ==")
    expect send("ann", "votes bob") == "! The game hasn't started.\n"
    _ = send("ann", "start")
    expect send("ann", "votes bob") == "No votes to show for bob.\n"
  })
}

test "a player who asks as the last votes arrive only reads one after the count" with scenarios {
  lines = [("bob", "vote b"), ("ann", "votes bob"), ("cy", "vote a")]
  with_server(() => {
    rigged.deal_alike(3)
    _ = start_game()
    _ = send("ann", "vote a")
    replies =
      simulate(only: [], () => tasks.map(lines, ((name, line)) => send(name, line) + receive(name)))
    (earlier, some(later)) = replies[1].cut_text("-- The count --") else panic("there was no count")
    expect not earlier.contains("bob's votes:")
    expect earlier.contains("No votes to show for bob.")
      != later.contains("bob's votes:\n{for_hero}")
  })
}

// Sends the lines all at once, and closes the connection after `delay` without reading.
fn send_and_close(connection: Str, lines: Str, delay: Duration = 0s) {
  _ = send_and_listen(connection, lines, 0s)
  wait(delay)
  close(connection)
}

test "a vote and a quit that wait behind slowed talk outlast a close" with scenarios {
  (count, size, delay) = each((6, 1000, 0s), (60, 2, 1s))
  with_ten_second_turns(() => {
    rigged.deal_alike(3)
    _ = start_game()
    _ = send("bob", "vote b")
    _ = send("cy", "vote a")
    _ = receive("bob")
    send_and_close("ann", "{speeches(count, size)}vote b\nquit\n", delay)
    wait(4s)
    for name in ["bob", "cy"] {
      news = receive(name)
      expect news.starts_with("{"<ann> {"x".repeat(size)}\n".repeat(count)}ann has voted.\n")
      expect news.cut_text("(1 for a, 2 for b)").1?.contains("\nann leaves.\n") == true
      expect not news.contains("cut off")
    }

    expect send("bob", "votes ann") == "ann's votes:\n{for_hero}"
  })
}

test "a player is only cut off after their last whole line" with scenarios {
  with_ten_second_turns(() => {
    rigged.deal_alike(3)
    rejoin = start_game().ann
    send_and_close("ann", "{speeches(6)}vote b\nvote a")
    wait(2s)
    talk = "<ann> {"x".repeat(1000)}\n".repeat(6)
    for name in ["bob", "cy"] {
      expect receive(name) == "{talk}ann has voted. Waiting for bob, cy to vote.\nann is cut off.\n"
    }

    expect send("ann", rejoin).contains("You've voted b.")
  })
}

// Some lines to send. Long talk runs out of airtime, and many short lines outrun the pace.
type Burst = rant(u8) | chatter(u8) | blanks(u8) | vote_a | vote_b | pass | rules | leave | quit
type Backlog = List<Burst> where it.size <= 6

fn Burst.lines(self) -> Text {
  match self {
    :rant(count) => speeches(count % 9)
    :chatter(count) => speeches(count % 40, 2)
    :blanks(count) => "\n".repeat(count % 40)
    :vote_a => "vote a\n"
    :vote_b => "vote b\n"
    :pass => "pass\n"
    :rules => "rules\n"
    :leave => "leave\n"
    :quit => "quit\n"
  }
}

test "whenever a player closes, the table reads what it would have if they'd waited for the replies" (
  backlog: Backlog,
  delay: u8,
  is_rejoining: Bool,
  has_half_line: Bool,
) with scenarios {
  lines = backlog.map(burst => burst.lines()).join("")
  with_server(() => {
    news = ["patient", "hasty"].map(table_name => {
      rigged.deal([likes_a, likes_b, likes_b])
      rejoin = start_game(table_name).ann
      for name in ["bob", "cy"] { _ = send(name, "vote b") }
      (connection, opening) = if is_rejoining { ("phone", "{rejoin}\n") } else { ("ann", "") }

      if table_name == "patient" {
        _ = send_and_listen(connection, opening + lines, 30s)
        close(connection)
      } else {
        ending = if has_half_line { "vote a" } else { "" }
        send_and_close(connection, opening + lines + ending, 10ms * delay)
        wait(30s)
      }

      heard = send_and_listen("bob", "", 1s)

      // The next table's players need new connections of the same names.
      for name in trio.filter(name => name != connection) { close(name) }
      heard
    })

    expect news[1] == news[0]
  })
}

test "a closed connection's lines keep the usual pace, until a rejoin drops them" with scenarios {
  with_server(() => {
    rejoin = start_game().ann
    since = checkpoint()
    send_and_close("ann", "{speeches(80, 2)}vote b\n")
    heard = send_and_listen("bob", "", 2s).count("<ann> xx\n")
    due = 30 + (checkpoint().at - since.at) / 100
    expect due - 1 <= heard <= due
    _ = send("phone", rejoin)
    wait(5s)
    expect receive("bob").ends_with("ann is back.\n")
    expect send("phone", "look").ends_with("Type vote a or vote b.\n")
  })
}

test "64 KB of lines outlast a close, even if they arrive while an earlier line is being slowed"
    with scenarios {
  with_server(() => {
    _ = start_game()
    _ = send_and_listen("ann", speeches(8), 0s)
    send_and_close("ann", "{speeches(56)}vote b\n")
    news = send_and_listen("bob", "", 10s)
    expect news.count("x\n") == 64 and news.contains("ann has voted.")
  })
}

test "a player who takes no output for a minute is hung up on" with scenarios {
  with_server(() => {
    seat(["ann", "bob"])
    _ = send_and_listen("ann", "rules\n".repeat(100), 0s)  // The replies fill the socket in 4s.
    wait(60s)
    expect receive("bob") == ""
    wait(10s)
    expect receive("bob") == "ann leaves.\n"
  })
}
