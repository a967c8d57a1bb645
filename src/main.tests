// These tests run the real main on a simulated network and clock.
import tasks
import server/scenarios { checkpoint, close, send_sigterm, wait, write_bytes, write_bytes_until }
import ./menu
import ./replies { game_over_text, token_of }
import ./rigged { likes_a, likes_b }
import ./scenes/helpers {
  head_of, outvote_ann, receive, seat, seat_bots, send, send_and_listen, sit_down, six_bots,
  speeches, start_game, trio,
}

pub fn with_server(scenario: fn()) {
  scenarios.run(main, settings: ["--listen", "127.0.0.1:8090"], scenario)
}

pub fn with_turn_time(time: Str, scenario: fn()) {
  scenarios.run(main, settings: ["--listen", "127.0.0.1:8090", "--turn-time", time], scenario)
}

pub fn with_ten_second_turns(scenario: fn()) { with_turn_time("10s", scenario) }

test "a shutdown tells the players, and doesn't wait for them" with scenarios {
  with_server(() => {
    seat(["ann"])
    since = checkpoint()
    send_sigterm()
    expect since.exit_codes() == [0]
    expect checkpoint().at - since.at < 1000
    expect receive("ann") == "! The server is shutting down.\n"
  })
}

test "a game doesn't wait for a player who has left" with scenarios {
  way = each("leave", "quit")
  with_server(() => {
    rigged.deal([likes_a, likes_b, likes_b])
    _ = start_game()
    _ = outvote_ann()
    _ = send("ann", way)
    close("ann")
    expect receive("bob").contains(
      "ann leaves.\nA bot plays for ann.\nann grafts h1 onto the neck of h2.\n\n== Tuesday"
    )
    _ = send("bob", "vote b")
    expect send("cy", "vote b").contains("a  (1 for a, 1 for b, tie goes to f2)")
  })
}

test "a table that everyone has left is free again" with scenarios {
  with_server(() => {
    _ = start_game()
    for name in trio { _ = send(name, "leave") }
    expect send("dee", "join dee").contains("At the table: dee.")
  })
}

test "a turn time of under a second is refused" with scenarios {
  scenarios.run(main, autostart: false, () => {
    outcome = scenarios.run_command("--listen 127.0.0.1:8090 --turn-time 999ms")
    expect outcome.exit_code == 2 and outcome.stderr.contains("has to be at least 1s")
  })
}

test "a player who was cut off gets their seat back, with their tastes and vote" with scenarios {
  with_server(() => {
    rejoin = start_game().ann
    _ = send("ann", "vote b")
    before = send("ann", "look")
    close("ann")
    expect send("ann", rejoin).ends_with("ann is back.\n{before}")
  })
}

test "a token takes the seat from a connection that still looks open" with scenarios {
  with_server(() => {
    _ = send("phone", start_game().ann)
    reply = write_bytes("ann", "", 1s)
    expect reply.bytes() == "! You've rejoined from another connection.\n" and reply.is_closed()
    expect receive("bob") == "ann is back.\n"
    expect send("phone", "vote a").starts_with("ann has voted.")
  })
}

test "of connections that rejoin at once, one keeps the seat" with scenarios {
  with_server(() => {
    rejoin = start_game().ann
    replies = simulate(only: [], () => tasks.map_index(3, i => send("phone{i}", rejoin)))
    expect replies.count(reply => reply.contains("from another connection")) == 2
    expect receive("bob") == "ann is back.\n".repeat(3)
  })
}

test "a wrong token gets no seat, and ends the connection" with scenarios {
  table_name = each("lunch", "nowhere")
  with_server(() => {
    _ = start_game()
    close("ann")
    reply = write_bytes("thief", "rejoin {table_name} {"0".repeat(32)}\n", 1s)
    expect reply.bytes().ends_with("is kept for that token.\n") and reply.is_closed()
  })
}

test "every digit of a token is new each time, and only its owner is told it" with scenarios {
  with_server(() => {
    seat(["bob"])
    var tokens = List<Text>()
    for _ in 0..12 {
      token = token_of(sit_down("ann"))
      expect token.size == 32 and not (send("bob", "look") + send("ann", "leave")).contains(token)
      tokens.push(token)
    }

    for at in 0..32 { expect Set.of(tokens.map(token => token[at])).size > 3 }
  })
}

test "a token that's nearly right, or is another table's, gets no seat" with scenarios {
  with_server(() => {
    seat(["dee"], "cave")
    rejoin = start_game().ann
    most = rejoin.first_bytes(rejoin.size - 1)
    guesses: List<Text> = [most, "{most}x", "{rejoin}0", rejoin.replace("lunch", "cave")]
    for guess in guesses + ["rejoin lunch ann"] {
      reply = write_bytes("thief", "{guess}\n", 1s)
      expect reply.bytes().ends_with("is kept for that token.\n") and reply.is_closed()
      close("thief")
    }

    expect receive("ann") == ""
  })
}

test "a player can't take a second seat, even with its token" with scenarios {
  with_server(() => {
    expect send("bob", start_game().ann) == "! You're already at a table.\n"
    expect receive("ann") == ""
  })
}

test "a token is no good once its table has closed" with scenarios {
  with_server(() => {
    rejoin = start_game().ann
    for name in trio { _ = send(name, "leave") }
    expect send("ann", rejoin).ends_with("is kept for that token.\n")
  })
}

test "a flood of talk is slowed, and none of it is lost" with scenarios {
  with_server(() => {
    seat(["ann", "bob"])
    since = checkpoint()
    echo = write_bytes_until(
      "ann",
      "say hi\n".repeat(80),
      10s,
      reply => reply.bytes() == "<ann> hi\n".repeat(80),
    )
    expect not echo.is_closed() and 4900 <= checkpoint().at - since.at < 6000
    expect receive("bob") == "<ann> hi\n".repeat(80)
  })
}

test "a player who stops reading is dropped, and delays nobody" with scenarios {
  with_server(() => {
    seat(["ann", "bob"])
    speech = "x".repeat(1000)
    for _ in 0..200 { expect send("ann", "say {speech}") == "<ann> {speech}\n" }
    expect receive("bob").ends_with("! You fell too far behind.\n")
    expect receive("ann") == "bob leaves.\n"
  })
}

test "a player can't flood a rival off the table by rejoining for new bursts" with scenarios {
  with_server(() => {
    rejoin = start_game().ann
    _ = tasks.map_index(6, i => {
      wait(50ms * i)
      send_and_listen("phone{i}", "{rejoin}\n{speeches(29)}", 200ms)
    })

    heard = send("bob", "vote a")
    expect not heard.last_bytes(40).contains("too far behind") and heard.contains("Your vote is a:")
  })
}

test "a player who's being slowed isn't dropped when three rivals talk at once" with scenarios {
  names = ["ann", "bob", "cy", "dee"]
  with_server(() => {
    seat(names)
    heard = tasks.map(names, name => {
      if name != "ann" { wait(150ms) }
      send_and_listen(name, if name == "ann" { "look\n".repeat(40) } else { speeches(29) }, 5s)
    })

    for text in heard { expect text.count("x\n") == 3 * 29 }
  })
}

// A rival talks on the connection that they have, on a new one, or as a newcomer who then leaves.
// Or they have a bot come and go.
type Entrance = stay | rejoin | drop_in | bot
type Rival = Int where 0 <= it < 6
type Rant { rival: Rival, entrance: Entrance, start_ms: u8, is_terse: Bool }
type Uproar = List<Rant> where it.size <= 16

fn Rant.deliver(self, number: Int, rejoins: [Text]) {
  rival = @rival % rejoins.size
  words = speeches(28, if @is_terse { 1 } else { 1020 })
  wait(1ms * @start_ms)
  _ = match @entrance {
    :stay => send_and_listen("rival{rival}", words, 0s)
    :rejoin => send_and_listen("new{number}", "{rejoins[rival]}\n{words}", 0s)
    :drop_in => send_and_listen("new{number}", "join new{number}\n{words}leave\n", 0s)
    :bot => {
      name = "{number}".pad_end(16, 'x')
      send_and_listen("rival{rival}", "bot {name}\ndismiss {name}\n".repeat(14), 0s)
    }
  }
}

test "whatever rivals do, a player is sent at most 32 KB at once, and then 64 KB a second" (
  last_rival: Rival,
  is_playing: Bool,
  uproar: Uproar,
  ticks: u8,
) with scenarios {
  with_server(() => {
    rejoins = List.filled_by(last_rival + 1, rival => sit_down("rival{rival}"))
    seat(["ann"])
    if is_playing { _ = send("ann", "start") }

    time = 4ms * ticks
    (heard, _) = tasks.all(
      () => send_and_listen("ann", "", time),
      () => tasks.map_index(uproar.size, at => uproar[at].deliver(at, rejoins)),
    )
    expect heard.size <= (32 << 10) + 64 * time.ms()
    expect send("ann", "say Still here.").contains("<ann> Still here.\n")
  })
}

test "a connection that has lost its seat can't take it back as it closes" with scenarios {
  with_server(() => {
    rejoin = start_game().ann
    _ = send_and_listen("ann", "{rejoin}\n".repeat(40), 50ms)  // The last of these are slowed.
    _ = send("phone", rejoin)
    expect receive("bob") == "ann is back.\n"
    expect send("phone", "vote a").starts_with("ann has voted.")
  })
}

test "the table doesn't say that it's waiting for a player who has left" with scenarios {
  way = each("leave", "quit")
  with_ten_second_turns(() => {
    rigged.deal([likes_b, likes_a, likes_b])
    _ = start_game()
    _ = send("bob", way)
    _ = send("cy", "vote b")
    expect receive("ann")
      == "bob leaves.\nA bot plays for bob.\ncy has voted. Waiting for ann to vote.\n"
    expect send("cy", "look").ends_with("You've voted b. Waiting for ann to vote.\n")

    reply = send("ann", "vote b")
    expect reply.starts_with("ann has voted.\n") and reply.contains("-- The count --")
    expect reply.contains("Losers to move: bob.\nbob splits h2 in two.\n\n== Tuesday")
    expect not (reply + receive("cy")).contains("Waiting for")
  })
}

test "a game waits for the vote and the move of a player who's cut off" with scenarios {
  with_ten_second_turns(() => {
    rejoin = start_game().cy
    head = head_of("cy")
    for name in ["ann", "bob"] { _ = send(name, "vote a") }
    _ = receive("ann")
    close("cy")
    wait(2s)
    for name in ["ann", "bob"] { expect receive(name) == "cy is cut off.\n" }
    expect send("cy", rejoin).contains("Monday's menu:")
    count = send("cy", "vote b")
    expect count.contains("(2 for a, 1 for b)") and count.contains("Losers to move: cy.")

    _ = receive("ann")
    close("cy")
    wait(2s)
    expect receive("ann") == "cy is cut off.\n"
    expect send("cy", rejoin).ends_with("Your move: sprout HEAD, graft HEAD PLACE, or pass.\n")
    expect send("cy", "sprout {head}").starts_with("cy splits {head} in two.\n\n== Tuesday")
  })
}

test "a player who's been cut off for a turn time leaves, and may still rejoin" with scenarios {
  with_ten_second_turns(() => {
    rigged.deal([likes_a, likes_a, likes_b])
    rejoin = start_game().cy
    for name in ["ann", "bob"] { _ = send(name, "vote b") }
    wait(5s)  // The reads so far took most of a second.
    close("cy")
    cut = checkpoint()
    expect receive("ann").ends_with("cy is cut off.\n")

    count = write_bytes("ann", "", 6s).bytes().utf8_lossy()
    expect count.starts_with("Time's up.\n") and count.contains("(1 for a, 2 for b)")
    expect count.ends_with("Waiting for cy to move.\n")

    // A read returns 100 ms after its text has arrived.
    news = write_bytes("ann", "", 10s).bytes()
    expect news.starts_with("cy leaves.\nA bot plays for cy.\ncy splits h3 in two.\n\n== Tuesday")
    expect 10_000 <= checkpoint().at - cut.at - 100 <= 11_000

    _ = send("ann", "vote a")
    expect send("bob", "vote a").contains("(2 for a, 1 for b)")
    expect send("cy", rejoin).contains("Wednesday's menu:")
  })
}

test "a game outlasts a cut of all its players" with scenarios {
  with_ten_second_turns(() => {
    rejoin = start_game().ann
    _ = send("ann", "vote b")
    before = send("ann", "look")
    expect before.contains("Monday's menu:") and before.contains("You've voted b.")
    for name in trio { close(name) }
    wait(3s)
    expect send("ann", rejoin).ends_with("ann is back.\n{before}")
  })
}

test "a table closes if none of its players comes back" with scenarios {
  with_ten_second_turns(() => {
    rejoin = start_game().ann
    _ = send("ann", "vote b")
    for name in trio { close(name) }
    wait(15s)
    expect send("ann", rejoin).ends_with("is kept for that token.\n")
    expect send("dee", "join dee").contains("At the table: dee.")
  })
}

test "a player whom the server hangs up on is cut off too" with scenarios {
  with_server(() => {
    rejoin = start_game().ann
    expect write_bytes("ann", "say {"x".repeat(1021)}\n", 1s).is_closed()
    close("ann")
    expect receive("bob") == "ann is cut off.\n"
    expect send("phone", rejoin).ends_with("Type vote a or vote b.\n")
  })
}

test "a drop, a rejoin and the others' votes all at once cost nobody a vote" with scenarios {
  with_ten_second_turns(() => {
    rejoin = start_game().ann
    _ = simulate(
      only: [],
      () => tasks.all(
        () => close("ann"),
        () => send("phone", rejoin),
        () => tasks.map(["bob", "cy"], name => send(name, "vote a")),
      ),
    )

    wait(5s)
    expect send("phone", "vote b").contains("(2 for a, 1 for b)")
    wait(8s)  // A cut that was still being timed would have run out.
    expect receive("phone") == ""
  })
}

test "a bot votes and moves for a player who has left, by their tastes" with scenarios {
  with_server(() => {
    rigged.deal([likes_a, likes_b, likes_a])
    _ = start_game()
    for news in [send("bob", "leave"), receive("ann"), receive("cy")] {
      expect news == "bob leaves.\nA bot plays for bob.\n"
    }

    _ = send("ann", "vote a")
    count = send("cy", "vote a")
    expect count.contains("(2 for a, 1 for b)") and not count.contains("(bot)")
    expect count.contains("Losers to move: bob.\nbob splits h2 in two.\n\n== Tuesday")
  })
}

test "a bot doesn't change the vote of a player who has left" with scenarios {
  with_server(() => {
    rigged.deal([likes_a, likes_b, likes_a])
    _ = start_game()
    for line in ["vote a", "leave"] { _ = send("bob", line) }
    _ = send("ann", "vote a")
    count = send("cy", "vote a")
    expect count.contains("(3 for a, 0 for b)") and not count.contains("Losers")
  })
}

test "a player who left and is back votes for themselves in a vote that's still open"
    with scenarios {
  with_server(() => {
    rigged.deal([likes_a, likes_b, likes_a])
    rejoin = start_game().bob
    _ = send("bob", "leave")
    _ = send("ann", "vote a")
    expect send("bob", rejoin).ends_with("Type vote a or vote b.\n")
    expect send("cy", "vote a").contains("cy has voted. Waiting for bob to vote.\n")
    expect send("bob", "vote a").contains("(3 for a, 0 for b)")
  })
}

test "no bot plays for the last person to leave" with scenarios {
  with_server(() => {
    _ = start_game()
    for name in ["ann", "bob"] { _ = send(name, "leave") }
    expect send("cy", "leave").ends_with("A bot plays for bob.\ncy leaves.\n")
  })
}

test "a bot sits down with no token, and anyone at its table may dismiss it" with scenarios {
  hint = "Type bot NAME to add a computer player.\n"
  with_server(() => {
    expect send("ann", "join ann").ends_with("\nA game needs 2 more players. {hint}")
    expect send("ann", "bot Rex")
      == "rex sits down. At the table: ann, rex (bot).\nA game needs 1 more player. {hint}"
    seat(["bob"])
    _ = receive("ann")
    expect send("bob", "dismiss rex") == "rex leaves.\n" and receive("ann") == "rex leaves.\n"
    expect send("ann", "look") == "At the table: ann, bob.\n"
  })
}

test "bots are refused as people are, and only a bot can be dismissed" with scenarios {
  with_server(() => {
    for line in ["bot rex", "dismiss rex"] {
      expect send("ann", line).ends_with("! Sit down first: join NAME.\n")
    }

    seat(["ann"])
    seat_bots(six_bots[..1])
    _ = receive("dee")
    for reply in [send("ann", "bot ann"), send("ann", "bot rex"), send("dee", "join rex")] {
      expect reply == "! Someone at that table has that name.\n"
    }

    for name in ["ann", "zed", "(bot)"] {
      expect send("ann", "dismiss {name}") == "! No bot at this table has that name.\n"
    }

    for word in ["bot", "dismiss"] { expect send("ann", word) == "! Type {word} NAME.\n" }
    seat_bots(six_bots[1..])
    for reply in [send("ann", "bot zed"), send("dee", "join dee")] {
      expect reply == "! That table has seven players. Try another: join NAME TABLE.\n"
    }

    _ = send("ann", "start")
    for line in ["bot zed", "dismiss rex", "dismiss zed"] {
      expect send("ann", line) == "! The game has already started.\n"
    }
  })
}

test "of bots and a person who ask for the seventh seat at once, one gets it" with scenarios {
  requests = [("ann", "bot zed"), ("bob", "bot zoe"), ("dee", "join dee")]
  with_server(() => {
    seat(["ann", "bob"])
    seat_bots(six_bots[..4])
    replies = simulate(only: [], () => tasks.map(requests, ((name, line)) => send(name, line)))
    expect replies.count(reply => reply.contains("has seven players")) == 2
  })
}

test "bots don't keep a table open before a game" with scenarios {
  way = each("leave", "quit", "hang up")
  with_server(() => {
    rejoin = sit_down("ann")
    seat_bots(six_bots)
    if way != "hang up" { _ = send("ann", way) }
    close("ann")
    expect send("dee", "join dee").contains("dee sits down. At the table: dee.\n")
    expect send("ann", rejoin).ends_with("is kept for that token.\n")
  })
}

test "six bots play a week and stay for another, but not once their person has left"
    with scenarios {
  with_server(() => {
    rejoin = sit_down("ann")
    seat_bots(six_bots)
    var week = send("ann", "start")
    for _ in 0..7 {
      week.add(send("ann", "vote a"))
      if week.ends_with("or pass.\n") { week.add(send("ann", "pass")) }
    }

    totals = week.cut_text("\nTotal").1 else panic("there was no bill")
    expect totals.lines()[0].words().count() == 7
    expect not week.contains("Waiting for") and not week.contains("(bot)")
    expect send("ann", "look").count(" (bot)") == 6

    monday = send("ann", "start")
    expect monday.contains(" ann\n") and six_bots.all(name => monday.contains(" {name}\n"))
    close("ann")
    wait(2s)
    reply = send("ann", rejoin)
    expect reply.contains("Monday's menu:") and reply.ends_with("Type vote a or vote b.\n")

    expect send("ann", "leave") == "ann leaves.\n"
    expect send("ann", rejoin).ends_with("is kept for that token.\n")
    expect send("dee", "join dee").contains("dee sits down. At the table: dee.\n")
  })
}

test "bots vote by their tastes at the count, and are never waited for" with scenarios {
  with_server(() => {
    seat(["host"])
    _ = send("host", "bot rex")
    seat(["ann"])
    _ = send("host", "leave")
    seat_bots(["tib"])

    // Monday's dishes are worth 3 and 6 to rex, and 5 and 5 to tib.
    rigged.deal([
      [:crunchy, :spicy, :smoky, :slimy, :sour, :sweet],
      likes_b,
      [:crunchy, :spicy, :smoky, :sour, :sweet, :slimy],
    ])
    monday = send("ann", "start")
    reply = send("ann", "vote a")
    expect reply.starts_with("ann has voted.\n") and reply.contains("(2 for a, 1 for b)")
    expect reply.contains("Losers to move: rex.\nrex grafts h1 onto the neck of h2.\n\n== Tuesday")
    expect reply.contains("Power, out of 8 combinations: rex 8, ann 0, tib 0.")
    for words in ["Waiting for", "rex has voted."] { expect not (monday + reply).contains(words) }
  })
}

test "bots that lose move one after the other, each on the hydra that it finds" with scenarios {
  with_server(() => {
    seat(["ann"])
    seat_bots(["rex", "tib"])
    seat(["bob"])
    rigged.deal([likes_a, likes_b, likes_b, likes_a])
    for line in ["start", "vote a"] { _ = send("ann", line) }
    var unread = send("bob", "vote a")
    news = [
      "a  (2 for a, 2 for b, tie goes to h1)",
      "Losers to move: rex, tib.\nrex grafts h2 onto the neck of h3.\n",
      "ann 8, rex 8, tib 0, bob 8.\ntib grafts h3 onto the neck of h4.\n\n== Tuesday",
      "Power, out of 16 combinations: ann 8, rex 8, tib 8, bob 0.",
    ]
    for item in news {
      unread = unread.cut_text(item).1 else panic("some news is missing")
    }
  })
}

test "a bot sprouts when no graft would raise its power" with scenarios {
  with_server(() => {
    seat(["ann"])
    seat_bots(["rex", "tib"])
    rigged.deal([likes_a, likes_a, likes_b])
    _ = send("ann", "start")
    for day in ["Tuesday", "Wednesday"] {
      expect send("ann", "vote a").contains("move: tib.\ntib splits h3 in two.\n\n== {day}")
    }
  })
}

const for_snails =
  "Monday: snails in the shell (crunchy, slimy) over gingerbread hero (spicy, sweet).\n"

const for_hero =
  "Monday: gingerbread hero (spicy, sweet) over snails in the shell (crunchy, slimy).\n"

const for_pomegranates =
  "Tuesday: pomegranates (sour, sweet) over knight in armor (crunchy, smoky).\n"

test "a player's votes are listed a day at a time, for the asker alone" with scenarios {
  with_server(() => {
    rigged.deal_alike(3)
    _ = start_game()
    expect send("ann", "votes bob") == "No votes to show for bob.\n"
    for name in trio { expect receive(name) == "" }

    for line in ["vote a", "vote b"] {
      for name in trio { _ = send(name, line) }
    }

    for name in trio { _ = receive(name) }
    expect send("ann", "votes BOB") == "bob's votes:\n{for_snails}{for_pomegranates}"
    for name in trio { expect receive(name) == "" }
  })
}

test "a player's latest choice is listed, even while their move is due" with scenarios {
  with_server(() => {
    rigged.deal_alike(3)
    _ = start_game()
    for line in ["vote a", "vote b"] { _ = send("bob", line) }
    for name in ["ann", "cy"] { _ = send(name, "vote a") }
    for name in trio { _ = receive(name) }
    for name in ["ann", "bob"] { expect send(name, "votes bob") == "bob's votes:\n{for_hero}" }
    expect receive("ann") == ""
    expect send("bob", "pass").starts_with("bob passes.\n")
  })
}

test "a vote that's still open is only listed for its voter" with scenarios {
  with_server(() => {
    rigged.deal_alike(3)
    _ = start_game()
    _ = send("bob", "vote b")
    _ = receive("ann")
    expect send("ann", "votes bob") == "No votes to show for bob.\n"
    expect send("bob", "votes bob") == "bob's votes:\n{for_hero}"
  })
}

test "a player whose time ran out has no vote listed, and asking buys no time" with scenarios {
  with_ten_second_turns(() => {
    seat(trio)
    start = checkpoint()
    _ = send("ann", "start")
    for name in ["ann", "bob"] { _ = send(name, "vote a") }
    _ = receive("cy")
    wait(6s - 1ms * (checkpoint().at - start.at))
    expect send("cy", "votes cy") == "No votes to show for cy.\n"

    // A read returns 100 ms after its text has arrived.
    count = write_bytes("cy", "", 10s).bytes()
    expect count.contains("(3 for a, 0 for b)") and count.contains("== Tuesday")
    expect 10_000 <= checkpoint().at - start.at - 100 <= 11_000
    expect send("cy", "votes cy") == "cy's votes:\nMonday: no vote.\n"
  })
}

test "a bot's vote is listed like anyone's, in its own seat or standing in" with scenarios {
  with_server(() => {
    seat(["ann"])
    rejoin = sit_down("bob")
    seat_bots(["rex"])
    rigged.deal([likes_a, likes_b, likes_b])
    _ = send("ann", "start")
    _ = send("bob", "leave")
    expect send("ann", "vote b").contains("== Tuesday")
    for name in ["bob", "rex"] {
      expect send("ann", "votes {name}") == "{name}'s votes:\n{for_hero}"
    }

    _ = send("bob", rejoin)
    expect send("bob", "votes bob") == "bob's votes:\n{for_hero}"
  })
}

test "votes needs one name, a seat, a game and a player at that table, in that order"
    with scenarios {
  with_server(() => {
    seat(["zed", "dee", "eve"], "cave")
    _ = send("zed", "start")
    expect send("ann", "help").contains("\nvotes NAME ")
    for line in ["votes", "votes bob cy"] { expect send("ann", line) == "! Type votes NAME.\n" }
    expect send("ann", "votes bob") == "! Sit down first: join NAME.\n"
    seat(trio)
    expect send("ann", "votes zed") == "! The game hasn't started.\n"
    _ = send("ann", "start")
    for name in ["zed", "bo", "(bot)", "seventeenletters0"] {
      expect send("ann", "votes {name}") == "! Nobody at this table has that name.\n"
    }
  })
}

test "each game starts with no votes to show" with scenarios {
  with_server(() => {
    _ = start_game()
    for _ in 0..7 {
      for name in trio { _ = send(name, "vote b") }
    }

    expect receive("ann").contains("== The bill ==")
    expect send("ann", "votes bob") == "! The game hasn't started.\n"
    _ = send("ann", "start")
    expect send("ann", "votes bob") == "No votes to show for bob.\n"
  })
}

test "a player who asks as the last votes arrive only reads one after the count" with scenarios {
  lines = [("bob", "vote b"), ("ann", "votes bob"), ("cy", "vote a")]
  with_server(() => {
    rigged.deal_alike(3)
    _ = start_game()
    _ = send("ann", "vote a")
    replies =
      simulate(only: [], () => tasks.map(lines, ((name, line)) => send(name, line) + receive(name)))
    (earlier, some(later)) = replies[1].cut_text("-- The count --") else panic("there was no count")
    expect not earlier.contains("bob's votes:")
    expect earlier.contains("No votes to show for bob.")
      != later.contains("bob's votes:\n{for_hero}")
  })
}

// Sends the lines all at once, and closes the connection after `delay` without reading.
fn send_and_close(connection: Str, lines: Str, delay: Duration = 0s) {
  _ = send_and_listen(connection, lines, 0s)
  wait(delay)
  close(connection)
}

test "a vote and a quit that wait behind slowed talk outlast a close" with scenarios {
  (count, size, delay) = each((6, 1000, 0s), (60, 2, 1s))
  with_ten_second_turns(() => {
    rigged.deal_alike(3)
    _ = start_game()
    _ = send("bob", "vote b")
    _ = send("cy", "vote a")
    _ = receive("bob")
    send_and_close("ann", "{speeches(count, size)}vote b\nquit\n", delay)
    wait(4s)
    for name in ["bob", "cy"] {
      news = receive(name)
      expect news.starts_with("{"<ann> {"x".repeat(size)}\n".repeat(count)}ann has voted.\n")
      expect news.cut_text("(1 for a, 2 for b)").1?.contains("\nann leaves.\n") == true
      expect not news.contains("cut off")
    }

    expect send("bob", "votes ann") == "ann's votes:\n{for_hero}"
  })
}

test "a player is only cut off after their last whole line" with scenarios {
  with_ten_second_turns(() => {
    rigged.deal_alike(3)
    rejoin = start_game().ann
    send_and_close("ann", "{speeches(6)}vote b\nvote a")
    wait(2s)
    talk = "<ann> {"x".repeat(1000)}\n".repeat(6)
    for name in ["bob", "cy"] {
      expect receive(name) == "{talk}ann has voted. Waiting for bob, cy to vote.\nann is cut off.\n"
    }

    expect send("ann", rejoin).contains("You've voted b.")
  })
}

// Some lines to send. Long talk runs out of airtime, and many short lines outrun the pace.
type Burst = rant(u8) | chatter(u8) | blanks(u8) | vote_a | vote_b | pass | rules | leave | quit
type Backlog = List<Burst> where it.size <= 6

fn Burst.lines(self) -> Text {
  match self {
    :rant(count) => speeches(count % 9)
    :chatter(count) => speeches(count % 40, 2)
    :blanks(count) => "\n".repeat(count % 40)
    :vote_a => "vote a\n"
    :vote_b => "vote b\n"
    :pass => "pass\n"
    :rules => "rules\n"
    :leave => "leave\n"
    :quit => "quit\n"
  }
}

test "whenever a player closes, the table reads what it would have if they'd waited for the replies" (
  backlog: Backlog,
  delay: u8,
  is_rejoining: Bool,
  has_half_line: Bool,
) with scenarios {
  lines = backlog.map(burst => burst.lines()).join("")
  with_server(() => {
    news = ["patient", "hasty"].map(table_name => {
      rigged.deal([likes_a, likes_b, likes_b])
      rejoin = start_game(table_name).ann
      for name in ["bob", "cy"] { _ = send(name, "vote b") }
      (connection, opening) = if is_rejoining { ("phone", "{rejoin}\n") } else { ("ann", "") }

      if table_name == "patient" {
        _ = send_and_listen(connection, opening + lines, 30s)
        close(connection)
      } else {
        ending = if has_half_line { "vote a" } else { "" }
        send_and_close(connection, opening + lines + ending, 10ms * delay)
        wait(30s)
      }

      heard = send_and_listen("bob", "", 1s)

      // The next table's players need new connections of the same names.
      for name in trio.filter(name => name != connection) { close(name) }
      heard
    })

    expect news[1] == news[0]
  })
}

test "a closed connection's lines keep the usual pace, until a rejoin drops them" with scenarios {
  with_server(() => {
    rejoin = start_game().ann
    since = checkpoint()
    send_and_close("ann", "{speeches(80, 2)}vote b\n")
    heard = send_and_listen("bob", "", 2s).count("<ann> xx\n")
    due = 30 + (checkpoint().at - since.at) / 100
    expect due - 1 <= heard <= due
    _ = send("phone", rejoin)
    wait(5s)
    expect receive("bob").ends_with("ann is back.\n")
    expect send("phone", "look").ends_with("Type vote a or vote b.\n")
  })
}

test "64 KB of lines outlast a close, even if they arrive while an earlier line is being slowed"
    with scenarios {
  with_server(() => {
    _ = start_game()
    _ = send_and_listen("ann", speeches(8), 0s)
    send_and_close("ann", "{speeches(56)}vote b\n")
    news = send_and_listen("bob", "", 10s)
    expect news.count("x\n") == 64 and news.contains("ann has voted.")
  })
}

test "a player who takes no output for a minute is hung up on" with scenarios {
  with_server(() => {
    seat(["ann", "bob"])
    _ = send_and_listen("ann", "rules\n".repeat(100), 0s)  // The replies fill the socket in 4s.
    wait(60s)
    expect receive("bob") == ""
    wait(10s)
    expect receive("bob") == "ann leaves.\n"
  })
}

// Has everyone vote a until Sunday, when only cy has voted. Returns cy's command to rejoin.
fn play_until_sunday() -> Text {
  rejoin = start_game().cy
  for _ in 0..6 {
    for name in trio { _ = send(name, "vote a") }
  }

  _ = send("cy", "vote a")
  rejoin
}

// Has ann and bob cast Sunday's last votes, and returns what a rejoin should say of that game.
fn finish_week() -> Text {
  _ = send("ann", "vote a")
  ending = game_over_text(send("bob", "vote a"))
  _ = receive("ann")
  ending
}

test "a player who missed the bill can read it, whatever has become of the table" with scenarios {
  way = each("hang up", "leave")
  with_ten_second_turns(() => {
    rejoin = play_until_sunday()
    if way == "leave" { _ = send("cy", way) }
    close("cy")
    ending = finish_week()
    _ = receive("cy")
    expect send("cy", rejoin) == ending
    for name in ["ann", "bob"] { expect receive(name) == "" }
    expect send("cy", "look") == "! Sit down first: join NAME.\n"

    seat_bots(["rex"])
    expect send("ann", "start").contains("== Monday")
    expect send("cy", rejoin) == ending
    for name in ["ann", "bob"] { _ = send(name, "quit") }
    expect send("cy", rejoin) == ending

    reply = write_bytes("cy", "{rejoin.replace("lunch", "cave")}\n", 1s)
    expect reply.bytes() == "! No seat at that table is kept for that token.\n"
      and reply.is_closed()
  })
}

test "a player who still has their seat reads the bill again, until their next game starts"
    with scenarios {
  with_ten_second_turns(() => {
    rejoin = play_until_sunday()
    ending = finish_week()
    _ = receive("phone")
    reply = send("phone", rejoin)
    expect reply.starts_with("cy is back.\nAt the table: ") and reply.ends_with(".\n{ending}")
    expect reply.lines().size == 2 + ending.lines().size
    expect write_bytes("cy", "", 1s).is_closed() and receive("ann") == "cy is back.\n"

    _ = send("ann", "start")
    _ = receive("laptop")
    board = send("laptop", rejoin)
    expect board == "cy is back.\n{send("laptop", "look")}" and board.contains("Monday's menu:")

    for name in ["ann", "bob", "laptop"] { _ = send(name, "leave") }
    expect send("laptop", rejoin) == "! No seat at that table is kept for that token.\n"
  })
}

test "a player who rejoins reads every lunch so far, and nobody else does" with scenarios {
  with_ten_second_turns(() => {
    tastes: List<menu.Flavor> = [:slimy, :sour, :crunchy, :smoky, :spicy, :sweet]
    rigged.deal([likes_a, likes_a, tastes], rigged.meals[5..] + rigged.meals[..5])
    rejoin = start_game().cy
    for name in ["ann", "bob", "cy", "cy"] { _ = send(name, "vote a") }
    close("cy")
    for name in ["ann", "bob"] { _ = send(name, "vote a") }
    for name in trio { _ = receive(name) }

    reply = send("cy", rejoin)
    board = send("cy", "look")
    expect board.starts_with("f1\n") and board.contains("\nYour score is 4.\n")
    expect reply == """
      cy is back.
      Eaten so far:
      Monday: smoked eels, worth 3 to you.
      Tuesday: swamp soup, worth 1 to you.
      {board}
      """
    for name in ["ann", "bob"] { expect receive(name) == "cy is back.\n" }
  })
}
