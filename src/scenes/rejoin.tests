// Tokens, and what `rejoin` gives for one: a seat, the lunches so far, or a bill.
import tasks
import server/scenarios { close, write_bytes }
import ../main { with_server, with_ten_second_turns }
import ../menu
import ../replies { game_over_text, token_of }
import ../rigged { likes_a }
import ./helpers { receive, seat, seat_bots, send, send_and_listen, sit_down, start_game, trio }

// Has everyone vote a until Sunday, when only cy has voted. Returns cy's command to rejoin.
fn play_until_sunday() -> Text {
  rejoin = start_game().cy
  for _ in 0..6 {
    for name in trio { _ = send(name, "vote a") }
  }

  _ = send("cy", "vote a")
  rejoin
}

// Has ann and bob cast Sunday's last votes, and returns what a rejoin should say of that game.
fn finish_week() -> Text {
  _ = send("ann", "vote a")
  ending = game_over_text(send("bob", "vote a"))
  _ = receive("ann")
  ending
}

test "a player who was cut off gets their seat back, with their tastes and vote" with scenarios {
  with_server(() => {
    rejoin = start_game().ann
    _ = send("ann", "vote b")
    before = send("ann", "look")
    close("ann")
    expect send("ann", rejoin).ends_with("ann is back.\n{before}")
  })
}

test "a player who rejoins reads every lunch so far, and nobody else does" with scenarios {
  with_ten_second_turns(() => {
    tastes: List<menu.Flavor> = [:slimy, :sour, :crunchy, :smoky, :spicy, :sweet]
    rigged.deal([likes_a, likes_a, tastes], rigged.meals[5..] + rigged.meals[..5])
    rejoin = start_game().cy
    for name in ["ann", "bob", "cy", "cy"] { _ = send(name, "vote a") }
    close("cy")
    for name in ["ann", "bob"] { _ = send(name, "vote a") }
    for name in trio { _ = receive(name) }

    reply = send("cy", rejoin)
    board = send("cy", "look")
    expect board.starts_with("f1\n") and board.contains("\nYour score is 4.\n")
    expect reply == """
      cy is back.
      Eaten so far:
      Monday: smoked eels, worth 3 to you.
      Tuesday: swamp soup, worth 1 to you.
      {board}
      """
    for name in ["ann", "bob"] { expect receive(name) == "cy is back.\n" }
  })
}

test "a token takes the seat from a connection that still looks open" with scenarios {
  with_server(() => {
    _ = send("phone", start_game().ann)
    reply = write_bytes("ann", "", 1s)
    expect reply.bytes() == "! You've rejoined from another connection.\n" and reply.is_closed()
    expect receive("bob") == "ann is back.\n"
    expect send("phone", "vote a").starts_with("ann has voted.")
  })
}

test "of connections that rejoin at once, one keeps the seat" with scenarios {
  with_server(() => {
    rejoin = start_game().ann
    replies = simulate(only: [], () => tasks.map_index(3, i => send("phone{i}", rejoin)))
    expect replies.count(reply => reply.contains("from another connection")) == 2
    expect receive("bob") == "ann is back.\n".repeat(3)
  })
}

test "a connection that has lost its seat can't take it back as it closes" with scenarios {
  with_server(() => {
    rejoin = start_game().ann
    _ = send_and_listen("ann", "{rejoin}\n".repeat(40), 50ms)  // The last of these are slowed.
    _ = send("phone", rejoin)
    expect receive("bob") == "ann is back.\n"
    expect send("phone", "vote a").starts_with("ann has voted.")
  })
}

test "a player can't take a second seat, even with its token" with scenarios {
  with_server(() => {
    expect send("bob", start_game().ann) == "! You're already at a table.\n"
    expect receive("ann") == ""
  })
}

test "every digit of a token is new each time, and only its owner is told it" with scenarios {
  with_server(() => {
    seat(["bob"])
    var tokens = List<Text>()
    for _ in 0..12 {
      token = token_of(sit_down("ann"))
      expect token.size == 32 and not (send("bob", "look") + send("ann", "leave")).contains(token)
      tokens.push(token)
    }

    for at in 0..32 { expect Set.of(tokens.map(token => token[at])).size > 3 }
  })
}

test "a mistyped rejoin is explained in private, and one in upper case is taken" with scenarios {
  with_ten_second_turns(() => {
    rejoin = start_game().cy
    close("cy")
    _ = receive("phone")
    lines: List<Text> = ["rejoin", "rejoin lunch", "{rejoin} please"]
    for line in lines {
      expect send("phone", line)
        == "! Type rejoin TABLE TOKEN, as you were shown when you sat down.\n"
    }

    reply = write_bytes("phone", "leave\n", 1s)
    expect reply.bytes() == "! Sit down first: join NAME.\n" and not reply.is_closed()
    for name in ["ann", "bob"] { expect receive(name) == "cy is cut off.\n" }

    welcome = send("phone", rejoin.upper_ascii())
    expect welcome == "cy is back.\n{send("phone", "look")}" and welcome.contains("Monday's menu:")
  })
}

test "a wrong token gets no seat, and ends the connection" with scenarios {
  table_name = each("lunch", "nowhere")
  with_server(() => {
    _ = start_game()
    close("ann")
    reply = write_bytes("thief", "rejoin {table_name} {"0".repeat(32)}\n", 1s)
    expect reply.bytes().ends_with("is kept for that token.\n") and reply.is_closed()
  })
}

test "a token that's nearly right, or is another table's, gets no seat" with scenarios {
  with_server(() => {
    seat(["dee"], "cave")
    rejoin = start_game().ann
    most = rejoin.first_bytes(rejoin.size - 1)
    guesses: List<Text> = [most, "{most}x", "{rejoin}0", rejoin.replace("lunch", "cave")]
    for guess in guesses + ["rejoin lunch ann"] {
      reply = write_bytes("thief", "{guess}\n", 1s)
      expect reply.bytes().ends_with("is kept for that token.\n") and reply.is_closed()
      close("thief")
    }

    expect receive("ann") == ""
  })
}

test "a token is no good once its table has closed" with scenarios {
  with_server(() => {
    rejoin = start_game().ann
    for name in trio { _ = send(name, "leave") }
    expect send("ann", rejoin).ends_with("is kept for that token.\n")
  })
}

test "a player who missed the bill can read it, whatever has become of the table" with scenarios {
  way = each("hang up", "leave")
  with_ten_second_turns(() => {
    rejoin = play_until_sunday()
    if way == "leave" { _ = send("cy", way) }
    close("cy")
    ending = finish_week()
    _ = receive("cy")
    expect send("cy", rejoin) == ending
    for name in ["ann", "bob"] { expect receive(name) == "" }
    expect send("cy", "look") == "! Sit down first: join NAME.\n"

    seat_bots(["rex"])
    expect send("ann", "start").contains("== Monday")
    expect send("cy", rejoin) == ending
    for name in ["ann", "bob"] { _ = send(name, "quit") }
    expect send("cy", rejoin) == ending

    reply = write_bytes("cy", "{rejoin.replace("lunch", "cave")}\n", 1s)
    expect reply.bytes() == "! No seat at that table is kept for that token.\n"
      and reply.is_closed()
  })
}

test "a player who still has their seat reads the bill again, until their next game starts"
    with scenarios {
  with_ten_second_turns(() => {
    rejoin = play_until_sunday()
    ending = finish_week()
    _ = receive("phone")
    reply = send("phone", rejoin)
    expect reply.starts_with("cy is back.\nAt the table: ") and reply.ends_with(".\n{ending}")
    expect reply.lines().size == 2 + ending.lines().size
    expect write_bytes("cy", "", 1s).is_closed() and receive("ann") == "cy is back.\n"

    _ = send("ann", "start")
    _ = receive("laptop")
    board = send("laptop", rejoin)
    expect board == "cy is back.\n{send("laptop", "look")}" and board.contains("Monday's menu:")

    for name in ["ann", "bob", "laptop"] { _ = send(name, "leave") }
    expect send("laptop", rejoin) == "! No seat at that table is kept for that token.\n"
  })
}

test "a player who sits at another table has to leave it to read a bill" with scenarios {
  with_ten_second_turns(() => {
    rejoin = play_until_sunday()
    close("cy")
    ending = finish_week()
    seat(["cy"], "cave")
    expect send("cy", rejoin) == "! You're already at a table.\n"
    _ = send("cy", "leave")
    expect send("cy", rejoin) == ending
  })
}

test "a newcomer of the same name gets no old bill, and the old token gets no seat" with scenarios {
  with_ten_second_turns(() => {
    rigged.deal_alike(3)
    rejoin = play_until_sunday()
    close("cy")
    ending = finish_week()
    newcomers_rejoin = sit_down("cy")
    for name in ["ann", "bob", "phone", "laptop"] { _ = receive(name) }

    expect send("phone", rejoin) == ending
    for name in trio { expect receive(name) == "" }
    expect send("laptop", newcomers_rejoin) == "cy is back.\nAt the table: ann, bob, cy.\n"
  })
}
