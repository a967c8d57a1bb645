// Bots in seats of their own.
import tasks
import server/scenarios { close, wait }
import ../main { with_server }
import ../replies
import ../rigged { likes_a, likes_b }
import ./helpers { receive, seat, seat_bots, send, sit_down, six_bots }

test "a bot sits down with no token, and anyone at its table may dismiss it" with scenarios {
  hint = "Type bot NAME to add a computer player.\n"
  with_server(() => {
    expect send("ann", "join ann").ends_with("\nA game needs 2 more players. {hint}")
    expect send("ann", "bot Rex")
      == "rex sits down. At the table: ann, rex (bot).\nA game needs 1 more player. {hint}"
    seat(["bob"])
    _ = receive("ann")
    expect send("bob", "dismiss rex") == "rex leaves.\n" and receive("ann") == "rex leaves.\n"
    expect send("ann", "look") == "At the table: ann, bob.\n"
  })
}

test "bots are refused as people are, and only a bot can be dismissed" with scenarios {
  with_server(() => {
    for line in ["bot rex", "dismiss rex"] {
      expect send("ann", line).ends_with("! Sit down first: join NAME.\n")
    }

    seat(["ann"])
    seat_bots(six_bots[..1])
    _ = receive("dee")
    for reply in [send("ann", "bot ann"), send("ann", "bot rex"), send("dee", "join rex")] {
      expect reply == "! Someone at that table has that name.\n"
    }

    for name in ["ann", "zed", "(bot)"] {
      expect send("ann", "dismiss {name}") == "! No bot at this table has that name.\n"
    }

    for word in ["bot", "dismiss"] { expect send("ann", word) == "! Type {word} NAME.\n" }
    seat_bots(six_bots[1..])
    for reply in [send("ann", "bot zed"), send("dee", "join dee")] {
      expect reply == "! That table has seven players. Try another: join NAME TABLE.\n"
    }

    _ = send("ann", "start")
    for line in ["bot zed", "dismiss rex", "dismiss zed"] {
      expect send("ann", line) == "! The game has already started.\n"
    }
  })
}

test "of bots and a person who ask for the seventh seat at once, one gets it" with scenarios {
  requests = [("ann", "bot zed"), ("bob", "bot zoe"), ("dee", "join dee")]
  with_server(() => {
    seat(["ann", "bob"])
    seat_bots(six_bots[..4])
    replies = simulate(only: [], () => tasks.map(requests, ((name, line)) => send(name, line)))
    expect replies.count(reply => reply.contains("has seven players")) == 2
  })
}

test "bots don't keep a table open before a game" with scenarios {
  way = each("leave", "quit", "hang up")
  with_server(() => {
    rejoin = sit_down("ann")
    seat_bots(six_bots)
    if way != "hang up" { _ = send("ann", way) }
    close("ann")
    expect send("dee", "join dee").contains("dee sits down. At the table: dee.\n")
    expect send("ann", rejoin).ends_with("is kept for that token.\n")
  })
}

test "six bots play a week and stay for another, but not once their person has left"
    with scenarios {
  with_server(() => {
    rejoin = sit_down("ann")
    seat_bots(six_bots)
    var week = send("ann", "start")
    for _ in 0..7 {
      week.add(send("ann", "vote a"))
      if week.ends_with("or pass.\n") { week.add(send("ann", "pass")) }
    }

    totals = week.cut_text("\nTotal").1 else panic("there was no bill")
    expect totals.lines()[0].words().count() == 7
    expect not week.contains("Waiting for") and not week.contains("(bot)")
    expect send("ann", "look").count(" (bot)") == 6

    monday = send("ann", "start")
    expect monday.contains(" ann\n") and six_bots.all(name => monday.contains(" {name}\n"))
    close("ann")
    wait(2s)
    reply = send("ann", rejoin)
    expect reply.contains("Monday's menu:") and reply.ends_with("Type vote a or vote b.\n")

    expect send("ann", "leave") == "ann leaves.\n"
    expect send("ann", rejoin).ends_with("is kept for that token.\n")
    expect send("dee", "join dee").contains("dee sits down. At the table: dee.\n")
  })
}

test "bots vote by their tastes at the count, and are never waited for" with scenarios {
  with_server(() => {
    seat(["host"])
    _ = send("host", "bot rex")
    seat(["ann"])
    _ = send("host", "leave")
    seat_bots(["tib"])

    // Monday's dishes are worth 3 and 6 to rex, and 5 and 5 to tib.
    rigged.deal([
      [:crunchy, :spicy, :smoky, :slimy, :sour, :sweet],
      likes_b,
      [:crunchy, :spicy, :smoky, :sour, :sweet, :slimy],
    ])
    monday = send("ann", "start")
    reply = send("ann", "vote a")
    expect reply.starts_with("ann has voted.\n") and reply.contains("(2 for a, 1 for b)")
    expect reply.contains("Losers to move: rex.\nrex grafts h1 onto the neck of h2.\n\n== Tuesday")
    expect reply.contains("Power, out of 8 combinations: rex 8, ann 0, tib 0.")
    for words in ["Waiting for", "rex has voted."] { expect not (monday + reply).contains(words) }
  })
}

test "bots that lose move one after the other, each on the hydra that it finds" with scenarios {
  with_server(() => {
    seat(["ann"])
    seat_bots(["rex", "tib"])
    seat(["bob"])
    rigged.deal([likes_a, likes_b, likes_b, likes_a])
    for line in ["start", "vote a"] { _ = send("ann", line) }
    var unread = send("bob", "vote a")
    news = [
      "a  (2 for a, 2 for b, tie goes to h1)",
      "Losers to move: rex, tib.\nrex grafts h2 onto the neck of h3.\n",
      "ann 8, rex 8, tib 0, bob 8.\ntib grafts h3 onto the neck of h4.\n\n== Tuesday",
      "Power, out of 16 combinations: ann 8, rex 8, tib 8, bob 0.",
    ]
    for item in news {
      unread = unread.cut_text(item).1 else panic("some news is missing")
    }
  })
}

test "a bot sprouts when no graft would raise its power" with scenarios {
  with_server(() => {
    seat(["ann"])
    seat_bots(["rex", "tib"])
    rigged.deal([likes_a, likes_a, likes_b])
    _ = send("ann", "start")
    for day in ["Tuesday", "Wednesday"] {
      expect send("ann", "vote a").contains("move: tib.\ntib splits h3 in two.\n\n== {day}")
    }
  })
}
