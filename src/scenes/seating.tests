// Sitting down at a table, and getting up before a game.
import tasks
import server/scenarios { close }
import ../main { with_server, with_ten_second_turns }
import ../replies
import ./helpers { receive, seat, seat_bots, send, six_bots }

test "players hear their own table and no other" with scenarios {
  with_server(() => {
    seat(["ann", "bob"])
    seat(["cy"], "cave")
    expect send("ann", "say Soup?\r") == "<ann> Soup?\n"
    expect receive("bob") == "<ann> Soup?\n"
    expect send("cy", "look") == "At the table: cy.\n"
  })
}

test "leaving, quitting and hanging up each free the name" with scenarios {
  way = each("leave", "quit", "hang up")
  with_server(() => {
    seat(["ann", "bob"])
    if way == "hang up" { close("ann") } else { _ = send("ann", way) }
    expect receive("bob") == "ann leaves.\n"
    expect send("other", "join ann").contains("At the table: bob, ann.")
  })
}

test "of players who ask for a name at once, one gets it" with scenarios {
  with_server(() => {
    replies = simulate(only: [], () => tasks.map_index(3, i => send("client{i}", "join ann")))
    expect replies.count(reply => reply.contains("ann sits down.")) == 1
    expect replies.count(reply => reply.contains("has that name")) == 2
  })
}

test "of players who ask for the seventh seat at once, one gets it" with scenarios {
  with_server(() => {
    seat(["a", "b", "c", "d", "e", "f"])
    replies = simulate(only: [], () => tasks.map_index(2, i => send("late{i}", "join late{i}")))
    expect replies.count(reply => reply.contains("sits down.")) == 1
    expect replies.count(reply => reply.contains("has seven players")) == 1
  })
}

test "a game starts with three players, and then nobody can join" with scenarios {
  with_server(() => {
    seat(["ann", "bob"])
    expect send("ann", "start") == "! A game needs at least three players.\n"
    for line in ["vote a", "pass", "try pass"] {
      expect send("ann", line) == "! The game hasn't started.\n"
    }

    seat(["cy"])
    expect send("cy", "start").contains("Your secret tastes: ")
    expect send("cy", "start") == "! The game has already started.\n"
    expect send("dee", "join dee").contains("! That table is in the middle of a game.")
  })
}

test "join is refused for a game that's on, a name that's taken and a full table, in that order"
    with scenarios {
  with_ten_second_turns(() => {
    seat(["ann"])
    seat_bots(six_bots)
    _ = receive("other")
    expect send("other", "join ann") == "! Someone at that table has that name.\n"
    expect send("other", "join bob")
      == "! That table has seven players. Try another: join NAME TABLE.\n"

    _ = send("ann", "start")
    for line in ["join ann", "join bob"] {
      expect send("other", line)
        == "! That table is in the middle of a game. Try another: join NAME TABLE.\n"
    }
  })
}
