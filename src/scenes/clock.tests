// How long a vote or a move may take, and what happens when its time runs out.
import tasks
import server/scenarios { wait }
import ../main { with_server, with_ten_second_turns, with_turn_time }
import ./helpers { head_of, receive, seat, send, start_game, trio }

test "each vote and each move has two minutes" with scenarios {
  with_server(() => {
    _ = start_game()
    _ = send("ann", "vote b")
    wait(115s)
    expect receive("ann") == ""
    wait(6s)
    count = receive("ann")
    expect count.starts_with("Time's up.\n-- The count --") and count.contains("(2 for a, 1 for b)")

    wait(110s)
    expect receive("ann") == ""
    wait(10s)
    expect receive("ann").starts_with("Time's up.\nann passes.\n\n== Tuesday")
  })
}

test "--turn-time sets the time for each vote and each move" with scenarios {
  (flag, limit) = each(("10s", 10s), ("180s", 180s))
  with_turn_time(flag, () => {
    seat(trio)
    expect send("ann", "start").contains("You have {flag} for each vote or move.")

    // Neither a vote nor a look restarts the clock.
    wait(5s)
    _ = send("ann", "vote b")
    _ = send("ann", "look")
    wait(limit - 7s)
    expect receive("ann") == ""
    wait(3s)
    expect receive("ann").starts_with("Time's up.\n-- The count --")

    wait(limit - 4s)
    expect receive("ann") == ""
    wait(5s)
    expect receive("ann").starts_with("Time's up.\nann passes.")
  })
}

test "a player who runs out of time gets a move if their heads lose" with scenarios {
  with_ten_second_turns(() => {
    _ = start_game()
    head = head_of("cy")
    for name in ["ann", "bob"] { _ = send(name, "vote b") }
    wait(11s)
    count = receive("cy")
    expect count.contains("Time's up.\n-- The count --") and count.contains("Losers to move: cy.")
    expect send("cy", "sprout {head}").starts_with("cy splits {head} in two.\n\n== Tuesday")
  })
}

test "a player who runs out of time gets no move if their heads win" with scenarios {
  with_ten_second_turns(() => {
    _ = start_game()
    for name in ["ann", "bob"] { _ = send(name, "vote a") }
    wait(11s)
    count = receive("cy")
    expect count.contains("== Tuesday") and not count.contains("Losers to move")
  })
}

test "tables whose time runs out together are all moved on at once" with scenarios {
  hosts = ["ann", "dee", "gus"]
  with_server(() => {
    for host in hosts { seat([host, "{host}2", "{host}3"], host) }
    _ = tasks.map(hosts, host => send(host, "start"))
    wait(121s)
    expect tasks.map(hosts, host => receive(host)).all(text => text.starts_with("Time's up."))
  })
}

test "a game that nobody plays runs out, and then its clock stops" with scenarios {
  with_server(() => {
    _ = start_game()
    wait(20m)
    week = receive("ann")
    expect week.count("Time's up.") == 7 and week.ends_with("Type start when everyone's here.\n")
  })
}
