// Losing a connection during a game, and how long the table then waits.
import tasks
import server/scenarios { checkpoint, close, wait, write_bytes }
import ../main { with_server, with_ten_second_turns }
import ../rigged { likes_a, likes_b }
import ./helpers { head_of, receive, send, start_game, trio }

test "a game waits for the vote and the move of a player who's cut off" with scenarios {
  with_ten_second_turns(() => {
    rejoin = start_game().cy
    head = head_of("cy")
    for name in ["ann", "bob"] { _ = send(name, "vote a") }
    _ = receive("ann")
    close("cy")
    wait(2s)
    for name in ["ann", "bob"] { expect receive(name) == "cy is cut off.\n" }
    expect send("cy", rejoin).contains("Monday's menu:")
    count = send("cy", "vote b")
    expect count.contains("(2 for a, 1 for b)") and count.contains("Losers to move: cy.")

    _ = receive("ann")
    close("cy")
    wait(2s)
    expect receive("ann") == "cy is cut off.\n"
    expect send("cy", rejoin).ends_with("Your move: sprout HEAD, graft HEAD PLACE, or pass.\n")
    expect send("cy", "sprout {head}").starts_with("cy splits {head} in two.\n\n== Tuesday")
  })
}

test "a player who's been cut off for a turn time leaves, and may still rejoin" with scenarios {
  with_ten_second_turns(() => {
    rigged.deal([likes_a, likes_a, likes_b])
    rejoin = start_game().cy
    for name in ["ann", "bob"] { _ = send(name, "vote b") }
    wait(5s)  // The reads so far took most of a second.
    close("cy")
    cut = checkpoint()
    expect receive("ann").ends_with("cy is cut off.\n")

    count = write_bytes("ann", "", 6s).bytes().utf8_lossy()
    expect count.starts_with("Time's up.\n") and count.contains("(1 for a, 2 for b)")
    expect count.ends_with("Waiting for cy to move.\n")

    // A read returns 100 ms after its text has arrived.
    news = write_bytes("ann", "", 10s).bytes()
    expect news.starts_with("cy leaves.\nA bot plays for cy.\ncy splits h3 in two.\n\n== Tuesday")
    expect 10_000 <= checkpoint().at - cut.at - 100 <= 11_000

    _ = send("ann", "vote a")
    expect send("bob", "vote a").contains("(2 for a, 1 for b)")
    expect send("cy", rejoin).contains("Wednesday's menu:")
  })
}

test "a player whom the server hangs up on is cut off too" with scenarios {
  with_server(() => {
    rejoin = start_game().ann
    expect write_bytes("ann", "say {"x".repeat(1021)}\n", 1s).is_closed()
    close("ann")
    expect receive("bob") == "ann is cut off.\n"
    expect send("phone", rejoin).ends_with("Type vote a or vote b.\n")
  })
}

test "a drop, a rejoin and the others' votes all at once cost nobody a vote" with scenarios {
  with_ten_second_turns(() => {
    rejoin = start_game().ann
    _ = simulate(
      only: [],
      () => tasks.all(
        () => close("ann"),
        () => send("phone", rejoin),
        () => tasks.map(["bob", "cy"], name => send(name, "vote a")),
      ),
    )

    wait(5s)
    expect send("phone", "vote b").contains("(2 for a, 1 for b)")
    wait(8s)  // A cut that was still being timed would have run out.
    expect receive("phone") == ""
  })
}

test "a game outlasts a cut of all its players" with scenarios {
  with_ten_second_turns(() => {
    rejoin = start_game().ann
    _ = send("ann", "vote b")
    before = send("ann", "look")
    expect before.contains("Monday's menu:") and before.contains("You've voted b.")
    for name in trio { close(name) }
    wait(3s)
    expect send("ann", rejoin).ends_with("ann is back.\n{before}")
  })
}

test "a table closes if none of its players comes back" with scenarios {
  with_ten_second_turns(() => {
    rejoin = start_game().ann
    _ = send("ann", "vote b")
    for name in trio { close(name) }
    wait(15s)
    expect send("ann", rejoin).ends_with("is kept for that token.\n")
    expect send("dee", "join dee").contains("At the table: dee.")
  })
}
