// Votes that arrive just after a count.
import tasks
import server/scenarios { wait, write_bytes_until }
import ../main { with_ten_second_turns, with_turn_time }
import ../rigged { likes_a, likes_b }
import ./helpers { receive, seat, seat_bots, send, start_game, trio }

const too_late = "! Too late for Monday's lunch. Vote again for Tuesday's.\n"

// Reads until just after the clock has ended a turn.
fn await_time_up(connection: Str) -> Text {
  reply = write_bytes_until(connection, "", 12s, reply => reply.bytes().contains("Time's up.\n"))
  reply.bytes().utf8_lossy()
}

test "a vote that comes just after the count says that it's for the next day" with scenarios {
  with_ten_second_turns(() => {
    _ = start_game()
    for name in ["ann", "bob"] { _ = send(name, "vote a") }
    dishes = send("cy", "vote a").cut_text("Tuesday's menu:\n").1 else panic("Tuesday didn't begin")
    titles = dishes.lines()[..2].map(row => row["  a  ".size..].cut_text("  ").0)

    expect send("cy", "vote b").ends_with("\nYour vote is b: {titles[1]}, on Tuesday.\n")
    expect send("cy", "vote a") == "Your vote is a: {titles[0]}, on Tuesday.\n"
    expect not receive("ann").contains("on Tuesday")
  })
}

test "a vote that just misses a count doesn't decide the next lunch" with scenarios {
  is_late = each(true, false)
  with_ten_second_turns(() => {
    seat(["ann"])
    seat_bots(["rex", "tib"])
    rigged.deal([likes_a, likes_a, likes_a])
    _ = send("ann", "start")
    count = await_time_up("ann")
    expect count.contains("(3 for a, 0 for b)") and count.contains("== Tuesday")

    if is_late { expect send("ann", "vote b") == too_late } else { wait(4s) }
    side = if is_late { "a" } else { "b" }
    reply = send("ann", "vote {side}")
    expect reply.starts_with("ann has voted.\nYour vote is {side}: ")
    expect reply.contains(", on Tuesday.\n-- The count --")
  })
}

test "only the player whose time ran out is too late, and nobody else hears of it" with scenarios {
  with_ten_second_turns(() => {
    rigged.deal_alike(3)
    _ = start_game()
    for name in ["ann", "bob"] { _ = send(name, "vote a") }
    _ = await_time_up("cy")
    replies = simulate(only: [], () => tasks.map(["ann", "cy"], name => send(name, "vote b")))
    expect replies[0].ends_with(", on Tuesday.\n") and replies[1].contains(too_late)
    expect receive("bob").ends_with("vote b.\nann has voted. Waiting for bob, cy to vote.\n")
  })
}

test "a vote is still too late after other refusals, a try and a look at the votes" with scenarios {
  with_ten_second_turns(() => {
    _ = start_game()
    board: Text = send("cy", "look").cut_text("Your secret tastes").0
    for name in ["ann", "bob"] { _ = send(name, "vote a") }
    _ = await_time_up("cy")
    expect send("cy", "vote c") == "! Type vote a or vote b.\n"
    expect send("cy", "pass")
      == "! It isn't your move. The losers of each vote move, one at a time.\n"
    expect send("cy", "try pass") == "That move would give:\n{board}"
    expect send("cy", "vote b") == too_late
    expect send("cy", "votes cy") == "cy's votes:\nMonday: no vote.\n"
    reply = send("cy", "vote b")
    expect reply.contains("\nYour vote is b: ") and reply.ends_with(", on Tuesday.\n")
  })
}

test "a player who has moved since their time ran out isn't too late" with scenarios {
  with_ten_second_turns(() => {
    _ = start_game()
    for name in ["ann", "bob"] { _ = send(name, "vote b") }
    _ = await_time_up("cy")
    expect send("cy", "vote a") == "! There's no vote just now.\n"
    _ = send("cy", "pass")
    expect send("cy", "vote a").ends_with(", on Tuesday.\n")
  })
}

test "the clock's pass isn't a move that a player has made" with scenarios {
  with_turn_time("1s", () => {
    seat(["ann"])
    seat_bots(["rex", "tib"])
    rigged.deal([likes_a, likes_b, likes_b])
    _ = send("ann", "start")
    expect await_time_up("ann").contains("Losers to move: ann.")
    expect await_time_up("ann").contains("ann passes.")
    expect send("ann", "vote b") == too_late
  })
}

test "a late vote names the day that was missed and the one that's open, however far apart"
    with scenarios {
  with_ten_second_turns(() => {
    rigged.deal([likes_a, likes_a, likes_a])
    rejoin = start_game().cy
    for name in ["ann", "bob"] { _ = send(name, "vote a") }
    _ = await_time_up("cy")
    _ = send("cy", "leave")
    for name in ["ann", "bob"] { _ = send(name, "vote a") }
    _ = send("cy", rejoin)
    expect send("cy", "vote b") == "! Too late for Monday's lunch. Vote again for Wednesday's.\n"
  })
}

test "a vote that just misses Sunday's count isn't taken for the next game" with scenarios {
  with_ten_second_turns(() => {
    _ = start_game()
    for _ in 0..6 {
      for name in trio { _ = send(name, "vote a") }
    }

    for name in ["ann", "bob"] { _ = send(name, "vote a") }
    _ = await_time_up("cy")
    expect send("cy", "vote b") == "! The game hasn't started.\n"
    _ = send("ann", "start")
    _ = receive("cy")
    expect send("cy", "vote b") == "! Too late for Sunday's lunch. Vote again for Monday's.\n"
  })
}
