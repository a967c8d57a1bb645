// Leaving a game, and the bot that then stands in.
import server/scenarios { close }
import ../main { with_server, with_ten_second_turns }
import ../rigged { likes_a, likes_b }
import ./helpers { outvote_ann, receive, send, start_game, trio }

test "a game doesn't wait for a player who has left" with scenarios {
  way = each("leave", "quit")
  with_server(() => {
    rigged.deal([likes_a, likes_b, likes_b])
    _ = start_game()
    _ = outvote_ann()
    _ = send("ann", way)
    close("ann")
    expect receive("bob").contains(
      "ann leaves.\nA bot plays for ann.\nann grafts h1 onto the neck of h2.\n\n== Tuesday"
    )
    _ = send("bob", "vote b")
    expect send("cy", "vote b").contains("a  (1 for a, 1 for b, tie goes to f2)")
  })
}

test "the table doesn't say that it's waiting for a player who has left" with scenarios {
  way = each("leave", "quit")
  with_ten_second_turns(() => {
    rigged.deal([likes_b, likes_a, likes_b])
    _ = start_game()
    _ = send("bob", way)
    _ = send("cy", "vote b")
    expect receive("ann")
      == "bob leaves.\nA bot plays for bob.\ncy has voted. Waiting for ann to vote.\n"
    expect send("cy", "look").ends_with("You've voted b. Waiting for ann to vote.\n")

    reply = send("ann", "vote b")
    expect reply.starts_with("ann has voted.\n") and reply.contains("-- The count --")
    expect reply.contains("Losers to move: bob.\nbob splits h2 in two.\n\n== Tuesday")
    expect not (reply + receive("cy")).contains("Waiting for")
  })
}

test "a bot votes and moves for a player who has left, by their tastes" with scenarios {
  with_server(() => {
    rigged.deal([likes_a, likes_b, likes_a])
    _ = start_game()
    for news in [send("bob", "leave"), receive("ann"), receive("cy")] {
      expect news == "bob leaves.\nA bot plays for bob.\n"
    }

    _ = send("ann", "vote a")
    count = send("cy", "vote a")
    expect count.contains("(2 for a, 1 for b)") and not count.contains("(bot)")
    expect count.contains("Losers to move: bob.\nbob splits h2 in two.\n\n== Tuesday")
  })
}

test "a bot doesn't change the vote of a player who has left" with scenarios {
  with_server(() => {
    rigged.deal([likes_a, likes_b, likes_a])
    _ = start_game()
    for line in ["vote a", "leave"] { _ = send("bob", line) }
    _ = send("ann", "vote a")
    count = send("cy", "vote a")
    expect count.contains("(3 for a, 0 for b)") and not count.contains("Losers")
  })
}

test "a player who left and is back votes for themselves in a vote that's still open"
    with scenarios {
  with_server(() => {
    rigged.deal([likes_a, likes_b, likes_a])
    rejoin = start_game().bob
    _ = send("bob", "leave")
    _ = send("ann", "vote a")
    expect send("bob", rejoin).ends_with("Type vote a or vote b.\n")
    expect send("cy", "vote a").contains("cy has voted. Waiting for bob to vote.\n")
    expect send("bob", "vote a").contains("(3 for a, 0 for b)")
  })
}

test "no bot plays for the last person to leave" with scenarios {
  with_server(() => {
    _ = start_game()
    for name in ["ann", "bob"] { _ = send(name, "leave") }
    expect send("cy", "leave").ends_with("A bot plays for bob.\ncy leaves.\n")
  })
}

test "a table that everyone has left is free again" with scenarios {
  with_server(() => {
    _ = start_game()
    for name in trio { _ = send(name, "leave") }
    expect send("dee", "join dee").contains("At the table: dee.")
  })
}
