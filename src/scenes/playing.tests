// A game in which everyone stays, and acts in time.
import tasks
import server/scenarios
import ../main { with_server }
import ./helpers { outvote_ann, receive, send, start_game, trio }

test "a week is played through to the bill, and the table can play again" with scenarios {
  with_server(() => {
    _ = start_game()
    head = outvote_ann()
    expect send("bob", "sprout {head}").contains("! It isn't your move.")
    expect send("ann", "sprout {head}").starts_with("ann splits {head} in two.\n\n== Tuesday")
    expect receive("bob").contains("`- h4 ann")

    for _ in 0..6 {
      expect not receive("ann").contains("The bill")
      for name in trio { _ = send(name, "vote b") }
    }

    expect receive("ann").contains("== The bill ==")
    expect send("ann", "start").contains("== Monday")
  })
}

test "votes that arrive at once are all counted, once" with scenarios {
  with_server(() => {
    _ = start_game()
    replies =
      simulate(only: [], () => tasks.map(trio, name => send(name, "vote b") + receive(name)))
    for reply in replies {
      expect reply.count("-- The count --") == 1 and reply.contains("(0 for a, 3 for b)")
    }
  })
}

test "a move can be tried in private, and changes nothing" with scenarios {
  with_server(() => {
    _ = start_game()
    eldest = trio.first_where(name => send(name, "look").contains("h1 {name}")) else panic("no h1")
    before = send(eldest, "look")
    reply = send(eldest, "try graft h1 h2")
    expect reply.starts_with("That move would give:\nf1\n|- f2\n") and reply.contains("{eldest} 8,")
    expect send(eldest, "try sprout h2") == "! That head isn't yours.\n"
    expect send(eldest, "look") == before
    for name in trio { expect receive(name) == "" }
  })
}
