// Closing a connection while some of its lines are still waiting.
import server/scenarios { checkpoint, close, wait }
import ../main { with_server, with_ten_second_turns }
import ../rigged { likes_a, likes_b }
import ./helpers { receive, send, send_and_listen, speeches, start_game, trio }
import ./voting_records { for_hero }

// Sends the lines all at once, and closes the connection after `delay` without reading.
fn send_and_close(connection: Str, lines: Str, delay: Duration = 0s) {
  _ = send_and_listen(connection, lines, 0s)
  wait(delay)
  close(connection)
}

// Some lines to send. Long talk runs out of airtime, and many short lines outrun the pace.
type Burst = rant(u8) | chatter(u8) | blanks(u8) | vote_a | vote_b | pass | rules | leave | quit
type Backlog = List<Burst> where it.size <= 6

fn Burst.lines(self) -> Text {
  match self {
    :rant(count) => speeches(count % 9)
    :chatter(count) => speeches(count % 40, 2)
    :blanks(count) => "\n".repeat(count % 40)
    :vote_a => "vote a\n"
    :vote_b => "vote b\n"
    :pass => "pass\n"
    :rules => "rules\n"
    :leave => "leave\n"
    :quit => "quit\n"
  }
}

test "a vote and a quit that wait behind slowed talk outlast a close" with scenarios {
  (count, size, delay) = each((6, 1000, 0s), (60, 2, 1s))
  with_ten_second_turns(() => {
    rigged.deal_alike(3)
    _ = start_game()
    _ = send("bob", "vote b")
    _ = send("cy", "vote a")
    _ = receive("bob")
    send_and_close("ann", "{speeches(count, size)}vote b\nquit\n", delay)
    wait(4s)
    for name in ["bob", "cy"] {
      news = receive(name)
      expect news.starts_with("{"<ann> {"x".repeat(size)}\n".repeat(count)}ann has voted.\n")
      expect news.cut_text("(1 for a, 2 for b)").1?.contains("\nann leaves.\n") == true
      expect not news.contains("cut off")
    }

    expect send("bob", "votes ann") == "ann's votes:\n{for_hero}"
  })
}

test "a move that waits behind slowed talk opens the next day, and only then is its player cut off"
    with scenarios {
  with_ten_second_turns(() => {
    rigged.deal_alike(3)
    _ = start_game()
    for name in ["ann", "bob"] { _ = send(name, "vote a") }
    _ = send("cy", "vote b")
    for name in ["ann", "bob"] { _ = receive(name) }
    send_and_close("cy", "{speeches(8)}sprout h3\n")
    wait(2s)
    talk = "<cy> {"x".repeat(1000)}\n".repeat(8)
    for name in ["ann", "bob"] {
      news = receive(name)
      expect news.starts_with("{talk}cy splits h3 in two.\n\n== Tuesday, lunch 2 of 7 ==\n")
      expect news.ends_with("\nType vote a or vote b.\ncy is cut off.\n")
      expect news.count("cut off") == 1
    }
  })
}

test "a player is only cut off after their last whole line" with scenarios {
  with_ten_second_turns(() => {
    rigged.deal_alike(3)
    rejoin = start_game().ann
    send_and_close("ann", "{speeches(6)}vote b\nvote a")
    wait(2s)
    talk = "<ann> {"x".repeat(1000)}\n".repeat(6)
    for name in ["bob", "cy"] {
      expect receive(name) == "{talk}ann has voted. Waiting for bob, cy to vote.\nann is cut off.\n"
    }

    expect send("ann", rejoin).contains("You've voted b.")
  })
}

test "a closed connection's lines keep the usual pace, until a rejoin drops them" with scenarios {
  with_server(() => {
    rejoin = start_game().ann
    since = checkpoint()
    send_and_close("ann", "{speeches(80, 2)}vote b\n")
    heard = send_and_listen("bob", "", 2s).count("<ann> xx\n")
    due = 30 + (checkpoint().at - since.at) / 100
    expect due - 1 <= heard <= due
    _ = send("phone", rejoin)
    wait(5s)
    expect receive("bob").ends_with("ann is back.\n")
    expect send("phone", "look").ends_with("Type vote a or vote b.\n")
  })
}

test "64 KB of lines outlast a close, even if they arrive while an earlier line is being slowed"
    with scenarios {
  with_server(() => {
    _ = start_game()
    _ = send_and_listen("ann", speeches(8), 0s)
    send_and_close("ann", "{speeches(56)}vote b\n")
    news = send_and_listen("bob", "", 10s)
    expect news.count("x\n") == 64 and news.contains("ann has voted.")
  })
}

test "whenever a player closes, the table reads what it would have if they'd waited for the replies" (
  backlog: Backlog,
  delay: u8,
  is_rejoining: Bool,
  has_half_line: Bool,
) with scenarios {
  lines = backlog.map(burst => burst.lines()).join("")
  with_server(() => {
    news = ["patient", "hasty"].map(table_name => {
      rigged.deal([likes_a, likes_b, likes_b])
      rejoin = start_game(table_name).ann
      for name in ["bob", "cy"] { _ = send(name, "vote b") }
      (connection, opening) = if is_rejoining { ("phone", "{rejoin}\n") } else { ("ann", "") }

      if table_name == "patient" {
        _ = send_and_listen(connection, opening + lines, 30s)
        close(connection)
      } else {
        ending = if has_half_line { "vote a" } else { "" }
        send_and_close(connection, opening + lines + ending, 10ms * delay)
        wait(30s)
      }

      heard = send_and_listen("bob", "", 1s)

      // The next table's players need new connections of the same names.
      for name in trio.filter(name => name != connection) { close(name) }
      heard
    })

    expect news[1] == news[0]
  })
}
