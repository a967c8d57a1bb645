// Clients that read too slowly, and clients that are slowed because they send too much.
import tasks
import server/scenarios { checkpoint, wait, write_bytes_until }
import ../main { with_server }
import ./helpers { receive, seat, send, send_and_listen, sit_down, speeches, start_game }

// A rival talks on the connection that they have, on a new one, or as a newcomer who then leaves.
// Or they have a bot come and go.
type Entrance = stay | rejoin | drop_in | bot
type Rival = Int where 0 <= it < 6
type Rant { rival: Rival, entrance: Entrance, start_ms: u8, is_terse: Bool }
type Uproar = List<Rant> where it.size <= 16

fn Rant.deliver(self, number: Int, rejoins: [Text]) {
  rival = @rival % rejoins.size
  words = speeches(28, if @is_terse { 1 } else { 1020 })
  wait(1ms * @start_ms)
  _ = match @entrance {
    :stay => send_and_listen("rival{rival}", words, 0s)
    :rejoin => send_and_listen("new{number}", "{rejoins[rival]}\n{words}", 0s)
    :drop_in => send_and_listen("new{number}", "join new{number}\n{words}leave\n", 0s)
    :bot => {
      name = "{number}".pad_end(16, 'x')
      send_and_listen("rival{rival}", "bot {name}\ndismiss {name}\n".repeat(14), 0s)
    }
  }
}

test "a player who stops reading is dropped, and delays nobody" with scenarios {
  with_server(() => {
    seat(["ann", "bob"])
    speech = "x".repeat(1000)
    for _ in 0..200 { expect send("ann", "say {speech}") == "<ann> {speech}\n" }
    expect receive("bob").ends_with("! You fell too far behind.\n")
    expect receive("ann") == "bob leaves.\n"
  })
}

test "a player who takes no output for a minute is hung up on" with scenarios {
  with_server(() => {
    seat(["ann", "bob"])
    _ = send_and_listen("ann", "rules\n".repeat(100), 0s)  // The replies fill the socket in 4s.
    wait(60s)
    expect receive("bob") == ""
    wait(10s)
    expect receive("bob") == "ann leaves.\n"
  })
}

test "a flood of talk is slowed, and none of it is lost" with scenarios {
  with_server(() => {
    seat(["ann", "bob"])
    since = checkpoint()
    echo = write_bytes_until(
      "ann",
      "say hi\n".repeat(80),
      10s,
      reply => reply.bytes() == "<ann> hi\n".repeat(80),
    )
    expect not echo.is_closed() and 4900 <= checkpoint().at - since.at < 6000
    expect receive("bob") == "<ann> hi\n".repeat(80)
  })
}

test "a player can't flood a rival off the table by rejoining for new bursts" with scenarios {
  with_server(() => {
    rejoin = start_game().ann
    _ = tasks.map_index(6, i => {
      wait(50ms * i)
      send_and_listen("phone{i}", "{rejoin}\n{speeches(29)}", 200ms)
    })

    heard = send("bob", "vote a")
    expect not heard.last_bytes(40).contains("too far behind") and heard.contains("Your vote is a:")
  })
}

test "a player who's being slowed isn't dropped when three rivals talk at once" with scenarios {
  names = ["ann", "bob", "cy", "dee"]
  with_server(() => {
    seat(names)
    heard = tasks.map(names, name => {
      if name != "ann" { wait(150ms) }
      send_and_listen(name, if name == "ann" { "look\n".repeat(40) } else { speeches(29) }, 5s)
    })

    for text in heard { expect text.count("x\n") == 3 * 29 }
  })
}

test "whatever rivals do, a player is sent at most 32 KB at once, and then 64 KB a second" (
  last_rival: Rival,
  is_playing: Bool,
  uproar: Uproar,
  ticks: u8,
) with scenarios {
  with_server(() => {
    rejoins = List.filled_by(last_rival + 1, rival => sit_down("rival{rival}"))
    seat(["ann"])
    if is_playing { _ = send("ann", "start") }

    time = 4ms * ticks
    (heard, _) = tasks.all(
      () => send_and_listen("ann", "", time),
      () => tasks.map_index(uproar.size, at => uproar[at].deliver(at, rejoins)),
    )
    expect heard.size <= (32 << 10) + 64 * time.ms()
    expect send("ann", "say Still here.").contains("<ann> Still here.\n")
  })
}
