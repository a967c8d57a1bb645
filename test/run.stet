// Plays seven-player games on real sockets, at many tables at once. PROGRAM is the built server's
// path, and PORT is a free port.
import exec
import net
import settings
import tasks
import unix

const table_count = 20

type Player {
  socket: net.Conn,
  name: Text = "",
  head: Int = 0,
  rejoin: Text = "",
  unread: Text = "",
}

fn Player.send(self, line: Str) { @socket.add("{line}\n".bytes) }

// Reads past the next `marker`, and returns what came before it.
fn Player.read_past(edit self, marker: Str) -> Text {
  loop {
    if @unread.contains("\n! ") { panic("a command was refused") }
    if @unread.find_bytes(marker) is some(at) {
      before: Text = @unread[..at]
      @unread = copy @unread[at + marker.size..]
      return before
    }

    @unread.add((@socket.next() else panic("the server hung up")).utf8_lossy())
  }
}

// Returns the players in the order of their heads.
fn start_game(port: net.Port, table_name: Str) -> List<Player> {
  var players = List<Player>()
  for number in 0..7 {
    var player = Player { socket: net.connect("127.0.0.1", port), name: "p{number}" }
    player.send("join {player.name} {table_name}")
    _ = player.read_past("type: ")
    player.rejoin = player.read_past("\n")
    _ = player.read_past("sits down.")
    players.push(player)
  }

  players[0].send("start")
  board = players[0].read_past("Power")
  for number in 0..7 {
    for head in 1..=7 {
      if board.contains("h{head} p{number}") { players[number].head = head }
    }
  }

  players.sort_by(player => player.head)
  players
}

// The longest reply to `votes` is a player's own, once they've voted on Sunday.
fn Player.look_up_own_week(edit self) {
  @send("votes {@name}")
  _ = @read_past("{@name}'s votes:\n")
  if @read_past("Sunday: ").count(") over ") != 6 { panic("a day's vote wasn't listed") }
}

// The owner of h1 gets all the power by Wednesday. After that, the other six lose and sprout daily.
fn play_week(port: net.Port, table_name: Str) {
  var players = start_game(port, table_name)
  for day, winners in [4, 2, 1, 1, 1, 1, 1] {
    for edit player in players {
      _ = player.read_past("Type vote a or vote b.")
      player.send(if player.head <= winners { "vote a" } else { "vote b" })
      if day == 6 and player.head == 1 { player.look_up_own_week() }
    }

    if day == 6 { break }
    tasks.each(edit players[winners..], (_, player) => {
      _ = player.read_past("Your move:")
      player.send(if day < 2 { "graft h{player.head} h2" } else { "sprout h{player.head}" })
    })
  }

  for edit player in players {
    last_count = player.read_past("== The bill ==")
    if last_count.count("- h") != 7 + 4 * 6 { panic("the hydra has the wrong number of heads") }
    _ = player.read_past("Best fed: ")
  }
}

// Drops all the players of one table too many, and counts the tables that can be rejoined.
fn abandon_tables(port: net.Port) {
  rejoins =
    tasks.map_index(1001, max_tasks: 20, number => { start_game(port, "empty{number}")[0].rejoin })

  _ = tasks.sleep(2s)  // The server has to see the last connections end.
  var kept = 0
  for rejoin in rejoins {
    var player = Player { socket: net.connect("127.0.0.1", port) }
    _ = player.read_past("for the commands.\n")
    player.send(rejoin)
    if player.read_past(".").ends_with(" is back") { kept += 1 }
  }

  if kept != 1000 { panic("the server kept the wrong number of tables") }
}

fn start_with_six_bots(port: net.Port, table_name: Str) -> Player {
  var player = Player { socket: net.connect("127.0.0.1", port) }
  player.send("join ann {table_name}")
  for number in 0..6 { player.send("bot bot{number}") }
  player.send("start")
  _ = player.read_past("Type vote a or vote b.")
  player
}

fn Player.look_promptly(edit self) {
  asked = Clock.monotonic()
  @send("look")
  _ = @read_past("At the table: dee.")
  if Clock.monotonic() - asked > 100ms { panic("bots held up another table") }
}

// A hundred tables play a lunch a second, all at the same moment, and a look comes right behind.
fn look_among_bots(port: net.Port) {
  var onlooker = Player { socket: net.connect("127.0.0.1", port) }
  onlooker.send("join dee quiet")
  _ = onlooker.read_past("computer player.")
  var players = tasks.map_index(100, number => start_with_six_bots(port, "bots{number}"))
  began = Clock.monotonic()
  for day in 1..=7 {
    _ = tasks.sleep(began + 1s * day - Clock.monotonic())
    for player in players { player.send("vote a\nsay Done.") }
    onlooker.look_promptly()
    for edit player in players {
      news = player.read_past("<ann> Done.")
      if not news.contains("-- The count --") { panic("a lunch wasn't served") }
      if news.contains("Your move:") { player.send("pass") }
    }

    onlooker.look_promptly()
  }
}

// Sends over 16 KB of talk and then a vote, and closes the connection with its replies unread.
fn talk_vote_and_close(take player: Player) {
  player.send("{"say {"x".repeat(1020)}\n".repeat(20)}vote b")
}

fn close_with_lines_waiting(port: net.Port) {
  var players = start_game(port, "hasty")
  talk_vote_and_close(players.remove(6))
  news = players[0].read_past(" is cut off.")
  if news.count("x\n") != 20 or not news.contains(" has voted.") { panic("a close lost a line") }
}

fn main() {
  program = Env.get("PROGRAM") else panic("PROGRAM isn't set")
  port = settings.port("PORT") else panic("PORT isn't set")
  command = exec.any_program(program, ["--listen", "127.0.0.1:{port}"])
  :started(server) = exec.start(command, exec.Start { output: :pipe, error: :inherit })
    else panic("the server didn't start")
  if Exec.stream(server, :output)?.next() is none { panic("the server didn't start") }

  _ = tasks.map_index(table_count, number => play_week(port, "table{number}"))
  look_among_bots(port)
  abandon_tables(port)
  close_with_lines_waiting(port)  // This abandons a table too, so it comes after they're counted.

  // On Windows, :term is a kill.
  stopped = exec.stop(server, :term, 10s)
  if stopped is not :exited(0) and Process.system() is not :windows {
    panic("the server didn't stop cleanly")
  }
}
