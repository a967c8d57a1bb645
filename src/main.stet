// The Hydra Orders Lunch: a voting game that's played over TCP, a line at a time.
import cli
import net
import tasks
import server/listener
import ./hall { SharedHall }
import ./privacy
import ./talk
import ./timekeeper

type TurnTime = Duration where it >= 1s, "has to be at least 1s"

// Serves The Hydra Orders Lunch.
data Options is cli.Cli {
  listen: net.Address,       // where players connect
  turn_time: TurnTime = 2m,  // how long a vote or a move may take
}

// The exit code is 2 for a bad option, and 1 for any other failure.
fn main() {
  Options { listen: address, turn_time } = cli.read<Options>("hydra")
  with SharedHall = hall.new(turn_time) {
    has_listened = listener.serve(
      address.host,
      address.port,
      talk.options,
      port => Console.line("listening on {address.line_with_port(port)}"),
      connection => talk.handle_connection(edit connection),
      talk.send_goodbye,
      background: timekeeper.run,
    )
    if not has_listened { tasks.quit(1) }
  }
}
