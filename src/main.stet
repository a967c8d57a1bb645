// The Hydra Orders Lunch: a voting game that's played over TCP, a line at a time.
import cli
import net
import tasks
import server/listener
import ./archive { Archive, Bill }
import ./game { Game }
import ./hall { Hall, SharedHall }
import ./party { Party }
import ./privacy
import ./talk
import ./timekeeper
import ./views

type TurnTime = Duration where it >= 1s, "has to be at least 1s"

// Serves The Hydra Orders Lunch.
data Options is cli.Cli {
  listen: net.Address,       // where players connect
  turn_time: TurnTime = 2m,  // how long a vote or a move may take
}

// The claims on these functions say who may do what, so nothing may go round them.
claim never uses Party.join except [Hall.run]
claim never uses Party.act except [Hall.run]
claim never uses Party.vote except [Party.act]
claim never uses Party.move except [Party.act]
claim never uses Game.vote except [Party.vote, Party.end_turn]
claim never uses Game.move except [Party.move, Party.end_turn]
claim never uses Game.serve except [Party.end_turn]
claim never uses Party.end_turn except [Party.time_out_turn, Party.end_finished_turns]
claim never uses Party.time_out_turn except [Party.keep_time]
claim never uses Party.unseat except [Party.leave, Party.cut_off, Party.dismiss_bot]
claim never uses Party.leave_game except [Party.leave, Party.keep_time]
claim never uses Party.leave except [Hall.run]
claim never uses views.bill except [Bill.new]
claim never uses Bill.new except [Party.present_bill]
claim never uses Archive.find except [Hall.rejoin]

// The exit code is 2 for a bad option, and 1 for any other failure.
fn main() {
  Options { listen: address, turn_time } = cli.read<Options>("hydra")
  with SharedHall = hall.new(turn_time) {
    has_listened = listener.serve(
      address.host,
      address.port,
      talk.options,
      port => Console.line("listening on {address.line_with_port(port)}"),
      connection => talk.handle_connection(edit connection),
      talk.send_goodbye,
      background: timekeeper.run,
    )
    if not has_listened { tasks.quit(1) }
  }
}
