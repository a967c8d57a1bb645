// Ends turns that take too long, and the wait for players who are cut off, so that nobody can hold
// up a table.
import shared_state
import tasks
import ./hall { SharedHall }

pub fn run() {
  while tasks.sleep(1s) is :woke {
    now = Clock.monotonic()
    for table_name in shared_state.read(SharedHall, hall => hall.overdue_tables(now)) {
      // A panic at one table mustn't end the server.
      tasks.isolated(() => keep_time(table_name)) catch report {
        Log.line("couldn't end a turn: {report}")
      }
    }
  }
}

fn keep_time(table_name: Str) {
  shared_state.change(SharedHall, (hall, tx) => hall.keep_time(edit tx, table_name))
}
