// Handles one connection: it runs each line as a command, and sends whatever is in its outbox.
import net
import rate_limit
import shared_state
import tasks
import server/listener
import ./command
import ./hall { SharedHall, max_outbox_size, output_signal }
import ./party { ClientId }

const max_line_size = 1024

// How long a client may stay silent before sitting down, or in the middle of a line.
const patience = 5m

// Faster lines are slowed down, so that one connection can't keep the server busy.
const pace = rate_limit.BucketLimit { n: 10, per: 1s, burst: 30 }

// How long a line waits before it asks for airtime again.
const retry_delay = 100ms

// Nothing ever wakes this. See `read_ahead`.
const no_signal = tasks.Notify.new()

pub const options: listener.Options = listener.Options {
  idle_timeout: patience,
  read_timeout: patience,
  shutdown_timeout: 4s,
  files_per_connection: 0,
  memory_per_connection: 2 * max_outbox_size,
  limits: tasks.Limits { cpu: :per_slice(10s), memory: 4 << 20 },
}

// However the connection ends, even in a panic, this takes its client out of the hall.
unique type Visit { client: ClientId } cleanup disconnect(client)

fn disconnect(client: ClientId) {
  shared_state.change(SharedHall, (hall, tx) => hall.disconnect(edit tx, client))
}

pub fn handle_connection(edit connection: listener.Connection) {
  visit = Visit { client: shared_state.change(SharedHall, (hall, tx) => hall.connect(edit tx)) }
  var allowance = rate_limit.Bucket.full(pace, Clock.monotonic())
  loop {
    outbox = shared_state.change(SharedHall, (hall, _) => hall.take_outbox(visit.client))
    deliver(edit connection, outbox.text)
    if outbox.is_last { return }

    line = next_line(edit connection, visit.client) else continue
    keep_pace(edit connection, edit allowance)
    while not try_line(visit.client, line) { pause(edit connection, retry_delay) }
  }
}

// A client that has closed may still have lines waiting. So its text is dropped, and its connection
// only ends once a read finds no more. After a failed `Connection.send`, no read would work.
fn deliver(edit connection: listener.Connection, text: Str) {
  if text.is_empty() { return }
  read_ahead(edit connection, 0s)
  match tasks.idle_write_timeout(options.write_timeout, () => Net.write(connection.socket, text)) {
    :sent | :closed => {}
    :canceled => fail listener.EndReason.draining
    :timed_out | :malformed => fail listener.EndReason.aborted
  }
}

// Takes in up to 64 KB of lines, until `time` is up or the client closes. Closing, or a write after
// that, may reset the connection, and some systems then discard whatever hasn't been read.
fn read_ahead(edit connection: listener.Connection, time: Duration) {
  // `wait_for` keeps whatever arrives during its wait for the next read, and that's all that we
  // want of it. So it gets a signal that never comes, and a condition that never ends the wait.
  _ = connection.wait_for(no_signal, time, () => false) catch :aborted {
    // The connection was reset, but the lines that were kept can still be read. Failing here would
    // drop them, so it's left to the read that finds no more to end the connection.
  }
}

fn keep_pace(edit connection: listener.Connection, edit allowance: rate_limit.Bucket) {
  while allowance.try_take(pace, Clock.monotonic()) is :wait(delay) {
    pause(edit connection, delay)
  }
}

// The delay is spent reading ahead, but that returns early if the client closes. The sleep makes up
// whatever is left, or the callers would retry in a busy loop for a closed client's waiting lines.
// A shutdown doesn't end the reading, so it's looked for in between.
fn pause(edit connection: listener.Connection, delay: Duration) {
  end = Clock.monotonic() + delay
  read_ahead(edit connection, delay)
  if listener.is_draining() or tasks.sleep(end - Clock.monotonic()) is not :woke {
    fail listener.EndReason.draining
  }
}

// Returns none if there's output to send before a line has arrived.
fn next_line(edit connection: listener.Connection, client: ClientId) -> List<u8>? {
  // A seated player may be waiting for friends. TCP keepalive drops one that's really gone.
  is_seated = shared_state.read(SharedHall, hall => hall.is_seated(client))
  connection.idle_timeout = if is_seated { forever } else { patience }

  connection.mark_idle()
  connection.read_line_or(
    max_line_size,
    output_signal(client),
    () => shared_state.read(SharedHall, hall => hall.has_output(client)),
  )
}

// Runs the line or refuses it. Returns false if it has to wait for airtime.
fn try_line(client: ClientId, line: [u8]) -> Bool {
  require line.size <= max_line_size  // So it fits in a burst of airtime.

  shared_state.change(SharedHall, (hall, tx) => {
    parsed = command.parse(line)
    has_airtime = hall.take_airtime(client, parsed)
    if has_airtime { hall.run(edit tx, client, parsed) }
    has_airtime
  }) catch refusal {
    shared_state.change(SharedHall, (hall, tx) => hall.refuse(edit tx, client, refusal))
    true
  }
}

// The listener calls this whenever a connection ends, unless handle_connection returned normally.
pub fn send_goodbye(socket: net.Conn, reason: listener.EndReason) {
  farewell = match reason {
    :full => "! The server is full.\n"
    :draining => "! The server is shutting down.\n"
    :idle => "! You were silent for too long.\n"
    :too_long => "! That line is too long.\n"
    :stopped(_) | :closed | :aborted => return
  }

  _ = Net.write(socket, farewell)
}
