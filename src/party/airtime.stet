// Limits how much one seat can make the others read. Each seat's airtime stays with the table, so
// nobody gets more by reconnecting.
part of party

// The bytes that one seat may have each of the others sent, by talking or by coming and going. All
// seven bursts together have to fit well within an outbox.
const airtime_limit = BucketLimit { n: 10 << 10, per: 1s, burst: 4 << 10 }

// This covers the news of a player's arrival, and of their being cut off and leaving.
const arrival_size = 256

// Returns false if the command has to wait. Votes and moves never do.
pub fn Party.take_airtime(edit self, client: ClientId, command: Command) -> Bool {
  (wanted, size) = match command {
    :join(_, _) => (Seat.of(@members.size), arrival_size)
    :rejoin(_, token) => (@seat_kept_for(token), arrival_size)
    :at_table(:say(message)) => (some(@seat_of(client)), @speech(@seat_of(client), message).size)
    :at_table(:seat_bot(_) | :dismiss_bot(_)) => (some(@seat_of(client)), arrival_size)
    else => return true
  }

  seat = wanted else return true  // The command will be refused.
  decision = @airtime[seat].try_take_many(airtime_limit, Clock.monotonic(), size) catch _ {
    panic("a line is longer than a burst")
  }

  decision is :allowed
}

// Those who move up a seat take their airtime along, or a dismissal would be charged to a neighbor.
fn Party.shift_airtime(edit self, vacated: Seat) {
  for later in vacated..@members.size { @airtime.swap(later, later + 1) }
}
