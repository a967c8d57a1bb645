// Has people come and go at one table over many games, and predicts from a plain model what each
// token gets from `rejoin`: a seat, a bill, both or neither.
import tasks
import ./clients { connect, disconnect, keep_time, receive, send }
import ./hall { SharedHall }
import ./party { ClientId }
import ./replies { game_over_text, rejoin_in, token_of }

with SharedHall = hall.new(10s)

// A guest who's `unseated` has no seat to take back.
type Standing = here | cut_off | left | unseated

// `ending` is what the guest should be told of their latest game, if it reached a bill.
type Guest { client: ClientId, token: Text, standing: Standing = :here, ending: Text = "" }

type Club { guests: List<Guest> = [], has_bots: Bool = false, is_playing: Bool = false }

type Event = join | start | run_out_the_clock | leave(pick: u8) | drop(pick: u8) | rejoin(pick: u8)

fn Club.host(self) -> ClientId? {
  @guests.first_where(guest => guest.standing == :here)?.client
}

fn Club.join(edit self) {
  if @is_playing or @guests.count(guest => guest.standing == :here) == 5 { return }
  client = connect()
  send(client, "join p{@guests.size}")
  @guests.push(Guest { client, token: token_of(rejoin_in(receive(client))) })
  if not replace(edit @has_bots, true) {
    for name in ["rex", "tib"] { send(client, "bot {name}") }
  }
}

fn Club.start(edit self) {
  if @is_playing { return }
  send(@host() else return, "start")
  @is_playing = true
  for edit guest in @guests {
    if guest.standing == :here { guest.ending = "" }
  }
}

// With nobody here, everyone has left long before Sunday, and there's no bill.
fn Club.run_out_the_clock(edit self) {
  if not @is_playing { return }
  for _ in 0..7 * 6 {
    _ = tasks.sleep(10s)
    keep_time("lunch")
  }

  ending = @host().map(host => game_over_text(receive(host)))
  @is_playing = false
  for edit guest in @guests {
    if guest.standing == :unseated { continue }
    guest.ending = ending else ""
    if guest.standing != :here { guest.standing = :unseated }
  }
}

fn Club.go(edit self, pick: u8, standing: Standing) {
  if @guests.is_empty() { return }
  edit guest = @guests[pick % @guests.size]
  if guest.standing != :here { return }
  if standing == :left { send(guest.client, "leave") }
  disconnect(guest.client)
  guest.standing = if @is_playing { standing } else { :unseated }
}

fn Club.rejoin(edit self, at: Size) {
  client = connect()
  guest = copy @guests[at]
  most = guest.token.first_bytes(31)
  for guess in ["cave {guest.token}", "lunch {most}", "lunch {most}x", "lunch {guest.token}0"] {
    expect send(client, "rejoin {guess}") fails :bad_token
  }

  line = "rejoin lunch {guest.token}"
  if guest.standing != :unseated {
    send(client, line)
    (seat, rest) = receive(client).cut_text("That game is over.")
    expect seat.starts_with("p{at} is back.\n") and not seat.contains("Best fed")
    expect (rest.map(bill => "That game is over.{bill}") else "") == guest.ending
    @guests[at] = Guest { ..guest, client, standing: :here }
  } else if guest.ending == "" {
    expect send(client, line) fails :bad_token
  } else {
    send(client, line)
    expect receive(client) == guest.ending
    expect send(client, "look") fails :not_seated
  }

  news = if guest.standing == :unseated { "" } else { "p{at} is back.\n" }
  for other in @guests {
    if other.standing == :here and other.client != client { expect receive(other.client) == news }
  }
}

fn Club.play(edit self, event: Event) {
  match event {
    :join => @join()
    :start => @start()
    :run_out_the_clock => @run_out_the_clock()
    :leave(pick) => @go(pick, :left)
    :drop(pick) => @go(pick, :cut_off)
    :rejoin(pick) => if not @guests.is_empty() { @rejoin(pick % @guests.size) }
  }

  for guest in @guests {
    if guest.standing == :here { _ = receive(guest.client) }
  }

  // The table closes once all its people have left.
  if @guests.all(guest => guest.standing is :left | :unseated) {
    for edit guest in @guests { guest.standing = :unseated }
    @has_bots = false
    @is_playing = false
  }
}

type Evening = List<Event> where it.size <= 30

test "rejoin shows a token the bill of its latest game once that's over, and no other" (
  events: Evening,
) {
  var club = Club {}
  for event in [Event.join, :join, :start] + events { club.play(event) }
  for at in 0..club.guests.size { club.play(:rejoin(u8(at))) }
}
