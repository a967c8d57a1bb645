// Has players come and go during a game, and predicts the news from a plain model of who's waited
// for, and how long, and of what a bot does for those who aren't. People's moves are all passes.
// The model also predicts what `votes` lists for each of them, which votes come too late, and what
// they read on rejoining.
import tasks
import ./clients { connect, disconnect, keep_time, overdue_tables, receive, receive_lines, send }
import ./hall { SharedHall }
import ./menu { Dish, Flavor, days }
import ./model { Model }
import ./party { ClientId }
import ./referee { label, letter, lines_of }
import ./replies { rejoin_in }
import ./rigged

const turn_seconds = 10

with SharedHall = hall.new(1s * turn_seconds)

fn is_news(line: Str) -> Bool {
  [" is cut off.", " is back.", " leaves.", " passes.", "Time's up.", " for b)", " =="].any(
    ending => line.ends_with(ending)
  ) or ["Losers", "A bot plays", " splits ", " grafts "].any(words => line.contains(words))
}

// The model's times are in seconds from the start of the game.
type Standing = here | cut_off(at: Int) | left | bot

// `record` has a line on the guest's vote at each count. `missed` is the day and the second of a
// count for which their time ran out, if they haven't tried to vote or made a move since.
type Guest {
  name: Text,
  client: ClientId,
  rejoin: Text,
  standing: Standing = :here,
  is_for_b: Bool? = none,
  record: List<Text> = [],
  missed: (Int, Int)? = none,
}

fn Guest.has_bot(self) -> Bool { @standing is :left | :bot }

// `news` is what everyone who's here has yet to read.
type Sitting {
  guests: List<Guest>,
  hydra: Model,
  now: Int = 0,
  turn_began: Int = 0,
  day: Int = 0,
  eaten: List<Dish> = [],
  movers: List<Int> = [],
  news: List<Text> = [],
}

fn ranking_at(seat: Int) -> List<Flavor> { List.filled_by(6, at => Flavor.all[(seat + at) % 6]) }

fn worth_at(seat: Int, dish: Dish) -> Int {
  ranking = ranking_at(seat)
  [dish.first, dish.second].sum(flavor => Int(ranking.find(flavor) else panic("no such flavor")))
}

fn favors_b(seat: Int, day: Int) -> Bool {
  worth_at(seat, rigged.meals[day].b) > worth_at(seat, rigged.meals[day].a)
}

fn vote_line(day: Int, is_for_b: Bool?) -> Text {
  referee.vote_line(day, [rigged.meals[day].a, rigged.meals[day].b], is_for_b)
}

// The last `bots` of the guests are bots, whose clients never sit down.
fn start_sitting(count: Size, bots: Size) -> Sitting {
  var guests = List.filled_by(count - bots, number => {
    client = connect()
    send(client, "join p{number}")
    Guest { name: "p{number}", client, rejoin: rejoin_in(receive(client)) }
  })

  for number in guests.size..count {
    send(guests[0].client, "bot p{number}")
    guests.push(Guest { name: "p{number}", client: connect(), rejoin: "", standing: :bot })
  }

  rigged.deal(List.filled_by(count, seat => ranking_at(seat)))
  send(guests[0].client, "start")
  for guest in guests { _ = receive(guest.client) }
  Sitting { guests, hydra: Model(count) }
}

fn Sitting.is_over(self) -> Bool { @day == 7 or @guests.all(guest => guest.has_bot()) }

fn Sitting.end_turn(edit self) {
  if @movers.is_empty() {
    @count_votes()
  } else {
    mover = @movers.remove(0)
    move = if @guests[mover].has_bot() { @move_as_bot(mover) } else { "passes" }
    @news.push("{@guests[mover].name} {move}.")
  }

  @turn_began = @now
  if @day == 7 {
    @news.push("== The bill ==")
  } else if @movers.is_empty() {
    @news.push("== {days[@day]}, lunch {@day + 1} of 7 ==")
  }
}

fn Sitting.move_as_bot(edit self, seat: Int) -> Text {
  (head, onto) = @hydra.best_graft(@guests.size, seat) else {
    @hydra.sprout(seat + 1)
    return "splits h{seat + 1} in two"
  }

  expect @hydra.graft(head, onto)
  "grafts h{head} onto {if onto > 0 { "the neck of " } else { "" }}{label(onto)}"
}

fn Sitting.count_votes(edit self) {
  var votes = List<Bool>()
  for seat, edit guest in @guests {
    if guest.is_for_b is none and guest.has_bot() { guest.is_for_b = favors_b(seat, @day) }
    if guest.is_for_b is none { guest.missed = (@day, @now) }
    guest.record.push(vote_line(@day, guest.is_for_b))
    votes.push(guest.is_for_b.take() else false)
  }

  has_b_won = @hydra.votes_for_b(@hydra.lowest_fork(), votes)
  @news.append(referee.count(@hydra, @guests.map(guest => guest.name), votes).filter(is_news))
  @eaten.push(if has_b_won { rigged.meals[@day].b } else { rigged.meals[@day].a })
  @day += 1
  for seat, is_for_b in votes {
    if is_for_b != has_b_won and @day < 7 { @movers.push(seat) }
  }

  @movers.sort_by(seat => -@hydra.power(votes.size, seat))
  losers = @movers.map(seat => @guests[seat].name).join(", ")
  if losers != "" { @news.push("Losers to move: {losers}.") }
}

fn Sitting.is_waiting(self) -> Bool {
  if @movers.first() is some(mover) { return not @guests[mover].has_bot() }
  @guests.any(guest => guest.is_for_b is none and not guest.has_bot())
}

fn Sitting.move_on(edit self) {
  while not @is_over() and not @is_waiting() { @end_turn() }
}

fn Sitting.mark(edit self, seat: Int, standing: Standing, news: Str) {
  @guests[seat].standing = standing
  @news.push("{@guests[seat].name} {news}")
  if standing == :left { @news.push("A bot plays for {@guests[seat].name}.") }
  @move_on()
}

// The timekeeper may be late, and then it has to catch up on each second in order.
fn Sitting.wait(edit self, seconds: Int) {
  _ = tasks.sleep(1s * seconds)
  for table_name in overdue_tables() { keep_time(table_name) }

  @now += seconds
  for second in @now - seconds..=@now {
    if not @is_over() and second == @turn_began + turn_seconds {
      @news.push("Time's up.")
      @end_turn()
      @move_on()
    }

    for seat in 0..@guests.size {
      if not @is_over() and @guests[seat].standing == :cut_off(second - turn_seconds) {
        @mark(seat, :left, "leaves.")
      }
    }
  }
}

type Deed = vote_a | vote_b | pass | drop | leave | quit | rejoin

// Skips a deed that the player is in no position to do.
fn Sitting.act(edit self, seat: Int, deed: Deed) {
  client = @guests[seat].client
  if @guests[seat].standing == :bot { return }
  if @is_over() or (deed != :rejoin and @guests[seat].standing != :here) { return }
  match deed {
    :vote_a | :vote_b => if @movers.is_empty() {
      send(client, "vote {letter(deed == :vote_b)}")
      if @guests[seat].missed.take() is some((day, at)) and @now < at + 3 {
        expect receive_lines(client)
          == ["! Too late for {days[day]}'s lunch. Vote again for {days[@day]}'s."]
        for guest in @guests {
          if guest.standing == :here { expect receive_lines(guest.client) == [] }
        }

        return
      }

      @guests[seat].is_for_b = deed == :vote_b
      @move_on()
    }
    :pass => if @movers.first() == seat {
      send(client, "pass")
      @guests[seat].missed = none
      @end_turn()
      @move_on()
    }
    :drop => {
      disconnect(client)
      @mark(seat, :cut_off(@now), "is cut off.")
    }
    :leave | :quit => {
      send(client, deed.name)
      disconnect(client)
      @mark(seat, :left, "leaves.")
    }
    :rejoin => {
      @guests[seat].client = connect()
      send(@guests[seat].client, @guests[seat].rejoin)
      disconnect(client)  // This may have been open until now.
      @guests[seat].standing = :here
      @expect_return(seat)
    }
  }
}

// The guest reads every lunch so far, and then what `look` shows. The others just read one line.
fn Sitting.expect_return(self, seat: Int) {
  client = @guests[seat].client
  var lines: List<Text> = ["{@guests[seat].name} is back."]
  for guest in @guests {
    if guest.standing == :here and guest.client != client {
      expect receive_lines(guest.client) == lines
    }
  }

  if not @eaten.is_empty() { lines.push("Eaten so far:") }
  for day, dish in @eaten {
    lines.push("{days[day]}: {dish.title}, worth {worth_at(seat, dish)} to you.")
  }

  reply = receive_lines(client)
  send(client, "look")
  expect reply == lines + receive_lines(client)
}

fn Sitting.expect_news(edit self) {
  for guest in @guests {
    if guest.standing == :here { expect receive_lines(guest.client).filter(is_news) == @news }
  }

  @news.clear()
}

// Has one guest ask for everyone's votes. Nobody else reads anything.
fn Sitting.expect_records(self, seat: Int) {
  asker = @guests[seat]
  if @is_over() or asker.standing != :here { return }
  for voter in @guests {
    var lines = copy voter.record
    if voter.name == asker.name and voter.is_for_b is not none {
      lines.push(vote_line(@day, voter.is_for_b))
    }

    send(asker.client, "votes {voter.name}")
    expect receive_lines(asker.client) == referee.voting_record(voter.name, lines)
  }

  for guest in @guests {
    if guest.standing == :here { expect receive_lines(guest.client) == [] }
  }
}

// Once the game has ended, seats are only kept for those who are here. The others may read its
// bill, unless they all left before it had one.
fn Sitting.expect_seats(self) {
  for guest in @guests {
    if guest.standing is :here | :bot { continue }
    client = connect()
    if @day < 7 {
      expect send(client, guest.rejoin) fails :bad_token
    } else {
      send(client, guest.rejoin)
      expect receive_lines(client).first_items(2) == ["That game is over.", "== The bill =="]
      expect send(client, "look") fails :not_seated
    }
  }
}

type Chair = Int where 0 <= it < 5
type Pause = Int where 1 <= it <= 12
type Event = one(Chair, Deed) | all(Deed) | pause(Pause)

// Each player's deed comes in a second of its own. The game is then left to run out.
fn play_sitting(count: Size, events: [Event], bots: Size = 0) {
  var sitting = start_sitting(count, bots)
  for event in events {
    deeds: List<(Int, Deed)> = match event {
      :one(chair, deed) => [(chair % count, deed)]
      :all(deed) => List.filled_by(count, seat => (Int(seat), deed))
      :pause(_) => []
    }

    if event is :pause(seconds) { sitting.wait(seconds) }
    for (seat, deed) in deeds {
      sitting.wait(1)
      sitting.expect_news()
      sitting.expect_records(sitting.now % count)
      sitting.act(seat, deed)
    }

    sitting.expect_news()
  }

  while not sitting.is_over() {
    sitting.wait(3)
    sitting.expect_news()
    sitting.expect_records(sitting.day % count)
  }

  sitting.expect_seats()
}

test "whoever comes and goes, a game waits for the right players, for the right time" (
  is_large: Bool,
  events: List<Event>,
) {
  play_sitting(if is_large { 5 } else { 3 }, events)
}

test "a game waits for the right people among bots, which play by the rules and never alone" (
  is_large: Bool,
  pick: Chair,
  events: List<Event>,
) {
  count = if is_large { 5 } else { 3 }
  play_sitting(count, events, bots: 1 + pick % (count - 1))
}

test "a game waits the right time for a player who's cut off repeatedly, on any day and second" {
  (day, delay) = (each(0, 5, 6), each(1..=12))
  votes: List<Event> = [:one(0, :vote_b), :one(1, :vote_b)]
  cuts: List<Event> = [:one(2, :drop), :pause(delay), :one(2, :rejoin), :one(2, :drop)]
  play_sitting(3, List.filled(day, Event.all(:vote_a)) + votes + cuts)
}

test "a game waits the right time when everyone's cut off, and the timekeeper is late" {
  (day, delay) = (each(0, 6), each(1..=12))
  cuts: List<Event> = [:one(0, :vote_b), :all(:drop), :pause(delay), :one(3, :rejoin)]
  play_sitting(5, List.filled(day, Event.all(:vote_a)) + cuts)
}

test "a vote is too late just when the rules say, whatever its player does after missing a count" {
  (day, bots) = each((0, 0), (5, 0), (0, 1), (0, 2))
  others = Event.one(1, each(Deed.vote_a, :vote_b))
  deeds = [each(Deed.all), each(Deed.vote_b, :pass, :rejoin), :vote_b, :vote_a]
  missing: List<Event> = [others, :one(2, :vote_b), :pause(8)]
  earlier = List.filled(day, Event.all(:vote_a))
  play_sitting(3, earlier + missing + deeds.map(deed => Event.one(0, deed)), bots)
}

test "bots don't play a game out to its bill when the timekeeper finds that everyone has left" {
  saturday: List<Event> = [:all(:drop), :pause(7), :pause(10)]
  play_sitting(3, List.filled(5, Event.all(:vote_a)) + saturday)
}
