// Plays whole weeks through the hall, from a real deal, and predicts every line that each player is
// sent. The only secrets that go into a player's lines are their own, so a leak fails too.
import ./clients { connect, keep_time, receive_lines }
import ./hall
import ./menu { Dish, days }
import ./model { Model }
import ./referee { label, letter, lines_of }
import ./replies { rejoin_in }
import ./seats { PlayerCount, max_players }

const turn_time = 30s

with SharedHall = hall.new(turn_time)

// `points` has what each dish that was served was worth to the player, and `record` has a line on
// their vote at each count. `is_late` is set if their next vote comes just after a count that they
// missed.
type Player {
  name: Text,
  client: ClientId,
  unread: List<Text> = [],
  tastes: Map<Text, Int> = Map(),
  points: List<Int> = [],
  record: List<Text> = [],
  is_late: Bool = false,
}

fn visitor(name: Str) -> Player { Player { name, client: connect() } }

fn Player.fetch(edit self) { @unread.append(receive_lines(@client)) }

// The line goes through `try_line`, so it uses airtime, and a refusal is read like any other reply.
fn Player.send(edit self, line: Str) { expect try_line(@client, line) }

fn Player.hears(edit self, lines: [Text]) {
  @fetch()
  expect @unread.first_items(lines.size) == lines
  @unread.remove_range(0, lines.size)
}

fn Player.worth(self, dish: Dish) -> Int {
  [dish.first, dish.second].sum(flavor => @tastes.get(flavor.name) else panic("no such taste"))
}

// The players are in the order of their seats, and `meals` are those that they've been shown.
type Week {
  players: List<Player>,
  model: Model,
  meals: List<List<Dish>> = [],
  served: List<Dish> = [],
}

fn Week.names(self) -> List<Text> { @players.map(player => player.name) }

fn Week.list(self, seats: [Int]) -> Text { seats.map(seat => @players[seat].name).join(", ") }

fn Week.all_hear(edit self, lines: [Text]) {
  for edit player in @players { player.hears(lines) }
}

// The seats and the tastes are random, so they're read from what the players are told.
fn start_week(count: PlayerCount) -> Week {
  var players = List.filled_by(count, number => visitor("p{number}"))
  for edit player in players { player.send("join {player.name}") }
  for edit player in players {
    player.fetch()
    player.unread.clear()
  }

  players[0].send("start")
  for edit player in players {
    player.hears(["The hydra wakes up hungry. You have 30s for each vote or move."])
    for taste in player.unread.remove(0).trim_prefix("Your secret tastes: ").split_text(", ") {
      (flavor, points) = taste.trim_suffix(".").cut(' ')
      player.tastes[flavor] = points?.to_int() else panic("a taste has no points")
    }

    expect player.tastes.values() == [5, 4, 3, 2, 1, 0]
  }

  players.sort_by(player => player.unread.find_where(line => line.ends_with(player.name)) else 0)
  Week { players, model: Model(count) }
}

// A day's dishes are read from the first menu that shows them.
fn Week.shows_menu(edit self, seat: Int, request: Str) {
  day = @served.size
  edit player = @players[seat]
  player.hears(["{days[day]}'s menu:"])
  if @meals.size == day {
    @meals.push(player.unread[..2].map(line => {
      Dish.all.first_where(dish => line.contains(dish.title)) else panic("no such dish")
    }))
  }

  for side, dish in @meals[day] {
    flavors = "{dish.first.name}, {dish.second.name}"
    player.hears(["{letter(side == 1)} {dish.title} {flavors} worth {player.worth(dish)} to you"])
  }

  player.hears([request])
}

fn Week.run_out_of_time(edit self) {
  _ = tasks.sleep(turn_time)
  keep_time("lunch")
  @all_hear(["Time's up."])
  for edit player in @players { player.is_late = false }
}

// What a player does on one day. Picks wrap around the player's heads, and the hydra's parts.
type Vote = a | b | a_then_b | b_then_a | silent
type Turn = sprout(pick: u8) | graft(pick: u8, onto: u8) | pass | silent
data Plan { vote: Vote, turn: Turn }

fn Week.open_day(edit self) {
  @all_hear(["== {days[@served.size]}, lunch {@served.size + 1} of 7 =="])
  @all_hear(referee.board(@model, @names()))
  for seat in 0..@players.size { @shows_menu(seat, "Type vote a or vote b.") }
}

// Returns whether each player's last vote was for b.
fn Week.vote(edit self, plans: [Plan]) -> List<Bool?> {
  var votes = List<Bool?>.filled(plans.size, none)
  for seat, plan in plans {
    if plan.vote == :silent { continue }
    if replace(edit @players[seat].is_late, false) {
      (missed, today) = (days[@served.size - 1], days[@served.size])
      @players[seat].send("vote b")
      @players[seat].hears(["! Too late for {missed}'s lunch. Vote again for {today}'s."])
    }

    for side in plan.vote.name.split_text("_then_") {
      if not votes.has(none) { break }
      is_news = votes[seat] is none
      votes[seat] = side == "b"
      @players[seat].send("vote {side}")
      awaited = List.filled_by(plans.size, each => Int(each)).filter(each => votes[each] is none)
      waiting = if awaited.is_empty() { "" } else { " Waiting for {@list(awaited)} to vote." }
      if is_news { @all_hear(["{@players[seat].name} has voted.{waiting}"]) }
      dish = @meals[@served.size][Int(side == "b")]
      @players[seat].hears(["Your vote is {side}: {dish.title}, on {days[@served.size]}."])
    }
  }

  if votes.has(none) { @run_out_of_time() }
  for seat, vote in votes { @players[seat].is_late = vote is none }
  votes
}

// Returns the losers, in the order in which they move.
fn Week.eat(edit self, votes: [Bool?]) -> List<Int> {
  cast = votes.map(vote => vote else false)
  is_b = @model.votes_for_b(@model.lowest_fork(), cast)
  dish = @meals[@served.size][Int(is_b)]
  for seat, vote in votes {
    @players[seat].record.push(referee.vote_line(@served.size, @meals[@served.size], vote))
  }

  @served.push(dish)
  @all_hear(referee.count(@model, @names(), cast))
  for edit player in @players {
    player.points.push(player.worth(dish))
    score = "Your score is {player.points.sum()}."
    player.hears(["The hydra eats the {dish.title}, worth {player.worth(dish)} to you. {score}"])
  }

  if @served.size == 7 { return [] }
  losers = List.filled_by(votes.size, seat => Int(seat)).filter(seat => cast[seat] != is_b)
  movers = losers.sorted_by(seat => (-@model.power(votes.size, seat), seat))
  if not movers.is_empty() { @all_hear(["Losers to move: {@list(movers)}."]) }
  movers
}

// Returns whether the hydra changed. A player whose graft is refused passes.
fn Week.move(edit self, mover: Int, turn: Turn) -> Bool {
  name = copy @players[mover].name
  for seat in 0..@players.size {
    if seat == mover { continue }
    edit bystander = @players[seat]
    bystander.hears(["Waiting for {name} to move."])
    bystander.send("pass")
    bystander.hears(["! It isn't your move. The losers of each vote move, one at a time."])
  }

  @shows_menu(mover, "Your move: sprout HEAD, graft HEAD PLACE, or pass.")
  @players[mover].is_late = false
  parts = @model.parts()
  heads = parts.filter(part => part > 0 and @model.owners[part - 1] == mover)
  match turn {
    :sprout(pick) => {
      head = heads[pick % heads.size]
      @model.sprout(head)
      @try_and_move(mover, "sprout h{head}", "{name} splits h{head} in two.")
      return true
    }
    :graft(pick, onto) => {
      (head, place) = (heads[pick % heads.size], parts[onto % parts.size])
      line = "graft h{head} {label(place)}"
      if @model.graft(head, place) {
        neck = if place > 0 { "the neck of " } else { "" }
        @try_and_move(mover, line, "{name} grafts h{head} onto {neck}{label(place)}.")
        return true
      }

      @players[mover].send(line)
      @players[mover].hears(["! That head is already there. Graft it onto another neck."])
      @players[mover].send("pass")
    }
    :pass => @players[mover].send("pass")
    :silent => @run_out_of_time()
  }

  @all_hear(["{name} passes."])
  false
}

// The model has already made the move.
fn Week.try_and_move(edit self, mover: Int, line: Str, news: Str) {
  @players[mover].send("try {line}")
  @players[mover].hears(["That move would give:"])
  @players[mover].hears(referee.board(@model, @names()))
  @players[mover].send(line)
  @all_hear([news])
}

fn Week.look(edit self, seat: Int) {
  @players[seat].send("look")
  @players[seat].hears(referee.board(@model, @names()))
  edit player = @players[seat]
  tastes = player.tastes.map((flavor, points) => "{flavor} {points}").join(", ")
  player.hears(["Your secret tastes: {tastes}.", "Your score is {player.points.sum()}."])
  @shows_menu(seat, "Type vote a or vote b.")
}

fn Week.look_up_votes(edit self, seat: Int) {
  for voter in copy @players {
    @players[seat].send("votes {voter.name}")
    @players[seat].hears(referee.voting_record(voter.name, voter.record))
  }
}

fn Week.pay(edit self) {
  @all_hear(["== The bill ==", @names().join(" ")])
  for day, dish in copy @served {
    points = @players.map(player => "{player.points[day]}").join(" ")
    @all_hear(["{days[day].first_bytes(3)} {dish.title} {points}"])
  }

  totals = @players.map(player => player.points.sum())
  best = @players.filter(player => player.points.sum() == totals.max()).map(player => player.name)
  @all_hear(["Total {totals.map(total => "{total}").join(" ")}", "Best fed: {best.join(", ")}!"])
  @all_hear(["Type start when everyone's here."])
  expect @players.all(player => player.unread.is_empty())
}

fn play_week(count: PlayerCount, plans: [[Plan; max_players]; 7]) {
  var week = start_week(count)
  for day, today in plans {
    week.open_day()
    week.look(day % count)
    week.look_up_votes(day % count)
    movers = week.eat(week.vote(today[..count]))
    for at, mover in movers {
      has_changed = week.move(mover, today[mover].turn)
      if has_changed and at < movers.size - 1 {
        week.all_hear(referee.board(week.model, week.names()))
      }
    }
  }

  week.pay()
}

test "every line of a week is the one that the rules call for" (
  count: PlayerCount,
  plans: [[Plan; max_players]; 7],
) {
  play_week(count, plans)
}

test "every line of a busy week is the one that the rules call for, at each size of table" {
  votes = [Vote.a, :b, :b_then_a, :a_then_b, :b, :a, :silent, :a, :b, :a, :b]
  var plans = [[Plan { vote: :a, turn: :pass }; max_players]; 7]
  for day in 0..7 {
    for seat in 0..max_players {
      pick = u8(5 * day + 3 * seat)
      turn = if pick % 3 == 1 { Turn.sprout(pick) } else { :graft(pick, pick / 2) }
      plans[day][seat] = Plan { vote: votes[(2 * day + seat) % votes.size], turn }
    }
  }

  play_week(each(3..=7), plans)
}

test "a seat that has used its airtime can still vote, and holds up nobody else's talk" {
  var week = start_week(3)
  _ = tasks.sleep(1s)  // Sitting down used some.
  speech = "say {"x".repeat(1024 - "<p0> ".size)}"
  for edit player in week.players {
    for _ in 0..4 { player.send(speech) }
    expect not try_line(player.client, "say x")
    player.send("vote a")
  }

  _ = tasks.sleep(retry_delay)
  week.players[0].send(speech)
  expect not try_line(week.players[0].client, "say x")
}

test "coming and going uses airtime too, and a refused attempt uses none" {
  var players = List.filled_by(6, number => visitor("{number}".repeat(16)))
  for edit player in players { player.send("join {player.name}") }
  for edit player in players { player.fetch() }
  rejoin = rejoin_in(players[1].unread.join("\n"))
  lines: List<Text> = if each(true, false) { [rejoin] } else { ["join {"z".repeat(16)}", "leave"] }
  players[0].unread.clear()
  _ = tasks.sleep(1s)

  var pest = visitor("pest")
  for _ in 0..20 { pest.send("join {players[0].name}") }
  for _ in 0..16 {
    for line in lines { pest.send(line) }
    pest = visitor("pest")
  }

  expect not try_line(pest.client, lines[0])
  players[0].fetch()
  expect players[0].unread.sum(line => line.size + 1) <= 4 << 10
}

test "seating or dismissing a bot uses 256 bytes of the player's own airtime" {
  var players = List.filled_by(2, number => visitor("{number}".repeat(16)))
  for edit player in players { player.send("join {player.name}") }
  for number in 2..6 { players[0].send("bot {"{number}".repeat(16)}") }
  players[0].fetch()
  players[0].unread.clear()
  _ = tasks.sleep(1s)

  name = "z".repeat(16)
  for _ in 0..8 {
    for verb in ["bot", "dismiss"] { players[1].send("{verb} {name}") }
  }

  expect not try_line(players[1].client, each("say x", "bot rex", "dismiss {"2".repeat(16)}"))
  players[0].fetch()
  expect players[0].unread.sum(line => line.size + 1) <= 4 << 10
  players[0].send("bot rex")
}

test "a player who moves up to a dismissed bot's seat still pays for the dismissal" {
  var ann = visitor("ann"), bob = visitor("bob"), cy = visitor("cy")
  for line in ["join ann", "bot rex"] { ann.send(line) }
  bob.send("join bob")
  cy.send("join cy")
  _ = tasks.sleep(1s)

  for _ in 0..15 { bob.send("say {"x".repeat(256 - "<bob> ".size)}") }
  bob.send("dismiss rex")
  expect not try_line(bob.client, "say x")
  cy.send("say x")
}
