// What players are told about a game. A view that takes a `viewer` is for that player alone, and
// `played_by_bots` are the seats of bots and of people who have left, which are never waited for.
import unicode
import ./drawing
import ./game { Game }
import ./hydra { Hydra }
import ./menu { Dish, Meal, days }
import ./move { Move, after_move }
import ./power { combination_count, power_of }
import ./refusal
import ./seats { Seat }
import ./voting { Ballots, Side }

pub fn heading(game: Game) -> Text {
  "== {days[game.served.size]}, lunch {game.served.size + 1} of {game.meals.size} =="
}

pub fn board(game: Game, names: [Text]) -> Text { board_with(game.hydra, game, names) }

// The board as it would be after a move, which the viewer can ask for at any time.
pub fn preview(game: Game, names: [Text], viewer: Seat, move: Move) -> Text {
  "That move would give:\n{board_with(after_move(game.hydra, viewer, move), game, names)}"
}

fn board_with(hydra: Hydra, game: Game, names: [Text]) -> Text {
  picture = drawing.hydra(hydra.neck, names)
  powers = game.seats().map(seat => "{names[seat]} {power_of(hydra.neck, game.players, seat)}")
  "{picture}\nPower, out of {combination_count(game.players)} combinations: {powers.join(", ")}."
}

pub fn tastes(game: Game, viewer: Seat) -> Text {
  own = game.tastes[viewer]
  flavors =
    own.worst_first.reversed().map(flavor => "{flavor.name} {own.points_for_flavor(flavor)}")
  "Your secret tastes: {flavors.join(", ")}."
}

fn score(game: Game, viewer: Seat) -> Text { "Your score is {game.score(viewer)}." }

pub fn overview(game: Game, names: [Text], played_by_bots: [Seat], viewer: Seat) -> Text {
  request = prompt(game, names, played_by_bots, viewer)
  [board(game, names), tastes(game, viewer), score(game, viewer), request].join("\n")
}

// What the game is waiting for, under the dishes that are at stake.
pub fn prompt(game: Game, names: [Text], played_by_bots: [Seat], viewer: Seat) -> Text {
  request = match game.phase {
    :voting(votes) => match votes[viewer] {
      some(side) => and_waiting("You've voted {side.name}.", game, names, played_by_bots)
      none => "Type vote a or vote b."
    }
    :moving(movers) if movers[0] == viewer => "Your move: sprout HEAD, graft HEAD PLACE, or pass."
    :moving(_) => waiting_for(game, names, played_by_bots) else ""
    :over => panic("a finished game waits for nothing")
  }

  "{days[game.served.size]}'s menu:\n{dishes(game, viewer)}{request}"
}

fn dishes(game: Game, viewer: Seat) -> Text {
  var rows = List<List<Text>>()
  for side in Side.all {
    dish = game.next_meal().dish(side)
    points = game.tastes[viewer].points(dish)
    rows.push(["  {side.name}", dish.title, flavors_of(dish), "worth {points} to you"])
  }

  unicode.format_table(rows, [])
}

fn flavors_of(dish: Dish) -> Text { "{dish.first.name}, {dish.second.name}" }

// Returns none if there's nobody to name.
pub fn waiting_for(game: Game, names: [Text], played_by_bots: [Seat]) -> Text? {
  awaited = game.awaited().filter(seat => not played_by_bots.has(seat))
  if awaited.is_empty() { return none }
  verb = if game.phase is :moving(_) { "move" } else { "vote" }
  "Waiting for {list_names(awaited, names)} to {verb}."
}

fn and_waiting(news: Str, game: Game, names: [Text], played_by_bots: [Seat]) -> Text {
  waiting = waiting_for(game, names, played_by_bots) else return news
  "{news} {waiting}"
}

pub fn vote_cast(game: Game, names: [Text], played_by_bots: [Seat], voter: Seat) -> Text {
  and_waiting("{names[voter]} has voted.", game, names, played_by_bots)
}

// Names the day, since there's no pause between one day's count and the next day's vote.
pub fn vote_taken(game: Game, side: Side) -> Text {
  "Your vote is {side.name}: {game.next_meal().dish(side).title}, on {days[game.served.size]}."
}

pub fn too_late(game: Game, missed_day: Size) -> Text {
  refusal.too_late(days[missed_day], days[game.served.size])
}

pub fn voting_record(game: Game, names: [Text], viewer: Seat, voter: Seat) -> Text {
  record = game.voting_record(viewer, voter)
  if record.is_empty() { return "No votes to show for {names[voter]}." }
  lines =
    List.filled_by(record.size, day => "{days[day]}: {preference(game.meals[day], record[day])}.")
  "{names[voter]}'s votes:\n{lines.join("\n")}"
}

fn preference(meal: Meal, vote: Side?) -> Text {
  side = vote else return "no vote"
  (chosen, other) = (meal.dish(side), meal.dish(side.other()))
  "{chosen.title} ({flavors_of(chosen)}) over {other.title} ({flavors_of(other)})"
}

// The count for the meal that has just been served.
pub fn lunch(game: Game, names: [Text], viewer: Seat, ballots: Ballots) -> Text {
  dish = game.served.last() else panic("nothing has been served")
  points = game.tastes[viewer].points(dish)
  var lines: List<Text> = [
    "-- The count --",
    drawing.count(game.hydra.neck, names, ballots),
    "The hydra eats the {dish.title}, worth {points} to you. {score(game, viewer)}",
  ]
  if game.phase is :moving(movers) { lines.push("Losers to move: {list_names(movers, names)}.") }
  lines.join("\n")
}

// Returns none before the first lunch.
pub fn eaten(game: Game, viewer: Seat) -> Text? {
  if game.served.is_empty() { return none }
  lines = List.filled_by(game.served.size, day => {
    dish = game.served[day]
    "{days[day]}: {dish.title}, worth {game.tastes[viewer].points(dish)} to you."
  })

  "Eaten so far:\n{lines.join("\n")}"
}

pub fn move_made(name: Str, move: Move) -> Text {
  match move {
    :sprout(head) => "{name} splits h{head} in two."
    :graft(head, :head(host)) => "{name} grafts h{head} onto the neck of h{host}."
    :graft(head, :fork(fork)) => "{name} grafts h{head} onto f{fork}."
    :pass => "{name} passes."
  }
}

// Shows what every meal was worth to everyone.
pub fn bill(game: Game, names: [Text]) -> Text {
  require game.phase is :over

  var rows: List<List<Text>> = [[""] + names]
  for day, dish in game.served {
    points = game.tastes.map(own => "{own.points(dish)}")
    rows.push(["{days[day].first_bytes(3)} {dish.title}"] + points)
  }

  rows.push(["Total"] + game.seats().map(seat => "{game.score(seat)}"))
  columns = unicode.format_table(rows, [unicode.Align.left] + names.map(_ => unicode.Align.right))
  "== The bill ==\n{columns}Best fed: {list_names(game.leaders(), names)}!"
}

fn list_names(seats: [Seat], names: [Text]) -> Text { seats.map(seat => names[seat]).join(", ") }
