// Says what players should read about a hydra or a vote, going by the model alone. Each line has
// single spaces between its words, since drawing.tests and views.tests cover the layout.
import ./menu { Dish, days }
import ./model { Model }

pub fn lines_of(text: Str) -> List<Text> {
  text.lines().filter(line => not line.is_blank()).map(line => line.words().list().join(" "))
}

pub fn label(part: Int) -> Text {
  if part > 0 { "h{part}" } else { "f{-part}" }
}

pub fn letter(is_b: Bool) -> Text {
  if is_b { "b" } else { "a" }
}

pub fn board(model: Model, names: [Text]) -> List<Text> {
  powers = List.filled_by(names.size, seat => "{names[seat]} {model.power(names.size, seat)}")
  picture = draw(model, names, [], model.lowest_fork(), "", "")
  lines_of("{picture}Power, out of {1 << names.size} combinations: {powers.join(", ")}.")
}

// `votes` has true for each player whose heads go for dish b.
pub fn count(model: Model, names: [Text], votes: [Bool]) -> List<Text> {
  lines_of("-- The count --\n{draw(model, names, votes, model.lowest_fork(), "", "")}")
}

// A day's line in the reply to `votes`. `dishes` are a and then b.
pub fn vote_line(day: Int, dishes: [Dish], is_for_b: Bool?) -> Text {
  offers = dishes.map(dish => "{dish.title} ({dish.first.name}, {dish.second.name})")
  match is_for_b {
    some(false) => "{days[day]}: {offers[0]} over {offers[1]}."
    some(true) => "{days[day]}: {offers[1]} over {offers[0]}."
    none => "{days[day]}: no vote."
  }
}

pub fn voting_record(name: Str, lines: [Text]) -> List<Text> {
  if lines.is_empty() { ["No votes to show for {name}."] } else { ["{name}'s votes:"] + lines }
}

fn draw(model: Model, names: [Text], votes: [Bool], part: Int, joint: Str, indent: Str) -> Text {
  vote = if votes.is_empty() { "" } else { vote_at(model, votes, part) }
  if part > 0 {
    return "{joint}{label(part)} {names[model.owners[part - 1]]} {vote}\n"
  }

  var rows = "{joint}{label(part)} {vote}\n"
  branches = model.oldest_first(part)
  for at, branch in branches {
    (corner, line) = if at == branches.size - 1 { ("`- ", "") } else { ("|- ", "| ") }
    rows.add(draw(model, names, votes, branch, "{indent}{corner}", "{indent}{line}"))
  }

  rows
}

fn vote_at(model: Model, votes: [Bool], part: Int) -> Text {
  vote = letter(model.votes_for_b(part, votes))
  if part > 0 { return vote }

  branches = model.oldest_first(part)
  for_b = branches.count(branch => model.votes_for_b(branch, votes))
  for_a = branches.size - for_b
  tie = if for_a == for_b { ", tie goes to {label(branches[0])}" } else { "" }
  "{vote} ({for_a} for a, {for_b} for b{tie})"
}
