import tasks
import ./menu { Flavor, Tastes }
import ./referee { lines_of }
import ./rigged
import ./seats { PlayerCount }

fn token_for(seat: Int) -> Token {
  Random.bytes.answer_next(List.filled(16, u8(seat)))
  Token.draw()
}

// Each player's client has the number of their seat. All but `odd_one` have the same tastes.
fn party_with(players: PlayerCount, odd_one: Seat = 0, odd_tastes: [Flavor] = Flavor.all) -> Party {
  var party = Party(2m)
  for seat in 0..players { party.join(ClientId(seat), "p{seat}", token_for(seat)) }
  var tastes = List.filled(players, Tastes { worst_first: copy Flavor.all[..] })
  tastes[odd_one] = Tastes { worst_first: odd_tastes }
  party.begin(Game(tastes, rigged.meals))
  party
}

// Starts games as players do, with a real deal.
fn deals(players: PlayerCount, count: Size) -> List<Party> {
  List.filled_by(count, _ => {
    var party = Party(2m)
    for seat in 0..players { party.join(ClientId(seat), "p{seat}", token_for(seat)) }
    party.act(ClientId(0), :start)
    party
  })
}

test "whenever a player joined, they may get any seat, and keep their name and token" {
  players = each(3, 7)
  var places = Set<(Text, Int)>()
  for party in deals(players, 120) {
    for seat, member in party.members {
      number = Int(member.client() else panic("a player lost their connection"))
      expect member.name == "p{number}" and member.token == token_for(number)
      places.add((member.name, seat))
    }
  }

  expect places.size == players * players
}

// There are 720 rankings, so two seats' tastes match by chance in about one game of 720.
test "every game has a new menu, and new tastes for each seat" {
  games = deals(7, 10).filter_map(party => party.game)
  expect Set.of(games.map(game => game.meals)).size == 10
  for seat in 0..7 {
    expect Set.of(games.map(game => game.tastes[seat])).size >= 8
    for rival in 0..seat {
      expect games.count(game => game.tastes[seat] == game.tastes[rival]) <= 2
    }
  }
}

// `picks` has a bit for each seat. Steps aim at whoever is to move, so that games get somewhere.
type Step =
  | all_vote(picks: u8)
  | vote(Seat, Side)
  | sprout
  | graft(host: Seat, is_fork: Bool)
  | look(Seat)
  | pry(Seat)
  | leave(Seat)
  | cut_off(Seat)
  | rejoin(Seat)
  | time_up

fn Party.attempt(edit self, seat: Seat, action: Action) {
  client = @members.get(seat)?.client() else return
  @act(client, action) catch refusal { @tell(seat, refusal.message) }
}

// Sends every kind of command that leaves the game as it is, including some that are refused.
fn Party.pry(edit self, seat: Seat) {
  (own, other) = (seat + 1, (seat + 1) % @members.size + 1)
  actions: List<Action> = [
    :look,
    :say("Well?"),
    :start,
    :seat_bot("rex"),
    :dismiss_bot("p{other - 1}"),
    :preview(:pass),
    :preview(:sprout(own)),
    :preview(:sprout(other)),
    :preview(:graft(own, :head(other))),
    :preview(:graft(own, :fork(2))),
    :move(:sprout(other)),
  ]
  for action in actions { @attempt(seat, action) }
  for name in @names() + ["zed"] { @attempt(seat, :show_votes(name)) }
}

fn Party.step(edit self, step: Step) {
  mover = (@game else return).awaited()[0]
  match step {
    :all_vote(picks) => {
      for seat in 0..max_players { @attempt(seat, :vote(Side.all[(picks >> seat) & 1])) }
    }
    :vote(seat, side) => @attempt(seat, :vote(side))
    :sprout => @attempt(mover, :move(:sprout(mover + 1)))
    :graft(host, is_fork) => @attempt(
      mover,
      :move(:graft(mover + 1, if is_fork { :fork(host + 1) } else { :head(host + 1) })),
    )
    :look(seat) => @attempt(seat, :look)
    :pry(seat) => @pry(seat)
    :leave(seat) => @leave(@members.get(seat)?.client() else return)
    :cut_off(seat) => @cut_off(@members.get(seat)?.client() else return)
    // The hall closes a table as soon as it's deserted, so nobody can come back to one.
    :rejoin(seat) => if seat < @members.size and not @is_deserted() {
      _ = @rejoin(ClientId(seat), token_for(seat).text)
    }
    :time_up => @time_out_turn()
  }
}

table Telling | mark: Str {
  count       | "-- The count --"
  bill        | "== The bill =="
}

// The same table in two worlds, which differ only in a secret of `keeper`'s. Nobody else may be
// able to tell them apart until the `telling`.
type Twins { one: Party, other: Party, keeper: Seat, telling: Telling, is_out: Bool = false }

fn Twins.step(edit self, step: Step) { @step_apart(step, step) }

fn Twins.step_apart(edit self, step: Step, other_step: Step) {
  if @is_out { return }
  (was_voting, turn) = (@one.is_voting(), @one.turn())
  @one.step(step)
  @other.step(other_step)
  (mail, other_mail) = (@one.take_mail(), @other.take_mail())
  expect @seen_by_others(mail) == @seen_by_others(other_mail)
  @is_out = match @telling {
    :count => was_voting and @one.turn() != turn
    :bill => @one.game is none
  }
}

fn Twins.seen_by_others(self, mail: [Letter]) -> List<Letter> {
  end = mail.find_where(letter => letter.text.contains(@telling.mark)) else mail.size
  mail[..end].filter(letter => letter.to != ClientId(@keeper))
}

// This gives every flavor other points than the usual ranking does, but favors the same dishes.
const kindred_tastes: List<Flavor> = [:slimy, :crunchy, :sour, :smoky, :sweet, :spicy]

fn twins_in_taste(players: PlayerCount, keeper: Seat, tastes: [Flavor] = rigged.likes_a) -> Twins {
  Twins {
    one: party_with(players),
    other: party_with(players, keeper, tastes),
    keeper,
    telling: :bill,
  }
}

// The keeper votes a in one world, and b in the other.
fn twins_in_vote(party: Party, keeper: Seat) -> Twins {
  var twins = Twins { one: party, other: party, keeper, telling: :count }
  twins.step_apart(:vote(keeper, :a), :vote(keeper, :b))
  twins
}

fn Party.is_voting(self) -> Bool { @game?.phase is some(:voting(_)) }

test "until the bill or a bot's vote for them, nothing that others read depends on a player's tastes" (
  players: PlayerCount,
  pick: Seat,
  steps: List<Step>,
) {
  keeper = pick % players
  var twins = twins_in_taste(players, keeper)
  for step in steps {
    if twins.one.has_bot_vote_for(keeper, step) { twins.telling = :count }
    twins.step(step)
  }
}

// Whether the step brings on a count for which the player has left without voting.
fn Party.has_bot_vote_for(self, seat: Seat, step: Step) -> Bool {
  game = @game else return false
  var after = copy self
  after.step(step)
  has_left = @members[seat].presence is :left or (step == :leave(seat) and @is_connected(seat))
  has_left and @is_voting() and game.awaited().has(seat) and after.turn() != @turn()
}

test "a bot shows which dish a player's tastes favor, and no more of them" (
  players: PlayerCount,
  pick: Seat,
  steps: List<Step>,
) {
  keeper = pick % players
  var twins = twins_in_taste(players, keeper, kindred_tastes)
  for step in [Step.leave(keeper)] + steps { twins.step(step) }
  while twins.one.game is not none { twins.step(:time_up) }
}

// Generated games seldom get this far.
test "tastes stay secret through a whole week of prying" {
  (players, keeper) = each((3, 0), (4, 3), (7, 4))
  var twins = twins_in_taste(players, keeper)
  for day in 0..7 {
    spy = (keeper + 1 + day % (players - 1)) % players
    for step in [Step.leave(keeper), :pry(spy), :rejoin(keeper), :rejoin(spy)] { twins.step(step) }
    expect not twins.is_out
    twins.step(:all_vote(u8(1 << (day % players))))
    twins.step(:pry(spy))
    twins.step(if day % 2 == 0 { :sprout } else { :graft(spy, false) })
    while not twins.is_out and not twins.one.is_voting() { twins.step(:time_up) }
  }

  expect twins.is_out
}

test "until the count, nothing that others are sent depends on a player's vote" (
  players: PlayerCount,
  keeper: Seat,
  earlier: List<Step>,
  later: List<Step>,
) {
  var party = party_with(players)
  for step in earlier { party.step(step) }
  _ = party.take_mail()

  var twins = twins_in_vote(party, keeper % players)
  for step in later { twins.step(step) }
}

test "a vote is only secret until the count, even if nobody is connected to read that" {
  var party = party_with(3)
  _ = party.take_mail()
  var twins = twins_in_vote(party, 0)
  for seat in 0..3 { twins.step(:cut_off(seat)) }
  expect not twins.is_out
  for step in [Step.time_up, :rejoin(1)] { twins.step(step) }
  expect twins.is_out
}

test "a vote stays secret on any day, while it's changed and the others vote and pry" {
  (players, keeper, day) = each((3, 0, 0), (3, 2, 6), (4, 1, 1), (5, 3, 3), (7, 6, 5))
  var party = party_with(players)
  for _ in 0..day { party.step(:all_vote(0)) }
  _ = party.take_mail()

  var twins = twins_in_vote(party, keeper)
  twins.step_apart(:vote(keeper, :a), :vote(keeper, :a))  // Only one of these is a change of mind.
  twins.step_apart(:vote(keeper, :b), :vote(keeper, :a))
  for step in [Step.pry(keeper), :leave(keeper), :rejoin(keeper)] { twins.step(step) }
  for seat in 0..players {
    if seat == keeper { continue }
    expect not twins.is_out
    for step in [Step.pry(seat), :rejoin(seat), :vote(seat, Side.all[seat % 2]), :look(seat)] {
      twins.step(step)
    }
  }

  expect twins.is_out
}

test "a game is always waiting for someone who hasn't left" (
  players: PlayerCount,
  steps: List<Step>,
) {
  var party = party_with(players)
  for step in steps {
    party.step(step)
    game = party.game else return
    expect game.awaited().any(seat => not party.played_by_bots().has(seat))
  }
}

test "when the last person leaves, the game is put away with no bill, and its clock stops" {
  var party = party_with(3)
  _ = party.take_milestones()
  for _ in 0..6 { party.step(:all_vote(0)) }
  for step in [Step.leave(0), :cut_off(1), :leave(2)] { party.step(step) }
  expect party.is_voting()

  for step in [Step.rejoin(1), :leave(1)] { party.step(step) }
  expect party.is_deserted() and party.game is none and party.take_milestones().is_empty()
  expect not party.is_overdue(Clock.monotonic() + 1h)
}

// Tells one turn from the next: the number of lunches served, and whose move it is.
fn Party.turn(self) -> (Int, Seat?)? {
  game = try @game
  (Int(game.served.size), if game.phase is :moving(movers) { movers[0] } else { none })
}

fn expect_full_turns(players: PlayerCount, steps: [Step]) {
  var party = party_with(players), deadline = Clock.monotonic() + 2m
  for step in steps {
    _ = tasks.sleep(1s)
    before = party.turn()
    party.step(step)
    if party.game is none { return }
    if party.turn() != before { deadline = Clock.monotonic() + 2m }
    expect party.is_overdue(deadline) and party.turn_began == deadline - 2m

    // Only the wait for a player who's cut off can run out sooner.
    if party.overdue_wait(deadline - 1ms) is some(wait) { expect wait.absentee is not none }
  }
}

test "each turn gets the whole time, and nothing within it buys more" (
  players: PlayerCount,
  steps: List<Step>,
) {
  expect_full_turns(players, steps)
}

test "a player can't stall by prying or rejoining, or use up the next mover's time" {
  stalling: List<Step> = [:pry(0), :leave(4), :rejoin(4), :cut_off(0), :rejoin(0), :rejoin(0)]
  expect_full_turns(5, stalling + [:all_vote(0b11)] + stalling + [:sprout, :time_up])
}

test "when a turn runs out, the next mover isn't waited for if they've gone" {
  var party = party_with(5)
  for step in [Step.all_vote(0b11), :leave(1), :time_up] { party.step(step) }
  expect party.turn() == (1, none)
}

fn Party.read_by(edit self, seat: Seat) -> Text {
  @take_mail().filter(letter => letter.to == ClientId(seat)).map(letter => letter.text).join("\n")
}

// Only the hall gives out a token, to the player who has just sat down.
test "a table never tells anyone a token" (players: PlayerCount, steps: List<Step>) {
  var party = party_with(players)
  for step in [Step.leave(1), :pry(0), :rejoin(1), :rejoin(2)] + steps { party.step(step) }
  mail = party.take_mail().map(letter => letter.text).join("\n")
  for seat in 0..players {
    expect not mail.contains(token_for(seat).text.first_bytes(5))
  }
}

test "a player keeps their token through a game, and when others leave" (
  players: PlayerCount,
  steps: List<Step>,
) {
  var party = party_with(players)
  for step in steps { party.step(step) }
  while party.game is not none { party.step(:time_up) }
  party.leave(party.members.first()?.client() else return)
  for member in party.members {
    expect member.client().map(client => token_for(Int(client))) == member.token
  }
}

test "a player who has left still scores, and gives up their seat when the game ends" {
  var party = party_with(4)
  party.step(:leave(0))
  for _ in 0..7 { party.step(:all_vote(0b1111)) }

  week = party.read_by(3)
  expect week.count("-- The count --") == 7
  expect lines_of(week).has("Total 48 48 48 48") and week.contains("Best fed: p0, p1, p2, p3!")
  expect party.names() == ["p1", "p2", "p3"]
  expect party.rejoin(ClientId(0), token_for(0).text) fails :bad_token
}

test "a vote still counts after its player has left" {
  var party = party_with(3, 2, rigged.likes_a)
  for step in [Step.vote(2, :b), :leave(2), :vote(0, :a), :vote(1, :b)] { party.step(step) }
  expect party.read_by(0).contains("(1 for a, 2 for b)")
}

test "any seat can talk, try its own move out of turn, and see its own vote" {
  (seat, side) = (each(0..7), each(Side.all))
  var party = party_with(7)
  _ = party.take_mail()
  party.act(ClientId(seat), :say("Soup?"))
  expect party.read_by(0) == "<p{seat}> Soup?"
  party.act(ClientId(seat), :preview(:sprout(seat + 1)))
  expect party.read_by(seat).contains("h8 p{seat}")
  party.act(ClientId(seat), :vote(side))
  party.act(ClientId(seat), :look)
  expect party.read_by(seat).contains("You've voted {side.name}.")
}

fn Party.is_connected(self, seat: Seat) -> Bool { @members.get(seat)?.client() is not none }

// The names in each "Waiting for" sentence.
fn names_awaited(text: Str) -> List<List<Text>> {
  text.split_text("Waiting for").list()[1..].map(rest => {
    rest.cut_text(" to ").0.trim().split_text(", ").map(name => "{name}")
  })
}

fn expect_true_waiting(players: PlayerCount, steps: [Step]) {
  var party = party_with(players), staying = party.names()
  for step in steps {
    if step is :leave(seat) and party.is_connected(seat) {
      staying.retain(name => name != "p{seat}")
    }

    if step is :rejoin(seat) and not staying.is_empty() { staying.push("p{seat}") }
    party.step(step)
    for letter in party.take_mail() {
      for names in names_awaited(letter.text) { expect names.all(name => staying.has(name)) }
    }

    // A look names all the rest, unless it asks for the viewer's own vote or move.
    game = party.game else return
    due = game.awaited().map(seat => "p{seat}").filter(name => staying.has(name))
    for seat in game.seats() {
      if not party.is_connected(seat) or due.has("p{seat}") { continue }
      party.step(:look(seat))
      expect names_awaited(party.read_by(seat)) == [due]
    }
  }
}

test "the table says that it's waiting for just those who have yet to act, and haven't left" (
  players: PlayerCount,
  steps: List<Step>,
) {
  expect_true_waiting(players, steps)
}

test "a player who has left is named for neither a vote nor a move, until they're back" {
  day: List<Step> = [:vote(2, :b), :vote(3, :b), :vote(4, :b), :vote(0, :a), :sprout]
  expect_true_waiting(5, [Step.leave(1)] + day + [:rejoin(1)] + day)
}

test "a player who's cut off is still named, for a vote and for a move" {
  day: List<Step> = [:vote(2, :b), :vote(3, :b), :vote(4, :b), :vote(0, :a), :time_up, :sprout]
  expect_true_waiting(5, [Step.cut_off(1)] + day)
}
