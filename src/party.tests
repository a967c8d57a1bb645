import ./menu { Dish, Flavor, Meal, Tastes }
import ./seats { PlayerCount }

// Each player's client has the number of their seat. Only the first player's tastes vary.
fn party_with(players: PlayerCount, first_tastes: [Flavor]) -> Party {
  var party = Party(2m)
  for seat in 0..players { party.join(ClientId(seat), "p{seat}", "token{seat}") }
  var tastes = List.filled(players, Tastes { worst_first: copy Flavor.all[..] })
  tastes[0] = Tastes { worst_first: first_tastes }
  party.begin(Game(tastes, List.filled_by(7, day => Meal {
    a: Dish.all[day],
    b: Dish.all[14 - day],
  })))

  party
}

// `picks` has a bit for each seat. Steps aim at whoever is to move, so that games get somewhere.
type Step =
  | all_vote(picks: u8)
  | vote(Seat, Side)
  | sprout
  | graft(host: Seat, is_fork: Bool)
  | look(Seat)
  | leave(Seat)
  | time_up

fn Party.attempt(edit self, seat: Seat, action: Action) {
  client = @members.get(seat)?.client else return
  @act(client, action) catch refusal { @tell(seat, refusal.message) }
}

fn Party.step(edit self, step: Step) {
  mover = (@game else return).awaited()[0]
  match step {
    :all_vote(picks) => {
      for seat in 0..max_players { @attempt(seat, :vote(Side.all[(picks >> seat) & 1])) }
    }
    :vote(seat, side) => @attempt(seat, :vote(side))
    :sprout => @attempt(mover, :move(:sprout(mover + 1)))
    :graft(host, is_fork) => @attempt(
      mover,
      :move(:graft(mover + 1, if is_fork { :fork(host + 1) } else { :head(host + 1) })),
    )
    :look(seat) => @attempt(seat, :look)
    :leave(seat) => @leave(@members.get(seat)?.client else return)
    :time_up => @call_time()
  }
}

fn Party.mail_to_others(edit self) -> List<Letter> {
  @take_mail().filter(letter => letter.to != ClientId(0))
}

test "until the bill, nothing that others are sent depends on a player's tastes" (
  players: PlayerCount,
  steps: List<Step>,
) {
  var one = party_with(players, Flavor.all), other = party_with(players, Flavor.all.reversed())
  for step in steps {
    one.step(step)
    other.step(step)
    if one.game is none { return }
    expect one.mail_to_others() == other.mail_to_others()
  }
}

test "until the count, nothing that others are sent depends on a player's vote" {
  var one = party_with(3, Flavor.all), other = party_with(3, Flavor.all)
  for _ in 0..2 {
    one.step(:vote(0, :a))
    other.step(:vote(0, each(Side.all)))
    for step in [Step.look(1), :vote(1, :a), :look(1), :look(2)] {
      one.step(step)
      other.step(step)
    }
  }

  expect one.mail_to_others() == other.mail_to_others()
}

test "a game is always waiting for someone who's there" (players: PlayerCount, steps: List<Step>) {
  var party = party_with(players, Flavor.all)
  for step in steps {
    party.step(step)
    game = party.game else return
    expect party.is_deserted() or game.awaited().any(seat => party.members[seat].client is not none)
  }
}
