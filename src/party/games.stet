// How a game starts and ends. Each leaves a milestone for the hall to record.
part of party

pub type Milestone = started(tokens: List<Token>) | ended(Bill)

pub fn Party.take_milestones(edit self) -> List<Milestone> { replace(edit @milestones, []) }

fn Party.start(edit self) {
  if @game is not none { fail Refusal.already_started }
  if @members.size < min_players { fail Refusal.too_few_players }

  // The first seat gets the oldest head, which shouldn't be a prize for connecting first.
  @members = menu.shuffled(@members)
  @begin(Game(@members.map(_ => menu.deal_tastes()), menu.deal_meals()))
}

fn Party.begin(edit self, take game: Game) {
  @announce(notices.game_begins(@turn_time))
  for seat in game.seats() { @tell(seat, views.tastes(game, seat)) }
  @game = game
  @milestones.push(:started(@tokens()))
  @open_turn()
}

fn Party.finish_game(edit self) {
  proved require @game is some(game) and game.phase is :over

  @present_bill()
  @put_game_away()
  @free_absent_seats()
  @announce(notices.start_hint(@members.size))
}

fn Party.present_bill(edit self) {
  proved require @game is some(game) and game.phase is :over

  // A bill is only kept for the people who have a seat in its game.
  claim before Bill.new(game, _, tokens) {
    old @game == game
      and every token in tokens { (old @members).any(member => member.token == token) }
  }

  bill = Bill(@game else panic("there's no game"), @names(), @tokens())
  @announce("\n{bill.text}")
  @milestones.push(:ended(bill))
}

fn Party.put_game_away(edit self) {
  @game = none
  @turn_began = none
}
