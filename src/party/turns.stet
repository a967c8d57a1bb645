// A turn is a day's vote, or one loser's move. This part opens each turn, takes the votes and moves
// that people type, and reports how it went.
part of party

fn Party.open_turn(edit self) {
  game = @game else panic("there's no game")
  (names, played_by_bots) = (@names(), @played_by_bots())
  @turn_began = Clock.monotonic()
  match game.phase {
    :voting(_) => {
      @announce("\n{views.heading(game)}\n{views.board(game, names)}")
      for seat in @listeners() { @tell(seat, views.prompt(game, names, played_by_bots, seat)) }
    }
    :moving(movers) => {
      @tell(movers[0], views.prompt(game, names, played_by_bots, movers[0]))
      waiting = views.waiting_for(game, names, played_by_bots) else return
      for seat in game.seats() {
        if seat != movers[0] { @tell(seat, waiting) }
      }
    }
    :over => panic("a finished game has no turn")
  }
}

fn Party.vote(edit self, seat: Seat, side: Side) {
  claim before Game.vote(_, voter, cast) { voter == seat and cast == side }

  // A vote that's too late changes neither the game nor its clock, and only the voter is told. Any
  // other vote is taken, and so is the next one.
  claim if succeeds {
    @members[seat].miss is none
      and if Game.vote never called {
        (old @members)[seat].miss is some(miss)
          and last Clock.monotonic returned now
          and now - miss.at < 3s
          and identical(self, Party { ..old self, members: @members, mail: @mail })
          and every letter in @mail[old @mail.size..] { @members[seat].client() == letter.to }
      }
  }

  edit game = @game else fail Refusal.not_started
  if @members[seat].day_just_missed(game) is some(day) { return @refuse_late_vote(seat, day) }

  is_first_vote = game.awaited().has(seat)
  game.vote(seat, side)
  reply = views.vote_taken(game, side)
  if is_first_vote {
    @announce(views.vote_cast(game, @names(), @played_by_bots(), seat))
  }

  @tell(seat, reply)
  @clear_miss(seat)
}

fn Party.move(edit self, seat: Seat, move: Move) {
  claim before Game.move(_, mover, made) { mover == seat and made == move }

  edit game = @game else fail Refusal.not_started
  game.move(seat, move)
  @clear_miss(seat)
  @report_move(seat, move)
}

fn Party.report_lunch(edit self, ballots: Ballots) {
  game = @game else panic("there's no game")
  for seat in @listeners() { @tell(seat, views.lunch(game, @names(), seat, ballots)) }
  if game.phase is :over { @finish_game() } else { @open_turn() }
}

fn Party.report_move(edit self, seat: Seat, move: Move) {
  game = @game else panic("there's no game")
  @announce(views.move_made(@members[seat].name, move))

  // After the last move, the new day shows the board.
  if move is not :pass and game.phase is :moving(_) { @announce(views.board(game, @names())) }
  @open_turn()
}
