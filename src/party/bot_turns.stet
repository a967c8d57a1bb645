// Ends a turn once the table has stopped waiting for people. That's when the bots vote and move.
part of party

// A turn is finished when only bots have yet to act in it.
fn Party.end_finished_turns(edit self) {
  claim before Party.end_turn(party) {
    party.game is some(game) and every seat: Seat {
      if is_due(game, seat) { is_played_by_bot(party.members, seat) }
    }
  }

  while @game is some(game) and game.awaited().all(seat => @members[seat].is_played_by_bot()) {
    @end_turn()
  }
}

// Has the bots vote and counts the votes, or moves for the seat whose turn it is. Bots don't vote
// any sooner, so that a player who rejoins still has their own vote to cast.
fn Party.end_turn(edit self) {
  // A bot only casts a vote that's missing, in its own seat or that of a player who has left.
  claim before Game.vote(game, voter, side) {
    is_played_by_bot(old @members, voter)
      and is_due(game, voter)
      and side == bot.choose_side(game, voter)
  }

  // No bot misses a count.
  claim before Game.serve(game) {
    every seat: Seat {
      not (is_due(game, seat) and is_played_by_bot(old @members, seat))
    }
  }

  // A bot moves for those seats, and anyone else passes.
  claim before Game.move(game, mover, move) {
    move
      == if is_played_by_bot(old @members, mover) {
        bot.choose_move(game.hydra, game.players, mover)
      } else {
        :pass
      }
  }

  edit game = @game else panic("there's no game")
  match game.phase {
    :voting(_) => {
      cast_bot_votes(edit game, @members)
      @report_lunch(game.serve())
    }
    :moving(movers) => {
      mover = movers[0]
      is_bot = @members[mover].is_played_by_bot()
      move = if is_bot { bot.choose_move(game.hydra, game.players, mover) } else { :pass }
      game.move(mover, move) catch _ { panic("a pass and a bot's move are always legal") }
      @report_move(mover, move)
    }
    :over => panic("a finished game was kept")
  }
}

fn cast_bot_votes(edit game: Game, members: [Member]) {
  for seat in game.awaited() {
    if members[seat].is_played_by_bot() {
      game.vote(seat, bot.choose_side(game, seat)) catch _ { panic("there's no vote") }
    }
  }
}

// The seats that a bot may play, for claims.
spec fn is_played_by_bot(members: [Member], seat: Seat) -> Bool {
  members.get(seat)?.presence is some(:left | :bot)
}
