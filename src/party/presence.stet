// People who leave, are cut off or come back. A game keeps their seats until it ends.
part of party

pub fn Party.leave(edit self, client: ClientId) {
  seat = @seat_of(client)
  if @game is none { return @unseat(seat) }
  @leave_game(seat)
  @end_finished_turns()
}

// A person who leaves a game keeps their seat, and a bot plays it. When the last one leaves, the
// game is put away unfinished, or the bots would play on to a bill.
fn Party.leave_game(edit self, seat: Seat) {
  name = @members[seat].name
  is_last_person = @members.count(member => not member.is_played_by_bot()) == 1
  @announce(notices.leaves(name))
  if is_last_person { @put_game_away() } else { @announce(notices.bot_stands_in(name)) }
  @members[seat].presence = :left  // This comes last, so that they read the news too.
}

// The client's connection has ended. Outside a game, that's leaving.
pub fn Party.cut_off(edit self, client: ClientId) {
  // The game and the turn's clock are as they were, and so are the seats, but for this one's cut.
  claim identical(self, Party { ..old self, members: @members, mail: @mail })
  claim if @game is not none {
    @members.size == old @members.size and every seat, member in old @members {
      @members[seat] == member
        or (member.client() == client
          and @members[seat].presence is :cut_off(since)
          and last Clock.monotonic returned since
          and @members[seat] == Member { ..member, presence: :cut_off(since) })
    }
  }

  seat = @seat_of(client)
  if @game is none {
    @unseat(seat)
  } else {
    @members[seat].presence = :cut_off(Clock.monotonic())
    @announce(notices.cut_off(@members[seat].name))
  }
}

// Returns the client that loses the seat, since a dead connection may still look open.
pub fn Party.rejoin(edit self, client: ClientId, token: Str) -> ClientId? {
  claim succeeds == (old @members).any(member => member.token?.text == token)
  claim if succeeds {
    @members.any(member => member.token?.text == token and member.client() == client)
  }

  // No seat changes hands without its token, and nothing else about a seat changes.
  claim @members.size == old @members.size and every seat, member in old @members {
    @members[seat] == member
      or (member.token?.text == token
        and @members[seat] == Member { ..member, presence: :connected(client) })
  }

  // The game and the turn's clock are as they were.
  claim identical(self, Party { ..old self, members: @members, mail: @mail })

  seat = @seat_kept_for(token) else fail Refusal.bad_token
  displaced = @members[seat].client()
  @members[seat].presence = :connected(client)
  @announce(notices.comes_back(@members[seat].name))
  if @game is some(game) and views.eaten(game, seat) is some(lunches) { @tell(seat, lunches) }
  @tell(seat, @overview(seat))
  displaced
}

pub fn Party.keeps_seat_for(self, token: Str) -> Bool { @seat_kept_for(token) is not none }

fn Party.seat_kept_for(self, token: Str) -> Seat? {
  Seat(try @members.find_where(member => member.is_kept_for(token)))
}
