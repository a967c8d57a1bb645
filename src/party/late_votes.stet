// A vote that comes just after its player's time ran out was probably meant for that count, and
// mustn't decide the next lunch. So the count notes a miss for them, and a vote soon after it is
// refused. Their next vote or move clears the miss, so only one vote is ever refused for it.
part of party

const late_vote_window = 3s

// A count for which a player's time ran out.
data Miss { day: Size, at: MonotonicTime }

// The turn's time has run out. A bot still gets to vote, so its seat misses nothing.
fn Party.note_misses(edit self) {
  if @game is some(game) and game.phase is :voting(_) {
    miss = Miss { day: game.served.size, at: Clock.monotonic() }
    for seat in game.awaited() {
      if not @members[seat].is_played_by_bot() { @members[seat].miss = miss }
    }
  }
}

// Returns the day that a vote from this member would be too late for. While there's no vote to
// take, the game refuses it for that reason instead.
fn Member.day_just_missed(self, game: Game) -> Size? {
  miss = try @miss
  is_late = game.phase is :voting(_) and Clock.monotonic() - miss.at < late_vote_window
  if is_late { miss.day } else { none }
}

// The player has voted or moved. The clock's pass and a bot's move don't count.
fn Party.clear_miss(edit self, seat: Seat) { @members[seat].miss = none }

// This doesn't fail with a Refusal, since the hall would then undo the clearing of the miss.
fn Party.refuse_late_vote(edit self, seat: Seat, missed_day: Size) {
  @tell(seat, views.too_late(@game else panic("there's no game"), missed_day))
  @clear_miss(seat)
}
