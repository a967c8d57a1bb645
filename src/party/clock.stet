// How long a table waits for a turn to end, or for a player who's cut off.
part of party

// What a table has been waiting for: the end of the turn, or a player who's cut off. Each is given
// one turn time.
data Wait { since: MonotonicTime, absentee: Seat? }

pub fn Party.is_overdue(self, now: MonotonicTime) -> Bool { @overdue_wait(now) is not none }

// Ends the waits that have taken too long, in the order in which they ran out.
pub fn Party.keep_time(edit self, now: MonotonicTime) {
  // Neither a turn nor a player who's cut off is given less than the turn time.
  claim before Party.time_out_turn(party) {
    party.turn_began is some(began) and now - began >= party.turn_time
  }

  claim before Party.leave_game(party, seat) {
    party.members.get(seat)?.presence is some(:cut_off(since)) and now - since >= party.turn_time
  }

  // Nor is either given more.
  claim if @turn_began is some(began) {
    now - began < @turn_time and every member in @members {
      if member.presence is :cut_off(since) { now - since < @turn_time }
    }
  }

  while @overdue_wait(now) is some(wait) {
    if wait.absentee is some(seat) {
      @leave_game(seat)
      @end_finished_turns()
    } else {
      @time_out_turn()
    }
  }
}

// Returns the longest wait, if it has run out.
fn Party.overdue_wait(self, now: MonotonicTime) -> Wait? {
  var longest = Wait { since: try @turn_began, absentee: none }
  for seat, member in @members {
    if member.presence is :cut_off(since) and since < longest.since {
      longest = Wait { since, absentee: Seat(seat) }
    }
  }

  if now - longest.since >= @turn_time { longest } else { none }
}

// Ends a turn that has taken too long.
fn Party.time_out_turn(edit self) {
  @announce(notices.time_is_up)
  @note_misses()
  @end_turn()
  @end_finished_turns()
}
