// Who has a seat at the table. That only changes between games.
part of party

pub fn Party.join(edit self, client: ClientId, name: Str, token: Token) {
  claim succeeds
    == (old @game is none
      and old @members.size < 7
      and (old @members).all(member => member.name != name))
  spec newcomer = Member { name, token, presence: :connected(client) }
  claim @members == if succeeds { old @members + [newcomer] } else { old @members }

  if @game is not none { fail Refusal.table_busy }
  @admit(Member { name, token, presence: :connected(client) })
}

fn Party.seat_bot(edit self, name: Str) {
  claim succeeds
    == (old @game is none
      and old @members.size < 7
      and (old @members).all(member => member.name != name))
  spec newcomer = Member { name, token: none, presence: :bot }
  claim @members == if succeeds { old @members + [newcomer] } else { old @members }

  if @game is not none { fail Refusal.already_started }
  @admit(Member { name, token: none, presence: :bot })
}

fn Party.admit(edit self, newcomer: Member) {
  if @names().has(newcomer.name) { fail Refusal.name_taken }
  if @members.size >= max_players { fail Refusal.table_full }
  @members.push(newcomer)
  @announce(notices.sits_down(newcomer.name, @roll_call()))
  @announce(notices.start_hint(@members.size))
}

fn Party.dismiss_bot(edit self, name: Str) {
  // No person is ever dismissed, and no bot during a game.
  spec found = (old @members).find(Member { name, token: none, presence: :bot })
  claim succeeds == (old @game is none and found is not none)
  claim @members
    == if succeeds and found is some(at) { (old @members).without(at) } else { old @members }

  if @game is not none { fail Refusal.already_started }
  seat = @members.find_where(member => member.name == name and member.presence is :bot)
    else fail Refusal.no_such_bot
  @unseat(seat)
  @shift_airtime(seat)
}

// Takes a person or a bot off the table, between games.
fn Party.unseat(edit self, seat: Seat) {
  @announce(notices.leaves(@members[seat].name))
  _ = @members.remove(seat)
}

// Only a game keeps a seat for a person who has left, or is cut off.
fn Party.free_absent_seats(edit self) {
  @members.retain(member => member.presence is :connected(_) | :bot)
}
