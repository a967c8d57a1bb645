// The letters that a party leaves for the hall to deliver. Only a connected player gets any.
part of party

pub data Letter { to: ClientId, text: Text }

pub fn Party.take_mail(edit self) -> List<Letter> { replace(edit @mail, []) }

fn Party.tell(edit self, seat: Seat, text: Str) {
  if @members[seat].presence is :connected(to) { @mail.push(Letter { to, text }) }
}

fn Party.announce(edit self, text: Str) {
  for seat in 0..@members.size { @tell(seat, text) }
}

// Views take time to draw, so they aren't drawn for the other seats.
fn Party.listeners(self) -> List<Seat> { @seats_where(member => member.presence is :connected(_)) }
