// The players at one table. A party does no input or output: it leaves mail for the hall to
// deliver.
import ./command { Action }
import ./refusal { Refusal }
import ./seats { max_players }

pub type ClientId = distinct Int
pub data Letter { to: ClientId, text: Text }

type Member { name: Text, client: ClientId }

pub type Party { members: List<Member> = [], mail: List<Letter> = [] }

pub fn Party.new() -> Party { Party {} }

pub fn Party.take_mail(edit self) -> List<Letter> { replace(edit @mail, []) }

pub fn Party.is_deserted(self) -> Bool { @members.is_empty() }

pub fn Party.join(edit self, client: ClientId, name: Str) {
  if @names().has(name) { fail Refusal.name_taken }
  if @members.size >= max_players { fail Refusal.table_full }
  @members.push(Member { name, client })
  @announce("{name} sits down. {@roll_call()}")
}

pub fn Party.leave(edit self, client: ClientId) {
  seat = @seat_of(client)
  @announce("{@members[seat].name} leaves.")
  _ = @members.remove(seat)
}

pub fn Party.act(edit self, client: ClientId, action: Action) {
  seat = @seat_of(client)
  match action {
    :look => @tell(seat, @roll_call())
    :say(message) => @announce("<{@members[seat].name}> {message}")
  }
}

fn Party.seat_of(self, client: ClientId) -> Int {
  @members.find_where(member => member.client == client) else panic("the client sits elsewhere")
}

fn Party.names(self) -> List<Text> { @members.map(member => member.name) }

fn Party.roll_call(self) -> Text { "At the table: {@names().join(", ")}." }

fn Party.tell(edit self, seat: Int, text: Str) {
  @mail.push(Letter { to: @members[seat].client, text })
}

fn Party.announce(edit self, text: Str) {
  for seat in 0..@members.size { @tell(seat, text) }
}
