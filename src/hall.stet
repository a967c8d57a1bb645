// The state that all connections share: who sits at which table, and what each has yet to be sent.
// A change runs on a draft, so a command that's refused or panics leaves everything as it was.
import shared_state { SharedState, Table, Tx, Visitor }
import tasks
import ./archive { Archive }
import ./command { Command }
import ./game { Game }
import ./help
import ./party { ClientId, Party }
import ./refusal { Refusal }
import ./token { Token }

// A client that falls further behind than this is disconnected.
pub const max_outbox_size = 64 << 10

// The most tables that are kept with nobody connected.
const max_unattended = 1000

const output_added = tasks.Notify.new()

pub shared port SharedHall = SharedState<Hall>

// If `is_last` is set, the connection ends once the text has been sent.
pub data Outbox { text: Text = "", is_last: Bool = false }

type Client { outbox: Outbox = Outbox {}, table_name: Text? = none }

// `unattended` has the names of the parties with nobody connected. The listener's limit on
// connections bounds the other parties, and the clients.
pub type Hall {
  turn_time: Duration,
  clients: Table<ClientId, Client> = Table(),
  parties: Table<Text, Party> = Table(),
  unattended: Table<Text, ()> = Table(),
  archive: Archive = Archive(),
  connections_made: Int = 0,
}

fn Hall.visit_tables(edit self, edit visitor: Visitor) {
  @clients.visit(edit visitor)
  @parties.visit(edit visitor)
  @unattended.visit(edit visitor)
  @archive.visit_tables(edit visitor)
}

pub fn new(turn_time: Duration) -> SharedState<Hall> {
  shared_state.new(Hall { turn_time }, Hall.visit_tables)
}

pub fn Hall.connect(edit self, edit tx: Tx) -> ClientId {
  @connections_made += 1
  client = ClientId(@connections_made)
  @clients.put(client, Client {})
  @tell(edit tx, client, help.welcome)
  client
}

// This is a cleanup, which may be run twice.
pub fn Hall.disconnect(edit self, edit tx: Tx, client: ClientId) {
  // A dropped connection never brings on a count, or passes for anyone.
  claim Game.serve never called and Game.move never called

  if not @clients.has(client) { return }
  if @clients.at(client).table_name is some(table_name) {
    @parties.at_to_edit(table_name).cut_off(client)
    @settle(edit tx, table_name)
  }

  @clients.remove(client)
}

// Returns false if the command has to wait, because the others at its table have heard enough from
// that seat for now.
pub fn Hall.take_airtime(edit self, client: ClientId, command: Command) -> Bool {
  table_name = match command {
    :join(_, wanted) | :rejoin(wanted, _) if not @is_seated(client) => wanted
    :at_table(_) => @table_of(client)
    else => return true
  }

  edit party = @parties.get_to_edit(table_name) else return true
  party.take_airtime(client, command)
}

pub fn Hall.run(edit self, edit tx: Tx, client: ClientId, command: Command) {
  // A seat's token was drawn for it.
  claim before Party.join(_, _, _, token) {
    last Token.draw returned drawn and token.text == drawn.text
  }

  // A command is carried out for the client that sent it, and as it was sent.
  claim before Party.act(_, actor, action) { actor == client and command == :at_table(action) }
  claim before Party.leave(_, leaver) { leaver == client }

  // A client that has been sent its last words can't change anything.
  claim if (old @clients).at(client).outbox.is_last { identical(self, old self) }

  if @clients.at(client).outbox.is_last { return }
  match command {
    :nothing => {}
    :help => @tell(edit tx, client, help.commands)
    :rules => @tell(edit tx, client, help.rules)
    :join(name, table_name) => @join(edit tx, client, name, table_name)
    :rejoin(table_name, token) => @rejoin(edit tx, client, table_name, token)
    :leave => @leave(edit tx, client, @table_of(client))
    :quit => {
      @hang_up(edit tx, client, "Goodbye.")
      if @is_seated(client) { @leave(edit tx, client, @table_of(client)) }
    }
    :at_table(action) => {
      table_name = @table_of(client)
      @parties.at_to_edit(table_name).act(client, action)
      @settle(edit tx, table_name)
    }
  }
}

pub fn Hall.is_seated(self, client: ClientId) -> Bool { @clients.at(client).table_name is not none }

fn Hall.table_of(self, client: ClientId) -> Text {
  @clients.at(client).table_name else fail Refusal.not_seated
}

fn Hall.join(edit self, edit tx: Tx, client: ClientId, name: Str, table_name: Str) {
  if @is_seated(client) { fail Refusal.already_seated }
  token = Token.draw()
  @parties.get_or_insert(table_name, Party(@turn_time)).join(client, name, token)
  @tell(edit tx, client, "If you're cut off in a game, type: rejoin {table_name} {token.text}")
  @clients.at_to_edit(client).table_name = table_name
  @settle(edit tx, table_name)
}

fn Hall.rejoin(edit self, edit tx: Tx, client: ClientId, table_name: Str, token: Str) {
  // A bill is only looked up by the token that the client gave.
  claim before Archive.find(_, _, given) { given == token }

  if @is_seated(client) { fail Refusal.already_seated }
  has_seat = @parties.get(table_name) is some(party) and party.keeps_seat_for(token)
  if has_seat { @take_seat(edit tx, client, table_name, token) }
  if @archive.find(table_name, token) is some(bill) {
    @tell(edit tx, client, "That game is over.\n{bill.text}")
  } else if not has_seat {
    fail Refusal.bad_token
  }
}

fn Hall.take_seat(edit self, edit tx: Tx, client: ClientId, table_name: Str, token: Str) {
  if @parties.at_to_edit(table_name).rejoin(client, token) is some(displaced) {
    @clients.at_to_edit(displaced).table_name = none
    @hang_up(edit tx, displaced, "! You've rejoined from another connection.")
  }

  @clients.at_to_edit(client).table_name = table_name
  @settle(edit tx, table_name)
}

fn Hall.leave(edit self, edit tx: Tx, client: ClientId, table_name: Str) {
  @parties.at_to_edit(table_name).leave(client)
  @clients.at_to_edit(client).table_name = none
  @settle(edit tx, table_name)
}

pub fn Hall.overdue_tables(self, now: MonotonicTime) -> List<Text> {
  @parties.keys_where((_, party) => party.is_overdue(now))
}

// Does nothing if the table has moved on since it was found to be overdue.
pub fn Hall.keep_time(edit self, edit tx: Tx, table_name: Str) {
  edit party = @parties.get_to_edit(table_name) else return
  party.keep_time(Clock.monotonic())
  @settle(edit tx, table_name)
}

// This follows every change to a party. It delivers the mail, keeps the archive up to date, and
// closes a table that's deserted, or would be one too many with nobody connected.
fn Hall.settle(edit self, edit tx: Tx, table_name: Str) {
  mail = @parties.at_to_edit(table_name).take_mail()
  for letter in mail { @tell(edit tx, letter.to, letter.text) }
  for milestone in @parties.at_to_edit(table_name).take_milestones() {
    match milestone {
      :started(tokens) => @archive.forget(tokens)
      :ended(bill) => @archive.keep(table_name, bill)
    }
  }

  if @parties.at(table_name).is_attended() {
    @unattended.remove(table_name)
    return
  }

  @unattended.put(table_name, ())
  if @parties.at(table_name).is_deserted() or @unattended.size() > max_unattended {
    @parties.remove(table_name)
    @unattended.remove(table_name)
  }
}

pub fn Hall.refuse(edit self, edit tx: Tx, client: ClientId, refusal: Refusal) {
  text = refusal.line()
  if refusal == :bad_token { @hang_up(edit tx, client, text) } else { @tell(edit tx, client, text) }
}

fn Hall.hang_up(edit self, edit tx: Tx, client: ClientId, farewell: Str) {
  @tell(edit tx, client, farewell)
  @clients.at_to_edit(client).outbox.is_last = true
}

fn Hall.tell(edit self, edit tx: Tx, client: ClientId, text: Str) {
  edit outbox = @clients.at_to_edit(client).outbox
  if outbox.is_last { return }
  outbox.is_last = outbox.text.size + text.size > max_outbox_size
  outbox.text.add(if outbox.is_last { "! You fell too far behind.\n" } else { "{text}\n" })
  tx.wake_all(output_signal(client))
}

pub fn output_signal(client: ClientId) -> tasks.Notify { output_added.derive(Int(client)) }

pub fn Hall.has_output(self, client: ClientId) -> Bool { @clients.at(client).outbox.text != "" }

pub fn Hall.take_outbox(edit self, client: ClientId) -> Outbox {
  edit outbox = @clients.at_to_edit(client).outbox
  Outbox { text: replace(edit outbox.text, ""), is_last: outbox.is_last }
}
