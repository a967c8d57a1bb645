// The players at one table. A party does no input or output: it leaves mail for the hall to
// deliver, and milestones for it to record.
import rate_limit { Bucket, BucketLimit }
import ./archive { Bill }
import ./bot
import ./command { Action, Command }
import ./game { Game, is_due }
import ./menu
import ./move { Move }
import ./notices
import ./refusal { Refusal }
import ./seats { Seat, max_players, min_players }
import ./token { Token }
import ./views
import ./voting { Ballots, Side }

part party/airtime
part party/clock
part party/late_votes
part party/mail
part party/presence
part party/seating

pub type ClientId = distinct Int
pub type Milestone = started(tokens: List<Token>) | ended(Bill)

// A game waits for a player who's cut off, and a bot plays for one who has left. Either keeps their
// seat until it ends.
type Presence = connected(ClientId) | cut_off(since: MonotonicTime) | left | bot

// Whoever has a member's token may take their seat, so a bot has none. `miss` is their latest,
// until they vote or move.
type Member { name: Text, token: Token?, presence: Presence, miss: Miss? = none }
  claim if @presence is :bot { @token is none and @miss is none }

fn Member.client(self) -> ClientId? {
  if @presence is :connected(client) { client } else { none }
}

fn Member.label(self) -> Text {
  if @presence is :bot { notices.bot_label(@name) } else { @name }
}

fn Member.is_kept_for(self, token: Str) -> Bool { @token is some(own) and own.matches(token) }

fn Member.is_played_by_bot(self) -> Bool { @presence is :left | :bot }

// The same, for claims.
spec fn is_played_by_bot(members: [Member], seat: Seat) -> Bool {
  members.get(seat)?.presence is some(:left | :bot)
}

// A game is put away as soon as it's over, or all its people have left.
pub type Party {
  turn_time: Duration,
  airtime: [Bucket; max_players],
  members: List<Member> = [],
  game: Game? = none,
  turn_began: MonotonicTime? = none,
  mail: List<Letter> = [],
  milestones: List<Milestone> = [],
}

pub fn Party.new(turn_time: Duration) -> Party {
  Party { turn_time, airtime: [Bucket.full(airtime_limit, Clock.monotonic()); max_players] }
}

pub fn Party.take_milestones(edit self) -> List<Milestone> { replace(edit @milestones, []) }

pub fn Party.is_deserted(self) -> Bool { @members.all(member => member.is_played_by_bot()) }

pub fn Party.is_attended(self) -> Bool { @members.any(member => member.presence is :connected(_)) }

pub fn Party.act(edit self, client: ClientId, action: Action) {
  // A client only votes and moves for its own seat, and as it asked.
  claim before Party.vote(_, voter, side) {
    action == :vote(side) and (old @members).get(voter)?.client() == client
  }

  claim before Party.move(_, mover, move) {
    action == :move(move) and (old @members).get(mover)?.client() == client
  }

  // Asking for votes changes nothing, except that the client who asked gets one letter.
  claim if action is :show_votes(_) {
    identical(self, Party { ..old self, mail: @mail })
      and if succeeds {
        @mail.last() is some(reply) and reply.to == client and @mail == old @mail + [reply]
      } else {
        @mail == old @mail
      }
  }

  // It's shown the votes of the player that it named, as its own seat may see them.
  claim before Game.voting_record(_, viewer, voter) {
    (old @members).get(viewer)?.client() == client
      and action is :show_votes(name)
      and (old @members).get(voter)?.name == name
  }

  seat = @seat_of(client)
  match action {
    :look => @tell(seat, @overview(seat))
    :show_votes(name) => {
      @tell(seat, @voting_record(seat, name))
      return  // Asking never ends a turn.
    }
    :say(message) => @announce(@speech(seat, message))
    :seat_bot(name) => @seat_bot(name)
    :dismiss_bot(name) => @dismiss_bot(name)
    :start => @start()
    :vote(side) => @vote(seat, side)
    :move(move) => @move(seat, move)
    :preview(move) =>
      @tell(seat, views.preview(@game else fail Refusal.not_started, @names(), seat, move))
  }

  @end_finished_turns()
}

fn Party.start(edit self) {
  if @game is not none { fail Refusal.already_started }
  if @members.size < min_players { fail Refusal.too_few_players }

  // The first seat gets the oldest head, which shouldn't be a prize for connecting first.
  @members = menu.shuffled(@members)
  @begin(Game(@members.map(_ => menu.deal_tastes()), menu.deal_meals()))
}

fn Party.begin(edit self, take game: Game) {
  @announce(notices.game_begins(@turn_time))
  for seat in game.seats() { @tell(seat, views.tastes(game, seat)) }
  @game = game
  @milestones.push(:started(@tokens()))
  @open_turn()
}

fn Party.vote(edit self, seat: Seat, side: Side) {
  claim before Game.vote(_, voter, cast) { voter == seat and cast == side }

  // A vote that's too late changes neither the game nor its clock, and only the voter is told. Any
  // other vote is taken, and so is the next one.
  claim if succeeds {
    @members[seat].miss is none
      and if Game.vote never called {
        (old @members)[seat].miss is some(miss)
          and last Clock.monotonic returned now
          and now - miss.at < 3s
          and identical(self, Party { ..old self, members: @members, mail: @mail })
          and every letter in @mail[old @mail.size..] { @members[seat].client() == letter.to }
      }
  }

  edit game = @game else fail Refusal.not_started
  if @members[seat].day_just_missed(game) is some(day) { return @refuse_late_vote(seat, day) }

  is_first_vote = game.awaited().has(seat)
  game.vote(seat, side)
  reply = views.vote_taken(game, side)
  if is_first_vote {
    @announce(views.vote_cast(game, @names(), @played_by_bots(), seat))
  }

  @tell(seat, reply)
  @clear_miss(seat)
}

fn Party.move(edit self, seat: Seat, move: Move) {
  claim before Game.move(_, mover, made) { mover == seat and made == move }

  edit game = @game else fail Refusal.not_started
  game.move(seat, move)
  @clear_miss(seat)
  @report_move(seat, move)
}

fn Party.report_move(edit self, seat: Seat, move: Move) {
  game = @game else panic("there's no game")
  @announce(views.move_made(@members[seat].name, move))

  // After the last move, the new day shows the board.
  if move is not :pass and game.phase is :moving(_) { @announce(views.board(game, @names())) }
  @open_turn()
}

// A turn is finished when only bots have yet to act in it.
fn Party.end_finished_turns(edit self) {
  claim before Party.end_turn(party) {
    party.game is some(game) and every seat: Seat {
      if is_due(game, seat) { is_played_by_bot(party.members, seat) }
    }
  }

  while @game is some(game) and game.awaited().all(seat => @members[seat].is_played_by_bot()) {
    @end_turn()
  }
}

// Has the bots vote and counts the votes, or moves for the seat whose turn it is. Bots don't vote
// any sooner, so that a player who rejoins still has their own vote to cast.
fn Party.end_turn(edit self) {
  // A bot only casts a vote that's missing, in its own seat or that of a player who has left.
  claim before Game.vote(game, voter, side) {
    is_played_by_bot(old @members, voter)
      and is_due(game, voter)
      and side == bot.choose_side(game, voter)
  }

  // No bot misses a count.
  claim before Game.serve(game) {
    every seat: Seat {
      not (is_due(game, seat) and is_played_by_bot(old @members, seat))
    }
  }

  // A bot moves for those seats, and anyone else passes.
  claim before Game.move(game, mover, move) {
    move
      == if is_played_by_bot(old @members, mover) {
        bot.choose_move(game.hydra, game.players, mover)
      } else {
        :pass
      }
  }

  edit game = @game else panic("there's no game")
  match game.phase {
    :voting(_) => {
      cast_bot_votes(edit game, @members)
      @report_lunch(game.serve())
    }
    :moving(movers) => {
      mover = movers[0]
      is_bot = @members[mover].is_played_by_bot()
      move = if is_bot { bot.choose_move(game.hydra, game.players, mover) } else { :pass }
      game.move(mover, move) catch _ { panic("a pass and a bot's move are always legal") }
      @report_move(mover, move)
    }
    :over => panic("a finished game was kept")
  }
}

fn cast_bot_votes(edit game: Game, members: [Member]) {
  for seat in game.awaited() {
    if members[seat].is_played_by_bot() {
      game.vote(seat, bot.choose_side(game, seat)) catch _ { panic("there's no vote") }
    }
  }
}

fn Party.report_lunch(edit self, ballots: Ballots) {
  game = @game else panic("there's no game")
  for seat in @listeners() { @tell(seat, views.lunch(game, @names(), seat, ballots)) }
  if game.phase is :over { @finish_game() } else { @open_turn() }
}

fn Party.open_turn(edit self) {
  game = @game else panic("there's no game")
  (names, played_by_bots) = (@names(), @played_by_bots())
  @turn_began = Clock.monotonic()
  match game.phase {
    :voting(_) => {
      @announce("\n{views.heading(game)}\n{views.board(game, names)}")
      for seat in @listeners() { @tell(seat, views.prompt(game, names, played_by_bots, seat)) }
    }
    :moving(movers) => {
      @tell(movers[0], views.prompt(game, names, played_by_bots, movers[0]))
      waiting = views.waiting_for(game, names, played_by_bots) else return
      for seat in game.seats() {
        if seat != movers[0] { @tell(seat, waiting) }
      }
    }
    :over => panic("a finished game has no turn")
  }
}

fn Party.finish_game(edit self) {
  proved require @game is some(game) and game.phase is :over

  @present_bill()
  @put_game_away()
  @free_absent_seats()
  @announce(notices.start_hint(@members.size))
}

fn Party.present_bill(edit self) {
  proved require @game is some(game) and game.phase is :over

  // A bill is only kept for the people who have a seat in its game.
  claim before Bill.new(game, _, tokens) {
    old @game == game
      and every token in tokens { (old @members).any(member => member.token == token) }
  }

  bill = Bill(@game else panic("there's no game"), @names(), @tokens())
  @announce("\n{bill.text}")
  @milestones.push(:ended(bill))
}

fn Party.put_game_away(edit self) {
  @game = none
  @turn_began = none
}

fn Party.overview(self, seat: Seat) -> Text {
  game = @game else return @roll_call()
  views.overview(game, @names(), @played_by_bots(), seat)
}

fn Party.voting_record(self, viewer: Seat, name: Str) -> Text {
  game = @game else fail Refusal.not_started
  voter = @members.find_where(member => member.name == name) else fail Refusal.no_such_player
  views.voting_record(game, @names(), viewer, voter)
}

fn Party.speech(self, seat: Seat, message: Str) -> Text {
  notices.speech(@members[seat].name, message)
}

fn Party.roll_call(self) -> Text { notices.roll_call(@members.map(member => member.label())) }

fn Party.seat_of(self, client: ClientId) -> Seat {
  @members.find_where(member => member.client() == client) else panic("the client sits elsewhere")
}

fn Party.names(self) -> List<Text> { @members.map(member => member.name) }

fn Party.tokens(self) -> List<Token> { @members.filter_map(member => member.token) }

fn Party.played_by_bots(self) -> List<Seat> { @seats_where(member => member.is_played_by_bot()) }

fn Party.seats_where(self, is_wanted: fn(Member) -> Bool) -> List<Seat> {
  List.filled_by(@members.size, seat => Seat(seat)).filter(seat => is_wanted(@members[seat]))
}
