// The players at one table. A party does no input or output: it leaves mail for the hall to
// deliver, and milestones for it to record. This file has its state, and hands each action to one
// of the parts in party/.
import rate_limit { Bucket, BucketLimit }
import ./archive { Bill }
import ./bot
import ./command { Action, Command }
import ./game { Game, is_due }
import ./menu
import ./move { Move }
import ./notices
import ./refusal { Refusal }
import ./seats { Seat, max_players, min_players }
import ./token { Token }
import ./views
import ./voting { Ballots, Side }

part party/airtime
part party/bot_turns
part party/clock
part party/games
part party/late_votes
part party/mail
part party/presence
part party/seating
part party/turns

pub type ClientId = distinct Int

// A game waits for a player who's cut off, and a bot plays for one who has left. Either keeps their
// seat until it ends.
type Presence = connected(ClientId) | cut_off(since: MonotonicTime) | left | bot

// Whoever has a member's token may take their seat, so a bot has none. `miss` is their latest,
// until they vote or move.
type Member { name: Text, token: Token?, presence: Presence, miss: Miss? = none }
  claim if @presence is :bot { @token is none and @miss is none }

fn Member.client(self) -> ClientId? {
  if @presence is :connected(client) { client } else { none }
}

fn Member.label(self) -> Text {
  if @presence is :bot { notices.bot_label(@name) } else { @name }
}

fn Member.is_kept_for(self, token: Str) -> Bool { @token is some(own) and own.matches(token) }

fn Member.is_played_by_bot(self) -> Bool { @presence is :left | :bot }

// A game is put away as soon as it's over, or all its people have left.
pub type Party {
  turn_time: Duration,
  airtime: [Bucket; max_players],
  members: List<Member> = [],
  game: Game? = none,
  turn_began: MonotonicTime? = none,
  mail: List<Letter> = [],
  milestones: List<Milestone> = [],
}

pub fn Party.new(turn_time: Duration) -> Party {
  Party { turn_time, airtime: [Bucket.full(airtime_limit, Clock.monotonic()); max_players] }
}

pub fn Party.is_deserted(self) -> Bool { @members.all(member => member.is_played_by_bot()) }

pub fn Party.is_attended(self) -> Bool { @members.any(member => member.presence is :connected(_)) }

pub fn Party.act(edit self, client: ClientId, action: Action) {
  // A client only votes and moves for its own seat, and as it asked.
  claim before Party.vote(_, voter, side) {
    action == :vote(side) and (old @members).get(voter)?.client() == client
  }

  claim before Party.move(_, mover, move) {
    action == :move(move) and (old @members).get(mover)?.client() == client
  }

  // Asking for votes changes nothing, except that the client who asked gets one letter.
  claim if action is :show_votes(_) {
    identical(self, Party { ..old self, mail: @mail })
      and if succeeds {
        @mail.last() is some(reply) and reply.to == client and @mail == old @mail + [reply]
      } else {
        @mail == old @mail
      }
  }

  // It's shown the votes of the player that it named, as its own seat may see them.
  claim before Game.voting_record(_, viewer, voter) {
    (old @members).get(viewer)?.client() == client
      and action is :show_votes(name)
      and (old @members).get(voter)?.name == name
  }

  seat = @seat_of(client)
  match action {
    :look => @tell(seat, @overview(seat))
    :show_votes(name) => {
      @tell(seat, @voting_record(seat, name))
      return  // Asking never ends a turn.
    }
    :say(message) => @announce(@speech(seat, message))
    :seat_bot(name) => @seat_bot(name)
    :dismiss_bot(name) => @dismiss_bot(name)
    :start => @start()
    :vote(side) => @vote(seat, side)
    :move(move) => @move(seat, move)
    :preview(move) =>
      @tell(seat, views.preview(@game else fail Refusal.not_started, @names(), seat, move))
  }

  @end_finished_turns()
}

fn Party.overview(self, seat: Seat) -> Text {
  game = @game else return @roll_call()
  views.overview(game, @names(), @played_by_bots(), seat)
}

fn Party.voting_record(self, viewer: Seat, name: Str) -> Text {
  game = @game else fail Refusal.not_started
  voter = @members.find_where(member => member.name == name) else fail Refusal.no_such_player
  views.voting_record(game, @names(), viewer, voter)
}

fn Party.speech(self, seat: Seat, message: Str) -> Text {
  notices.speech(@members[seat].name, message)
}

fn Party.roll_call(self) -> Text { notices.roll_call(@members.map(member => member.label())) }

fn Party.seat_of(self, client: ClientId) -> Seat {
  @members.find_where(member => member.client() == client) else panic("the client sits elsewhere")
}

fn Party.names(self) -> List<Text> { @members.map(member => member.name) }

fn Party.tokens(self) -> List<Token> { @members.filter_map(member => member.token) }

fn Party.played_by_bots(self) -> List<Seat> { @seats_where(member => member.is_played_by_bot()) }

fn Party.seats_where(self, is_wanted: fn(Member) -> Bool) -> List<Seat> {
  List.filled_by(@members.size, seat => Seat(seat)).filter(seat => is_wanted(@members[seat]))
}
