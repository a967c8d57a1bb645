// Proves that what a player is shown of a game doesn't depend on anyone else's secrets. Nothing
// calls this code. When you add a view, add it to `View`.
import ./bot
import ./game { Game }
import ./move { Move }
import ./refusal { Refusal }
import ./seats { Seat }
import ./views
import ./voting { Ballots, Side }

// The two games may differ in the other players' tastes, and in which dish each of them has voted
// for in a vote that's still open, but in nothing else.
pub spec fn look_alike(one: Game, other: Game, viewer: Seat) -> Bool {
  viewer < one.players
    and (one.players, one.meals, one.served) == (other.players, other.meals, other.served)
    and (one.hydra, one.counted) == (other.hydra, other.counted)
    and one.tastes[viewer] == other.tastes[viewer]
    and if one.phase is :voting(votes) and other.phase is :voting(other_votes) {
      votes[viewer] == other_votes[viewer]
        and every seat: Seat { (votes[seat] is none) == (other_votes[seat] is none) }
    } else {
      one.phase == other.phase
    }
}

// Every view of a game but the bill, which is meant to tell.
pub type View =
  | heading
  | board
  | preview(Move)
  | tastes
  | overview
  | prompt
  | waiting_for
  | vote_cast(voter: Seat)
  | vote_taken(Side)
  | too_late(missed_day: Size)
  | voting_record(voter: Seat)
  | lunch(Ballots)
  | eaten

type Outcome = shown(Text) | refused(Refusal)

fn outcome_of(
  view: View,
  game: Game,
  names: [Text],
  played_by_bots: [Seat],
  viewer: Seat,
) -> Outcome {
  :shown(match view {
    :heading => views.heading(game)
    :board => views.board(game, names)
    :preview(move) => views.preview(game, names, viewer, move) catch refusal {
      return :refused(refusal)
    }
    :tastes => views.tastes(game, viewer)
    :overview => views.overview(game, names, played_by_bots, viewer)
    :prompt => views.prompt(game, names, played_by_bots, viewer)
    :waiting_for => views.waiting_for(game, names, played_by_bots) else ""
    :vote_cast(voter) => views.vote_cast(game, names, played_by_bots, voter)
    :vote_taken(side) => views.vote_taken(game, side)
    :too_late(missed_day) => views.too_late(game, missed_day)
    :voting_record(voter) => views.voting_record(game, names, viewer, voter)
    :lunch(ballots) => views.lunch(game, names, viewer, ballots)
    :eaten => views.eaten(game, viewer) else ""
  })
}

pub fn views_keep_secrets(
  one: Game,
  other: Game,
  viewer: Seat,
  names: [Text],
  played_by_bots: [Seat],
  view: View,
) -> Bool fails nothing {
  proved require look_alike(one, other, viewer)
  claim result

  if one.phase is :voting(votes) and other.phase is :voting(other_votes) {
    prove one.seats().filter(seat => votes[seat] is none)
      == one.seats().filter(seat => other_votes[seat] is none)
  }

  prove one.awaited() == other.awaited()
  outcome_of(view, one, names, played_by_bots, viewer)
    == outcome_of(view, other, names, played_by_bots, viewer)
}

// Nor does what a bot does in a seat depend on anyone else's secrets.
pub proof fn bots_never_cheat(one: Game, other: Game, seat: Seat) {
  require look_alike(one, other, seat) and one.phase is not :over
  claim bot.choose_side(one, seat) == bot.choose_side(other, seat)
  claim bot.choose_move(one.hydra, one.players, seat)
    == bot.choose_move(other.hydra, other.players, seat)
}

// The rest shows that games which look alike go on doing so, and refuse the same commands. So a
// secret can't be copied into something that's shown later.

// Another player may vote one way in one game, and the other way in the other.
pub fn votes_keep_secrets(
  edit one: Game,
  edit other: Game,
  viewer: Seat,
  voter: Seat,
  side: Side,
  other_side: Side,
) -> ProofOnly<Bool> fails nothing {
  proved require look_alike(one, other, viewer) and voter < one.players
  proved require voter != viewer or side == other_side
  claim result

  refusal = refusal_of(() => one.vote(voter, side))
  other_refusal = refusal_of(() => other.vote(voter, other_side))
  proof_only(refusal == other_refusal and look_alike(one, other, viewer))
}

pub fn moves_keep_secrets(
  edit one: Game,
  edit other: Game,
  viewer: Seat,
  mover: Seat,
  move: Move,
) -> ProofOnly<Bool> fails nothing {
  proved require look_alike(one, other, viewer)
  claim result

  refusal = refusal_of(() => one.move(mover, move))
  other_refusal = refusal_of(() => other.move(mover, move))
  proof_only(refusal == other_refusal and look_alike(one, other, viewer))
}

// The count shows the votes, so here only the tastes may differ.
pub fn counts_keep_tastes_secret(edit one: Game, edit other: Game, viewer: Seat) -> ProofOnly<Bool>
    fails nothing {
  proved require look_alike(one, other, viewer)
  proved require one.phase is :voting(_) and one.phase == other.phase
  claim result

  ballots = one.serve()
  other_ballots = other.serve()
  prove ballots == other_ballots
  prove one.served == other.served
  proof_only(ballots == other_ballots and look_alike(one, other, viewer))
}

fn refusal_of(attempt: fn() fails Refusal) -> Refusal? {
  attempt() catch refusal { return refusal }
  none
}
