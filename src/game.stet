// One game: each day a vote, a meal, and a move for each player who lost.
import ./hydra { Hydra }
import ./menu { Dish, Meal, Tastes, worth }
import ./move { Move, after_move, is_legal }
import ./power { power_of }
import ./refusal { Refusal }
import ./seats { PlayerCount, Seat, max_players }
import ./voting { Ballots, Side, choice, rightful_vote, switched, vote_of }

// What each seat has voted for so far.
pub type Votes = [Side?; max_players]

const no_votes: Votes = [none; max_players]

// `movers` are the losers who have yet to move, in order.
pub type Phase = voting(votes: Votes) | moving(movers: List<Seat>) | over

// `counted` has the votes that had been cast at each day's count.
pub type Game {
  pub readonly players: PlayerCount,
  pub readonly tastes: List<Tastes>,
  pub readonly meals: List<Meal>,
  pub readonly served: List<Dish> = [],
  pub readonly counted: List<Votes> = [],
  pub readonly hydra: Hydra,
  pub readonly phase: Phase = :voting(no_votes),
}
  claim @tastes.size == @players
  claim @counted.size == @served.size
  claim if @phase is :over { @served.size == @meals.size } else { @served.size < @meals.size }
  claim if @phase is :moving(movers) { movers.size > 0 }

pub fn Game.new(take tastes: List<Tastes>, take meals: List<Meal>) -> Game {
  require meals.size > 0
  claim result.tastes == tastes and result.meals == meals and result.served == []
  claim result.phase is :voting(votes) and every vote in votes { vote is none }

  players = PlayerCount(tastes.size)
  Game { players, tastes, meals, hydra: Hydra(players) }
}

// The meal that's being voted on, or during the moves, the one that comes next.
pub fn Game.next_meal(self) -> Meal {
  require @phase is not :over

  @meals[@served.size]
}

pub fn Game.seats(self) -> List<Seat> { List.filled_by(@players, seat => Seat(seat)) }

// The rule of the score, for claims.
pub spec fn earned(tastes: Tastes, served: [Dish]) -> Int {
  served.sum(dish => worth(tastes, dish))
}

pub fn Game.score(self, seat: Seat) -> Int {
  require seat < @players
  claim result == earned(@tastes[seat], @served)

  @served.sum(dish => @tastes[seat].points(dish))
}

pub fn Game.leaders(self) -> List<Seat> {
  claim every seat: Seat {
    result.has(seat)
      == (seat < @players
        and every rival in @tastes { earned(rival, @served) <= earned(@tastes[seat], @served) })
  }

  // Somebody always wins.
  claim result.size > 0 by {
    spec best = @tastes.find_max_by(own => earned(own, @served)) else 0
    prove result.has(best)
  }

  seats = @seats()
  seats.filter(seat => seats.all(rival => @score(rival) <= @score(seat)))
}

// Whether this player stands to lose a vote or a move if the turn ends now.
pub spec fn is_due(game: Game, seat: Seat) -> Bool {
  match game.phase {
    :voting(votes) => seat < game.players and votes[seat] is none
    :moving(movers) => movers.first() == seat
    :over => false
  }
}

// The players who have a vote to cast or a move to make now.
pub fn Game.awaited(self) -> List<Seat> {
  match @phase {
    :voting(votes) => @seats().filter(seat => votes[seat] is none)
    :moving(movers) => [movers[0]]
    :over => []
  }
}

// The voter's choice on each day so far, or none if their time ran out. A vote that's still open is
// a secret, so it's only listed for the voter.
pub fn Game.voting_record(self, viewer: Seat, voter: Seat) -> List<Side?> {
  claim result.size >= @counted.size
    and every day, votes in @counted { result[day] == votes[voter] }
  claim if viewer == voter and @phase is :voting(votes) and votes[voter] is not none {
    result.size == @served.size + 1 and result[@served.size] == votes[voter]
  } else {
    result.size == @served.size
  }

  var record = @counted.map(votes => votes[voter])
  if viewer == voter and @phase is :voting(votes) and votes[voter] is some(side) {
    record.push(side)
  }

  record
}

// A player may change their vote until the count.
pub fn Game.vote(edit self, seat: Seat, side: Side) {
  require seat < @players
  claim succeeds == (old @phase is :voting(_))
  claim identical(self, Game { ..old self, phase: @phase })
  claim if old @phase is :voting(earlier) {
    @phase is :voting(votes) and every voter: Seat {
      votes[voter] == if voter == seat { side } else { earlier[voter] }
    }
  } else {
    @phase == old @phase
  }

  :voting(votes) = edit @phase else fail Refusal.not_voting
  votes[seat] = side
}

pub spec fn moves_due(phase: Phase, seat: Seat) -> Int {
  if phase is :moving(movers) { movers.count_of(seat) } else { 0 }
}

// Counts the votes, serves the winning dish, and returns how everyone's heads voted.
pub fn Game.serve(edit self) -> Ballots {
  require @phase is :voting(_)
  spec meal = (old @meals)[old @served.size]
  claim @served
    == old @served + [if rightful_vote(@hydra.neck, result) == :a { meal.a } else { meal.b }]
  claim identical(self, Game { ..old self, served: @served, counted: @counted, phase: @phase })
  claim if old @phase is :voting(votes) { @counted == old @counted + [votes] }
  claim if old @phase is :voting(votes) {
    every seat: Seat { choice(result, seat) == (votes[seat] else :a) }
  }

  // Unless that was the last meal, each player whose heads lost gets one move, and nobody else gets
  // any.
  claim if @served.size < @meals.size {
    every seat: Seat {
      moves_due(@phase, seat)
        == Int(seat < @players and choice(result, seat) != rightful_vote(@hydra.neck, result))
    }
  }

  // The most powerful loser moves first, and of equals, the one in the lower seat.
  claim if @phase is :moving(movers) {
    every at, later in movers {
      every earlier in movers[..at] {
        lead = power_of(@hydra.neck, @players, earlier) - power_of(@hydra.neck, @players, later)
        lead > 0 or (lead == 0 and earlier < later)
      }
    }
  }

  // No vote is carried over to the next day.
  claim if @phase is :voting(votes) {
    every vote in votes { vote is none }
  }

  :voting(votes) = @phase else panic("there's no vote to count")
  ballots = ballots_from(votes)
  winner = vote_of(@hydra.neck, ballots)
  movers = strongest_first(seats_for(winner.other(), ballots, @players), @hydra, @players)
  @served.push(@next_meal().dish(winner))
  @counted.push(votes)
  @phase = if @served.size == @meals.size { :over } else { phase_for(movers) }
  ballots
}

pub fn Game.move(edit self, seat: Seat, move: Move) {
  claim succeeds
    == (old @phase is :moving(movers) and movers[0] == seat and is_legal(old @hydra, seat, move))
  claim if succeeds { @hydra == after_move(old @hydra, seat, move) }
  claim if succeeds and old @phase is :moving(movers) {
    @phase == if movers.size > 1 { :moving(movers[1..]) } else { :voting([none; max_players]) }
  }

  claim identical(self, Game { ..old self, hydra: @hydra, phase: @phase })
  claim if fails { identical(self, old self) }

  :moving(movers) = @phase else fail Refusal.not_your_move
  if movers[0] != seat { fail Refusal.not_your_move }
  @hydra = after_move(@hydra, seat, move)
  @phase = phase_for(movers[1..])
}

fn phase_for(movers: [Seat]) -> Phase {
  if movers.is_empty() { :voting(no_votes) } else { :moving(movers) }
}

// The weakest loser moves last, and so has the last word.
fn strongest_first(losers: [Seat], hydra: Hydra, players: PlayerCount) -> List<Seat> {
  losers.sorted_by(seat => -power_of(hydra.neck, players, seat))
}

// The players whose heads went for `side`.
fn seats_for(side: Side, ballots: Ballots, players: PlayerCount) -> List<Seat> {
  claim every seat: Seat {
    result.count_of(seat) == Int(seat < players and choice(ballots, seat) == side)
  }

  claim every at, later in result {
    every earlier in result[..at] { earlier < later }
  }

  var seats = List<Seat>()
  for seat in 0..players {
    if choice(ballots, seat) == side { seats.push(seat) }
  }

  seats
}

// The heads of a player who didn't vote go for dish a.
fn ballots_from(votes: Votes) -> Ballots {
  claim every seat: Seat { choice(result, seat) == (votes[seat] else :a) }

  var ballots: Ballots = 0
  for seat, vote in votes {
    invariant every voter: Seat {
      (choice(ballots, voter) == :b) == (voter < seat and votes[voter] == :b)
    }

    if vote == :b { ballots = switched(ballots, seat) }
  }

  ballots
}
