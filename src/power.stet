// Real voting power, found by trying every combination of votes. There are at most 128.
import ./neck { Branch }
import ./seats { PlayerCount, Seat, max_players }
import ./voting { Ballots, Side, birth, choice, rightful_vote, switched }

const max_combinations = 1 << max_players

// What a head or a fork votes for in each combination.
type Outcomes = [Side; max_combinations]

const choices = choices_by_seat()

fn choices_by_seat() -> [Outcomes; max_players] {
  var sides = [[Side.a; max_combinations]; max_players]
  for seat in 0..max_players {
    for ballots in 0..max_combinations { sides[seat][ballots] = choice(ballots, seat) }
  }

  sides
}

pub fn combination_count(players: PlayerCount) -> Int { 1 << players }

// The 2^n numbers that are tried all differ in some player's vote, so each combination of n votes
// is counted exactly once.
pub proof fn combinations_differ(players: PlayerCount, one: Ballots, other: Ballots) {
  require one < other < 1 << players
  claim not every seat in 0..players { choice(one, seat) == choice(other, seat) }
}

pub spec fn changes_result(neck: Branch, ballots: Ballots, seat: Seat) -> Bool {
  rightful_vote(neck, ballots) != rightful_vote(neck, switched(ballots, seat))
}

// The rule of power, for claims.
pub spec fn rightful_power(neck: Branch, players: PlayerCount, seat: Seat) -> Int {
  range_list(0, 1 << players).count(ballots => changes_result(neck, ballots, seat))
}

// The number of combinations in which this player would change the result by switching their vote.
pub fn power_of(neck: Branch, players: PlayerCount, seat: Seat) -> Int {
  claim result == rightful_power(neck, players, seat)

  // A player is only told that they're powerless if their vote can never matter.
  claim if result == 0 {
    every ballots in 0..1 << players { not changes_result(neck, ballots, seat) }
  }

  outcomes = poll(neck).outcomes
  var swings = 0
  for ballots in 0..combination_count(players) {
    if outcomes[ballots] != outcomes[switched(ballots, seat)] { swings += 1 }
  }

  swings
}

data Poll { oldest_head: Int, outcomes: Outcomes }

// Counts every combination in one walk of the neck, since a bot weighs hundreds of grafts for a
// move.
fn poll(branch: Branch) -> Poll {
  claim result.oldest_head == birth(branch)
  claim every ballots: Ballots { result.outcomes[ballots] == rightful_vote(branch, ballots) }

  match branch {
    :head(head) => Poll { oldest_head: head.number, outcomes: choices[head.owner] }
    :fork(_, [one, other]) => older(poll(one), poll(other))
    :fork(_, branches) => majority(branches.map(inner => poll(inner)))
  }
}

// Most forks have two branches, and then the older always decides.
fn older(one: Poll, other: Poll) -> Poll {
  if one.oldest_head <= other.oldest_head { one } else { other }
}

fn majority(polls: [Poll]) -> Poll {
  spec eldest = polls.find_min_by(each => each.oldest_head) else 0
  claim polls.size > 0 and result.oldest_head == polls[eldest].oldest_head
  claim every ballots: Ballots {
    lead = 2 * polls.count(each => each.outcomes[ballots] == :a) - polls.size
    result.outcomes[ballots]
      == if lead == 0 { polls[eldest].outcomes[ballots] } else if lead > 0 { :a } else { :b }
  }

  // With the loops in this order, the inner one is vectorized.
  var counts = [0; max_combinations]
  for at, each in polls {
    invariant every ballots: Ballots {
      counts[ballots] == polls[..at].count(done => done.outcomes[ballots] == :a)
    }

    for ballots in 0..max_combinations { counts[ballots] += Int(each.outcomes[ballots] == :a) }
  }

  var decided = polls.min_by(each => each.oldest_head) else panic("a fork has no branches")
  for ballots, for_a in counts {
    if 2 * for_a != polls.size {
      decided.outcomes[ballots] = if 2 * for_a > polls.size { :a } else { :b }
    }
  }

  decided
}
