// Real voting power, found by trying every combination of votes. There are at most 128.
import ./neck { Branch }
import ./seats { PlayerCount, Seat }
import ./voting { Ballots, choice, rightful_vote, switched, vote_of }

pub fn combination_count(players: PlayerCount) -> Int { 1 << players }

// The 2^n numbers that are tried all differ in some player's vote, so each combination of n votes
// is counted exactly once.
pub proof fn combinations_differ(players: PlayerCount, one: Ballots, other: Ballots) {
  require one < other < 1 << players
  claim not every seat in 0..players { choice(one, seat) == choice(other, seat) }
}

pub spec fn changes_result(neck: Branch, ballots: Ballots, seat: Seat) -> Bool {
  rightful_vote(neck, ballots) != rightful_vote(neck, switched(ballots, seat))
}

// The number of combinations in which this player would change the result by switching their vote.
pub fn power_of(neck: Branch, players: PlayerCount, seat: Seat) -> Int {
  claim result == range_list(0, 1 << players).count(ballots => changes_result(neck, ballots, seat))

  // A player is only told that they're powerless if their vote can never matter.
  claim if result == 0 {
    every ballots in 0..1 << players { not changes_result(neck, ballots, seat) }
  }

  var swings = 0
  for ballots in 0..combination_count(players) {
    if vote_of(neck, ballots) != vote_of(neck, switched(ballots, seat)) { swings += 1 }
  }

  swings
}
