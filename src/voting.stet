// How a vote travels down the necks.
import ./neck { Branch, Head, has_no_stumps, paths_to }
import ./seats { Seat, max_players }

// One of a meal's two dishes.
pub type Side = a | b

pub fn Side.other(self) -> Side {
  if self == :a { :b } else { :a }
}

// Everyone's votes, with a bit set for each seat that votes for b. So the combinations of n
// players' votes are the numbers below 2^n.
pub type Ballots = Int where 0 <= it < 1 << max_players

pub fn choice(ballots: Ballots, seat: Seat) -> Side {
  if (ballots >> seat) & 1 == 1 { :b } else { :a }
}

pub fn switched(ballots: Ballots, seat: Seat) -> Ballots {
  claim every voter: Seat {
    (choice(result, voter) != choice(ballots, voter)) == (voter == seat)
  }

  ballots ^ (1 << seat)
}

// The count at one fork, and the one vote that it passes on.
pub data Tally { for_a: Int, for_b: Int, winner: Side }

// The one vote that a head or a fork casts.
pub fn vote_of(branch: Branch, ballots: Ballots) -> Side {
  claim result == rightful_vote(branch, ballots)

  match branch {
    :head(head) => choice(ballots, head.owner)
    :fork(_, branches) => tally(branches, ballots).winner
  }
}

pub fn tally(branches: [Branch], ballots: Ballots) -> Tally {
  // Each direct branch is counted once, however many heads it has.
  claim result.for_a == branches.count(branch => rightful_vote(branch, ballots) == :a)
  claim result.for_a + result.for_b == branches.size
  claim if result.for_a > result.for_b { result.winner == :a }
  claim if result.for_b > result.for_a { result.winner == :b }
  claim if result.for_a == result.for_b {
    branches.size > 0 and result.winner == rightful_vote(branches[first_born(branches)], ballots)
  }

  votes = branches.map(branch => vote_of(branch, ballots))

  // This saves the prover a long search.
  prove votes == branches.map(branch => rightful_vote(branch, ballots))

  for_a = votes.count(vote => vote == :a)
  for_b = branches.size - for_a
  winner = if for_a == for_b { votes[oldest(branches)] } else if for_a > for_b { :a } else { :b }

  Tally { for_a, for_b, winner }
}

// Returns the position of the branch that has the oldest head.
pub fn oldest(branches: [Branch]) -> Size {
  claim result < branches.size and result == first_born(branches)

  branches.find_min_by(branch => oldest_head(branch)) else panic("a fork has no branches")
}

pub fn oldest_head(branch: Branch) -> Int {
  claim result == birth(branch)

  match branch {
    :head(head) => head.number
    :fork(_, branches) =>
      branches.map(inner => oldest_head(inner)).min() else panic("a fork has no branches")
  }
}

// The rule of the vote, for claims.
pub spec fn rightful_vote(branch: Branch, ballots: Ballots) -> Side {
  match branch {
    :head(head) => choice(ballots, head.owner)
    :fork(_, branches) => {
      for_a = branches.count(inner => rightful_vote(inner, ballots) == :a)
      if 2 * for_a == branches.size and branches.size > 0 {
        rightful_vote(branches[first_born(branches)], ballots)
      } else if 2 * for_a > branches.size {
        :a
      } else {
        :b
      }
    }
  }
}

// The number of a branch's oldest head.
pub spec fn birth(branch: Branch) -> Int {
  match branch {
    :head(head) => head.number
    :fork(_, branches) => branches.map(inner => birth(inner)).min() else 0
  }
}

pub spec fn first_born(branches: [Branch]) -> Int {
  claim if branches.size > 0 {
    0 <= result < branches.size
      and every branch in branches { birth(branches[result]) <= birth(branch) }
  }

  branches.find_min_by(branch => birth(branch)) else 0
}

// Either branch could take the other's place on a fork, and no count would change.
pub spec fn votes_alike(one: Branch, other: Branch) -> Bool {
  birth(one) == birth(other)
    and every ballots: Ballots { rightful_vote(one, ballots) == rightful_vote(other, ballots) }
}

// A dish that everyone votes for is served.
pub proof fn unanimity_wins(branch: Branch, ballots: Ballots, side: Side) {
  require has_no_stumps(branch)
  require every head: Head {
    if paths_to(branch, :head(head)) > 0 { choice(ballots, head.owner) == side }
  }

  claim rightful_vote(branch, ballots) == side

  if branch is :fork(_, branches) {
    prove every inner in branches { rightful_vote(inner, ballots) == side } by {
      unanimity_wins(inner, ballots, side)
    }
  }
}

// A dish that wins still wins when more players vote for it.
pub proof fn support_never_hurts(branch: Branch, fewer: Ballots, more: Ballots, side: Side) {
  require every seat: Seat {
    if choice(fewer, seat) == side { choice(more, seat) == side }
  }

  claim if rightful_vote(branch, fewer) == side { rightful_vote(branch, more) == side }

  if branch is :fork(_, branches) {
    prove every inner in branches {
      if rightful_vote(inner, fewer) == side { rightful_vote(inner, more) == side }
    } by {
      support_never_hurts(inner, fewer, more, side)
    }
  }
}
