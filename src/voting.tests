import ./grown { Growth, grow, model_number }
import ./model { Model, combinations }
import ./seats { PlayerCount }

fn head(number: Int) -> Branch { :head(Head { number, owner: number - 1 }) }

fn ballots_of(votes: [Bool]) -> Ballots {
  var ballots: Ballots = 0
  for seat, is_b in votes {
    if is_b { ballots = switched(ballots, seat) }
  }

  ballots
}

// `votes` has a letter for each seat.
fn count(branches: [Branch], votes: Str) -> (Int, Int, Side) {
  Tally { for_a, for_b, winner } = tally(branches, ballots_of(votes.bytes.map(vote => vote == 'b')))
  (for_a, for_b, winner)
}

test "a fork has one vote however many heads it has, so two players can beat five" {
  crowd = Branch.fork(2, [head(1), head(2), head(3), head(4), head(5)])
  expect count([crowd, head(6), head(7)], "aaaaabb") == (1, 2, :b)
}

test "a tie goes to the oldest branch, wherever it stands" {
  branches = [head(3), head(4), head(1), head(2)]
  expect count(branches, "abab") == (2, 2, :a)
  expect count(branches, "baab") == (2, 2, :b)
}

test "the oldest branch settles a tie with its own vote, even against its oldest head" {
  expect count([head(2), :fork(2, [head(3), head(4), head(1)])], "aabb") == (1, 1, :b)
}

test "a long neck with a tie at every fork is counted promptly" {
  var neck = head(1)
  for number in 2..=43 {
    neck = :fork(number, [neck, :head(Head { number, owner: 1 })])
  }

  expect vote_of(neck, ballots_of([true, false])) == :b
}

fn expect_same_counts(branch: Branch, model: Model, votes: [Bool]) {
  :fork(number, branches) = branch else return
  expected = model.branches(-number)
  expect branches.map(inner => model_number(inner.bottom())).sorted() == expected

  counted = tally(branches, ballots_of(votes))
  expect counted.for_b == expected.count(inner => model.votes_for_b(inner, votes))
  expect (counted.winner == :b) == model.votes_for_b(-number, votes)
  for inner in branches { expect_same_counts(inner, model, votes) }
}

test "every fork has the model's branches and count" (
  players: PlayerCount,
  steps: List<Growth>,
  pick: u8,
) {
  (hydra, model) = grow(players, steps)
  expect model_number(hydra.neck.bottom()) == model.lowest_fork()
  expect_same_counts(hydra.neck, model, combinations(players)[pick % (1 << players)])
}
