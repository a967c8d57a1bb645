// A plain hydra for tests to compare with. It's a map from each head or fork to the fork below it,
// and it calls none of the real code. Heads have positive numbers, and forks have negative ones.
const body = 0

pub type Model { below: Map<Int, Int>, pub readonly owners: List<Int>, forks_grown: Int }

pub fn Model.new(players: Size) -> Model {
  var below = Map.of_pairs([(-1, body)])
  for head in 1..=players { below[head] = -1 }
  Model { below, owners: List.filled_by(players, seat => Int(seat)), forks_grown: 1 }
}

pub fn Model.branches(self, fork: Int) -> List<Int> {
  @below.keys().filter(part => @below.get(part) == fork).sorted()
}

pub fn Model.parts(self) -> List<Int> { @below.keys() }

pub fn Model.lowest_fork(self) -> Int { @branches(body)[0] }

fn Model.attach(edit self, head: Int, onto: Int) {
  if onto < 0 {
    @below[head] = onto
    return
  }

  @forks_grown += 1
  fork = -@forks_grown
  @below[fork] = @below.get(onto) else panic("no such head")
  @below[onto] = fork
  @below[head] = fork
}

pub fn Model.sprout(edit self, head: Int) {
  @owners.push(@owners[head - 1])
  @attach(@owners.size, head)
}

// Returns whether the graft is allowed.
pub fn Model.graft(edit self, head: Int, onto: Int) -> Bool {
  old_fork = @below.get(head) else panic("no such head")
  if onto == head or onto == old_fork or not @below.has(onto) { return false }
  _ = @below.swap_remove(head)
  if @branches(old_fork) is [last] {
    @below[last] = @below.swap_remove(old_fork) else panic("no such fork")
  }

  @attach(head, onto)
  true
}

// `votes` has true for each player who votes for dish b.
pub fn Model.votes_for_b(self, part: Int, votes: [Bool]) -> Bool {
  if part > 0 { return votes[@owners[part - 1]] }
  branches = @branches(part)
  cast = branches.map(branch => @votes_for_b(branch, votes))
  lead = cast.sum(is_b => if is_b { 1 } else { -1 })
  if lead != 0 { return lead > 0 }

  // Counting the oldest branch again would take exponential time on a neck of tied forks.
  cast[branches.find(@oldest_branch(part)) else panic("the branch is on another fork")]
}

// Walks down from each head, oldest first, until one of them reaches the fork.
fn Model.oldest_branch(self, fork: Int) -> Int {
  for head in 1..=@owners.size {
    var part = Int(head)
    while @below.get(part) is some(lower) {
      if lower == fork { return part }
      part = lower
    }
  }

  panic("the fork has no heads")
}

pub fn Model.oldest_first(self, fork: Int) -> List<Int> {
  @branches(fork).sorted_by(branch => @oldest_head(branch))
}

fn Model.oldest_head(self, part: Int) -> Int {
  if part > 0 { part } else { @oldest_head(@oldest_branch(part)) }
}

pub fn combinations(players: Int) -> List<List<Bool>> {
  if players == 0 { return [[]] }
  shorter = combinations(players - 1)
  shorter.map(votes => votes + [false]) + shorter.map(votes => votes + [true])
}

pub fn Model.power(self, players: Int, player: Int) -> Int {
  fork = @lowest_fork()
  combinations(players).count(votes => {
    var changed = copy votes
    changed[player] = not votes[player]
    @votes_for_b(fork, votes) != @votes_for_b(fork, changed)
  })
}

// The head and the place of the graft that a bot makes, if any would raise its power.
pub fn Model.best_graft(self, players: Int, player: Int) -> (Int, Int)? {
  before = @power(players, player)
  var gains = List<(Int, Int, Int)>()
  for head in @parts().filter(part => part > 0 and @owners[part - 1] == player) {
    for onto in @parts() {
      var grafted = copy self
      if not grafted.graft(head, onto) { continue }
      gain = grafted.power(players, player) - before
      if gain > 0 { gains.push((gain, head, onto)) }
    }
  }

  best = try gains.min_by(((gain, head, onto)) => (-gain, head, onto > 0, onto.abs()))
  (best.1, best.2)
}
