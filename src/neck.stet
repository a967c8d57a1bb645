// The branching neck, and the two edits that every move is made from.
import ./seats { Seat }
import ./voting { votes_alike }

// Heads are numbered in order of birth, so a lower number is older.
pub data Head { number: Int, owner: Seat }

pub type Branch = head(Head) | fork(number: Int, branches: List<Branch>)

// One head or one fork, without what grows on it.
pub type Part = head(Head) | fork(Int)

// The number of ways to get from the bottom of `branch` to `part`.
pub spec fn paths_to(branch: Branch, part: Part) -> Int {
  claim result >= 0

  match branch {
    :head(head) => Int(part == :head(head))
    :fork(number, branches) =>
      Int(part == :fork(number)) + branches.sum(inner => paths_to(inner, part))
  }
}

// The number of those ways that go through the fork numbered `fork`, or end at it.
pub spec fn paths_via(branch: Branch, fork: Int, part: Part) -> Int {
  claim result >= 0
  claim if result > 0 {
    paths_to(branch, :fork(fork)) > 0 and paths_to(branch, part) > 0
  }

  :fork(number, branches) = branch else return 0
  here = if number == fork { paths_to(branch, part) } else { 0 }
  here + branches.sum(inner => paths_via(inner, fork, part))
}

// Every fork has at least two branches.
pub spec fn has_no_stumps(branch: Branch) -> Bool {
  match branch {
    :head(_) => true
    :fork(_, branches) => branches.size >= 2 and every inner in branches { has_no_stumps(inner) }
  }
}

// The number of branches on the fork numbered `fork` if `head` is one of them, or else 0.
pub spec fn crowd_at(branch: Branch, fork: Int, head: Head) -> Int {
  claim result >= 0
  claim if result > 0 {
    paths_to(branch, :fork(fork)) > 0 and paths_to(branch, :head(head)) > 0
  }

  :fork(number, branches) = branch else return 0
  here = if number == fork and branches.has(:head(head)) { branches.size } else { 0 }
  here + branches.sum(inner => crowd_at(inner, fork, head))
}

pub fn Branch.bottom(self) -> Part {
  match self {
    :head(head) => :head(head)
    :fork(number, _) => :fork(number)
  }
}

pub fn Branch.has(self, part: Part) -> Bool {
  claim result == (paths_to(self, part) > 0)

  @bottom() == part or (self is :fork(_, branches) and way_to(branches, part) is not none)
}

// Returns the position of the branch that leads to `part`.
fn way_to(branches: [Branch], part: Part) -> Size? {
  claim if result is some(at) { at < branches.size and paths_to(branches[at], part) > 0 }
  claim (result is none) == (branches.sum(inner => paths_to(inner, part)) == 0)

  for at, branch in branches {
    if branch.has(part) { return at }
  }

  none
}

// Returns the fork that has `head` as a direct branch.
pub fn Branch.fork_below(self, head: Head) -> Part? {
  proved require paths_to(self, :head(head)) == 1
  claim (result is none) == (self is :head(_))
  claim result is not some(:head(_))
  claim every fork: Int {
    (result == Part.fork(fork)) == (crowd_at(self, fork, head) > 0)
  }

  :fork(number, branches) = self else return none
  branches[try way_to(branches, :head(head))].fork_below(head) else Part.fork(number)
}

// Adds `head` to a fork, or to another head's neck, which then becomes the fork `new_fork`.
pub fn Branch.with_head(self, head: Head, onto: Part, new_fork: Int) -> Branch {
  proved require paths_to(self, onto) == 1 and has_no_stumps(self)
  claim has_no_stumps(result)
  claim every part: Part {
    paths_to(result, part)
      == paths_to(self, part)
        + Int(part == :head(head))
        + Int(onto is :head(_) and part == :fork(new_fork))
  }

  // `head` is now beyond every fork that leads to `onto`, and a new fork holds just those two.
  claim every fork: Int {
    every other: Head {
      paths_via(result, fork, :head(other))
        == paths_via(self, fork, :head(other))
          + (if other == head { paths_via(self, fork, onto) } else { 0 })
          + (if onto is :head(host) and fork == new_fork {
            Int(other == head) + Int(other == host)
          } else {
            0
          })
    }
  }

  // A twin on its elder's neck changes no vote.
  claim if onto is :head(host) and host.owner == head.owner and host.number < head.number {
    votes_alike(result, self)
  }

  :fork(number, branches) = self else return :fork(new_fork, [copy self, :head(head)])
  var grown = copy branches
  if onto == :fork(number) {
    grown.push(:head(head))
  } else {
    at = way_to(branches, onto) else panic("the place isn't on this branch")
    prove every other, inner in branches { other == at or paths_to(inner, onto) == 0 }
    prove every fork: Int {
      branches.sum(inner => paths_via(inner, fork, onto)) == paths_via(branches[at], fork, onto)
    }

    grown[at] = branches[at].with_head(head, onto, new_fork)
  }

  :fork(number, grown)
}

// Takes `head` off. A fork that's left with one branch straightens into that branch.
pub fn Branch.without_head(self, head: Head) -> Branch {
  proved require self is :fork(_, _) and paths_to(self, :head(head)) == 1 and has_no_stumps(self)
  claim has_no_stumps(result)
  claim every other: Head {
    paths_to(result, :head(other)) == paths_to(self, :head(other)) - Int(other == head)
  }

  claim every fork: Int {
    paths_to(result, :fork(fork))
      == paths_to(self, :fork(fork)) - Int(crowd_at(self, fork, head) == 2)
  }

  // Whatever is left is beyond the same forks as before.
  claim every fork: Int {
    every part: Part {
      if paths_to(result, :fork(fork)) == paths_to(self, :fork(fork))
          and paths_to(result, part) == paths_to(self, part) {
        paths_via(result, fork, part) == paths_via(self, fork, part)
      }
    }
  }

  :fork(number, branches) = self else panic("a lone head can't be taken off")
  at = way_to(branches, :head(head)) else panic("the head isn't on this branch")
  var rest = copy branches
  if branches[at] is :fork(_, _) {
    rest[at] = branches[at].without_head(head)
  } else if branches.size == 2 {
    return branches[1 - at]
  } else {
    _ = rest.remove(at)
  }

  :fork(number, rest)
}
