// A whole hydra, and the two ways in which it changes: sprouting and grafting. Each makes a new
// hydra, which is cheap at a few dozen heads, so a refused move can't leave one half changed.
import ./neck { Branch, Head, Part, crowd_at, has_no_stumps, paths_to, paths_via }
import ./power { rightful_power }
import ./refusal { Refusal }
import ./seats { PlayerCount, Seat, min_players }

pub type Hydra {
  pub readonly neck: Branch,
  pub readonly heads: List<Head>,
  pub readonly forks_grown: Int,
}
  claim @heads.size >= min_players
  claim every at, head in @heads { head.number == at + 1 }
  // No head is detached, and the neck has no loop: exactly one path leads to each head, and no more
  // than one to a fork.
  claim every head: Head { paths_to(@neck, :head(head)) == Int(@heads.has(head)) }
  claim every fork: Int {
    paths_to(@neck, :fork(fork)) <= Int(1 <= fork <= @forks_grown)
  }
  claim @forks_grown >= 1
  claim has_no_stumps(@neck)

// Each player starts with one head, and all of them are on one fork.
pub fn Hydra.new(players: PlayerCount) -> Hydra {
  claim result.heads.size == players
  claim every seat, head in result.heads { head.owner == seat }

  var heads = List<Head>(), branches = List<Branch>()
  for seat in 0..players {
    youngest = Head { number: seat + 1, owner: seat }
    heads.push(youngest)
    branches.push(:head(youngest))
  }

  Hydra { neck: :fork(1, branches), heads, forks_grown: 1 }
}

spec fn has_fork(neck: Branch, fork: Int) -> Bool { paths_to(neck, :fork(fork)) > 0 }

// `head` has been put at `onto`, and no other head has moved. This says which heads are beyond each
// fork, and that settles the shape of a neck.
pub spec fn is_put_at(before: Branch, after: Branch, head: Head, onto: Part) -> Bool {
  every fork: Int {
    every other: Head {
      if has_fork(after, fork) {
        paths_via(after, fork, :head(other))
          == if has_fork(before, fork) {
            paths_via(before, fork, if other == head { onto } else { :head(other) })
          } else {
            Int(other == head or onto == :head(other))
          }
      }
    }
  }
}

// Splits `head` in two. Its neck forks, and the twin is the youngest head of all.
pub fn Hydra.after_sprout(self, head: Head) -> Hydra {
  require @heads.has(head)
  claim result.heads.size == @heads.size + 1 and @heads.is_prefix_of(result.heads)
  claim result.heads[@heads.size].owner == head.owner
  claim is_put_at(@neck, result.neck, result.heads[@heads.size], :head(head))
  claim every fork: Int {
    has_fork(result.neck, fork) == (has_fork(@neck, fork) or fork == @forks_grown + 1)
  }

  claim result.forks_grown == @forks_grown + 1

  // Nobody's power changes.
  claim every players: PlayerCount {
    every seat: Seat {
      rightful_power(result.neck, players, seat) == rightful_power(@neck, players, seat)
    }
  }

  twin = Head { number: @heads.size + 1, owner: head.owner }
  forks_grown = @forks_grown + 1
  Hydra {
    neck: @neck.with_head(twin, :head(head), forks_grown),
    heads: (copy @heads) + [twin],
    forks_grown,
  }
}

// A head may go to any head or fork of the hydra, other than itself and the fork that it's on.
pub spec fn can_graft(neck: Branch, head: Head, onto: Part) -> Bool {
  paths_to(neck, onto) > 0 and match onto {
    :head(host) => host != head
    :fork(fork) => crowd_at(neck, fork, head) == 0
  }
}

// Moves `head` to another fork, or onto another head's neck, which then forks.
pub fn Hydra.after_graft(self, head: Head, onto: Part) -> Hydra {
  require @heads.has(head)
  claim succeeds == can_graft(@neck, head, onto)
  claim if succeeds {
    result.heads == @heads and is_put_at(@neck, result.neck, head, onto)
  }

  claim if succeeds { result.forks_grown == @forks_grown + Int(onto is :head(_)) }

  // The head's old fork straightens if it had only two branches, and every other fork stays.
  claim if succeeds {
    every fork: Int {
      has_fork(result.neck, fork)
        == if has_fork(@neck, fork) {
          crowd_at(@neck, fork, head) != 2
        } else {
          onto is :head(_) and fork == result.forks_grown
        }
    }
  }

  if not @neck.has(onto) { fail Refusal.no_such_place }
  rest = @neck.without_head(head)
  if not rest.has(onto) or @neck.fork_below(head) == onto { fail Refusal.own_neck }

  forks_grown = @forks_grown + Int(onto is :head(_))
  Hydra { neck: rest.with_head(head, onto, forks_grown), heads: copy @heads, forks_grown }
}
