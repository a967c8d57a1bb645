// A move as a player names it, by the numbers of the heads and forks.
import ./hydra { Hydra, can_graft }
import ./neck { Head, Part }
import ./refusal { Refusal }
import ./seats { Seat }

pub type Place = head(Int) | fork(Int)
pub type Move = sprout(head: Int) | graft(head: Int, onto: Place) | pass

// The head or fork that a player means, if there's a head with that number.
pub spec fn part_at(hydra: Hydra, place: Place) -> Part? {
  match place {
    :head(number) => Part.head(try hydra.heads.get(number - 1))
    :fork(number) => Part.fork(number)
  }
}

// The moves that a player may make, when it's their turn.
pub spec fn is_legal(hydra: Hydra, seat: Seat, move: Move) -> Bool {
  match move {
    :sprout(number) => hydra.heads.has(Head { number, owner: seat })
    :graft(number, place) => {
      head = Head { number, owner: seat }
      hydra.heads.has(head)
        and part_at(hydra, place) is some(onto)
        and can_graft(hydra.neck, head, onto)
    }
    :pass => true
  }
}

// Returns the hydra as it would be if this player made the move.
pub fn after_move(hydra: Hydra, seat: Seat, move: Move) -> Hydra {
  claim succeeds == is_legal(hydra, seat, move)

  claim if succeeds {
    match move {
      :sprout(number) => result == hydra.after_sprout(Head { number, owner: seat })
      :graft(number, place) => part_at(hydra, place) is some(onto)
        and result == hydra.after_graft(Head { number, owner: seat }, onto)
      :pass => result == hydra
    }
  }

  // Nobody moves another player's head.
  claim if succeeds and move is :sprout(number) | :graft(number, _) {
    hydra.heads.has(Head { number, owner: seat })
  }

  // Every head is still there, with the same owner.
  claim if succeeds { hydra.heads.is_prefix_of(result.heads) }

  match move {
    :sprout(number) => hydra.after_sprout(own_head(hydra, seat, number))
    :graft(number, onto) => hydra.after_graft(own_head(hydra, seat, number), find_part(hydra, onto))
    :pass => hydra
  }
}

fn find_head(hydra: Hydra, number: Int) -> Head {
  hydra.heads.first_where(head => head.number == number) else fail Refusal.no_such_place
}

fn own_head(hydra: Hydra, seat: Seat, number: Int) -> Head {
  head = find_head(hydra, number)
  if head.owner != seat { fail Refusal.not_your_head }
  head
}

fn find_part(hydra: Hydra, place: Place) -> Part {
  match place {
    :head(number) => :head(find_head(hydra, number))
    :fork(number) => :fork(number)
  }
}
