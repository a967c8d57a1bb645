// How a bot plays, in a seat of its own or for a player who has left.
import ./game { Game }
import ./hydra { Hydra }
import ./menu { worth }
import ./move { Move, Place, after_move, is_legal, part_at }
import ./neck { paths_to }
import ./power { power_of, rightful_power }
import ./seats { PlayerCount, Seat }
import ./voting { Side }

pub fn choose_side(game: Game, seat: Seat) -> Side {
  require seat < game.players and game.phase is not :over
  spec offer = game.meals[game.served.size]
  claim (result == :b) == (worth(game.tastes[seat], offer.b) > worth(game.tastes[seat], offer.a))

  tastes = game.tastes[seat]
  meal = game.next_meal()
  if tastes.points(meal.b) > tastes.points(meal.a) { :b } else { :a }
}

// The graft that raises the seat's power most, or if none raises it, a sprout of its oldest head.
// Of equal grafts, the first that's tried is kept.
pub fn choose_move(hydra: Hydra, players: PlayerCount, seat: Seat) -> Move {
  claim is_legal(hydra, seat, result)
  claim if after_move(hydra, seat, result) returns chosen {
    every other: Move {
      gives_at_most(hydra, players, seat, other, rightful_power(chosen.neck, players, seat))
    }
  }

  // It only grafts to gain power, and otherwise sprouts its oldest head.
  spec power = rightful_power(hydra.neck, players, seat)
  claim match result {
    :graft(_, _) => not gives_at_most(hydra, players, seat, result, power)
    :sprout(number) => hydra.heads.first_where(head => head.owner == seat)?.number == number
    :pass => false
  }

  oldest = hydra.heads.first_where(head => head.owner == seat) else panic("the seat has no head")
  places = places_in(hydra)
  var best = Move.sprout(oldest.number), most = power_of(hydra.neck, players, seat)
  for at, head in hydra.heads {
    invariant if best == :sprout(oldest.number) {
      most == power
    } else {
      best is :graft(_, _) and most > power and gives(hydra, players, seat, best, most)
    }

    invariant every tried in 1..=at {
      every place in places {
        gives_at_most(hydra, players, seat, :graft(tried, place), most)
      }
    }

    if head.owner != seat { continue }
    spec so_far = most
    for place_at, place in places {
      invariant if best == :sprout(oldest.number) {
        most == power
      } else {
        best is :graft(_, _) and most > power and gives(hydra, players, seat, best, most)
      }

      invariant most >= so_far
      invariant every tried in places[..place_at] {
        gives_at_most(hydra, players, seat, :graft(head.number, tried), most)
      }

      graft = Move.graft(head.number, place)
      grafted = after_move(hydra, seat, graft) catch _ { continue }
      new_power = power_of(grafted.neck, players, seat)
      if new_power > most {
        best = graft
        most = new_power
      }
    }
  }

  best
}

// Forks come before heads, and lower numbers first. Some of the forks may have straightened.
fn places_in(hydra: Hydra) -> List<Place> {
  claim every place: Place {
    if part_at(hydra, place) is some(part) and paths_to(hydra.neck, part) > 0 { result.has(place) }
  }

  forks = List.filled_by(hydra.forks_grown, at => Place.fork(at + 1))
  heads = hydra.heads.map(head => Place.head(head.number))
  prove every number: Int {
    if 1 <= number <= forks.size {
      forks[number - 1] == :fork(number) and forks.has(:fork(number))
    }
  }

  forks + heads
}

// The move is legal, and leaves the seat with just this power.
spec fn gives(hydra: Hydra, players: PlayerCount, seat: Seat, move: Move, power: Int) -> Bool {
  after_move(hydra, seat, move) returns after and rightful_power(after.neck, players, seat) == power
}

// If the move is legal, it leaves the seat with no more than this power.
spec fn gives_at_most(
  hydra: Hydra,
  players: PlayerCount,
  seat: Seat,
  move: Move,
  power: Int,
) -> Bool {
  if after_move(hydra, seat, move) returns after {
    rightful_power(after.neck, players, seat) <= power
  }
}
