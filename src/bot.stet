// How a bot plays, in a seat of its own or for a player who has left.
import ./game { Game }
import ./hydra { Hydra }
import ./move { Move, Place, after_move }
import ./power { power_of }
import ./seats { PlayerCount, Seat }
import ./voting { Side }

pub fn choose_side(game: Game, seat: Seat) -> Side {
  require seat < game.players and game.phase is not :over

  tastes = game.tastes[seat]
  meal = game.next_meal()
  if tastes.points(meal.b) > tastes.points(meal.a) { :b } else { :a }
}

// The graft that raises the seat's power most, or if none raises it, a sprout of its oldest head.
// Of equal grafts, the first that's tried is kept.
pub fn choose_move(hydra: Hydra, players: PlayerCount, seat: Seat) -> Move {
  heads = hydra.heads.filter(head => head.owner == seat)
  places = places_in(hydra)
  var best = Move.sprout(heads[0].number), most = power_of(hydra.neck, players, seat)
  for head in heads {
    for place in places {
      graft = Move.graft(head.number, place)
      grafted = after_move(hydra, seat, graft) catch _ { continue }
      power = power_of(grafted.neck, players, seat)
      if power > most {
        best = graft
        most = power
      }
    }
  }

  best
}

// Forks come before heads, and lower numbers first. Some of the forks may have straightened.
fn places_in(hydra: Hydra) -> List<Place> {
  forks = List.filled_by(hydra.forks_grown, at => Place.fork(at + 1))
  forks + hydra.heads.map(head => Place.head(head.number))
}
