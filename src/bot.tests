import ./grown { Growth, grow }
import ./menu { Dish, Meal }
import ./rigged { cruncher, sweet_tooth }

// Seat 1 likes sweet best and crunchy least, and for the others it's the reverse.
fn side_for(a: Dish, b: Dish) -> Side {
  choose_side(Game([cruncher, sweet_tooth, cruncher], [Meal { a, b }]), 1)
}

test side_for {
  :hero, :snails    => :a
  :snails, :hero    => :b
  :apples, :sandals => :a
  :sandals, :apples => :a
}

// With three players, only the oldest head gains by a graft, and h2 is as good a place as h3.
expect choose_move(Hydra(3), 3, 0) == :graft(1, :head(2))
expect choose_move(Hydra(3), 3, 2) == :sprout(3)

test "a bot sprouts its oldest head if a graft would only keep its power" {
  (hydra, _) = grow(3, [:sprout(2)])
  expect choose_move(hydra, 3, 2) == :sprout(3)
}

fn expect_models_move(players: PlayerCount, steps: [Growth], seat: Seat) {
  (hydra, model) = grow(players, steps)
  expect choose_move(hydra, players, seat) == match model.best_graft(players, seat) {
    some((head, onto)) => :graft(head, if onto < 0 { :fork(-onto) } else { :head(onto) })
    none => :sprout(seat + 1)
  }
}

// The model is too slow to try every graft on a large hydra.
type FewPlayers = Int where 3 <= it <= 5
type FewMoves = List<Growth> where it.size <= 10

test "a bot makes the model's move" (players: FewPlayers, steps: FewMoves, pick: u8) {
  expect_models_move(players, steps, pick % players)
}

test "each bot makes the model's move at each size of table, with twins and a straightened fork" {
  players = each(3..=7)
  steps: List<Growth> = [
    :onto_head(1, 2),
    :sprout(0),
    :sprout(2),
    :onto_fork(1, 0),
    :sprout(1),
    :onto_head(5, 6),
  ]
  expect_models_move(players, steps, each(0..players))
}
