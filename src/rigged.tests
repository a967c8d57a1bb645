// Fixes the deal of the next game that's started, so that a test knows how its bots will play.
import ./menu { Dish, Flavor, Meal, Tastes }

pub const meals: List<Meal> =
  List.filled_by(7, day => Meal { a: Dish.all[day], b: Dish.all[14 - day] })

// One likes crunchy best and sweet least, and for the other it's the reverse.
pub const cruncher: Tastes = Tastes { worst_first: Flavor.all.reversed() }
pub const sweet_tooth: Tastes = Tastes { worst_first: cruncher.worst_first.reversed() }

// Their rankings each favor the same side of every one of those meals.
pub const likes_a: List<Flavor> = cruncher.worst_first
pub const likes_b: List<Flavor> = sweet_tooth.worst_first

// The players keep the order in which they sat down.
pub fn deal(rankings: [List<Flavor>], week: [Meal] = meals) {
  for at in 0..rankings.size { Random.below.answer_next(at) }
  for ranking in rankings { shuffle_to(ranking.map(flavor => Int(flavor))) }
  dishes = week.flat_map(meal => [meal.a, meal.b]) + [Dish.kraken]
  shuffle_to(dishes.map(dish => Int(dish)))
}

// For a test that has to know the seats or the menu, and doesn't mind about tastes.
pub fn deal_alike(players: Size) { deal(List.filled(players, likes_a)) }

// Finds a shuffle's draws by undoing its swaps.
fn shuffle_to(take order: List<Int>) {
  var draws = List<Size>()
  for at in reverse 0..order.size {
    draw = order.find(at) else panic("an item is missing")
    order.swap(at, draw)
    draws.push(draw)
  }

  for draw in reverse draws { Random.below.answer_next(draw) }
}
