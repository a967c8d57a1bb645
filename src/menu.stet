// The dishes, what they're worth to a player, and the random deal that starts a game.
import ./voting { Side }

// A game has one lunch on each of these days.
pub const days: List<Text> = [
  "Monday", "Tuesday", "Wednesday", "Thursday", "Friday", "Saturday", "Sunday",
]

pub type Flavor = crunchy | slimy | smoky | sour | spicy | sweet

// There's one dish for each pair of flavors, so the whole menu is worth the same to everyone.
pub table Dish | title: Str            | first: Flavor | second: Flavor {
  snails       | "snails in the shell" | :crunchy      | :slimy
  knight       | "knight in armor"     | :crunchy      | :smoky
  oars         | "pickled oars"        | :crunchy      | :sour
  scorpions    | "fried scorpions"     | :crunchy      | :spicy
  apples       | "golden apples"       | :crunchy      | :sweet
  eels         | "smoked eels"         | :slimy        | :smoky
  soup         | "swamp soup"          | :slimy        | :sour
  kraken       | "kraken curry"        | :slimy        | :spicy
  trifle       | "frogspawn trifle"    | :slimy        | :sweet
  sandals      | "charred sandals"     | :smoky        | :sour
  wings        | "phoenix wings"       | :smoky        | :spicy
  boar         | "honey-roast boar"    | :smoky        | :sweet
  harpy        | "hot and sour harpy"  | :sour         | :spicy
  pomegranates | "pomegranates"        | :sour         | :sweet
  hero         | "gingerbread hero"    | :spicy        | :sweet
}

pub data Meal { a: Dish, b: Dish }

pub fn Meal.dish(self, side: Side) -> Dish {
  if side == :a { @a } else { @b }
}

// A player's ranking of the flavors. A flavor's position in it is its points, from 0 to 5.
pub data Tastes { worst_first: List<Flavor> }
  where worst_first.size == 6 and Flavor.all.all(flavor => worst_first.has(flavor))

// What a dish is worth, for claims: the position of each of its two flavors in the ranking.
pub spec fn worth(tastes: Tastes, dish: Dish) -> Int {
  (tastes.worst_first.find(dish.first) else 0) + (tastes.worst_first.find(dish.second) else 0)
}

pub fn Tastes.points_for_flavor(self, flavor: Flavor) -> Size {
  claim result <= 5 and @worst_first[result] == flavor

  @worst_first.find(flavor) else panic("every flavor is ranked")
}

pub fn Tastes.points(self, dish: Dish) -> Int {
  claim result == worth(self, dish)

  // No dish costs points, or counts a favorite flavor twice.
  claim 1 <= result <= 9

  @points_for_flavor(dish.first) + @points_for_flavor(dish.second)
}

pub fn deal_tastes() -> Tastes {
  claim is_permutation(result.worst_first, Flavor.all)

  Tastes { worst_first: shuffled(Flavor.all) }
}

pub fn deal_meals() -> List<Meal> {
  claim result.size == 7

  // No dish is offered twice.
  claim every day, meal in result {
    meal.a != meal.b and every earlier in result[..day] {
      every side: Side {
        earlier.dish(side) != meal.a and earlier.dish(side) != meal.b
      }
    }
  }

  dishes = shuffled(Dish.all)
  List.filled_by(days.size, day => Meal { a: dishes[2 * day], b: dishes[2 * day + 1] })
}

// This doesn't use a seeded generator, whose public results would give away the secret ones.
pub fn shuffled<T: Copy>(items: [T]) -> List<T> {
  claim is_permutation(result, items)

  var deck = copy items
  for at in 0..deck.size { deck.swap(at, Random.below(at + 1)) }
  deck
}
