test "a dish is worth the sum of its flavors" {
  tastes = Tastes { worst_first: [:sweet, :sour, :slimy, :spicy, :smoky, :crunchy] }
  expect tastes.points(:pomegranates) == 1
  expect tastes.points(:kraken) == 5
  expect tastes.points(:knight) == 9
}

test "each pair of flavors has one dish" {
  one = each(Flavor.all)
  other = each(Flavor.all)
  dishes = Dish.all.count(dish => [(one, other), (other, one)].has((dish.first, dish.second)))
  expect dishes == Int(one != other)
}

test "a deal ranks every flavor, and offers no dish twice" {
  var rankings = Set<List<Flavor>>()
  for _ in 0..100 {
    tastes = deal_tastes()
    expect Dish.all.sum(dish => tastes.points(dish)) == 75
    rankings.add(tastes.worst_first)

    meals = deal_meals()
    expect Set.of(meals.map(meal => meal.a) + meals.map(meal => meal.b)).size == 14
  }

  expect rankings.size > 50
}

test "each order comes from exactly one run of draws, so all are equally likely" {
  var orders = Set<List<Int>>()
  for run in 0..24 {
    for draw in [0, run % 2, run / 2 % 3, run / 6] { Random.below.answer_next(draw) }
    orders.add(shuffled([1, 2, 3, 4]))
  }

  expect orders.size == 24
  expect Random.below.calls.map(call => call.args.n) == List.filled_by(4 * 24, at => at % 4 + 1)
}
