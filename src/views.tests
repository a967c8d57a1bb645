import ./grown { Growth, grow }
import ./menu { Meal }
import ./referee { lines_of }
import ./rigged { cruncher, sweet_tooth }
import ./seats { PlayerCount }

const players: List<Text> = ["ann", "bob", "cy"]

// Ann has voted for the hero, and the others for the snails.
fn voted(meals: Size) -> Game {
  var game =
    Game([sweet_tooth, cruncher, cruncher], List.filled(meals, Meal { a: :hero, b: :snails }))
  for seat, side in [Side.a, :b, :b] { game.vote(seat, side) }
  game
}

expect tastes(voted(1), 0)
  == "Your secret tastes: sweet 5, spicy 4, sour 3, smoky 2, slimy 1, crunchy 0."

expect board(voted(1), players).ends_with("\nPower, out of 8 combinations: ann 4, bob 4, cy 4.")

test "a loser sees the count, and then the next day's dishes" {
  var game = voted(2)
  ballots = game.serve()
  expect lunch(game, players, 0, ballots) == """
    -- The count --
    f1         b  (1 for a, 2 for b)
    |- h1 ann  a
    |- h2 bob  b
    `- h3 cy   b
    The hydra eats the snails in the shell, worth 1 to you. Your score is 1.
    Losers to move: ann.
    """
  expect prompt(game, players, [], 0) == """
    Tuesday's menu:
      a  gingerbread hero     spicy, sweet    worth 9 to you
      b  snails in the shell  crunchy, slimy  worth 1 to you
    Your move: sprout HEAD, graft HEAD PLACE, or pass.
    """
  expect prompt(game, players, [], 1).ends_with("worth 9 to you\nWaiting for ann to move.")
}

test "the bill scores every meal, and names all who share the win" {
  var game = voted(1)
  _ = game.serve()
  expect bill(game, players) == """
    == The bill ==
                             ann  bob  cy
    Mon snails in the shell    1    9   9
    Total                      1    9   9
    Best fed: bob, cy!
    """
}

fn game_for(count: PlayerCount) -> (Game, List<Text>) {
  tastes = List.filled(count, sweet_tooth)
  (Game(tastes, [Meal { a: :hero, b: :snails }]), List.filled_by(count, seat => "p{seat}"))
}

test "each of seven players is shown with their own power" {
  (game, names) = game_for(7)
  (hydra, _) = grow(7, [:onto_head(1, 2), :sprout(4), :onto_fork(7, 0), :onto_head(5, 6)])
  expect board_with(hydra, game, names)
    .ends_with("\nPower, out of 128 combinations: p0 64, p1 32, p2 0, p3 32, p4 64, p5 32, p6 0.")
}

// At most six players lose on each of six days.
type WeekOfMoves = List<Growth> where it.size <= 36

test "the board and the count show what the model does" (
  count: PlayerCount,
  steps: WeekOfMoves,
  ballots: Ballots,
) {
  (game, names) = game_for(count)
  (hydra, model) = grow(count, steps)
  expect lines_of(board_with(hydra, game, names)) == referee.board(model, names)

  votes = List.filled_by(count, seat => ballots / (1 << seat) % 2 == 1)
  expect lines_of(drawing.count(hydra.neck, names, ballots))
    == referee.count(model, names, votes)[1..]
}
