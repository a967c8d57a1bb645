import ./rigged { cruncher, sweet_tooth }

// Seat 0 gets 9 points for the hero and 1 for the snails, and for the others it's the reverse.
fn game_of(players: Size, days: Size = 3) -> Game {
  tastes = List.filled_by(players, seat => if seat == 0 { sweet_tooth } else { cruncher })
  Game(tastes, List.filled(days, Meal { a: :hero, b: :snails }))
}

// `votes` has a letter for each seat, or a dash for a player who doesn't vote.
fn Game.dine(edit self, votes: Str) {
  for seat, vote in votes.bytes {
    if vote != '-' {
      @vote(seat, if vote == 'a' { :a } else { :b })
    }
  }

  _ = @serve()
}

test "everyone scores the dish that's served, however they voted" {
  var game = game_of(3)
  game.dine("aab")
  expect game.served == [:hero]
  expect game.seats().map(seat => game.score(seat)) == [9, 1, 1]
}

test "a player's last vote is the one that counts" {
  var game = game_of(3)
  game.vote(0, :a)
  game.vote(0, :b)
  expect game.awaited() == [1, 2]
  game.dine("-ab")
  expect game.served == [:snails]
}

test "a missing vote counts for dish a, and earns a move if that loses" {
  var game = game_of(3)
  game.dine("-bb")
  expect game.phase == :moving([0])
  game.move(0, :pass)
  game.dine("--b")
  expect game.served == [:snails, :hero] and game.phase == :moving([2])
}

test "only a loser moves, once, in turn, and with their own head" {
  var game = game_of(5)
  expect game.move(0, :sprout(1)) fails :not_your_move
  game.dine("ababa")
  expect game.vote(0, :a) fails :not_voting
  expect game.move(0, :sprout(1)) fails :not_your_move
  expect game.move(3, :sprout(4)) fails :not_your_move
  expect game.move(1, :sprout(4)) fails :not_your_head
  expect game.move(1, :graft(4, :head(1))) fails :not_your_head
  expect game.move(1, :sprout(each(0, 6, Int.min_value()))) fails :no_such_place
  expect game.move(1, :graft(2, :head(6))) fails :no_such_place

  game.move(1, :sprout(2))
  expect game.move(1, :sprout(2)) fails :not_your_move
  game.move(3, :graft(4, :fork(2)))
  expect game.phase == :voting(no_votes)
}

test "the most powerful loser moves first" {
  var game = game_of(5)
  game.dine("baaaa")
  game.move(0, :graft(1, :head(2)))  // This silences seat 1.
  game.dine("abaab")
  expect game.phase == :moving([4, 1])
}

test "the last meal ends the game, and equal scores share the win" {
  var game = game_of(3, days: 2)
  game.dine("aaa")
  expect game.leaders() == [0]
  game.dine("abb")
  expect game.phase == :over and game.awaited() == []
  expect game.score(0) == 10 and game.leaders() == [0, 1, 2]
  expect game.vote(0, :a) fails :not_voting
}

test "a voting record has each day's latest choice, and no vote that wasn't cast" {
  var game = game_of(3)
  expect game.voting_record(0, 2) == []
  game.dine("aa-")
  game.vote(2, :a)
  game.dine("aab")
  expect game.voting_record(each(0..3), 2) == [none, :b]
  expect game.voting_record(2, 0) == [:a, :a]
}

test "until the count, a vote is only in the record that its voter sees" {
  var game = game_of(3)
  game.dine("aaa")
  for side in Side.all {
    game.vote(1, side)
    expect game.voting_record(1, 1) == [:a, side]
    expect game.voting_record(0, 1) == [:a] and game.voting_record(0, 0) == [:a]
  }
}
