import ./grown { Growth, grow }
import ./hydra { Hydra }

fn powers(hydra: Hydra, players: PlayerCount) -> List<Int> {
  List.filled_by(players, seat => power_of(hydra.neck, players, seat))
}

// An odd number of players start equal, and among an even number, the oldest head has the ties.
expect powers(Hydra(3), 3) == [4, 4, 4]
expect powers(Hydra(7), 7) == [40, 40, 40, 40, 40, 40, 40]
expect powers(Hydra(4), 4) == [12, 4, 4, 4]

test "an older head silences a younger one by grafting onto its neck" {
  hydra = Hydra(5)
  expect powers(hydra.after_graft(hydra.heads[1], :head(hydra.heads[4])), 5) == [24, 8, 8, 8, 0]
}

test "a player's heads vote together" {
  sprouted = Hydra(4).after_sprout(Hydra(4).heads[3])
  expect powers(sprouted, 4) == [12, 4, 4, 4]
  expect powers(sprouted.after_graft(sprouted.heads[4], :fork(1)), 4) == [4, 4, 4, 12]
}

test "power matches the model's" (players: PlayerCount, steps: List<Growth>, pick: u8) {
  (hydra, model) = grow(players, steps)
  seat = pick % players
  expect power_of(hydra.neck, players, seat) == model.power(players, seat)
}
