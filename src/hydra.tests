// Writes a neck as in "f1(1 f2(2 4) 3)".
fn shape(branch: Branch) -> Text {
  match branch {
    :head(head) => "{head.number}"
    :fork(number, branches) => "f{number}({branches.map(inner => shape(inner)).join(" ")})"
  }
}

fn Hydra.sprouted(self, number: Int) -> Hydra { @after_sprout(@heads[number - 1]) }

fn Hydra.onto_fork(self, number: Int, fork: Int) -> Hydra {
  @after_graft(@heads[number - 1], :fork(fork))
}

fn Hydra.onto_head(self, number: Int, host: Int) -> Hydra {
  @after_graft(@heads[number - 1], :head(@heads[host - 1]))
}

expect shape(Hydra(7).neck) == "f1(1 2 3 4 5 6 7)"

test "a sprout forks the head's own neck" {
  hydra = Hydra(3).sprouted(2).sprouted(4)
  expect shape(hydra.neck) == "f1(1 f2(2 f3(4 5)) 3)"
  expect hydra.heads.map(head => Int(head.owner)) == [0, 1, 2, 1, 1]
}

test "a graft joins a fork, or forks another head's neck" {
  expect shape(Hydra(4).onto_head(1, 3).neck) == "f1(2 f2(3 1) 4)"
  expect shape(Hydra(4).onto_head(1, 3).onto_fork(4, 2).neck) == "f1(2 f2(3 1 4))"
}

test "a fork that's left with one branch straightens, and its number isn't used again" {
  hydra = Hydra(3).sprouted(2).onto_fork(4, 1)
  expect shape(hydra.neck) == "f1(1 2 3 4)"
  expect hydra.onto_fork(1, 2) fails :no_such_place
  expect shape(hydra.sprouted(1).neck) == "f1(f3(1 5) 2 3 4)"
}

test "the lowest fork can straighten too" {
  expect shape(Hydra(3).onto_head(1, 2).onto_fork(3, 2).neck) == "f2(2 1 3)"
}

test "a head can't be grafted onto itself or its own fork" {
  hydra = Hydra(3).sprouted(2)
  expect hydra.onto_head(1, 1) fails :own_neck
  expect hydra.onto_fork(1, 1) fails :own_neck
  expect hydra.onto_fork(4, 2) fails :own_neck
}
