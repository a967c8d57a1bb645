import ./neck { Head }

const players: List<Text> = ["ann", "bob", "cy"]

fn head(number: Int, owner: Int) -> Branch { :head(Head { number, owner }) }

fn sample() -> Branch {
  :fork(1, [head(2, 1), :fork(2, [head(3, 2), head(4, 2)]), :fork(3, [head(5, 1), head(1, 0)])])
}

test "the oldest branch is drawn first" {
  expect hydra(sample(), players) == """
    f1
    |- f3
    |  |- h1 ann
    |  `- h5 bob
    |- h2 bob
    `- f2
       |- h3 cy
       `- h4 cy
    """
}

test "a count shows every fork's numbers, and who settled a tie" {
  expect count(sample(), players, 0b110) == """
    f1            b  (1 for a, 2 for b)
    |- f3         a  (1 for a, 1 for b, tie goes to h1)
    |  |- h1 ann  a
    |  `- h5 bob  b
    |- h2 bob     b
    `- f2         b  (0 for a, 2 for b)
       |- h3 cy   b
       `- h4 cy   b
    """
}
