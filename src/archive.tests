test "nothing is kept of a game whose bill has been dropped" {
  var archive = Archive()
  for _ in 0..1003 {
    archive.keep("lunch", Bill { text: "", tokens: [Token.draw(), Token.draw()] })
  }

  expect archive.entries.size() == 1000 and archive.latest.size() == 2000
}
