expect parse("  ") == :nothing
expect parse("JOIN\tAnn ") == :join("ann", "lunch")
expect parse("join ann Cave2") == :join("ann", "cave2")
expect parse("join") fails :join_usage
expect parse("join ann: x") fails :bad_name
expect parse("join {"a".repeat(16)}") == :join("a".repeat(16), "lunch")
expect parse("join {"a".repeat(17)}") fails :bad_name
expect parse(" Say  Crème brûlée, Bob?") == :at_table(:say("Crème brûlée, Bob?"))
expect parse("say") fails :say_usage
expect parse("say hello\rbob has left") fails :unreadable
expect parse([0xff]) fails :unreadable
expect parse("dance") fails :unknown_command

test "any line is read or refused" (line: List<u8>) {
  _ = parse(concat([each("", "say ", "join "), line])) catch _ { return }
}
