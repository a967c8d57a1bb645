expect parse("  ") == :nothing
expect parse("JOIN\tAnn ") == :join("ann", "lunch")
expect parse("join ann Cave2") == :join("ann", "cave2")
expect parse("join") fails :join_usage
expect parse("join ann: x") fails :bad_name
expect parse(each("join ann ca:ve", "join ann {"a".repeat(17)}")) fails :bad_name
expect parse("join {"a".repeat(16)}") == :join("a".repeat(16), "lunch")
expect parse("join {"a".repeat(17)}") fails :bad_name
expect parse(" Say  Crème brûlée, Bob?") == :at_table(:say("Crème brûlée, Bob?"))
expect parse("say") fails :say_usage
expect parse("say hello\rbob has left") fails :unreadable
expect parse([0xff]) fails :unreadable
expect parse("Bot Rex") == :at_table(:seat_bot("rex"))
expect parse(each("bot", "bot rex tib")) fails :bot_usage
expect parse(each("bot (bot)", "bot {"a".repeat(17)}")) fails :bad_name
expect parse("Dismiss Rex") == :at_table(:dismiss_bot("rex"))
expect parse(each("dismiss", "dismiss rex tib")) fails :dismiss_usage
expect parse("Vote B") == :at_table(:vote(:b))
expect parse(each("vote", "vote c", "vote a b")) fails :vote_usage
expect parse("Votes BOB") == :at_table(:show_votes("bob"))
expect parse(each("votes", "votes bob cy")) fails :votes_usage
expect parse("sprout H12") == :at_table(:move(:sprout(12)))
expect parse("graft h2 h5") == :at_table(:move(:graft(2, :head(5))))
expect parse("graft h2 f5") == :at_table(:move(:graft(2, :fork(5))))

expect parse(
  each("sprout", "sprout 2", "graft f2 f1", "graft h1", "sprout h99999999999999999999")
) fails :move_usage

expect parse("try graft h2 f1") == :at_table(:preview(:graft(2, :fork(1))))
expect parse("try") fails :move_usage
expect parse("dance") fails :unknown_command

test "any line is read or refused" (line: List<u8>) {
  _ = parse(concat([each("", "say ", "join ", "graft h1 f"), line])) catch _ { return }
}
