// Every reason to turn a command down, and what the player is told.

// A command that fails with one of these is undone.
pub table Refusal | message: Str {
  unreadable      | "Send plain UTF-8 text, with no control characters."
  unknown_command | "That isn't a command. Type help for the list."
  join_usage      | "Type join NAME, or join NAME TABLE."
  bad_name        | "A name is 1 to 16 letters (a to z) or digits."
  say_usage       | "Type say and then your message."
  not_seated      | "Sit down first: join NAME."
  already_seated  | "You're already at a table."
  name_taken      | "Someone at that table has that name."
  table_full      | "That table has seven players. Try another: join NAME TABLE."
  no_such_place   | "The hydra has no such head or fork. Type look to see it."
  own_neck        | "That head is already there. Graft it onto another neck."
  not_your_head   | "That head isn't yours."
  not_your_move   | "It isn't your move. The losers of each vote move, one at a time."
  not_voting      | "There's no vote just now."
  table_busy      | "That table is in the middle of a game. Try another: join NAME TABLE."
  too_few_players | "A game needs at least three players."
  not_started     | "The game hasn't started."
  already_started | "The game has already started."
  vote_usage      | "Type vote a or vote b."
  move_usage      | "A move looks like one of these: sprout h2, graft h2 h5, graft h2 f1, pass."
  rejoin_usage    | "Type rejoin TABLE TOKEN, as you were shown when you sat down."
  bot_usage       | "Type bot NAME."
  dismiss_usage   | "Type dismiss NAME."
  no_such_bot     | "No bot at this table has that name."
  votes_usage     | "Type votes NAME."
  no_such_player  | "Nobody at this table has that name."
  bad_token       | "No seat at that table is kept for that token."
}

pub fn Refusal.line(self) -> Text { line_for(@message) }

// The one reason that isn't a Refusal, since a table has to remember that it has given it.
pub fn too_late(missed_day: Str, open_day: Str) -> Text {
  line_for("Too late for {missed_day}'s lunch. Vote again for {open_day}'s.")
}

fn line_for(reason: Str) -> Text { "! {reason}" }
