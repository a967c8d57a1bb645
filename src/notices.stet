// What a whole table is told about its players and its clock. None of it is drawn from a game, so
// none of it can give away a secret.
import ./seats { min_players }

pub fn sits_down(name: Str, company: Str) -> Text { "{name} sits down. {company}" }

pub fn roll_call(labels: [Text]) -> Text { "At the table: {labels.join(", ")}." }

pub fn bot_label(name: Str) -> Text { "{name} (bot)" }

pub fn start_hint(players: Size) -> Text {
  missing = min_players - players
  if missing <= 0 { return "Type start when everyone's here." }
  more = missing.with_noun("more player", "more players")
  "A game needs {more}. Type bot NAME to add a computer player."
}

pub fn game_begins(turn_time: Duration) -> Text {
  "The hydra wakes up hungry. You have {turn_time} for each vote or move."
}

pub const time_is_up = "Time's up."

pub fn speech(name: Str, message: Str) -> Text { "<{name}> {message}" }

pub fn cut_off(name: Str) -> Text { "{name} is cut off." }

pub fn comes_back(name: Str) -> Text { "{name} is back." }

pub fn leaves(name: Str) -> Text { "{name} leaves." }

pub fn bot_stands_in(name: Str) -> Text { "A bot plays for {name}." }
