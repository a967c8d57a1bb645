// Turns a line from a player into a command.
import ./move { Move, Place }
import ./refusal { Refusal }
import ./voting { Side }

const max_name_size = 16
const default_table = "lunch"

pub type Command =
  | nothing
  | help
  | rules
  | join(name: Text, table_name: Text)
  | rejoin(table_name: Text, token: Text)
  | leave
  | quit
  | at_table(Action)

// What a player can do once they're seated.
pub type Action =
  | look
  | show_votes(name: Text)
  | say(Text)
  | seat_bot(name: Text)
  | dismiss_bot(name: Text)
  | start
  | vote(Side)
  | move(Move)
  | preview(Move)

pub fn parse(line: [u8]) -> Command {
  text = (line.utf8() else fail Refusal.unreadable).replace("\t", " ").trim()

  // With a control character, a message could redraw another player's screen.
  if text.char_list().any(char => char.is_unsafe_to_print()) { fail Refusal.unreadable }

  lower = text.lower_ascii()
  words = lower.words().list()
  match words {
    [] => :nothing
    ["help"] => :help
    ["rules"] => :rules
    ["join", name] => :join(parse_name(name), default_table)
    ["join", name, table_name] => :join(parse_name(name), parse_name(table_name))
    ["join", ..] => fail Refusal.join_usage
    ["rejoin", table_name, token] => :rejoin(table_name, token)
    ["rejoin", ..] => fail Refusal.rejoin_usage
    ["leave"] => :leave
    ["quit"] => :quit
    ["look"] => :at_table(:look)
    ["votes", name] => :at_table(:show_votes(name))
    ["votes", ..] => fail Refusal.votes_usage
    ["say"] => fail Refusal.say_usage
    ["say", ..] => :at_table(:say(text["say".size..].trim()))
    ["bot", name] => :at_table(:seat_bot(parse_name(name)))
    ["bot", ..] => fail Refusal.bot_usage
    ["dismiss", name] => :at_table(:dismiss_bot(name))
    ["dismiss", ..] => fail Refusal.dismiss_usage
    ["start"] => :at_table(:start)
    ["vote", side] => :at_table(:vote(Side.from_name(side) else fail Refusal.vote_usage))
    ["vote", ..] => fail Refusal.vote_usage
    ["sprout" | "graft" | "pass", ..] =>
      :at_table(:move(parse_move(words) else fail Refusal.move_usage))
    ["try", ..] => :at_table(:preview(parse_move(words[1..]) else fail Refusal.move_usage))
    else => fail Refusal.unknown_command
  }
}

fn parse_name(word: Str) -> Text {
  is_plain = word.bytes.all(byte => byte.is_letter() or byte.is_digit())
  if not is_plain or word.size > max_name_size { fail Refusal.bad_name }
  word
}

fn parse_move(words: [Str]) -> Move? {
  match words {
    ["sprout", head] => :sprout(try parse_label(head, "h"))
    ["graft", head, place] => :graft(try parse_label(head, "h"), try parse_place(place))
    ["pass"] => :pass
    else => none
  }
}

fn parse_place(word: Str) -> Place? {
  if parse_label(word, "h") is some(head) { :head(head) } else { :fork(try parse_label(word, "f")) }
}

// Reads the number in a label such as "h12".
fn parse_label(word: Str, letter: Str) -> Int? { (try word.strip_prefix(letter)).to_int() }
