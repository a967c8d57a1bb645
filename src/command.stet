// Turns a line from a player into a command.
import ./refusal { Refusal }

const max_name_size = 16
const default_table = "lunch"

pub type Command =
  | nothing
  | help
  | join(name: Text, table_name: Text)
  | leave
  | quit
  | at_table(Action)

// What a player can do once they're seated.
pub type Action = look | say(Text)

pub fn parse(line: [u8]) -> Command {
  text = (line.utf8() else fail Refusal.unreadable).replace("\t", " ").trim()

  // With a control character, a message could redraw another player's screen.
  if text.char_list().any(char => char.is_unsafe_to_print()) { fail Refusal.unreadable }

  match text.lower_ascii().words().list() {
    [] => :nothing
    ["help"] => :help
    ["join", name] => :join(parse_name(name), default_table)
    ["join", name, table_name] => :join(parse_name(name), parse_name(table_name))
    ["join", ..] => fail Refusal.join_usage
    ["leave"] => :leave
    ["quit"] => :quit
    ["look"] => :at_table(:look)
    ["say"] => fail Refusal.say_usage
    ["say", ..] => :at_table(:say(text["say".size..].trim()))
    else => fail Refusal.unknown_command
  }
}

fn parse_name(word: Str) -> Text {
  is_plain = word.bytes.all(byte => byte.is_letter() or byte.is_digit())
  if not is_plain or word.size > max_name_size { fail Refusal.bad_name }
  word
}
