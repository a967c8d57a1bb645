// The bills of the latest games, for players who ask after them. A bill tells everyone's tastes, so
// it's only found by a token of its own game.
import sha256
import shared_state { Table, Visitor }
import ./game { Game }
import ./token { Token }
import ./views

const max_bills = 1000

// Only a game that's over has one. `tokens` are those of the people who played it.
pub type Bill { pub readonly text: Text, pub readonly tokens: List<Token> }

pub fn Bill.new(game: Game, names: [Text], take tokens: List<Token>) -> Bill {
  proved require game.phase is :over

  Bill { text: views.bill(game, names), tokens }
}

type Entry { table_name: Text, bill: Bill }

// Tokens are looked up by their hashes, so the time that it takes gives none away.
type Digest = [u8; 32]

// Entries are numbered from 1, and `latest` has the number of each token's latest game.
pub type Archive { entries: Table<Int, Entry>, latest: Table<Digest, Int>, newest: Int }

pub fn Archive.new() -> Archive { Archive { entries: Table(), latest: Table(), newest: 0 } }

pub fn Archive.visit_tables(edit self, edit visitor: Visitor) {
  @entries.visit(edit visitor)
  @latest.visit(edit visitor)
}

pub fn Archive.keep(edit self, table_name: Str, take bill: Bill) {
  @newest += 1
  for token in bill.tokens { @latest.put(digest(token.text), @newest) }
  @entries.put(@newest, Entry { table_name, bill })

  expired = @newest - max_bills
  for token in (@entries.get(expired) else return).bill.tokens {
    key = digest(token.text)
    if @latest.get(key) == expired { @latest.remove(key) }
  }

  @entries.remove(expired)
}

// These tokens have started another game, which has no bill yet.
pub fn Archive.forget(edit self, tokens: [Token]) {
  for token in tokens { @latest.remove(digest(token.text)) }
}

pub fn Archive.find(self, table_name: Str, token: Str) -> read Bill? {
  claim if result is some(bill) { bill.tokens.any(own => own.text == token) }

  entry = @entries.at(try @latest.get(digest(token)))
  is_theirs = entry.table_name == table_name and entry.bill.tokens.any(own => own.matches(token))
  if is_theirs { entry.bill } else { none }
}

fn digest(token: Str) -> Digest { sha256.sha256(token) }
