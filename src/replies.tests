// Cuts out of the server's replies the parts that a test needs later.

// The command that a player is given on sitting down, which takes their seat back.
pub fn rejoin_in(reply: Str) -> Text {
  offer = reply.cut_text("type: ").1 else panic("no token was given")
  offer.lines()[0]
}

pub fn token_of(rejoin: Str) -> Text {
  ["rejoin", _, token] = rejoin.words().list() else panic("that isn't a rejoin command")
  token
}

// What `rejoin` should say of the game whose bill is in `news`.
pub fn game_over_text(news: Str) -> Text {
  bill = news.cut_text("== The bill ==").1 else panic("there was no bill")
  "That game is over.\n== The bill =={bill.cut_text("!\n").0}!\n"
}
