pub const min_players = 3
pub const max_players = 7

pub type PlayerCount = Int where min_players <= it <= max_players

// A player's position at the table.
pub type Seat = Int where 0 <= it < max_players
