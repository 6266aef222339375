// The garden's year, which begins with the autumn rains.

pub const years = 30
pub const seasons_a_year = 4
pub const seasons_a_game = years * seasons_a_year

pub type Warmth = cold | mild | hot

pub table Season | warmth: Warmth {
  autumn         | :mild
  winter         | :cold
  spring         | :mild
  summer         | :hot
}

// A season of the game, counted from 0.
pub type Turn = Int where 0 <= it < seasons_a_game

pub fn season_of(turn: Turn) -> Season { Season.all[turn % seasons_a_year] }
pub fn year_of(turn: Turn) -> Int { turn / seasons_a_year + 1 }

expect (season_of(0), year_of(0)) == (:autumn, 1)
expect (season_of(5), year_of(5)) == (:winter, 2)
expect (season_of(119), year_of(119)) == (:summer, 30)
