import random
import ./calendar { Season, Turn, year_of, season_of, years }
import ./chance { Count }
import ./species { Liters }

// What kind of year it is. The player is told, but a wet year can still have a dry season.
pub table Outlook | percent_of_usual: Count {
  dry             | 55
  ordinary        | 100
  wet             | 150
}

pub table usual_rain(season: Season) -> Liters {
  :autumn => 16
  :winter => 22
  :spring => 7
  :summer => 30
}

data Year { outlook: Outlook, rain: List<Liters> }

// All of a game's weather is drawn at the start, so nothing that the player does can change it.
pub type Weather { years: List<Year> }

pub fn Weather.new(edit rng: random.Rng) -> Weather {
  Weather { years: List.filled_by(years, _ => draw_year(edit rng)) }
}

fn draw_year(edit rng: random.Rng) -> Year {
  outlook: Outlook = match rng.below(10) {
    0..=2 => :dry
    3..=7 => :ordinary
    else => :wet
  }

  rain: List<Liters> = Season.all.map(season => {
    usual_rain(season) * outlook.percent_of_usual * rng.between(40, 160) / 10_000
  })

  Year { outlook, rain }
}

pub fn Weather.outlook(self, turn: Turn) -> Outlook { @years[year_of(turn) - 1].outlook }

pub fn Weather.rain(self, turn: Turn) -> Liters {
  @years[year_of(turn) - 1].rain[Int(season_of(turn))]
}

test "wet years bring more than twice the rain of dry ones" {
  var totals = [0, 0, 0], seasons = [0, 0, 0], rng = random.new(1)
  for _ in 0..20 {
    weather = Weather(edit rng)
    for turn in 0..120 {
      totals[Int(weather.outlook(turn))] += weather.rain(turn)
      seasons[Int(weather.outlook(turn))] += 1
    }
  }

  [dry, ordinary, wet] = [0, 1, 2].map(at => totals[at] / seasons[at]) else panic("three outlooks")
  expect dry < ordinary < wet and wet > 2 * dry
}
