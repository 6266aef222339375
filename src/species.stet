// The eight species, and what wakes the seed of each. A patch is a square meter, so a liter on it
// is a millimeter of rain.
import ./calendar { Season, Warmth }
import ./chance { Count, Percent }

pub type Liters = Int where it >= 0

// A flower blooms once and dies. Shrubs and cactuses bloom every year.
pub type Form = flower | shrub | cactus

// wakes:      the share of its buried seed that sprouts in a season that meets its cues
// perishes:   the share of its buried seed that ants and rot take in every season
// matures_at: how many seasons it takes to grow up
// thirst:     what a patch of it drinks in a season
// frailty:    the percentage of grown plants that die in a season with no water. Past 100, they all
//             die before the water runs out.
// blossoms and seeds are what each plant makes when it blooms.
pub table Species | letter: Str | form: Form | wakes: Percent | perishes: Percent
    | matures_at: Count | blooms_in: Season | thirst: Liters | frailty: Count | blossoms: Count
    | seeds: Count {
  poppy       | "p" | :flower | 45 | 4 | 1  | :spring | 24 | 200 | 1  | 4
  lupine      | "l" | :flower | 30 | 2 | 2  | :spring | 20 | 200 | 2  | 6
  datura      | "d" | :flower | 35 | 3 | 1  | :autumn | 40 | 200 | 2  | 4
  ghostflower | "g" | :flower | 40 | 1 | 1  | :spring | 36 | 200 | 5  | 4
  brittlebush | "b" | :shrub  | 30 | 5 | 4  | :winter | 16 | 25  | 8  | 8
  creosote    | "c" | :shrub  | 20 | 3 | 8  | :autumn | 12 | 10  | 6  | 5
  hedgehog    | "h" | :cactus | 20 | 5 | 12 | :spring | 12 | 4   | 20 | 6
  saguaro     | "s" | :cactus | 15 | 5 | 40 | :summer | 24 | 2   | 80 | 10
}

// The season that none of its plants survive.
pub table Species.killed_by(self) -> Season? {
  :poppy or :lupine or :ghostflower => :summer
  :datura                           => :winter
  :brittlebush or :creosote or :hedgehog or :saguaro => none
}

// In seasons. The others go to seed first, or outlive the game.
pub table Species.lifespan(self) -> Count? {
  :brittlebush => 48
  :hedgehog    => 64
  _            => none
}

// What a seed waits for. All of its cues have to come in the same season.
pub data Cues {
  coolest: Warmth,
  warmest: Warmth,
  soak: Liters,  // the least that has to reach the patch, rain and barrel together
  needs_sun: Bool = false,
  needs_drought: Bool = false,  // in the season before
}

pub fn Cues.suits(self, season: Season) -> Bool {
  Int(@coolest) <= Int(season.warmth) <= Int(@warmest)
}

pub table Species.cues(self) -> Cues {
  :poppy       => Cues { coolest: :cold, warmest: :mild, soak: 30, needs_sun: true }
  :lupine      => Cues { coolest: :cold, warmest: :mild, soak: 40 }
  :datura      => Cues { coolest: :mild, warmest: :hot, soak: 45 }
  :ghostflower => Cues { coolest: :cold, warmest: :cold, soak: 60, needs_drought: true }
  :brittlebush => Cues { coolest: :mild, warmest: :mild, soak: 35, needs_sun: true }
  :creosote    => Cues { coolest: :hot, warmest: :hot, soak: 60, needs_sun: true }
  :hedgehog    => Cues { coolest: :mild, warmest: :hot, soak: 35 }
  :saguaro     => Cues { coolest: :hot, warmest: :hot, soak: 55 }
}

// A patch that gets less than this in a season has had a drought.
pub const drought_liters = 15

// What a buried seed can sense in one season.
pub data Conditions { season: Season, soak: Liters, last_soak: Liters, is_shaded: Bool }

pub fn Species.wakes_in(self, conditions: Conditions) -> Bool {
  claim result == is_cued(self, conditions)

  cues = @cues()
  cues.suits(conditions.season)
    and conditions.soak >= cues.soak
    and not (cues.needs_sun and conditions.is_shaded)
    and not (cues.needs_drought and conditions.last_soak >= drought_liters)
}

// The cues again, season by season as a gardener would give them, for claims to check the code by.
pub spec fn is_cued(species: Species, now: Conditions) -> Bool {
  match species {
    :poppy => now.season != :summer and now.soak >= 30 and not now.is_shaded
    :lupine => now.season != :summer and now.soak >= 40
    :datura => now.season != :winter and now.soak >= 45
    :ghostflower => now.season == :winter and now.soak >= 60 and now.last_soak < 15
    :brittlebush => now.season is :autumn | :spring and now.soak >= 35 and not now.is_shaded
    :creosote => now.season == :summer and now.soak >= 60 and not now.is_shaded
    :hedgehog => now.season != :winter and now.soak >= 35
    :saguaro => now.season == :summer and now.soak >= 55
  }
}
