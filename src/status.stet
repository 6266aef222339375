// The lines below the map, which tell how the garden is now. They take no account of standing
// orders, whose forecast follows them.
import ./calendar { year_of, years }
import ./garden { Garden, barrel_liters }
import ./place { all_places }
import ./wording { capitalized, stirring_seed, whereabouts, wrapped }

pub fn report(garden: Garden) -> List<Text> {
  figures(garden) + wake_warning(garden) + thirst_warning(garden)
}

fn figures(garden: Garden) -> List<Text> {
  date = "{garden.season().name.upper_ascii()}, year {year_of(garden.turn())} of {years}"
  supplies = "Barrel: {garden.barrel} of {barrel_liters} L. Sifts: {garden.sifts_left}"
  [
    "{date}. {supplies}. Blossoms: {garden.blossoms.with_commas()}.",
    "{capitalized(garden.outlook().name)} year. This season's rain: {garden.rain()} L a patch.",
  ]
}

fn wake_warning(garden: Garden) -> List<Text> {
  seed = stirring_seed(garden.stirrings(all_places)) else return []
  wrapped("The ground is wet enough to wake any {seed}.")
}

fn thirst_warning(garden: Garden) -> List<Text> {
  season = garden.season()
  thirsty = all_places.filter(place => garden.patch(place).shortfall(season) > 0)
  if thirsty.is_empty() { return [] }
  liters = thirsty.sum(place => garden.patch(place).shortfall(season))
  ["Thirsty: {whereabouts(thirsty)}. 'water all' would take {liters} L."]
}
