// Tells the player what came of a sowing, a watering, a pull or a wait, and why any order was
// refused. A line that isn't understood is answered in orders.stet.
import ./chance { Count }
import ./garden { Dose, Garden, Haul, Refusal }
import ./place { Place }
import ./routine { ListRefusal, most_orders }
import ./species { Liters, Species }
import ./wording { stirring_seed, whereabouts, wrapped }

// Here and below, the garden is as the order left it.
pub fn sown(species: Species, places: [Place], count: Count, garden: Garden) -> List<Text> {
  seed = "{count * places.size} {species.name} seed in {whereabouts(places)}"
  wrapped("You sow {seed}. The tin has {garden.in_tin(species)} left.")
}

pub fn watered(places: [Place], dose: Dose, poured: Liters, garden: Garden) -> List<Text> {
  if poured == 0 and dose == :as_needed {
    return ["Nothing there is thirsty. To wake seed, give an amount: water C3 to 30"]
  }

  if poured == 0 { return ["It has had that much already."] }
  lines: List<Text> = ["You pour {poured} L. The barrel has {garden.barrel} left."]
  seed = stirring_seed(garden.stirrings(places)) else return lines
  lines + wrapped("That's enough to wake any {seed}.")
}

pub fn pulled(species: Species, haul: Haul, garden: Garden) -> List<Text> {
  if haul.places.is_empty() { return ["There's no {species.name} there to pull."] }
  plants = "{haul.plants} {species.name} in {whereabouts(haul.places)}"
  in_tin = garden.in_tin(species)
  wrapped("You pull {plants}, and shake out {haul.seeds} seed. The tin has {in_tin}.")
}

pub fn wait_stopped(passed: Count, seasons: Count) -> Text {
  "Stopped after {passed} of {seasons} seasons: standing orders would fall short."
}

pub const no_such_patch = "There's no such patch just now."

pub fn refused_by_garden(refusal: Refusal) -> List<Text> {
  wrapped(match refusal {
    :too_little_water(needed, left) =>
      "Nothing poured: that takes {needed} L, and the barrel has {left}."
    :too_little_seed(species, needed, left) =>
      "Nothing sown: that takes {needed} {species.name} seed, and the tin has {left}."
    :no_more_sifting => "There's no time for more sifting this season."
  })
}

pub fn refused_by_list(refusal: ListRefusal) -> List<Text> {
  match refusal {
    :full => ["You can have only {most_orders} standing orders."]
    :no_such_order(number) => ["There's no standing order {number}."]
  }
}
