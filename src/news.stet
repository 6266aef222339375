// Tells what a season did, in a line for each thing that happened to each species.
import ./calendar { Turn, season_of, year_of }
import ./patch { Story }
import ./place { all_places }
import ./species { Species }
import ./stand { Death }
import ./wording { capitalized, whereabouts }

table manner(death: Death) -> Str {
  :heat     => "withered in the heat"
  :frost    => "froze"
  :no_shade => "scorched for want of a grown shrub's shade"
  :thirst   => "died of thirst"
  :robbed   => "died, robbed of water by a cactus"
  :old_age  => "died of old age"
}

pub fn report(turn: Turn, stories: [Story]) -> List<Text> {
  var events = List<Text>()
  for species in Species.all {
    for event in events_of(species, stories) {
      events.push("  {capitalized(species.name)}: {event}.")
    }
  }

  heading = "{capitalized(season_of(turn).name)} of year {year_of(turn)} passes."
  if events.is_empty() { return ["{heading} Nothing stirs."] }
  events.insert(0, heading)
  events
}

fn events_of(species: Species, stories: [Story]) -> List<Text> {
  var events = List<Text>()
  if tally(stories, story => blossoms_in(story, species)) is some((count, places)) {
    events.push("BLOOMED in {places}, with {count.with_noun("blossom", "blossoms")}")
  }

  for death in Death.all {
    if tally(stories, story => deaths_in(story, species, death)) is some((count, places)) {
      events.push("{count} {manner(death)}, in {places}")
    }
  }

  if tally(stories, story => seedlings_in(story, species)) is some((count, places)) {
    events.push("{count.with_noun("seed", "seeds")} sprouted in {places}")
  }

  events
}

// Adds something up over the plot, and says where it was. Returns none if there was none.
fn tally(stories: [Story], count_in: fn(Story) -> Int) -> (Int, Text)? {
  places = all_places.filter(place => count_in(stories[place.index()]) > 0)
  if places.is_empty() {
    none
  } else {
    (stories.sum(story => count_in(story)), whereabouts(places))
  }
}

fn blossoms_in(story: Story, species: Species) -> Int {
  story.fates.sum(fate => if fate.species == species { fate.blossoms } else { 0 })
}

fn deaths_in(story: Story, species: Species, death: Death) -> Int {
  story.fates.sum(fate => if fate.species == species and fate.cause == death {
    fate.died
  } else {
    0
  })
}

fn seedlings_in(story: Story, species: Species) -> Int {
  story.sproutings.sum(sprouting => if sprouting.species == species { sprouting.count } else { 0 })
}
