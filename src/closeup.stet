// What the player sees on looking at one patch. The seed is the notebook's guess, not a sample.
import ./calendar { Season }
import ./garden { Garden }
import ./notebook { Notebook }
import ./place { Place }
import ./species { Species }
import ./stand { Death, Stand }
import ./wording { listed, wrapped }

pub fn describe(garden: Garden, notebook: Notebook, place: Place) -> List<Text> {
  patch = garden.patch(place)
  season = garden.season()
  light = if patch.is_shaded() { "in a shrub's shade" } else { "in full sun" }
  var lines: List<Text> = [
    "{place} is {patch.ground.name}, {light}. It gets {patch.ground.catches}% of the rain.",
    "Water: {patch.soak} L this season, {patch.last_soak} L last, and {patch.stored} L stored deep.",
  ]

  for stand in patch.stands { lines.push(describe_stand(stand, season, patch.is_shaded())) }
  shortfall = patch.shortfall(season)
  if shortfall > 0 { lines.push("Its plants lack {shortfall} L.") }
  lines + wrapped(describe_seed(notebook, place))
}

table warning(doom: Death) -> Str {
  :no_shade => "It has no shade, and will die."
  :old_age  => "This season is its last."
  _         => "This season will kill it."
}

fn describe_stand(stand: Stand, season: Season, is_shaded: Bool) -> Text {
  state = if stand.doom(season, is_shaded) is some(doom) {
    Text(warning(doom))
  } else if stand.is_grown() {
    "Grown, and blooms in {stand.species.blooms_in.name}."
  } else {
    "{(stand.species.matures_at - stand.age).with_noun("season", "seasons")} from grown."
  }

  "  {stand.count} {stand.species.name}: {state}"
}

fn describe_seed(notebook: Notebook, place: Place) -> Text {
  guesses = Species.all.filter_map(species => {
    estimate = notebook.estimate(species, [place])
    if estimate == 0 { none } else { "{estimate} {species.name}" }
  })

  "You'd guess that it holds {if guesses.is_empty() { "no" } else { listed(guesses) }} seed."
}

test "a look shows the plants and the water, but not the true seed" {
  var garden = Garden(1)
  place = Place { column: 2, row: 2 }
  garden.sow(:hedgehog, [place], 40)
  garden.sow(:lupine, [place], 100)
  _ = garden.water([place], :up_to(40))
  _ = garden.pass_season()
  expect describe(garden, Notebook(), place) == [
    "C3 is sand, in full sun. It gets 100% of the rain.",
    "Water: 16 L this season, 40 L last, and 16 L stored deep.",
    "  1 hedgehog: It has no shade, and will die.",
    "  20 lupine: 2 seasons from grown.",
    "You'd guess that it holds 10 poppy, 5 lupine, 5 datura and 4 ghostflower seed.",
  ]
}

test "a look shows shade, and a lack of even one liter" {
  var garden = Garden(1)
  place = Place { column: 2, row: 2 }
  garden.sow(:brittlebush, [place], 40)
  _ = garden.water([place], :up_to(35))
  while not garden.patch(place).is_shaded() or garden.patch(place).shortfall(garden.season()) == 0 {
    _ = garden.water([place], :as_needed)
    _ = garden.pass_season()
  }

  _ = garden.water([place], :exactly(garden.patch(place).shortfall(garden.season()) - 1))
  lines = describe(garden, Notebook(), place)
  expect lines[0] == "C3 is sand, in a shrub's shade. It gets 100% of the rain."
  expect lines.has("  1 brittlebush: Grown, and blooms in winter.")
  expect lines.has("Its plants lack 1 L.")
}

test "a look warns of a death that no water can prevent" {
  expect describe_stand(Stand { species: :poppy, count: 3 }, :summer, false)
    == "  3 poppy: This season will kill it."
  expect describe_stand(Stand { species: :brittlebush, count: 1, age: 48 }, :summer, true)
    == "  1 brittlebush: This season is its last."
}
