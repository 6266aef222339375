import random
import ./place { all_places }
import ./playing { after, draw_species, expect_same_garden, poppy_beds }
import ./weather { Weather }
import ./wild
import ./wording { capitalized, stirring_seed }

test "sowing, watering and sifting each say what they did" {
  expect after(["sow poppy c3:d3 50"])
    == "You sow 100 poppy seed in C3 and D3. The tin has 100 left."
  expect after(["water c3 to 30"])
    == "You pour 18 L. The barrel has 230 left.\nThat's enough to wake any poppy in C3."
  expect after(["water c3 to 29"]) == "You pour 17 L. The barrel has 231 left."
  expect after(["sow saguaro c3 9", "sift c3"])
    .starts_with("You sift C3, count 8 poppy, 5 lupine, 6 datura, 3 hedgehog and 9 saguaro seed")
}

test "species that a soak could wake in the same patches are listed together" {
  expect after(["water c3 to 35", "water d3 to 30", "map"])
    .replace("\n", " ")
    .ends_with("wake any poppy in C3 and D3; brittlebush and hedgehog in C3.")
}

test "a soak isn't said to wake seed that the plants there will keep asleep" {
  // Four poppies come up in autumn, and no more can while they stand.
  lines: List<Str> = [
    "sow poppy c3 1", "water c3 to 30", "wait", "sow poppy c3 100", "water c3 to 30",
  ]
  expect after(lines + ["wait"]).starts_with("Winter of year 1 passes. Nothing stirs.")
  expect after(lines) == "You pour 14 L. The barrel has 280 left."
  expect not after(lines + ["map"]).contains("wake")
}

test "a refused order says why, and costs nothing" {
  expect after(["water all 6"]) == "Nothing poured: that takes 288 L, and the barrel has 248."
  expect after(["sow ghostflower a1 1"])
    == "Nothing sown: that takes 1 ghostflower seed, and the tin has 0."
  expect after([each("sow saguaro shade 7", "water lupine")]) == "There's no such patch just now."
  expect after(["sift a1", "sift a1", "sift a1", "sift a1"]).starts_with("There's no time")
  expect after(["water all 6", "sow poppy all 5", "dance", "map"]) == after(["map"])
}

test "the status warns of thirst, and watering ends it" {
  lines = poppy_beds(seasons: 2)
  expect after(lines).ends_with("Thirsty: C3 and D3. 'water all' would take 30 L.")
  expect after(lines + ["water all", "wait"]).contains("Blossoms: 40.")
}

test "the status gives the garden's own figures, in every season" {
  var game = Game(1), rng = random.new(1)
  _ = wild.draw_plot(edit rng)
  weather = Weather(edit rng)
  for turn in 0..120 {
    for _ in 0..turn % 4 { _ = game.reply("sift a1") }
    _ = game.reply("water a1 7")
    (season, garden) = (["AUTUMN", "WINTER", "SPRING", "SUMMER"][turn % 4], game.garden)
    expect game.reply("map")[10..12] == [
      "{season}, year {turn / 4 + 1} of 30. Barrel: {garden.barrel} of 400 L."
        + " Sifts: {3 - turn % 4}. Blossoms: {garden.blossoms.with_commas()}.",
      "{capitalized(weather.outlook(turn).name)} year."
        + " This season's rain: {weather.rain(turn)} L a patch.",
    ]
    _ = game.reply("wait")
  }
}

test "the map shows the season that has just passed" {
  lines = poppy_beds(seasons: 2) + ["water c3", "wait"]
  expect after(lines + ["map"]).lines()[3].starts_with("3  .     .     P*    x     .")
  expect after(lines + ["wait", "map"]).lines()[3].starts_with("3  .     .     .     .     .")
}

test "the guide tells of the species that was asked for" {
  species = each(Species.all)
  expect after(["guide {species.name}"]).starts_with("{capitalized(species.name)}, a ")
}

test "the game ends with the thirtieth summer, however long the wait" {
  var game = Game(1)
  expect game.reply("wait 119").any(line => line.starts_with("SUMMER, year 30 of 30."))
  expect not game.is_finished()
  _ = game.reply(each("wait", "wait 1000000"))
  expect game.is_finished()
}

test "a long wait reports each season under its own name" {
  headings = after(["wait 3", "wait 3"]).lines().filter(line => line.contains(" passes."))
  expect headings.map(line => Text(line.cut('.').0))
    == ["Summer of year 1 passes", "Autumn of year 2 passes", "Winter of year 2 passes"]
}

test "sifting and looking change nothing that grows" {
  expect after(["sift c3", "map poppy", "wait 40", "map water"]) == after(["wait 40", "map water"])
}

// Reads the counts back out of a sift's reply, in the order of `Species.all`.
fn counts_told(reply: [Text]) -> List<Int> {
  text = reply.join(" ").replace(",", "")
  words = text.words().list()
  Species.all.map(species => {
    at = words.find(species.name) else return 0
    words[at - 1].to_int() else panic("a count comes before each name")
  })
}

test "the sample that the player reads is what's in the soil, in every patch" {
  var game = Game(u32(each(1..=3)))
  _ = game.reply(each("", "wait 9"))
  for place in all_places {
    var sifter = copy game
    reply = sifter.reply("sift {place}")
    expect reply[0].starts_with("You sift {place}, ")
    expect counts_told(reply)
      == Species.all.map(species => Int(game.garden.patch(place).bank(species).buried))
  }
}

test "sowing raises the estimate where it was sown, unless it's refused" {
  lines: List<Str> = ["sow saguaro b2:c2 12", "sow saguaro c2 5", "sow saguaro d2 12"]
  expect after(lines + ["map saguaro"]).lines()[2..5] == [
    "1  .     .     .     .     .     .     .     .",
    "2  .     12    17    .     .     .     .     .",
    "3  .     .     .     .     .     .     .     .",
  ]
  expect after(lines + ["map"]).lines()[8].words().list().last_items(3) == ["saguaro", "29?", "11"]
}

test "sifting replaces the guess for that patch, and no other" {
  guess = "You'd guess that it holds 10 poppy, 5 lupine, 5 datura and 4 ghostflower seed."
  expect after(["look c3"]).ends_with(guess)
  expect after(["sift c3", "look d3"]).ends_with(guess)
  expect after(["sift c3", "look c3"])
    .ends_with("You'd guess that it holds 8 poppy, 5 lupine, 6 datura and 3 hedgehog seed.")
}

test "each season of a long wait lowers the estimate of sleeping seed" {
  // Ants and rot take 5% a season, and 40 * 0.95 * 0.95 * 0.95 is 34.3.
  expect after(["sow saguaro a1 40", "wait 3", "map saguaro"]).lines()[2].starts_with("1  34  ")
}

test "when the only seed that was sown comes up, none is thought to be left" {
  lines: List<Str> = ["sow saguaro a1 1", "wait 3", "water a1 to 55", "wait"]
  expect after(lines, plot: 12).contains("Saguaro: 1 seed sprouted in A1.")
  expect after(lines + ["map saguaro"], plot: 12).lines()[2].starts_with("1  .  ")
}

test "sown seed isn't written off just because none of it came up" {
  lines: List<Str> = ["sow saguaro a1 8", "wait 3", "water a1 to 55", "wait"]
  expect not after(lines, plot: 2).contains("Saguaro")
  expect after(lines + ["sift a1"], plot: 2).contains("6 saguaro")
  expect after(lines + ["map saguaro"], plot: 2).lines()[2].starts_with("1  6  ")
}

// Two neighboring patches, so that the orders often meet.
type Spot = Int where 0 <= it <= 1
type Pinch = Int where 1 <= it <= 60
type Pause = Int where 1 <= it <= 3

type Step =
  | sow(Species, Spot, Pinch)
  | pour(Spot, Pinch)
  | top_up(Spot, Pinch)
  | tend(Spot)
  | sift(Spot)
  | wait(Pause)

type Steps = List<Step> where it.size <= 30

// Sowing and watering run from A1 to the spot.
fn typed(step: Step) -> Text {
  match step {
    :sow(species, spot, count) => "sow {species.name} a1:{all_places[spot]} {count}"
    :pour(spot, liters) => "water a1:{all_places[spot]} {liters}"
    :top_up(spot, liters) => "water a1:{all_places[spot]} to {liters}"
    :tend(spot) => "water a1:{all_places[spot]}"
    :sift(spot) => "sift {all_places[spot]}"
    :wait(seasons) => "wait {seasons}"
  }
}

fn do_by_hand(step: Step, edit garden: Garden, edit notebook: Notebook) {
  match step {
    :sow(species, spot, count) => {
      garden.sow(species, all_places[..spot + 1], count)
      notebook.note_sowing(species, all_places[..spot + 1], count)
    }
    :pour(spot, liters) => _ = garden.water(all_places[..spot + 1], :exactly(liters))
    :top_up(spot, liters) => _ = garden.water(all_places[..spot + 1], :up_to(liters))
    :tend(spot) => _ = garden.water(all_places[..spot + 1], :as_needed)
    :sift(spot) => notebook.note_sample(garden.sift(all_places[spot]))
    :wait(seasons) => for _ in 0..seasons { notebook.note_season(garden.pass_season()) }
  }
}

test "each typed order reaches the garden and the estimate, once" (number: u32, steps: Steps) {
  var game = Game(number), garden = Garden(number), notebook = Notebook()
  for step in steps {
    _ = game.reply(typed(step))

    // Both have to refuse, or they'd differ.
    do_by_hand(step, edit garden, edit notebook) catch _ {}
    expect game.notebook == notebook
    expect_same_garden(game.garden, garden)
  }
}

// Passes a season, and checks what the player was told beforehand about each of the places.
fn check_stirrings(edit game: Game, places: [Place]) {
  before = copy game
  _ = game.reply("wait")
  for place in places {
    told = stirring_seed(before.garden.stirrings([place])) else ""
    sproutings = game.last_season[place.index()].sproutings
    is_thirsty = before.garden.patch(place).shortfall(before.garden.season()) > 0
    for species in Species.all {
      if sproutings.any(sprouting => sprouting.species == species) {
        expect told.contains(species.name)
      } else {
        // The player can't know whether thirst will make room, or a rival's seedlings will take it.
        has_rival = sproutings.any(other => other.species.form == species.form and other.count > 0)
        expect not told.contains(species.name) or is_thirsty or has_rival
      }
    }
  }
}

test "the game names all the seed that a season will wake, and none that it's sure not to" {
  number = u32(each(1..=12))
  var game = Game(number), whim = random.new(number)
  while not game.is_finished() {
    for place in all_places[..2] {
      _ = game.reply("sow {draw_species(edit whim).name} {place} 5")
      if whim.below(2) == 0 { _ = game.reply("water {place} to {whim.between(25, 65)}") }
      if whim.below(4) > 0 { _ = game.reply("water {place}") }
    }

    check_stirrings(edit game, all_places[..2])
  }
}

test "a liter more can wake lupine, which takes the poppies' room" {
  sown: List<Str> = ["wait", "sow poppy c3 100", "sow lupine c3 100"]
  tended: List<Str> = ["wait", "water all", "wait"]
  expect after(sown + ["water c3 to 39"] + tended).contains("Blossoms: 20.")
  expect after(sown + ["water c3 to 40"]).ends_with("enough to wake any poppy and lupine in C3.")
  expect after(sown + ["water c3 to 40"] + tended).contains("Blossoms: 0.")
}
