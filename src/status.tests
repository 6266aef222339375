import random
import ./game { Game }
import ./playing { after, poppy_beds }
import ./weather { Weather }
import ./wild

test "the status warns of thirst, and watering ends it" {
  lines = poppy_beds(seasons: 2)
  expect after(lines).ends_with("Thirsty: C3 and D3. 'water all' would take 30 L.")
  expect after(lines + ["water all", "wait"]).contains("Blossoms: 40.")
}

test "the status gives the garden's own figures, in every season" {
  var game = Game(1), rng = random.new(1)
  _ = wild.draw_plot(edit rng)
  weather = Weather(edit rng)
  for turn in 0..120 {
    for _ in 0..turn % 4 { _ = game.reply("sift a1") }
    _ = game.reply("water a1 7")
    (season, garden) = (["AUTUMN", "WINTER", "SPRING", "SUMMER"][turn % 4], game.garden)
    expect game.reply("map")[10..12] == [
      "{season}, year {turn / 4 + 1} of 30. Barrel: {garden.barrel} of 400 L."
        + " Sifts: {3 - turn % 4}. Blossoms: {garden.blossoms.with_commas()}.",
      "{capitalized(weather.outlook(turn).name)} year."
        + " This season's rain: {weather.rain(turn)} L a patch.",
    ]
    _ = game.reply("wait")
  }
}
