import server/scenarios
import ./game { Game }
import ./main { check_transcript }

test "a player who only waits matches the desert exactly" {
  garden = untended(4, 120)
  lines = summary(4, garden)
  expect lines[0] == "After thirty years, plot 4 has had 2,298 blossoms."
  expect lines[1] == "Left alone, it would have had 2,298."
  expect lines.last() == "The desert hardly noticed you."
}

test "a player who quits is compared over the same seasons, and isn't shown the soil" {
  expect summary(4, untended(4, 1))
    == ["After 1 season, plot 4 has had 0 blossoms.", "Left alone, it would have had 0."]
}

test "a single blossom is counted as one" {
  expect summary(285, untended(285, 3))[0] == "After 3 seasons, plot 285 has had 1 blossom."
}

test "a finished game reveals the seed that's really there" {
  garden = untended(4, 120)
  text = summary(4, garden).join(" ")
  for species in Species.all {
    count = all_places.sum(place => garden.patch(place).bank(species).buried)
    expect text.contains(" {count.with_commas()} {species.name}") == (count > 0)
  }
}

test "the verdict is on what the gardener added, however well the plot does alone" {
  number = u32(each(1..=8))
  expect summary(number, untended(number, 120)).last() == "The desert hardly noticed you."
}

test verdict {
  -500   => "The desert would have done better asleep."
  -499   => "The desert hardly noticed you."
  -1     => "The desert hardly noticed you."
  999    => "The desert hardly noticed you."
  1000   => "A green corner, hard won."
  5000   => "Travelers stop their cars to look."
  12_000 => "They'll talk of these springs for a century."
}

test "one seed isn't blamed for the luck that follows it" with scenarios {
  expected = """
    After thirty years, plot 82 has had 3,148 blossoms.
    Left alone, it would have had 3,587.
    Really still asleep in the ground: 3,773 poppy, 17 lupine, 9 datura, 40
    ghostflower, 14 brittlebush and 1 creosote seed.
    The desert hardly noticed you.
    """
  check_transcript([], expected, setup: ["sow poppy A1 1", "water A1 to 30", "wait 120"], plot: 82)
}

test "now and then luck moves the score by more than 500, as the README says" {
  (plot, gain) = each((u32(817), -709), (u32(771), 1281))
  var game = Game(plot)
  for line in ["sow poppy A1 1", "water A1 to 30", "wait 120"] { _ = game.reply(line) }
  expect game.garden.blossoms - untended(plot, 120).blossoms == gain
}

const spring_soaks: List<Text> = ["wait 2", "every spring water A3:H3 to 30", "wait 120"]

test "a loss of 499 is hardly noticed" with scenarios {
  expected = """
    After thirty years, plot 2720 has had 831 blossoms.
    Left alone, it would have had 1,330.
    Really still asleep in the ground: 650 poppy, 11 lupine, 11 datura and 39
    ghostflower seed.
    The desert hardly noticed you.
    """
  check_transcript([], expected, setup: spring_soaks, plot: 2720)
}

test "a loss of 500 is blamed on the gardener" with scenarios {
  expected = """
    After thirty years, plot 773 has had 2,147 blossoms.
    Left alone, it would have had 2,647.
    Really still asleep in the ground: 1,220 poppy, 7 lupine, 9 datura and 69
    ghostflower seed.
    The desert would have done better asleep.
    """
  check_transcript([], expected, setup: spring_soaks, plot: 773)
}

test "thirty years of lupine are praised, and no order is read after them" with scenarios {
  setup: List<Str> = [
    "sow lupine A3:D3 25",
    "every season water lupine",
    "every autumn water A3:D3 to 40",
    "wait 120",
  ]
  typed: List<Str> = ["map"]
  expected = """
    After thirty years, plot 3 has had 6,814 blossoms.
    Left alone, it would have had 1,305.
    Really still asleep in the ground: 504 poppy, 2,118 lupine, 39 datura, 40
    ghostflower and 26 brittlebush seed.
    Travelers stop their cars to look.
    """
  check_transcript(typed, expected, setup, plot: 3)
}
