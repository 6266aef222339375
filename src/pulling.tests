// Pulling, as the player meets it. The steps of a pull are tested with the stand, the patch and the
// garden, and its words with the other orders.
import random
import server/scenarios { run_command }
import ./game { Game }
import ./main { check_transcript, with_game }
import ./place { Place, all_places }
import ./playing { after, draw_species, poppy_beds }
import ./species { Species }
import ./stand { Stand }
import ./status
import ./wording { whereabouts }

test "seedlings are pulled like other plants, but give no seed" {
  expect after(poppy_beds(seasons: 1) + ["pull poppy all"])
    == "You pull 40 poppy in C3 and D3, and shake out 0 seed. The tin has 100."
  expect after(poppy_beds(seasons: 1) + ["pull poppy all", "wait 2"]).contains("Blossoms: 0.")
  expect after(poppy_beds(seasons: 2) + ["pull poppy all"])
    == "You pull 40 poppy in C3 and D3, and shake out 160 seed. The tin has 260."
}

test "flowers that have gone to seed can't be pulled, and stay on the map" {
  lines = poppy_beds(seasons: 2) + ["water c3", "wait"]
  expect after(lines + ["pull poppy all"]) == "There's no poppy there to pull."
  expect after(lines + ["pull poppy all", "map"]) == after(lines + ["map"])
}

test "the map still shows last season's deaths where the survivors were pulled" {
  lines: List<Str> = ["sow poppy a1 100", "water a1 to 30", "wait 2"]
  expect after(lines).contains("Poppy: 1 died of thirst, in A1.")
  expect after(lines + ["pull poppy a1", "map"]).lines()[1].starts_with("1  x     ^")
}

// Pulls a species from the top rows. Just those plants have to go, the tin has to gain the seed of
// the grown ones, the reply has to say so, and nothing else may change.
fn check_pull(edit game: Game, species: Species, rows: Int) {
  before = copy game
  reply = game.reply("pull {species.name} a1:h{rows}").join(" ")
  var places = List<Place>(), plants = 0, seeds = 0
  for place in all_places {
    (was, now) = (before.garden.patch(place), game.garden.patch(place))
    var left = List<Stand>()
    for stand in was.stands {
      if stand.species != species or place.row >= rows {
        left.push(stand)
        continue
      }

      places.push(place)
      plants += stand.count
      if stand.age >= species.matures_at { seeds += stand.count * species.seeds }
    }

    expect now.stands == left and now.buried() == was.buried()
    expect (now.soak, now.last_soak, now.stored) == (was.soak, was.last_soak, was.stored)
  }

  for kind in Species.all {
    gain = game.garden.in_tin(kind) - before.garden.in_tin(kind)
    expect gain == if kind == species { seeds } else { 0 }
  }

  // The status begins with the date, the barrel, the sifts, the score and the weather.
  expect status.report(game.garden)[..2] == status.report(before.garden)[..2]
  expect game.notebook == before.notebook
  expect reply
    == if plants == 0 {
      "There's no {species.name} there to pull."
    } else {
      "You pull {plants} {species.name} in {whereabouts(places)}, and shake out {seeds} seed."
        + " The tin has {before.garden.in_tin(species) + seeds}."
    }
}

test "in every season of a busy game, a pull changes only those plants and the tin" {
  number = u32(each(1..=4))
  var game = Game(number), whim = random.new(number)
  _ = game.reply("every season water all")
  while not game.is_finished() {
    for species in Species.all {
      var trial = copy game
      check_pull(edit trial, species, 6)
    }

    check_pull(edit game, draw_species(edit whim), 1 + whim.below(3))
    place = all_places[whim.below(all_places.size)]
    _ = game.reply("sow {draw_species(edit whim).name} {place} 10")
    _ = game.reply("water {place} to 60")
    _ = game.reply("wait")
  }
}

test "a pull fills the tin, and leaves the soil and the news alone" with scenarios {
  typed: List<Str> = ["sift C3", "pull poppy C3:D3", "look C3", "sift C3", "wait"]
  expected = """
    You sift C3, count 29 poppy, 5 lupine, 6 datura and 2 hedgehog seed, and put it
    all back.

    You pull 40 poppy in C3 and D3, and shake out 160 seed. The tin has 260.

    C3 is sand, in full sun. It gets 100% of the rain.
    Water: 8 L this season, 16 L last, and 1 L stored deep.
    You'd guess that it holds 29 poppy, 5 lupine, 6 datura and 2 hedgehog seed.

    You sift C3, count 29 poppy, 5 lupine, 6 datura and 2 hedgehog seed, and put it
    all back.

    Spring of year 1 passes. Nothing stirs.

       A     B     C     D     E     F     G     H                  Buried  Tin
    1  ^     ^     ^     ^     ^     .     .     .     poppy          493?  260
    2  .     .     .     .     .     .     .     .     lupine         237?  100
    3  .     .     .     .     .     ~     ~     .     datura         231?  100
    4  ~     ~     ~     .     ~     .     .     ~     ghostflower    160?    0
    5  .     .     .     ~     .     .     .     .     brittlebush     19?   40
    6  .     .     .     .     .     ^     ^     .     creosote        15?   40
       p young  P grown  * bloomed  ! thirsty          hedgehog        21?   40
       x died   . sand   ~ wash     ^ rock             saguaro          0?   40

    SUMMER, year 1 of 30. Barrel: 400 of 400 L. Sifts: 3. Blossoms: 0.
    Ordinary year. This season's rain: 33 L a patch.
    The ground is wet enough to wake any hedgehog in 8 patches.

    After 3 seasons, plot 1 has had 0 blossoms.
    Left alone, it would have had 0.
    """
  check_transcript(typed, expected, setup: poppy_beds(seasons: 2))
}

test "pulled plants leave the map, the thirst and the forecast, and their seed can be sown"
    with scenarios {
  typed: List<Str> = [
    "every season water poppy",
    "PULL pop c3, C3 a1",
    "map",
    "map water",
    "sow poppy A1 180",
  ]
  expected = """
    1. every season water poppy
    Order 1 will pour 30 L.

    You pull 20 poppy in C3, and shake out 80 seed. The tin has 180.

       A     B     C     D     E     F     G     H                  Buried  Tin
    1  ^     ^     ^     ^     ^     .     .     .     poppy          514?  180
    2  .     .     .     .     .     .     .     .     lupine         242?  100
    3  .     .     .     P!    .     ~     ~     .     datura         237?  100
    4  ~     ~     ~     .     ~     .     .     ~     ghostflower    165?    0
    5  .     .     .     ~     .     .     .     .     brittlebush     20?   40
    6  .     .     .     .     .     ^     ^     .     creosote        16?   40
       p young  P grown  * bloomed  ! thirsty          hedgehog        20?   40
       x died   . sand   ~ wash     ^ rock             saguaro          0?   40

    SPRING, year 1 of 30. Barrel: 308 of 400 L. Sifts: 3. Blossoms: 0.
    Ordinary year. This season's rain: 8 L a patch.
    Thirsty: D3. 'water all' would take 15 L.
    Order 1 will pour 15 L.

    Liters that have reached each patch this season (! thirsty):
       A     B     C     D     E     F     G     H
    1  5^    5^    5^    5^    5^    8.    8.    8.
    2  8.    8.    8.    8.    8.    8.    8.    8.
    3  8.    8.    8.    8.!   8.    10~   10~   8.
    4  10~   10~   10~   8.    10~   8.    8.    10~
    5  8.    8.    8.    10~   8.    8.    8.    8.
    6  8.    8.    8.    8.    8.    5^    5^    8.

    You sow 180 poppy seed in A1. The tin has 0 left.

    After 2 seasons, plot 1 has had 0 blossoms.
    Left alone, it would have had 0.
    """
  check_transcript(typed, expected, setup: poppy_beds(seasons: 2))
}

const poppy_row: List<Text> = ["sow poppy A2:H2 25", "water A2:H2 to 30", "wait 2"]

test "a pull names just the patches that had the species" with scenarios {
  typed: List<Str> = ["pull poppy D2:A2", "pull poppy A2:F2", "pull lupine G2", "look G2"]
  expected = """
    You pull 51 poppy in A2, B2, C2 and D2, and shake out 204 seed. The tin has
    204.

    You pull 35 poppy in E2 and F2, and shake out 140 seed. The tin has 344.

    There's no lupine there to pull.

    G2 is sand, in full sun. It gets 100% of the rain.
    Water: 8 L this season, 16 L last, and 1 L stored deep.
      12 poppy: Grown, and blooms in spring.
    Its plants lack 15 L.
    You'd guess that it holds 14 poppy, 5 lupine, 5 datura and 3 ghostflower seed.

    After 2 seasons, plot 1 has had 0 blossoms.
    Left alone, it would have had 0.
    """
  check_transcript(typed, expected, setup: poppy_row)
}

test "a pull of many patches counts them, and leaves nothing to pull again" with scenarios {
  typed: List<Str> = ["pull poppy poppy", "pull poppy all", "pull poppy poppy", "water all"]
  expected = """
    You pull 110 poppy in 8 patches, and shake out 440 seed. The tin has 440.

    There's no poppy there to pull.

    There's no poppy there to pull.

    Nothing there is thirsty. To wake seed, give an amount: water C3 to 30

    After 2 seasons, plot 1 has had 0 blossoms.
    Left alone, it would have had 0.
    """
  check_transcript(typed, expected, setup: poppy_row)
}

const two_shrubs: List<Text> = [
  "sow brittlebush C3:D3 20",
  "water C3:D3 to 35",
  "every season water brittlebush",
  "wait 6",
]

test "a pulled shrub's shade and room go at once, but its bloom stays on the map" with scenarios {
  typed: List<Str> = ["pull brittlebush C3", "look C3", "map", "water C3:D3 to 35"]
  expected = """
    You pull 1 brittlebush in C3, and shake out 8 seed. The tin has 9.

    C3 is sand, in full sun. It gets 100% of the rain.
    Water: 7 L this season, 30 L last, and 11 L stored deep.
    You'd guess that it holds 15 poppy, 4 lupine, 4 datura, 3 ghostflower, 15
    brittlebush and 3 hedgehog seed.

       A     B     C     D     E     F     G     H                  Buried  Tin
    1  ^     ^     ^     ^     ^     .     .     .     poppy          327?  207
    2  .     .     p!    p!    p!    p!    p!    .     lupine         221?  100
    3  .     p!    B*    B*    p!    p     p     .     datura         210?  100
    4  p     p     p     p!    p     p!    p!    ~     ghostflower    158?    0
    5  p!    p!    p!    p     p!    p!    .     .     brittlebush     51?    9
    6  p!    p!    p!    p!    p!    ^     ^     .     creosote        14?   40
       p young  P grown  * bloomed  ! thirsty          hedgehog        19?   40
       x died   . sand   ~ wash     ^ rock             saguaro          0?   40

    SPRING, year 2 of 30. Barrel: 400 of 400 L. Sifts: 3. Blossoms: 33.
    Ordinary year. This season's rain: 7 L a patch.
    Thirsty: 20 patches. 'water all' would take 20 L.

    You pour 56 L. The barrel has 344 left.
    That's enough to wake any poppy and brittlebush in C3; hedgehog in C3 and D3.

    After 6 seasons, plot 1 has had 33 blossoms.
    Left alone, it would have had 0.
    """
  check_transcript(typed, expected, setup: two_shrubs)
}

test "pulling its nurse dooms a young cactus" with scenarios {
  setup = two_shrubs + ["sow hedgehog shade 20", "water shade to 35", "wait 2"]
  typed: List<Str> = ["pull brittlebush C3", "look C3", "look D3", "map"]
  expected = """
    You pull 1 brittlebush in C3, and shake out 8 seed. The tin has 9.

    C3 is sand, in full sun. It gets 100% of the rain.
    Water: 12 L this season, 47 L last, and 19 L stored deep.
      1 hedgehog: It has no shade, and will die.
      2 datura: 1 season from grown.
    Its plants lack 9 L.
    You'd guess that it holds 18 poppy, 4 lupine, 2 datura, 3 ghostflower, 14
    brittlebush and 17 hedgehog seed.

    D3 is sand, in a shrub's shade. It gets 100% of the rain.
    Water: 12 L this season, 47 L last, and 19 L stored deep.
      1 brittlebush: Grown, and blooms in winter.
      1 hedgehog: 11 seasons from grown.
      4 datura: 1 season from grown.
    Its plants lack 25 L.
    You'd guess that it holds 40 poppy, 4 lupine, 7 datura, 3 ghostflower, 14
    brittlebush and 14 hedgehog seed.

       A     B     C     D     E     F     G     H                  Buried  Tin
    1  ^     ^     ^     ^     ^     d!    d!    .     poppy          896?  276
    2  .     .     d!    d!    d!    d!    d!    d!    lupine         213?  100
    3  .     h     hd!   Bhd!  d!    d!    d!    .     datura         188?  100
    4  c     c     d!    d!    d!    d!    d!    ~     ghostflower    155?    0
    5  .     .     d!    d!    d!    d!    .     .     brittlebush     46?    9
    6  .     .     .     d!    d!    ^     ^     .     creosote        20?   40
       p young  P grown  * bloomed  ! thirsty          hedgehog        49?    0
       x died   . sand   ~ wash     ^ rock             saguaro          0?   40

    AUTUMN, year 3 of 30. Barrel: 400 of 400 L. Sifts: 3. Blossoms: 205.
    Dry year. This season's rain: 12 L a patch.
    Thirsty: 24 patches. 'water all' would take 419 L.
    Order 1 will pour 25 L.

    After 8 seasons, plot 1 has had 205 blossoms.
    Left alone, it would have had 174.
    """
  check_transcript(typed, expected, setup)
}

test "a pulled cactus stops robbing its shrub" with scenarios {
  setup = two_shrubs + ["sow hedgehog shade 20", "water shade to 35", "wait 14"]
  typed: List<Str> = ["pull hedgehog shade", "pull creosote A4", "look C3", "map"]
  expected = """
    You pull 2 hedgehog in C3 and D3, and shake out 12 seed. The tin has 13.

    You pull 1 creosote in A4, and shake out 5 seed. The tin has 45.

    C3 is sand, in a shrub's shade. It gets 100% of the rain.
    Water: 6 L this season, 27 L last, and 0 L stored deep.
      1 brittlebush: Grown, and blooms in winter.
    Its plants lack 10 L.
    You'd guess that it holds 18 poppy, 3 lupine, 6 datura, 3 ghostflower, 17
    brittlebush and 12 hedgehog seed.

       A     B     C     D     E     F     G     H                  Buried  Tin
    1  ^     ^     ^     ^     ^     .     .     .     poppy          631?  330
    2  .     .     .     .     .     .     .     .     lupine         142?  101
    3  .     .     B!    B!    .     ~     ~     .     datura         159?  107
    4  ~     ~     ~     b!    ~     .     b!    B!    ghostflower    137?    0
    5  .     .     .     ~     .     .     .     b!    brittlebush     69?    6
    6  .     .     .     .     .     ^     ^     .     creosote        18?   45
       p young  P grown  * bloomed  ! thirsty          hedgehog        36?   13
       x died   . sand   ~ wash     ^ rock             saguaro          0?   40

    AUTUMN, year 6 of 30. Barrel: 400 of 400 L. Sifts: 3. Blossoms: 479.
    Ordinary year. This season's rain: 6 L a patch.
    Thirsty: 6 patches. 'water all' would take 51 L.
    Order 1 will pour 51 L.

    After 20 seasons, plot 1 has had 479 blossoms.
    Left alone, it would have had 317.
    """
  check_transcript(typed, expected, setup)
}

test "bad pulls are refused, and the help tells of pulling" with scenarios {
  typed: List<Str> = [
    "pull",
    "pull poppy",
    "pull C3",
    "pull C3 D3",
    "pull poppy C3 Z9",
    "pull poppy C3 5",
    "pull poppy shade",
    "pull ghost all",
    "every autumn pull poppy C3",
    "map",
    "help",
  ]
  expected = """
    Write it like this: pull poppy C3

    Write it like this: pull poppy C3

    Write it like this: pull poppy C3

    'c3' isn't a species. Try 'guide'.

    'z9' isn't a patch. They run from A1 to H6.

    '5' isn't a patch. They run from A1 to H6.

    There's no poppy there to pull.

    There's no ghostflower there to pull.

    Write it like this: every autumn water C3 to 30

       A     B     C     D     E     F     G     H                  Buried  Tin
    1  ^     ^     ^     ^     ^     .     .     .     poppy          514?  100
    2  .     .     .     .     .     .     .     .     lupine         242?  100
    3  .     .     P!    P!    .     ~     ~     .     datura         237?  100
    4  ~     ~     ~     .     ~     .     .     ~     ghostflower    165?    0
    5  .     .     .     ~     .     .     .     .     brittlebush     20?   40
    6  .     .     .     .     .     ^     ^     .     creosote        16?   40
       p young  P grown  * bloomed  ! thirsty          hedgehog        20?   40
       x died   . sand   ~ wash     ^ rock             saguaro          0?   40

    SPRING, year 1 of 30. Barrel: 308 of 400 L. Sifts: 3. Blossoms: 0.
    Ordinary year. This season's rain: 8 L a patch.
    Thirsty: C3 and D3. 'water all' would take 30 L.

    sow poppy C3 40    sow 40 seeds from your tin in each patch named
    water C3 to 30     top up this season's rain to 30 liters
    water C3 10        pour 10 liters on each patch named
    water all          give thirsty plants just what they lack
    pull poppy C3      pull up those plants. Only grown ones give your tin seed.
    sift C3            count the seed in a patch, up to 3 times a season
    look C3            see how a patch and its plants are doing
    wait               let the season pass (or 'wait 4' for a year)
    every autumn ...   make a sow or water order stand, for whenever autumn passes
                       (or 'every season ...', or 'every wet spring ...')
    orders             list standing orders ('cancel 2' drops one, 'first 2' moves
                       it to the top). They run in that order, after your own.
    map                show the plot ('map water' and 'map poppy' show more)
    guide              list what wakes each species ('guide poppy' tells all)
    quit               give up the garden. Games aren't saved.

    In place of C3, sow, water and pull also take 'A1 C3', 'A1:C3', 'all', 'shade',
    or a species for the patches where it's growing, as in 'water creosote'.
    Each season, its rain falls first. Add to it if you dare, and then wait.
    Every blossom scores, and 10% of a bloom's seed goes to your tin.

    After 2 seasons, plot 1 has had 0 blossoms.
    Left alone, it would have had 0.
    """
  check_transcript(typed, expected, setup: poppy_beds(seasons: 2))
}

test "the game tells beforehand that pulling young lupine gives no seed" with scenarios {
  typed = "guide\nsow lupine C3 100\nwater C3 to 40\nwait 2\npull lupine C3"
  with_game(() => {
    lines = run_command("--plot 1", input: typed).stdout.lines()
    expect lines.has("You pull 20 lupine in C3, and shake out 0 seed. The tin has 0.")
    expect lines.has("pull poppy C3      pull up those plants. Only grown ones give your tin seed.")
    expect lines.has("Lupine and ghostflower go as soon as they're grown, so a pull gives no seed.")
  })
}
