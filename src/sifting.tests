import server/scenarios
import ./game { Game }
import ./main { check_transcript }
import ./place { all_places }
import ./playing { after }

const c3 = Place { column: 2, row: 2 }

fn told(seeds: [Count]) -> Text { report(c3, finds_in(seeds)).join("\n") }

test "empty soil has no seed" {
  expect told([0, 0, 0, 0, 0, 0, 0, 0]) == "You sift C3, and find no seed."
}

test "a lone seed of any species is reported" {
  species = each(Species.all)
  expect told(Species.all.map(each => if each == species { 1 } else { 0 }))
    == "You sift C3, count 1 {species.name} seed, and put it all back."
}

test "a long report is wrapped, and loses nothing" {
  expect told([1_234_567, 1, 2, 1000, 4, 5, 6, 7]) == """
    You sift C3, count 1,234,567 poppy, 1 lupine, 2 datura, 1,000 ghostflower, 4
    brittlebush, 5 creosote, 6 hedgehog and 7 saguaro seed, and put it all back.
    """
}

test "sifting and looking change nothing that grows" {
  expect after(["sift c3", "map poppy", "wait 40", "map water"]) == after(["wait 40", "map water"])
}

// Reads the counts back out of a sift's reply, in the order of `Species.all`.
fn counts_told(reply: [Text]) -> List<Int> {
  text = reply.join(" ").replace(",", "")
  words = text.words().list()
  Species.all.map(species => {
    at = words.find(species.name) else return 0
    words[at - 1].to_int() else panic("a count comes before each name")
  })
}

test "the sample that the player reads is what's in the soil, in every patch" {
  var game = Game(u32(each(1..=3)))
  _ = game.reply(each("", "wait 9"))
  for place in all_places {
    var sifter = copy game
    reply = sifter.reply("sift {place}")
    expect reply[0].starts_with("You sift {place}, ")
    expect counts_told(reply)
      == Species.all.map(species => Int(game.garden.patch(place).bank(species).buried))
  }
}

test "three sifts a season each find what was sown, and put it back" with scenarios {
  typed: List<Str> = [
    "sift A1",
    "sow saguaro A1 20",
    "sift A1",
    "sift A1",
    "sift B1",
    "look A1",
    "wait",
    "sift A1",
  ]
  expected = """
    You sift A1, and find no seed.

    You sow 20 saguaro seed in A1. The tin has 20 left.

    You sift A1, count 20 saguaro seed, and put it all back.

    You sift A1, count 20 saguaro seed, and put it all back.

    There's no time for more sifting this season.

    A1 is sand, in full sun. It gets 100% of the rain.
    Water: 21 L this season, 0 L last, and 0 L stored deep.
    You'd guess that it holds 20 saguaro seed.

    Autumn of year 1 passes. Nothing stirs.

       A     B     C     D     E     F     G     H                  Buried  Tin
    1  .     .     .     .     .     .     .     .     poppy          474?  200
    2  .     .     ~     .     .     .     .     .     lupine         242?  100
    3  ~     ~     .     ~     .     .     ~     .     datura         239?  100
    4  .     .     .     .     ~     ~     .     ~     ghostflower    163?    0
    5  .     .     .     .     .     .     .     .     brittlebush     21?   40
    6  .     .     ^     .     .     .     .     .     creosote        16?   40
       p young  P grown  * bloomed  ! thirsty          hedgehog        21?   40
       x died   . sand   ~ wash     ^ rock             saguaro         19?   20

    WINTER, year 1 of 30. Barrel: 356 of 400 L. Sifts: 3. Blossoms: 0.
    Ordinary year. This season's rain: 18 L a patch.

    You sift A1, count 19 saguaro seed, and put it all back.

    After 1 season, plot 82 has had 0 blossoms.
    Left alone, it would have had 0.
    """
  check_transcript(typed, expected, plot: 82)
}
