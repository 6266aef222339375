// A sowing or a pull is refused if its words for patches mix in another species.
import server/scenarios
import ./game { Game }
import ./main { check_transcript }
import ./orders { parse }
import ./playing { expect_same_garden }

test "a bad species, patch or amount is told of before a mix of species" {
  expect parse("pull rose lupine c3") fails :bad_species("rose")
  expect parse("pull poppy lupine c3 z9") fails :bad_place("z9")
  sow = each("sow", "every wet spring sow")
  expect parse("{sow} rose lupine c3 5") fails :bad_species("rose")
  expect parse("{sow} poppy lupine c3 z9 5") fails :bad_place("z9")
  expect parse("{sow} poppy lupine c3 0") fails :bad_amount("0")
  expect parse("{sow} poppy lupine c3 5") fails :mixed_species
}

test "a watering may mix species and patches" {
  expect parse("{each("", "every season ")}water poppy lupine c3 shade 5") is not none
}

// Poppies stand in A2:C2, with lupine in B2 and datura in C2.
fn mixed_row() -> Game {
  var game = Game(1)
  for line in ["poppy a2:c2 20", "lupine b2 10", "datura c2 10"] { _ = game.reply("sow {line}") }

  for line in ["water a2:c2 to 45", "wait"] { _ = game.reply(line) }
  game
}

const patch_words: List<Text> = ["a2", "b1:b2", "all", "shade"]
const other_species: List<Text> = ["lupine", "dat", "saguaro"]

test "just the orders that mix another species with patches are refused, at no cost" {
  var before = mixed_row()
  map_before = before.reply("map")
  form = each("pull poppy _", "sow poppy _ 1", "every season sow poppy _ 1")
  choices = patch_words + other_species + ["pop", ""]
  for first in choices {
    for second in choices {
      for third in choices {
        words: List<Text> = [first, second, third]
        var game = copy before
        reply = game.reply(form.replace("_", words.join(" ")))
        is_refused = reply == ["One species at a time: don't mix another in with the patches."]
        if words.any(word => patch_words.has(word)) and words.any(word => other_species.has(word)) {
          expect_same_garden(game.garden, before.garden)
          expect game.reply("map") == map_before and is_refused
        } else {
          expect not is_refused
        }
      }
    }
  }
}

const mixed_beds: List<Text> = [
  "sow poppy C3:E3 60",
  "sow lupine C3:E3 20",
  "water C3:E3 to 40",
  "wait 2",
]

test "a pull that mixes another species in with its patches is refused" with scenarios {
  typed: List<Str> = [
    "pull poppy, lupine C3",
    "pull poppy C3 lup D3",
    "pull poppy lupine all",
    "pull poppy saguaro shade",
    "pull poppy lupine C3 Z9",
    "look C3",
    "map",
    "pull poppy lupine datura",
  ]
  expected = """
    One species at a time: don't mix another in with the patches.

    One species at a time: don't mix another in with the patches.

    One species at a time: don't mix another in with the patches.

    One species at a time: don't mix another in with the patches.

    'z9' isn't a patch. They run from A1 to H6.

    C3 is sand, in full sun. It gets 100% of the rain.
    Water: 8 L this season, 16 L last, and 3 L stored deep.
      8 lupine: 1 season from grown.
      12 poppy: Grown, and blooms in spring.
    Its plants lack 13 L.
    You'd guess that it holds 34 poppy, 17 lupine, 5 datura, 3 ghostflower and 4
    hedgehog seed.

       A     B     C     D     E     F     G     H                  Buried  Tin
    1  ^     ^     ^     ^     ^     .     .     .     poppy          567?   20
    2  .     .     .     .     .     .     .     .     lupine         278?   40
    3  .     .     P!    P!    P!    ~     ~     .     datura         237?  100
    4  ~     ~     ~     .     ~     .     .     ~     ghostflower    165?    0
    5  .     .     .     ~     .     .     .     .     brittlebush     20?   40
    6  .     .     .     .     .     ^     ^     .     creosote        16?   40
       p young  P grown  * bloomed  ! thirsty          hedgehog        23?   40
       x died   . sand   ~ wash     ^ rock             saguaro          0?   40

    SPRING, year 1 of 30. Barrel: 260 of 400 L. Sifts: 3. Blossoms: 0.
    Ordinary year. This season's rain: 8 L a patch.
    Thirsty: C3, D3 and E3. 'water all' would take 39 L.

    You pull 37 poppy in C3, D3 and E3, and shake out 148 seed. The tin has 168.

    After 2 seasons, plot 1 has had 0 blossoms.
    Left alone, it would have had 0.
    """
  check_transcript(typed, expected, setup: mixed_beds)
}

test "a sowing that mixes another species in with its patches is refused" with scenarios {
  typed: List<Str> = [
    "sow poppy, lupine A1 5",
    "sow poppy lupine A1:B1 900",
    "sow poppy lupine A1 0",
    "every spring sow poppy, lupine A1 5",
    "orders",
    "sow poppy pop A1 2",
    "sow datura lupine 1",
    "water lupine A1 1",
  ]
  expected = """
    One species at a time: don't mix another in with the patches.

    One species at a time: don't mix another in with the patches.

    '0' isn't a whole number from 1 to a million.

    One species at a time: don't mix another in with the patches.

    No standing orders.

    You sow 8 poppy seed in A1, C3, D3 and E3. The tin has 12 left.

    You sow 3 datura seed in C3, D3 and E3. The tin has 97 left.

    You pour 4 L. The barrel has 256 left.

    After 2 seasons, plot 1 has had 0 blossoms.
    Left alone, it would have had 0.
    """
  check_transcript(typed, expected, setup: mixed_beds)
}
