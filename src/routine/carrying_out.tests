// When standing orders run, and which patches they serve or skip.
import server/scenarios
import ../game { Game }
import ../main { check_transcript }
import ../playing { after }

test "a standing order serves whole patches in reading order, and goes on past a skip" {
  lines: List<Str> = [
    "every autumn water h1:a1 to 58",
    "every autumn water a2:g2 5",
    "every autumn water a5 2",
    "every autumn sow creosote a2 h1 g1 15",
    "every autumn sow creosote a3 10",
    "wait",
  ]
  expect after(lines).lines()[..6] == [
    "Order 1 poured 246 L, and skipped E1, G1 and H1.",
    "Order 2 poured 0 L, and skipped 7 patches.",
    "Order 3 poured 2 L.",
    "Order 4 sowed 30 creosote seed, and skipped A2.",
    "Order 5 sowed 10 creosote seed.",
    "Autumn of year 1 passes.",
  ]
}

test "a patch that needs nothing is neither served nor skipped, even with an empty barrel" {
  lines: List<Str> = [
    "every autumn water a1",
    "every autumn water c3 to 12",
    "every autumn sow poppy shade 500",
    "every autumn water c3:d3 to 13",
    "water c3 248",
    "wait",
  ]
  expect order_lines(lines) == ["Order 4 poured 0 L, and skipped D3."]
}

test "standing orders come after what was typed, and each sees the ones before it" {
  lines: List<Str> = [
    "every autumn water c3 5",
    "every autumn water c3 to 30",
    "water c3 3",
    "wait",
  ]
  expect order_lines(lines) == ["Order 1 poured 5 L.", "Order 2 poured 10 L."]
}

test "a standing order runs in just its seasons and its kind of year" {
  outlook = each("", "dry", "ordinary", "wet")
  when = each("season", "autumn", "winter", "spring", "summer")
  var game = Game(12), runs = 0
  _ = game.reply("every {outlook} {when} water a1 1")
  for _ in 0..40 {
    is_due = (outlook == "" or outlook == game.garden.outlook().name)
      and (when == "season" or when == game.garden.season().name)
    expect game.reply("wait").has("Order 1 poured 1 L.") == is_due
    if is_due { runs += 1 }
  }

  expect runs > 0
}

test "shade and a species' patches are found afresh each season" {
  lines: List<Str> = [
    "every season water brittlebush 20",
    "every season sow saguaro shade 3",
    "sow brittlebush c3 40",
    "water c3 to 35",
  ]
  expect not after(lines + ["wait"]).contains("poured")
  expect order_lines(lines + ["wait", "wait"])[0] == "Order 1 poured 20 L."
  expect not after(lines + ["wait 5"]).contains("sowed")
  expect after(lines + ["wait 5", "wait"]).contains("Order 2 sowed 3 saguaro seed.")
}

test "a routine raises poppies from autumn to spring" with scenarios {
  typed: List<Str> = [
    "sow poppy C3:D3 50",
    "every autumn water C3:D3 to 30",
    "Every  SEASON water poppy",
    "wait 3",
    "sift C3",
  ]
  expected = """
    You sow 100 poppy seed in C3 and D3. The tin has 100 left.

    1. every autumn water c3:d3 to 30
    Order 1 will pour 36 L.
    Standing orders will pour enough to wake any poppy in C3 and D3.

    1. every autumn water c3:d3 to 30
    2. every season water poppy
    Order 1 will pour 36 L.
    Standing orders will pour enough to wake any poppy in C3 and D3.

    Order 1 poured 36 L.
    Autumn of year 1 passes.
      Poppy: 61 seeds sprouted in C3 and D3.
    Winter of year 1 passes. Nothing stirs.
    Order 2 poured 30 L.
    Spring of year 1 passes.
      Poppy: BLOOMED in C3 and D3, with 40 blossoms.

       A     B     C     D     E     F     G     H                  Buried  Tin
    1  ^     ^     ^     ^     ^     .     .     .     poppy          637?  116
    2  .     .     .     .     .     .     .     .     lupine         237?  100
    3  .     .     P*    P*    .     ~     ~     .     datura         230?  100
    4  ~     ~     ~     .     ~     .     .     ~     ghostflower    163?    0
    5  .     .     .     ~     .     .     .     .     brittlebush     19?   40
    6  .     .     .     .     .     ^     ^     .     creosote        15?   40
       p young  P grown  * bloomed  ! thirsty          hedgehog        19?   40
       x died   . sand   ~ wash     ^ rock             saguaro          0?   40

    SUMMER, year 1 of 30. Barrel: 400 of 400 L. Sifts: 3. Blossoms: 40.
    Ordinary year. This season's rain: 33 L a patch.
    The ground is wet enough to wake any hedgehog in 8 patches.

    You sift C3, count 64 poppy, 5 lupine, 5 datura and 2 hedgehog seed, and put it
    all back.

    After 3 seasons, plot 1 has had 40 blossoms.
    Left alone, it would have had 0.
    """
  check_transcript(typed, expected)
}

test "a short barrel is shared out patch by patch" with scenarios {
  typed: List<Str> = [
    "water A1:H1 to 58",
    "every autumn water H1:A1 to 58",
    "every season water A5 2",
    "every autumn water A2:G2 5",
    "wait",
    "look E1",
    "look F1",
  ]
  expected = """
    Nothing poured: that takes 388 L, and the barrel has 248.

    1. every autumn water h1:a1 to 58
    Order 1 will pour 246 L, and skip E1, G1 and H1.
    Standing orders will pour enough to wake any poppy, lupine, datura, brittlebush
    and hedgehog in 5 patches.

    1. every autumn water h1:a1 to 58
    2. every season water a5 2
    Order 1 will pour 246 L, and skip E1, G1 and H1.
    Order 2 will pour 2 L.
    Standing orders will pour enough to wake any poppy, lupine, datura, brittlebush
    and hedgehog in 5 patches.

    1. every autumn water h1:a1 to 58
    2. every season water a5 2
    3. every autumn water a2:g2 5
    Order 1 will pour 246 L, and skip E1, G1 and H1.
    Order 2 will pour 2 L.
    Order 3 will pour 0 L, and skip 7 patches.
    Standing orders will pour enough to wake any poppy, lupine, datura, brittlebush
    and hedgehog in 5 patches.

    Order 1 poured 246 L, and skipped E1, G1 and H1.
    Order 2 poured 2 L.
    Order 3 poured 0 L, and skipped 7 patches.
    Autumn of year 1 passes.
      Poppy: 2 seeds sprouted in D1 and F1.
      Lupine: 27 seeds sprouted in 5 patches.
      Datura: 5 seeds sprouted in D1 and F1.

       A     B     C     D     E     F     G     H                  Buried  Tin
    1  l     l     l     l     ^     d     .     .     poppy          436?  200
    2  .     .     .     .     .     .     .     .     lupine         283?  100
    3  .     .     .     .     .     ~     ~     .     datura         228?  100
    4  ~     ~     ~     .     ~     .     .     ~     ghostflower    166?    0
    5  .     .     .     ~     .     .     .     .     brittlebush     21?   40
    6  .     .     .     .     .     ^     ^     .     creosote        16?   40
       p young  P grown  * bloomed  ! thirsty          hedgehog        21?   40
       x died   . sand   ~ wash     ^ rock             saguaro          0?   40

    WINTER, year 1 of 30. Barrel: 64 of 400 L. Sifts: 3. Blossoms: 0.
    Ordinary year. This season's rain: 16 L a patch.
    Order 2 will pour 2 L.

    E1 is rock, in full sun. It gets 70% of the rain.
    Water: 11 L this season, 8 L last, and 3 L stored deep.
    You'd guess that it holds 10 poppy, 5 lupine, 5 datura and 3 ghostflower seed.

    F1 is sand, in full sun. It gets 100% of the rain.
    Water: 16 L this season, 58 L last, and 23 L stored deep.
      4 datura: This season will kill it.
      1 lupine: 2 seasons from grown.
      1 poppy: 1 season from grown.
    You'd guess that it holds 1 poppy, 4 lupine, 7 datura and 3 ghostflower seed.

    After 1 season, plot 1 has had 0 blossoms.
    Left alone, it would have had 0.
    """
  check_transcript(typed, expected)
}

test "an order can be for one kind of year" with scenarios {
  typed: List<Str> = [
    "every dry autumn water H1 to 30",
    "every wet season water G1 5",
    "every ordinary season water F1 1",
    "every season water shade",
    "wait 5",
  ]
  expected = """
    1. every dry autumn water h1 to 30

    1. every dry autumn water h1 to 30
    2. every wet season water g1 5

    1. every dry autumn water h1 to 30
    2. every wet season water g1 5
    3. every ordinary season water f1 1
    Order 3 will pour 1 L.

    1. every dry autumn water h1 to 30
    2. every wet season water g1 5
    3. every ordinary season water f1 1
    4. every season water shade
    Order 3 will pour 1 L.

    Order 3 poured 1 L.
    Autumn of year 1 passes. Nothing stirs.
    Order 3 poured 1 L.
    Winter of year 1 passes.
      Poppy: 2 seeds sprouted in E4 and D5.
    Order 3 poured 1 L.
    Spring of year 1 passes.
      Poppy: BLOOMED in E4 and D5, with 2 blossoms.
    Order 3 poured 1 L.
    Summer of year 1 passes.
      Datura: 82 seeds sprouted in 21 patches.
      Hedgehog: 3 seeds sprouted in B5, A6 and B6.
    Order 1 poured 22 L.
    Autumn of year 2 passes.
      Poppy: 3 seeds sprouted in H1.
      Datura: BLOOMED in 6 patches, with 12 blossoms.
      Datura: 76 died of thirst, in 20 patches.
      Hedgehog: 3 scorched for want of a grown shrub's shade, in B5, A6 and B6.

       A     B     C     D     E     F     G     H                  Buried  Tin
    1  ^     ^     ^     ^     .     ^     ^     p!    poppy          346?  200
    2  .     x     ^     ^     .     .     ^     ^     lupine         228?  100
    3  x     x     ^     x     x     .     ^     .     datura         232?  102
    4  x     x     D*    x     x     x     .     .     ghostflower    160?    0
    5  .     x     x     D*    D*    D*    .     .     brittlebush     17?   40
    6  x     x     D*    x     D*    x     x     ~     creosote        14?   40
       p young  P grown  * bloomed  ! thirsty          hedgehog        27?   40
       x died   . sand   ~ wash     ^ rock             saguaro          0?   40

    WINTER, year 2 of 30. Barrel: 400 of 400 L. Sifts: 3. Blossoms: 14.
    Dry year. This season's rain: 12 L a patch.
    Thirsty: H1. 'water all' would take 2 L.

    After 5 seasons, plot 12 has had 14 blossoms.
    Left alone, it would have had 20.
    """
  check_transcript(typed, expected, plot: 12)
}
