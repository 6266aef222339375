// A long wait stops before a season in which standing orders would fall short.
import server/scenarios
import ../main { check_transcript }
import ../playing { after }
import ../routine { order_lines }

const stopped = "standing orders would fall short."

test "a wait stops before a season with a skip, and carries out none of its orders" {
  lines: List<Str> = ["every season water h6 1", "every season sow creosote a1:c1 5"]
  expect after(lines + ["wait 8"]).contains("\nStopped after 2 of 8 seasons: {stopped}\n\n")
  expect after(lines + ["wait 8", "map"]) == after(lines + ["wait", "wait", "map"])
  expect order_lines(lines + ["wait 8", "map"])
    == ["Order 1 will pour 1 L.", "Order 2 will sow 10 creosote seed, and skip C1."]
}

test "a wait passes its first season even with skips" {
  reply = after(["every season sow ghostflower a1 1", "wait 2"])
  expect reply.starts_with("Order 1 sowed 0 ghostflower seed, and skipped A1.\nAutumn of year 1")
  expect reply.contains("Stopped after 1 of 2 seasons: {stopped}")
}

test "a wait that ran its course, or to the end of the game, wasn't stopped" {
  expect not after(["every spring water a1 401", "wait 2"]).contains(stopped)
  expect not after(["wait 117", "every autumn water a1 401", "wait 8"]).contains(stopped)
}

test "thirst that no standing order covers doesn't stop a wait" {
  reply = after(["sow poppy c3 50", "water c3 to 30", "every season water a1", "wait 4"])
  expect reply.contains("died of thirst, in C3") and reply.contains("AUTUMN, year 2")
}

test "a wait stops when the barrel would run short" with scenarios {
  typed: List<Str> = [
    "every season water all",
    "every autumn water A1 to 30",
    "wait 8",
    "first 2",
    "wait",
  ]
  expected = """
    1. every season water all

    1. every season water all
    2. every autumn water a1 to 30
    Order 2 will pour 17 L.
    Standing orders will pour enough to wake any poppy in A1.

    Order 2 poured 17 L.
    Autumn of year 1 passes.
      Poppy: 1 seed sprouted in A1.
    Winter of year 1 passes. Nothing stirs.
    Order 1 poured 16 L.
    Spring of year 1 passes.
      Poppy: BLOOMED in A1, with 1 blossom.
    Summer of year 1 passes.
      Datura: 82 seeds sprouted in 24 patches.
      Hedgehog: 4 seeds sprouted in B5, A6 and B6.
    Stopped after 4 of 8 seasons: standing orders would fall short.

       A     B     C     D     E     F     G     H                  Buried  Tin
    1  ^     ^     ^     ^     .     ^     ^     ^     poppy          352?  200
    2  .     d!    ^     ^     .     .     ^     ^     lupine         232?  100
    3  d!    d!    ^     d!    d!    .     ^     .     datura         220?  100
    4  d!    d!    d!    d!    d!    d!    .     .     ghostflower    161?    0
    5  d!    hd!   d!    d!    d!    d!    d!    .     brittlebush     18?   40
    6  h     hd!   d!    d!    d!    d!    d!    ~     creosote        15?   40
       p young  P grown  * bloomed  ! thirsty          hedgehog        32?   40
       x died   . sand   ~ wash     ^ rock             saguaro          0?   40

    AUTUMN, year 2 of 30. Barrel: 400 of 400 L. Sifts: 3. Blossoms: 1.
    Dry year. This season's rain: 12 L a patch.
    Thirsty: 24 patches. 'water all' would take 414 L.
    Order 1 will pour 395 L, and skip F6.
    Order 2 will pour 0 L, and skip A1.
    Standing orders will pour enough to wake any poppy in 16 patches.

    1. every autumn water a1 to 30
    2. every season water all
    Order 1 will pour 22 L.
    Order 2 will pour 376 L, and skip E6 and F6.
    Standing orders will pour enough to wake any poppy in 16 patches.

    Order 1 poured 22 L.
    Order 2 poured 376 L, and skipped E6 and F6.
    Autumn of year 2 passes.
      Poppy: 28 seeds sprouted in 8 patches.
      Datura: BLOOMED in 24 patches, with 136 blossoms.
      Datura: 14 died of thirst, in E6 and F6.
      Hedgehog: 3 scorched for want of a grown shrub's shade, in B5, A6 and B6.

       A     B     C     D     E     F     G     H                  Buried  Tin
    1  p!    ^     ^     ^     .     ^     ^     ^     poppy          239?  200
    2  .     D*!   ^     ^     .     .     ^     ^     lupine         228?  100
    3  D*    D*!   ^     D*!   D*!   .     ^     .     datura         458?  127
    4  D*    D*    D*!   D*!   D*    D*    .     .     ghostflower    160?    0
    5  D*    D*    D*    D*    D*    D*    D*!   .     brittlebush     17?   40
    6  x     D*    D*    D*    D*    D*    D*    ~     creosote        14?   40
       p young  P grown  * bloomed  ! thirsty          hedgehog        31?   40
       x died   . sand   ~ wash     ^ rock             saguaro          0?   40

    WINTER, year 2 of 30. Barrel: 50 of 400 L. Sifts: 3. Blossoms: 137.
    Dry year. This season's rain: 12 L a patch.
    Thirsty: 8 patches. 'water all' would take 86 L.
    Order 2 will pour 50 L, and skip C4, D4 and G5.

    After 5 seasons, plot 12 has had 137 blossoms.
    Left alone, it would have had 20.
    """
  check_transcript(typed, expected, plot: 12)
}

test "a wait stops when the tin would run short" with scenarios {
  typed: List<Str> = [
    "every season sow creosote A1:C1 5",
    "sift A1",
    "wait 4",
    "map creosote",
    "wait 2",
    "sift C1",
  ]
  expected = """
    1. every season sow creosote a1:c1 5
    Order 1 will sow 15 creosote seed.

    You sift A1, count 5 lupine and 1 ghostflower seed, and put it all back.

    Order 1 sowed 15 creosote seed.
    Autumn of year 1 passes. Nothing stirs.
    Order 1 sowed 15 creosote seed.
    Winter of year 1 passes. Nothing stirs.
    Stopped after 2 of 4 seasons: standing orders would fall short.

       A     B     C     D     E     F     G     H                  Buried  Tin
    1  ^     ^     ^     ^     ^     .     .     .     poppy          455?  200
    2  .     .     .     .     .     .     .     .     lupine         242?  100
    3  .     .     .     .     .     ~     ~     .     datura         232?  100
    4  ~     ~     ~     .     ~     .     .     ~     ghostflower    162?    0
    5  .     .     .     ~     .     .     .     .     brittlebush     20?   40
    6  .     .     .     .     .     ^     ^     .     creosote        44?   10
       p young  P grown  * bloomed  ! thirsty          hedgehog        20?   40
       x died   . sand   ~ wash     ^ rock             saguaro          0?   40

    SPRING, year 1 of 30. Barrel: 344 of 400 L. Sifts: 3. Blossoms: 0.
    Ordinary year. This season's rain: 8 L a patch.
    Order 1 will sow 10 creosote seed, and skip C1.

    Your estimate of the buried creosote seed. Sift a patch to be sure.
       A     B     C     D     E     F     G     H
    1  10    10    10    .     .     .     .     .
    2  .     .     .     .     .     .     .     .
    3  .     .     .     .     .     .     .     .
    4  .     .     .     .     .     .     .     .
    5  .     .     .     .     .     .     .     .
    6  .     .     .     .     .     .     .     .

    Order 1 sowed 10 creosote seed, and skipped C1.
    Spring of year 1 passes. Nothing stirs.
    Stopped after 1 of 2 seasons: standing orders would fall short.

       A     B     C     D     E     F     G     H                  Buried  Tin
    1  ^     ^     ^     ^     ^     .     .     .     poppy          437?  200
    2  .     .     .     .     .     .     .     .     lupine         237?  100
    3  .     .     .     .     .     ~     ~     .     datura         225?  100
    4  ~     ~     ~     .     ~     .     .     ~     ghostflower    161?    0
    5  .     .     .     ~     .     .     .     .     brittlebush     19?   40
    6  .     .     .     .     .     ^     ^     .     creosote        53?    0
       p young  P grown  * bloomed  ! thirsty          hedgehog        19?   40
       x died   . sand   ~ wash     ^ rock             saguaro          0?   40

    SUMMER, year 1 of 30. Barrel: 400 of 400 L. Sifts: 3. Blossoms: 0.
    Ordinary year. This season's rain: 33 L a patch.
    The ground is wet enough to wake any hedgehog in 8 patches.
    Order 1 will sow 0 creosote seed, and skip A1, B1 and C1.

    You sift C1, count 12 lupine, 7 ghostflower and 10 creosote seed, and put it
    all back.

    After 3 seasons, plot 1 has had 0 blossoms.
    Left alone, it would have had 0.
    """
  check_transcript(typed, expected)
}
