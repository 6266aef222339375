// What the forecast says, and where it's shown.
import server/scenarios
import ../main { check_transcript }
import ../playing { after, poppy_beds }

test "the list ends with the forecast, which follows what's done by hand" {
  lines: List<Str> = ["every autumn water c3:d3 100", "every season sow lupine a1:c1 40"]
  expect after(lines + ["water h6 49", "first 2"]).lines() == [
    "1. every season sow lupine a1:c1 40",
    "2. every autumn water c3:d3 100",
    "Order 1 will sow 80 lupine seed, and skip C1.",
    "Order 2 will pour 100 L, and skip D3.",
    "Standing orders will pour enough to wake any poppy, lupine, datura, brittlebush",
    "and hedgehog in C3.",
  ]
}

test "the forecast ends the status, whose other lines describe the garden as it is" {
  lines = poppy_beds(seasons: 2)
  routine: List<Str> = ["every spring water all", "every spring water a1 to 60"]
  expect after(lines + routine + ["map"])
    == after(lines + ["map"])
      + "\nOrder 1 will pour 30 L.\nOrder 2 will pour 55 L."
      + "\nStanding orders will pour enough to wake any poppy, lupine, datura, brittlebush"
      + "\nand hedgehog in A1."
}

test "a finished game has no forecast" {
  lines: List<Str> = ["wait 119", "every season water a1 1", "wait"]
  expect order_lines(lines) == ["Order 1 poured 1 L."]
}

test "moving and canceling orders changes the forecast" with scenarios {
  typed: List<Str> = [
    "every autumn water C3 200",
    "every autumn water D3, C3 to 100",
    "first 2",
    "water C3 50",
    "orders",
    "cancel 1",
    "cancel 1",
    "wait",
  ]
  expected = """
    1. every autumn water c3 200
    Order 1 will pour 200 L.
    Standing orders will pour enough to wake any poppy, lupine, datura, brittlebush
    and hedgehog in C3.

    1. every autumn water c3 200
    2. every autumn water d3 c3 to 100
    Order 1 will pour 200 L.
    Order 2 will pour 0 L, and skip D3.
    Standing orders will pour enough to wake any poppy, lupine, datura, brittlebush
    and hedgehog in C3.

    1. every autumn water d3 c3 to 100
    2. every autumn water c3 200
    Order 1 will pour 176 L.
    Order 2 will pour 0 L, and skip C3.
    Standing orders will pour enough to wake any poppy, lupine, datura, brittlebush
    and hedgehog in C3 and D3.

    You pour 50 L. The barrel has 198 left.
    That's enough to wake any poppy, lupine, datura, brittlebush and hedgehog in
    C3.

    1. every autumn water d3 c3 to 100
    2. every autumn water c3 200
    Order 1 will pour 126 L.
    Order 2 will pour 0 L, and skip C3.
    Standing orders will pour enough to wake any poppy, lupine, datura, brittlebush
    and hedgehog in C3 and D3.

    1. every autumn water c3 200
    Order 1 will pour 0 L, and skip C3.

    No standing orders.

    Autumn of year 1 passes.
      Poppy: 3 seeds sprouted in C3.
      Lupine: 1 seed sprouted in C3.
      Datura: 2 seeds sprouted in C3.
      Hedgehog: 1 seed sprouted in C3.

       A     B     C     D     E     F     G     H                  Buried  Tin
    1  ^     ^     ^     ^     ^     .     .     .     poppy          477?  200
    2  .     .     .     .     .     .     .     .     lupine         246?  100
    3  .     .     hp    .     .     ~     ~     .     datura         243?  100
    4  ~     ~     ~     .     ~     .     .     ~     ghostflower    166?    0
    5  .     .     .     ~     .     .     .     .     brittlebush     21?   40
    6  .     .     .     .     .     ^     ^     .     creosote        16?   40
       p young  P grown  * bloomed  ! thirsty          hedgehog        25?   40
       x died   . sand   ~ wash     ^ rock             saguaro          0?   40

    WINTER, year 1 of 30. Barrel: 262 of 400 L. Sifts: 3. Blossoms: 0.
    Ordinary year. This season's rain: 16 L a patch.

    After 1 season, plot 1 has had 0 blossoms.
    Left alone, it would have had 0.
    """
  check_transcript(typed, expected)
}

test "the forecast warns of seed that the whole list will wake" with scenarios {
  typed: List<Str> = ["every spring water C3 to 29", "every spring water C3 1", "map", "wait 2"]
  expected = """
    1. every spring water c3 to 29
    Order 1 will pour 21 L.

    1. every spring water c3 to 29
    2. every spring water c3 1
    Order 1 will pour 21 L.
    Order 2 will pour 1 L.
    Standing orders will pour enough to wake any poppy in C3.

       A     B     C     D     E     F     G     H                  Buried  Tin
    1  ^     ^     ^     ^     ^     .     .     .     poppy          664?    0
    2  .     .     .     .     .     .     .     .     lupine         242?  100
    3  .     .     .     .     .     ~     ~     .     datura         237?  100
    4  ~     ~     ~     .     ~     .     .     ~     ghostflower    165?    0
    5  .     .     .     ~     .     .     .     .     brittlebush     20?   40
    6  .     .     .     .     .     ^     ^     .     creosote        16?   40
       p young  P grown  * bloomed  ! thirsty          hedgehog        20?   40
       x died   . sand   ~ wash     ^ rock             saguaro          0?   40

    SPRING, year 1 of 30. Barrel: 344 of 400 L. Sifts: 3. Blossoms: 0.
    Ordinary year. This season's rain: 8 L a patch.
    Order 1 will pour 21 L.
    Order 2 will pour 1 L.
    Standing orders will pour enough to wake any poppy in C3.

    Order 1 poured 21 L.
    Order 2 poured 1 L.
    Spring of year 1 passes.
      Poppy: 93 seeds sprouted in C3.
    Summer of year 1 passes.
      Poppy: 20 withered in the heat, in C3.

       A     B     C     D     E     F     G     H                  Buried  Tin
    1  ^     ^     ^     ^     ^     .     .     .     poppy          524?    0
    2  .     .     .     .     .     .     .     .     lupine         232?  100
    3  .     .     x     .     .     ~     ~     .     datura         223?  100
    4  ~     ~     ~     .     ~     .     .     ~     ghostflower    161?    0
    5  .     .     .     ~     .     .     .     .     brittlebush     18?   40
    6  .     .     .     .     .     ^     ^     .     creosote        15?   40
       p young  P grown  * bloomed  ! thirsty          hedgehog        18?   40
       x died   . sand   ~ wash     ^ rock             saguaro          0?   40

    AUTUMN, year 2 of 30. Barrel: 400 of 400 L. Sifts: 3. Blossoms: 0.
    Ordinary year. This season's rain: 21 L a patch.

    After 4 seasons, plot 1 has had 0 blossoms.
    Left alone, it would have had 0.
    """
  check_transcript(typed, expected, setup: ["wait 2", "sow poppy C3 200"])
}

test "the forecast's warning covers just the patches that standing orders pour on" with scenarios {
  typed: List<Str> = [
    "water H6 to 30",
    "every autumn water D3 to 40",
    "every autumn water C3 H6 to 30",
    "every autumn water A1 300",
    "every autumn sow poppy C3 5",
    "water D3 to 40",
    "orders",
    "cancel 2",
    "wait",
  ]
  expected = """
    You pour 18 L. The barrel has 230 left.
    That's enough to wake any poppy in H6.

    1. every autumn water d3 to 40
    Order 1 will pour 28 L.
    Standing orders will pour enough to wake any poppy, lupine, brittlebush and
    hedgehog in D3.

    1. every autumn water d3 to 40
    2. every autumn water c3 h6 to 30
    Order 1 will pour 28 L.
    Order 2 will pour 18 L.
    Standing orders will pour enough to wake any poppy in C3 and D3; lupine,
    brittlebush and hedgehog in D3.

    1. every autumn water d3 to 40
    2. every autumn water c3 h6 to 30
    3. every autumn water a1 300
    Order 1 will pour 28 L.
    Order 2 will pour 18 L.
    Order 3 will pour 0 L, and skip A1.
    Standing orders will pour enough to wake any poppy in C3 and D3; lupine,
    brittlebush and hedgehog in D3.

    1. every autumn water d3 to 40
    2. every autumn water c3 h6 to 30
    3. every autumn water a1 300
    4. every autumn sow poppy c3 5
    Order 1 will pour 28 L.
    Order 2 will pour 18 L.
    Order 3 will pour 0 L, and skip A1.
    Order 4 will sow 5 poppy seed.
    Standing orders will pour enough to wake any poppy in C3 and D3; lupine,
    brittlebush and hedgehog in D3.

    You pour 28 L. The barrel has 202 left.
    That's enough to wake any poppy, lupine, brittlebush and hedgehog in D3.

    1. every autumn water d3 to 40
    2. every autumn water c3 h6 to 30
    3. every autumn water a1 300
    4. every autumn sow poppy c3 5
    Order 2 will pour 18 L.
    Order 3 will pour 0 L, and skip A1.
    Order 4 will sow 5 poppy seed.
    Standing orders will pour enough to wake any poppy in C3.

    1. every autumn water d3 to 40
    2. every autumn water a1 300
    3. every autumn sow poppy c3 5
    Order 2 will pour 0 L, and skip A1.
    Order 3 will sow 5 poppy seed.

    Order 2 poured 0 L, and skipped A1.
    Order 3 sowed 5 poppy seed.
    Autumn of year 1 passes.
      Poppy: 12 seeds sprouted in D3.
      Lupine: 1 seed sprouted in D3.

       A     B     C     D     E     F     G     H                  Buried  Tin
    1  ^     ^     ^     ^     ^     .     .     .     poppy          483?  195
    2  .     .     .     .     .     .     .     .     lupine         246?  100
    3  .     .     .     p     .     ~     ~     .     datura         244?  100
    4  ~     ~     ~     .     ~     .     .     ~     ghostflower    166?    0
    5  .     .     .     ~     .     .     .     .     brittlebush     21?   40
    6  .     .     .     .     .     ^     ^     .     creosote        16?   40
       p young  P grown  * bloomed  ! thirsty          hedgehog        21?   40
       x died   . sand   ~ wash     ^ rock             saguaro          0?   40

    WINTER, year 1 of 30. Barrel: 266 of 400 L. Sifts: 3. Blossoms: 0.
    Ordinary year. This season's rain: 16 L a patch.

    After 1 season, plot 1 has had 0 blossoms.
    Left alone, it would have had 0.
    """
  check_transcript(typed, expected)
}
