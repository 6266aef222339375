// Raises the hardest species from seed to bloom, as a player would.
import server/scenarios
import ./main { check_transcript }

test "wild ghostflower wakes to a winter flood after a drought, and blooms" with scenarios {
  typed: List<Str> = ["sift E1", "wait", "water E1 to 59", "water E1 1", "wait", "water E1", "wait"]
  expected = """
    You sift E1, count 8 poppy, 16 lupine, 6 datura and 58 ghostflower seed, and
    put it all back.

    Autumn of year 1 passes. Nothing stirs.

       A     B     C     D     E     F     G     H                  Buried  Tin
    1  ^     ^     ^     ^     ^     .     .     .     poppy          481?  200
    2  .     .     .     .     .     .     .     .     lupine         257?  100
    3  .     .     .     .     .     ~     ~     .     datura         245?  100
    4  ~     ~     ~     .     ~     .     .     ~     ghostflower    220?    0
    5  .     .     .     ~     .     .     .     .     brittlebush     21?   40
    6  .     .     .     .     .     ^     ^     .     creosote        16?   40
       p young  P grown  * bloomed  ! thirsty          hedgehog        21?   40
       x died   . sand   ~ wash     ^ rock             saguaro          0?   40

    WINTER, year 1 of 30. Barrel: 312 of 400 L. Sifts: 3. Blossoms: 0.
    Ordinary year. This season's rain: 16 L a patch.

    You pour 48 L. The barrel has 264 left.
    That's enough to wake any poppy and lupine in E1.

    You pour 1 L. The barrel has 263 left.
    That's enough to wake any poppy, lupine and ghostflower in E1.

    Winter of year 1 passes.
      Ghostflower: 23 seeds sprouted in E1.

       A     B     C     D     E     F     G     H                  Buried  Tin
    1  ^     ^     ^     ^     g!    .     .     .     poppy          462?  200
    2  .     .     .     .     .     .     .     .     lupine         252?  100
    3  .     .     .     .     .     ~     ~     .     datura         238?  100
    4  ~     ~     ~     .     ~     .     .     ~     ghostflower    195?    0
    5  .     .     .     ~     .     .     .     .     brittlebush     20?   40
    6  .     .     .     .     .     ^     ^     .     creosote        15?   40
       p young  P grown  * bloomed  ! thirsty          hedgehog        20?   40
       x died   . sand   ~ wash     ^ rock             saguaro          0?   40

    SPRING, year 1 of 30. Barrel: 295 of 400 L. Sifts: 3. Blossoms: 0.
    Ordinary year. This season's rain: 8 L a patch.
    Thirsty: E1. 'water all' would take 6 L.

    You pour 6 L. The barrel has 289 left.

    Spring of year 1 passes.
      Ghostflower: BLOOMED in E1, with 100 blossoms.

       A     B     C     D     E     F     G     H                  Buried  Tin
    1  ^     ^     ^     ^     G*    .     .     .     poppy          444?  200
    2  .     .     .     .     .     .     .     .     lupine         247?  100
    3  .     .     .     .     .     ~     ~     .     datura         231?  100
    4  ~     ~     ~     .     ~     .     .     ~     ghostflower    265?    8
    5  .     .     .     ~     .     .     .     .     brittlebush     19?   40
    6  .     .     .     .     .     ^     ^     .     creosote        15?   40
       p young  P grown  * bloomed  ! thirsty          hedgehog        19?   40
       x died   . sand   ~ wash     ^ rock             saguaro          0?   40

    SUMMER, year 1 of 30. Barrel: 400 of 400 L. Sifts: 3. Blossoms: 100.
    Ordinary year. This season's rain: 33 L a patch.
    The ground is wet enough to wake any hedgehog in 8 patches.

    After 3 seasons, plot 1 has had 100 blossoms.
    Left alone, it would have had 0.
    """
  check_transcript(typed, expected)
}

test "a hedgehog grows up in the shade, and then robs its nurse to death" with scenarios {
  setup: List<Str> = [
    "sow brittlebush C3 20",
    "water C3 to 35",
    "every season water brittlebush",
    "wait 6",
    "sow hedgehog C3 20",
    "water C3 to 35",
    "wait 14",
  ]
  typed: List<Str> = ["look C3", "cancel 1", "wait 3", "look C3"]
  expected = """
    C3 is sand, in a shrub's shade. It gets 100% of the rain.
    Water: 6 L this season, 27 L last, and 0 L stored deep.
      1 brittlebush: Grown, and blooms in winter.
      1 hedgehog: Grown, and blooms in spring.
    Its plants lack 22 L.
    You'd guess that it holds 26 poppy, 3 lupine, 5 datura, 3 ghostflower, 16
    brittlebush and 11 hedgehog seed.

    No standing orders.

    Autumn of year 6 passes.
      Brittlebush: 1 died of thirst, in D3.
    Winter of year 6 passes.
      Brittlebush: BLOOMED in C4 and H4, with 16 blossoms.
    Spring of year 6 passes.
      Brittlebush: 1 died, robbed of water by a cactus, in C3.
      Hedgehog: BLOOMED in C3, with 20 blossoms.

       A     B     C     D     E     F     G     H                  Buried  Tin
    1  ^     ^     ^     ^     ^     .     .     .     poppy          512?  316
    2  .     .     .     .     .     .     .     .     lupine         147?  101
    3  .     .     H*    .     .     ~     ~     .     datura         132?  105
    4  ~     ~     B     .     ~     .     .     B     ghostflower    133?    0
    5  .     .     .     ~     .     .     .     .     brittlebush     54?   26
    6  .     .     .     .     .     ^     ^     .     creosote        11?   40
       p young  P grown  * bloomed  ! thirsty          hedgehog        28?   22
       x died   . sand   ~ wash     ^ rock             saguaro          0?   40

    SUMMER, year 6 of 30. Barrel: 400 of 400 L. Sifts: 3. Blossoms: 434.
    Ordinary year. This season's rain: 30 L a patch.
    The ground is wet enough to wake any hedgehog in 8 patches.

    C3 is sand, in full sun. It gets 100% of the rain.
    Water: 30 L this season, 8 L last, and 0 L stored deep.
      1 hedgehog: Grown, and blooms in spring.
    You'd guess that it holds 23 poppy, 3 lupine, 4 datura, 3 ghostflower, 14
    brittlebush and 12 hedgehog seed.

    After 23 seasons, plot 1 has had 434 blossoms.
    Left alone, it would have had 325.
    """
  check_transcript(typed, expected, setup)
}

test "a saguaro blooms after ten years under a creosote" with scenarios {
  setup: List<Str> = [
    "wait 3",
    "sow creosote C3 20",
    "water C3 to 60",
    "every season water C3",
    "wait 12",
    "sow saguaro C3 20",
    "water C3 to 55",
    "wait 40",
  ]
  typed: List<Str> = ["look C3", "wait", "look C3"]
  expected = """
    C3 is sand, in a shrub's shade. It gets 100% of the rain.
    Water: 63 L this season, 15 L last, and 3 L stored deep.
      1 creosote: Grown, and blooms in autumn.
      1 saguaro: 1 season from grown.
    You'd guess that it holds 6 poppy, 5 lupine, 3 datura, 2 ghostflower, 17
    creosote and 2 saguaro seed.

    Summer of year 14 passes.
      Datura: 10 seeds sprouted in 9 patches.
      Creosote: 3 seeds sprouted in B3, D3 and C4.
      Saguaro: BLOOMED in C3, with 80 blossoms.

       A     B     C     D     E     F     G     H                  Buried  Tin
    1  ^     ^     ^     ^     ^     .     .     .     poppy          235?  352
    2  .     .     d!    d!    .     d!    d!    .     lupine          80?  102
    3  .     c     CSd*! cd!   .     ~     ~     .     datura          30?  108
    4  ~     ~     c     d!    ~     .     .     ~     ghostflower     96?    0
    5  .     .     d!    ~     .     .     .     .     brittlebush     13?   45
    6  .     .     d!    .     .     ^     ^     .     creosote        31?   26
       p young  P grown  * bloomed  ! thirsty          hedgehog         1?   40
       x died   . sand   ~ wash     ^ rock             saguaro         11?   21

    AUTUMN, year 15 of 30. Barrel: 400 of 400 L. Sifts: 3. Blossoms: 622.
    Ordinary year. This season's rain: 10 L a patch.
    Thirsty: 9 patches. 'water all' would take 190 L.
    Order 1 will pour 42 L.
    Standing orders will pour enough to wake any lupine and datura in C3.

    C3 is sand, in a shrub's shade. It gets 100% of the rain.
    Water: 10 L this season, 63 L last, and 24 L stored deep.
      1 creosote: Grown, and blooms in autumn.
      1 saguaro: Grown, and blooms in summer.
      1 datura: 1 season from grown.
    Its plants lack 42 L.
    You'd guess that it holds 5 poppy, 5 lupine, 2 datura, 2 ghostflower, 16
    creosote and 7 saguaro seed.

    After 56 seasons, plot 1 has had 622 blossoms.
    Left alone, it would have had 448.
    """
  check_transcript(typed, expected, setup)
}
