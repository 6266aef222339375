// What the help and the guide say, and that it agrees with what the plants do.
import random
import server/scenarios { run_command }
import ./main { check_transcript, with_game }
import ./patch { Patch }
import ./playing { after }
import ./stand { Lot, Stand }

test "the guide gives a species' real cues" {
  text = entry(:ghostflower).join(" ")
  expect text.contains("40% of its seed wakes with 60 L in winter, after a season of under 15 L.")
  expect summary()[1].words().list().join(" ")
    == "poppy aut win spr 30 L sunny 1 season spring 24 L 20"
}

test "the guide tells of the species that was asked for" {
  species = each(Species.all)
  expect after(["guide {species.name}"]).starts_with("{capitalized(species.name)}, a ")
}

test "an entry tells all about one species" with scenarios {
  typed: List<Str> = [
    "guide saguaro",
    "guide ghost",
    "guide bri",
    "GUIDE datura",
    "guide rose",
    "guide poppy lupine",
  ]
  expected = """
    Saguaro, a cactus, is 's' on the map. About 15% of its seed wakes with 55 L in
    summer. Ants and rot take 5% of its seed each season. It's grown in 10 years,
    drinks 24 L a season, and blooms in summer, when each plant makes 80 blossoms
    and 10 seeds.
    It needs a grown shrub's shade for ten years, then robs it. Start early.

    Ghostflower, a flower, is 'g' on the map. About 40% of its seed wakes with 60 L
    in winter, after a season of under 15 L. Ants and rot take 1% of its seed each
    season. It's grown in 1 season, drinks 36 L a season, and blooms in spring,
    when each plant makes 5 blossoms and 4 seeds. Summer kills it.
    You start with none, but one drift of it sleeps in this plot. Sift to find it.

    Brittlebush, a shrub, is 'b' on the map. About 30% of its seed wakes with 35 L
    in autumn or spring, out of the shade. Ants and rot take 5% of its seed each
    season. It's grown in 1 year, drinks 16 L a season, and blooms in winter, when
    each plant makes 8 blossoms and 8 seeds. It lives 12 years.
    The quickest shade there is, though it may not outlast a saguaro's youth.

    Datura, a flower, is 'd' on the map. About 35% of its seed wakes with 45 L in
    autumn, spring or summer. Ants and rot take 3% of its seed each season. It's
    grown in 1 season, drinks 40 L a season, and blooms in autumn, when each plant
    makes 2 blossoms and 4 seeds. Winter kills it.
    Wake it in summer. An autumn soak wakes it just in time for the frost.

    'rose' isn't a species. Try 'guide'.

    Write it like this: guide poppy

    After 0 seasons, plot 1 has had 0 blossoms.
    Left alone, it would have had 0.
    """
  check_transcript(typed, expected)
}

// Whether a seedling from that season, on that much water, has a turn when pulling it gives seed.
fn ever_gives_seed(species: Species, woke_in: Season, water: Int) -> Bool {
  var stand = Stand { species, count: room_for(species.form) }, rng = random.new(1)
  for age in 1..120 {
    season = Season.all[(Int(woke_in) + age) % seasons_a_year]
    _ = stand.live(Lot { season, water, is_shaded: true }, edit rng)
    if stand.seed_if_pulled() > 0 { return true }
  }

  false
}

test "the guide names just the species that a pull can never get seed from" {
  species = each(Species.all)
  var gives_seed = false
  for season in Season.all.filter(season => species.cues().suits(season)) {
    for water in 0..=species.thirst {
      if ever_gives_seed(species, season, water) { gives_seed = true }
    }
  }

  warnings = summary().filter(line => line.contains("a pull gives no seed"))
  expect warnings.any(line => line.lower_ascii().contains(species.name)) == not gives_seed
}

fn row_of(species: Species) -> Int {
  summary().find_where(line => line.starts_with(species.name)) else panic("each species has a row")
}

test "the guide says which gets the room, of any two species that wake together" {
  var contests = 0, rng = random.new(1)
  for season in Season.all {
    for one in Species.all {
      for rival in Species.all.filter(other => other != one and other.form == one.form) {
        var bed = Patch(:sand)
        bed.pour(100)
        if not (bed.could_wake(one, season) and bed.could_wake(rival, season)) { continue }

        // Either has the seed to fill the patch alone.
        for species in [one, rival] { bed.bury(species, 100) }
        _ = bed.pass_season(season, edit rng)
        expect bed.stands.size == 1
        is_lower = row_of(bed.stands[0].species) == max(row_of(one), row_of(rival))
        rule =
          "the one {if is_lower { "lower" } else { "higher" }} in this list gets the room first"
        expect summary().any(line => line.contains(rule))
        contests += 1
      }
    }
  }

  expect contests > 0
}

test "the guide tells which species gets the room" with scenarios {
  typed: List<Str> = [
    "guide",
    "sow lupine C3 100",
    "sow poppy C3 100",
    "water C3 to 40",
    "wait",
    "every winter water C3:D3 to 40",
    "cancel 1",
    "wait",
    "pull lupine C3",
  ]
  expected = """
                 Wakes in     Soak  If     Grown in   Blooms  Drinks  Score
    poppy        aut win spr  30 L  sunny  1 season   spring    24 L     20
    lupine       aut win spr  40 L         2 seasons  spring    20 L     40
    datura       aut spr sum  45 L         1 season   autumn    40 L     40
    ghostflower  win          60 L  dry    1 season   spring    36 L    100
    brittlebush  aut spr      35 L  sunny  1 year     winter    16 L      8
    creosote     sum          60 L  sunny  2 years    autumn    12 L      6
    hedgehog     aut spr sum  35 L         3 years    spring    12 L     20
    saguaro      sum          55 L         10 years   summer    24 L     80

    Seed wakes when one season's rain and watering reach its soak, if there's room.
    'sunny' means under no grown shrub, and 'dry' after a season of under 15 L.
    A patch holds a shrub, a cactus and 20 flowers. Score is for a full patch.
    Seed sleeps on in a patch where its own species is standing.
    Cactuses drink first, then shrubs, then flowers. Shade saves what's left over.
    When species wake together, the one lower in this list gets the room first.
    Lupine and ghostflower go as soon as they're grown, so a pull gives no seed.

    You sow 100 lupine seed in C3. The tin has 0 left.

    You sow 100 poppy seed in C3. The tin has 100 left.

    You pour 28 L. The barrel has 220 left.
    That's enough to wake any poppy, lupine, brittlebush and hedgehog in C3.

    Autumn of year 1 passes.
      Lupine: 32 seeds sprouted in C3.
      Hedgehog: 1 seed sprouted in C3.

       A     B     C     D     E     F     G     H                  Buried  Tin
    1  ^     ^     ^     ^     ^     .     .     .     poppy          580?  100
    2  .     .     .     .     .     .     .     .     lupine         314?    0
    3  .     .     hl    .     .     ~     ~     .     datura         244?  100
    4  ~     ~     ~     .     ~     .     .     ~     ghostflower    166?    0
    5  .     .     .     ~     .     .     .     .     brittlebush     21?   40
    6  .     .     .     .     .     ^     ^     .     creosote        16?   40
       p young  P grown  * bloomed  ! thirsty          hedgehog        25?   40
       x died   . sand   ~ wash     ^ rock             saguaro          0?   40

    WINTER, year 1 of 30. Barrel: 284 of 400 L. Sifts: 3. Blossoms: 0.
    Ordinary year. This season's rain: 16 L a patch.

    1. every winter water c3:d3 to 40
    Order 1 will pour 48 L.
    Standing orders will pour enough to wake any poppy and lupine in D3.

    No standing orders.

    Winter of year 1 passes.
      Hedgehog: 1 scorched for want of a grown shrub's shade, in C3.

       A     B     C     D     E     F     G     H                  Buried  Tin
    1  ^     ^     ^     ^     ^     .     .     .     poppy          557?  100
    2  .     .     .     .     .     .     .     .     lupine         307?    0
    3  .     .     l!    .     .     ~     ~     .     datura         237?  100
    4  ~     ~     ~     .     ~     .     .     ~     ghostflower    165?    0
    5  .     .     .     ~     .     .     .     .     brittlebush     20?   40
    6  .     .     .     .     .     ^     ^     .     creosote        16?   40
       p young  P grown  * bloomed  ! thirsty          hedgehog        23?   40
       x died   . sand   ~ wash     ^ rock             saguaro          0?   40

    SPRING, year 1 of 30. Barrel: 316 of 400 L. Sifts: 3. Blossoms: 0.
    Ordinary year. This season's rain: 8 L a patch.
    Thirsty: C3. 'water all' would take 8 L.

    You pull 20 lupine in C3, and shake out 0 seed. The tin has 0.

    After 2 seasons, plot 1 has had 0 blossoms.
    Left alone, it would have had 0.
    """
  check_transcript(typed, expected)
}

test "the opening's help tells of standing orders" with scenarios {
  help = """
    wait               let the season pass (or 'wait 4' for a year)
    every autumn ...   make a sow or water order stand, for whenever autumn passes
                       (or 'every season ...', or 'every wet spring ...')
    orders             list standing orders ('cancel 2' drops one, 'first 2' moves
                       it to the top). They run in that order, after your own.
    map                show the plot ('map water' and 'map poppy' show more)
    """
  with_game(() => expect run_command("--plot 1").stdout.contains("\n{help}\n"))
}
