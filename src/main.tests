// These tests run the real main on a simulated machine.
import server/scenarios { CommandResult, becomes_true, run_command, start_command }

pub fn with_game(scene: fn()) { scenarios.run(main, autostart: false, scene) }

// Plays `setup` and then `typed`, and checks all that's printed after the setup's replies, down to
// the closing lines. Each subject keeps its transcripts with its other tests.
pub fn check_transcript(typed: [Str], expected: Str, setup: [Str] = [], plot: u32 = 1) {
  with_game(() => {
    set_up = run_command("--plot {plot}", input: setup.join("\n"))
    (before, _) = set_up.stdout.cut_text("\nAfter ")
    played = run_command("--plot {plot}", input: (setup + typed).join("\n"))
    expect played == CommandResult { stdout: "{before}\n{expected}\n\n" }
  })
}

test "it answers each line as it arrives, and stops at quit" with scenarios {
  with_game(() => {
    process = start_command("--plot 1")
    expect becomes_true(1s, () => process.stdout().contains("AUTUMN, year 1 of 30"))
    process.type_text("wait\n")
    expect becomes_true(1s, () => process.stdout().contains("WINTER, year 1 of 30"))
    process.type_text("quit\n")
    expect process.wait_for_exit(1s) == 0
  })
}

test "the end of the input ends the game, as quit does" with scenarios {
  with_game(() => {
    ended = run_command("--plot 7", input: "wait 3")
    expect ended.exit_code == 0
    expect ended.stdout.contains("After 3 seasons, plot 7 has had")
    expect ended == run_command("--plot 7", input: "wait 3\r\nquit\nwait\n")
  })
}

test "a random plot can be played again by its number" with scenarios {
  with_game(() => {
    first = run_command("", input: "wait 8\n")
    number = first.stdout.lines()[0].trim_prefix("THE SLEEPING DESERT GARDEN, plot ")
    expect run_command("--plot {number}", input: "wait 8\n") == first
  })
}

test "a game opens with the welcome, the help, the map and the status" with scenarios {
  opening = """
    THE SLEEPING DESERT GARDEN, plot 1

    The ground looks bare, but it's full of seed that's waiting for the right rain.
    You have one barrel, a tin of seed and thirty years. Make it bloom. But take
    care: water at the wrong time, and the garden will wake up only to die.

    sow poppy C3 40    sow 40 seeds from your tin in each patch named
    water C3 to 30     top up this season's rain to 30 liters
    water C3 10        pour 10 liters on each patch named
    water all          give thirsty plants just what they lack
    pull poppy C3      pull up those plants. Only grown ones give your tin seed.
    sift C3            count the seed in a patch, up to 3 times a season
    look C3            see how a patch and its plants are doing
    wait               let the season pass (or 'wait 4' for a year)
    every autumn ...   make a sow or water order stand, for whenever autumn passes
                       (or 'every season ...', or 'every wet spring ...')
    orders             list standing orders ('cancel 2' drops one, 'first 2' moves
                       it to the top). They run in that order, after your own.
    map                show the plot ('map water' and 'map poppy' show more)
    guide              list what wakes each species ('guide poppy' tells all)
    quit               give up the garden. Games aren't saved.

    In place of C3, sow, water and pull also take 'A1 C3', 'A1:C3', 'all', 'shade',
    or a species for the patches where it's growing, as in 'water creosote'.
    Each season, its rain falls first. Add to it if you dare, and then wait.
    Every blossom scores, and 10% of a bloom's seed goes to your tin.

       A     B     C     D     E     F     G     H                  Buried  Tin
    1  ^     ^     ^     ^     ^     .     .     .     poppy          504?  200
    2  .     .     .     .     .     .     .     .     lupine         252?  100
    3  .     .     .     .     .     ~     ~     .     datura         252?  100
    4  ~     ~     ~     .     ~     .     .     ~     ghostflower    168?    0
    5  .     .     .     ~     .     .     .     .     brittlebush     22?   40
    6  .     .     .     .     .     ^     ^     .     creosote        17?   40
       p young  P grown  * bloomed  ! thirsty          hedgehog        22?   40
       x died   . sand   ~ wash     ^ rock             saguaro          0?   40

    AUTUMN, year 1 of 30. Barrel: 248 of 400 L. Sifts: 3. Blossoms: 0.
    Ordinary year. This season's rain: 12 L a patch.
    """
  with_game(() => expect run_command("--plot 1").stdout.cut_text("\n\nAfter ").0 == opening)
}

test "a bad plot number is refused" with scenarios {
  with_game(() => expect run_command("--plot {each("-1", "x", "4294967296")}").exit_code == 2)
}

test "the opening's help tells of standing orders" with scenarios {
  help = """
    wait               let the season pass (or 'wait 4' for a year)
    every autumn ...   make a sow or water order stand, for whenever autumn passes
                       (or 'every season ...', or 'every wet spring ...')
    orders             list standing orders ('cancel 2' drops one, 'first 2' moves
                       it to the top). They run in that order, after your own.
    map                show the plot ('map water' and 'map poppy' show more)
    """
  with_game(() => expect run_command("--plot 1").stdout.contains("\n{help}\n"))
}

test "one seed isn't blamed for the luck that follows it" with scenarios {
  expected = """
    After thirty years, plot 82 has had 3,148 blossoms.
    Left alone, it would have had 3,587.
    Really still asleep in the ground: 3,773 poppy, 17 lupine, 9 datura, 40
    ghostflower, 14 brittlebush and 1 creosote seed.
    The desert hardly noticed you.
    """
  check_transcript([], expected, setup: ["sow poppy A1 1", "water A1 to 30", "wait 120"], plot: 82)
}

const spring_soaks: List<Text> = ["wait 2", "every spring water A3:H3 to 30", "wait 120"]

test "a loss of 499 is hardly noticed" with scenarios {
  expected = """
    After thirty years, plot 2720 has had 831 blossoms.
    Left alone, it would have had 1,330.
    Really still asleep in the ground: 650 poppy, 11 lupine, 11 datura and 39
    ghostflower seed.
    The desert hardly noticed you.
    """
  check_transcript([], expected, setup: spring_soaks, plot: 2720)
}

test "a loss of 500 is blamed on the gardener" with scenarios {
  expected = """
    After thirty years, plot 773 has had 2,147 blossoms.
    Left alone, it would have had 2,647.
    Really still asleep in the ground: 1,220 poppy, 7 lupine, 9 datura and 69
    ghostflower seed.
    The desert would have done better asleep.
    """
  check_transcript([], expected, setup: spring_soaks, plot: 773)
}

test "the guide tells which species gets the room" with scenarios {
  typed: List<Str> = [
    "guide",
    "sow lupine C3 100",
    "sow poppy C3 100",
    "water C3 to 40",
    "wait",
    "every winter water C3:D3 to 40",
    "cancel 1",
    "wait",
    "pull lupine C3",
  ]
  expected = """
                 Wakes in     Soak  If     Grown in   Blooms  Drinks  Score
    poppy        aut win spr  30 L  sunny  1 season   spring    24 L     20
    lupine       aut win spr  40 L         2 seasons  spring    20 L     40
    datura       aut spr sum  45 L         1 season   autumn    40 L     40
    ghostflower  win          60 L  dry    1 season   spring    36 L    100
    brittlebush  aut spr      35 L  sunny  1 year     winter    16 L      8
    creosote     sum          60 L  sunny  2 years    autumn    12 L      6
    hedgehog     aut spr sum  35 L         3 years    spring    12 L     20
    saguaro      sum          55 L         10 years   summer    24 L     80

    Seed wakes when one season's rain and watering reach its soak, if there's room.
    'sunny' means under no grown shrub, and 'dry' after a season of under 15 L.
    A patch holds a shrub, a cactus and 20 flowers. Score is for a full patch.
    Seed sleeps on in a patch where its own species is standing.
    Cactuses drink first, then shrubs, then flowers. Shade saves what's left over.
    When species wake together, the one lower in this list gets the room first.
    Lupine and ghostflower go as soon as they're grown, so a pull gives no seed.

    You sow 100 lupine seed in C3. The tin has 0 left.

    You sow 100 poppy seed in C3. The tin has 100 left.

    You pour 28 L. The barrel has 220 left.
    That's enough to wake any poppy, lupine, brittlebush and hedgehog in C3.

    Autumn of year 1 passes.
      Lupine: 32 seeds sprouted in C3.
      Hedgehog: 1 seed sprouted in C3.

       A     B     C     D     E     F     G     H                  Buried  Tin
    1  ^     ^     ^     ^     ^     .     .     .     poppy          580?  100
    2  .     .     .     .     .     .     .     .     lupine         314?    0
    3  .     .     hl    .     .     ~     ~     .     datura         244?  100
    4  ~     ~     ~     .     ~     .     .     ~     ghostflower    166?    0
    5  .     .     .     ~     .     .     .     .     brittlebush     21?   40
    6  .     .     .     .     .     ^     ^     .     creosote        16?   40
       p young  P grown  * bloomed  ! thirsty          hedgehog        25?   40
       x died   . sand   ~ wash     ^ rock             saguaro          0?   40

    WINTER, year 1 of 30. Barrel: 284 of 400 L. Sifts: 3. Blossoms: 0.
    Ordinary year. This season's rain: 16 L a patch.

    1. every winter water c3:d3 to 40
    Order 1 will pour 48 L.
    Standing orders will pour enough to wake any poppy and lupine in D3.

    No standing orders.

    Winter of year 1 passes.
      Hedgehog: 1 scorched for want of a grown shrub's shade, in C3.

       A     B     C     D     E     F     G     H                  Buried  Tin
    1  ^     ^     ^     ^     ^     .     .     .     poppy          557?  100
    2  .     .     .     .     .     .     .     .     lupine         307?    0
    3  .     .     l!    .     .     ~     ~     .     datura         237?  100
    4  ~     ~     ~     .     ~     .     .     ~     ghostflower    165?    0
    5  .     .     .     ~     .     .     .     .     brittlebush     20?   40
    6  .     .     .     .     .     ^     ^     .     creosote        16?   40
       p young  P grown  * bloomed  ! thirsty          hedgehog        23?   40
       x died   . sand   ~ wash     ^ rock             saguaro          0?   40

    SPRING, year 1 of 30. Barrel: 316 of 400 L. Sifts: 3. Blossoms: 0.
    Ordinary year. This season's rain: 8 L a patch.
    Thirsty: C3. 'water all' would take 8 L.

    You pull 20 lupine in C3, and shake out 0 seed. The tin has 0.

    After 2 seasons, plot 1 has had 0 blossoms.
    Left alone, it would have had 0.
    """
  check_transcript(typed, expected)
}
