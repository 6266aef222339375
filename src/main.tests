// These tests run the real main on a simulated machine.
import server/scenarios { CommandResult, becomes_true, run_command, start_command }

pub fn with_game(scene: fn()) { scenarios.run(main, autostart: false, scene) }

// Plays `setup` and then `typed`, and checks all that's printed after the setup's replies, down to
// the closing lines. Each subject keeps its transcripts with its other tests.
pub fn check_transcript(typed: [Str], expected: Str, setup: [Str] = [], plot: u32 = 1) {
  with_game(() => {
    set_up = run_command("--plot {plot}", input: setup.join("\n"))
    (before, _) = set_up.stdout.cut_text("\nAfter ")
    played = run_command("--plot {plot}", input: (setup + typed).join("\n"))
    expect played == CommandResult { stdout: "{before}\n{expected}\n\n" }
  })
}

test "it answers each line as it arrives, and stops at quit" with scenarios {
  with_game(() => {
    process = start_command("--plot 1")
    expect becomes_true(1s, () => process.stdout().contains("AUTUMN, year 1 of 30"))
    process.type_text("wait\n")
    expect becomes_true(1s, () => process.stdout().contains("WINTER, year 1 of 30"))
    process.type_text("quit\n")
    expect process.wait_for_exit(1s) == 0
  })
}

test "the end of the input ends the game, as quit does" with scenarios {
  with_game(() => {
    ended = run_command("--plot 7", input: "wait 3")
    expect ended.exit_code == 0
    expect ended.stdout.contains("After 3 seasons, plot 7 has had")
    expect ended == run_command("--plot 7", input: "wait 3\r\nquit\nwait\n")
  })
}

test "a random plot can be played again by its number" with scenarios {
  with_game(() => {
    first = run_command("", input: "wait 8\n")
    number = first.stdout.lines()[0].trim_prefix("THE SLEEPING DESERT GARDEN, plot ")
    expect run_command("--plot {number}", input: "wait 8\n") == first
  })
}

test "a game opens with the welcome, the help, the map and the status" with scenarios {
  opening = """
    THE SLEEPING DESERT GARDEN, plot 1

    The ground looks bare, but it's full of seed that's waiting for the right rain.
    You have one barrel, a tin of seed and thirty years. Make it bloom. But take
    care: water at the wrong time, and the garden will wake up only to die.

    sow poppy C3 40    sow 40 seeds from your tin in each patch named
    water C3 to 30     top up this season's rain to 30 liters
    water C3 10        pour 10 liters on each patch named
    water all          give thirsty plants just what they lack
    pull poppy C3      pull up those plants. Only grown ones give your tin seed.
    sift C3            count the seed in a patch, up to 3 times a season
    look C3            see how a patch and its plants are doing
    wait               let the season pass (or 'wait 4' for a year)
    every autumn ...   make a sow or water order stand, for whenever autumn passes
                       (or 'every season ...', or 'every wet spring ...')
    orders             list standing orders ('cancel 2' drops one, 'first 2' moves
                       it to the top). They run in that order, after your own.
    map                show the plot ('map water' and 'map poppy' show more)
    guide              list what wakes each species ('guide poppy' tells all)
    quit               give up the garden. Games aren't saved.

    In place of C3, sow, water and pull also take 'A1 C3', 'A1:C3', 'all', 'shade',
    or a species for the patches where it's growing, as in 'water creosote'.
    Each season, its rain falls first. Add to it if you dare, and then wait.
    Every blossom scores, and 10% of a bloom's seed goes to your tin.

       A     B     C     D     E     F     G     H                  Buried  Tin
    1  ^     ^     ^     ^     ^     .     .     .     poppy          504?  200
    2  .     .     .     .     .     .     .     .     lupine         252?  100
    3  .     .     .     .     .     ~     ~     .     datura         252?  100
    4  ~     ~     ~     .     ~     .     .     ~     ghostflower    168?    0
    5  .     .     .     ~     .     .     .     .     brittlebush     22?   40
    6  .     .     .     .     .     ^     ^     .     creosote        17?   40
       p young  P grown  * bloomed  ! thirsty          hedgehog        22?   40
       x died   . sand   ~ wash     ^ rock             saguaro          0?   40

    AUTUMN, year 1 of 30. Barrel: 248 of 400 L. Sifts: 3. Blossoms: 0.
    Ordinary year. This season's rain: 12 L a patch.
    """
  with_game(() => expect run_command("--plot 1").stdout.cut_text("\n\nAfter ").0 == opening)
}

test "a bad plot number is refused" with scenarios {
  with_game(() => {
    refused = run_command("--plot {each("-1", "x", "4294967296")}", input: "wait\n")
    expect refused.exit_code == 2 and refused.stdout == "" and refused.stderr.contains("plot")
  })
}
