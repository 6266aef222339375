// These tests run the real main on a simulated machine.
import server/scenarios { CommandResult, becomes_true, run_command, start_command }

fn with_game(scene: fn()) { scenarios.run(main, autostart: false, scene) }

test "it answers each line as it arrives, and stops at quit" with scenarios {
  with_game(() => {
    process = start_command("--plot 1")
    expect becomes_true(1s, () => process.stdout().contains("AUTUMN, year 1 of 30"))
    process.type_text("wait\n")
    expect becomes_true(1s, () => process.stdout().contains("WINTER, year 1 of 30"))
    process.type_text("quit\n")
    expect process.wait_for_exit(1s) == 0
  })
}

test "the end of the input ends the game, as quit does" with scenarios {
  with_game(() => {
    ended = run_command("--plot 7", input: "wait 3")
    expect ended.exit_code == 0
    expect ended.stdout.contains("After 3 seasons, plot 7 has had")
    expect ended == run_command("--plot 7", input: "wait 3\r\nquit\nwait\n")
  })
}

test "a random plot can be played again by its number" with scenarios {
  with_game(() => {
    first = run_command("", input: "wait 8\n")
    number = first.stdout.lines()[0].trim_prefix("THE SLEEPING DESERT GARDEN, plot ")
    expect run_command("--plot {number}", input: "wait 8\n") == first
  })
}

test "a bad plot number is refused" with scenarios {
  with_game(() => expect run_command("--plot {each("-1", "x", "4294967296")}").exit_code == 2)
}
