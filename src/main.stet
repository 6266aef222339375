import cli
import io
import ./game { Game }

// Tend a desert plot for thirty years. Type one order on each line, starting with 'help'.
data Options {
  plot: u32?,  // play this plot, with the same soil and weather as ever
}

Options is cli.Cli { plot as "--plot NUMBER" }

// A plot that's picked at random gets a number that's easy to note down.
const random_plots = 100_000

fn say(lines: [Text]) {
  if lines.is_empty() { return }
  for line in lines { Console.print(line) }
  Console.print("")
}

fn main() -> u8 {
  options = cli.read<Options>("desert-garden") catch e { return cli.report(e) }
  var game = Game(options.plot else u32(Random.below(random_plots)))
  var input = io.stdin()
  say(game.opening())
  while not game.is_finished() {
    next = input.read_line() catch e { return io.report(1, "desert-garden: {e}") }
    line = next else break
    say(game.reply(line.utf8_lossy()))
  }

  say(game.closing())
  0
}
