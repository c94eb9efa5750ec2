import cli
import io
import ./computer { Level }
import ./duel { Duel }
import ./screen

// Pull, Fold and Serve: a number-building duel against the computer.
data Options {
  level: Level = :cook,  // how well the computer plays
  seed: Int?,            // deal the game that has this number
}

Options is cli.Cli { level as "--level", seed as "--seed N" }

// A fresh game gets a number that's short enough to type again.
const fresh_seeds = 1_000_000

fn main() -> u8 {
  options = cli.read<Options>("noodles") catch e { return cli.report(e) }
  seed = options.seed else Random.below(fresh_seeds)
  var duel = Duel.new(seed, options.level), input = io.stdin()

  Console.print("Pull, Fold and Serve: game {seed}, against the {options.level.name}")
  Console.print("\n{screen.help}\n\n{duel.status()}")
  while not duel.has_quit {
    Console.print(duel.prompt())
    line = input.read_line() catch e { return io.report(1, "noodles: {e}") }
    Console.print(duel.answer(line else "quit"))
  }

  0
}
