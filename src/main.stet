// Reads a command from each line of standard input, and prints the reply.
import cli
import io
import ./command
import ./guide
import ./play
import ./pottery { Pottery }

// Run a wood-fired pottery. Type help inside the game for its commands.
data Options {
  seed: u32?,  // get the same customers as another game with this seed
}

Options is cli.Cli

fn run(options: Options) {
  var pottery = Pottery(options.seed else u32(Random.below(1 << 32)))
  Console.print(guide.welcome())
  Console.print(play.status(pottery))

  var input = io.stdin()
  while input.read_line() is some(bytes) {
    line = bytes.utf8_lossy()
    if line.is_blank() { continue }

    parsed = command.parse(line) catch mistake {
      Console.print("{play.explain_mistake(mistake)}\n")
      continue
    }

    Console.print(match parsed {
      :quit => return
      :ask(query) => play.answer(pottery, query)
      :act(action) => play.act(edit pottery, action) catch refused { "{refused.reason}\n" }
    })
  }
}

fn main() -> u8 {
  options = cli.read<Options>("four-firings") catch e { return cli.report(e) }
  run(options) catch e { return io.report(1, "four-firings: {e}") }
  0
}
