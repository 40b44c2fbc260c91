// Reads a command from each line of standard input, and prints the reply.
import cli
import io
import ./books { is_one_move_on }
import ./command
import ./guide
import ./play
import ./pottery { has_pots_or_all_days }
import ./save

// Once a game has begun, whichever command saves it, the purse and the notebook are those that were
// last read from the file, or those after one firing.
claim before save.encode(now) {
  if save.begin returned _ {
    last save.decode(_) returned was and is_one_move_on(was, now)
  }
}

// No game is saved with neither a pot nor the whole season.
claim before save.encode(now) { has_pots_or_all_days(now) }

// A command that only looks, such as a forecast, saves nothing.
claim before save.update(_, _) { last command.parse(_) returned :act(_) }
claim before save.begin(_, _) { command.parse never called }

claim never uses files except [files.read, save.begin, save.update]

// Run a wood-fired pottery. Type help inside the game for its commands.
data Options {
  file: cli.File?,  // where the game is saved (pottery.json, unless you say)
  seed: u32?,       // start a new game with the same customers as others of this seed
}

Options is cli.Cli { file as "FILE" }

fn run(path: Path, seed: u32) {
  is_new = save.begin(path, seed)
  pottery = save.load(path)
  Console.print(if is_new { guide.welcome() } else { "Welcome back. Type help for commands.\n" })
  Console.print(play.status(pottery))

  var input = io.stdin()
  while input.read_line() is some(bytes) {
    line = bytes.utf8_lossy()
    if line.is_blank() { continue }

    parsed = command.parse(line) catch mistake {
      Console.print("{play.explain_mistake(mistake)}\n")
      continue
    }

    Console.print(match parsed {
      :quit => return
      :ask(query) => play.answer(save.load(path), query)
      :act(action) => {
        save.update(
          path,
          (edit saved) => play.act(edit saved, action),
        ) catch play.Refused(refused) {
          "{refused.reason}\n"
        }
      }
    })
  }
}

fn main() -> u8 {
  options = cli.read<Options>("four-firings") catch e { return cli.report(e) }
  path: Path = options.file?.path() else "pottery.json"
  run(path, options.seed else u32(Random.below(1 << 32))) catch e {
    return match e {
      io.Error(error) => io.report(1, "four-firings: {error}")
      save.Unreadable(why) => io.report(1, "four-firings: {path} isn't a saved game: {why.reason}")
    }
  }

  0
}
