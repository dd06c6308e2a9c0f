import cli
import io
import ./problem { Problem }
import ./series { Series }

// Expands a cold atom experiment's stages into a tick-exact table for each device.
type Command =
  | check(file: cli.File)  // compile every shot and summarize it, but write nothing

Command is cli.Cli

const exit_mistake: u8 = 1  // in the experiment
const exit_trouble: u8 = 2  // with the command line or the files

fn main() -> u8 {
  command = cli.read<Command>("coldtime") catch e { return cli.report(e) }
  file = command.file()
  source = io.read_text(file.path()) catch e { return io.report(exit_trouble, "error: {e}") }
  run(command, source) catch e {
    return match e {
      Problem(mistake) => {
        io.print_error(mistake.explain("{file}", source))
        exit_mistake
      }
      io.Error(reason) => io.report(exit_trouble, "error: {reason}")
    }
  }

  0
}

fn Command.file(self) -> cli.File {
  match self {
    :check(file) => file
  }
}

fn run(command: Command, source: Str) {
  shots = Series(source)
  summary = match command {
    :check(_) => shots.compile((_, _) => {})
  }

  io.write_stdout(summary)
}
